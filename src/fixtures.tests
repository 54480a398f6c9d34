// Courses, setups, services and rows of plans that the tests share.
import time
import ./course { Course }
import ./percentages { Percent, Points }
import ./plans { Figures, Recall, Row, Shillings }
import ./pupil { Population }
import ./term { Setup }
import ./tutor { Service }

pub const header = "topic,prerequisites,half_life_days,taught_on\n"

// Makes a course from a sheet's rows, for a term that starts on 4 January 2027.
pub fn course_of(rows: Str, days: Int = 30) -> Course {
  start = time.Date.read("2027-01-04") else panic("that's a date")
  course.read(header + rows, start, start.plus_days(days) else panic("the term is short"))
}

// The command's default assumptions.
pub fn usual_setup(take course: Course) -> Setup {
  Setup {
    course,
    population: Population {
      least_access: 10,
      most_access: 90,
      late: 20,
      overlooked: 10,
      forgetting: 100,
    },
    seed: 1,
  }
}

// Three topics over 12 days, which is quick to run for many pupils.
pub fn short_term() -> Setup { usual_setup(course_of("A,,9,\nB,A,4,\nC,,6,\n", days: 12)) }

pub fn with_access(setup: Setup, least_access: Percent, most_access: Percent) -> Setup {
  Setup { ..setup, population: Population { ..setup.population, least_access, most_access } }
}

// The command's default choices and waits.
pub fn usual_service(allowance: Int, has_recaps: Bool = false) -> Service {
  Service { allowance, choices: 4, remind_after: 3, move_on_after: 7, has_recaps }
}

pub fn with_no_allowance(service: Service) -> Service { Service { ..service, allowance: 0 } }

// A row of the table of plans, for tests in which only its figures matter.
pub fn row_of(cost: Shillings, everyone: Points, least_access: Points, margin: Points? = 0) -> Row {
  Row {
    plan: :no_texts,
    figures: Figures {
      cost,
      everyone: Recall { mean: everyone, margin },
      least_access: Recall { mean: least_access, margin },
    },
  }
}
