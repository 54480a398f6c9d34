// Courses and setups that the tests share.
import time
import ./course { Course }
import ./pupil { Population }
import ./term { Setup }
import ./tutor { Service }

pub const header = "topic,prerequisites,half_life_days,taught_on\n"

// Makes a course from a sheet's rows, for a term that starts on 4 January 2027.
pub fn course_of(rows: Str, days: Int = 30) -> Course {
  start = time.Date.read("2027-01-04") else panic("that's a date")
  course.read(header + rows, start, start.plus_days(days) else panic("the term is short"))
}

// The command's default assumptions.
pub fn usual_setup(take course: Course, allowance: Int) -> Setup {
  Setup {
    course,
    service: Service { allowance, choices: 4, remind_after: 3, move_on_after: 7 },
    population: Population {
      least_access: 10,
      most_access: 90,
      late: 20,
      overlooked: 10,
      forgetting: 100,
    },
    seed: 1,
  }
}
