// The command: reads the options and the topics, and prints the report.
import cli
import csv
import io
import system
import time
import ./arguments
import ./comparison { PupilCount }
import ./course
import ./diary
import ./outbox { Allowance }
import ./pupil { Percent, Population, Speed }
import ./report
import ./schedule { Kind }
import ./term { Setup }
import ./tutor { Choices, Service, Wait }

// The same command always prints the same report, since all the luck comes from --seed.
claim never uses Random
claim never uses Clock

// Simulates a term of practice questions by text message, and compares review schedules.
data Options {
  topics: cli.File,  // a CSV file with the columns topic, prerequisites, half_life_days, taught_on
  start: time.Date,  // the first day of term
  exam: time.Date,  // the day of the exam
  allowance: Allowance,  // the most texts a pupil is sent in the term, with feedback and reminders
  choices: Choices = 4,  // the choices in each question, which set the chance of a lucky guess
  remind_after: Text = "3",  // days from an unanswered question to its reminder, or never
  move_on_after: Wait = 7,  // days from an unanswered question to the next question
  pupils: PupilCount = 1000,  // how many pupils to invent
  least_access: Percent = 10,  // the lowest share of evenings with a phone that a pupil can expect
  most_access: Percent = 90,  // the highest such share
  late: Percent = 20,  // the share of replies that arrive 1 to 5 days late
  overlooked: Percent = 10,  // the share of texts that are never read
  forgetting: Speed = 100,  // how fast pupils really forget, where 200 is twice as fast as assumed
  seed: Int = 1,  // another seed invents other pupils
  diary: PupilCount?,  // in place of the report, show the term of the pupil with this number
}
  where start < exam, "--exam has to be after --start",
    least_access <= most_access, "--least-access is above --most-access"

Options is cli.Cli {
  topics as "TOPICS"
  start as "--start DATE"
  exam as "--exam DATE"
  allowance as "--allowance TEXTS"
  remind_after as "--remind-after DAYS"
  move_on_after as "--move-on-after DAYS"
  least_access as "--least-access PERCENT"
  most_access as "--most-access PERCENT"
  late as "--late PERCENT"
  overlooked as "--overlooked PERCENT"
  forgetting as "--forgetting PERCENT"
  diary as "--diary PUPIL"
}

fn read_service(options: Options) -> Service {
  Service {
    allowance: options.allowance,
    choices: options.choices,
    remind_after: arguments.reminder_wait(options.remind_after),
    move_on_after: options.move_on_after,
  }
}

fn read_setup(options: Options, service: Service) -> Setup {
  Setup {
    course: course.read(io.read_text(options.topics.path()), options.start, options.exam),
    service,
    population: Population {
      least_access: options.least_access,
      most_access: options.most_access,
      late: options.late,
      overlooked: options.overlooked,
      forgetting: options.forgetting,
    },
    seed: options.seed,
  }
}

fn report_error(exit_code: u8, message: Str) -> u8 {
  io.report(exit_code, "practice: {system.unquoted_line(message)}")
}

fn main() -> u8 {
  options = cli.read<Options>("practice") catch e { return cli.report(e) }
  service = read_service(options) catch e { return cli.report(e) }
  file = options.topics.text()
  setup = read_setup(options, service) catch e {
    return match e {
      io.Error(problem) => report_error(2, "{problem.unquoted()}")
      csv.ParseError(problem) => report_error(1, "{file}: {problem}")
      csv.RecordError(problem) => report_error(1, "{file}: {problem}")
      course.Mistake(mistake) => report_error(1, "{file}: {mistake.message()}")
    }
  }

  output = if options.diary is some(number) {
    Kind.all.map(kind => diary.render(setup, kind, number)).join("\n")
  } else {
    report.render(setup, comparison.compare(setup, options.pupils))
  }

  io.write_stdout(output) catch e { return report_error(3, "the output is incomplete: {e}") }

  0
}
