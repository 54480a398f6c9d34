// The command: reads the options and the topics, and prints the report.
import cli
import csv
import io
import system
import time
import ./course { Course }

// Simulates a term of practice questions by text message, and compares review schedules.
data Options {
  topics: cli.File,  // a CSV file with the columns topic, prerequisites, half_life_days, taught_on
  start: time.Date,  // the first day of term
  exam: time.Date,   // the day of the exam
} where start < exam, "--exam has to be after --start"

Options is cli.Cli {
  topics as "TOPICS", start as "--start DATE", exam as "--exam DATE"
}

fn read_course(options: Options) -> Course {
  course.read(io.read_text(options.topics.path()), options.start, options.exam)
}

fn report_error(exit_code: u8, message: Str) -> u8 {
  io.report(exit_code, "practice: {system.unquoted_line(message)}")
}

fn main() -> u8 {
  options = cli.read<Options>("practice") catch e { return cli.report(e) }
  file = options.topics.text()
  syllabus = read_course(options) catch e {
    return match e {
      io.Error(problem) => report_error(2, "{problem.unquoted()}")
      csv.ParseError(problem) => report_error(1, "{file}: {problem}")
      csv.RecordError(problem) => report_error(1, "{file}: {problem}")
      course.Mistake(mistake) => report_error(1, "{file}: {mistake.message()}")
    }
  }

  Console.print("{syllabus.topics.size.with_noun("topic")}, {syllabus.days.with_noun("day")}")
  0
}
