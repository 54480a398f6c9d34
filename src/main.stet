// Reads the options and the topics, and prints the report, a diary or the table of plans.
import cli
import csv
import io
import system
import ./command { Options }
import ./comparison { Cohort }
import ./course
import ./diary
import ./plan_report
import ./plans
import ./report
import ./schedule { Kind }
import ./term { Setup }

// The same command always prints the same report, since all the luck comes from --seed.
claim never uses Random
claim never uses Clock

fn read_setup(options: Options) -> Setup {
  Setup {
    course: course.read(io.read_text(options.topics.path()), options.start, options.exam),
    population: options.population(),
    seed: options.seed,
  }
}

fn report_error(exit_code: u8, message: Str) -> u8 {
  io.report(exit_code, "{command.name}: {system.unquoted_line(message)}")
}

fn main() -> u8 {
  options = cli.read<Options>(command.name) catch e { return cli.report(e) }
  job = options.job() catch e { return cli.report(e) }
  file = options.topics.text()
  setup = read_setup(options) catch e {
    return match e {
      io.Error(problem) => report_error(2, "{problem.unquoted()}")
      csv.ParseError(problem) => report_error(1, "{file}: {problem}")
      csv.RecordError(problem) => report_error(1, "{file}: {problem}")
      course.Mistake(mistake) => report_error(1, "{file}: {mistake.message()}")
    }
  }

  output = match job {
    :report(service) => {
      tried = comparison.compare(Cohort(setup, options.pupils), service)
      report.render(setup.course, service, tried)
    }
    :diary(service, pupil) => {
      Kind.all.map(kind => diary.render(setup, service, kind, pupil)).join("\n")
    }
    :plans(services, price, goal) => {
      tried = plans.tabulate(Cohort(setup, options.pupils), services, price)
      plan_report.render(setup.course, price, tried, goal)
    }
  }

  io.write_stdout(output) catch e { return report_error(3, "the output is incomplete: {e}") }

  0
}
