// The command: reads the options and the topics, and prints the report or the table of plans.
import cli
import csv
import io
import system
import time
import ./advice { Goal }
import ./arguments
import ./comparison { Cohort, PupilCount }
import ./course
import ./diary
import ./percentages { Percent }
import ./plan_report
import ./plans { Price }
import ./pupil { Population, Speed }
import ./report
import ./schedule { Kind }
import ./term { Setup }
import ./tutor { Choices, Service }

// The same command always prints the same report, since all the luck comes from --seed.
claim never uses Random
claim never uses Clock

// Simulates a term of practice questions by text message, and compares review schedules.
//
// To compare whole plans by cost and recall, give --allowance, --remind-after or --move-on-after a
// list, such as 60,90,120. That prints a table of every combination in place of the report. So do
// --price, --budget and --target, and the last two also recommend a plan. None goes with --diary.
data Options {
  topics: cli.File,  // a CSV file with the columns topic, prerequisites, half_life_days, taught_on
  start: time.Date,  // the first day of term
  exam: time.Date,   // the day of the exam
  // the most texts a pupil is sent in the term, with feedback and reminders (at least 0)
  allowance: Text,
  choices: Choices = 4,  // the choices in each question, which set the chance of a lucky guess
  remind_after: Text = "3",  // days from an unanswered question to its reminder, or never
  move_on_after: Text = "7",  // days from an unanswered question to the next question
  recaps: Bool,  // also text a recap on the morning of each lesson, while the allowance lasts
  price: Text?,  // the cost of one text (0.01 to 1000000) (1 by default)
  budget: Text?,  // the most that a pupil may cost on average (0 to 1000000)
  target: Percent?,  // the exam recall wanted, for everyone and for those with the least access
  pupils: PupilCount = 1000,  // how many pupils to invent
  least_access: Percent = 10,  // the lowest share of evenings with a phone that a pupil can expect
  most_access: Percent = 90,  // the highest such share
  late: Percent = 20,  // the share of replies that arrive 1 to 5 days late
  overlooked: Percent = 10,  // the share of texts that are never read
  forgetting: Speed = 100,  // how fast pupils really forget, where 200 is twice as fast as assumed
  seed: Int = 1,  // another seed invents other pupils
  diary: PupilCount?,  // in place of the report, show the term of the pupil with this number
}
  where start < exam, "--exam has to be after --start",
    least_access <= most_access, "--least-access is above --most-access"

Options is cli.Cli {
  topics as "TOPICS"
  start as "--start DATE"
  exam as "--exam DATE"
  allowance as "--allowance TEXTS,..."
  remind_after as "--remind-after DAYS,..."
  move_on_after as "--move-on-after DAYS,..."
  price as "--price SHILLINGS"
  budget as "--budget SHILLINGS"
  target as "--target PERCENT"
  least_access as "--least-access PERCENT"
  most_access as "--most-access PERCENT"
  late as "--late PERCENT"
  overlooked as "--overlooked PERCENT"
  forgetting as "--forgetting PERCENT"
  diary as "--diary PUPIL"
}

// What the options ask for. The report and the diary are of the only service that's listed.
data Request { services: List<Service>, output: Output }
type Output = report | diary(pupil: PupilCount) | plans(Price, Goal)

fn read_request(options: Options) -> Request {
  Request {
    services: plans.services(
      arguments.allowances(options.allowance),
      arguments.reminder_waits(options.remind_after),
      arguments.move_on_waits(options.move_on_after),
      options.choices,
      has_recaps: options.recaps,
    ),
    output: read_output(options),
  }
}

fn read_output(options: Options) -> Output {
  cause = asks_for_plans(options) else {
    return if options.diary is some(pupil) { :diary(pupil) } else { :report }
  }

  if options.diary is not none {
    fail cli.invalid("practice", "--diary can't be used with {cause}")
  }

  budget = options.budget.map(text => arguments.budget(text))
  :plans(arguments.price(options.price else "1"), Goal { budget, target: options.target })
}

// Names the first option that asks for the table of plans, if any does.
fn asks_for_plans(options: Options) -> Literal? {
  if arguments.is_list(options.allowance) { return "a list for --allowance" }
  if arguments.is_list(options.remind_after) { return "a list for --remind-after" }
  if arguments.is_list(options.move_on_after) { return "a list for --move-on-after" }
  if options.price is not none { return "--price" }
  if options.budget is not none { return "--budget" }
  if options.target is not none { return "--target" }
  none
}

fn read_setup(options: Options) -> Setup {
  Setup {
    course: course.read(io.read_text(options.topics.path()), options.start, options.exam),
    population: Population {
      least_access: options.least_access,
      most_access: options.most_access,
      late: options.late,
      overlooked: options.overlooked,
      forgetting: options.forgetting,
    },
    seed: options.seed,
  }
}

fn report_error(exit_code: u8, message: Str) -> u8 {
  io.report(exit_code, "practice: {system.unquoted_line(message)}")
}

fn main() -> u8 {
  options = cli.read<Options>("practice") catch e { return cli.report(e) }
  request = read_request(options) catch e { return cli.report(e) }
  file = options.topics.text()
  setup = read_setup(options) catch e {
    return match e {
      io.Error(problem) => report_error(2, "{problem.unquoted()}")
      csv.ParseError(problem) => report_error(1, "{file}: {problem}")
      csv.RecordError(problem) => report_error(1, "{file}: {problem}")
      course.Mistake(mistake) => report_error(1, "{file}: {mistake.message()}")
    }
  }

  service = request.services[0]
  output = match request.output {
    :report => {
      tried = comparison.compare(Cohort(setup, options.pupils), service)
      report.render(setup.course, service, tried)
    }
    :diary(number) => Kind.all.map(kind => diary.render(setup, service, kind, number)).join("\n")
    :plans(price, goal) => {
      tried = plans.tabulate(Cohort(setup, options.pupils), request.services, price)
      plan_report.render(setup.course, price, tried, goal)
    }
  }

  io.write_stdout(output) catch e { return report_error(3, "the output is incomplete: {e}") }

  0
}
