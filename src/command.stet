// Reads the command line: its options, and the job that they ask for.
import cli
import time
import ./advice { Budget, Goal }
import ./comparison { PupilCount }
import ./outbox { Allowance }
import ./percentages { Percent }
import ./plans { Price, Shillings }
import ./pupil { Population, Speed }
import ./tutor { Choices, Service, Wait }

pub const name: Literal = "practice"

// Simulates a term of practice questions by text message, and compares review schedules.
//
// To compare whole plans by cost and recall, give --allowance, --remind-after or --move-on-after a
// list, such as 60,90,120. That prints a table of every combination in place of the report. So do
// --price, --budget and --target, and the last two also recommend a plan. None goes with --diary.
pub data Options {
  topics: cli.File,  // a CSV file with the columns topic, prerequisites, half_life_days, taught_on
  start: time.Date,  // the first day of term
  exam: time.Date,   // the day of the exam
  // the most texts a pupil is sent in the term, with feedback and reminders (at least 0)
  allowance: Text,
  choices: Choices = 4,  // the choices in each question, which set the chance of a lucky guess
  remind_after: Text = "3",  // days from an unanswered question to its reminder, or never
  move_on_after: Text = "7",  // days from an unanswered question to the next question
  recaps: Bool,  // also text a recap on the morning of each lesson, while the allowance lasts
  price: Text?,  // the cost of one text (0.01 to 1000000) (1 by default)
  budget: Text?,  // the most that a pupil may cost on average (0 to 1000000)
  target: Percent?,  // the exam recall wanted, for everyone and for those with the least access
  pupils: PupilCount = 1000,  // how many pupils to invent
  least_access: Percent = 10,  // the lowest share of evenings with a phone that a pupil can expect
  most_access: Percent = 90,  // the highest such share
  late: Percent = 20,  // the share of replies that arrive 1 to 5 days late
  overlooked: Percent = 10,  // the share of texts that are never read
  forgetting: Speed = 100,  // how fast pupils really forget, where 200 is twice as fast as assumed
  seed: Int = 1,  // another seed invents other pupils
  diary: PupilCount?,  // in place of the report, show the term of the pupil with this number
}
  where start < exam, "--exam has to be after --start",
    least_access <= most_access, "--least-access is above --most-access"

pub Options is cli.Cli {
  topics as "TOPICS"
  start as "--start DATE"
  exam as "--exam DATE"
  allowance as "--allowance TEXTS,..."
  remind_after as "--remind-after DAYS,..."
  move_on_after as "--move-on-after DAYS,..."
  price as "--price SHILLINGS"
  budget as "--budget SHILLINGS"
  target as "--target PERCENT"
  least_access as "--least-access PERCENT"
  most_access as "--most-access PERCENT"
  late as "--late PERCENT"
  overlooked as "--overlooked PERCENT"
  forgetting as "--forgetting PERCENT"
  diary as "--diary PUPIL"
}

pub type Job =
  | report(Service)
  | diary(Service, pupil: PupilCount)
  | plans(List<Service>, Price, Goal)

pub fn Options.job(self) -> Job {
  allowances = read_allowances(@allowance)
  reminder_waits = read_reminder_waits(@remind_after)
  move_on_waits = read_move_on_waits(@move_on_after)
  if @first_option_for_plans() is some(option) {
    if @diary is not none { fail refusal("--diary can't be used with {option}") }

    services = plans.services(allowances, reminder_waits, move_on_waits, @choices, @recaps)
    goal = Goal { budget: @budget.map(text => read_budget(text)), target: @target }
    return :plans(services, read_price(@price else "1"), goal)
  }

  // None of the three is a list, so each has just one value.
  service = Service {
    allowance: allowances[0],
    choices: @choices,
    remind_after: reminder_waits[0],
    move_on_after: move_on_waits[0],
    has_recaps: @recaps,
  }

  if @diary is some(pupil) { :diary(service, pupil) } else { :report(service) }
}

// Names the first option that asks for the table of plans, if any does.
fn Options.first_option_for_plans(self) -> Literal? {
  if is_list(@allowance) { return "a list for --allowance" }
  if is_list(@remind_after) { return "a list for --remind-after" }
  if is_list(@move_on_after) { return "a list for --move-on-after" }
  if @price is not none { return "--price" }
  if @budget is not none { return "--budget" }
  if @target is not none { return "--target" }
  none
}

pub fn Options.population(self) -> Population {
  Population {
    least_access: @least_access,
    most_access: @most_access,
    late: @late,
    overlooked: @overlooked,
    forgetting: @forgetting,
  }
}

fn refusal(message: LogLine) -> cli.Error { cli.invalid(name, message) }

// Each number is handed back to std/cli as a command line of its own, so that it's checked, and its
// refusal is worded, like any other option's.
data OneAllowance { allowance: Allowance }
data OneReminder { remind_after: Wait }
data OneMoveOn { move_on_after: Wait }

OneAllowance is cli.Cli
OneReminder is cli.Cli
OneMoveOn is cli.Cli

fn read_allowances(text: Str) -> List<Allowance> {
  values("--allowance", text).map(value => {
    cli.parse<OneAllowance>(name, ["--allowance={value}"]).allowance
  })
}

// `never` is read as none.
fn read_reminder_waits(text: Str) -> List<Wait?> {
  values("--remind-after", text).map(value => read_reminder_wait(value))
}

fn read_reminder_wait(value: Str) -> Wait? {
  if value == "never" { return none }
  cli.parse<OneReminder>(name, ["--remind-after={value}"]).remind_after
}

fn read_move_on_waits(text: Str) -> List<Wait> {
  values("--move-on-after", text).map(value => {
    cli.parse<OneMoveOn>(name, ["--move-on-after={value}"]).move_on_after
  })
}

fn is_list(text: Str) -> Bool { text.has(',') }

fn values(option: Literal, text: Str) -> List<Str> {
  if not is_list(text) { return [text] }

  listed = text.split(',').list()
  if listed.has("") { fail refusal("{option} has an empty value in its list") }

  if listed.any(value => has_leading_zero(value)) {
    fail refusal("{option} has a leading zero in its list (write 1000, not 1,000)")
  }

  listed
}

fn has_leading_zero(value: Str) -> Bool {
  digits = value.trim_prefix("+").trim_prefix("-")
  digits.size > 1 and digits.starts_with("0")
}

fn read_price(text: Str) -> Price {
  Price.of(read_shillings("--price", text)) else fail refusal("--price must be 0.01 to 1000000")
}

fn read_budget(text: Str) -> Budget {
  Budget.of(read_shillings("--budget", text)) else fail refusal("--budget must be 0 to 1000000")
}

// `Shillings.read` would also take 1e3, and 1.000, which may have been meant as a thousand.
fn read_shillings(option: Literal, text: Str) -> Shillings {
  is_plain = (text.cut('.').1 else "").size <= 2 and not text.lower_ascii().has('e')
  if is_plain and Shillings.read(text) is some(amount) { return amount }
  fail refusal("{option} has to be a number with at most two decimals")
}
