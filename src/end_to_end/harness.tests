// Runs the real main on a simulated machine, for the tests in this folder.
import server/scenarios { CommandResult, run_command, write_file }
import ../main
import ../fixtures { header }
import ../schedule { Kind }

// Runs a whole command line on a new machine, whose only file is this sheet, as t.csv.
pub fn run_line(command_line: Str, sheet: Str) -> CommandResult {
  var result = CommandResult {}
  scenarios.run(main.main, autostart: false, () => {
    write_file("t.csv", sheet)
    result = run_command(command_line)
  })

  result
}

// Runs the command on a sheet with these rows, for a term that starts on 4 January 2027.
pub fn run(rows: Str, options: Str) -> CommandResult {
  run_line("t.csv --start 2027-01-04 {options}", header + rows)
}

pub fn printed_lines(rows: Str, options: Str) -> List<Text> {
  run(rows, options).stdout.lines().map(line => "{line}")
}

// Here and in `expect_plans`, `shown` is all that comes before the legend.
pub fn expect_report(rows: Str, options: Str, shown: Str) {
  expect run(rows, options) == CommandResult { stdout: "{shown}\n\n{report_legend}\n" }
}

pub fn expect_plans(rows: Str, options: Str, shown: Str) {
  expect run(rows, options) == CommandResult { stdout: "{shown}\n\n{plans_legend}\n" }
}

// `diaries` has what's shown under each schedule's heading.
pub fn expect_diaries(rows: Str, options: Str, pupil: Int, diaries: [Str; 3]) {
  expected = Kind.all.map(kind => {
    "Pupil {pupil} under the {kind.name} schedule\n{diaries[Int(kind)]}\n"
  })

  expect run(rows, "{options} --diary {pupil}") == CommandResult { stdout: expected.join("\n") }
}

const report_legend = """
  Recall is the expected share of topics recalled in the exam, without guessing. Texts are the mean
  for a pupil, and Most is the largest total that any pupil was sent. Unmatched replies are repeats,
  or lack a number and are ambiguous. A ± is a 95% margin for the luck of the draw. It doesn't cover
  wrong assumptions: these pupils are invented.
  """

pub const plans_legend = """
  Cost is the mean for a pupil, and the percentages are expected exam recall. A plan is unbeaten
  unless another is better in cost or in either recall, and worse in none. A ± is a 95% margin for
  the luck of the draw. It doesn't cover wrong assumptions: these pupils are invented.
  """

const maths_sheet: Str = embed "../../examples/maths.csv"

// README.md's example.
pub const maths: Text = maths_sheet.strip_prefix(header) else panic("it has the usual columns")
pub const maths_term = "--exam 2027-03-26 --allowance 120"

pub const four_topics = "Multiplication,,24,\nDivision,Multiplication,16,\n"
  + "Fractions,Division,10,2027-01-08\nRatio,Fractions,8,2027-01-14\n"

pub const five_weeks = "--exam 2027-02-08"

// One lesson is before the term, and the other three are on different days of its first week.
pub const staggered_topics = "Division,,16,2026-12-05\nFractions,Division,10,\n"
  + "Decimals,Fractions,14,2027-01-07\nRatio,Fractions,8,2027-01-09\n"

// These pupils never have the phone, and have forgotten everything by the exam.
pub const no_phone = "--least-access 0 --most-access 0 --forgetting 10000"

// A margin or a recommendation needs 30 pupils in each group. Over five weeks, this seed puts 37 of
// the 120 in the least-access group, where the default seed puts only 25.
pub const enough_pupils = "--pupils 120 --seed 24"
