// Reading the sheet of topics.
import server/scenarios { CommandResult }
import ../fixtures { header }
import ./harness { expect_diaries, five_weeks, maths_term, no_phone, run, run_line }

test "turning the sheet upside down doesn't change the report" with scenarios {
  // There are too few texts to reach every topic, so it matters which ones are asked first.
  rows = List.filled_by(20, at => "T{at + 1},,{3 * (at + 1)},\n")
  options = "--exam 2027-03-26 --allowance 30 --pupils 30"
  upright = run(rows.join(""), options)
  expect upright.exit_code == 0
  expect run(rows.reversed().join(""), options) == upright
}

test "a prerequisite's name may be quoted, padded and in another case" with scenarios {
  shown = """
    2027-01-04  service  sends question 1 (Shapes, flat)
    2027-01-07  service  sends a reminder of question 1 (Shapes, flat)
    2027-01-11  service  sends question 2 (Area)
    Sent 3 of 50 texts. Expected exam recall is 0.0%.
    """
  rows = "Area,\" SHAPES, FLAT \",8,2027-01-08\n\"Shapes, flat\",,10,\n"
  expect_diaries(rows, "--exam 2027-01-14 --allowance 50 {no_phone}", 1, [shown, shown, shown])
}

fn expect_sheet_refused(sheet: Str, message: Str) {
  expect run_line("t.csv --start 2027-01-04 {maths_term}", sheet)
    == CommandResult { exit_code: 1, stderr: "practice: t.csv: {message}\n" }
}

test "a mistake in the sheet is named, and exits with 1" with scenarios {
  expect_sheet_refused(header, "there are no topics")
  expect_sheet_refused(header + ",,5,\n", "a topic has no name")
  expect_sheet_refused(header + "A,,5,\na,,5,\n", `"a" is listed twice`)
  expect_sheet_refused(header + "A,,5,2027-03-26\n", `"A" isn't taught before the exam`)
  expect_sheet_refused(header + "A,B,5,\nB,,5,2027-01-05\n", `"A" needs "B", which is taught later`)
  expect_sheet_refused(header + "\"A,,5,\n", "a quote isn't closed, on line 2")

  // If this column were just left out, every topic could be asked from the first day.
  expect_sheet_refused(
    "topic,prerequisites,half_life_days,taught on\nA,,5,2027-03-01\n",
    "taught_on: there's no column with this name (no field matches 'taught on'), on line 1",
  )

  expect_sheet_refused(header + "A,Z,5,\n", `"A" needs "Z", which isn't a topic`)
  expect_sheet_refused(
    header + "A,B,5,\nB,A,5,\n",
    "the prerequisites go in a circle: A needs B needs A",
  )
  expect_sheet_refused(header + "A,,0,\n", "half_life_days: must be 0.01 to 100000 days, on line 2")
}

test "prerequisites that go in a circle, or come a day late, are refused" with scenarios {
  (rows, message) = each(
    ("Area,Volume,10,\nVolume,Area,8,\n", "go in a circle"),
    ("Area,,10,2027-01-12\nVolume,Area,8,2027-01-11\n", "is taught later"),
  )

  result = run(rows, "{five_weeks} --allowance 20")
  expect result.exit_code == 1 and result.stdout == "" and result.stderr.contains(message)
}
