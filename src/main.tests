// These tests run the real main on a simulated machine.
import server/scenarios { CommandResult }
import ./end_to_end/harness {
  enough_pupils, expect_diaries, expect_plans, expect_report, five_weeks, four_topics, maths,
  maths_term, no_phone, plans_legend, printed_lines, run, run_line,
}
import ./samples { course_of, header, usual_setup }

const two_topics = "A,,9,\nB,A,4,\n"

test "each option reaches the simulation" with scenarios {
  setup = Setup {
    course: course_of(two_topics),
    service: Service { allowance: 25, choices: 3, remind_after: 2, move_on_after: 5 },
    population: Population {
      least_access: 15,
      most_access: 70,
      late: 35,
      overlooked: 5,
      forgetting: 150,
    },
    seed: 8,
  }

  expected = report.render(setup, comparison.compare(setup, 12))
  options = "--exam 2027-02-03 --allowance 25 --choices 3 --remind-after 2 --move-on-after 5 "
    + "--least-access 15 --most-access 70 --late 35 --overlooked 5 --forgetting 150 "
    + "--seed 8 --pupils 12"
  expect run(two_topics, options) == CommandResult { stdout: expected }
}

test "a command repeats its report, and another seed changes it" with scenarios {
  options = "{maths_term} --pupils 8"
  first = run(maths, options)
  expect first.stdout.starts_with(
    "12 topics, 81 days from 2027-01-04 to the exam on 2027-03-26, at most 120 texts a pupil\n"
  )
  expect run(maths, options) == first
  expect run(maths, "{options} --seed 2").stdout != first.stdout
}

test "turning the sheet upside down doesn't change the report" with scenarios {
  // There are too few texts to reach every topic, so it matters which ones are asked first.
  rows = List.filled_by(20, at => "T{at + 1},,{3 * (at + 1)},\n")
  options = "--exam 2027-03-26 --allowance 30 --pupils 30"
  upright = run(rows.join(""), options)
  expect upright.exit_code == 0
  expect run(rows.reversed().join(""), options) == upright
}

test "the diary shows the same pupil as the report, under each schedule" with scenarios {
  lines = printed_lines(maths, "{maths_term} --diary 1")
  endings = lines.filter(line => line.starts_with("Sent "))
  summary = run(maths, "{maths_term} --pupils 1").stdout
  expect endings.size == 3
  for at, row in summary.lines()[5..8] {
    [name, recall, _, _, _, texts, _] = row.words().list() else panic("a row has seven columns")
    expect lines.has("Pupil 1 under the {name} schedule")
    expect endings[at] == "Sent {texts} of 120 texts. Expected exam recall is {recall}."
  }
}

test "the diary is of the pupil with that number, whatever --pupils is" with scenarios {
  setup = usual_setup(course_of(two_topics), 25)
  endings = Kind.all.map(kind => {
    "Expected exam recall is {report.percent(term.run(setup, kind, 7).exam_recall())}."
  })

  options = "--exam 2027-02-03 --allowance 25 --pupils 2 --diary 7"
  diaries = run(two_topics, options).stdout
  expect endings.all(ending => diaries.contains(ending))
}

fn expect_sheet_refused(sheet: Str, message: Str) {
  expect run_line("t.csv --start 2027-01-04 {maths_term}", sheet)
    == CommandResult { exit_code: 1, stderr: "practice: t.csv: {message}\n" }
}

test "a mistake in the sheet is named, and exits with 1" with scenarios {
  expect_sheet_refused(header, "there are no topics")
  expect_sheet_refused(header + ",,5,\n", "a topic has no name")
  expect_sheet_refused(header + "A,,5,\na,,5,\n", `"a" is listed twice`)
  expect_sheet_refused(header + "A,,5,2027-03-26\n", `"A" isn't taught before the exam`)
  expect_sheet_refused(header + "A,B,5,\nB,,5,2027-01-05\n", `"A" needs "B", which is taught later`)
  expect_sheet_refused(header + "\"A,,5,\n", "a quote isn't closed, on line 2")

  // If this column were just left out, every topic could be asked from the first day.
  expect_sheet_refused(
    "topic,prerequisites,half_life_days,taught on\nA,,5,2027-03-01\n",
    "taught_on: there's no column with this name (no field matches 'taught on'), on line 1",
  )

  expect_sheet_refused(header + "A,Z,5,\n", `"A" needs "Z", which isn't a topic`)
  expect_sheet_refused(
    header + "A,B,5,\nB,A,5,\n",
    "the prerequisites go in a circle: A needs B needs A",
  )
  expect_sheet_refused(header + "A,,0,\n", "half_life_days: must be 0.01 to 100000 days, on line 2")
}

fn expect_refused(options: Str, message: Str) {
  result = run(maths, options)
  expect result.exit_code == 2 and result.stdout == ""
  expect result.stderr.starts_with("practice: {message}")
}

test "a missing file or a wrong option exits with 2" with scenarios {
  expect run_line("x.csv --start 2027-01-04 {maths_term}", header + maths)
    == CommandResult { exit_code: 2, stderr: "practice: x.csv: no such file or folder\n" }

  expect_refused("--exam 2027-01-04 --allowance 9", "--exam")
  expect_refused("--exam 2027-03-26 --allowance -1", "--allowance")
  expect_refused("{maths_term} --least-access 95", "--least-access is above")
  expect_refused("{maths_term} --late 101", "--late")
  expect_refused("{maths_term} --choices 1", "--choices")
  for option in ["--pupils", "--diary", "--forgetting", "--remind-after", "--move-on-after"] {
    expect_refused("{maths_term} {option} 0", option)
  }
}

const three_old_topics = "Fractions,,10,2027-01-01\nRatio,,8,2027-01-02\nArea,,18,2027-01-03\n"

test "a silent pupil gets each topic once, and then nothing until 14 days are up" with scenarios {
  in_turn = """
    2027-01-04  service  sends question 1 (Fractions)
    2027-01-05  service  sends question 2 (Ratio)
    2027-01-06  service  sends question 3 (Area)
    2027-01-18  service  sends question 4 (Fractions)
    2027-01-19  service  sends question 5 (Ratio)
    Sent 5 of 100 texts. Expected exam recall is 0.0%.
    """
  adaptive = """
    2027-01-04  service  sends question 1 (Area)
    2027-01-05  service  sends question 2 (Fractions)
    2027-01-06  service  sends question 3 (Ratio)
    2027-01-18  service  sends question 4 (Area)
    2027-01-19  service  sends question 5 (Fractions)
    Sent 5 of 100 texts. Expected exam recall is 0.0%.
    """
  options = "--exam 2027-01-20 --allowance 100 --move-on-after 1 {no_phone}"
  expect_diaries(three_old_topics, options, 1, [in_turn, in_turn, adaptive])
}

test "a reminder doesn't restart the hold" with scenarios {
  shown = """
    2027-01-04  service  sends question 1 (Fractions)
    2027-01-07  service  sends a reminder of question 1 (Fractions)
    2027-01-18  service  sends question 2 (Fractions)
    2027-01-21  service  sends a reminder of question 2 (Fractions)
    2027-02-01  service  sends question 3 (Fractions)
    Sent 5 of 100 texts. Expected exam recall is 0.0%.
    """
  options = "--exam 2027-02-03 --allowance 100 {no_phone}"
  expect_diaries("Fractions,,10,\n", options, 1, [shown, shown, shown])
}

test "a new lesson's topic is asked while the others are held" with scenarios {
  shown = """
    2027-01-04  service  sends question 1 (Fractions)
    2027-01-06  service  sends a reminder of question 1 (Fractions)
    2027-01-13  service  sends question 2 (Ratio)
    2027-01-15  service  sends a reminder of question 2 (Ratio)
    Sent 4 of 100 texts. Expected exam recall is 0.0%.
    """
  options = "--exam 2027-01-18 --allowance 100 --move-on-after 3 --remind-after 2 {no_phone}"
  expect_diaries("Fractions,,10,\nRatio,Fractions,8,2027-01-13\n", options, 1, [
    shown,
    shown,
    shown,
  ])
}

test "adaptive goes back to its best topic as soon as the hold is over" with scenarios {
  in_turn = """
    2027-01-04  service  sends question 1 (Whole numbers)
    2027-01-07  service  sends a reminder of question 1 (Whole numbers)
    2027-01-11  service  sends question 2 (Multiplication)
    2027-01-14  service  sends a reminder of question 2 (Multiplication)
    2027-01-18  service  sends question 3 (Division)
    2027-01-21  service  sends a reminder of question 3 (Division)
    2027-01-25  service  sends question 4 (Whole numbers)
    2027-01-28  service  sends a reminder of question 4 (Whole numbers)
    2027-02-01  service  sends question 5 (Multiplication)
    Sent 9 of 100 texts. Expected exam recall is 0.0%.
    """
  adaptive = """
    2027-01-04  service  sends question 1 (Multiplication)
    2027-01-07  service  sends a reminder of question 1 (Multiplication)
    2027-01-11  service  sends question 2 (Whole numbers)
    2027-01-14  service  sends a reminder of question 2 (Whole numbers)
    2027-01-18  service  sends question 3 (Multiplication)
    2027-01-21  service  sends a reminder of question 3 (Multiplication)
    2027-01-25  service  sends question 4 (Whole numbers)
    2027-01-28  service  sends a reminder of question 4 (Whole numbers)
    2027-02-01  service  sends question 5 (Multiplication)
    Sent 9 of 100 texts. Expected exam recall is 0.0%.
    """
  rows = "Whole numbers,,30,\nMultiplication,Whole numbers,24,\nDivision,Multiplication,16,\n"
  options = "--exam 2027-02-02 --allowance 100 {no_phone}"
  expect_diaries(rows, options, 1, [in_turn, in_turn, adaptive])
}

test "a hold is counted from the day that the allowance let the question go" with scenarios {
  in_turn = """
    2027-01-09  service  sends question 1 (Fractions)
    2027-01-14  service  sends question 2 (Ratio)
    2027-01-19  service  sends question 3 (Area)
    2027-01-24  service  sends question 4 (Fractions)
    2027-01-29  service  sends question 5 (Ratio)
    Sent 5 of 6 texts. Expected exam recall is 0.0%.
    """
  adaptive = """
    2027-01-09  service  sends question 1 (Area)
    2027-01-14  service  sends question 2 (Fractions)
    2027-01-19  service  sends question 3 (Ratio)
    2027-01-24  service  sends question 4 (Area)
    2027-01-29  service  sends question 5 (Fractions)
    Sent 5 of 6 texts. Expected exam recall is 0.0%.
    """
  options = "--exam 2027-02-03 --allowance 6 --move-on-after 2 {no_phone}"
  expect_diaries(three_old_topics, options, 1, [in_turn, in_turn, adaptive])
}

test "only the arrival of a question's own reply ends its hold" with scenarios {
  opening = """
    2027-01-05  service  sends question 1 (Fractions)
    2027-01-18  pupil    has the phone
                pupil    guesses wrong on question 1, and the reply takes 2 days
    2027-01-19  service  sends question 2 (Fractions)
    2027-01-20  service  gets a reply to 1, and marks question 1 wrong
                service  sends feedback on question 1
                pupil    has the phone
                pupil    guesses wrong on question 2, and the reply takes 4 days
    2027-01-22  pupil    has the phone
    2027-01-24  service  gets a reply to 2, and marks question 2 wrong
                service  sends feedback on question 2
    """
  ending = "Sent 5 of 12 texts. Expected exam recall is 10.0%."
  at_once = "{opening}\n            service  sends question 3 (Fractions)\n{ending}"
  when_due = "{opening}\n2027-01-25  service  sends question 3 (Fractions)\n{ending}"
  options = "--exam 2027-01-26 --allowance 12 --remind-after 20 --move-on-after 1 "
    + "--least-access 25 --most-access 25 --late 60"
  expect_diaries("Fractions,,10,\n", options, 52, [at_once, when_due, at_once])
}

test "the report counts no texts for the days when every topic is held" with scenarios {
  shown = """
    4 topics, 20 days from 2027-01-04 to the exam on 2027-01-24, at most 100 texts a pupil

    Everyone: 10 pupils (0.0 phone evenings on average)
    Schedule  Recall  Questions  Feedback  Reminders  Most  Unmatched
    no texts    0.0%
    fixed       0.0%        7.0       0.0        7.0    14          -
    boxes       0.0%        7.0       0.0        7.0    14          -
    adaptive    0.0%        7.0       0.0        7.0    14          -
    Too few pupils to tell the schedules apart.

    Least phone access: 10 pupils, with the phone on at most 0 evenings (0.0 phone evenings on average)
    Schedule  Recall  Questions  Feedback  Reminders  Most  Unmatched
    no texts    0.0%
    fixed       0.0%        7.0       0.0        7.0    14          -
    boxes       0.0%        7.0       0.0        7.0    14          -
    adaptive    0.0%        7.0       0.0        7.0    14          -
    Too few pupils to tell the schedules apart.
    """
  options =
    "--exam 2027-01-24 --allowance 100 --move-on-after 2 --remind-after 1 --pupils 10 " + no_phone
  expect_report("Area,,18,\nMoney,,25,\nRatio,,8,\nTime,,12,\n", options, shown)
}

test "--remind-after never sends no reminders" with scenarios {
  opening = """
    2027-01-07  service  sends question 1 (Multiplication)
    2027-01-14  service  sends question 2 (Division)
    """
  ending = "Sent 5 of 10 texts. Expected exam recall is 0.0%."
  fixed = """
    {opening}
    2027-01-21  service  sends question 3 (Fractions)
    2027-01-28  service  sends question 4 (Ratio)
    2027-02-04  service  sends question 5 (Multiplication)
    {ending}
    """
  boxes = """
    {opening}
    2027-01-21  service  sends question 3 (Multiplication)
    2027-01-28  service  sends question 4 (Division)
    2027-02-04  service  sends question 5 (Multiplication)
    {ending}
    """
  adaptive = """
    2027-01-07  service  sends question 1 (Division)
    2027-01-14  service  sends question 2 (Multiplication)
    2027-01-21  service  sends question 3 (Division)
    2027-01-28  service  sends question 4 (Multiplication)
    2027-02-04  service  sends question 5 (Division)
    {ending}
    """
  options = "{five_weeks} --allowance 10 --remind-after never {no_phone}"
  expect_diaries(four_topics, options, 1, [fixed, boxes, adaptive])
}

test "lists print a row for each plan, and waits that come to the same share one" with scenarios {
  shown = """
    4 topics, 35 days from 2027-01-04 to the exam on 2027-02-08, at 1.00 a text

    Everyone: 120 pupils (16.7 phone evenings on average)
    Least phone access: 37 pupils, with the phone on at most 10 evenings (6.1 phone evenings on average)
    Schedule  Allowance  Remind  Move on   Cost     Everyone  Least access  Unbeaten
    no texts          -       -        -   0.00  12.9% ± 1.1   14.7% ± 2.3       yes
    adaptive         20   never        7  17.27  67.1% ± 3.1   63.2% ± 6.7       yes
    fixed            20   never        7  17.33  63.6% ± 3.0   58.9% ± 6.3        no
    boxes            20   never        7  17.40  65.4% ± 3.0   61.2% ± 6.2        no
    adaptive         20       3        7  18.61  67.0% ± 2.8   60.1% ± 5.8        no
    fixed            20       3        7  18.63  65.6% ± 2.7   60.3% ± 5.5        no
    boxes            20       3        7  18.74  64.2% ± 2.6   58.6% ± 5.1        no
    boxes            20   never        2  18.94  67.0% ± 2.5   66.1% ± 5.4       yes
    fixed            20   never        2  19.14  67.0% ± 2.5   66.4% ± 5.5       yes
    adaptive         20   never        2  19.14  69.0% ± 2.7   66.0% ± 6.2       yes
    """
  options =
    "{five_weeks} --allowance 20 --remind-after never,3,9,3 --move-on-after 7,2 {enough_pupils}"
  expect_plans(four_topics, options, shown)
}

const list_options = ["--allowance", "--remind-after", "--move-on-after"]

test "a comma in any of the three prints the table, even for one plan of each schedule"
    with scenarios {
  option = each(list_options)
  lines = printed_lines(four_topics, "{five_weeks} --allowance 20 --pupils 2 {option} 5,5")
  expect lines[0].ends_with("at 1.00 a text")
  expect lines.count(line => line.ends_with(" yes") or line.ends_with(" no")) == 4
}

test "the other options apply to every plan" with scenarios {
  others = "--choices 2 --least-access 30 --most-access 50 --late 70 --overlooked 40 "
    + "--forgetting 60 --seed 8 --pupils 6"
  rows = run(four_topics, "{five_weeks} --allowance 12,30 {others}").stdout
  for allowance in ["12", "30"] {
    reported = run(four_topics, "{five_weeks} --allowance {allowance} {others}").stdout
    recalls = reported.lines()
      .filter(line => line.starts_with("adaptive"))
      .map(line => line.words().list()[1])
    expect rows.lines().map(line => line.words().list()).any(cells => {
      cells.starts_with(["adaptive", allowance]) and cells[5..7] == recalls
    })
  }
}

test "a list with an empty value, a leading zero or a wrong value is refused" with scenarios {
  option = each(list_options)
  for list in [",", "5,", ",5", "5,,6"] {
    expect_refused("{maths_term} {option} {list}", "{option} has an empty value")
  }

  for list in ["1,000", "05,6", "5,+06", "5,-00"] {
    expect_refused("{maths_term} {option} {list}", "{option} has a leading zero")
  }

  for list in ["5,-1", "5,x", "5,1.5", "5,Never", "5,9223372036854775808"] {
    expect_refused("{maths_term} {option} {list}", option)
  }
}

test "only an allowance can be 0, and only a reminder wait can be never" with scenarios {
  expect_refused("{maths_term} --remind-after 5,0", "--remind-after: must be at least 1 day")
  expect_refused("{maths_term} --move-on-after 5,0", "--move-on-after: must be at least 1 day")
  for value in ["never", "5,never"] {
    expect_refused("{maths_term} --allowance {value}", "--allowance")
    expect_refused("{maths_term} --move-on-after {value}", "--move-on-after")
  }
}

test "a value on its own may still have a leading zero or a sign" with scenarios {
  few = "{five_weeks} --pupils 2"
  plain = run(four_topics, "{few} --allowance 20 --remind-after 2 --move-on-after 5")
  expect plain.exit_code == 0
  expect run(four_topics, "{few} --allowance 020 --remind-after +02 --move-on-after 005") == plain
}

test "the table is refused with --diary" with scenarios {
  option = each(list_options)
  expect_refused(
    "{maths_term} {option} 20,40 --diary 1",
    "--diary can't be used with a list for {option}",
  )
}

test "--price prints the table by itself, even at its default" with scenarios {
  listed = run(four_topics, "{five_weeks} --pupils 2 --allowance 20,20")
  expect run(four_topics, "{five_weeks} --pupils 2 --allowance 020 --price 1") == listed
  expect_refused("{maths_term} --price 1 --diary 1", "--diary can't be used with --price")
}

test "a price is 0.01 to 1000000, with at most two decimals" with scenarios {
  for (price, shown) in [("0.01", "0.01"), ("0.8", "0.80"), ("1000000", "1000000.00")] {
    result = run(four_topics, "{five_weeks} --pupils 1 --allowance 20 --price {price}")
    expect result.stdout.lines()[0].ends_with(", at {shown} a text")
  }

  for price in ["0", "0.00", "-1", "1000000.01"] {
    expect_refused("{maths_term} --price {price}", "--price must be 0.01 to 1000000")
  }

  for price in ["", ".", "0.005", "1.000", "1,000", "1e2", "1E2", "free"] {
    expect_refused("{maths_term} --price={price}", "--price has to be a number")
  }
}

test "a target recommends the cheapest plan that reaches it in both groups" with scenarios {
  shown = """
    4 topics, 35 days from 2027-01-04 to the exam on 2027-02-08, at 0.80 a text

    Everyone: 120 pupils (16.7 phone evenings on average)
    Least phone access: 37 pupils, with the phone on at most 10 evenings (6.1 phone evenings on average)
    Schedule  Allowance  Remind  Move on   Cost     Everyone  Least access  Unbeaten
    no texts          -       -        -   0.00  12.9% ± 1.1   14.7% ± 2.3       yes
    adaptive         20       3        7  14.89  67.0% ± 2.8   60.1% ± 5.8       yes
    fixed            20       3        7  14.90  65.6% ± 2.7   60.3% ± 5.5       yes
    boxes            20       3        7  14.99  64.2% ± 2.6   58.6% ± 5.1        no
    boxes            20   never        2  15.15  67.0% ± 2.5   66.1% ± 5.4       yes
    fixed            20   never        2  15.31  67.0% ± 2.5   66.4% ± 5.5       yes
    adaptive         20   never        2  15.31  69.0% ± 2.7   66.0% ± 6.2       yes
    boxes            40   never        2  22.87  78.4% ± 2.4   69.7% ± 5.8       yes
    boxes            40       3        7  24.76  81.4% ± 2.5   71.1% ± 6.1       yes
    adaptive         40       3        7  27.14  84.1% ± 2.4   72.8% ± 5.8       yes
    fixed            40       3        7  27.29  82.9% ± 2.4   74.4% ± 5.4       yes
    adaptive         40   never        2  28.20  81.5% ± 2.5   73.5% ± 6.4        no
    fixed            40   never        2  28.50  79.1% ± 2.5   72.6% ± 5.9        no
    Recommended: boxes with --allowance 40 --remind-after never --move-on-after 2
    """
  options =
    "{five_weeks} --allowance 40,20 --move-on-after 2,7 --price 0.80 --target 62 {enough_pupils}"
  expect_plans(four_topics, options, shown)
}

test "a budget recommends the best plan for the least-access pupils" with scenarios {
  shown = """
    4 topics, 35 days from 2027-01-04 to the exam on 2027-02-08, at 1.00 a text

    Everyone: 120 pupils (16.7 phone evenings on average)
    Least phone access: 37 pupils, with the phone on at most 10 evenings (6.1 phone evenings on average)
    Schedule  Allowance  Remind  Move on   Cost     Everyone  Least access  Unbeaten
    no texts          -       -        -   0.00  12.9% ± 1.1   14.7% ± 2.3       yes
    adaptive         20       3        7  18.61  67.0% ± 2.8   60.1% ± 5.8       yes
    fixed            20       3        7  18.63  65.6% ± 2.7   60.3% ± 5.5       yes
    boxes            20       3        7  18.74  64.2% ± 2.6   58.6% ± 5.1        no
    boxes            20   never        2  18.94  67.0% ± 2.5   66.1% ± 5.4       yes
    fixed            20   never        2  19.14  67.0% ± 2.5   66.4% ± 5.5       yes
    adaptive         20   never        2  19.14  69.0% ± 2.7   66.0% ± 6.2       yes
    boxes            40   never        2  28.59  78.4% ± 2.4   69.7% ± 5.8       yes
    boxes            40       3        7  30.95  81.4% ± 2.5   71.1% ± 6.1       yes
    adaptive         40       3        7  33.93  84.1% ± 2.4   72.8% ± 5.8       yes
    fixed            40       3        7  34.11  82.9% ± 2.4   74.4% ± 5.4       yes
    adaptive         40   never        2  35.25  81.5% ± 2.5   73.5% ± 6.4        no
    fixed            40   never        2  35.63  79.1% ± 2.5   72.6% ± 5.9        no
    Recommended: fixed with --allowance 20 --remind-after never --move-on-after 2
    """
  options = "{five_weeks} --allowance 20,40 --move-on-after 2,7 --budget 19.14 {enough_pupils}"
  expect_plans(four_topics, options, shown)
}

test "no plan is recommended if those that reach the target cost too much" with scenarios {
  shown = """
    4 topics, 35 days from 2027-01-04 to the exam on 2027-02-08, at 0.80 a text

    Everyone: 120 pupils (16.7 phone evenings on average)
    Least phone access: 37 pupils, with the phone on at most 10 evenings (6.1 phone evenings on average)
    Schedule  Allowance  Remind  Move on   Cost     Everyone  Least access  Unbeaten
    no texts          -       -        -   0.00  12.9% ± 1.1   14.7% ± 2.3       yes
    adaptive         20       3        7  14.89  67.0% ± 2.8   60.1% ± 5.8       yes
    fixed            20       3        7  14.90  65.6% ± 2.7   60.3% ± 5.5       yes
    boxes            20       3        7  14.99  64.2% ± 2.6   58.6% ± 5.1        no
    boxes            40       3        7  24.76  81.4% ± 2.5   71.1% ± 6.1       yes
    adaptive         40       3        7  27.14  84.1% ± 2.4   72.8% ± 5.8       yes
    fixed            40       3        7  27.29  82.9% ± 2.4   74.4% ± 5.4       yes
    No plan reaches the target within the budget.
    """
  options = "{five_weeks} --allowance 20,40 --price 0.8 --target 60 --budget 20 {enough_pupils}"
  expect_plans(four_topics, options, shown)
}

test "no texts is recommended if that's enough, ahead of an allowance of 0" with scenarios {
  shown = """
    4 topics, 35 days from 2027-01-04 to the exam on 2027-02-08, at 1.00 a text

    Everyone: 120 pupils (16.7 phone evenings on average)
    Least phone access: 37 pupils, with the phone on at most 10 evenings (6.1 phone evenings on average)
    Schedule  Allowance  Remind  Move on   Cost     Everyone  Least access  Unbeaten
    no texts          -       -        -   0.00  12.9% ± 1.1   14.7% ± 2.3       yes
    fixed             0       3        7   0.00  12.9% ± 1.1   14.7% ± 2.3       yes
    boxes             0       3        7   0.00  12.9% ± 1.1   14.7% ± 2.3       yes
    adaptive          0       3        7   0.00  12.9% ± 1.1   14.7% ± 2.3       yes
    adaptive         20       3        7  18.61  67.0% ± 2.8   60.1% ± 5.8       yes
    fixed            20       3        7  18.63  65.6% ± 2.7   60.3% ± 5.5       yes
    boxes            20       3        7  18.74  64.2% ± 2.6   58.6% ± 5.1        no
    Recommended: no texts.
    """
  options = "{five_weeks} --allowance 0,20 --target 10 {enough_pupils}"
  expect_plans(four_topics, options, shown)
}

test "a small group has no margins, and then no plan is recommended" with scenarios {
  shown = """
    4 topics, 35 days from 2027-01-04 to the exam on 2027-02-08, at 0.35 a text

    Everyone: 40 pupils (18.5 phone evenings on average)
    Least phone access: 8 pupils, with the phone on at most 10 evenings (6.9 phone evenings on average)
    Schedule  Allowance  Remind  Move on  Cost     Everyone  Least access  Unbeaten
    no texts          -       -        -  0.00  13.1% ± 2.0         16.2%       yes
    boxes            20       3        7  6.63  63.6% ± 5.5         58.1%       yes
    fixed            20       3        7  6.65  66.1% ± 5.3         65.7%       yes
    adaptive         20       3        7  6.67  66.5% ± 5.0         59.9%       yes
    Too few pupils to recommend a plan.
    """
  options = "{five_weeks} --allowance 20 --price 0.35 --budget 10 --pupils 40"
  expect_plans(four_topics, options, shown)
}

test "a target may be out of reach at any cost" with scenarios {
  expect run(four_topics, "{five_weeks} --allowance 4 {enough_pupils} --target 100").stdout
    .ends_with("\nNo plan reaches the target.\n\n{plans_legend}\n")
}

test "a budget of 0 buys no texts" with scenarios {
  options = "{five_weeks} --allowance 4 {enough_pupils} --price 0.01 --budget 0"
  expect run(four_topics, options).stdout.contains("\nRecommended: no texts.\n")
}

test "a wrong budget or target is refused, and so is either with --diary" with scenarios {
  for budget in ["-0.01", "1000000.01", "0.001", "1,000"] {
    expect_refused("{maths_term} --budget {budget}", "--budget")
  }

  for target in ["-1", "101", "60.5", "60,70"] {
    expect_refused("{maths_term} --target {target}", "--target")
  }

  for option in ["--budget", "--target"] {
    expect_refused("{maths_term} {option} 0 --diary 1", "--diary can't be used with {option}")
  }
}

const staggered_topics = "Division,,16,2026-12-05\nFractions,Division,10,\n"
  + "Decimals,Fractions,14,2027-01-07\nRatio,Fractions,8,2027-01-09\n"

test "each lesson in the term gets a recap, which moves no wait" with scenarios {
  in_turn = """
    2027-01-04  service  sends a recap of Fractions
                service  sends question 1 (Division)
    2027-01-07  service  sends a recap of Decimals
                service  sends a reminder of question 1 (Division)
    2027-01-09  service  sends a recap of Ratio
    2027-01-11  service  sends question 2 (Fractions)
    2027-01-14  service  sends a reminder of question 2 (Fractions)
    Sent 7 of 100 texts. Expected exam recall is 0.0%.
    """
  adaptive = """
    2027-01-04  service  sends a recap of Fractions
                service  sends question 1 (Division)
    2027-01-07  service  sends a recap of Decimals
                service  sends a reminder of question 1 (Division)
    2027-01-09  service  sends a recap of Ratio
    2027-01-11  service  sends question 2 (Decimals)
    2027-01-14  service  sends a reminder of question 2 (Decimals)
    Sent 7 of 100 texts. Expected exam recall is 0.0%.
    """
  options = "--exam 2027-01-16 --allowance 100 {no_phone} --recaps"
  expect_diaries(staggered_topics, options, 1, [in_turn, in_turn, adaptive])
}

test "recaps aren't put off by the day's share of texts, but questions count them" with scenarios {
  in_turn = """
    2027-01-04  service  sends a recap of Place value
                service  sends a recap of Multiplication
                service  sends a recap of Division
    2027-01-12  service  sends question 1 (Place value)
    2027-01-15  service  sends a reminder of question 1 (Place value)
    2027-01-19  service  sends question 2 (Multiplication)
    2027-01-22  service  sends a reminder of question 2 (Multiplication)
    Sent 7 of 10 texts. Expected exam recall is 0.0%.
    """
  adaptive = """
    2027-01-04  service  sends a recap of Place value
                service  sends a recap of Multiplication
                service  sends a recap of Division
    2027-01-12  service  sends question 1 (Multiplication)
    2027-01-15  service  sends a reminder of question 1 (Multiplication)
    2027-01-19  service  sends question 2 (Place value)
    2027-01-22  service  sends a reminder of question 2 (Place value)
    Sent 7 of 10 texts. Expected exam recall is 0.0%.
    """
  rows = "Place value,,30,\nMultiplication,Place value,24,\nDivision,Multiplication,16,\n"
  options = "--exam 2027-01-24 --allowance 10 {no_phone} --recaps"
  expect_diaries(rows, options, 1, [in_turn, in_turn, adaptive])
}

test "a recap waits for the phone, and teaches unless it's overlooked" with scenarios {
  (overlooked, recall) = each((0, "46.8"), (100, "17.1"))
  shown = """
    2027-01-04  service  sends a recap of Fractions
    2027-01-09  pupil    has the phone
    2027-01-11  pupil    has the phone
    Sent 1 of 2 texts. Expected exam recall is {recall}%.
    """
  options = "--exam 2027-01-12 --allowance 2 --least-access 30 --most-access 30 "
    + "--overlooked {overlooked} --recaps"
  expect_diaries("Fractions,,10,\n", options, 7, [shown, shown, shown])
}

test "a recap goes ahead of a late reply" with scenarios {
  shown = """
    2027-01-04  service  sends question 1 (Fractions)
    2027-01-07  service  sends a reminder of question 1 (Fractions)
                pupil    has the phone
                pupil    guesses wrong on question 1, and the reply takes 1 day
    2027-01-08  service  sends a recap of Decimals
                service  gets a reply to 1, and marks question 1 wrong
                service  sends feedback on question 1
                service  sends question 2 (Decimals)
    Sent 5 of 100 texts. Expected exam recall is 38.5%.
    """
  rows = "Fractions,,10,2027-01-01\nDecimals,Fractions,14,2027-01-08\n"
  options =
    "--exam 2027-01-10 --allowance 100 --least-access 30 --most-access 30 --late 100 --recaps"
  expect_diaries(rows, options, 8, [shown, shown, shown])
}

test "recaps never take a pupil over the allowance" with scenarios {
  shown = """
    2027-01-04  service  sends a recap of Fractions
    2027-01-07  service  sends a recap of Decimals
    Sent 2 of 2 texts. Expected exam recall is 0.0%.
    """
  options = "--exam 2027-01-16 --allowance 2 {no_phone} --recaps"
  expect_diaries(staggered_topics, options, 1, [shown, shown, shown])
}

test "the report has a column for recaps, and Most includes them" with scenarios {
  shown = """
    4 topics, 12 days from 2027-01-04 to the exam on 2027-01-16, at most 100 texts a pupil

    Everyone: 10 pupils (0.0 phone evenings on average)
    Schedule  Recall  Questions  Feedback  Reminders  Recaps  Most  Unmatched
    no texts    0.0%
    fixed       0.0%        2.0       0.0        2.0     3.0     7          -
    boxes       0.0%        2.0       0.0        2.0     3.0     7          -
    adaptive    0.0%        2.0       0.0        2.0     3.0     7          -
    Too few pupils to tell the schedules apart.

    Least phone access: 10 pupils, with the phone on at most 0 evenings (0.0 phone evenings on average)
    Schedule  Recall  Questions  Feedback  Reminders  Recaps  Most  Unmatched
    no texts    0.0%
    fixed       0.0%        2.0       0.0        2.0     3.0     7          -
    boxes       0.0%        2.0       0.0        2.0     3.0     7          -
    adaptive    0.0%        2.0       0.0        2.0     3.0     7          -
    Too few pupils to tell the schedules apart.
    """
  options = "--exam 2027-01-16 --allowance 100 {no_phone} --pupils 10 --recaps"
  expect_report(staggered_topics, options, shown)
}

test "every plan's cost includes its recaps" with scenarios {
  shown = """
    4 topics, 12 days from 2027-01-04 to the exam on 2027-01-16, at 0.80 a text

    Everyone: 10 pupils (0.0 phone evenings on average)
    Least phone access: 10 pupils, with the phone on at most 0 evenings (0.0 phone evenings on average)
    Schedule  Allowance  Remind  Move on  Cost  Everyone  Least access  Unbeaten
    no texts          -       -        -  0.00      0.0%          0.0%       yes
    fixed           100   never        7  4.00      0.0%          0.0%        no
    boxes           100   never        7  4.00      0.0%          0.0%        no
    adaptive        100   never        7  4.00      0.0%          0.0%        no
    fixed           100       3        7  5.60      0.0%          0.0%        no
    boxes           100       3        7  5.60      0.0%          0.0%        no
    adaptive        100       3        7  5.60      0.0%          0.0%        no
    """
  options = "--exam 2027-01-16 --allowance 100 --remind-after 3,never --price 0.80 {no_phone} "
    + "--pupils 10 --recaps"
  expect_plans(staggered_topics, options, shown)
}

test "a budget's recommendation ends in --recaps too" with scenarios {
  lines =
    printed_lines(four_topics, "{five_weeks} --allowance 4 {enough_pupils} --budget 4 --recaps")
  expect lines.has(
    "Recommended: fixed with --allowance 4 --remind-after 3 --move-on-after 7 --recaps"
  )
}

test "--recaps takes no value, and is in the help" with scenarios {
  expect_refused("{maths_term} --recaps=yes", "--recaps")
  expect run_line("--help", "").stdout.contains("\n  --recaps  ")
}

test "two seeds describe the same kind of least-access pupil" with scenarios {
  options = "--exam 2027-01-14 --allowance 20 --target 68 --pupils 10000"
  table = run("Fractions,,10,\n", "{options} --seed {each(5, 6)}").stdout
  expect table.contains(" on at most 3 evenings ")
}

test "the least-access limit doesn't fall when a run has many pupils below it" with scenarios {
  shown = """
    1 topic, 14 days from 2027-01-04 to the exam on 2027-01-18, at 1.00 a text

    Everyone: 1,000 pupils (6.9 phone evenings on average)
    Least phone access: 323 pupils, with the phone on at most 4 evenings (2.2 phone evenings on average)
    Schedule  Allowance  Remind  Move on   Cost     Everyone  Least access  Unbeaten
    no texts          -       -        -   0.00  27.3% ± 0.8   26.6% ± 1.4       yes
    boxes            20       3        7   5.84  78.7% ± 1.3   65.9% ± 2.9       yes
    fixed            20       3        7  12.47  84.1% ± 1.3   70.0% ± 2.9       yes
    adaptive         20       3        7  12.47  84.1% ± 1.3   70.0% ± 2.9       yes
    No plan reaches the target.
    """
  options = "--exam 2027-01-18 --allowance 20 --target 68 --seed 4"
  expect_plans("Fractions,,10,\n", options, shown)
}

test "a run's least-access group may be under a quarter" with scenarios {
  shown = """
    1 topic, 9 days from 2027-01-04 to the exam on 2027-01-13, at most 20 texts a pupil

    Everyone: 1,000 pupils (4.7 phone evenings on average)
    Schedule  Recall  Questions  Feedback  Reminders  Most  Unmatched
    no texts   37.8%
    fixed      83.9%        4.4       3.7        1.0    18       3.4%
    boxes      78.7%        2.1       1.7        0.6    12       4.8%
    adaptive   83.9%        4.4       3.7        1.0    18       3.4%
    Too close to call: fixed leads boxes by 5.2 ± 0.6 and adaptive by 0.0 ± 0.0 points.

    Least phone access: 248 pupils, with the phone on at most 2 evenings (1.1 phone evenings on average)
    Schedule  Recall  Questions  Feedback  Reminders  Most  Unmatched
    no texts   38.5%
    fixed      65.1%        2.2       1.3        1.1    10       1.5%
    boxes      62.3%        1.5       0.8        1.0     6       2.6%
    adaptive   65.1%        2.2       1.3        1.1    10       1.5%
    Too close to call: fixed leads boxes by 2.8 ± 0.9 and adaptive by 0.0 ± 0.0 points.
    """
  options = "--exam 2027-01-13 --allowance 20 --seed 15"
  expect_report("Fractions,,10,\n", options, shown)
}

test "if nobody is within the limit, it rises to the fewest evenings that anyone has"
    with scenarios {
  shown = """
    4 topics, 35 days from 2027-01-04 to the exam on 2027-02-08, at most 20 texts a pupil

    Everyone: 3 pupils (24.7 phone evenings on average)
    Schedule  Recall  Questions  Feedback  Reminders  Most  Unmatched
    no texts   15.5%
    fixed      80.6%        9.0       9.0        1.7    20       0.0%
    boxes      77.3%        8.7       8.7        2.0    20       3.7%
    adaptive   76.6%        9.0       9.0        1.7    20       0.0%
    Too few pupils to tell the schedules apart.

    Least phone access: 1 pupil, with the phone on at most 17 evenings (17.0 phone evenings on average)
    Schedule  Recall  Questions  Feedback  Reminders  Most  Unmatched
    no texts   12.3%
    fixed      70.2%        8.0       8.0        3.0    19       0.0%
    boxes      70.2%        8.0       8.0        3.0    19       0.0%
    adaptive   61.0%        8.0       8.0        3.0    19       0.0%
    Too few pupils to tell the schedules apart.
    """
  options = "{five_weeks} --allowance 20 --pupils 3 --seed 7"
  expect_report(four_topics, options, shown)
}

const late_lessons =
  "Fractions,,10,\nArea,,18,2027-03-24\nRatio,,8,2027-03-24\nMoney,,25,2027-03-24\n"

test "late lessons get their recaps, if the allowance can pay for them" with scenarios {
  lines = printed_lines(late_lessons, "--exam 2027-03-26 --allowance 20 --recaps --pupils 1000")
  expect lines[5..8].map(row => "{row.words().list()[5]}") == ["4.0", "4.0", "4.0"]
  expect lines[8].starts_with("Best: boxes leads fixed by 1.0 ")
}

test "a recap doesn't take the text that was left for feedback" with scenarios {
  lines = printed_lines(late_lessons, "--exam 2027-03-26 --allowance 20 --recaps --diary 10")
  marks = lines.count(line => line.contains("marks question"))
  expect marks > 0 and lines.count(line => line.contains("sends feedback")) == marks
}

const late_chain = "Fractions,,10,\nArea,,18,2027-01-22\nVolume,Area,8,2027-01-22\n"
  + "Density,Volume,25,2027-01-22\n"

test "questions stop when only the recaps' texts are left" with scenarios {
  shown = """
    2027-01-04  service  sends a recap of Fractions
                pupil    has the phone
    2027-01-09  service  sends question 1 (Fractions)
    2027-01-10  pupil    has the phone
                pupil    recalls question 1
                service  gets a reply to 1, and marks question 1 right
                service  sends feedback on question 1
    2027-01-11  pupil    has the phone
    2027-01-12  pupil    has the phone
    2027-01-14  service  sends question 2 (Fractions)
    2027-01-17  pupil    has the phone
                pupil    guesses wrong on question 2
                service  gets a reply to 2, and marks question 2 wrong
                service  sends feedback on question 2
    2027-01-18  pupil    has the phone
    2027-01-19  pupil    has the phone
    2027-01-22  service  sends a recap of Area
                service  sends a recap of Volume
                service  sends a recap of Density
    2027-01-23  pupil    has the phone
    Sent 8 of 8 texts. Expected exam recall is 89.3%.
    """
  expect_diaries(late_chain, "--exam 2027-01-24 --allowance 8 --recaps", 9, [shown, shown, shown])
}

test "a reply gets no feedback if only the recaps' texts are left" with scenarios {
  shown = """
    2027-01-06  service  sends question 1 (Fractions)
    2027-01-08  service  sends question 2 (Decimals)
                pupil    has the phone
                pupil    guesses wrong on question 1
                service  gets a reply to 1, and marks question 1 wrong
                service  sends feedback on question 1
                pupil    guesses wrong on question 2
                service  gets a reply to 2, and marks question 2 wrong
    2027-01-09  pupil    has the phone
    2027-01-15  service  sends a recap of Area
                service  sends a recap of Volume
    Sent 5 of 5 texts. Expected exam recall is 36.4%.
    """
  rows = "Fractions,,10,2026-12-28\nDecimals,Fractions,14,2026-12-30\n"
    + "Area,,18,2027-01-15\nVolume,Area,8,2027-01-15\n"
  options = "--exam 2027-01-16 --allowance 5 --move-on-after 1 --recaps"
  expect_diaries(rows, options, 1, [shown, shown, shown])
}

test "with more lessons than texts, the earliest get their recaps and nothing else is sent"
    with scenarios {
  shown = """
    2027-01-04  service  sends a recap of Fractions
    2027-01-22  service  sends a recap of Area
                service  sends a recap of Volume
    Sent 3 of 3 texts. Expected exam recall is 0.1%.
    """
  options = "--exam 2027-01-24 --allowance 3 --recaps {no_phone}"
  expect_diaries(late_chain, options, 1, [shown, shown, shown])
}

test "both groups get every recap, under every schedule" with scenarios {
  shown = """
    4 topics, 21 days from 2027-01-04 to the exam on 2027-01-25, at most 8 texts a pupil

    Everyone: 1,000 pupils (10.3 phone evenings on average)
    Schedule  Recall  Questions  Feedback  Reminders  Recaps  Most  Unmatched
    no texts   44.7%
    fixed      67.3%        1.7       1.5        0.4     4.0     8       3.4%
    boxes      67.3%        1.7       1.5        0.4     4.0     8       3.4%
    adaptive   67.3%        1.7       1.5        0.4     4.0     8       3.3%
    Too close to call: adaptive leads fixed by 0.1 ± 0.0 and boxes by 0.0 ± 0.0 points.

    Least phone access: 289 pupils, with the phone on at most 6 evenings (3.7 phone evenings on average)
    Schedule  Recall  Questions  Feedback  Reminders  Recaps  Most  Unmatched
    no texts   44.3%
    fixed      61.2%        1.5       1.1        0.7     4.0     8       4.2%
    boxes      61.2%        1.5       1.1        0.7     4.0     8       4.2%
    adaptive   61.4%        1.5       1.1        0.7     4.0     8       3.9%
    Best: adaptive leads fixed by 0.2 ± 0.1 and boxes by 0.2 ± 0.1 points.
    """
  expect_report(late_chain, "--exam 2027-01-25 --allowance 8 --recaps", shown)
}

test "with --recaps, a recommended plan's options end in --recaps" with scenarios {
  shown = """
    4 topics, 35 days from 2027-01-04 to the exam on 2027-02-08, at 1.00 a text

    Everyone: 1,000 pupils (17.3 phone evenings on average)
    Least phone access: 256 pupils, with the phone on at most 10 evenings (6.4 phone evenings on average)
    Schedule  Allowance  Remind  Move on   Cost     Everyone  Least access  Unbeaten
    no texts          -       -        -   0.00  13.5% ± 0.4   13.7% ± 0.9       yes
    fixed            20       3        7  18.73  64.3% ± 1.0   57.5% ± 2.4        no
    boxes            20       3        7  18.73  64.1% ± 1.0   56.9% ± 2.4        no
    adaptive         20       3        7  18.73  64.4% ± 1.0   58.0% ± 2.4       yes
    boxes            40       3        7  32.51  82.6% ± 0.9   72.9% ± 2.5       yes
    adaptive         40       3        7  34.80  84.8% ± 0.9   73.5% ± 2.7       yes
    fixed            40       3        7  34.86  83.4% ± 0.9   72.7% ± 2.5        no
    Recommended: boxes with --allowance 40 --remind-after 3 --move-on-after 7 --recaps
    """
  expect_plans(four_topics, "{five_weeks} --allowance 20,40 --target 62 --recaps", shown)
}

test "no texts is recommended in the same words with --recaps" with scenarios {
  options = "{five_weeks} --allowance 20 --target 10 {enough_pupils} --recaps"
  expect run(four_topics, options).stdout.contains("\nRecommended: no texts.\n")
}

type Texts = Int where 8 <= it <= 40
type Days = Int where 1 <= it <= 9

test "a recommendation's options, copied as printed, give the figures in its row" (
  allowance: Texts,
  remind_after: Days,
  move_on_after: Days,
  has_recaps: Bool,
) with scenarios {
  // Every pupil is in the least-access group, so 30 are enough for a recommendation.
  assumed = "--pupils 30 --least-access 100 --most-access 100 --price 1"
  listed = "--allowance 4,{allowance} --remind-after {remind_after} --move-on-after {move_on_after}"
  recaps = if has_recaps { " --recaps" } else { "" }
  advised = run(four_topics, "{five_weeks} {assumed} {listed}{recaps} --budget 40").stdout
  plan = advised.lines().filter_map(line => line.strip_prefix("Recommended: "))[0]
  (schedule, some(options)) = plan.cut_text(" with ") else panic("any texts beat none")
  copied = run(four_topics, "{five_weeks} {assumed} {options}").stdout

  // The last column says whether it's unbeaten, which depends on the other rows.
  row = copied.lines().filter(line => line.starts_with(schedule))[0].cut_last(' ').0
  expect advised.lines().any(line => line.words().list().starts_with(row.words().list()))
}
