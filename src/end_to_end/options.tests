// Reading the options: which output they ask for, and what's refused.
import server/scenarios { CommandResult }
import ../fixtures { header }
import ./harness { five_weeks, four_topics, maths, maths_term, printed_lines, run, run_line }

fn expect_refused(options: Str, message: Str) {
  result = run(maths, options)
  expect result.exit_code == 2 and result.stdout == ""
  expect result.stderr.starts_with("practice: {message}")
}

test "a missing file or a wrong option exits with 2" with scenarios {
  expect run_line("x.csv --start 2027-01-04 {maths_term}", header + maths)
    == CommandResult { exit_code: 2, stderr: "practice: x.csv: no such file or folder\n" }

  expect_refused("--exam 2027-01-04 --allowance 9", "--exam")
  expect_refused("--exam 2027-03-26 --allowance -1", "--allowance")
  expect_refused("{maths_term} --least-access 95", "--least-access is above")
  expect_refused("{maths_term} --late 101", "--late")
  expect_refused("{maths_term} --choices 1", "--choices")
  for option in ["--pupils", "--diary", "--forgetting", "--remind-after", "--move-on-after"] {
    expect_refused("{maths_term} {option} 0", option)
  }
}

test "--recaps takes no value, and is in the help" with scenarios {
  expect_refused("{maths_term} --recaps=yes", "--recaps")
  expect run_line("--help", "").stdout.contains("\n  --recaps  ")
}

test "a missing file is named, and 1,000 isn't taken for a thousand" with scenarios {
  missing = run_line("missing.csv --start 2027-01-04 {five_weeks} --allowance 20", "")
  expect missing
    == CommandResult { exit_code: 2, stderr: "practice: missing.csv: no such file or folder\n" }
  expect_refused("{five_weeks} --allowance 1,000", "--allowance has a leading zero")
}

const list_options = ["--allowance", "--remind-after", "--move-on-after"]

test "a comma in any of the three prints the table, even for one plan of each schedule"
    with scenarios {
  option = each(list_options)
  lines = printed_lines(four_topics, "{five_weeks} --allowance 20 --pupils 2 {option} 5,5")
  expect lines[0].ends_with("at 1.00 a text")
  expect lines.count(line => line.ends_with(" yes") or line.ends_with(" no")) == 4
}

test "a list with an empty value, a leading zero or a wrong value is refused" with scenarios {
  option = each(list_options)
  for list in [",", "5,", ",5", "5,,6"] {
    expect_refused("{maths_term} {option} {list}", "{option} has an empty value")
  }

  for list in ["1,000", "05,6", "5,+06", "5,-00"] {
    expect_refused("{maths_term} {option} {list}", "{option} has a leading zero")
  }

  for list in ["5,-1", "5,x", "5,1.5", "5,Never", "5,9223372036854775808"] {
    expect_refused("{maths_term} {option} {list}", option)
  }
}

test "only an allowance can be 0, and only a reminder wait can be never" with scenarios {
  expect_refused("{maths_term} --remind-after 5,0", "--remind-after: must be at least 1 day")
  expect_refused("{maths_term} --move-on-after 5,0", "--move-on-after: must be at least 1 day")
  for value in ["never", "5,never"] {
    expect_refused("{maths_term} --allowance {value}", "--allowance")
    expect_refused("{maths_term} --move-on-after {value}", "--move-on-after")
  }
}

test "a value on its own may still have a leading zero or a sign" with scenarios {
  few = "{five_weeks} --pupils 2"
  plain = run(four_topics, "{few} --allowance 20 --remind-after 2 --move-on-after 5")
  expect plain.exit_code == 0
  expect run(four_topics, "{few} --allowance 020 --remind-after +02 --move-on-after 005") == plain
}

test "the table is refused with --diary" with scenarios {
  option = each(list_options)
  expect_refused(
    "{maths_term} {option} 20,40 --diary 1",
    "--diary can't be used with a list for {option}",
  )
}

test "--price prints the table by itself, even at its default" with scenarios {
  listed = run(four_topics, "{five_weeks} --pupils 2 --allowance 20,20")
  expect run(four_topics, "{five_weeks} --pupils 2 --allowance 020 --price 1") == listed
  expect_refused("{maths_term} --price 1 --diary 1", "--diary can't be used with --price")
}

test "a price is 0.01 to 1000000, with at most two decimals" with scenarios {
  for (price, shown) in [("0.01", "0.01"), ("0.8", "0.80"), ("1000000", "1000000.00")] {
    result = run(four_topics, "{five_weeks} --pupils 1 --allowance 20 --price {price}")
    expect result.stdout.lines()[0].ends_with(", at {shown} a text")
  }

  for price in ["0", "0.00", "-1", "1000000.01"] {
    expect_refused("{maths_term} --price {price}", "--price must be 0.01 to 1000000")
  }

  for price in ["", ".", "0.005", "1.000", "1,000", "1e2", "1E2", "free"] {
    expect_refused("{maths_term} --price={price}", "--price has to be a number")
  }
}

test "a wrong budget or target is refused, and so is either with --diary" with scenarios {
  for budget in ["-0.01", "1000000.01", "0.001", "1,000"] {
    expect_refused("{maths_term} --budget {budget}", "--budget")
  }

  for target in ["-1", "101", "60.5", "60,70"] {
    expect_refused("{maths_term} --target {target}", "--target")
  }

  for option in ["--budget", "--target"] {
    expect_refused("{maths_term} {option} 0 --diary 1", "--diary can't be used with {option}")
  }
}
