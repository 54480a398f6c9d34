// These tests run the real main on a simulated machine.
import server/scenarios { CommandResult, run_command, write_file }
import ./samples { header }

const maths: [u8] = embed "../examples/maths.csv"
const dates = "--start 2027-01-04 --exam 2027-03-26"

fn with_tool(scene: fn()) {
  scenarios.run(main, autostart: false, () => {
    write_file("maths.csv", maths)
    scene()
  })
}

test "the example's topics are read" with scenarios {
  with_tool(() => {
    expect run_command("maths.csv {dates}") == CommandResult { stdout: "12 topics, 81 days\n" }
  })
}

fn expect_sheet_refused(sheet: Str, message: Str) {
  write_file("t.csv", sheet)
  expect run_command("t.csv {dates}")
    == CommandResult { exit_code: 1, stderr: "practice: t.csv: {message}\n" }
}

test "a mistake in the sheet is named, and exits with 1" with scenarios {
  with_tool(() => {
    expect_sheet_refused(header + "A,Z,5,\n", `"A" needs "Z", which isn't a topic`)
    expect_sheet_refused(
      header + "A,B,5,\nB,A,5,\n",
      "the prerequisites go in a circle: A needs B needs A",
    )
    expect_sheet_refused(
      header + "A,,0,\n",
      "half_life_days: must be 0.01 to 100000 days, on line 2",
    )
  })
}

test "a missing file or a wrong option exits with 2" with scenarios {
  with_tool(() => {
    expect run_command("x.csv {dates}")
      == CommandResult { exit_code: 2, stderr: "practice: x.csv: no such file or folder\n" }

    backwards = run_command("maths.csv --start 2027-01-04 --exam 2027-01-04")
    expect backwards.exit_code == 2 and backwards.stderr.contains("--exam has to be after --start")
  })
}
