// The table of plans.
import server/scenarios
import ./harness {
  enough_pupils, expect_plans, five_weeks, four_topics, no_phone, run, staggered_topics,
}

test "lists print a row for each plan, and waits that come to the same share one" with scenarios {
  shown = """
    4 topics, 35 days from 2027-01-04 to the exam on 2027-02-08, at 1.00 a text

    Everyone: 120 pupils (16.7 phone evenings on average)
    Least phone access: 37 pupils, with the phone on at most 10 evenings (6.1 phone evenings on average)
    Schedule  Allowance  Remind  Move on   Cost     Everyone  Least access  Unbeaten
    no texts          -       -        -   0.00  12.9% ± 1.1   14.7% ± 2.3       yes
    adaptive         20   never        7  17.27  67.1% ± 3.1   63.2% ± 6.7       yes
    fixed            20   never        7  17.33  63.6% ± 3.0   58.9% ± 6.3        no
    boxes            20   never        7  17.40  65.4% ± 3.0   61.2% ± 6.2        no
    adaptive         20       3        7  18.61  67.0% ± 2.8   60.1% ± 5.8        no
    fixed            20       3        7  18.63  65.6% ± 2.7   60.3% ± 5.5        no
    boxes            20       3        7  18.74  64.2% ± 2.6   58.6% ± 5.1        no
    boxes            20   never        2  18.94  67.0% ± 2.5   66.1% ± 5.4       yes
    fixed            20   never        2  19.14  67.0% ± 2.5   66.4% ± 5.5       yes
    adaptive         20   never        2  19.14  69.0% ± 2.7   66.0% ± 6.2       yes
    """
  options =
    "{five_weeks} --allowance 20 --remind-after never,3,9,3 --move-on-after 7,2 {enough_pupils}"
  expect_plans(four_topics, options, shown)
}

test "the other options apply to every plan" with scenarios {
  others = "--choices 2 --least-access 30 --most-access 50 --late 70 --overlooked 40 "
    + "--forgetting 60 --seed 8 --pupils 6"
  rows = run(four_topics, "{five_weeks} --allowance 12,30 {others}").stdout
  for allowance in ["12", "30"] {
    reported = run(four_topics, "{five_weeks} --allowance {allowance} {others}").stdout
    recalls = reported.lines()
      .filter(line => line.starts_with("adaptive"))
      .map(line => line.words().list()[1])
    expect rows.lines().map(line => line.words().list()).any(cells => {
      cells.starts_with(["adaptive", allowance]) and cells[5..7] == recalls
    })
  }
}

test "every plan's cost includes its recaps" with scenarios {
  shown = """
    4 topics, 12 days from 2027-01-04 to the exam on 2027-01-16, at 0.80 a text

    Everyone: 10 pupils (0.0 phone evenings on average)
    Least phone access: 10 pupils, with the phone on at most 0 evenings (0.0 phone evenings on average)
    Schedule  Allowance  Remind  Move on  Cost  Everyone  Least access  Unbeaten
    no texts          -       -        -  0.00      0.0%          0.0%       yes
    fixed           100   never        7  4.00      0.0%          0.0%        no
    boxes           100   never        7  4.00      0.0%          0.0%        no
    adaptive        100   never        7  4.00      0.0%          0.0%        no
    fixed           100       3        7  5.60      0.0%          0.0%        no
    boxes           100       3        7  5.60      0.0%          0.0%        no
    adaptive        100       3        7  5.60      0.0%          0.0%        no
    """
  options = "--exam 2027-01-16 --allowance 100 --remind-after 3,never --price 0.80 {no_phone} "
    + "--pupils 10 --recaps"
  expect_plans(staggered_topics, options, shown)
}
