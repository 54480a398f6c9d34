// The plan that's recommended for a budget or a target.
import server/scenarios
import ./harness {
  enough_pupils, expect_plans, five_weeks, four_topics, plans_legend, printed_lines, run,
}

test "a target recommends the cheapest plan that reaches it in both groups" with scenarios {
  shown = """
    4 topics, 35 days from 2027-01-04 to the exam on 2027-02-08, at 0.80 a text

    Everyone: 120 pupils (16.7 phone evenings on average)
    Least phone access: 37 pupils, with the phone on at most 10 evenings (6.1 phone evenings on average)
    Schedule  Allowance  Remind  Move on   Cost     Everyone  Least access  Unbeaten
    no texts          -       -        -   0.00  12.9% ± 1.1   14.7% ± 2.3       yes
    adaptive         20       3        7  14.89  67.0% ± 2.8   60.1% ± 5.8       yes
    fixed            20       3        7  14.90  65.6% ± 2.7   60.3% ± 5.5       yes
    boxes            20       3        7  14.99  64.2% ± 2.6   58.6% ± 5.1        no
    boxes            20   never        2  15.15  67.0% ± 2.5   66.1% ± 5.4       yes
    fixed            20   never        2  15.31  67.0% ± 2.5   66.4% ± 5.5       yes
    adaptive         20   never        2  15.31  69.0% ± 2.7   66.0% ± 6.2       yes
    boxes            40   never        2  22.87  78.4% ± 2.4   69.7% ± 5.8       yes
    boxes            40       3        7  24.76  81.4% ± 2.5   71.1% ± 6.1       yes
    adaptive         40       3        7  27.14  84.1% ± 2.4   72.8% ± 5.8       yes
    fixed            40       3        7  27.29  82.9% ± 2.4   74.4% ± 5.4       yes
    adaptive         40   never        2  28.20  81.5% ± 2.5   73.5% ± 6.4        no
    fixed            40   never        2  28.50  79.1% ± 2.5   72.6% ± 5.9        no
    Recommended: boxes with --allowance 40 --remind-after never --move-on-after 2
    """
  options =
    "{five_weeks} --allowance 40,20 --move-on-after 2,7 --price 0.80 --target 62 {enough_pupils}"
  expect_plans(four_topics, options, shown)
}

test "a budget recommends the best plan for the least-access pupils" with scenarios {
  shown = """
    4 topics, 35 days from 2027-01-04 to the exam on 2027-02-08, at 1.00 a text

    Everyone: 120 pupils (16.7 phone evenings on average)
    Least phone access: 37 pupils, with the phone on at most 10 evenings (6.1 phone evenings on average)
    Schedule  Allowance  Remind  Move on   Cost     Everyone  Least access  Unbeaten
    no texts          -       -        -   0.00  12.9% ± 1.1   14.7% ± 2.3       yes
    adaptive         20       3        7  18.61  67.0% ± 2.8   60.1% ± 5.8       yes
    fixed            20       3        7  18.63  65.6% ± 2.7   60.3% ± 5.5       yes
    boxes            20       3        7  18.74  64.2% ± 2.6   58.6% ± 5.1        no
    boxes            20   never        2  18.94  67.0% ± 2.5   66.1% ± 5.4       yes
    fixed            20   never        2  19.14  67.0% ± 2.5   66.4% ± 5.5       yes
    adaptive         20   never        2  19.14  69.0% ± 2.7   66.0% ± 6.2       yes
    boxes            40   never        2  28.59  78.4% ± 2.4   69.7% ± 5.8       yes
    boxes            40       3        7  30.95  81.4% ± 2.5   71.1% ± 6.1       yes
    adaptive         40       3        7  33.93  84.1% ± 2.4   72.8% ± 5.8       yes
    fixed            40       3        7  34.11  82.9% ± 2.4   74.4% ± 5.4       yes
    adaptive         40   never        2  35.25  81.5% ± 2.5   73.5% ± 6.4        no
    fixed            40   never        2  35.63  79.1% ± 2.5   72.6% ± 5.9        no
    Recommended: fixed with --allowance 20 --remind-after never --move-on-after 2
    """
  options = "{five_weeks} --allowance 20,40 --move-on-after 2,7 --budget 19.14 {enough_pupils}"
  expect_plans(four_topics, options, shown)
}

test "no plan is recommended if those that reach the target cost too much" with scenarios {
  shown = """
    4 topics, 35 days from 2027-01-04 to the exam on 2027-02-08, at 0.80 a text

    Everyone: 120 pupils (16.7 phone evenings on average)
    Least phone access: 37 pupils, with the phone on at most 10 evenings (6.1 phone evenings on average)
    Schedule  Allowance  Remind  Move on   Cost     Everyone  Least access  Unbeaten
    no texts          -       -        -   0.00  12.9% ± 1.1   14.7% ± 2.3       yes
    adaptive         20       3        7  14.89  67.0% ± 2.8   60.1% ± 5.8       yes
    fixed            20       3        7  14.90  65.6% ± 2.7   60.3% ± 5.5       yes
    boxes            20       3        7  14.99  64.2% ± 2.6   58.6% ± 5.1        no
    boxes            40       3        7  24.76  81.4% ± 2.5   71.1% ± 6.1       yes
    adaptive         40       3        7  27.14  84.1% ± 2.4   72.8% ± 5.8       yes
    fixed            40       3        7  27.29  82.9% ± 2.4   74.4% ± 5.4       yes
    No plan reaches the target within the budget.
    """
  options = "{five_weeks} --allowance 20,40 --price 0.8 --target 60 --budget 20 {enough_pupils}"
  expect_plans(four_topics, options, shown)
}

test "no texts is recommended if that's enough, ahead of an allowance of 0" with scenarios {
  shown = """
    4 topics, 35 days from 2027-01-04 to the exam on 2027-02-08, at 1.00 a text

    Everyone: 120 pupils (16.7 phone evenings on average)
    Least phone access: 37 pupils, with the phone on at most 10 evenings (6.1 phone evenings on average)
    Schedule  Allowance  Remind  Move on   Cost     Everyone  Least access  Unbeaten
    no texts          -       -        -   0.00  12.9% ± 1.1   14.7% ± 2.3       yes
    fixed             0       3        7   0.00  12.9% ± 1.1   14.7% ± 2.3       yes
    boxes             0       3        7   0.00  12.9% ± 1.1   14.7% ± 2.3       yes
    adaptive          0       3        7   0.00  12.9% ± 1.1   14.7% ± 2.3       yes
    adaptive         20       3        7  18.61  67.0% ± 2.8   60.1% ± 5.8       yes
    fixed            20       3        7  18.63  65.6% ± 2.7   60.3% ± 5.5       yes
    boxes            20       3        7  18.74  64.2% ± 2.6   58.6% ± 5.1        no
    Recommended: no texts.
    """
  options = "{five_weeks} --allowance 0,20 --target 10 {enough_pupils}"
  expect_plans(four_topics, options, shown)
}

test "a small group has no margins, and then no plan is recommended" with scenarios {
  shown = """
    4 topics, 35 days from 2027-01-04 to the exam on 2027-02-08, at 0.35 a text

    Everyone: 40 pupils (18.5 phone evenings on average)
    Least phone access: 8 pupils, with the phone on at most 10 evenings (6.9 phone evenings on average)
    Schedule  Allowance  Remind  Move on  Cost     Everyone  Least access  Unbeaten
    no texts          -       -        -  0.00  13.1% ± 2.0         16.2%       yes
    boxes            20       3        7  6.63  63.6% ± 5.5         58.1%       yes
    fixed            20       3        7  6.65  66.1% ± 5.3         65.7%       yes
    adaptive         20       3        7  6.67  66.5% ± 5.0         59.9%       yes
    Too few pupils to recommend a plan.
    """
  options = "{five_weeks} --allowance 20 --price 0.35 --budget 10 --pupils 40"
  expect_plans(four_topics, options, shown)
}

test "a target may be out of reach at any cost" with scenarios {
  expect run(four_topics, "{five_weeks} --allowance 4 {enough_pupils} --target 100").stdout
    .ends_with("\nNo plan reaches the target.\n\n{plans_legend}\n")
}

test "a budget of 0 buys no texts" with scenarios {
  options = "{five_weeks} --allowance 4 {enough_pupils} --price 0.01 --budget 0"
  expect run(four_topics, options).stdout.contains("\nRecommended: no texts.\n")
}

test "with --recaps, a recommended plan's options end in --recaps" with scenarios {
  shown = """
    4 topics, 35 days from 2027-01-04 to the exam on 2027-02-08, at 1.00 a text

    Everyone: 1,000 pupils (17.3 phone evenings on average)
    Least phone access: 256 pupils, with the phone on at most 10 evenings (6.4 phone evenings on average)
    Schedule  Allowance  Remind  Move on   Cost     Everyone  Least access  Unbeaten
    no texts          -       -        -   0.00  13.5% ± 0.4   13.7% ± 0.9       yes
    fixed            20       3        7  18.73  64.3% ± 1.0   57.5% ± 2.4        no
    boxes            20       3        7  18.73  64.1% ± 1.0   56.9% ± 2.4        no
    adaptive         20       3        7  18.73  64.4% ± 1.0   58.0% ± 2.4       yes
    boxes            40       3        7  32.51  82.6% ± 0.9   72.9% ± 2.5       yes
    adaptive         40       3        7  34.80  84.8% ± 0.9   73.5% ± 2.7       yes
    fixed            40       3        7  34.86  83.4% ± 0.9   72.7% ± 2.5        no
    Recommended: boxes with --allowance 40 --remind-after 3 --move-on-after 7 --recaps
    """
  expect_plans(four_topics, "{five_weeks} --allowance 20,40 --target 62 --recaps", shown)
}

test "a budget's recommendation ends in --recaps too" with scenarios {
  lines =
    printed_lines(four_topics, "{five_weeks} --allowance 4 {enough_pupils} --budget 4 --recaps")
  expect lines.has(
    "Recommended: fixed with --allowance 4 --remind-after 3 --move-on-after 7 --recaps"
  )
}

test "no texts is recommended in the same words with --recaps" with scenarios {
  options = "{five_weeks} --allowance 20 --target 10 {enough_pupils} --recaps"
  expect run(four_topics, options).stdout.contains("\nRecommended: no texts.\n")
}

test "a recommendation doesn't repeat --choices" with scenarios {
  shown = """
    2 topics, 21 days from 2027-01-04 to the exam on 2027-01-25, at 1.00 a text

    Everyone: 30 pupils (21.0 phone evenings on average)
    Least phone access: 30 pupils, with the phone on at most 21 evenings (21.0 phone evenings on average)
    Schedule  Allowance  Remind  Move on   Cost     Everyone  Least access  Unbeaten
    no texts          -       -        -   0.00  12.6% ± 2.9   12.6% ± 2.9       yes
    adaptive         10       3        7   9.50  67.0% ± 7.0   67.0% ± 7.0       yes
    boxes            10       3        7   9.54  68.6% ± 6.7   68.6% ± 6.7       yes
    fixed            10       3        7   9.57  67.6% ± 6.7   67.6% ± 6.7        no
    boxes            20       3        7  14.54  80.1% ± 6.2   80.1% ± 6.2       yes
    fixed            20       3        7  18.97  88.0% ± 3.3   88.0% ± 3.3       yes
    adaptive         20       3        7  19.04  88.8% ± 3.2   88.8% ± 3.2       yes
    Recommended: adaptive with --allowance 10 --remind-after 3 --move-on-after 7
    """
  options = "--exam 2027-01-25 --allowance 10,20 --choices 2 --least-access 100 --most-access 100 "
    + "--pupils 30 --target 60"
  expect_plans("Fractions,,10,2027-01-01\nRatio,Fractions,8,2027-01-06\n", options, shown)
}

type Texts = Int where 8 <= it <= 40
type Days = Int where 1 <= it <= 9

test "a recommendation's options, copied as printed, give the figures in its row" (
  allowance: Texts,
  remind_after: Days,
  move_on_after: Days,
  has_recaps: Bool,
) with scenarios {
  // Every pupil is in the least-access group, so 30 are enough for a recommendation.
  assumed = "--pupils 30 --least-access 100 --most-access 100 --price 1"
  listed = "--allowance 4,{allowance} --remind-after {remind_after} --move-on-after {move_on_after}"
  recaps = if has_recaps { " --recaps" } else { "" }
  advised = run(four_topics, "{five_weeks} {assumed} {listed}{recaps} --budget 40").stdout
  plan = advised.lines().filter_map(line => line.strip_prefix("Recommended: "))[0]
  (schedule, some(options)) = plan.cut_text(" with ") else panic("any texts beat none")
  copied = run(four_topics, "{five_weeks} {assumed} {options}").stdout

  // The last column says whether it's unbeaten, which depends on the other rows.
  row = copied.lines().filter(line => line.starts_with(schedule))[0].cut_last(' ').0
  expect advised.lines().any(line => line.words().list().starts_with(row.words().list()))
}
