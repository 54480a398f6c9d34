// Who is in the least-access group.
import server/scenarios
import ./harness { expect_plans, expect_report, five_weeks, four_topics, run }

test "two seeds describe the same kind of least-access pupil" with scenarios {
  options = "--exam 2027-01-14 --allowance 20 --target 68 --pupils 10000"
  table = run("Fractions,,10,\n", "{options} --seed {each(5, 6)}").stdout
  expect table.contains(" on at most 3 evenings ")
}

test "the least-access limit doesn't fall when a run has many pupils below it" with scenarios {
  shown = """
    1 topic, 14 days from 2027-01-04 to the exam on 2027-01-18, at 1.00 a text

    Everyone: 1,000 pupils (6.9 phone evenings on average)
    Least phone access: 323 pupils, with the phone on at most 4 evenings (2.2 phone evenings on average)
    Schedule  Allowance  Remind  Move on   Cost     Everyone  Least access  Unbeaten
    no texts          -       -        -   0.00  27.3% ± 0.8   26.6% ± 1.4       yes
    boxes            20       3        7   5.84  78.7% ± 1.3   65.9% ± 2.9       yes
    fixed            20       3        7  12.47  84.1% ± 1.3   70.0% ± 2.9       yes
    adaptive         20       3        7  12.47  84.1% ± 1.3   70.0% ± 2.9       yes
    No plan reaches the target.
    """
  options = "--exam 2027-01-18 --allowance 20 --target 68 --seed 4"
  expect_plans("Fractions,,10,\n", options, shown)
}

test "a run's least-access group may be under a quarter" with scenarios {
  shown = """
    1 topic, 9 days from 2027-01-04 to the exam on 2027-01-13, at most 20 texts a pupil

    Everyone: 1,000 pupils (4.7 phone evenings on average)
    Schedule  Recall  Questions  Feedback  Reminders  Most  Unmatched
    no texts   37.8%
    fixed      83.9%        4.4       3.7        1.0    18       3.4%
    boxes      78.7%        2.1       1.7        0.6    12       4.8%
    adaptive   83.9%        4.4       3.7        1.0    18       3.4%
    Too close to call: fixed leads boxes by 5.2 ± 0.6 and adaptive by 0.0 ± 0.0 points.

    Least phone access: 248 pupils, with the phone on at most 2 evenings (1.1 phone evenings on average)
    Schedule  Recall  Questions  Feedback  Reminders  Most  Unmatched
    no texts   38.5%
    fixed      65.1%        2.2       1.3        1.1    10       1.5%
    boxes      62.3%        1.5       0.8        1.0     6       2.6%
    adaptive   65.1%        2.2       1.3        1.1    10       1.5%
    Too close to call: fixed leads boxes by 2.8 ± 0.9 and adaptive by 0.0 ± 0.0 points.
    """
  options = "--exam 2027-01-13 --allowance 20 --seed 15"
  expect_report("Fractions,,10,\n", options, shown)
}

test "if nobody is within the limit, it rises to the fewest evenings that anyone has"
    with scenarios {
  shown = """
    4 topics, 35 days from 2027-01-04 to the exam on 2027-02-08, at most 20 texts a pupil

    Everyone: 3 pupils (24.7 phone evenings on average)
    Schedule  Recall  Questions  Feedback  Reminders  Most  Unmatched
    no texts   15.5%
    fixed      80.6%        9.0       9.0        1.7    20       0.0%
    boxes      77.3%        8.7       8.7        2.0    20       3.7%
    adaptive   76.6%        9.0       9.0        1.7    20       0.0%
    Too few pupils to tell the schedules apart.

    Least phone access: 1 pupil, with the phone on at most 17 evenings (17.0 phone evenings on average)
    Schedule  Recall  Questions  Feedback  Reminders  Most  Unmatched
    no texts   12.3%
    fixed      70.2%        8.0       8.0        3.0    19       0.0%
    boxes      70.2%        8.0       8.0        3.0    19       0.0%
    adaptive   61.0%        8.0       8.0        3.0    19       0.0%
    Too few pupils to tell the schedules apart.
    """
  options = "{five_weeks} --allowance 20 --pupils 3 --seed 7"
  expect_report(four_topics, options, shown)
}
