// When a question or a reminder goes, and how long an unanswered question holds its topic back.
import server/scenarios
import ./harness { expect_diaries, expect_report, five_weeks, four_topics, no_phone }

const three_old_topics = "Fractions,,10,2027-01-01\nRatio,,8,2027-01-02\nArea,,18,2027-01-03\n"

test "a silent pupil gets each topic once, and then nothing until 14 days are up" with scenarios {
  in_turn = """
    2027-01-04  service  sends question 1 (Fractions)
    2027-01-05  service  sends question 2 (Ratio)
    2027-01-06  service  sends question 3 (Area)
    2027-01-18  service  sends question 4 (Fractions)
    2027-01-19  service  sends question 5 (Ratio)
    Sent 5 of 100 texts. Expected exam recall is 0.0%.
    """
  adaptive = """
    2027-01-04  service  sends question 1 (Area)
    2027-01-05  service  sends question 2 (Fractions)
    2027-01-06  service  sends question 3 (Ratio)
    2027-01-18  service  sends question 4 (Area)
    2027-01-19  service  sends question 5 (Fractions)
    Sent 5 of 100 texts. Expected exam recall is 0.0%.
    """
  options = "--exam 2027-01-20 --allowance 100 --move-on-after 1 {no_phone}"
  expect_diaries(three_old_topics, options, 1, [in_turn, in_turn, adaptive])
}

test "a reminder doesn't restart the hold" with scenarios {
  shown = """
    2027-01-04  service  sends question 1 (Fractions)
    2027-01-07  service  sends a reminder of question 1 (Fractions)
    2027-01-18  service  sends question 2 (Fractions)
    2027-01-21  service  sends a reminder of question 2 (Fractions)
    2027-02-01  service  sends question 3 (Fractions)
    Sent 5 of 100 texts. Expected exam recall is 0.0%.
    """
  options = "--exam 2027-02-03 --allowance 100 {no_phone}"
  expect_diaries("Fractions,,10,\n", options, 1, [shown, shown, shown])
}

test "a new lesson's topic is asked while the others are held" with scenarios {
  shown = """
    2027-01-04  service  sends question 1 (Fractions)
    2027-01-06  service  sends a reminder of question 1 (Fractions)
    2027-01-13  service  sends question 2 (Ratio)
    2027-01-15  service  sends a reminder of question 2 (Ratio)
    Sent 4 of 100 texts. Expected exam recall is 0.0%.
    """
  options = "--exam 2027-01-18 --allowance 100 --move-on-after 3 --remind-after 2 {no_phone}"
  expect_diaries("Fractions,,10,\nRatio,Fractions,8,2027-01-13\n", options, 1, [
    shown,
    shown,
    shown,
  ])
}

test "adaptive goes back to its best topic as soon as the hold is over" with scenarios {
  in_turn = """
    2027-01-04  service  sends question 1 (Whole numbers)
    2027-01-07  service  sends a reminder of question 1 (Whole numbers)
    2027-01-11  service  sends question 2 (Multiplication)
    2027-01-14  service  sends a reminder of question 2 (Multiplication)
    2027-01-18  service  sends question 3 (Division)
    2027-01-21  service  sends a reminder of question 3 (Division)
    2027-01-25  service  sends question 4 (Whole numbers)
    2027-01-28  service  sends a reminder of question 4 (Whole numbers)
    2027-02-01  service  sends question 5 (Multiplication)
    Sent 9 of 100 texts. Expected exam recall is 0.0%.
    """
  adaptive = """
    2027-01-04  service  sends question 1 (Multiplication)
    2027-01-07  service  sends a reminder of question 1 (Multiplication)
    2027-01-11  service  sends question 2 (Whole numbers)
    2027-01-14  service  sends a reminder of question 2 (Whole numbers)
    2027-01-18  service  sends question 3 (Multiplication)
    2027-01-21  service  sends a reminder of question 3 (Multiplication)
    2027-01-25  service  sends question 4 (Whole numbers)
    2027-01-28  service  sends a reminder of question 4 (Whole numbers)
    2027-02-01  service  sends question 5 (Multiplication)
    Sent 9 of 100 texts. Expected exam recall is 0.0%.
    """
  rows = "Whole numbers,,30,\nMultiplication,Whole numbers,24,\nDivision,Multiplication,16,\n"
  options = "--exam 2027-02-02 --allowance 100 {no_phone}"
  expect_diaries(rows, options, 1, [in_turn, in_turn, adaptive])
}

test "a hold is counted from the day that the allowance let the question go" with scenarios {
  in_turn = """
    2027-01-09  service  sends question 1 (Fractions)
    2027-01-14  service  sends question 2 (Ratio)
    2027-01-19  service  sends question 3 (Area)
    2027-01-24  service  sends question 4 (Fractions)
    2027-01-29  service  sends question 5 (Ratio)
    Sent 5 of 6 texts. Expected exam recall is 0.0%.
    """
  adaptive = """
    2027-01-09  service  sends question 1 (Area)
    2027-01-14  service  sends question 2 (Fractions)
    2027-01-19  service  sends question 3 (Ratio)
    2027-01-24  service  sends question 4 (Area)
    2027-01-29  service  sends question 5 (Fractions)
    Sent 5 of 6 texts. Expected exam recall is 0.0%.
    """
  options = "--exam 2027-02-03 --allowance 6 --move-on-after 2 {no_phone}"
  expect_diaries(three_old_topics, options, 1, [in_turn, in_turn, adaptive])
}

test "only the arrival of a question's own reply ends its hold" with scenarios {
  opening = """
    2027-01-05  service  sends question 1 (Fractions)
    2027-01-18  pupil    has the phone
                pupil    guesses wrong on question 1, and the reply takes 2 days
    2027-01-19  service  sends question 2 (Fractions)
    2027-01-20  service  gets a reply to 1, and marks question 1 wrong
                service  sends feedback on question 1
                pupil    has the phone
                pupil    guesses wrong on question 2, and the reply takes 4 days
    2027-01-22  pupil    has the phone
    2027-01-24  service  gets a reply to 2, and marks question 2 wrong
                service  sends feedback on question 2
    """
  ending = "Sent 5 of 12 texts. Expected exam recall is 10.0%."
  at_once = "{opening}\n            service  sends question 3 (Fractions)\n{ending}"
  when_due = "{opening}\n2027-01-25  service  sends question 3 (Fractions)\n{ending}"
  options = "--exam 2027-01-26 --allowance 12 --remind-after 20 --move-on-after 1 "
    + "--least-access 25 --most-access 25 --late 60"
  expect_diaries("Fractions,,10,\n", options, 52, [at_once, when_due, at_once])
}

test "the report counts no texts for the days when every topic is held" with scenarios {
  shown = """
    4 topics, 20 days from 2027-01-04 to the exam on 2027-01-24, at most 100 texts a pupil

    Everyone: 10 pupils (0.0 phone evenings on average)
    Schedule  Recall  Questions  Feedback  Reminders  Most  Unmatched
    no texts    0.0%
    fixed       0.0%        7.0       0.0        7.0    14          -
    boxes       0.0%        7.0       0.0        7.0    14          -
    adaptive    0.0%        7.0       0.0        7.0    14          -
    Too few pupils to tell the schedules apart.

    Least phone access: 10 pupils, with the phone on at most 0 evenings (0.0 phone evenings on average)
    Schedule  Recall  Questions  Feedback  Reminders  Most  Unmatched
    no texts    0.0%
    fixed       0.0%        7.0       0.0        7.0    14          -
    boxes       0.0%        7.0       0.0        7.0    14          -
    adaptive    0.0%        7.0       0.0        7.0    14          -
    Too few pupils to tell the schedules apart.
    """
  options =
    "--exam 2027-01-24 --allowance 100 --move-on-after 2 --remind-after 1 --pupils 10 " + no_phone
  expect_report("Area,,18,\nMoney,,25,\nRatio,,8,\nTime,,12,\n", options, shown)
}

test "--remind-after never sends no reminders" with scenarios {
  opening = """
    2027-01-07  service  sends question 1 (Multiplication)
    2027-01-14  service  sends question 2 (Division)
    """
  ending = "Sent 5 of 10 texts. Expected exam recall is 0.0%."
  fixed = """
    {opening}
    2027-01-21  service  sends question 3 (Fractions)
    2027-01-28  service  sends question 4 (Ratio)
    2027-02-04  service  sends question 5 (Multiplication)
    {ending}
    """
  boxes = """
    {opening}
    2027-01-21  service  sends question 3 (Multiplication)
    2027-01-28  service  sends question 4 (Division)
    2027-02-04  service  sends question 5 (Multiplication)
    {ending}
    """
  adaptive = """
    2027-01-07  service  sends question 1 (Division)
    2027-01-14  service  sends question 2 (Multiplication)
    2027-01-21  service  sends question 3 (Division)
    2027-01-28  service  sends question 4 (Multiplication)
    2027-02-04  service  sends question 5 (Division)
    {ending}
    """
  options = "{five_weeks} --allowance 10 --remind-after never {no_phone}"
  expect_diaries(four_topics, options, 1, [fixed, boxes, adaptive])
}
