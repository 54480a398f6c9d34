// When recaps go, and the texts that are set aside for them.
import server/scenarios
import ./harness {
  expect_diaries, expect_report, maths, maths_term, no_phone, printed_lines, staggered_topics,
}

test "each lesson in the term gets a recap, which moves no wait" with scenarios {
  in_turn = """
    2027-01-04  service  sends a recap of Fractions
                service  sends question 1 (Division)
    2027-01-07  service  sends a recap of Decimals
                service  sends a reminder of question 1 (Division)
    2027-01-09  service  sends a recap of Ratio
    2027-01-11  service  sends question 2 (Fractions)
    2027-01-14  service  sends a reminder of question 2 (Fractions)
    Sent 7 of 100 texts. Expected exam recall is 0.0%.
    """
  adaptive = """
    2027-01-04  service  sends a recap of Fractions
                service  sends question 1 (Division)
    2027-01-07  service  sends a recap of Decimals
                service  sends a reminder of question 1 (Division)
    2027-01-09  service  sends a recap of Ratio
    2027-01-11  service  sends question 2 (Decimals)
    2027-01-14  service  sends a reminder of question 2 (Decimals)
    Sent 7 of 100 texts. Expected exam recall is 0.0%.
    """
  options = "--exam 2027-01-16 --allowance 100 {no_phone} --recaps"
  expect_diaries(staggered_topics, options, 1, [in_turn, in_turn, adaptive])
}

test "recaps aren't put off by the day's share of texts, but questions count them" with scenarios {
  in_turn = """
    2027-01-04  service  sends a recap of Place value
                service  sends a recap of Multiplication
                service  sends a recap of Division
    2027-01-12  service  sends question 1 (Place value)
    2027-01-15  service  sends a reminder of question 1 (Place value)
    2027-01-19  service  sends question 2 (Multiplication)
    2027-01-22  service  sends a reminder of question 2 (Multiplication)
    Sent 7 of 10 texts. Expected exam recall is 0.0%.
    """
  adaptive = """
    2027-01-04  service  sends a recap of Place value
                service  sends a recap of Multiplication
                service  sends a recap of Division
    2027-01-12  service  sends question 1 (Multiplication)
    2027-01-15  service  sends a reminder of question 1 (Multiplication)
    2027-01-19  service  sends question 2 (Place value)
    2027-01-22  service  sends a reminder of question 2 (Place value)
    Sent 7 of 10 texts. Expected exam recall is 0.0%.
    """
  rows = "Place value,,30,\nMultiplication,Place value,24,\nDivision,Multiplication,16,\n"
  options = "--exam 2027-01-24 --allowance 10 {no_phone} --recaps"
  expect_diaries(rows, options, 1, [in_turn, in_turn, adaptive])
}

test "a recap waits for the phone, and teaches unless it's overlooked" with scenarios {
  (overlooked, recall) = each((0, "46.8"), (100, "17.1"))
  shown = """
    2027-01-04  service  sends a recap of Fractions
    2027-01-09  pupil    has the phone
    2027-01-11  pupil    has the phone
    Sent 1 of 2 texts. Expected exam recall is {recall}%.
    """
  options = "--exam 2027-01-12 --allowance 2 --least-access 30 --most-access 30 "
    + "--overlooked {overlooked} --recaps"
  expect_diaries("Fractions,,10,\n", options, 7, [shown, shown, shown])
}

test "a recap goes ahead of a late reply" with scenarios {
  shown = """
    2027-01-04  service  sends question 1 (Fractions)
    2027-01-07  service  sends a reminder of question 1 (Fractions)
                pupil    has the phone
                pupil    guesses wrong on question 1, and the reply takes 1 day
    2027-01-08  service  sends a recap of Decimals
                service  gets a reply to 1, and marks question 1 wrong
                service  sends feedback on question 1
                service  sends question 2 (Decimals)
    Sent 5 of 100 texts. Expected exam recall is 38.5%.
    """
  rows = "Fractions,,10,2027-01-01\nDecimals,Fractions,14,2027-01-08\n"
  options =
    "--exam 2027-01-10 --allowance 100 --least-access 30 --most-access 30 --late 100 --recaps"
  expect_diaries(rows, options, 8, [shown, shown, shown])
}

test "the report has a column for recaps, and Most includes them" with scenarios {
  shown = """
    4 topics, 12 days from 2027-01-04 to the exam on 2027-01-16, at most 100 texts a pupil

    Everyone: 10 pupils (0.0 phone evenings on average)
    Schedule  Recall  Questions  Feedback  Reminders  Recaps  Most  Unmatched
    no texts    0.0%
    fixed       0.0%        2.0       0.0        2.0     3.0     7          -
    boxes       0.0%        2.0       0.0        2.0     3.0     7          -
    adaptive    0.0%        2.0       0.0        2.0     3.0     7          -
    Too few pupils to tell the schedules apart.

    Least phone access: 10 pupils, with the phone on at most 0 evenings (0.0 phone evenings on average)
    Schedule  Recall  Questions  Feedback  Reminders  Recaps  Most  Unmatched
    no texts    0.0%
    fixed       0.0%        2.0       0.0        2.0     3.0     7          -
    boxes       0.0%        2.0       0.0        2.0     3.0     7          -
    adaptive    0.0%        2.0       0.0        2.0     3.0     7          -
    Too few pupils to tell the schedules apart.
    """
  options = "--exam 2027-01-16 --allowance 100 {no_phone} --pupils 10 --recaps"
  expect_report(staggered_topics, options, shown)
}

test "recaps never take a pupil over the allowance" with scenarios {
  shown = """
    2027-01-04  service  sends a recap of Fractions
    2027-01-07  service  sends a recap of Decimals
    Sent 2 of 2 texts. Expected exam recall is 0.0%.
    """
  options = "--exam 2027-01-16 --allowance 2 {no_phone} --recaps"
  expect_diaries(staggered_topics, options, 1, [shown, shown, shown])
}

const late_chain = "Fractions,,10,\nArea,,18,2027-01-22\nVolume,Area,8,2027-01-22\n"
  + "Density,Volume,25,2027-01-22\n"

test "questions stop when only the recaps' texts are left" with scenarios {
  shown = """
    2027-01-04  service  sends a recap of Fractions
                pupil    has the phone
    2027-01-09  service  sends question 1 (Fractions)
    2027-01-10  pupil    has the phone
                pupil    recalls question 1
                service  gets a reply to 1, and marks question 1 right
                service  sends feedback on question 1
    2027-01-11  pupil    has the phone
    2027-01-12  pupil    has the phone
    2027-01-14  service  sends question 2 (Fractions)
    2027-01-17  pupil    has the phone
                pupil    guesses wrong on question 2
                service  gets a reply to 2, and marks question 2 wrong
                service  sends feedback on question 2
    2027-01-18  pupil    has the phone
    2027-01-19  pupil    has the phone
    2027-01-22  service  sends a recap of Area
                service  sends a recap of Volume
                service  sends a recap of Density
    2027-01-23  pupil    has the phone
    Sent 8 of 8 texts. Expected exam recall is 89.3%.
    """
  expect_diaries(late_chain, "--exam 2027-01-24 --allowance 8 --recaps", 9, [shown, shown, shown])
}

test "a reply gets no feedback if only the recaps' texts are left" with scenarios {
  shown = """
    2027-01-06  service  sends question 1 (Fractions)
    2027-01-08  service  sends question 2 (Decimals)
                pupil    has the phone
                pupil    guesses wrong on question 1
                service  gets a reply to 1, and marks question 1 wrong
                service  sends feedback on question 1
                pupil    guesses wrong on question 2
                service  gets a reply to 2, and marks question 2 wrong
    2027-01-09  pupil    has the phone
    2027-01-15  service  sends a recap of Area
                service  sends a recap of Volume
    Sent 5 of 5 texts. Expected exam recall is 36.4%.
    """
  rows = "Fractions,,10,2026-12-28\nDecimals,Fractions,14,2026-12-30\n"
    + "Area,,18,2027-01-15\nVolume,Area,8,2027-01-15\n"
  options = "--exam 2027-01-16 --allowance 5 --move-on-after 1 --recaps"
  expect_diaries(rows, options, 1, [shown, shown, shown])
}

test "with more lessons than texts, the earliest get their recaps and nothing else is sent"
    with scenarios {
  shown = """
    2027-01-04  service  sends a recap of Fractions
    2027-01-22  service  sends a recap of Area
                service  sends a recap of Volume
    Sent 3 of 3 texts. Expected exam recall is 0.1%.
    """
  options = "--exam 2027-01-24 --allowance 3 --recaps {no_phone}"
  expect_diaries(late_chain, options, 1, [shown, shown, shown])
}

test "both groups get every recap, under every schedule" with scenarios {
  shown = """
    4 topics, 21 days from 2027-01-04 to the exam on 2027-01-25, at most 8 texts a pupil

    Everyone: 1,000 pupils (10.3 phone evenings on average)
    Schedule  Recall  Questions  Feedback  Reminders  Recaps  Most  Unmatched
    no texts   44.7%
    fixed      67.3%        1.7       1.5        0.4     4.0     8       3.4%
    boxes      67.3%        1.7       1.5        0.4     4.0     8       3.4%
    adaptive   67.3%        1.7       1.5        0.4     4.0     8       3.3%
    Too close to call: adaptive leads fixed by 0.1 ± 0.0 and boxes by 0.0 ± 0.0 points.

    Least phone access: 289 pupils, with the phone on at most 6 evenings (3.7 phone evenings on average)
    Schedule  Recall  Questions  Feedback  Reminders  Recaps  Most  Unmatched
    no texts   44.3%
    fixed      61.2%        1.5       1.1        0.7     4.0     8       4.2%
    boxes      61.2%        1.5       1.1        0.7     4.0     8       4.2%
    adaptive   61.4%        1.5       1.1        0.7     4.0     8       3.9%
    Best: adaptive leads fixed by 0.2 ± 0.1 and boxes by 0.2 ± 0.1 points.
    """
  expect_report(late_chain, "--exam 2027-01-25 --allowance 8 --recaps", shown)
}

const late_lessons =
  "Fractions,,10,\nArea,,18,2027-03-24\nRatio,,8,2027-03-24\nMoney,,25,2027-03-24\n"

test "late lessons get their recaps, if the allowance can pay for them" with scenarios {
  lines = printed_lines(late_lessons, "--exam 2027-03-26 --allowance 20 --recaps --pupils 1000")
  expect lines[5..8].map(row => "{row.words().list()[5]}") == ["4.0", "4.0", "4.0"]
  expect lines[8].starts_with("Best: boxes leads fixed by 1.0 ")
}

test "a recap doesn't take the text that was left for feedback" with scenarios {
  lines = printed_lines(late_lessons, "--exam 2027-03-26 --allowance 20 --recaps --diary 10")
  marks = lines.count(line => line.contains("marks question"))
  expect marks > 0 and lines.count(line => line.contains("sends feedback")) == marks
}

test "a whole term of the maths example, with recaps" with scenarios {
  shown = """
    12 topics, 81 days from 2027-01-04 to the exam on 2027-03-26, at most 120 texts a pupil

    Everyone: 1,000 pupils (40.0 phone evenings on average)
    Schedule  Recall  Questions  Feedback  Reminders  Recaps  Most  Unmatched
    no texts    6.2%
    fixed      73.6%       42.1      40.5       10.6    12.0   120       6.2%
    boxes      75.6%       42.2      40.6       10.6    12.0   120       6.2%
    adaptive   76.2%       42.2      40.6       10.6    12.0   120       6.2%
    Best: adaptive leads fixed by 2.6 ± 0.6 and boxes by 0.7 ± 0.6 points.

    Least phone access: 255 pupils, with the phone on at most 24 evenings (15.7 phone evenings on average)
    Schedule  Recall  Questions  Feedback  Reminders  Recaps  Most  Unmatched
    no texts    6.1%
    fixed      62.1%       31.3      29.0       11.8    12.0   120       6.6%
    boxes      62.3%       31.4      29.0       11.8    12.0   119       6.4%
    adaptive   63.9%       31.8      29.4       11.7    12.0   119       6.4%
    Best: adaptive leads fixed by 1.8 ± 1.4 and boxes by 1.6 ± 1.5 points.
    """
  expect_report(maths, "{maths_term} --recaps", shown)
}
