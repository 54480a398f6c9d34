// That the report and the diary show the simulation that was asked for.
import server/scenarios { CommandResult }
import ../comparison { Cohort }
import ../layout
import ../pupil { Population }
import ../report
import ../fixtures { course_of, usual_service, usual_setup }
import ../schedule { Kind }
import ../term { Setup }
import ../tutor { Service }
import ./harness { expect_diaries, expect_report, maths, maths_term, printed_lines, run }

const two_topics = "A,,9,\nB,A,4,\n"

test "each option reaches the simulation" with scenarios {
  setup = Setup {
    course: course_of(two_topics),
    population: Population {
      least_access: 15,
      most_access: 70,
      late: 35,
      overlooked: 5,
      forgetting: 150,
    },
    seed: 8,
  }

  service = Service { allowance: 25, choices: 3, remind_after: 2, move_on_after: 5 }
  expected = report.render(setup.course, service, comparison.compare(Cohort(setup, 12), service))
  options = "--exam 2027-02-03 --allowance 25 --choices 3 --remind-after 2 --move-on-after 5 "
    + "--least-access 15 --most-access 70 --late 35 --overlooked 5 --forgetting 150 "
    + "--seed 8 --pupils 12"
  expect run(two_topics, options) == CommandResult { stdout: expected }
}

test "a command repeats its report, and another seed changes it" with scenarios {
  options = "{maths_term} --pupils 8"
  first = run(maths, options)
  expect first.stdout.starts_with(
    "12 topics, 81 days from 2027-01-04 to the exam on 2027-03-26, at most 120 texts a pupil\n"
  )
  expect run(maths, options) == first
  expect run(maths, "{options} --seed 2").stdout != first.stdout
}

test "one text is too few for a question and its feedback, so none is sent" with scenarios {
  shown = """
    1 topic, 14 days from 2027-01-04 to the exam on 2027-01-18, at most 1 text a pupil

    Everyone: 30 pupils (14.0 phone evenings on average)
    Schedule  Recall  Questions  Feedback  Reminders  Most  Unmatched
    no texts    0.0%
    fixed       0.0%        0.0       0.0        0.0     0          -
    boxes       0.0%        0.0       0.0        0.0     0          -
    adaptive    0.0%        0.0       0.0        0.0     0          -
    Too close to call: fixed leads boxes by 0.0 ± 0.0 and adaptive by 0.0 ± 0.0 points.

    Least phone access: 30 pupils, with the phone on at most 14 evenings (14.0 phone evenings on average)
    Schedule  Recall  Questions  Feedback  Reminders  Most  Unmatched
    no texts    0.0%
    fixed       0.0%        0.0       0.0        0.0     0          -
    boxes       0.0%        0.0       0.0        0.0     0          -
    adaptive    0.0%        0.0       0.0        0.0     0          -
    Too close to call: fixed leads boxes by 0.0 ± 0.0 and adaptive by 0.0 ± 0.0 points.
    """
  options = "--exam 2027-01-18 --allowance 1 --least-access 100 --most-access 100 "
    + "--forgetting 10000 --pupils 30"
  expect_report("Area,,10,\n", options, shown)
}

test "the diary shows the same pupil as the report, under each schedule" with scenarios {
  lines = printed_lines(maths, "{maths_term} --diary 1")
  endings = lines.filter(line => line.starts_with("Sent "))
  summary = run(maths, "{maths_term} --pupils 1").stdout
  expect endings.size == 3
  for at, row in summary.lines()[5..8] {
    [name, recall, _, _, _, texts, _] = row.words().list() else panic("a row has seven columns")
    expect lines.has("Pupil 1 under the {name} schedule")
    expect endings[at] == "Sent {texts} of 120 texts. Expected exam recall is {recall}."
  }
}

test "the diary is of the pupil with that number, whatever --pupils is" with scenarios {
  setup = usual_setup(course_of(two_topics))
  endings = Kind.all.map(kind => {
    recall = term.run(setup, usual_service(25), kind, 7).exam_recall()
    "Expected exam recall is {layout.percent(recall)}."
  })

  options = "--exam 2027-02-03 --allowance 25 --pupils 2 --diary 7"
  diaries = run(two_topics, options).stdout
  expect endings.all(ending => diaries.contains(ending))
}

test "the diary shows late, repeated and unnumbered replies, and what each is matched to"
    with scenarios {
  shown = """
    2027-01-04  service  sends question 1 (Fractions)
                pupil    has the phone
                pupil    recalls question 1, and the reply takes 5 days
    2027-01-05  service  sends a reminder of question 1 (Fractions)
    2027-01-06  service  sends question 2 (Ratio)
    2027-01-07  service  sends a reminder of question 2 (Ratio)
    2027-01-09  service  gets a reply to 1, and marks question 1 right
                service  sends feedback on question 1
                service  sends question 3 (Fractions)
    2027-01-10  service  sends a reminder of question 3 (Fractions)
                pupil    has the phone
                pupil    guesses right on question 1
                service  gets a reply to 1, and matches it to no open question
                pupil    recalls question 2
                service  gets a reply with no number, and matches it to no open question
                pupil    recalls question 3
                service  gets a reply to 3, and marks question 3 right
                service  sends feedback on question 3
                service  sends question 4 (Fractions)
                pupil    recalls question 4, and the reply takes 2 days
    2027-01-11  service  sends a reminder of question 4 (Fractions)
    2027-01-12  service  gets a reply to 4, and marks question 4 right
                service  sends feedback on question 4
    Sent 11 of 12 texts. Expected exam recall is 83.9%.
    """
  boxes = """
    2027-01-04  service  sends question 1 (Fractions)
                pupil    has the phone
                pupil    recalls question 1, and the reply takes 5 days
    2027-01-05  service  sends a reminder of question 1 (Fractions)
    2027-01-06  service  sends question 2 (Ratio)
    2027-01-07  service  sends a reminder of question 2 (Ratio)
    2027-01-09  service  gets a reply to 1, and marks question 1 right
                service  sends feedback on question 1
    2027-01-10  pupil    has the phone
                pupil    guesses right on question 1
                service  gets a reply to 1, and matches it to no open question
                pupil    recalls question 2
                service  gets a reply with no number, and marks question 2 right
                service  sends feedback on question 2
    2027-01-12  service  sends question 3 (Fractions)
    Sent 7 of 12 texts. Expected exam recall is 80.9%.
    """
  rows = "Fractions,,10,2027-01-01\nRatio,Fractions,8,2027-01-06\n"
  options =
    "--exam 2027-01-13 --allowance 12 --choices 2 --remind-after 1 --move-on-after 2 --late 50"
  expect_diaries(rows, options, 216, [shown, boxes, shown])
}
