// That the report and the diary show the simulation that was asked for.
import server/scenarios { CommandResult }
import ../comparison
import ../pupil { Population }
import ../report
import ../samples { course_of, usual_setup }
import ../schedule { Kind }
import ../term { Setup }
import ../tutor { Service }
import ./harness { maths, maths_term, printed_lines, run }

const two_topics = "A,,9,\nB,A,4,\n"

test "each option reaches the simulation" with scenarios {
  setup = Setup {
    course: course_of(two_topics),
    service: Service { allowance: 25, choices: 3, remind_after: 2, move_on_after: 5 },
    population: Population {
      least_access: 15,
      most_access: 70,
      late: 35,
      overlooked: 5,
      forgetting: 150,
    },
    seed: 8,
  }

  expected = report.render(setup, comparison.compare(setup, 12))
  options = "--exam 2027-02-03 --allowance 25 --choices 3 --remind-after 2 --move-on-after 5 "
    + "--least-access 15 --most-access 70 --late 35 --overlooked 5 --forgetting 150 "
    + "--seed 8 --pupils 12"
  expect run(two_topics, options) == CommandResult { stdout: expected }
}

test "a command repeats its report, and another seed changes it" with scenarios {
  options = "{maths_term} --pupils 8"
  first = run(maths, options)
  expect first.stdout.starts_with(
    "12 topics, 81 days from 2027-01-04 to the exam on 2027-03-26, at most 120 texts a pupil\n"
  )
  expect run(maths, options) == first
  expect run(maths, "{options} --seed 2").stdout != first.stdout
}

test "the diary shows the same pupil as the report, under each schedule" with scenarios {
  lines = printed_lines(maths, "{maths_term} --diary 1")
  endings = lines.filter(line => line.starts_with("Sent "))
  summary = run(maths, "{maths_term} --pupils 1").stdout
  expect endings.size == 3
  for at, row in summary.lines()[5..8] {
    [name, recall, _, _, _, texts, _] = row.words().list() else panic("a row has seven columns")
    expect lines.has("Pupil 1 under the {name} schedule")
    expect endings[at] == "Sent {texts} of 120 texts. Expected exam recall is {recall}."
  }
}

test "the diary is of the pupil with that number, whatever --pupils is" with scenarios {
  setup = usual_setup(course_of(two_topics), 25)
  endings = Kind.all.map(kind => {
    "Expected exam recall is {report.percent(term.run(setup, kind, 7).exam_recall())}."
  })

  options = "--exam 2027-02-03 --allowance 25 --pupils 2 --diary 7"
  diaries = run(two_topics, options).stdout
  expect endings.all(ending => diaries.contains(ending))
}
