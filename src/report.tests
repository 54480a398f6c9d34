import ./comparison { Members, Traffic }
import ./sample { Sample }
import ./fixtures { course_of, usual_service }

const traffic = Traffic {
  questions: 45,
  feedback: 32,
  reminders: 7,
  recaps: 0,
  most_texts: 9,
  replies: 40,
  unmatched: 5,
}

// The outcomes for `pairs` of each of two kinds of pupil, given each kind's recall by schedule.
fn outcomes_of(pairs: Int, one: [F64], other: [F64]) -> List<Outcome> {
  Kind.all.map(kind => {
    at = Int(kind)
    Outcome {
      kind,
      recall: alternating(pairs, one[at], other[at]),
      leads: List.filled_by(3, to => alternating(pairs, one[at] - one[to], other[at] - other[to])),
      traffic,
    }
  })
}

fn alternating(pairs: Int, one: F64, other: F64) -> Sample {
  var sample = Sample.of(one)
  for at in 1..2 * pairs {
    sample.merge(Sample.of(if at % 2 == 0 { one } else { other }))
  }

  sample
}

test "each figure is in its own column" {
  group = Group {
    members: Members { pupils: 10, phone_evenings: 123, most_evenings: 20 },
    recall_without_texts: Sample.of(0.1),
    outcomes: outcomes_of(5, [0.456, 0.5, 0.6], [0.456, 0.5, 0.6]),
  }

  expect layout.everyone_heading(group.members)
    == "Everyone: 10 pupils (12.3 phone evenings on average)\n"
  expect section(group, has_recaps: false).lines() == [
    "Schedule  Recall  Questions  Feedback  Reminders  Most  Unmatched",
    "no texts   10.0%",
    "fixed      45.6%        4.5       3.2        0.7     9      12.5%",
    "boxes      50.0%        4.5       3.2        0.7     9      12.5%",
    "adaptive   60.0%        4.5       3.2        0.7     9      12.5%",
    "Too few pupils to tell the schedules apart.",
  ]

  outcomes = group.outcomes.map(outcome => {
    Outcome { ..outcome, traffic: Traffic { ..traffic, recaps: 10 * Int(outcome.kind) } }
  })

  expect section(Group { ..group, outcomes }, has_recaps: true).lines()[..5] == [
    "Schedule  Recall  Questions  Feedback  Reminders  Recaps  Most  Unmatched",
    "no texts   10.0%",
    "fixed      45.6%        4.5       3.2        0.7     0.0     9      12.5%",
    "boxes      50.0%        4.5       3.2        0.7     1.0     9      12.5%",
    "adaptive   60.0%        4.5       3.2        0.7     2.0     9      12.5%",
  ]
}

test "the least-access section has those pupils' own figures, and their own verdict" {
  everyone = Group {
    members: Members { pupils: 120, phone_evenings: 1800, most_evenings: 28 },
    recall_without_texts: Sample.of(0.2),
    outcomes: outcomes_of(60, [0.6, 0.7, 0.8], [0.6, 0.7, 0.8]),
  }

  // These pupils never replied.
  unanswered = Traffic { ..traffic, feedback: 0, most_texts: 4, replies: 0, unmatched: 0 }
  least_access = Group {
    members: Members { pupils: 30, phone_evenings: 90, most_evenings: 4 },
    recall_without_texts: Sample.of(0.1),
    outcomes: outcomes_of(15, [0.5, 0.4, 0.3], [0.5, 0.4, 0.3])
      .map(outcome => Outcome { ..outcome, traffic: unanswered }),
  }

  comparison = Comparison { everyone, least_access, evenings_limit: 5 }
  expect render(course_of("A,,5,\n"), usual_service(9), comparison) == """
    1 topic, 30 days from 2027-01-04 to the exam on 2027-02-03, at most 9 texts a pupil

    Everyone: 120 pupils (15.0 phone evenings on average)
    Schedule  Recall  Questions  Feedback  Reminders  Most  Unmatched
    no texts   20.0%
    fixed      60.0%        0.4       0.3        0.1     9      12.5%
    boxes      70.0%        0.4       0.3        0.1     9      12.5%
    adaptive   80.0%        0.4       0.3        0.1     9      12.5%
    Best: adaptive leads fixed by 20.0 ± 0.0 and boxes by 10.0 ± 0.0 points.

    Least phone access: 30 pupils, with the phone on at most 5 evenings (3.0 phone evenings on average)
    Schedule  Recall  Questions  Feedback  Reminders  Most  Unmatched
    no texts   10.0%
    fixed      50.0%        1.5       0.0        0.2     4          -
    boxes      40.0%        1.5       0.0        0.2     4          -
    adaptive   30.0%        1.5       0.0        0.2     4          -
    Best: fixed leads boxes by 10.0 ± 0.0 and adaptive by 20.0 ± 0.0 points.

    {legend}
    """
}

test "a steady lead is clear, however much the pupils differ from each other" {
  expect verdict(outcomes_of(25, [0.1, 0.12, 0.11], [0.8, 0.82, 0.81]))
    == "Best: boxes leads fixed by 2.0 ± 0.0 and adaptive by 1.0 ± 0.0 points."
}

test "a lead within its margin isn't called, even if it isn't over the runner-up" {
  expect verdict(outcomes_of(25, [0.5, 0.49, 0.38], [0.5, 0.49, 0.58]))
    == "Too close to call: fixed leads boxes by 1.0 ± 0.0 and adaptive by 2.0 ± 2.8 points."
}

test "a lead is called as soon as it's beyond its margin" {
  expect verdict(outcomes_of(25, [0.5, 0.49, 0.371], [0.5, 0.49, 0.571]))
    == "Best: fixed leads boxes by 1.0 ± 0.0 and adaptive by 2.9 ± 2.8 points."
  expect verdict(outcomes_of(25, [0.5, 0.49, 0.373], [0.5, 0.49, 0.573]))
    == "Too close to call: fixed leads boxes by 1.0 ± 0.0 and adaptive by 2.7 ± 2.8 points."
}

test "a tie has no winner" {
  expect verdict(outcomes_of(25, [0.5; 3], [0.5; 3])).starts_with("Too close to call")
}

test "a lead too small to print has no winner either, however steady it is" {
  recalls = [0.0001, 0.0002, 0.0003]
  expect verdict(outcomes_of(25, recalls, recalls)).starts_with("Too close to call")
}

test "the least lead that's called is 0.05 points" {
  enough = [0.5, 0.5, 0.50051]
  too_little = [0.5, 0.5, 0.50049]
  expect verdict(outcomes_of(25, enough, enough)).starts_with("Best: adaptive")
  expect verdict(outcomes_of(25, too_little, too_little)).starts_with("Too close to call")
}
