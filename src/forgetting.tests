const learned = Curve { level: 1.0, since: 0, half_life: 10.0 }

test "recall halves in each half-life" {
  expect [0, 10, 20].map(day => learned.recall(day)) == [1.0, 0.5, 0.25]
}

test "a fast forgetter has a shorter half-life, and knows nothing before the lesson" {
  topic = Topic { name: "A", prerequisites: [], half_life: 10.0, lesson_day: 3 }
  curve = Curve.untaught(topic, 2.0)
  expect curve.recall(3) == 0.0 and curve.after_lesson(0.5).recall(8) == 0.25
}

test "recalling and feedback both slow forgetting, and recalling does more" {
  expect learned.after_recall(10) == Curve { level: 1.0, since: 10, half_life: 20.0 }
  expect learned.after_feedback(10, 0.5) == Curve { level: 0.75, since: 10, half_life: 11.25 }
}

test "spaced practice slows forgetting more than cramming" {
  spaced = learned.after_recall(10).after_recall(20)
  crammed = learned.after_recall(20).after_recall(20)
  expect spaced.half_life > crammed.half_life
}

test "the weakest prerequisite decides how well a topic is learned" {
  topic = Topic { name: "C", prerequisites: [0, 1], half_life: 10.0, lesson_day: 0 }
  expect readiness(topic, needed => [1.0, 0.5][needed]) == 0.7
  expect readiness(topic, _ => 0.0) == 0.4
  expect readiness(Topic { ..topic, prerequisites: [] }, _ => 0.0) == 1.0
}

type Practice = recalled | feedback(share: u8)

test "practice never harms, and recall stays a probability" (steps: [(u16, Practice)]) {
  var curve = learned, day = 0
  for (gap, practice) in steps {
    day += gap
    next = match practice {
      :recalled => curve.after_recall(day)
      :feedback(share) => curve.after_feedback(day, F64(share) / 255.0)
    }

    expect 0.0 <= curve.recall(day) <= next.recall(day) <= 1.0
    expect curve.half_life <= next.half_life < F64.infinity()
    curve = next
  }
}
