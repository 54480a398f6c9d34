import ./fixtures { course_of }

fn estimate_on(day: Day, course: Course, choices: Int = 4) -> Estimate {
  var estimate = Estimate(choices)
  estimate.start_day(course, day)
  estimate
}

fn after_mark(is_right: Bool, choices: Int) -> Estimate {
  course = course_of("A,,10,\n")
  var estimate = estimate_on(10, course, choices)
  estimate.observe(course, 0, is_right, 10)
  estimate
}

test "a right answer points to slow forgetting, and a wrong one to fast" {
  right = after_mark(true, 4).topics[0].map(hypothesis => hypothesis.weight)
  wrong = after_mark(false, 4).topics[0].map(hypothesis => hypothesis.weight)
  expect right[0] > 0.25 > right[2] and wrong[0] < 0.25 < wrong[2]
}

test "a right answer counts for less when a guess is likelier to be lucky" {
  expect after_mark(true, 2).recall(0, 24) < after_mark(true, 4).recall(0, 24)
}

test "one update, worked by hand" {
  // At the staff's speed, recall on day 10 is 0.35. A right answer is then 0.343 from knowing, and
  // 0.1625 from luck. Knowing gives a level of 1, and feedback alone one of 0.805.
  curve = after_mark(true, 4).topics[0][1].curve
  expect (curve.level - (0.343 + 0.1625 * 0.805) / 0.5055).abs() < 1e-12
  expect (curve.half_life - (0.343 * 23.0 + 0.1625 * 12.275) / 0.5055).abs() < 1e-12
}

test "of two like topics, it returns to the one that was answered wrongly" {
  course = course_of("A,,20,\nB,,20,\n")
  missed = each(0, 1)
  var estimate = estimate_on(5, course)
  for topic in 0..2 { estimate.observe(course, topic, topic != missed, 5) }
  expect estimate.choose(course, [0, 1], 6) == missed
}

test "it repairs a lost prerequisite before the topic that needs it" {
  course = course_of("A,,10,2026-06-01\nB,A,10,2026-06-01\n")
  expect estimate_on(0, course).choose(course, [1, 0], 0) == 0
}

test "it passes over a topic that would be lost again at once, unless the exam is tomorrow" {
  course = course_of("Fleeting,,2,\nLasting,,60,\n")
  expect estimate_on(10, course).choose(course, [0, 1], 10) == 1
  expect estimate_on(29, course).choose(course, [1, 0], 29) == 0
}

test "any run of marks leaves a usable estimate" (marks: [(u8, Bool)], lasts: Bool) {
  course = course_of(if lasts { "A,,100000,\n" } else { "A,,0.01,\n" }, days: 1_000_000)
  var estimate = estimate_on(0, course), day = 0
  for (gap, is_right) in marks {
    day += gap
    estimate.observe(course, 0, is_right, day)
    expect (estimate.topics[0].sum(hypothesis => hypothesis.weight) - 1.0).abs() < 1e-9
    expect -1e-9 < estimate.expected_gain(course, 0, day) <= 1.0
  }
}

// A plain model of the estimate, with its own formulas and numbers. It moves on a day at a time.
data Belief { chance: F64, recall: F64, half_life: F64 }
type Model { course: read Course, today: Day, beliefs: List<List<Belief>> = [] }

fn faded(recall: F64, half_life: F64, days: Int) -> F64 { recall * 0.5.pow(F64(days) / half_life) }

fn Model.share_learned(self, topic: TopicId) -> F64 {
  recalls = @course.topics[topic].prerequisites.map(needed => {
    @beliefs[needed].sum(belief => belief.chance * belief.recall)
  })

  0.7 * (0.4 + 0.6 * (recalls.min_by(recall => recall) else 1.0))
}

fn Model.move_to(edit self, day: Day) {
  while @today < day {
    @today += 1
    for edit beliefs in @beliefs {
      for edit belief in beliefs { belief.recall = faded(belief.recall, belief.half_life, 1) }
    }

    for id, topic in @course.topics {
      if topic.lesson_day != @today { continue }
      recall = @share_learned(id)
      @beliefs.push([
        Belief { chance: 0.25, recall, half_life: 2.0 * topic.half_life },
        Belief { chance: 0.5, recall, half_life: topic.half_life },
        Belief { chance: 0.25, recall, half_life: 0.5 * topic.half_life },
      ])
    }
  }
}

// The two ways that a question can go: the pupil recalls, or guesses and reads the feedback.
fn Belief.branches(self, share: F64) -> (Belief, Belief) {
  missing = 1.0 - @recall
  (
    Belief {
      chance: @chance * @recall,
      recall: 1.0,
      half_life: @half_life * (1.0 + 2.0 * missing),
    },
    Belief {
      chance: @chance * missing,
      recall: @recall + share * missing,
      half_life: @half_life * (1.0 + 0.5 * share * missing),
    },
  )
}

fn Model.observe(edit self, topic: TopicId, is_right: Bool, choices: Int) {
  share = @share_learned(topic)
  for edit belief in @beliefs[topic] {
    (knew, guessed) = belief.branches(share)
    by_knowing = knew.chance * if is_right { 0.98 } else { 0.02 }
    by_guessing = guessed.chance * F64(if is_right { 1 } else { choices - 1 }) / F64(choices)
    chance = by_knowing + by_guessing
    belief = Belief {
      chance,
      recall: (by_knowing * knew.recall + by_guessing * guessed.recall) / chance,
      half_life: (by_knowing * knew.half_life + by_guessing * guessed.half_life) / chance,
    }
  }

  total = @beliefs[topic].sum(belief => belief.chance)
  for edit belief in @beliefs[topic] { belief.chance /= total }
}

fn Belief.worth_after(self, days: Int) -> F64 { @chance * faded(@recall, @half_life, days) }

// What a question adds to recall in two weeks, or at the exam if that's sooner.
fn Model.gain(self, topic: TopicId) -> F64 {
  days = min(14, @course.days - @today)
  @beliefs[topic].sum(belief => {
    (knew, guessed) = belief.branches(@share_learned(topic))
    knew.worth_after(days) + guessed.worth_after(days) - belief.worth_after(days)
  })
}

type Gap = Int where 0 <= it <= 9
type FewChoices = Int where 2 <= it <= 6

test "it asks the question that a plain model expects to add the most" (
  marks: [(Gap, u8, Bool)],
  choices: FewChoices,
) {
  course = course_of("A,,9,2026-12-20\nB,A,4,2026-12-28\nC,,30,\nD,B;C,12,2027-01-11\n", days: 40)
  var estimate = estimate_on(0, course, choices), model = Model { course, today: -20 }, day = 0
  for (gap, pick, is_right) in marks {
    day = min(day + gap, course.days - 1)
    estimate.start_day(course, day)
    model.move_to(day)
    taught = List<TopicId>.filled_by(model.beliefs.size, topic => topic)
    marked = Int(pick) % taught.size
    estimate.observe(course, marked, is_right, day)
    model.observe(marked, is_right, choices)

    chosen = estimate.choose(course, taught, day) else panic("there are candidates")
    for topic in taught {
      expect (estimate.expected_gain(course, topic, day) - model.gain(topic)).abs() < 1e-9
      expect model.gain(topic) < model.gain(chosen) + 1e-9
    }
  }
}
