import ./samples { course_of }

fn estimate_on(day: Day, course: Course, choices: Int = 4) -> Estimate {
  var estimate = Estimate(choices)
  estimate.start_day(course, day)
  estimate
}

fn after_mark(is_right: Bool, choices: Int) -> Estimate {
  course = course_of("A,,10,\n")
  var estimate = estimate_on(10, course, choices)
  estimate.observe(course, 0, is_right, 10)
  estimate
}

test "a right answer points to slow forgetting, and a wrong one to fast" {
  right = after_mark(true, 4).topics[0].map(hypothesis => hypothesis.weight)
  wrong = after_mark(false, 4).topics[0].map(hypothesis => hypothesis.weight)
  expect right[0] > 0.25 > right[2] and wrong[0] < 0.25 < wrong[2]
}

test "a right answer counts for less when a guess is likelier to be lucky" {
  expect after_mark(true, 2).recall(0, 24) < after_mark(true, 4).recall(0, 24)
}

test "one update, worked by hand" {
  // At the staff's speed, recall on day 10 is 0.35. A right answer is then 0.343 from knowing, and
  // 0.1625 from luck. Knowing gives a level of 1, and feedback alone one of 0.805.
  curve = after_mark(true, 4).topics[0][1].curve
  expect (curve.level - (0.343 + 0.1625 * 0.805) / 0.5055).abs() < 1e-12
  expect (curve.half_life - (0.343 * 23.0 + 0.1625 * 12.275) / 0.5055).abs() < 1e-12
}

test "of two like topics, it returns to the one that was answered wrongly" {
  course = course_of("A,,20,\nB,,20,\n")
  missed = each(0, 1)
  var estimate = estimate_on(5, course)
  for topic in 0..2 { estimate.observe(course, topic, topic != missed, 5) }
  expect estimate.choose(course, [0, 1], 6) == missed
}

test "it repairs a lost prerequisite before the topic that needs it" {
  course = course_of("A,,10,2026-06-01\nB,A,10,2026-06-01\n")
  expect estimate_on(0, course).choose(course, [1, 0], 0) == 0
}

test "it passes over a topic that would be lost again at once, unless the exam is tomorrow" {
  course = course_of("Fleeting,,2,\nLasting,,60,\n")
  expect estimate_on(10, course).choose(course, [0, 1], 10) == 1
  expect estimate_on(29, course).choose(course, [1, 0], 29) == 0
}

test "any run of marks leaves a usable estimate" (marks: [(u8, Bool)], lasts: Bool) {
  course = course_of(if lasts { "A,,100000,\n" } else { "A,,0.01,\n" }, days: 1_000_000)
  var estimate = estimate_on(0, course), day = 0
  for (gap, is_right) in marks {
    day += gap
    estimate.observe(course, 0, is_right, day)
    expect (estimate.topics[0].sum(hypothesis => hypothesis.weight) - 1.0).abs() < 1e-9
    expect -1e-9 < estimate.expected_gain(course, 0, day) <= 1.0
  }
}
