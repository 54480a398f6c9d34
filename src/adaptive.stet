// The adaptive schedule. It estimates each topic's curve from the staff's half-life and the marks
// so far, and asks whichever question it expects to add the most to recall in two weeks' time.
import ./course { Course, Day, Topic, TopicId }
import ./forgetting { Curve }

// It can't know how quick a pupil is, so it takes everyone to learn this share of what's taught.
const assumed_aptitude = 0.7

// The chance that a reply is marked wrong though the pupil knew, as when it's matched to the wrong
// question. Without it, one such mark could rule out every hypothesis.
const slip = 0.02

// The forgetting speeds that it considers, against the staff's, and how likely each is at first.
const speeds = [(0.5, 0.25), (1.0, 0.5), (2.0, 0.25)]

// Aiming at a distant exam would neglect the topics that fade fast, since one question can't carry
// them that far. On the example's topics, it cost one to three points of overall recall.
const days_ahead = 14

// A curve that the pupil may be on. One topic's weights add up to 1.
type Hypothesis { weight: F64, curve: Curve }

// `topics` has an entry for each topic that has been taught.
pub type Estimate { topics: List<List<Hypothesis>> = [], guess_chance: F64 }

pub fn Estimate.new(choices: Int) -> Estimate { Estimate { guess_chance: 1.0 / F64(choices) } }

// Allows for every lesson up to this day.
pub fn Estimate.start_day(edit self, course: Course, day: Day) {
  while course.topics.get(@topics.size) is some(topic) and topic.lesson_day <= day {
    learned = @learning_share(topic, topic.lesson_day)
    @topics.push(speeds.map(((speed, weight)) => Hypothesis {
      weight,
      curve: Curve.untaught(topic, speed).after_lesson(learned),
    }))
  }
}

fn Estimate.recall(self, topic: TopicId, day: Day) -> F64 {
  @topics[topic].sum(hypothesis => hypothesis.weight * hypothesis.curve.recall(day))
}

fn Estimate.learning_share(self, topic: Topic, day: Day) -> F64 {
  assumed_aptitude * forgetting.readiness(topic, needed => @recall(needed, day))
}

// Weighs the hypotheses by Bayes' rule, and then allows for the practice itself. A reply doesn't
// say when it was written, so the practice is dated from its arrival.
pub fn Estimate.observe(edit self, course: Course, topic: TopicId, is_right: Bool, day: Day) {
  learned = @learning_share(course.topics[topic], day)
  if_known = if is_right { 1.0 - slip } else { slip }
  if_guessed = if is_right { @guess_chance } else { 1.0 - @guess_chance }

  for edit hypothesis in @topics[topic] {
    curve = hypothesis.curve
    recall = curve.recall(day)
    likelihood = recall * if_known + (1.0 - recall) * if_guessed
    knew = recall * if_known / likelihood
    hypothesis.weight *= likelihood
    hypothesis.curve = blend(curve.after_recall(day), curve.after_feedback(day, learned), knew)
  }

  total = @topics[topic].sum(hypothesis => hypothesis.weight)
  for edit hypothesis in @topics[topic] { hypothesis.weight /= total }
}

// Both curves start on the same day.
fn blend(a: Curve, b: Curve, share_of_a: F64) -> Curve {
  Curve {
    level: b.level + share_of_a * (a.level - b.level),
    since: b.since,
    half_life: b.half_life + share_of_a * (a.half_life - b.half_life),
  }
}

pub fn Estimate.choose(self, course: Course, candidates: [TopicId], day: Day) -> TopicId? {
  candidates.min_by(topic => -@expected_gain(course, topic, day))
}

// What one question today, with its feedback, is expected to add to the topic's later recall.
fn Estimate.expected_gain(self, course: Course, topic: TopicId, day: Day) -> F64 {
  learned = @learning_share(course.topics[topic], day)
  horizon = min(day + days_ahead, course.days)
  @topics[topic].sum(hypothesis => {
    curve = hypothesis.curve
    recall = curve.recall(day)
    practiced = recall * curve.after_recall(day).recall(horizon)
      + (1.0 - recall) * curve.after_feedback(day, learned).recall(horizon)
    hypothesis.weight * (practiced - curve.recall(horizon))
  })
}
