// The laws of learning and forgetting. These are formulas only, and hold nothing about any pupil.
import ./course { Day, Topic, TopicId }

// Recalling a topic that was all but lost makes its half-life this much longer, as a multiple.
const growth_from_recall = 2.0

// Being told slows forgetting less than recalling does.
const growth_from_study = 0.5

// The share of a lesson that's learned by someone who has wholly lost one of its prerequisites.
const unprepared_share = 0.4

// How one topic fades: the chance of recalling it is `level` on day `since`, and then halves every
// `half_life` days.
pub data Curve { level: F64, since: Day, half_life: F64 }

pub fn Curve.untaught(topic: Topic, forgetting_speed: F64) -> Curve {
  Curve { level: 0.0, since: topic.lesson_day, half_life: topic.half_life / forgetting_speed }
}

// The chance of recalling the topic, with no guessing.
pub fn Curve.recall(self, day: Day) -> F64 {
  require day >= @since

  @level * (-F64(day - @since) / @half_life).exp2()
}

// A lesson teaches this share of the topic.
pub fn Curve.after_lesson(self, share: F64) -> Curve { Curve { ..self, level: share } }

// The harder it was to recall, the more the half-life grows, so spaced practice beats cramming.
pub fn Curve.after_recall(self, day: Day) -> Curve {
  effort = 1.0 - @recall(day)
  Curve { level: 1.0, since: day, half_life: @half_life * (1.0 + growth_from_recall * effort) }
}

// Reading feedback, or a recap, teaches this share of what's missing.
pub fn Curve.after_feedback(self, day: Day, share: F64) -> Curve {
  known = @recall(day)
  gain = (1.0 - known) * share
  Curve {
    level: known + gain,
    since: day,
    half_life: @half_life * (1.0 + growth_from_study * gain),
  }
}

// How well a topic can be learned, from 1 down to `unprepared_share`. Its weakest prerequisite
// decides.
pub fn readiness(topic: Topic, recall_of: fn(TopicId) -> F64) -> F64 {
  var weakest = 1.0
  for needed in topic.prerequisites { weakest = min(weakest, recall_of(needed)) }
  unprepared_share + (1.0 - unprepared_share) * weakest
}
