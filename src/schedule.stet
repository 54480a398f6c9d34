// The review schedules. Each one only chooses the topic of the next question, and the tutor decides
// when a text may go.
import ./adaptive { Estimate }
import ./boxes { Boxes }
import ./course { Course, Day, TopicId }
import ./markbook { Mark }

pub type Kind = fixed | boxes | adaptive

pub type Schedule =
  | fixed  // Takes the topics in turn, whatever the replies say.
  | boxes(Boxes)
  | adaptive(Estimate)

pub fn Schedule.new(kind: Kind, course: Course, choices: Int) -> Schedule {
  match kind {
    :fixed => :fixed
    :boxes => :boxes(Boxes(course))
    :adaptive => :adaptive(Estimate(choices))
  }
}

pub fn Schedule.start_day(edit self, course: Course, day: Day) {
  if edit self is :adaptive(estimate) { estimate.start_day(course, day) }
}

// Takes note of a reply, on the day that it arrives.
pub fn Schedule.observe(edit self, course: Course, mark: Mark, day: Day) {
  match edit self {
    :fixed => {}
    :boxes(boxes) => boxes.observe(mark.question.topic, mark.is_right, day)
    :adaptive(estimate) => estimate.observe(course, mark.question.topic, mark.is_right, day)
  }
}

// `candidates` starts with the topic that has gone longest without a question.
pub fn Schedule.choose(self, course: Course, candidates: [TopicId], day: Day) -> TopicId? {
  claim if result is some(topic) { candidates.has(topic) }

  match self {
    :fixed => candidates.first()
    :boxes(boxes) => boxes.choose(candidates, day)
    :adaptive(estimate) => estimate.choose(course, candidates, day)
  }
}
