// The review schedules. Each one only chooses the topic of the next question, and the tutor decides
// when a text may go.
import ./boxes { Boxes }
import ./course { Course, Day, TopicId }
import ./markbook { Mark }

pub type Kind = fixed | boxes

pub type Schedule =
  | fixed  // Takes the topics in turn, whatever the replies say.
  | boxes(Boxes)

pub fn Schedule.new(kind: Kind, course: Course) -> Schedule {
  match kind {
    :fixed => :fixed
    :boxes => :boxes(Boxes(course))
  }
}

// Takes note of a reply, on the day that it arrives.
pub fn Schedule.observe(edit self, mark: Mark, day: Day) {
  match edit self {
    :fixed => {}
    :boxes(boxes) => boxes.observe(mark.question.topic, mark.is_right, day)
  }
}

// `candidates` starts with the topic that has gone longest without a question.
pub fn Schedule.choose(self, candidates: [TopicId], day: Day) -> TopicId? {
  claim if result is some(topic) { candidates.has(topic) }

  match self {
    :fixed => candidates.first()
    :boxes(boxes) => boxes.choose(candidates, day)
  }
}
