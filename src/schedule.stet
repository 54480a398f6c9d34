// The review schedules. Each one only chooses the topic of the next question, and the tutor decides
// when a text may go.
import ./course { TopicId }

pub type Kind = fixed

pub type Schedule = fixed  // Takes the topics in turn, whatever the replies say.

pub fn Schedule.new(kind: Kind) -> Schedule {
  match kind {
    :fixed => :fixed
  }
}

// `candidates` starts with the topic that has gone longest without a question.
pub fn Schedule.choose(self, candidates: [TopicId]) -> TopicId? {
  claim if result is some(topic) { candidates.has(topic) }

  match self {
    :fixed => candidates.first()
  }
}
