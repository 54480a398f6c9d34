// The questions put to one pupil and the replies that have arrived, and which answers which.
import ./course { Day, TopicId }
import ./outbox { Question }

// What a pupil texts back, as in "17 B". Sometimes the question's number is left out.
pub data Reply { number: Int?, choice: Int }

// A reply on its way from the pupil to the service.
pub data SentReply { reply: Reply, sent_on: Day, arrives_on: Day }

// What a matched reply shows. A lucky guess looks the same as knowing.
pub data Mark { question: Question, is_right: Bool }

// `reply` is a position in `Markbook.replies`.
pub data Entry { question: Question, reply: Size? }

pub type Markbook { pub readonly entries: List<Entry> = [], pub readonly replies: List<Reply> = [] }
  claim every at, entry in @entries { entry.question.number == at + 1 }

  // A question is only matched to a reply that has arrived, and that names no other question.
  claim every entry in @entries {
    if entry.reply is some(at) {
      at < @replies.size and could_answer(@replies[at], entry.question)
    }
  }

  // Each reply is matched to at most one question.
  claim every later in 0..@entries.size {
    every earlier in 0..later {
      @entries[earlier].reply is none or @entries[earlier].reply != @entries[later].reply
    }
  }

spec fn could_answer(reply: Reply, question: Question) -> Bool {
  reply.number is none or reply.number == question.number
}

pub fn Markbook.new() -> Markbook { Markbook {} }

pub fn Markbook.add_question(edit self, topic: TopicId, right_choice: Int, day: Day) -> Question {
  claim @entries == old @entries + [Entry { question: result, reply: none }]

  question = Question { number: @entries.size + 1, topic, right_choice, asked_on: day }
  @entries.push(Entry { question, reply: none })
  question
}

// Whether this question has been asked, and has no reply yet.
pub fn Markbook.is_open(self, number: Int) -> Bool {
  1 <= number <= @entries.size and @entries[number - 1].reply is none
}

// Records a reply, and marks the question that it answers. Returns none if it's a repeat, or if
// there's no telling which question it's for.
pub fn Markbook.receive(edit self, reply: Reply) -> Mark? {
  claim @replies == old @replies + [reply]

  // However late it is, the first reply that quotes a question's number is matched to it.
  claim if reply.number is some(number) and 1 <= number <= (old @entries).size {
    if (old @entries)[number - 1].reply is none {
      result is some(mark) and mark.question.number == number
    }
  }

  // Only the question that's marked changes, and it had no reply before.
  claim @entries.size == (old @entries).size
  claim every at, entry in old @entries {
    if result is some(mark) and mark.question.number == at + 1 {
      entry.reply is none and @entries[at] == Entry { ..entry, reply: (old @replies).size }
    } else {
      @entries[at] == entry
    }
  }

  claim if result is some(mark) {
    (old @entries).has(Entry { question: mark.question, reply: none })
      and mark.is_right == (reply.choice == mark.question.right_choice)
  }

  position = @replies.size
  @replies.push(reply)
  number = try @number_answered_by(reply)
  @entries[number - 1].reply = position
  question = @entries[number - 1].question
  Mark { question, is_right: reply.choice == question.right_choice }
}

// A reply with no number is taken for the newest question, unless it might as well be a late reply
// to the one before.
fn Markbook.number_answered_by(self, reply: Reply) -> Int? {
  newest = @entries.size
  if reply.number is none and @is_open(newest - 1) { return none }
  number = reply.number else newest
  if @is_open(number) { number } else { none }
}
