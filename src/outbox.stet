// The texts sent to one pupil. A pupil reads from here and nowhere else, so no text of any kind can
// get past the allowance.
import ./course { Day, TopicId }

pub type Allowance = Int where it >= 0

// A multiple-choice question. The pupil is asked to quote its number in the reply.
pub data Question { number: Size, topic: TopicId, right_choice: Int, asked_on: Day }

pub type Message =
  | question(Question)
  | reminder(Question)  // It repeats the question.
  | feedback(Question)  // It explains the answer, whether the reply was right or wrong.
  | recap(TopicId)      // It goes over a lesson, and asks for no reply.

pub spec fn Message.topic(self) -> TopicId {
  match self {
    :question(question) | :reminder(question) | :feedback(question) => question.topic
    :recap(topic) => topic
  }
}

pub type Outbox { pub readonly allowance: Allowance, pub readonly sent: List<Message> = [] }
  // The allowance is never exceeded.
  claim @sent.size <= @allowance

pub fn Outbox.new(allowance: Allowance) -> Outbox { Outbox { allowance } }

pub fn Outbox.room(self) -> Int { @allowance - @sent.size }

// Whether the newest text, recaps apart, is a question or a reminder.
pub spec fn Outbox.is_expecting_reply(self) -> Bool {
  any at in 0..@sent.size {
    @sent[at] is :question(_) | :reminder(_)
      and every later in at + 1..@sent.size { @sent[later] is :recap(_) }
  }
}

pub fn Outbox.send(edit self, message: Message) {
  proved require @room() >= 1
  claim @sent == old @sent + [message] and @allowance == old @allowance

  @sent.push(message)
}

// The texts that can be spent today, if the allowance is to last the term. Each day releases an
// equal share, and what's unspent carries over. Feedback and recaps can overdraw it, so it may be
// negative.
pub fn Outbox.room_today(self, day: Int, days_in_term: Int) -> Int {
  require 0 <= day < days_in_term
  claim result <= @room()
  claim if day == days_in_term - 1 { result == @room() }

  released = @allowance.mul_div(day + 1, days_in_term, :ceiling) else never
  released - @sent.size
}
