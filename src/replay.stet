// What a tutor would do with no pupil at all, if it were handed each reply on the day that it
// arrives. This is only for proofs: `term.run` claims that its tutor does just the same.
import ./course { Day }
import ./markbook { Reply, SentReply }
import ./tutor { Tutor }

type Input = new_day(Day) | reply(Reply) | prompt

// The tutor after this many days. It's none only if the tutor's code panics or never ends.
pub spec fn tutor_alone(first: Tutor, replies: [SentReply], days: Int) -> Tutor? {
  require days <= Int.max_value()
  decreases days

  if days <= 0 { return first }
  day = days - 1
  morning = try after_morning(try tutor_alone(first, replies, day), day, late_on(day, replies))
  after_evening(morning, at_once_on(day, replies))
}

pub spec fn late_on(day: Int, replies: [SentReply]) -> [SentReply] {
  replies.filter(sent => sent.sent_on < day and sent.arrives_on == day)
}

pub spec fn at_once_on(day: Int, replies: [SentReply]) -> [SentReply] {
  replies.filter(sent => sent.sent_on == day and sent.arrives_on == day)
}

// The late replies that are due arrive after the day's recaps, and before any question or reminder.
pub spec fn after_morning(tutor: Tutor, day: Day, late: [SentReply]) -> Tutor? {
  after(try after_replies(try after(tutor, :new_day(day)), late), :prompt)
}

pub spec fn after_replies(tutor: Tutor, late: [SentReply]) -> Tutor? {
  last = late.last() else return tutor
  after(try after_replies(tutor, late[..late.size - 1]), :reply(last.reply))
}

// Each reply that gets through at once may bring the next question.
spec fn after_evening(tutor: Tutor, at_once: [SentReply]) -> Tutor? {
  last = at_once.last() else return tutor
  after_exchange(try after_evening(tutor, at_once[..at_once.size - 1]), last.reply)
}

pub spec fn after_exchange(tutor: Tutor, reply: Reply) -> Tutor? {
  after(try after(tutor, :reply(reply)), :prompt)
}

// The result is optional so that a spec can call this without knowing that it returns.
fn after(tutor: Tutor, input: Input) -> Tutor? {
  var next = copy tutor
  match input {
    :new_day(day) => next.start_day(day)
    :reply(reply) => _ = next.receive(reply)
    :prompt => next.prompt()
  }

  next
}

// A reply that has yet to arrive makes no difference to the tutor.
pub proof fn unheard_until_it_arrives(
  first: Tutor,
  replies: [SentReply],
  sent: SentReply,
  days: Int,
) {
  require days <= Int.max_value(), sent.arrives_on >= days
  decreases days
  claim identical(tutor_alone(first, replies + [sent], days), tutor_alone(first, replies, days))

  if days > 0 {
    unheard_until_it_arrives(first, replies, sent, days - 1)
    prove late_on(days - 1, replies + [sent]) == late_on(days - 1, replies)
  }
}

// A reply that arrives on the evening that it's sent is the last thing that the tutor has heard.
pub proof fn heard_at_once(first: Tutor, replies: [SentReply], sent: SentReply, day: Day) {
  require 0 <= day < Int.max_value(), sent.sent_on == day, sent.arrives_on == day
  claim if tutor_alone(first, replies, day + 1) is some(tutor) {
    identical(tutor_alone(first, replies + [sent], day + 1), after_exchange(tutor, sent.reply))
  }

  unheard_until_it_arrives(first, replies, sent, day)

  // The earlier days and this morning are as they were, and the evening has one more reply.
  prove late_on(day, replies + [sent]) == late_on(day, replies)
  prove at_once_on(day, replies + [sent]) == at_once_on(day, replies) + [sent]
}

// What's in transit at the start of a day either arrives that morning or stays in transit.
pub proof fn transit_splits(replies: [SentReply], day: Int) {
  require every sent in replies { sent.sent_on < day }

  spec in_transit = replies.filter(sent => sent.arrives_on >= day)
  claim in_transit.filter(sent => sent.arrives_on <= day) == late_on(day, replies)
  claim in_transit.filter(sent => sent.arrives_on > day)
    == replies.filter(sent => sent.arrives_on >= day + 1)

  if replies.size > 0 { transit_splits(replies[..replies.size - 1], day) }
}
