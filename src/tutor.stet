// The service's side of one pupil's term. All that it learns of the pupil comes through `receive`.
import random
import ./course { Course, Day, TopicId }
import ./markbook { Mark, Markbook, Reply }
import ./outbox { Allowance, Message, Outbox, Question }
import ./schedule { Kind, Schedule }

part tutor_rules

pub type Choices = Int where it >= 2, "must be at least 2"
pub type Wait = Int where it >= 1, "must be at least 1 day"

// The rules that every schedule works under. Both waits are counted from the day of the question.
pub data Service {
  allowance: Allowance,
  choices: Choices,
  remind_after: Wait?,  // It's none if reminders never go.
  move_on_after: Wait,
  has_recaps: Bool = false,
}

// A question or a reminder is only worth sending if its feedback can be paid for too.
const texts_per_exchange = 2

// An unanswered question holds its topic back for this long.
const days_held = 14

// This seeds the draw of each question's right choice. Any fixed number would do, since a guess is
// as likely to hit one choice as another, and a fixed one tells the tutor nothing about the pupil.
// Changing it would change which guesses are lucky, and so every figure.
const right_choice_seed = 0

type Turn { topic: TopicId, last_asked: Question? = none }
type Newest { question: Question, is_reminded: Bool = false }

pub type Tutor {
  pub readonly outbox: Outbox,
  pub readonly markbook: Markbook,
  course: read Course,
  service: Service,
  schedule: Schedule,
  turns: List<Turn>,             // The topic that has gone longest without a question is first.
  recaps_to_come: Set<TopicId>,  // They're in the starting order, and each has a text set aside.
  newest: Newest? = none,
  today: Day = 0,
  right_choice_luck: random.Rng,
}
  // The allowance is the service's, and a text that has been sent counts against it for good.
  claim @outbox.allowance == @service.allowance
  claim every method { @outbox.sent.starts_with(old @outbox.sent) }

  // A reply only comes in through `receive`, and the date only moves in `start_day`.
  claim every method except [receive] {
    @markbook.replies == old @markbook.replies and Schedule.observe never called
  }
  claim every method except [start_day] { @today == old @today }

  // No text of any kind is about a topic that hasn't been taught.
  claim every message in @outbox.sent { is_taught(@course, message.topic(), @today) }
  claim every entry in @markbook.entries { is_taught(@course, entry.question.topic, @today) }
  claim if @newest is some(newest) { is_taught(@course, newest.question.topic, @today) }

  // Nobody is asked about a topic within 14 days of a question on it that's still unanswered. That
  // covers every question, since each is in the markbook and is dated the day that it's sent. Only
  // a topic's last question can be holding it back, so its turn needn't keep the others.
  claim @breaks_no_hold()
  claim @has_every_question_in_markbook()
  claim every method { @dates_new_questions_today(old @outbox) }
  claim @has_every_hold_in_turns()

  // No recap is sent twice, or on any day but that of its lesson, or by a service that has none.
  claim @repeats_no_recap()
  claim every method { @only_recaps_todays_lessons(old @outbox) }
  claim every message in @outbox.sent {
    if message is :recap(topic) { @service.has_recaps and not @recaps_to_come.has(topic) }
  }

  // A text is only set aside for the recap of a lesson in the term, and nothing else takes it. Nor
  // does a recap take the text that a question or a reminder leaves for feedback.
  claim every topic in @recaps_to_come {
    @service.has_recaps and topic < @course.topics.size and @course.is_in_term(topic)
  }
  claim every method {
    if (old self).texts_not_set_aside() >= 0 { @texts_not_set_aside() >= 0 }
  }
  claim if @outbox.is_expecting_reply() { @texts_not_set_aside() >= 1 }

// `order` has each topic once, in the order of their first turns.
pub fn Tutor.new(course: read Course, service: Service, kind: Kind, order: [TopicId]) -> Tutor {
  // A lesson from before the term has no recap, so no text is set aside for one.
  lessons = order.filter(topic => course.is_in_term(topic))
  Tutor {
    outbox: Outbox(service.allowance),
    markbook: Markbook(),
    course,
    service,
    schedule: Schedule(kind, course, service.choices),
    turns: order.map(topic => Turn { topic }),
    recaps_to_come: if service.has_recaps { Set.of(lessons) } else { Set() },
    right_choice_luck: random.new(right_choice_seed),
  }
}

// The texts that aren't set aside for recaps. It's negative if there are more lessons than texts.
fn Tutor.spare_texts(self) -> Int { @outbox.room() - @recaps_to_come.size }

// Moves on to this day, and sends its recaps.
pub fn Tutor.start_day(edit self, day: Day) {
  require @today <= day < @course.days
  claim @today == day

  // No text stays set aside for a lesson that's over.
  claim every topic in @recaps_to_come { @course.topics[topic].lesson_day > day }

  // A recap that has its text waiting is never lost, so long as no day is skipped.
  claim every topic: TopicId {
    if (old self).is_recap_safe(topic, day) { @is_recap_safe(topic, day + 1) }
  }

  // Each of the day's recaps is sent, unless the allowance is spent.
  claim if @service.has_recaps and @outbox.room() >= 1 {
    every topic in old @recaps_to_come {
      if @course.topics[topic].lesson_day == day { @outbox.sent.has(:recap(topic)) }
    }
  }

  @today = day
  @schedule.start_day(@course, day)
  if @service.has_recaps { @send_recaps() }
}

// Recaps don't wait for today's share of texts, but none goes once the whole allowance is spent.
fn Tutor.send_recaps(edit self) {
  proved require @service.has_recaps

  // The waits, the holds and the schedule are left as they were.
  claim identical(self, Tutor { ..old self, outbox: @outbox, recaps_to_come: @recaps_to_come })

  due = @recaps_to_come.keys().filter(topic => @course.topics[topic].lesson_day == @today)
  spec waiting = @recaps_to_come.keys()

  // This drops today's lessons, and also those of any day that the caller skipped, whose recaps can
  // no longer go. Otherwise their texts would stay set aside for good.
  @recaps_to_come.retain(topic => @course.topics[topic].lesson_day > @today)

  // No recap is both due and still to come, so today's only take the texts that were theirs.
  proof counts_overlap(
    waiting,
    topic => @course.topics[topic].lesson_day == @today,
    topic => @course.topics[topic].lesson_day > @today,
  )
  prove due.size + @recaps_to_come.size <= waiting.size

  paid_for = due.first_items(@outbox.room())
  for at, topic in paid_for {
    invariant @outbox.sent == old @outbox.sent + paid_for[..at].map(id => Message.recap(id))

    @outbox.send(:recap(topic))
  }
}

// Marks a reply that has just arrived, and sends its feedback.
pub fn Tutor.receive(edit self, reply: Reply) -> Mark? {
  // The reply is recorded once, and the first that names an open question is matched to it.
  claim @markbook.replies == old @markbook.replies + [reply]
  claim if reply.number is some(number) and (old @markbook).is_open(number) {
    result is some(mark) and mark.question.number == number
  }

  // The schedule is told of that one match, as it was marked and dated today, and of nothing else.
  claim Schedule.observe.calls.size == if result is none { 0 } else { 1 }
  claim before Schedule.observe(_, _, mark, day) {
    day == old @today
      and any Markbook.receive(_, received) returned some(marked) {
        received == reply and marked == mark
      }
  }

  // A matched reply gets one feedback, unless the texts that are left are all set aside for recaps.
  // Any other reply gets nothing.
  claim if result is some(mark) and (old self).texts_not_set_aside() >= 1 {
    @outbox.sent == old @outbox.sent + [:feedback(mark.question)]
  } else {
    @outbox.sent == old @outbox.sent
  }

  mark = try @markbook.receive(reply)
  @schedule.observe(@course, mark, @today)
  if @spare_texts() >= 1 { @outbox.send(:feedback(mark.question)) }
  mark
}

// Sends a reminder or the next question, if either is due.
pub fn Tutor.prompt(edit self) {
  // It leaves a text for feedback, as well as one for each recap to come. Tutor's own claim says so
  // only if the newest text is a question or a reminder, and this says so whatever it sends.
  claim @outbox.sent == old @outbox.sent or @texts_not_set_aside() >= 1

  if @outbox.room_today(@today, @course.days) < texts_per_exchange { return }
  if @spare_texts() < texts_per_exchange { return }

  if @awaited() is some(awaited) {
    wait = @service.remind_after else return
    if not awaited.is_reminded and @today - awaited.question.asked_on >= wait {
      @outbox.send(:reminder(awaited.question))
      @newest = Newest { ..awaited, is_reminded: true }
    }
  } else if @next_topic() is some(topic) {
    @ask(topic)
  }
}

// The newest question, until it's answered or it's time to move on.
fn Tutor.awaited(self) -> Newest? {
  newest = try @newest
  is_recent = @today - newest.question.asked_on < @service.move_on_after
  if is_recent and @markbook.is_open(newest.question.number) { newest } else { none }
}

fn Tutor.next_topic(self) -> TopicId? {
  candidates = @turns.filter_map(turn => {
    if @may_ask(turn) { turn.topic } else { none }
  })

  @schedule.choose(@course, candidates, @today)
}

// A topic is asked from the day of its lesson, at most once a day, and not while it's held.
fn Tutor.may_ask(self, turn: Turn) -> Bool {
  if @course.topics[turn.topic].lesson_day > @today { return false }
  last = turn.last_asked else return true
  @today - last.asked_on >= if @markbook.is_open(last.number) { days_held } else { 1 }
}

fn Tutor.ask(edit self, topic: TopicId) {
  proved require @texts_not_set_aside() >= texts_per_exchange

  // Nobody is asked about a topic before its lesson, or while it's held back.
  proved require is_taught(@course, topic, @today)
  proved require every text in @outbox.sent { not holds_back(text, @markbook, topic, @today) }

  question = @markbook.add_question(topic, @right_choice_luck.below(@service.choices), @today)
  @outbox.send(:question(question))
  @newest = Newest { question }
  @turns.retain(turn => turn.topic != topic)
  @turns.push(Turn { topic, last_asked: question })
}
