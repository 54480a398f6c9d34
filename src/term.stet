// Steps one pupil through a term. This is the only place where the pupil and the tutor meet: texts
// go one way through the outbox, and replies go the other once they've arrived.
import ./course { Course, Day, TopicId }
import ./markbook { Mark, Reply, SentReply }
import ./outbox { Message }
import ./pupil { Answer, Population, Pupil }
import ./replay { tutor_alone }
import ./schedule { Kind }
import ./starting_order
import ./tutor { Service, Tutor }

// What stays the same whichever service is tried: the course, and the pupils who are invented.
pub data Setup { course: Course, population: Population, seed: Int }

pub type Event = sent(Message) | has_phone | answered(Answer) | arrived(Reply, Mark?)

pub type Term {
  pub readonly tutor: Tutor,
  pub readonly events: List<(Day, Event)> = [],
  pupil: Pupil,
  in_transit: List<SentReply> = [],
  new_tutor: ProofOnly<Tutor>,  // It's kept as it was before the first day.
}

// Runs the term of the pupil with this number, up to the exam.
pub fn run(setup: read Setup, service: Service, kind: Kind, number: Int) -> Term {
  // The pupil is never sent more than the allowance that the staff set.
  claim result.tutor.outbox.sent.size <= service.allowance

  // With recaps, every lesson in the term gets one, if the allowance has a text for each.
  spec lessons = starting_order.draw(setup.course, setup.seed, number)
    .filter(topic => 0 <= setup.course.topics[topic].lesson_day < setup.course.days)
  claim if service.has_recaps and lessons.size <= service.allowance {
    every topic in lessons { result.tutor.outbox.sent.has(:recap(topic)) }
  }

  // The tutor ends up exactly like one that had no pupil, and was only handed the pupil's replies,
  // each once and on the day that it arrived. So nothing else about the pupil can have swayed it.
  // It starts from the pupil's drawn order, which is the same under every schedule.
  claim identical(
    tutor_alone(
      Tutor(setup.course, service, kind, starting_order.draw(setup.course, setup.seed, number)),
      result.pupil.replies,
      setup.course.days,
    ),
    result.tutor,
  )

  // Who the pupil is doesn't depend on the schedule or on the service.
  claim result.is_of(setup, number)

  order = starting_order.draw(setup.course, setup.seed, number)
  tutor = Tutor(setup.course, service, kind, order)
  var term = Term {
    pupil: Pupil.invent(setup.course, setup.population, setup.seed, number),
    new_tutor: proof_only(tutor),
    tutor,
  }

  for day in 0..setup.course.days {
    invariant term.is_in_step(day) and term.is_of(setup, number)
    invariant if service.has_recaps and lessons.size <= service.allowance {
      every topic in lessons { term.tutor.is_recap_safe(topic, day) }
    }

    term.run_morning(day)
    term.run_evening(day, service.choices)
  }

  term
}

// Whether this is the term of the pupil that the setup's seed gives this number.
pub spec fn Term.is_of(self, setup: Setup, number: Int) -> Bool {
  @pupil.is_same_as(Pupil.invent(setup.course, setup.population, setup.seed, number))
}

// The tutor has heard just the replies that arrived in this many days, and the rest are in transit.
spec fn Term.is_in_step(self, days: Day) -> Bool {
  (every sent in @pupil.replies { sent.sent_on < days })
    and @in_transit == @pupil.replies.filter(sent => sent.arrives_on >= days)
    and identical(tutor_alone(@new_tutor, @pupil.replies, days), @tutor)
}

fn Term.run_morning(edit self, day: Day) {
  proved require 0 <= day < Int.max_value() and @is_in_step(day)
  claim @is_in_step(day + 1) and @pupil.today == day and @pupil.is_same_as(old @pupil)
  claim every topic: TopicId {
    if (old @tutor).is_recap_safe(topic, day) { @tutor.is_recap_safe(topic, day + 1) }
  }

  proof replay.transit_splits(@pupil.replies, day)
  @pupil.start_day(day)
  @start_tutor(day)
  spec at_dawn = @tutor
  arrivals = take_arrivals(edit @in_transit, day)
  for at, late in arrivals {
    invariant identical(replay.after_replies(at_dawn, arrivals[..at]), @tutor)

    @deliver(day, late.reply)
  }

  @prompt(day)
  prove arrivals == replay.late_on(day, @pupil.replies)
  prove identical(replay.after_morning(old @tutor, day, arrivals), @tutor)
  prove replay.at_once_on(day, @pupil.replies) == []
}

// Each reply that gets through brings its feedback and the next question.
fn Term.run_evening(edit self, day: Day, choices: Int) {
  proved require 0 <= day < Int.max_value() and @is_in_step(day + 1) and @pupil.today == day
  claim @is_in_step(day + 1) and @pupil.is_same_as(old @pupil)
  claim every topic: TopicId {
    if (old @tutor).is_recap_safe(topic, day + 1) { @tutor.is_recap_safe(topic, day + 1) }
  }

  if @pupil.has_phone[day] { @events.push((day, :has_phone)) }
  loop {
    invariant @is_in_step(day + 1) and @pupil.today == day

    spec earlier = @pupil.replies
    answer = @pupil.next_answer(@tutor.outbox, choices) else return
    @events.push((day, :answered(answer)))
    sent = SentReply { reply: answer.reply, sent_on: day, arrives_on: day + answer.delay }
    if answer.delay > 0 {
      proof replay.unheard_until_it_arrives(@new_tutor, earlier, sent, day + 1)
      @in_transit.push(sent)
    } else {
      proof replay.heard_at_once(@new_tutor, earlier, sent, day)
      @deliver(day, answer.reply)
      @prompt(day)
    }
  }
}

fn take_arrivals(edit in_transit: List<SentReply>, day: Day) -> List<SentReply> {
  arrived = in_transit.filter(late => late.arrives_on <= day)
  in_transit.retain(late => late.arrives_on > day)
  arrived
}

fn Term.start_tutor(edit self, day: Day) {
  already_sent = @tutor.outbox.sent.size
  @tutor.start_day(day)
  @log_texts(day, already_sent)
}

fn Term.deliver(edit self, day: Day, reply: Reply) {
  already_sent = @tutor.outbox.sent.size
  mark = @tutor.receive(reply)
  @events.push((day, :arrived(reply, mark)))
  @log_texts(day, already_sent)
}

fn Term.prompt(edit self, day: Day) {
  already_sent = @tutor.outbox.sent.size
  @tutor.prompt()
  @log_texts(day, already_sent)
}

fn Term.log_texts(edit self, day: Day, from: Size) {
  for message in @tutor.outbox.sent[from..] { @events.push((day, :sent(message))) }
}

pub fn Term.exam_recall(self) -> F64 { @pupil.exam_recall() }

pub fn Term.phone_evenings(self) -> Size { @pupil.has_phone.count(has_phone => has_phone) }
