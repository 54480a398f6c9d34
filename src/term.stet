// Steps one pupil through a term. This is the only place where the pupil and the tutor meet: texts
// go one way through the outbox, and replies go the other once they've arrived.
import ./course { Course, Day }
import ./markbook { Mark, Reply }
import ./outbox { Message }
import ./pupil { Answer, Population, Pupil }
import ./schedule { Kind }
import ./tutor { Service, Tutor }

pub data Setup { course: Course, service: Service, population: Population, seed: Int }

pub type Event = sent(Message) | has_phone | answered(Answer) | arrived(Reply, Mark?)

type LateReply { reply: Reply, arrives_on: Day }

pub type Term {
  pub readonly tutor: Tutor,
  pub readonly events: List<(Day, Event)> = [],
  pupil: Pupil,
  in_transit: List<LateReply> = [],
}

// Runs the term of the pupil with this number, up to the exam.
pub fn run(setup: read Setup, kind: Kind, number: Int) -> Term {
  // The pupil is never sent more than the allowance that the staff set.
  claim result.tutor.outbox.sent.size <= setup.service.allowance

  var term = Term {
    pupil: Pupil.invent(setup.course, setup.population, setup.seed, number),
    tutor: Tutor(setup.course, setup.service, kind),
  }

  for day in 0..setup.course.days { term.run_day(day, setup.service.choices) }
  term
}

fn Term.run_day(edit self, day: Day, choices: Int) {
  @pupil.start_day(day)
  @tutor.start_day(day)
  for reply in take_arrivals(edit @in_transit, day) { @deliver(day, reply) }
  @prompt(day)

  // In the evening, each reply that gets through brings its feedback and the next question.
  if @pupil.has_phone[day] { @events.push((day, :has_phone)) }
  while @pupil.next_answer(@tutor.outbox, choices) is some(answer) {
    @events.push((day, :answered(answer)))
    if answer.delay > 0 {
      @in_transit.push(LateReply { reply: answer.reply, arrives_on: day + answer.delay })
    } else {
      @deliver(day, answer.reply)
      @prompt(day)
    }
  }
}

fn take_arrivals(edit in_transit: List<LateReply>, day: Day) -> List<Reply> {
  arrived = in_transit.filter(late => late.arrives_on <= day).map(late => late.reply)
  in_transit.retain(late => late.arrives_on > day)
  arrived
}

fn Term.deliver(edit self, day: Day, reply: Reply) {
  already_sent = @tutor.outbox.sent.size
  mark = @tutor.receive(reply)
  @events.push((day, :arrived(reply, mark)))
  @log_texts(day, already_sent)
}

fn Term.prompt(edit self, day: Day) {
  already_sent = @tutor.outbox.sent.size
  @tutor.prompt()
  @log_texts(day, already_sent)
}

fn Term.log_texts(edit self, day: Day, from: Size) {
  for message in @tutor.outbox.sent[from..] { @events.push((day, :sent(message))) }
}

pub fn Term.exam_recall(self) -> F64 { @pupil.exam_recall() }

pub fn Term.phone_evenings(self) -> Size { @pupil.has_phone.count(has_phone => has_phone) }
