import ./outbox { Message }
import ./fixtures { course_of }
import ./starting_order

// These pupils always have the phone, read every text and reply at once.
const keen = Population {
  least_access: 100,
  most_access: 100,
  late: 0,
  overlooked: 0,
  forgetting: 100,
}

fn question(number: Size, topic: TopicId = 0) -> Question {
  Question { number, topic, right_choice: 2, asked_on: 0 }
}

fn outbox_of(messages: [Message]) -> Outbox {
  var outbox = Outbox(messages.size)
  for message in messages { outbox.send(message) }
  outbox
}

fn Pupil.evening(edit self, day: Day, outbox: Outbox) -> List<Answer> {
  @start_day(day)
  var answers = List<Answer>()
  while @next_answer(outbox, 4) is some(answer) { answers.push(answer) }
  answers
}

fn many_pupils(course: read Course, population: Population) -> List<Pupil> {
  List.filled_by(4000, number => Pupil.invent(course, population, 1, number))
}

// The answers that those pupils give to one question on this day.
fn answers_of_many(rows: Str, population: Population, day: Day) -> List<Answer> {
  course = course_of(rows)
  outbox = outbox_of([:question(question(1))])
  var pupils = many_pupils(course, population), answers = List<Answer>()
  for edit pupil in pupils { answers.append(pupil.evening(day, outbox)) }
  answers
}

// Three points is about four standard errors for 4,000 draws.
fn is_about(count: Int, percent: Int) -> Bool { (count - 40 * percent).abs() < 120 }

test "a pupil who has forgotten guesses, and is lucky one time in four" {
  answers = answers_of_many("A,,0.01,\n", keen, 20)
  expect answers.size == 4000 and answers.all(answer => answer.is_guess)
  expect is_about(answers.count(answer => answer.reply.choice == 2), 25)
}

test "a guess falls evenly on however many choices there are" {
  choices = each(2, 5, 10)
  course = course_of("A,,0.01,\n")
  outbox = outbox_of([:question(Question { ..question(1), right_choice: 0 })])
  var times_chosen = List.filled(choices, 0)
  var pupils = many_pupils(course, keen)
  for edit pupil in pupils {
    pupil.start_day(20)
    answer = pupil.next_answer(outbox, choices) else panic("a keen pupil answers")
    times_chosen[answer.reply.choice] += 1
  }

  expect times_chosen.all(times => is_about(times, 100 / choices))
}

test "a pupil who recalls is right, and learns about 72% of a lesson on average" {
  recalled = answers_of_many("A,,10,\n", keen, 0).filter(answer => not answer.is_guess)
  expect is_about(recalled.size, 72) and recalled.all(answer => answer.reply.choice == 2)
}

test "replies are late, unnumbered or missing as often as the population says" {
  answers = answers_of_many("A,,10,\n", Population { ..keen, late: 30 }, 0)
  expect is_about(answers.count(answer => answer.delay > 0), 30)
  expect Set.of(answers.map(answer => answer.delay)) == Set.of([0, 1, 2, 3, 4, 5])
  expect is_about(answers.count(answer => answer.reply.number is none), 10)
  expect is_about(answers_of_many("A,,10,\n", Population { ..keen, overlooked: 20 }, 0).size, 80)

  seldom = Population { ..keen, least_access: 10, most_access: 50 }
  expect is_about(answers_of_many("A,,10,\n", seldom, each(0, 29)).size, 30)
}

test "a recall slows forgetting, and a guess changes nothing" (number: u8) {
  course = course_of("A,,10,\n")
  var pupil = Pupil.invent(course, keen, 1, number)
  pupil.start_day(5)
  before = pupil.memory[0]
  answers = pupil.evening(5, outbox_of([:question(question(1))]))
  expect pupil.memory[0] == if answers[0].is_guess { before } else { before.after_recall(5) }
}

test "feedback teaches on the evening that it's read, and not before" {
  course = course_of("A,,10,\n", days: 3)
  outbox = outbox_of([:feedback(question(1))])
  var pupil = Pupil { ..Pupil.invent(course, keen, 1, 1), has_phone: [false, false, true] }
  pupil.start_day(0)
  taught = pupil.memory[0]

  expect pupil.evening(1, outbox) == [] and pupil.memory[0] == taught
  expect pupil.evening(2, outbox) == []
  expect pupil.memory[0] == taught.after_feedback(2, pupil.aptitude)
}

// On day 10, this pupil recalls A a quarter of the time, B never and C always. B needs A.
fn pupil_on_day_10(course: read Course) -> Pupil {
  var pupil = Pupil { ..Pupil.invent(course, keen, 1, 1), aptitude: 0.8 }
  pupil.start_day(10)
  pupil.memory = [
    Curve { level: 1.0, since: 0, half_life: 5.0 },
    Curve { level: 0.0, since: 0, half_life: 5.0 },
    Curve { level: 1.0, since: 10, half_life: 5.0 },
  ]
  pupil
}

const three_topics = "A,,5,\nB,A,5,\nC,,5,\n"

test "feedback teaches the topic that was asked, and less of it if a prerequisite is weak" {
  // A gains 0.8 of what's missing. B's gain is scaled by 0.4 + 0.6 × 0.25.
  (topic, level) = each((0, 0.25 + 0.75 * 0.8), (1, 0.8 * 0.55))
  course = course_of(three_topics)
  var pupil = pupil_on_day_10(course)
  before = pupil.memory
  expect pupil.evening(10, outbox_of([:feedback(question(1, topic))])) == []
  expect (pupil.memory[topic].recall(10) - level).abs() < 1e-12
  expect every other in 0..3 { other == topic or pupil.memory[other] == before[other] }
}

test "an answer comes from the memory of the topic that was asked, and leaves the others alone" {
  course = course_of(three_topics)
  var pupil = pupil_on_day_10(course)
  before = pupil.memory
  outbox = outbox_of(List.filled_by(6, at => :question(question(at + 1, 1 + at % 2))))
  expect pupil.evening(10, outbox).map(answer => answer.is_guess)
    == [true, false, true, false, true, false]
  expect pupil.memory == before
}

test "feedback is overlooked as often as a question is" {
  course = course_of("A,,10,\n")
  outbox = outbox_of([:feedback(question(1))])
  var pupils = many_pupils(course, Population { ..keen, overlooked: 20 })
  for edit pupil in pupils { _ = pupil.evening(5, outbox) }
  expect is_about(pupils.count(pupil => pupil.memory[0].since == 5), 80)
}

test "the feedback on the night's sixth answer is still read" {
  course = course_of("A,,0.01,\n")
  var messages = List<Message>.filled_by(6, at => :question(question(at + 1)))
  messages.push(:feedback(question(6)))
  var pupil = Pupil.invent(course, keen, 1, 1)
  expect pupil.evening(5, outbox_of(messages)).size == 6 and pupil.memory[0].since == 5
}

test "a recap is read after the sixth answer, but not past a seventh question" {
  course = course_of("A,,0.01,\nB,,5,\nC,,5,\n")
  var messages = List<Message>.filled_by(6, at => :question(question(at + 1)))
  messages.append([:recap(1), :question(question(7)), :recap(2)])
  var pupil = Pupil.invent(course, keen, 1, 1)
  expect pupil.evening(5, outbox_of(messages)).size == 6
  expect pupil.memory[1].since == 5 and pupil.memory[2].since == 0
}

type Topic = Int where 0 <= it < 3

test "a recap is read just like feedback on its topic" (
  texts: [(Topic, Bool)],
  overlooked: Percent,
  number: u8,
) {
  course = course_of(three_topics, days: 8)
  population = Population { ..keen, least_access: 50, most_access: 50, overlooked }
  var with_feedback = List<Message>(), with_recaps = List<Message>()
  for at, (topic, is_question) in texts {
    asked = question(at + 1, topic)
    with_feedback.push(if is_question { :question(asked) } else { :feedback(asked) })
    with_recaps.push(if is_question { :question(asked) } else { :recap(topic) })
  }

  var one = Pupil.invent(course, population, 1, number)
  var other = Pupil.invent(course, population, 1, number)
  for day in 0..course.days {
    expect one.evening(day, outbox_of(with_feedback)) == other.evening(day, outbox_of(with_recaps))
    expect one.memory == other.memory
  }
}

test "a reminder that's read on a later evening is answered again" {
  course = course_of("A,,10,\n")
  var pupil = Pupil.invent(course, keen, 1, 1)
  expect pupil.evening(0, outbox_of([:question(question(1))])).size == 1
  expect pupil.evening(3, outbox_of([:question(question(1)), :reminder(question(1))])).size == 1
}

test "a pupil answers six questions a night, and doesn't repeat one for its reminder" {
  course = course_of("A,,10,\n")
  var messages: List<Message> = [:question(question(1)), :reminder(question(1))]
  for number in 2..=8 { messages.push(:question(question(number))) }
  outbox = outbox_of(messages)

  var pupil = Pupil.invent(course, keen, 1, 1)
  expect pupil.evening(0, outbox).map(answer => answer.question.number) == [1, 2, 3, 4, 5, 6]
  expect pupil.evening(1, outbox).map(answer => answer.question.number) == [7, 8]
}

test "a forgotten prerequisite spoils a lesson" {
  course = course_of("A,,0.01,2026-12-01\nB,A,10,\nC,,10,\n")
  var pupil = Pupil.invent(course, keen, 1, 1)
  pupil.start_day(0)
  expect pupil.memory[1].level == 0.4 * pupil.aptitude and pupil.memory[2].level == pupil.aptitude
}

test "a lesson before the term rests on what was recalled on its own day" {
  course = course_of("A,,10,2026-10-05\nB,A,10,2026-10-05\n")
  var pupil = Pupil { ..Pupil.invent(course, keen, 1, 1), aptitude: 0.8 }
  pupil.start_day(0)
  expect (pupil.memory[1].level - 0.8 * (0.4 + 0.6 * 0.8)).abs() < 1e-12
}

test "exam recall is the mean over the topics, on the day of the exam" {
  course = course_of("A,,10,\nB,,10,\n", days: 30)
  memory: List<Curve> = [
    Curve { level: 1.0, since: 20, half_life: 10.0 },
    Curve { level: 0.5, since: 0, half_life: 15.0 },
  ]
  expect Pupil { ..Pupil.invent(course, keen, 1, 1), memory }.exam_recall() == 0.3125
}

fn mean(values: [F64]) -> F64 { values.sum() / F64(values.size) }

fn covariance(xs: [F64], ys: [F64]) -> F64 {
  mean(List.filled_by(xs.size, at => xs[at] * ys[at])) - mean(xs) * mean(ys)
}

test "pupils who forget at 200% have half the half-lives" (number: u8) {
  course = course_of("A,,10,\nB,,3,\n")
  usual = Pupil.invent(course, keen, 1, number).memory
  fast = Pupil.invent(course, Population { ..keen, forgetting: 200 }, 1, number).memory
  expect fast.map(curve => 2.0 * curve.half_life) == usual.map(curve => curve.half_life)
}

test "speeds scatter around the staff's by 0.35 between pupils, and again between topics" {
  course = course_of("A,,10,\nB,,3,\n")
  pupils = many_pupils(course, keen)
  logs_a = pupils.map(pupil => (10.0 / pupil.memory[0].half_life).ln())
  logs_b = pupils.map(pupil => (3.0 / pupil.memory[1].half_life).ln())

  // What a pupil's two topics share is the pupil's part. Each margin is about four standard errors.
  between_pupils = covariance(logs_a, logs_b)
  expect (between_pupils.sqrt() - 0.35).abs() < 0.025
  for logs in [logs_a, logs_b] {
    expect mean(logs).abs() < 0.03
    expect ((covariance(logs, logs) - between_pupils).sqrt() - 0.35).abs() < 0.025
  }
}

test "aptitudes are spread evenly from 55% to 90%" {
  course = course_of("A,,10,\n")
  aptitudes = many_pupils(course, keen).map(pupil => pupil.aptitude)
  expect aptitudes.all(aptitude => 0.55 <= aptitude <= 0.9)
  expect is_about(aptitudes.count(aptitude => aptitude < 0.585), 10)
  expect is_about(aptitudes.count(aptitude => aptitude > 0.865), 10)
}

test "shares of phone evenings are spread evenly from the least to the most" {
  course = course_of("A,,10,\n", days: 500)
  evenings = many_pupils(course, Population { ..keen, least_access: 20, most_access: 80 })
    .map(pupil => pupil.has_phone.count(has_phone => has_phone))
  for (below, percent) in [(175, 25), (250, 50), (325, 75)] {
    expect is_about(evenings.count(count => count < below), percent)
  }
}

test "three evenings in ten repeat the one before, so the phone comes and goes in stretches" {
  course = course_of("A,,10,\n", days: 21)
  pupils = many_pupils(course, Population { ..keen, least_access: 50, most_access: 50 })
  var repeats = 0
  for day in 1..=20 {
    repeats += pupils.count(pupil => pupil.has_phone[day] == pupil.has_phone[day - 1])
  }

  // Half of the other seven come out the same by chance.
  expect is_about(repeats / 20, 65)
}

test "the next seed invents new pupils, and doesn't just renumber them" {
  course = course_of("A,,10,\n")
  var aptitudes = Set<u64>()
  for seed in 1..=3 {
    for number in 1..=10 {
      aptitudes.add(Pupil.invent(course, keen, seed, number).aptitude.bits())
    }
  }

  expect aptitudes.size == 30
}

// Pearson's correlation.
fn correlation(xs: [F64], ys: [F64]) -> F64 {
  covariance(xs, ys) / (covariance(xs, xs) * covariance(ys, ys)).sqrt()
}

// The numbers that were drawn when this pupil was invented.
fn Pupil.traits(self) -> List<F64> {
  var traits = @memory.map(curve => curve.half_life.ln())
  traits.push(@aptitude)
  traits + @has_phone.map(has_phone => if has_phone { 1.0 } else { 0.0 })
}

test "the starting order says nothing about a pupil's memory or phone evenings" {
  seed = each(1, -7)
  course = course_of("A,,5,\nB,,5,\nC,,5,\nD,,5,\n", days: 4)
  population = Population { ..keen, least_access: 10, most_access: 90 }
  numbers = List.filled_by(4000, at => at + 1)
  traits = numbers.map(number => Pupil.invent(course, population, seed, number).traits())
  orders = numbers.map(number => starting_order.draw(course, seed, number))
  for place in 0..course.topics.size {
    topics = orders.map(order => F64(order[place]))
    for at in 0..traits[0].size {
      // This is about four standard errors for 4,000 pupils.
      expect correlation(topics, traits.map(drawn => drawn[at])).abs() < 0.065
    }
  }
}
