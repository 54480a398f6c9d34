import ./outbox { Message }
import ./samples { course_of }

// These pupils always have the phone, read every text and reply at once.
const keen = Population {
  least_access: 100,
  most_access: 100,
  late: 0,
  overlooked: 0,
  forgetting: 100,
}

fn question(number: Size) -> Question { Question { number, topic: 0, right_choice: 2 } }

fn outbox_of(messages: [Message]) -> Outbox {
  var outbox = Outbox(messages.size)
  for message in messages { outbox.send(message) }
  outbox
}

fn Pupil.evening(edit self, day: Day, outbox: Outbox) -> List<Answer> {
  @start_day(day)
  var answers = List<Answer>()
  while @next_answer(outbox, 4) is some(answer) { answers.push(answer) }
  answers
}

// The answers that 4,000 pupils give to one question on this day.
fn answers_of_many(rows: Str, population: Population, day: Day) -> List<Answer> {
  course = course_of(rows)
  outbox = outbox_of([:question(question(1))])
  var answers = List<Answer>()
  for number in 0..4000 {
    var pupil = Pupil.invent(course, population, 1, number)
    answers.append(pupil.evening(day, outbox))
  }

  answers
}

// Three points is about four standard errors for 4,000 draws.
fn is_about(count: Int, percent: Int) -> Bool { (count - 40 * percent).abs() < 120 }

test "a pupil who has forgotten guesses, and is lucky one time in four" {
  answers = answers_of_many("A,,0.01,\n", keen, 20)
  expect answers.size == 4000 and answers.all(answer => answer.is_guess)
  expect is_about(answers.count(answer => answer.reply.choice == 2), 25)
}

test "a pupil who recalls is right, and learns about 72% of a lesson on average" {
  recalled = answers_of_many("A,,10,\n", keen, 0).filter(answer => not answer.is_guess)
  expect is_about(recalled.size, 72) and recalled.all(answer => answer.reply.choice == 2)
}

test "replies are late, unnumbered or missing as often as the population says" {
  answers = answers_of_many("A,,10,\n", Population { ..keen, late: 30 }, 0)
  expect is_about(answers.count(answer => answer.delay > 0), 30)
  expect Set.of(answers.map(answer => answer.delay)) == Set.of([0, 1, 2, 3, 4, 5])
  expect is_about(answers.count(answer => answer.reply.number is none), 10)
  expect is_about(answers_of_many("A,,10,\n", Population { ..keen, overlooked: 20 }, 0).size, 80)

  seldom = Population { ..keen, least_access: 10, most_access: 50 }
  expect is_about(answers_of_many("A,,10,\n", seldom, each(0, 29)).size, 30)
}

test "a recall slows forgetting, and a guess changes nothing" (number: u8) {
  course = course_of("A,,10,\n")
  var pupil = Pupil.invent(course, keen, 1, number)
  pupil.start_day(5)
  before = pupil.memory[0]
  answers = pupil.evening(5, outbox_of([:question(question(1))]))
  expect pupil.memory[0] == if answers[0].is_guess { before } else { before.after_recall(5) }
}

test "feedback teaches on the evening that it's read, and not before" {
  course = course_of("A,,10,\n", days: 3)
  outbox = outbox_of([:feedback(question(1))])
  var pupil = Pupil { ..Pupil.invent(course, keen, 1, 1), has_phone: [false, false, true] }
  pupil.start_day(0)
  taught = pupil.memory[0]

  expect pupil.evening(1, outbox) == [] and pupil.memory[0] == taught
  expect pupil.evening(2, outbox) == []
  expect pupil.memory[0] == taught.after_feedback(2, pupil.aptitude)
}

test "a pupil answers six questions a night, and doesn't repeat one for its reminder" {
  course = course_of("A,,10,\n")
  var messages: List<Message> = [:question(question(1)), :reminder(question(1))]
  for number in 2..=8 { messages.push(:question(question(number))) }
  outbox = outbox_of(messages)

  var pupil = Pupil.invent(course, keen, 1, 1)
  expect pupil.evening(0, outbox).map(answer => answer.question.number) == [1, 2, 3, 4, 5, 6]
  expect pupil.evening(1, outbox).map(answer => answer.question.number) == [7, 8]
}

test "a forgotten prerequisite spoils a lesson" {
  course = course_of("A,,0.01,2026-12-01\nB,A,10,\nC,,10,\n")
  var pupil = Pupil.invent(course, keen, 1, 1)
  pupil.start_day(0)
  expect pupil.memory[1].level == 0.4 * pupil.aptitude and pupil.memory[2].level == pupil.aptitude
}

test "exam recall is the mean over the topics, on the day of the exam" {
  course = course_of("A,,10,\nB,,10,\n", days: 30)
  memory: List<Curve> = [
    Curve { level: 1.0, since: 20, half_life: 10.0 },
    Curve { level: 0.5, since: 0, half_life: 15.0 },
  ]
  expect Pupil { ..Pupil.invent(course, keen, 1, 1), memory }.exam_recall() == 0.3125
}
