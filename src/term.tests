// These tests audit the log of whole terms, under generated conditions.
import ./pupil { Percent }
import ./samples { course_of }

type Small = Int where 1 <= it <= 9

data Conditions {
  kind: Kind,
  allowance: u8,
  access: Percent,
  late: Percent,
  overlooked: Percent,
  remind_after: Small,
  move_on_after: Small,
  seed: Int,
}

const topics = "A,,9,2026-11-01\nB,A,4,\nC,A;B,20,2027-01-11\nD,,1,2027-01-20\nE,C,6,2027-02-02\n"

// Generated numbers lean toward 0, so access is counted down from every evening.
fn Conditions.setup(self) -> Setup {
  Setup {
    course: course_of(topics),
    service: Service {
      allowance: @allowance,
      choices: 4,
      remind_after: @remind_after,
      move_on_after: @move_on_after,
    },
    population: Population {
      least_access: 100 - @access,
      most_access: 100,
      late: @late,
      overlooked: @overlooked,
      forgetting: 100,
    },
    seed: @seed,
  }
}

test "every text is logged, and the log keeps to the allowance" (conditions: Conditions) {
  setup = conditions.setup()
  term = run(setup, conditions.kind, 1)
  logged = term.events.filter_map(((_, event)) => if event is :sent(text) { text } else { none })
  expect logged == term.tutor.outbox.sent and logged.size <= conditions.allowance
}

test "a tutor given the same replies, and no pupil, sends the same texts" (conditions: Conditions) {
  setup = conditions.setup()
  term = run(setup, conditions.kind, 1)

  var tutor = Tutor(setup.course, setup.service, conditions.kind)
  for today in 0..setup.course.days {
    tutor.start_day(today)
    var is_evening = false
    for (day, event) in term.events {
      if day != today { continue }
      if event is :arrived(reply, _) { _ = tutor.receive(reply) }
      if event is :has_phone { is_evening = true }
      if event is :has_phone or (is_evening and event is :arrived(_, _)) { tutor.prompt() }
    }

    if not is_evening { tutor.prompt() }
  }

  expect tutor.outbox.sent == term.tutor.outbox.sent
}

test "each reply arrives once, on the day that it's due" (conditions: Conditions) {
  setup = conditions.setup()
  var due = List<(Day, Reply)>()
  for (day, event) in run(setup, conditions.kind, 1).events {
    if event is :answered(answer) { due.push((day + answer.delay, answer.reply)) }
    if event is :arrived(reply, _) {
      _ = due.remove(due.find((day, reply)) else panic("no such reply was due"))
    }
  }

  expect due.all(((day, _)) => day >= setup.course.days)
}

test "a question follows its lesson, and is reminded and marked at most once" (
  conditions: Conditions,
) {
  setup = conditions.setup()
  term = run(setup, conditions.kind, 1)
  var asked = Set<Size>(), reminded = Set<Size>(), marked = Set<Size>(), explained = Set<Size>()
  for (day, event) in term.events {
    match event {
      :sent(:question(question)) => {
        expect setup.course.topics[question.topic].lesson_day <= day and asked.add(question.number)
      }
      :sent(:reminder(question)) => {
        expect asked.has(question.number) and not marked.has(question.number)
        expect reminded.add(question.number)
      }
      :sent(:feedback(question)) => {
        expect marked.has(question.number) and explained.add(question.number)
      }
      :answered(answer) => expect term.pupil.has_phone[day] and asked.has(answer.question.number)
      :arrived(_, some(mark)) => expect marked.add(mark.question.number)
      :arrived(_, none) | :has_phone => {}
    }
  }
}

test "every schedule gets the same pupil, and none leaves the pupil worse off" (
  conditions: Conditions,
) {
  setup = conditions.setup()
  silent = Setup { ..setup, service: Service { ..setup.service, allowance: 0 } }
  texted = run(setup, conditions.kind, 1).pupil
  left_alone = run(silent, :fixed, 1).pupil
  expect texted.has_phone == left_alone.has_phone

  // The margin is for rounding, since practice splits one fall of the curve into two.
  expect 0.0 <= left_alone.exam_recall() <= texted.exam_recall() + 1e-12
  expect texted.exam_recall() <= 1.0
}

test "texts do nothing for a pupil who never has the phone" (conditions: Conditions) {
  some_access = conditions.setup()
  setup = Setup {
    ..some_access,
    population: Population { ..some_access.population, least_access: 0, most_access: 0 },
  }

  silent = Setup { ..setup, service: Service { ..setup.service, allowance: 0 } }
  expect run(setup, conditions.kind, 1).pupil.exam_recall()
    == run(silent, :fixed, 1).pupil.exam_recall()
}
