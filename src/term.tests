// These tests audit the log of whole terms, under generated conditions.
import ./adaptive { Estimate }
import ./boxes { Boxes }
import ./course { TopicId }
import ./percentages { Percent }
import ./fixtures { course_of, usual_service, usual_setup, with_access, with_no_allowance }

type Small = Int where 1 <= it <= 9

data Conditions {
  kind: Kind,
  allowance: u8,
  wrong_choices: Small,
  access: Percent,
  late: Percent,
  overlooked: Percent,
  remind_after: Small?,
  move_on_after: Small,
  has_recaps: Bool,
  seed: Int,
}

const topics = "A,,9,2026-11-01\nB,A,4,\nC,A;B,20,2027-01-11\nD,,1,2027-01-20\nE,C,6,2027-02-02\n"
  + "F,,12,\nG,,12,\n"

// Generated numbers lean toward 0, so access is counted down from every evening.
fn Conditions.setup(self) -> Setup {
  Setup {
    course: course_of(topics),
    population: Population {
      least_access: 100 - @access,
      most_access: 100,
      late: @late,
      overlooked: @overlooked,
      forgetting: 100,
    },
    seed: @seed,
  }
}

fn Conditions.service(self) -> Service {
  Service {
    allowance: @allowance,
    choices: 1 + @wrong_choices,
    remind_after: @remind_after,
    move_on_after: @move_on_after,
    has_recaps: @has_recaps,
  }
}

test "every text is logged, and the log keeps to the allowance" (conditions: Conditions) {
  setup = conditions.setup()
  term = run(setup, conditions.service(), conditions.kind, 1)
  logged = term.events.filter_map(((_, event)) => if event is :sent(text) { text } else { none })
  expect logged == term.tutor.outbox.sent and logged.size <= conditions.allowance
}

test "a tutor given the same replies, and no pupil, sends the same texts" (conditions: Conditions) {
  setup = conditions.setup()
  term = run(setup, conditions.service(), conditions.kind, 1)

  order = starting_order.draw(setup.course, setup.seed, 1)
  var tutor = Tutor(setup.course, conditions.service(), conditions.kind, order)
  for today in 0..setup.course.days {
    tutor.start_day(today)
    var is_evening = false
    for (day, event) in term.events {
      if day != today { continue }
      if event is :arrived(reply, _) { _ = tutor.receive(reply) }
      if event is :has_phone { is_evening = true }
      if event is :has_phone or (is_evening and event is :arrived(_, _)) { tutor.prompt() }
    }

    if not is_evening { tutor.prompt() }
  }

  expect tutor.outbox.sent == term.tutor.outbox.sent
}

// This drives the three rules itself, so it doesn't rely on Schedule or Tutor to wire them up.
test "each question is what its schedule's rule picks, of the topics that aren't held" (
  conditions: Conditions,
) {
  kind = each(Kind.all)
  setup = conditions.setup()
  course = setup.course
  var boxes = Boxes(course), estimate = Estimate(conditions.service().choices)
  var asked = List<(TopicId, Day)>(), unanswered = Map<Size, (TopicId, Day)>()
  for (day, event) in run(setup, conditions.service(), kind, 1).events {
    estimate.start_day(course, day)
    if event is :arrived(_, some(mark)) {
      _ = unanswered.swap_remove(mark.question.number)
      boxes.observe(mark.question.topic, mark.is_right, day)
      estimate.observe(course, mark.question.topic, mark.is_right, day)
    }

    :sent(:question(question)) = event else continue
    candidates = starting_order.draw(course, setup.seed, 1)
      .filter(topic => course.topics[topic].lesson_day <= day and not asked.has((topic, day)))
      .filter(topic => not unanswered.any((_, sent) => sent.0 == topic and day - sent.1 < 14))
      .sorted_by(topic => asked.find_last_where(earlier => earlier.0 == topic) else -1)
    expect question.topic == match kind {
      :fixed => candidates.first()
      :boxes => boxes.choose(candidates, day)
      :adaptive => estimate.choose(course, candidates, day)
    }

    asked.push((question.topic, day))
    unanswered[question.number] = (question.topic, day)
  }
}

test "questions and guesses use all of the service's choices, and no others" {
  choices = each(2, 6)
  course = course_of("A,,0.01,\nB,,0.01,\nC,,0.01,\n", days: 100)
  setup = with_access(usual_setup(course), 90, 90)
  service = Service { ..usual_service(1000), choices }
  var right = Set<Int>(), guessed = Set<Int>()
  for (_, event) in run(setup, service, :fixed, 1).events {
    if event is :sent(:question(question)) { right.add(question.right_choice) }
    if event is :answered(answer) and answer.is_guess { guessed.add(answer.reply.choice) }
  }

  all = Set.of(List.filled_by(choices, choice => Int(choice)))
  expect right == all and guessed == all
}

test "each reply arrives once, on the day that it's due" (conditions: Conditions) {
  setup = conditions.setup()
  var due = List<(Day, Reply)>()
  for (day, event) in run(setup, conditions.service(), conditions.kind, 1).events {
    if event is :answered(answer) { due.push((day + answer.delay, answer.reply)) }
    if event is :arrived(reply, _) {
      _ = due.remove(due.find((day, reply)) else panic("no such reply was due"))
    }
  }

  expect due.all(((day, _)) => day >= setup.course.days)
}

test "a question follows its lesson, and is reminded and marked at most once" (
  conditions: Conditions,
) {
  setup = conditions.setup()
  term = run(setup, conditions.service(), conditions.kind, 1)
  var asked = Set<Size>(), reminded = Set<Size>(), marked = Set<Size>(), explained = Set<Size>()
  for (day, event) in term.events {
    match event {
      :sent(:question(question)) => {
        expect setup.course.topics[question.topic].lesson_day <= day and asked.add(question.number)
      }
      :sent(:reminder(question)) => {
        expect asked.has(question.number) and not marked.has(question.number)
        expect reminded.add(question.number)
      }
      :sent(:feedback(question)) => {
        expect marked.has(question.number) and explained.add(question.number)
      }
      :answered(answer) => expect term.pupil.has_phone[day] and asked.has(answer.question.number)
      :arrived(_, some(mark)) => expect marked.add(mark.question.number)
      :sent(:recap(_)) | :arrived(_, none) | :has_phone => {}
    }
  }
}

test "each day opens with its lessons' recaps, in the starting order, while the allowance lasts" (
  conditions: Conditions,
) {
  service = Service { ..conditions.service(), allowance: each(conditions.allowance, 2, 5, 9) }
  more_topics = "H,,3,2027-01-11\nI,,8,2027-01-11\nJ,,5,2027-02-02\n"
  setup = Setup { ..conditions.setup(), course: course_of(topics + more_topics) }
  order = starting_order.draw(setup.course, setup.seed, 1)
  events = run(setup, service, conditions.kind, 1).events
  for today in 0..setup.course.days {
    spent = events.count(((day, event)) => day < today and event is :sent(_))
    due = order
      .filter(topic => conditions.has_recaps and setup.course.topics[topic].lesson_day == today)
      .map(topic => Event.sent(:recap(topic)))
    recaps = due.first_items(service.allowance - spent)
    logged = events.filter_map(((day, event)) => if day == today { event } else { none })
    expect logged.starts_with(recaps)
    expect logged.count(event => event is :sent(:recap(_))) == recaps.size
  }
}

test "every schedule gets the same pupil, and none leaves the pupil worse off" (
  conditions: Conditions,
) {
  setup = conditions.setup()
  texted = run(setup, conditions.service(), conditions.kind, 1).pupil
  left_alone = run(setup, with_no_allowance(conditions.service()), :fixed, 1).pupil
  expect texted.has_phone == left_alone.has_phone

  // The margin is for rounding, since practice splits one fall of the curve into two.
  expect 0.0 <= left_alone.exam_recall() <= texted.exam_recall() + 1e-12
  expect texted.exam_recall() <= 1.0
}

test "a reminder wait that isn't less than the move-on wait is the same as never" (
  conditions: Conditions,
) {
  setup = conditions.setup()
  too_long = Service { ..conditions.service(), remind_after: each(conditions.move_on_after, 9) }
  no_reminders = Service { ..too_long, remind_after: none }
  expect run(setup, too_long, conditions.kind, 1).events
    == run(setup, no_reminders, conditions.kind, 1).events
}

test "texts do nothing for a pupil who never has the phone" (conditions: Conditions) {
  setup = with_access(conditions.setup(), 0, 0)
  expect run(setup, conditions.service(), conditions.kind, 1).pupil.exam_recall()
    == run(setup, with_no_allowance(conditions.service()), :fixed, 1).pupil.exam_recall()
}

type LessonDay = Int where -3 <= it < 20
type Tight = Int where 0 <= it <= 16

// The log of a term with recaps and few texts, whose lessons fall on these days.
fn Conditions.log_with_lessons(self, days: [LessonDay], allowance: Tight) -> List<(Day, Event)> {
  usual = @setup()
  rows = List.filled_by(days.size, at => "T{at},,9,{usual.course.date(days[at])}\n")
  setup = Setup { ..usual, course: course_of(rows.join(""), days: 20) }
  run(setup, Service { ..@service(), has_recaps: true, allowance }, @kind, 1).events
}

test "every lesson gets its recap, or if the texts are too few, the earliest get them all" (
  conditions: Conditions,
  days: [LessonDay; 5],
  allowance: Tight,
) {
  lessons = days.filter(day => day >= 0).sorted()
  events = conditions.log_with_lessons(days, allowance)
  recapped = events.filter_map(((day, event)) => if event is :sent(:recap(_)) { day } else { none })
  expect recapped == lessons.first_items(allowance).map(day => Day(day))
  expect events.count(((_, event)) => event is :sent(_)) <= allowance
}

test "a marked reply only goes without feedback if other feedback has taken its text" (
  conditions: Conditions,
  days: [LessonDay; 5],
  allowance: Tight,
) {
  events = conditions.log_with_lessons(days, allowance)
  var is_text_left = false
  for at, (day, event) in events {
    if event is :sent(:question(_) | :reminder(_)) { is_text_left = true }
    if event is :sent(:feedback(_)) { is_text_left = false }
    if event is :arrived(_, some(mark)) and is_text_left {
      expect events.get(at + 1) == (day, :sent(:feedback(mark.question)))
    }
  }
}
