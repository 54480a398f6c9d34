import ./outbox { Message }
import ./fixtures { course_of }

const ample = Service { allowance: 1000, choices: 4, remind_after: 3, move_on_after: 7 }

// This tutor starts on the topics in the course's own order.
fn new_tutor(course: read Course, service: Service, kind: Kind) -> Tutor {
  Tutor(course, service, kind, List<TopicId>.filled_by(course.topics.size, topic => topic))
}

// Q, R or F for the kind of text, or L for a lesson's recap, and then its topic.
fn label(message: Message) -> Text {
  match message {
    :question(question) => "Q{question.topic}"
    :reminder(question) => "R{question.topic}"
    :feedback(question) => "F{question.topic}"
    :recap(topic) => "L{topic}"
  }
}

// Runs a term, and lists each day's texts. On the days in `replies_on`, the pupil answers every
// question that comes.
fn texts(course: Course, service: Service, replies_on: [Day]) -> List<Text> {
  var tutor = new_tutor(course, service, :fixed), days = List<Text>()
  for day in 0..course.days {
    before = tutor.outbox.sent.size
    tutor.start_day(day)
    tutor.prompt()
    while replies_on.has(day) and tutor.awaited() is some(awaited) {
      _ = tutor.receive(Reply { number: awaited.question.number, choice: 0 })
      tutor.prompt()
    }

    today = tutor.outbox.sent[before..]
    if not today.is_empty() {
      days.push("{day}: {today.map(message => label(message)).join(" ")}")
    }
  }

  days
}

test "topics are taken in turn, once a day at most, and from the day of their lesson" {
  course = course_of("A,,5,\nB,,5,\nC,,5,2027-01-05\n", days: 2)
  expect texts(course, ample, [0, 1]) == ["0: Q0 F0 Q1 F1", "1: Q2 F2 Q0 F0 Q1 F1"]
}

test "a silent pupil gets one reminder, and later a new question" {
  expect texts(course_of("A,,5,\nB,,5,\n", days: 15), ample, [])
    == ["0: Q0", "3: R0", "7: Q1", "10: R1", "14: Q0"]
}

test "there's no reminder if the tutor moves on first" {
  course = course_of("A,,5,\nB,A,5,\nC,B,5,\n", days: 7)
  expect texts(course, Service { ..ample, move_on_after: 3 }, []) == ["0: Q0", "3: Q1", "6: Q2"]
}

test "there's no reminder if the service never sends them" {
  expect texts(course_of("A,,5,\nB,,5,\n", days: 15), Service { ..ample, remind_after: none }, [])
    == ["0: Q0", "7: Q1", "14: Q0"]
}

test "the allowance is spread over the term" {
  expect texts(course_of("A,,5,\n", days: 6), Service { ..ample, allowance: 4 }, [0, 1, 2, 3, 4, 5])
    == ["1: Q0 F0", "4: Q0 F0"]
}

test "a pupil who was away catches up on what wasn't spent" {
  course = course_of("A,,5,\nB,,5,\nC,,5,\nD,,5,\n", days: 3)
  expect texts(course, Service { ..ample, allowance: 6 }, [2]) == ["0: Q0", "2: F0 Q1 F1 Q2 F2"]
}

test "nothing is asked if its feedback couldn't be paid for" {
  expect texts(course_of("A,,5,\n"), Service { ..ample, allowance: each(0, 1) }, []) == []
}

test "late replies are still marked once the allowance is spent, but get no feedback" {
  course = course_of("A,,5,\nB,,5,\n", days: 3)
  var tutor = new_tutor(course, Service { ..ample, allowance: 3, move_on_after: 1 }, :fixed)
  for day in 0..3 {
    tutor.start_day(day)
    tutor.prompt()
  }

  for number in 1..=2 {
    expect tutor.receive(Reply { number, choice: 0 }) is not none
  }

  expect tutor.outbox.sent.map(message => label(message)) == ["Q0", "Q1", "F0"]
}

test "a late reply moves its own topic, from the day that it arrives" {
  course = course_of("A,,5,\nB,,5,\n")
  var tutor = new_tutor(course, ample, :boxes)
  for day in [0, 7] {
    tutor.start_day(day)
    tutor.prompt()
  }

  // The right answer about A rests it for three days, and the wrong one about B for one.
  [a, b] = tutor.markbook.entries.map(entry => entry.question) else panic("two were asked")
  tutor.start_day(9)
  _ = tutor.receive(Reply { number: a.number, choice: a.right_choice })
  _ = tutor.receive(Reply { number: b.number, choice: b.right_choice + 1 })
  expect [9, 10].map(day => tutor.schedule.choose(course, [0, 1], day)) == [none, 1]
  expect [11, 12].map(day => tutor.schedule.choose(course, [0], day)) == [none, 0]
}

test "the schedule hears of a reply even when there's no text left for its feedback" {
  course = course_of("A,,5,\n", days: 30)
  var tutor = new_tutor(course, Service { ..ample, allowance: 3, move_on_after: 1 }, :boxes)
  for day in 0..30 {
    tutor.start_day(day)
    tutor.prompt()
  }

  // The wrong answer would rest the topic until day 30, and the right one until day 32.
  [first, second] = tutor.markbook.entries.map(entry => entry.question) else panic("two were asked")
  _ = tutor.receive(Reply { number: first.number, choice: first.right_choice + 1 })
  expect tutor.outbox.room() == 0
  _ = tutor.receive(Reply { number: second.number, choice: second.right_choice })
  expect [31, 32].map(day => tutor.schedule.choose(course, [0], day)) == [none, 0]
}

type Gap = Int where 1 <= it <= 15
type Number = Int where 0 <= it <= 6
type Step = wait(Gap) | reply(Number?, is_right: Bool)
data Sent { topic: TopicId, day: Day, is_answered: Bool = false }

// The topic that a fixed schedule with texts to spare should ask about now, if it waits for a day.
fn topic_due(log: [Sent], topics: Size, today: Day) -> TopicId? {
  if log.last() is some(newest) and newest.day == today and not newest.is_answered { return none }
  List<TopicId>
    .filled_by(topics, topic => topic)
    .filter(topic => log.all(sent => {
      sent.topic != topic or today - sent.day >= if sent.is_answered { 1 } else { 14 }
    }))
    .min_by(topic => log.find_last_where(sent => sent.topic == topic) else -1)
}

test "a topic is held until its question is matched or 14 days old, and no longer" (steps: [Step]) {
  course = course_of("A,,5,\nB,A,5,\nC,B,5,\n", days: 100_000)
  service = Service { ..ample, allowance: 1_000_000, move_on_after: 1 }
  var tutor = new_tutor(course, service, :fixed), log = List<Sent>()
  for step in steps {
    match step {
      :wait(days) => tutor.start_day(tutor.today + days)
      :reply(number, is_right) => {
        right = tutor.markbook.entries.get((number else log.size) - 1)?.question.right_choice
        reply = Reply { number, choice: if is_right { right else 0 } else { -1 } }
        if tutor.receive(reply) is some(mark) { log[mark.question.number - 1].is_answered = true }
      }
    }

    if topic_due(log, 3, tutor.today) is some(topic) { log.push(Sent { topic, day: tutor.today }) }
    tutor.prompt()
    expect tutor.outbox.sent.filter(text => text is :question(_)).map(text => label(text))
      == log.map(sent => "Q{sent.topic}")
  }
}

const recapping = Service { ..ample, has_recaps: true }

test "each lesson in the term gets a recap that morning, and an earlier one gets none" {
  course = course_of("A,,5,2027-01-03\nB,,5,\nC,,5,2027-01-06\nD,,5,2027-01-07\n", days: 4)
  expect texts(course, recapping, []) == ["0: L1 Q0", "2: L2", "3: L3 R0"]
}

test "recaps overdraw today's share, and the questions wait for it to catch up" {
  course = course_of("A,,5,\nB,,5,\nC,,5,\n", days: 6)
  expect texts(course, Service { ..recapping, allowance: 6 }, []) == ["0: L0 L1 L2", "4: Q0"]
}

test "recaps stop when the allowance is spent" {
  course = course_of("A,,5,\nB,,5,\nC,,5,\nD,,5,2027-01-05\n", days: 3)
  expect texts(course, Service { ..recapping, allowance: 0 }, []) == []
  expect texts(course, Service { ..recapping, allowance: 2 }, []) == ["0: L0 L1"]
  expect texts(course, Service { ..recapping, allowance: 3 }, []) == ["0: L0 L1 L2"]
  expect texts(course, Service { ..recapping, allowance: 4 }, []) == ["0: L0 L1 L2", "1: L3"]
}

test "a question goes only if it and its feedback fit without a later recap's text" {
  course = course_of("A,,5,2027-01-01\nB,,5,2027-01-07\n", days: 4)
  expect texts(course, Service { ..recapping, allowance: 2 }, [0, 1, 2, 3]) == ["3: L1"]
  expect texts(course, Service { ..recapping, allowance: 3 }, [0, 1, 2, 3]) == ["1: Q0 F0", "3: L1"]
}

test "a recap leaves the text that a question had left for its feedback" {
  course = course_of("A,,5,2027-01-01\nB,,5,2027-01-07\n", days: 4)
  expect texts(course, Service { ..recapping, allowance: 3 }, [3]) == ["1: Q0", "3: L1 F0"]
}

test "a reminder goes only if it and its feedback fit without a later recap's text" {
  course = course_of("A,,5,2027-01-01\nB,,5,2027-01-13\n", days: 10)
  expect texts(course, Service { ..recapping, allowance: 3 }, []) == ["3: Q0", "9: L1"]
  expect texts(course, Service { ..recapping, allowance: 4 }, []) == ["2: Q0", "5: R0", "9: L1"]
}

test "no text is set aside for a lesson from before the term, or without recaps" {
  service = Service { ..recapping, allowance: 2 }
  expect texts(course_of("A,,5,2027-01-01\n", days: 1), service, [0]) == ["0: Q0 F0"]

  course = course_of("A,,5,2027-01-01\nB,,5,2027-01-07\n", days: 4)
  expect texts(course, Service { ..service, has_recaps: false }, [2]) == ["2: Q0 F0"]
}

test "starting a day again doesn't repeat its recaps" {
  course = course_of("A,,5,\n")
  var tutor = new_tutor(course, recapping, :fixed)
  for _ in 0..2 { tutor.start_day(0) }
  expect tutor.outbox.sent == [:recap(0)]
}

test "with texts to spare, recaps change no wait, hold or choice of topic" (steps: [Step]) {
  kind = each(Kind.all)
  rows = "A,,5,\nB,A,9,\nC,B,3,2027-01-06\nD,,7,2027-01-12\nE,,4,2027-01-25\n"
  course = course_of(rows, days: 100_000)
  sent = [false, true].map(has_recaps => {
    var tutor = new_tutor(course, Service { ..ample, allowance: 1_000_000_000, has_recaps }, kind)
    tutor.start_day(0)
    for step in steps {
      tutor.prompt()
      match step {
        :wait(days) => for _ in 0..days {
          tutor.start_day(tutor.today + 1)
          tutor.prompt()
        }
        :reply(number, is_right) => _ = tutor.receive(Reply { number, choice: Int(is_right) })
      }
    }

    tutor.outbox.sent
  })

  expect sent[1].has(:recap(0)) and sent[1].filter(text => text is not :recap(_)) == sent[0]
}
