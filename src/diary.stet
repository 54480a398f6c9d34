// One pupil's term under one schedule, text by text, so that the staff can see what's simulated.
import unicode
import ./course { Course }
import ./layout
import ./markbook { Mark, Reply }
import ./outbox { Question }
import ./pupil { Answer }
import ./schedule { Kind }
import ./term { Event, Setup }
import ./tutor { Service }

pub fn render(setup: Setup, service: Service, kind: Kind, number: Int) -> Text {
  run = term.run(setup, service, kind, number)
  var rows = List<List<Text>>()
  for at, (day, event) in run.events {
    is_new_day = at == 0 or run.events[at - 1].0 != day
    (who, what) = describe(event, setup.course)
    rows.push([if is_new_day { "{setup.course.date(day)}" } else { "" }, who, what])
  }

  "Pupil {number} under the {kind.name} schedule\n"
    + unicode.format_table(rows, [])
    + "Sent {run.tutor.outbox.sent.size} of {service.allowance.with_noun("text")}. "
    + "Expected exam recall is {layout.percent(run.exam_recall())}.\n"
}

// Returns who acted, and what they did.
fn describe(event: Event, course: Course) -> (Text, Text) {
  match event {
    :sent(:question(question)) => ("service", "sends {title(question, course)}")
    :sent(:reminder(question)) => ("service", "sends a reminder of {title(question, course)}")
    :sent(:feedback(question)) => ("service", "sends feedback on question {question.number}")
    :sent(:recap(topic)) => ("service", "sends a recap of {course.topics[topic].name}")
    :has_phone => ("pupil", "has the phone")
    :answered(answer) => ("pupil", describe_answer(answer))
    :arrived(reply, mark) => ("service", describe_arrival(reply, mark))
  }
}

fn title(question: Question, course: Course) -> Text {
  "question {question.number} ({course.topics[question.topic].name})"
}

fn describe_answer(answer: Answer) -> Text {
  is_right = answer.reply.choice == answer.question.right_choice
  how = if not answer.is_guess {
    "recalls"
  } else if is_right {
    "guesses right on"
  } else {
    "guesses wrong on"
  }

  delay = if answer.delay > 0 {
    ", and the reply takes {answer.delay.with_noun("day")}"
  } else {
    ""
  }

  "{how} question {answer.question.number}{delay}"
}

fn describe_arrival(reply: Reply, mark: Mark?) -> Text {
  which = if reply.number is some(number) {
    "a reply to {number}"
  } else {
    "a reply with no number"
  }

  matched = mark else return "gets {which}, and matches it to no open question"
  verdict = if matched.is_right { "right" } else { "wrong" }
  "gets {which}, and marks question {matched.question.number} {verdict}"
}
