// The terms that the tutor's claims are written in. They're only for proofs, and none calls the
// tutor's own code, so that one slip can't change both a rule and its check.
part of tutor

spec fn is_taught(course: Course, topic: TopicId, day: Day) -> Bool {
  topic < course.topics.size and course.topics[topic].lesson_day <= day
}

// Whether this text is an unanswered question on the topic, sent less than 14 days before this day.
spec fn holds_back(text: Message, markbook: Markbook, topic: TopicId, day: Day) -> Bool {
  text is :question(asked)
    and asked.topic == topic
    and markbook.is_open(asked.number)
    and day - asked.asked_on < 14
}

spec fn Tutor.breaks_no_hold(self) -> Bool {
  every later in 0..@outbox.sent.size {
    every earlier in 0..later {
      if @outbox.sent[later] is :question(again) {
        not holds_back(@outbox.sent[earlier], @markbook, again.topic, again.asked_on)
      }
    }
  }
}

spec fn Tutor.has_every_question_in_markbook(self) -> Bool {
  every message in @outbox.sent {
    if message is :question(asked) { @markbook.entries.get(asked.number - 1)?.question == asked }
  }
}

spec fn Tutor.dates_new_questions_today(self, before: Outbox) -> Bool {
  every at in before.sent.size..@outbox.sent.size {
    if @outbox.sent[at] is :question(asked) { asked.asked_on == @today }
  }
}

spec fn Tutor.has_every_hold_in_turns(self) -> Bool {
  every turn in @turns {
    every text in @outbox.sent {
      if text is :question(asked) and holds_back(text, @markbook, turn.topic, @today) {
        turn.last_asked == asked
      }
    }
  }
}

spec fn Tutor.repeats_no_recap(self) -> Bool {
  every later in 0..@outbox.sent.size {
    every earlier in 0..later {
      if @outbox.sent[later] is :recap(_) { @outbox.sent[earlier] != @outbox.sent[later] }
    }
  }
}

spec fn Tutor.only_recaps_todays_lessons(self, before: Outbox) -> Bool {
  every at in before.sent.size..@outbox.sent.size {
    if @outbox.sent[at] is :recap(topic) { @course.topics[topic].lesson_day == @today }
  }
}

// The texts that are neither sent nor set aside for a recap. The code has its own count of them,
// `spare_texts`, which no claim may use.
spec fn Tutor.texts_not_set_aside(self) -> Int {
  @service.allowance - @outbox.sent.size - @recaps_to_come.size
}

// Whether this topic's recap has been sent, or is due on this day or later and has a text waiting.
pub spec fn Tutor.is_recap_safe(self, topic: TopicId, day: Day) -> Bool {
  @outbox.sent.has(:recap(topic))
    or (@recaps_to_come.has(topic)
      and @texts_not_set_aside() >= 0
      and topic < @course.topics.size
      and day <= @course.topics[topic].lesson_day)
}
