const question = Question { number: 1, topic: 0, right_choice: 0, asked_on: 0 }

test "feedback and reminders use the allowance as questions do" {
  var outbox = Outbox(3)
  outbox.send(:question(question))
  outbox.send(:reminder(question))
  expect outbox.room() == 1
  outbox.send(:feedback(question))
  expect outbox.room() == 0
}

test "the allowance is released evenly, and what's unspent carries over" {
  var outbox = Outbox(10)
  expect [0, 1, 2, 3].map(day => outbox.room_today(day, 4)) == [3, 5, 8, 10]
  outbox.send(:question(question))
  expect outbox.room_today(1, 4) == 4
}

test "the largest allowance doesn't overflow" {
  expect Outbox(Int.max_value()).room_today(89, 90) == Int.max_value()
}
