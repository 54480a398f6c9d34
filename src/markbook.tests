// A markbook with this many open questions. The right choice is always 0.
fn after_asking(count: Int) -> Markbook {
  var book = Markbook()
  for topic in 0..count { _ = book.add_question(topic, 0, 0) }
  book
}

fn Markbook.matched(edit self, number: Int?) -> Int? {
  @receive(Reply { number, choice: 0 })?.question.number
}

test "a late reply goes to the question that it names, and not to the newest" {
  var book = after_asking(3)
  expect book.matched(1) == 1
  expect [1, 2, 3].map(number => book.is_open(number)) == [false, true, true]
}

test "the first reply is marked, and a second try is ignored" {
  var book = after_asking(1)
  expect book.receive(Reply { number: 1, choice: 2 })?.is_right == false
  expect book.receive(Reply { number: 1, choice: 0 }) is none
  expect book.receive(Reply { number: none, choice: 0 }) is none
}

test "a reply to a question that was never asked matches nothing" {
  var book = after_asking(2)
  expect book.matched(each(0, 3, -1, Int.min_value(), Int.max_value())) is none
}

test "a reply with no number is matched only when the question before is settled" {
  var book = after_asking(2)
  expect book.matched(none) is none
  expect book.matched(1) == 1
  expect book.matched(none) == 2
}

test "a reply that comes before any question isn't kept for the first one" {
  var book = after_asking(0)
  expect book.matched(none) is none
  _ = book.add_question(0, 0, 0)
  expect book.is_open(1)
}
