import ./fixtures { course_of }

// The days on which one topic is asked, if each question is answered at once with these marks.
fn days_asked(marks: [Bool]) -> List<Day> {
  var boxes = Boxes(course_of("A,,5,\n")), days = List<Day>(), day = 0
  for is_right in marks {
    while boxes.choose([0], day) is none { day += 1 }
    days.push(day)
    boxes.observe(0, is_right, day)
  }

  days
}

test "right answers lengthen the rest, up to the last box" {
  expect days_asked([true; 6]) == [0, 3, 10, 24, 52, 80]
}

test "a wrong answer sends a topic back to the first box" {
  expect days_asked([true, true, false, true, true]) == [0, 3, 10, 11, 14]
}

test "the topic that has been due the longest goes first, and a tie goes to the first candidate" {
  var boxes = Boxes(course_of("A,,5,\nB,,5,\nC,,5,\n"))
  expect boxes.choose([2, 1, 0], 0) == 2
  boxes.observe(0, true, 0)
  boxes.observe(1, false, 0)
  expect boxes.choose([0, 1], 9) == 1
  expect boxes.choose([], 9) is none
}

test "a topic that hasn't been answered has been due since its lesson" {
  boxes = Boxes(course_of("A,,5,2026-12-01\nB,,5,\nC,,5,2027-01-09\n"))
  expect boxes.choose([2, 1, 0], 5) == 0 and boxes.choose([2, 1], 5) == 1
}
