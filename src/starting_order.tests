// That the order says nothing about the pupil is tested in pupil.tests, which can see the memory.
import ./fixtures { course_of, usual_service, usual_setup, with_access }
import ./schedule { Kind }
import ./term { Setup }
import ./tutor { Service }

// The topics that a pupil with no phone is asked about, one a day.
fn order_asked(course: Course, kind: Kind, seed: Int, number: Int) -> List<TopicId> {
  no_phone = Setup { ..with_access(usual_setup(course), 0, 0), seed }
  daily = Service { ..usual_service(1000), move_on_after: 1 }
  term.run(no_phone, daily, kind, number).tutor.markbook.entries.map(entry => entry.question.topic)
}

// Each place should go, with equal chance, to any topic of the earliest day left whose
// prerequisites have theirs. Names play no part.
fn chance_of(order: [TopicId], course: Course) -> F64 {
  var chance = 1.0
  for place, topic in order {
    ready = order[place..].filter(id => {
      order[place..].all(other => course.topics[id].lesson_day <= course.topics[other].lesson_day)
        and course.topics[id].prerequisites.all(needed => order[..place].has(needed))
    })

    chance *= if ready.has(topic) { 1.0 / F64(ready.size) } else { 0.0 }
  }

  chance
}

type Position = Int where 0 <= it < 4
data Lesson { is_earlier: Bool, needs: [Position?; 2] }

test "each starting order is as common as it should be, whatever the topics are called" (
  lessons: [Lesson; 4],
  seed: Int,
) {
  var names = ["A", "B", "C", "D"], luck = random.new(seed), rows = ""
  luck.shuffle(edit names)
  for at, lesson in lessons {
    needs = lesson.needs
      .filter_map(needed => needed)
      .filter(needed => needed < at and (lessons[needed].is_earlier or not lesson.is_earlier))
      .map(needed => names[needed])
    rows.add(
      "{names[at]},{needs.join(";")},5,{if lesson.is_earlier { "2027-01-01" } else { "" }}\n"
    )
  }

  course = course_of(rows, days: 4)
  pupils = 1000
  var times_seen = Map<List<TopicId>, Int>(), chance_seen = 0.0
  for number in 1..=pupils {
    times_seen.increment(order_asked(course, :fixed, seed, number))
  }

  for order, times in times_seen {
    expect order.sorted() == [0, 1, 2, 3]
    chance = chance_of(order, course)
    standard_error = (F64(pupils) * chance * (1.0 - chance)).sqrt()
    expect (F64(times) - F64(pupils) * chance).abs() <= 6.0 * standard_error
    chance_seen += chance
  }

  expect (chance_seen - 1.0).abs() < 1e-9
}

test "a pupil has one starting order under every schedule" (seed: Int, number: Int) {
  // The topics are alike, so that the order is all that any schedule has to go by.
  course = course_of("A,,5,\nB,,5,\nC,,5,\nD,,5,\nE,,5,\n", days: 5)
  expect order_asked(course, each(Kind.all), seed, number) == draw(course, seed, number)
}

test "another seed draws other orders" {
  course = course_of("A,,5,\nB,,5,\nC,,5,\nD,,5,\nE,,5,\n")
  alike = List
    .filled_by(1200, at => at + 1)
    .count(number => { draw(course, 1, number) == draw(course, 2, number) })

  // There are 120 orders, so about 10 pupils should keep theirs by chance.
  expect alike < 25
}
