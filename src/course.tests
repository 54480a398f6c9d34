import random
import ./fixtures { course_of }

test "topics are put in teaching order, whatever order the sheet has" {
  sheet = course_of("C,b; A ;a,5,2027-01-10\nB,A,7.5,\nA,,10,\nOld,,20,2026-12-31\n")
  expect sheet.topics == [
    Topic { name: "Old", prerequisites: [], half_life: 20.0, lesson_day: -4 },
    Topic { name: "A", prerequisites: [], half_life: 10.0, lesson_day: 0 },
    Topic { name: "B", prerequisites: [1], half_life: 7.5, lesson_day: 0 },
    Topic { name: "C", prerequisites: [1, 2], half_life: 5.0, lesson_day: 6 },
  ]
  expect "{sheet.date(sheet.days)}" == "2027-02-03"
}

test "one day's topics are numbered by name, except that a prerequisite is brought forward" {
  sheet = course_of("E,,5,\nD,,5,\nC,D,5,\nb,,5,\nA,E,5,2027-01-05\n")
  expect sheet.topics.map(topic => topic.name) == ["b", "D", "C", "E", "A"]
}

test "a sheet that makes no sense is refused" {
  expect course_of("") fails Mistake.no_topics
  expect course_of(" ,,5,\n") fails Mistake.blank_name
  expect course_of("Area,,5,\nAREA,,6,\n") fails Mistake.repeated("AREA")
  expect course_of("A,Z,5,\n") fails Mistake.unknown_prerequisite("A", "Z")
  expect course_of("A,A,5,\n") fails Mistake.circular(["A", "A"])
  expect course_of("A,B,5,\nB,A,5,\n") fails Mistake.circular(["A", "B", "A"])
  expect course_of("A,B,5,\nB,,5,2027-01-05\n") fails Mistake.prerequisite_too_late("A", "B")
}

test "a topic may have a semicolon in its name, but then can't be a prerequisite" {
  expect course_of("A;B,,5,\n").topics[0].name == "A;B"
  expect course_of("A;B,,5,\nC,A;B,5,\n") fails Mistake.unknown_prerequisite("C", "A")
}

test "the last day for a lesson is the day before the exam" {
  expect course_of("A,,5,2027-02-02\n").topics[0].lesson_day == 29
  expect course_of("A,,5,2027-02-03\n") fails Mistake.lesson_too_late("A")
}

test "a half-life has to be a number of days" {
  half_life = each("0", "0.009", "100001", "-1", "NaN", "inf", "1e300", "soon", "")
  expect course_of("A,,{half_life},\n") fails csv.RecordError { column: "half_life_days", .. }
}

type FewTopics = Int where 0 <= it < 5

test "each topic keeps its prerequisites, and comes after them" (needs: [(FewTopics, FewTopics)]) {
  var rows = ""
  for topic in 0..5 {
    needed = needs.filter(need => need.0 == topic).map(need => "{need.1}")
    rows.add("{topic},{needed.join(";")},5,\n")
  }

  sheet = course_of(rows) catch Mistake(mistake) {
    expect mistake is :circular(names)
      and every at in 1..names.size { needs.any(((a, b)) => ["{a}", "{b}"] == names[at - 1..=at]) }
    return
  }

  var found = Set<Text>()
  for id, topic in sheet.topics {
    for needed in topic.prerequisites {
      expect needed < id
      found.add("{topic.name} {sheet.topics[needed].name}")
    }
  }

  expect found == Set.of(needs.map(((a, b)) => "{a} {b}"))
}

type Needs = List<FewTopics> where it.size <= 3
data Drawn { half_life: FewTopics, day: FewTopics, needs: Needs }

// Writes the rows, and the names in each cell of prerequisites, in an order that `luck` chooses.
fn jumbled_sheet(topics: [Drawn], edit luck: random.Rng) -> Text {
  var rows = List<Text>()
  for at, topic in topics {
    var needs = topic.needs
      .filter(needed => needed < at and topics[needed].day <= topic.day)
      .map(needed => "T{needed}")
    luck.shuffle(edit needs)
    rows.push("T{at},{needs.join(";")},{topic.half_life + 1},2027-01-0{topic.day + 3}\n")
  }

  luck.shuffle(edit rows)
  rows.join("")
}

// The simulation knows the sheet only as a Course, so the same course means the same report.
test "the same topics make the same course, in whatever order they're written" (
  topics: [Drawn; 6],
  seed: Int,
) {
  var luck = random.new(seed)
  one = jumbled_sheet(topics, edit luck)
  other = jumbled_sheet(topics, edit luck)
  expect course_of(one) == course_of(other)
}

test "a damaged sheet is read or refused, and never panics" (position: u8, byte: u8?) {
  var rows = copy "A,,5,2026-12-01\n\"B, b\",A,7.5,\nC,\"A;B, b\",5,2027-01-10\n".bytes
  at = Int(position) % rows.size
  if byte is some(damage) { rows[at] = damage } else { rows.truncate(at) }
  sheet = course_of(rows.utf8_lossy()) catch _ { return }
  for id, topic in sheet.topics {
    expect topic.lesson_day < sheet.days and topic.prerequisites.all(needed => needed < id)
  }
}
