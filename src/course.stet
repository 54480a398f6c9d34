// What the staff supply: the topics, when each is taught, and the date of the exam.
import csv
import graph
import time
import unicode

// Days are counted from the first day of term, so a lesson from an earlier term has a negative one.
pub type Day = Int

// The days that it takes to forget half of a topic. The range keeps the arithmetic finite.
type HalfLife = F64 where 0.01 <= it <= 100_000.0, "must be 0.01 to 100000 days"

// A topic's position in `Course.topics`.
pub type TopicId = Size

pub data Topic { name: Text, prerequisites: List<TopicId>, half_life: F64, lesson_day: Day }

// The topics are in the order that they're taught, so each comes after its prerequisites. The exam
// is on the morning of day `days`, before any text.
pub type Course {
  pub readonly topics: List<Topic>,
  pub readonly start: time.Date,
  pub readonly days: Int,
} where days >= 1 and topics.size >= 1

pub type Mistake =
  | no_topics
  | blank_name
  | repeated(topic: Text)
  | unknown_prerequisite(topic: Text, prerequisite: Text)
  | circular(topics: List<Text>)
  | prerequisite_too_late(topic: Text, prerequisite: Text)
  | lesson_too_late(topic: Text)

pub fn Mistake.message(self) -> Text {
  match self {
    :no_topics => "there are no topics"
    :blank_name => "a topic has no name"
    :repeated(topic) => "\"{topic}\" is listed twice"
    :unknown_prerequisite(topic, needed) => "\"{topic}\" needs \"{needed}\", which isn't a topic"
    :circular(topics) => "the prerequisites go in a circle: {topics.join(" needs ")}"
    :prerequisite_too_late(topic, needed) => "\"{topic}\" needs \"{needed}\", which is taught later"
    :lesson_too_late(topic) => "\"{topic}\" isn't taught before the exam"
  }
}

data Row { topic: Text, prerequisites: Text, half_life_days: HalfLife, taught_on: time.Date? }

Row is csv.Csv

// Reads a sheet of topics, as README.md describes it.
pub fn read(sheet: Str, start: time.Date, exam: time.Date) -> Course {
  require start < exam

  // Names settle the numbering within a day, so that sorting the sheet can't change the report.
  rows = csv.decode<Row>(sheet, ',', csv.RecordOptions { trim_cells: true })
    .sorted_by(row => (row.taught_on else start, unicode.name_key(row.topic)))
  if rows.is_empty() { fail Mistake.no_topics }

  row_of = index_by_name(rows)
  listed = rows.map(row => Topic {
    name: row.topic,
    prerequisites: find_prerequisites(row, row_of),
    half_life: row.half_life_days,
    lesson_day: time.days_between(start, row.taught_on else start),
  })

  days = time.days_between(start, exam)
  topics = in_teaching_order(listed)
  check_lesson_days(topics, days)
  Course { topics, start, days }
}

fn index_by_name(rows: [Row]) -> Map<Text, Size> {
  var row_of = Map<Text, Size>()
  for at, row in rows {
    key = unicode.name_key(row.topic)
    if key.is_empty() { fail Mistake.blank_name }
    if row_of.has(key) { fail Mistake.repeated(row.topic) }
    row_of[key] = at
  }

  row_of
}

fn find_prerequisites(row: Row, row_of: Map<Text, Size>) -> List<TopicId> {
  var found = List<TopicId>()
  for name in row.prerequisites.split(';') {
    key = unicode.name_key(name)
    if key.is_empty() { continue }
    at = row_of.get(key) else fail Mistake.unknown_prerequisite(row.topic, name.trim())
    found.push_unique(at)
  }

  found.sorted()
}

// Sorts by lesson day, with prerequisites first within a day, and renumbers the prerequisites.
fn in_teaching_order(listed: [Topic]) -> List<Topic> {
  var needs = List<(Int, Int)>()
  for at, topic in listed {
    for needed in topic.prerequisites { needs.push((at, needed)) }
  }

  order = match graph.dependency_order(List.filled_by(listed.size, at => Int(at)), needs) {
    :sorted(rows) => rows.sorted_by(at => listed[at].lesson_day)
    :cycle(rows) => fail Mistake.circular((rows + [rows[0]]).map(at => listed[at].name))
  }

  var id_of = List<TopicId>.filled(listed.size, 0)
  for id, at in order { id_of[at] = id }

  order.map(at => Topic {
    ..listed[at],
    prerequisites: listed[at].prerequisites.map(needed => id_of[needed]),
  })
}

fn check_lesson_days(topics: [Topic], exam_day: Day) {
  for topic in topics {
    if topic.lesson_day >= exam_day { fail Mistake.lesson_too_late(topic.name) }
    for needed in topic.prerequisites {
      if topics[needed].lesson_day > topic.lesson_day {
        fail Mistake.prerequisite_too_late(topic.name, topics[needed].name)
      }
    }
  }
}

pub fn Course.date(self, day: Day) -> time.Date {
  @start.plus_days(day) else panic("a course's days lie between dates that the staff gave")
}

// Whether this topic's lesson falls in the term.
pub fn Course.is_in_term(self, topic: TopicId) -> Bool { 0 <= @topics[topic].lesson_day < @days }
