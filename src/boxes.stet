// The box-based (Leitner) schedule. A right answer moves a topic up a box, where it rests longer,
// and a wrong one sends it back to the first.
import ./course { Course, Day, TopicId }

const days_of_rest = [1, 3, 7, 14, 28]

type BoxIndex = Int where 0 <= it < days_of_rest.size
type Card { box: BoxIndex, due: Day }

pub type Boxes { cards: List<Card> }

pub fn Boxes.new(course: Course) -> Boxes {
  Boxes { cards: course.topics.map(topic => Card { box: 0, due: topic.lesson_day }) }
}

pub fn Boxes.observe(edit self, topic: TopicId, is_right: Bool, day: Day) {
  box = if is_right { min(@cards[topic].box + 1, days_of_rest.size - 1) } else { 0 }
  @cards[topic] = Card { box, due: day + days_of_rest[box] }
}

// Takes the topic that has been due the longest. If none is due, the text is saved for later.
pub fn Boxes.choose(self, candidates: [TopicId], day: Day) -> TopicId? {
  topic = try candidates.min_by(topic => @cards[topic].due)
  if @cards[topic].due <= day { topic } else { none }
}
