// The order in which one pupil's topics get their first turn. It's drawn for each pupil, so that
// the report's margins cover it, and the topics' names can't decide a verdict.
import random
import ./course { Course, TopicId }

// Earlier lessons come first. Within a day, each place goes with equal chance to any topic whose
// prerequisites have theirs.
pub fn draw(course: Course, seed: Int, pupil_number: Int) -> List<TopicId> {
  // Pupils are invented from the streams with their own numbers, and this is none of those. Sharing
  // a pupil's stream would let the order tell a schedule about the pupil's memory.
  var luck = random.stream(seed, -1 - pupil_number)

  // Only prerequisites from the same day matter, since earlier ones already have their places.
  topics = course.topics
  var unplaced_needs = List.filled(topics.size, 0)
  var needed_by = List.filled(topics.size, List<TopicId>())
  for id, topic in topics {
    for needed in topic.prerequisites {
      if topics[needed].lesson_day != topic.lesson_day { continue }
      unplaced_needs[id] += 1
      needed_by[needed].push(id)
    }
  }

  var order = List<TopicId>(), ready = List<TopicId>()
  for lessons in topics.chunks_by(topic => topic.lesson_day) {
    for id in order.size..order.size + lessons.size {
      if unplaced_needs[id] == 0 { ready.push(id) }
    }

    while not ready.is_empty() {
      placed = ready.swap_remove(luck.below(ready.size))
      order.push(placed)
      for id in needed_by[placed] {
        unplaced_needs[id] -= 1
        if unplaced_needs[id] == 0 { ready.push(id) }
      }
    }
  }

  order
}
