// An invented pupil. The memory is private to this module, which the tutor's side can't call.
import random
import ./course { Course, Day, TopicId }
import ./forgetting { Curve }
import ./markbook { Reply, SentReply }
import ./outbox { Outbox, Question }
import ./percentages { Percent }

pub type Speed = Int where it >= 1, "must be at least 1"

// What the pupils are like. All of these are percentages.
pub data Population {
  least_access: Percent,
  most_access: Percent,
  late: Percent,
  overlooked: Percent,
  forgetting: Speed,
} where least_access <= most_access

// The share of a lesson, feedback or a recap that a well-prepared pupil learns.
const least_aptitude = 0.55
const most_aptitude = 0.9

// The standard deviation of the log of the forgetting speed, between pupils and again between one
// pupil's topics.
const speed_spread = 0.35

// The chance that an evening just repeats the last, since a phone tends to be away for a stretch.
pub const streakiness = 0.3

const questions_per_evening = 6
const longest_delay = 5
const chance_of_no_number = 0.1

// A reply as it leaves the pupil. Only `reply` reaches the service, after `delay` days.
pub data Answer { reply: Reply, delay: Size, question: Question, is_guess: Bool }

pub type Pupil {
  pub readonly has_phone: List<Bool>,  // There's one for each evening of the term.
  pub readonly replies: ProofOnly<List<SentReply>> = proof_only([]),
  pub readonly today: Day = 0,
  course: read Course,
  population: Population,
  aptitude: F64,
  memory: List<Curve>,
  first_memory: ProofOnly<List<Curve>>,  // It holds this pupil's own half-lives, before practice.
  luck: random.Rng,
  lessons_had: Size = 0,
  texts_read: Size = 0,
  answered_tonight: List<Size> = [],
}
  // Replies are only sent on evenings with the phone.
  claim every sent in @replies { @has_phone.get(sent.sent_on) == true }

  // No text changes a pupil who hasn't got the phone. `start_day` is never shown the texts.
  claim every method except [start_day] {
    if (old @has_phone).get(old @today) != true { identical(self, old self) }
  }

  // Whatever is sent, it's still the same pupil, with the phone on the same evenings.
  claim every method { @is_same_as(old self) }

// Whether these were invented alike, whatever each has learned since.
pub spec fn Pupil.is_same_as(self, other: Pupil) -> Bool {
  @has_phone == other.has_phone
    and @population == other.population
    and identical(@course, other.course)
    and identical(@aptitude, other.aptitude)
    and identical(@first_memory, other.first_memory)
}

// The same seed and number always give the same pupil, however many others there are.
pub fn Pupil.invent(course: read Course, population: Population, seed: Int, number: Int) -> Pupil {
  claim identical(result.first_memory, result.memory)

  var luck = random.stream(seed, number)
  aptitude = uniform(edit luck, least_aptitude, most_aptitude)
  speed = share(population.forgetting) * speed_factor(edit luck)
  memory = course.topics.map(topic => Curve.untaught(topic, speed * speed_factor(edit luck)))
  access = uniform(edit luck, share(population.least_access), share(population.most_access))
  has_phone = phone_evenings(edit luck, access, course.days)
  Pupil { has_phone, course, population, aptitude, memory, first_memory: proof_only(memory), luck }
}

fn share(percent: Int) -> F64 { F64(percent) / 100.0 }

fn uniform(edit luck: random.Rng, low: F64, high: F64) -> F64 { low + (high - low) * luck.float() }

fn speed_factor(edit luck: random.Rng) -> F64 { (speed_spread * luck.normal()).exp() }

// src/access.stet works out the chances of this process, so the two have to change together.
fn phone_evenings(edit luck: random.Rng, access: F64, days: Int) -> List<Bool> {
  var evenings = List<Bool>(), has_phone = luck.chance(access)
  for _ in 0..days {
    evenings.push(has_phone)
    if not luck.chance(streakiness) { has_phone = luck.chance(access) }
  }

  evenings
}

// Moves on to this day, and attends every lesson up to it.
pub fn Pupil.start_day(edit self, day: Day) {
  require @today <= day < @course.days
  claim @today == day and @replies == old @replies

  @today = day
  @answered_tonight.clear()
  while @course.topics.get(@lessons_had) is some(topic) and topic.lesson_day <= day {
    learned = @learning_share(@lessons_had, topic.lesson_day)
    @memory[@lessons_had] = @memory[@lessons_had].after_lesson(learned)
    @lessons_had += 1
  }
}

fn Pupil.learning_share(self, topic: TopicId, day: Day) -> F64 {
  @aptitude * forgetting.readiness(@course.topics[topic], needed => @memory[needed].recall(day))
}

// Reads the waiting texts, oldest first, as far as the next one that gets an answer. Returns none
// when the pupil is done for tonight.
pub fn Pupil.next_answer(edit self, outbox: Outbox, choices: Int) -> Answer? {
  // Without the phone, nothing is read, learned or answered.
  claim if not (old @has_phone)[old @today] { result is none and identical(self, old self) }

  // `replies` records each answer, with the days that it leaves and arrives.
  claim @today == old @today
  claim if result is some(answer) {
    @replies
      == old @replies
        + [SentReply { reply: answer.reply, sent_on: @today, arrives_on: @today + answer.delay }]
  } else {
    @replies == old @replies
  }

  if not @has_phone[@today] { return none }

  while outbox.sent.get(@texts_read) is some(message) {
    asks_for_reply = message is :question(_) | :reminder(_)
    if asks_for_reply and @answered_tonight.size >= questions_per_evening { break }
    @texts_read += 1
    if @luck.chance(share(@population.overlooked)) { continue }

    match message {
      :feedback(question) => @study(question.topic)
      :recap(topic) => @study(topic)
      :question(question) | :reminder(question) => {
        if not @answered_tonight.has(question.number) { return @answer(question, choices) }
      }
    }
  }

  none
}

fn Pupil.study(edit self, topic: TopicId) {
  proved require @has_phone.get(@today) == true

  @memory[topic] = @memory[topic].after_feedback(@today, @learning_share(topic, @today))
}

// A guess does nothing for the memory, even if it's lucky.
fn Pupil.answer(edit self, question: Question, choices: Int) -> Answer {
  proved require @has_phone.get(@today) == true

  @answered_tonight.push(question.number)
  is_guess = not @luck.chance(@memory[question.topic].recall(@today))
  if not is_guess {
    @memory[question.topic] = @memory[question.topic].after_recall(@today)
  }

  choice = if is_guess { @luck.below(choices) } else { question.right_choice }
  number: Int? = if @luck.chance(chance_of_no_number) { none } else { question.number }
  delay = if @luck.chance(share(@population.late)) { @luck.between(1, longest_delay) } else { 0 }
  reply = Reply { number, choice }
  @replies =
    proof_only(@replies + [SentReply { reply, sent_on: @today, arrives_on: @today + delay }])
  Answer { reply, delay, question, is_guess }
}

// The share of the topics that the pupil can be expected to recall in the exam, with no guessing.
pub fn Pupil.exam_recall(self) -> F64 {
  @memory.sum(curve => curve.recall(@course.days)) / F64(@memory.size)
}
