import ./fixtures { course_of, usual_service, usual_setup, with_access }

test "a pupil with no phone is only sent texts" {
  usual = usual_setup(course_of("Area,,0.01,\n", days: 15))
  expect render(with_access(usual, 0, 0), usual_service(100), :boxes, 5).lines() == [
    "Pupil 5 under the boxes schedule",
    "2027-01-04  service  sends question 1 (Area)",
    "2027-01-07  service  sends a reminder of question 1 (Area)",
    "2027-01-18  service  sends question 2 (Area)",
    "Sent 3 of 100 texts. Expected exam recall is 0.0%.",
  ]
}

const question = Question { number: 7, topic: 0, right_choice: 1, asked_on: 0 }

test "a lucky guess is told apart from a recall" {
  known = Answer { reply: Reply { number: 7, choice: 1 }, delay: 0, question, is_guess: false }
  lucky = Answer { ..known, is_guess: true }
  expect describe_answer(known) == "recalls question 7"
  expect describe_answer(lucky) == "guesses right on question 7"
  expect describe_answer(Answer { ..lucky, reply: Reply { number: 7, choice: 0 }, delay: 2 })
    == "guesses wrong on question 7, and the reply takes 2 days"
}

test "an arrival says what it was matched to" {
  expect describe_arrival(Reply { number: none, choice: 1 }, Mark { question, is_right: true })
    == "gets a reply with no number, and marks question 7 right"
  expect describe_arrival(Reply { number: 7, choice: 1 }, none)
    == "gets a reply to 7, and matches it to no open question"
}

test "a recap names its topic, and has no number" {
  expect describe(:sent(:recap(1)), course_of("Area,,5,\nRatio,Area,5,\n"))
    == ("service", "sends a recap of Ratio")
}
