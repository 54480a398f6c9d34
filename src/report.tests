import ./comparison { Traffic }
import ./sample { Sample }

test "each figure is in its own column" {
  traffic = Traffic {
    questions: 45,
    feedback: 32,
    reminders: 7,
    most_texts: 9,
    replies: 40,
    unmatched: 5,
  }

  group = Group {
    pupils: 10,
    phone_evenings: 123,
    most_evenings: 20,
    recall_without_texts: Sample.of(0.1),
    outcomes: [Outcome { kind: :fixed, recall: Sample.of(0.456), leads: [], traffic }],
  }

  expect section("Some", group).lines()[..4] == [
    "Some (12.3 phone evenings on average)",
    "Schedule  Recall  Questions  Feedback  Reminders  Most  Unmatched",
    "no texts   10.0%",
    "fixed      45.6%        4.5       3.2        0.7     9      12.5%",
  ]
}
