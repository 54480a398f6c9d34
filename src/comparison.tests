import ./phone_model
import ./percentages { Percent }
import ./report
import ./fixtures {
  course_of, short_term, usual_service, usual_setup, with_access, with_no_allowance,
}
import ./term { Event }

fn is_mean(sample: Sample, values: [F64]) -> Bool {
  (sample.mean - values.sum() / F64(values.size)).abs() < 1e-12
}

fn count_events(terms: [Term], test: fn(Event) -> Bool) -> Int {
  terms.sum(run => run.events.count(((_, event)) => test(event)))
}

// Works out a group's figures from the logs of these pupils, one at a time.
fn expect_group(group: Group, setup: Setup, service: Service, numbers: [Int]) {
  alone = numbers.map(number => term.run(setup, with_no_allowance(service), :fixed, number))
  expect group.members.pupils == numbers.size
  expect group.members.phone_evenings == count_events(alone, event => event is :has_phone)
  expect group.members.most_evenings == alone.map(run => run.phone_evenings()).max()
  expect is_mean(group.recall_without_texts, alone.map(run => run.exam_recall()))

  expect group.outcomes.map(outcome => outcome.kind) == Kind.all
  for outcome in group.outcomes {
    terms = numbers.map(number => term.run(setup, service, outcome.kind, number))
    expect is_mean(outcome.recall, terms.map(run => run.exam_recall()))
    for at, other in group.outcomes {
      expect is_mean(outcome.leads[at], [outcome.recall.mean - other.recall.mean])
    }

    expect outcome.traffic == Traffic {
      questions: count_events(terms, event => event is :sent(:question(_))),
      feedback: count_events(terms, event => event is :sent(:feedback(_))),
      reminders: count_events(terms, event => event is :sent(:reminder(_))),
      recaps: count_events(terms, event => event is :sent(:recap(_))),
      most_texts: terms.map(run => run.tutor.outbox.sent.size).max() else panic("there are pupils"),
      replies: count_events(terms, event => event is :arrived(_, _)),
      unmatched: count_events(terms, event => event is :arrived(_, none)),
    }
  }
}

test "both groups match a plain count over their pupils" {
  pupils = each(1, 2, 4, 5, 9, 150)
  service = usual_service(15, has_recaps: each(false, true))
  setup = Setup { ..short_term(), seed: each(1, -7) }
  numbers = List.filled_by(pupils, at => Int(at) + 1)
  evenings = numbers.map(number => term.run(setup, service, :fixed, number).phone_evenings())

  // Of all such pupils, 19% have the phone on at most 2 evenings, and 28% on at most 3.
  limit = max(3, evenings.sorted()[0])

  comparison = compare(Cohort(setup, pupils), service)
  expect_group(comparison.everyone, setup, service, numbers)
  expect_group(
    comparison.least_access,
    setup,
    service,
    numbers.filter(n => evenings[n - 1] <= limit),
  )
}

test "if everyone has the same access, everyone has the least" {
  access = each(0, 100)
  setup = with_access(short_term(), access, access)
  expect compare(Cohort(setup, 8), usual_service(15)).least_access.members.pupils == 8
}

type Few = Int where 1 <= it <= 40

// The number of evenings in the report's heading for the least-access pupils.
fn limit_shown(setup: Setup, service: Service, comparison: Comparison) -> Int {
  text = report.render(setup.course, service, comparison)
  rest = text.cut_text("with the phone on at most ").1 else panic("there's a heading")
  rest.cut(' ').0.to_int() else panic("it has a number")
}

test "every run has the same limit, unless nobody is within it, and its group is all who are" (
  days: Few,
  access: [Percent; 2],
  runs: [(Int, Few); 4],
) {
  [least_access, most_access] = access.sorted() else panic("there are two")
  usual = with_access(usual_setup(course_of("A,,9,\n", days)), least_access, most_access)
  service = usual_service(6)
  var limits = phone_model.allowed_limits(days, least_access, most_access)
  for (seed, pupils) in runs {
    setup = Setup { ..usual, seed }
    numbers = List.filled_by(pupils, at => Int(at) + 1)
    evenings = numbers.map(number => term.run(setup, service, :fixed, number).phone_evenings())
    comparison = compare(Cohort(setup, pupils), service)
    shown = limit_shown(setup, service, comparison)

    // One of the allowed limits has to explain all of the runs.
    limits.retain(limit => shown == max(limit, evenings.sorted()[0]))
    expect not limits.is_empty()
    expect_group(
      comparison.least_access,
      setup,
      service,
      numbers.filter(n => evenings[n - 1] <= shown),
    )
  }
}
