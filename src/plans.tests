import ./fixtures { row_of, short_term, usual_service }
import ./report
import ./term { Setup }

type Small = Int where 1 <= it <= 4

test "each combination is listed once and in order, however the lists are written" (
  allowances: [Small; 3],
  reminder_waits: [Small?; 3],
  move_on_waits: [Small; 3],
) {
  var expected = List<Service>()
  for allowance in 1..=4 {
    for move_on_after in 1..=4 {
      if not allowances.has(allowance) or not move_on_waits.has(move_on_after) { continue }
      no_reminders = Service { allowance, choices: 5, remind_after: none, move_on_after }
      for days in 1..move_on_after {
        if reminder_waits.has(days) {
          expected.push(Service { ..no_reminders, remind_after: days })
        }
      }

      if reminder_waits.any(wait => (wait else 99) >= move_on_after) { expected.push(no_reminders) }
    }
  }

  expect services(
    allowances.map(allowance => Allowance(allowance)),
    reminder_waits.map(wait => wait.map(days => Wait(days))),
    move_on_waits.map(days => Wait(days)),
    5,
  ) == expected
}

test "each plan's recall is the report's, whichever other plans are listed" {
  setup = short_term()
  listed = services([6, 15], [1, none], [2, 7], 4, has_recaps: each(false, true))[each(0, 3, 7)..]
  rows = tabulate(Cohort(setup, 5), listed, 1).rows
  expect rows.size == 1 + 3 * listed.size
  for row in rows {
    (name, service) = match row.plan {
      :no_texts => ("no texts", usual_service(15))
      :texts(kind, service) => (kind.name, service)
    }

    reported = report.render(setup.course, service, comparison.compare(Cohort(setup, 5), service))
      .lines()
      .filter_map(line => line.strip_prefix(name))
      .map(rest => "{rest.trim().cut(' ').0}")
    expect reported == ["{row.figures.everyone.mean}%", "{row.figures.least_access.mean}%"]
  }
}

test "every plan has the groups that head the table, and keeps to its own allowance" (seed: Int) {
  setup = Setup { ..short_term(), seed }
  listed = services([2, 3, 15], [1], [1, 7], 4, has_recaps: each(false, true))
  shown = tabulate(Cohort(setup, 6), listed, 1)
  first = comparison.compare(Cohort(setup, 6), listed[0])
  for service in listed {
    tried = comparison.compare(Cohort(setup, 6), service)
    expect tried.evenings_limit == shown.evenings_limit
    for (own, members, without_texts) in [
      (tried.everyone, shown.everyone, first.everyone.recall_without_texts),
      (tried.least_access, shown.least_access, first.least_access.recall_without_texts),
    ] {
      expect own.members == members and own.recall_without_texts == without_texts
      expect own.outcomes.all(outcome => outcome.traffic.most_texts <= service.allowance)
    }
  }
}

test "a cost is the least whole number of cents that pays for every text sent" (price: Price) {
  setup = short_term()
  service = usual_service(15, has_recaps: each(false, true))
  for row in tabulate(Cohort(setup, 7), [service], price).rows {
    texts = match row.plan {
      :no_texts => 0
      :texts(kind, _) => List
        .filled_by(7, at => term.run(setup, service, kind, at + 1))
        .sum(run => run.tutor.outbox.sent.size)
    }

    expect (row.figures.cost - 0.01) * 7 < price * texts <= row.figures.cost * 7
  }
}

test "recaps leave the row for no texts as it is" {
  setup = short_term()
  [without, with_recaps] = [false, true].map(has_recaps => {
    tabulate(Cohort(setup, 40), [usual_service(15, has_recaps)], 1).rows
  }) else panic("there are two tables")

  expect without[0].plan is :no_texts and with_recaps[0] == without[0]
}

test "among equal costs, no texts is first, and then each service's schedules in turn" {
  // One text is too few for a question and its feedback, so all of these are free.
  listed = services([1, 0], [none, 1], [3, 2], 4)
  var expected: List<Plan> = [:no_texts]
  for service in listed {
    for kind in [Kind.fixed, Kind.boxes, Kind.adaptive] { expected.push(:texts(kind, service)) }
  }

  setup = short_term()
  expect tabulate(Cohort(setup, 2), listed, 1).rows.map(row => row.plan) == expected
}

test "a plan is beaten by the least gain in any figure, unless there's a loss in another" {
  gains = [each(-1, 0, 1), each(-1, 0, 1), each(-1, 0, 1)]
  other = row_of(
    10 - Shillings.units(gains[0]),
    70 + Points.units(gains[1]),
    60 + Points.units(gains[2]),
    each(0, 9),
  )

  own = row_of(10, 70, 60, 2)
  expect unbeaten([own, other])[0] == (gains.has(-1) or not gains.has(1))
}
