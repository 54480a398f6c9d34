// Tries whole plans on the same pupils, and works out what each costs and how much is recalled.
import ./comparison { Cohort, Comparison, Group, Members }
import ./outbox { Allowance }
import ./percentages { Points, points }
import ./sample { Sample }
import ./schedule { Kind }
import ./tutor { Choices, Service, Wait }

pub type Shillings = Decimal(2)
pub type Price = Shillings where 0.01 <= it <= 1_000_000

pub type Plan = no_texts | texts(kind: Kind, service: Service)

// A group that's too small has no margin.
pub data Recall { mean: Points, margin: Points? }

pub data Figures { cost: Shillings, everyone: Recall, least_access: Recall }
pub data Row { plan: Plan, figures: Figures }

// Every plan has the same two groups. The least-access one is within `evenings_limit`.
pub data Table { everyone: Members, least_access: Members, evenings_limit: Int, rows: List<Row> }

// Every combination once, in the order that settles a tie in cost.
pub fn services(
  allowances: [Allowance],
  reminder_waits: [Wait?],
  move_on_waits: [Wait],
  choices: Choices,
  has_recaps: Bool = false,
) -> List<Service> {
  var found = Set<Service>()
  for allowance in allowances {
    for move_on_after in move_on_waits {
      for wait in reminder_waits {
        remind_after = if wait is some(days) and days < move_on_after { wait } else { none }
        found.add(Service { allowance, choices, remind_after, move_on_after, has_recaps })
      }
    }
  }

  // Any reminder wait that's left is less than the move-on wait, so this puts `never` last.
  found.keys().sorted_by(service => {
    (service.allowance, service.move_on_after, service.remind_after else service.move_on_after)
  })
}

// Tries the cohort's pupils with no texts, and with each schedule under each of these services.
pub fn tabulate(cohort: Cohort, services: [Service], price: Price) -> Table {
  require not services.is_empty()

  // No plan is left out, and there's no row to spare.
  claim result.rows.size == 1 + services.size * Kind.all.size
  claim any row in result.rows { row.plan is :no_texts and row.figures.cost == 0 }
  claim every service in services {
    every kind: Kind {
      any row in result.rows { row.plan == :texts(kind, service) }
    }
  }

  // A plan's figures come from the comparison that the report prints for its service. That has the
  // cohort's pupils, and doesn't depend on the other services.
  claim every row in result.rows {
    if row.plan is :texts(kind, service) {
      if comparison.compare(cohort, service) returns tried {
        if figures_of(tried, kind, price) returns figures { row.figures == figures }
      }
    }
  }

  // Each service gets a whole comparison of its own, just as it does in the report. Adding the
  // pupils up in any other way could round differently.
  first = comparison.compare(cohort, services[0])
  var rows = [row_without_texts(first)] + rows_of(first, services[0], price)
  for service in services[1..] {
    rows.append(rows_of(comparison.compare(cohort, service), service, price))
  }

  Table {
    everyone: first.everyone.members,
    least_access: first.least_access.members,
    evenings_limit: first.evenings_limit,
    rows: rows.sorted_by(row => row.figures.cost),
  }
}

fn row_without_texts(tried: Comparison) -> Row {
  Row {
    plan: :no_texts,
    figures: Figures {
      cost: 0,
      everyone: as_printed(tried.everyone.recall_without_texts),
      least_access: as_printed(tried.least_access.recall_without_texts),
    },
  }
}

fn rows_of(tried: Comparison, service: Service, price: Price) -> List<Row> {
  Kind.all.map(kind => Row { plan: :texts(kind, service), figures: figures_of(tried, kind, price) })
}

fn figures_of(tried: Comparison, kind: Kind, price: Price) -> Figures {
  Figures {
    cost: mean_cost(tried.everyone, kind, price),
    everyone: as_printed(tried.everyone.outcomes[Int(kind)].recall),
    least_access: as_printed(tried.least_access.outcomes[Int(kind)].recall),
  }
}

fn mean_cost(group: Group, kind: Kind, price: Shillings) -> Shillings {
  // Rounding never hides part of the bill, and adds less than a cent for each pupil.
  spec sent = group.outcomes[Int(kind)].traffic
  spec bill = price.units * (sent.questions + sent.feedback + sent.reminders + sent.recaps)
  spec pupils = group.members.pupils
  claim if pupils >= 1 { bill <= result.units * pupils < bill + pupils }

  traffic = group.outcomes[Int(kind)].traffic
  texts = traffic.questions + traffic.feedback + traffic.reminders + traffic.recaps
  price.mul_div(texts, group.members.pupils, :ceiling) else panic("a pupil's texts fit in memory")
}

fn as_printed(recall: Sample) -> Recall {
  Recall { mean: points(recall.mean), margin: recall.margin().map(margin => points(margin)) }
}

// Says of each row whether it's unbeaten.
pub fn unbeaten(rows: [Row]) -> List<Bool> {
  claim result.size == rows.size
  claim every at, row in rows {
    result[at] == every other in rows { not is_beaten_by(row.figures, other.figures) }
  }

  // Long lists give many plans the same figures, and each of those is only looked at once.
  rivals = Set.of(rows.map(row => row.figures)).keys()
  rows.map(row => not rivals.any(rival => beats(rival, row.figures)))
}

// This spells out the rule for the claim, and shares nothing with `beats`.
spec fn is_beaten_by(own: Figures, other: Figures) -> Bool {
  gains = [
    own.cost.units - other.cost.units,
    other.everyone.mean.units - own.everyone.mean.units,
    other.least_access.mean.units - own.least_access.mean.units,
  ]

  (any gain in gains { gain > 0 }) and (every gain in gains { gain >= 0 })
}

// Margins don't count here.
fn beats(one: Figures, other: Figures) -> Bool {
  is_no_worse(one, other) and not is_no_worse(other, one)
}

fn is_no_worse(one: Figures, other: Figures) -> Bool {
  one.cost <= other.cost
    and one.everyone.mean >= other.everyone.mean
    and one.least_access.mean >= other.least_access.mean
}
