// Runs every pupil under every schedule, and adds up the results.
import parallel
import ./access
import ./sample { Sample }
import ./schedule { Kind }
import ./term { Setup, Term }
import ./tutor { Service }

pub type PupilCount = Int where it >= 1, "must be at least 1"

// The work is always split the same way, so that the sums round alike on any number of cores.
const parts = 64

// Totals over a group's pupils, apart from `most_texts`, which is one pupil's.
pub data Traffic {
  questions: Int,
  feedback: Int,
  reminders: Int,
  recaps: Int,
  most_texts: Int,
  replies: Int,
  unmatched: Int,
}

// How one schedule did. `leads` has its exam recall less each schedule's, pupil by pupil.
pub data Outcome { kind: Kind, recall: Sample, leads: List<Sample>, traffic: Traffic }

// Who is in a group. That's the same under every service and schedule.
pub data Members {
  pupils: Int,
  phone_evenings: Int,  // This is their total.
  most_evenings: Int,   // This is the most that any one of them has.
}

// `outcomes`, like `leads`, is in the order of `Kind.all`.
pub data Group { members: Members, recall_without_texts: Sample, outcomes: List<Outcome> }

// The least-access pupils are those with the phone on at most `evenings_limit` evenings. That's the
// cohort's `quarter_limit`, unless it had to rise because none of these pupils is within it.
pub data Comparison { everyone: Group, least_access: Group, evenings_limit: Int }

// The first so many pupils that a setup invents. Any number of services can be tried on them.
pub type Cohort {
  setup: read Setup,
  pupils: PupilCount,
  quarter_limit: Int,  // It comes from the term and the range of access, and not from these pupils.
}

pub fn Cohort.new(setup: read Setup, pupils: PupilCount) -> Cohort {
  population = setup.population
  quarter_limit =
    access.quarter_limit(setup.course.days, population.least_access, population.most_access)
  Cohort { setup, pupils, quarter_limit }
}

// The pupils who each have the phone on just this many evenings. Only their totals are kept, so
// memory doesn't grow with the number of pupils.
type Pool { evenings: Int, group: Group }
  claim @group.members.most_evenings == @evenings

pub fn compare(cohort: Cohort, service: Service) -> Comparison {
  by_evenings = parallel.fold(
    cohort.pupils,
    parts,
    Map<Int, Pool>(),
    (edit pools, at) => {
      pupil = one_pupil(cohort.setup, service, at + 1)
      add_pool(edit pools, Pool { evenings: pupil.members.phone_evenings, group: pupil })
    },
    (edit pools, take later) => {
      for _, pool in later { add_pool(edit pools, pool) }
    },
  )

  grouped(by_evenings.values().sorted_by(pool => pool.evenings), cohort.quarter_limit)
}

// Makes the two groups from the pools, which start with the fewest evenings.
fn grouped(rising: [Pool], quarter_limit: Int) -> Comparison {
  proved require every pool in rising { rising[0].evenings <= pool.evenings }

  // The pupils only move the limit if none is within it, and then to the fewest that any has.
  claim if any pool in rising { pool.evenings <= quarter_limit } {
    result.evenings_limit == quarter_limit
  } else {
    result.evenings_limit == rising.map(pool => pool.evenings).min()
  }

  // Nobody over the limit is in the group, and nobody within it is left out.
  claim result.least_access.members.most_evenings <= result.evenings_limit
  claim result.least_access.members.pupils
    == rising
      .filter(pool => pool.evenings <= result.evenings_limit)
      .sum(pool => pool.group.members.pupils)

  evenings_limit = max(quarter_limit, rising[0].evenings)
  within = rising.filter(pool => pool.evenings <= evenings_limit)
  Comparison { everyone: merged(rising), least_access: merged(within), evenings_limit }
}

fn one_pupil(setup: Setup, service: Service, number: Int) -> Group {
  // Every schedule, and sending nothing, is tried on the same pupil with the same phone evenings.
  claim every term.run(_, _, _, _) returned tried { tried.is_of(setup, number) }

  // Each schedule is credited with the recall from its own term.
  claim result.outcomes.size == Kind.all.size
  claim every kind: Kind {
    result.outcomes[Int(kind)].kind == kind
      and identical(
        result.outcomes[Int(kind)].recall.mean,
        term.run(setup, service, kind, number).exam_recall(),
      )
  }

  claim identical(
    result.recall_without_texts.mean,
    term.run(setup, Service { ..service, allowance: 0 }, :fixed, number).exam_recall(),
  )

  left_alone = term.run(setup, Service { ..service, allowance: 0 }, :fixed, number)
  evenings = left_alone.phone_evenings()
  terms = Kind.all.map(kind => term.run(setup, service, kind, number))
  recalls = terms.map(run => run.exam_recall())
  Group {
    members: Members { pupils: 1, phone_evenings: evenings, most_evenings: evenings },
    recall_without_texts: Sample.of(left_alone.exam_recall()),
    outcomes: Kind.all.map(kind => Outcome {
      kind,
      recall: Sample.of(recalls[Int(kind)]),
      leads: recalls.map(other => Sample.of(recalls[Int(kind)] - other)),
      traffic: traffic_of(terms[Int(kind)]),
    }),
  }
}

fn traffic_of(run: Term) -> Traffic {
  // No text is left out of the count that a plan's cost comes from.
  claim result.questions + result.feedback + result.reminders + result.recaps
    == run.tutor.outbox.sent.size

  sent = run.tutor.outbox.sent
  book = run.tutor.markbook
  Traffic {
    questions: sent.count(message => message is :question(_)),
    feedback: sent.count(message => message is :feedback(_)),
    reminders: sent.count(message => message is :reminder(_)),
    recaps: sent.count(message => message is :recap(_)),
    most_texts: sent.size,
    replies: book.replies.size,
    unmatched: book.replies.size - book.entries.count(entry => entry.reply is not none),
  }
}

fn add_pool(edit pools: Map<Int, Pool>, pool: Pool) {
  if edit pools.get(pool.evenings) is some(peers) {
    peers.merge(pool)
  } else {
    pools[pool.evenings] = pool
  }
}

fn Pool.merge(edit self, other: Pool) {
  require other.evenings == @evenings

  @group.merge(other.group)
}

fn merged(pools: [Pool]) -> Group {
  claim any pool in pools { result.members.most_evenings == pool.evenings }
  claim result.members.pupils == pools.sum(pool => pool.group.members.pupils)

  var total = pools[0].group
  for pool in pools[1..] { total.merge(pool.group) }
  total
}

fn Group.merge(edit self, other: Group) {
  @members.merge(other.members)
  @recall_without_texts.merge(other.recall_without_texts)
  for at, outcome in other.outcomes { @outcomes[at].merge(outcome) }
}

fn Members.merge(edit self, other: Members) {
  @pupils += other.pupils
  @phone_evenings += other.phone_evenings
  @most_evenings = max(@most_evenings, other.most_evenings)
}

fn Outcome.merge(edit self, other: Outcome) {
  @recall.merge(other.recall)
  for at, lead in other.leads { @leads[at].merge(lead) }
  @traffic.merge(other.traffic)
}

fn Traffic.merge(edit self, other: Traffic) {
  @questions += other.questions
  @feedback += other.feedback
  @reminders += other.reminders
  @recaps += other.recaps
  @most_texts = max(@most_texts, other.most_texts)
  @replies += other.replies
  @unmatched += other.unmatched
}
