// Lays out a comparison for the staff to read.
import ./comparison { Comparison, Group, Outcome }
import ./course { Course }
import ./layout { mean, percent }
import ./percentages { points }
import ./schedule { Kind }
import ./tutor { Service }

pub fn render(course: Course, service: Service, comparison: Comparison) -> Text {
  Comparison { everyone, least_access, evenings_limit } = comparison
  has_recaps = service.has_recaps
  [
    "{layout.term_summary(course)}, at most {service.allowance.with_noun("text")} a pupil\n",
    layout.everyone_heading(everyone.members) + section(everyone, has_recaps),
    layout.least_access_heading(least_access.members, evenings_limit)
      + section(least_access, has_recaps),
    legend,
  ].join("\n")
}

const legend: Text = """
  Recall is the expected share of topics recalled in the exam, without guessing. Texts are the mean
  for a pupil, and Most is the largest total that any pupil was sent. Unmatched replies are repeats,
  or lack a number and are ambiguous. A ± is a 95% margin for the luck of the draw. It doesn't cover
  wrong assumptions: these pupils are invented.

  """

table Column | title: Str {
  schedule   | "Schedule"
  recall     | "Recall"
  questions  | "Questions"
  feedback   | "Feedback"
  reminders  | "Reminders"
  recaps     | "Recaps"
  most       | "Most"
  unmatched  | "Unmatched"
}

// What goes under a group's heading: a row for each schedule, and then the verdict.
fn section(group: Group, has_recaps: Bool) -> Text {
  columns = Column.all.filter(column => has_recaps or column is not :recaps)
  var rows: List<List<Text>> = [
    columns.map(column => "{column.title}"),
    ["no texts", percent(group.recall_without_texts.mean)],
  ]
  for outcome in group.outcomes {
    rows.push(columns.map(column => cell(column, outcome, group.members.pupils)))
  }

  layout.format_figures(rows) + "{verdict(group.outcomes)}\n"
}

fn cell(column: Column, outcome: Outcome, pupils: Int) -> Text {
  traffic = outcome.traffic
  match column {
    :schedule => outcome.kind.name
    :recall => percent(outcome.recall.mean)
    :questions => mean(traffic.questions, pupils)
    :feedback => mean(traffic.feedback, pupils)
    :reminders => mean(traffic.reminders, pupils)
    :recaps => mean(traffic.recaps, pupils)
    :most => traffic.most_texts.with_commas()
    :unmatched if traffic.replies == 0 => "-"
    :unmatched => percent(F64(traffic.unmatched) / F64(traffic.replies))
  }
}

// A smaller lead than this prints as 0.0 points.
const least_lead = 0.0005

// Names a best schedule only if its lead over every other is more than the margin of error.
fn verdict(outcomes: [Outcome]) -> Text {
  top = outcomes.max_by(outcome => outcome.recall.mean) else panic("there are schedules")
  var leads = List<Text>(), is_clear = true
  for other in Kind.all {
    if other == top.kind { continue }
    lead = top.leads[Int(other)]
    margin = lead.margin() else return "Too few pupils to tell the schedules apart."
    if lead.mean <= margin or lead.mean < least_lead { is_clear = false }
    leads.push("{other.name} by {points(lead.mean)} ± {points(margin)}")
  }

  opening = if is_clear { "Best" } else { "Too close to call" }
  "{opening}: {top.kind.name} leads {leads.join(" and ")} points."
}
