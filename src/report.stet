// Lays out a comparison for the staff to read.
import unicode
import ./comparison { Comparison, Group, Outcome }
import ./course { Course }
import ./percentages { points }
import ./schedule { Kind }
import ./term { Setup }

pub fn render(setup: Setup, comparison: Comparison) -> Text {
  Comparison { everyone, least_access, evenings_limit } = comparison
  [
    "{term_summary(setup.course)}, at most {setup.service.allowance.with_noun("text")} a pupil\n",
    section(everyone_title(everyone), everyone, setup.service.has_recaps),
    section(
      least_access_title(least_access, evenings_limit),
      least_access,
      setup.service.has_recaps,
    ),
    legend,
  ].join("\n")
}

const legend: Text = """
  Recall is the expected share of topics recalled in the exam, without guessing. Texts are the mean
  for a pupil, and Most is the largest total that any pupil was sent. Unmatched replies are repeats,
  or lack a number and are ambiguous. A ± is a 95% margin for the luck of the draw. It doesn't cover
  wrong assumptions: these pupils are invented.

  """

pub fn term_summary(course: Course) -> Text {
  "{course.topics.size.with_noun("topic")}, {course.days.with_noun("day")} from {course.start} "
    + "to the exam on {course.date(course.days)}"
}

pub fn everyone_title(group: Group) -> Text { "Everyone: {group.pupils.with_noun("pupil")}" }

pub fn least_access_title(group: Group, evenings_limit: Int) -> Text {
  "Least phone access: {group.pupils.with_noun("pupil")}, "
    + "with the phone on at most {evenings_limit.with_noun("evening")}"
}

pub fn group_heading(title: Str, group: Group) -> Text {
  "{title} ({mean(group.phone_evenings, group.pupils)} phone evenings on average)\n"
}

fn columns(has_recaps: Bool) -> List<Text> {
  var names: List<Text> = ["Schedule", "Recall", "Questions", "Feedback", "Reminders"]
  if has_recaps { names.push("Recaps") }
  names + ["Most", "Unmatched"]
}

fn section(title: Str, group: Group, has_recaps: Bool) -> Text {
  var rows: List<List<Text>> = [
    columns(has_recaps),
    ["no texts", percent(group.recall_without_texts.mean)],
  ]
  for outcome in group.outcomes { rows.push(row(outcome, group.pupils, has_recaps)) }

  group_heading(title, group) + format_figures(rows) + "{verdict(group.outcomes)}\n"
}

// The first row names the columns. Every column but the first is aligned to the right.
pub fn format_figures(rows: [List<Text>]) -> Text {
  alignments =
    List<unicode.Align>.filled_by(rows[0].size, at => if at == 0 { :left } else { :right })
  unicode.format_table(rows, alignments)
}

// A smaller lead than this prints as 0.0 points.
const least_lead = 0.0005

// Names a best schedule only if its lead over every other is more than the margin of error.
fn verdict(outcomes: [Outcome]) -> Text {
  top = outcomes.max_by(outcome => outcome.recall.mean) else panic("there are schedules")
  var leads = List<Text>(), is_clear = true
  for other in Kind.all {
    if other == top.kind { continue }
    lead = top.leads[Int(other)]
    margin = lead.margin() else return "Too few pupils to tell the schedules apart."
    if lead.mean <= margin or lead.mean < least_lead { is_clear = false }
    leads.push("{other.name} by {points(lead.mean)} ± {points(margin)}")
  }

  opening = if is_clear { "Best" } else { "Too close to call" }
  "{opening}: {top.kind.name} leads {leads.join(" and ")} points."
}

fn row(outcome: Outcome, pupils: Int, has_recaps: Bool) -> List<Text> {
  traffic = outcome.traffic
  var cells: List<Text> = [
    outcome.kind.name,
    percent(outcome.recall.mean),
    mean(traffic.questions, pupils),
    mean(traffic.feedback, pupils),
    mean(traffic.reminders, pupils),
  ]

  if has_recaps { cells.push(mean(traffic.recaps, pupils)) }
  cells + [
    traffic.most_texts.with_commas(),
    if traffic.replies == 0 { "-" } else { percent(F64(traffic.unmatched) / F64(traffic.replies)) },
  ]
}

fn mean(total: Int, pupils: Int) -> Text { (F64(total) / F64(pupils)).to_fixed(1) }

pub fn percent(share: F64) -> Text { "{points(share)}%" }
