// Lays out a comparison for the staff to read.
import unicode
import ./comparison { Comparison, Group, Outcome }
import ./schedule { Kind }
import ./term { Setup }

pub fn render(setup: Setup, comparison: Comparison) -> Text {
  Comparison { everyone, least_access } = comparison
  least_title = "Least phone access: {least_access.pupils.with_noun("pupil")}, "
    + "with the phone on at most {least_access.most_evenings.with_noun("evening")}"

  [
    heading(setup),
    section("Everyone: {everyone.pupils.with_noun("pupil")}", everyone),
    section(least_title, least_access),
    legend,
  ].join("\n")
}

const legend: Text = """
  Recall is the expected share of topics recalled in the exam, without guessing. Texts are the mean
  for a pupil, and Most is the largest total that any pupil was sent. Unmatched replies are repeats,
  or lack a number and are ambiguous. A ± is a 95% margin for the luck of the draw. It doesn't cover
  wrong assumptions: these pupils are invented.

  """

fn heading(setup: Setup) -> Text {
  course = setup.course
  "{course.topics.size.with_noun("topic")}, {course.days.with_noun("day")} from {course.start} "
    + "to the exam on {course.date(course.days)}, "
    + "at most {setup.service.allowance.with_noun("text")} a pupil\n"
}

const columns: List<Text> = [
  "Schedule", "Recall", "Questions", "Feedback", "Reminders", "Most", "Unmatched",
]

fn section(title: Str, group: Group) -> Text {
  var rows: List<List<Text>> = [columns, ["no texts", percent(group.recall_without_texts.mean)]]
  for outcome in group.outcomes { rows.push(row(outcome, group.pupils)) }

  alignments =
    List<unicode.Align>.filled_by(columns.size, at => if at == 0 { :left } else { :right })
  "{title} ({mean(group.phone_evenings, group.pupils)} phone evenings on average)\n"
    + unicode.format_table(rows, alignments)
    + "{verdict(group.outcomes)}\n"
}

// A smaller lead than this prints as 0.0 points.
const least_lead = 0.0005

// Names a best schedule only if its lead over every other is more than the margin of error.
fn verdict(outcomes: [Outcome]) -> Text {
  top = outcomes.max_by(outcome => outcome.recall.mean) else panic("there are schedules")
  var leads = List<Text>(), is_clear = true
  for other in Kind.all {
    if other == top.kind { continue }
    lead = top.leads[Int(other)]
    margin = lead.margin() else return "Too few pupils to tell the schedules apart."
    if lead.mean <= margin or lead.mean < least_lead { is_clear = false }
    leads.push("{other.name} by {points(lead.mean)} ± {points(margin)}")
  }

  opening = if is_clear { "Best" } else { "Too close to call" }
  "{opening}: {top.kind.name} leads {leads.join(" and ")} points."
}

fn row(outcome: Outcome, pupils: Int) -> List<Text> {
  traffic = outcome.traffic
  [
    outcome.kind.name,
    percent(outcome.recall.mean),
    mean(traffic.questions, pupils),
    mean(traffic.feedback, pupils),
    mean(traffic.reminders, pupils),
    traffic.most_texts.with_commas(),
    if traffic.replies == 0 { "-" } else { percent(F64(traffic.unmatched) / F64(traffic.replies)) },
  ]
}

fn mean(total: Int, pupils: Int) -> Text { (F64(total) / F64(pupils)).to_fixed(1) }

// Rounding first stops a lead that's 0 but for rounding from printing as -0.0.
pub fn points(share: F64) -> Text { (100.0 * share).round_to(1).to_fixed(1) }

pub fn percent(share: F64) -> Text { "{points(share)}%" }
