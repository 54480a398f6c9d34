// Lays out the table of plans for the staff to read.
import ./advice { Goal }
import ./course { Course }
import ./layout
import ./plans { Plan, Price, Recall, Row, Table }
import ./tutor { Service }

pub fn render(course: Course, price: Price, tried: Table, goal: Goal) -> Text {
  var lines: List<List<Text>> = [columns]
  for at, is_unbeaten in plans.unbeaten(tried.rows) {
    lines.push(cells(tried.rows[at], is_unbeaten))
  }

  "{layout.term_summary(course)}, at {price} a text\n\n"
    + layout.everyone_heading(tried.everyone)
    + layout.least_access_heading(tried.least_access, tried.evenings_limit)
    + layout.format_figures(lines)
    + recommendation(tried.rows, goal)
    + "\n{legend}"
}

const legend: Text = """
  Cost is the mean for a pupil, and the percentages are expected exam recall. A plan is unbeaten
  unless another is better in cost or in either recall, and worse in none. A ± is a 95% margin for
  the luck of the draw. It doesn't cover wrong assumptions: these pupils are invented.

  """

const columns: List<Text> = [
  "Schedule", "Allowance", "Remind", "Move on", "Cost", "Everyone", "Least access", "Unbeaten",
]

fn cells(row: Row, is_unbeaten: Bool) -> List<Text> {
  settings(row.plan) + [
    "{row.figures.cost}",
    with_margin(row.figures.everyone),
    with_margin(row.figures.least_access),
    if is_unbeaten { "yes" } else { "no" },
  ]
}

fn settings(plan: Plan) -> List<Text> {
  :texts(kind, service) = plan else return ["no texts", "-", "-", "-"]
  [kind.name, "{service.allowance}", reminder_wait(service), "{service.move_on_after}"]
}

fn reminder_wait(service: Service) -> Text {
  if service.remind_after is some(days) { "{days}" } else { "never" }
}

fn with_margin(recall: Recall) -> Text {
  if recall.margin is some(margin) { "{recall.mean}% ± {margin}" } else { "{recall.mean}%" }
}

fn recommendation(rows: [Row], goal: Goal) -> Text {
  if goal.budget is none and goal.target is none { return "" }

  // Only a target can be out of reach, since sending no texts is within any budget.
  match advice.recommend(rows, goal) {
    :too_few_pupils => "Too few pupils to recommend a plan.\n"
    :out_of_reach if goal.budget is none => "No plan reaches the target.\n"
    :out_of_reach => "No plan reaches the target within the budget.\n"
    :choose(at) => "Recommended: {describe(rows[at].plan)}\n"
  }
}

// The options come last, with no full stop, so that they can be copied.
fn describe(plan: Plan) -> Text {
  :texts(kind, service) = plan else return "no texts."
  "{kind.name} with --allowance {service.allowance} --remind-after {reminder_wait(service)} "
    + "--move-on-after {service.move_on_after}"
    + if service.has_recaps { " --recaps" } else { "" }
}
