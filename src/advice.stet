// Recommends one of the listed plans, for a budget or a target.
import ./plans { Figures, Points, Recall, Row, Shillings }
import ./pupil { Percent }

pub type Budget = Shillings where 0 <= it <= 1_000_000

pub data Goal { budget: Budget?, target: Percent? }

pub type Advice = too_few_pupils | out_of_reach | choose(row: Size)

pub fn recommend(rows: [Row], goal: Goal) -> Advice {
  if not rows.all(row => has_margins(row.figures)) { return :too_few_pupils }

  var best: Size? = none
  for at, row in rows {
    if not goal.is_met_by(row.figures) { continue }
    if best is some(leader) and goal.rank(rows[leader].figures) <= goal.rank(row.figures) {
      continue
    }

    best = at
  }

  if best is some(at) { :choose(at) } else { :out_of_reach }
}

fn has_margins(figures: Figures) -> Bool {
  figures.everyone.margin is not none and figures.least_access.margin is not none
}

fn Goal.is_met_by(self, figures: Figures) -> Bool {
  if @budget is some(budget) and figures.cost > budget { return false }
  target = @target else return true
  reaches(figures.everyone, target) and reaches(figures.least_access, target)
}

fn reaches(recall: Recall, target: Percent) -> Bool {
  recall.margin is some(margin) and recall.mean - margin >= Points(target)
}

// The least is the best. Cost only counts with a target.
fn Goal.rank(self, figures: Figures) -> (Shillings, Points, Points) {
  (
    if @target is none { 0 } else { figures.cost },
    -figures.least_access.mean,
    -figures.everyone.mean,
  )
}
