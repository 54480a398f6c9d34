// Recommends one of the listed plans, for a budget or a target.
import ./percentages { Percent, Points }
import ./plans { Figures, Recall, Row, Shillings }

pub type Budget = Shillings where 0 <= it <= 1_000_000

pub data Goal { budget: Budget?, target: Percent? }

pub type Advice = too_few_pupils | out_of_reach | choose(row: Size)

pub fn recommend(rows: [Row], goal: Goal) -> Advice {
  claim (result is :too_few_pupils) == any row in rows {
    row.figures.everyone.margin is none or row.figures.least_access.margin is none
  }

  // The plan never costs more than the budget, or leaves either group short of the target.
  claim if result is :choose(at) { at < rows.size and will_do(rows[at].figures, goal) }

  // No other that would do is a better choice, and no earlier one is as good.
  claim if result is :choose(at) {
    every other in 0..rows.size {
      if will_do(rows[other].figures, goal) {
        not is_better(rows[other].figures, rows[at].figures, goal)
          and (other >= at or is_better(rows[at].figures, rows[other].figures, goal))
      }
    }
  }

  // It only gives up if none would do.
  claim if result is :out_of_reach {
    every row in rows { not will_do(row.figures, goal) }
  }

  if not rows.all(row => has_margins(row.figures)) { return :too_few_pupils }

  var best: Size? = none
  for at, row in rows {
    if not goal.is_met_by(row.figures) { continue }
    if best is some(leader) and goal.rank(rows[leader].figures) <= goal.rank(row.figures) {
      continue
    }

    best = at
  }

  if best is some(at) { :choose(at) } else { :out_of_reach }
}

// These three spell out the rules for the claims, and share nothing with the code below.
spec fn will_do(figures: Figures, goal: Goal) -> Bool {
  (if goal.budget is some(budget) { figures.cost <= budget })
    and (if goal.target is some(target) {
      not is_short(figures.everyone, target) and not is_short(figures.least_access, target)
    })
}

spec fn is_short(recall: Recall, target: Int) -> Bool {
  margin = recall.margin else return true
  recall.mean.units - margin.units < 10 * target
}

spec fn is_better(one: Figures, other: Figures, goal: Goal) -> Bool {
  if goal.target is not none and one.cost != other.cost {
    one.cost < other.cost
  } else if one.least_access.mean != other.least_access.mean {
    one.least_access.mean > other.least_access.mean
  } else {
    one.everyone.mean > other.everyone.mean
  }
}

fn has_margins(figures: Figures) -> Bool {
  figures.everyone.margin is not none and figures.least_access.margin is not none
}

fn Goal.is_met_by(self, figures: Figures) -> Bool {
  if @budget is some(budget) and figures.cost > budget { return false }
  target = @target else return true
  reaches(figures.everyone, target) and reaches(figures.least_access, target)
}

fn reaches(recall: Recall, target: Percent) -> Bool {
  recall.margin is some(margin) and recall.mean - margin >= Points(target)
}

// The least is the best. Cost only counts with a target.
fn Goal.rank(self, figures: Figures) -> (Shillings, Points, Points) {
  (
    if @target is none { 0 } else { figures.cost },
    -figures.least_access.mean,
    -figures.everyone.mean,
  )
}
