import ./fixtures { row_of }

fn within(budget: Budget) -> Goal { Goal { budget, target: none } }

fn reaching(target: Percent) -> Goal { Goal { budget: none, target } }

test "a budget buys the highest least-access recall, and can be spent to the cent" {
  rows = [row_of(0, 10, 10), row_of(5, 90, 50), row_of(9.99, 60, 55), row_of(10, 95, 95)]
  expect recommend(rows, within(0)) == :choose(0)
  expect recommend(rows, within(9.98)) == :choose(1)
  expect recommend(rows, within(9.99)) == :choose(2)
}

test "a target needs each group's recall, less its margin, to be at least that" {
  expect recommend([row_of(1, 62.1, 62.1, 2.1)], reaching(60)) == :choose(0)
  expect recommend([row_of(1, 62.0, 99, 2.1)], reaching(60)) == :out_of_reach
  expect recommend([row_of(1, 99, 62.0, 2.1)], reaching(60)) == :out_of_reach
}

test "a target takes the cheapest plan that reaches it, if that's within the budget" {
  rows = [row_of(0, 10, 10), row_of(5, 60, 60), row_of(5.01, 90, 90)]
  expect recommend(rows, reaching(60)) == :choose(1)
  expect recommend(rows, Goal { budget: 100, target: 60 }) == :choose(1)
  expect recommend(rows, Goal { budget: 4.99, target: 60 }) == :out_of_reach
}

test "a tie goes to least-access recall, then everyone's, then the earlier row" {
  goal = each(within(9), reaching(50))
  expect recommend([row_of(5, 90, 60), row_of(5, 70, 60.1)], goal) == :choose(1)
  expect recommend([row_of(5, 70, 60), row_of(5, 70.1, 60)], goal) == :choose(1)
  expect recommend([row_of(5, 70, 60, 3), row_of(5, 70, 60, 1)], goal) == :choose(0)
}

test "with only a budget, a tie goes to everyone's recall even if that costs more" {
  expect recommend([row_of(5, 70, 60), row_of(8, 70.1, 60)], within(9)) == :choose(1)
}

test "nothing is recommended without margins" {
  expect recommend([row_of(0, 90, 90, none)], each(within(9), reaching(0))) == :too_few_pupils
}
