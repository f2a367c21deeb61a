// Runs a pacer for an hour at each budget, and returns the times of its visits.
fn visit_times(budgets: [Budget]) -> List<Int> {
  var pacer = Pacer(0), times = List<Int>()
  for index, budget in budgets {
    for step in 1..=hour / tick {
      now = index * hour + step * tick
      if pacer.admit(now, budget) { times.push(now) }
    }
  }

  times
}

test "an hour spends the whole budget, up to the site's limit" {
  budget = Budget(each(least_budget..=most_budget))
  expect visit_times([budget]).size == min(budget, 120)
}

test "visits are 30 seconds apart, however the budget changes" (budgets: List<Budget>) {
  times = visit_times(budgets)
  for i in 1..times.size { expect times[i] - times[i - 1] >= 30 }
}

test "a budget that the site refused isn't spent later" {
  expect visit_times([150, 150, 5]).count(time => time > 2 * hour) <= 6
}
