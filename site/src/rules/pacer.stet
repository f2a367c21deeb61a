// Decides when a crawler may visit. The budget is the maintainer's wish, and the site's limit wins.
import ./clock { hour, tick }

// The site asks for this many seconds between visits, as a robots.txt would.
pub const crawl_delay = 30
pub const allowed_per_hour = hour / crawl_delay

pub const least_budget = 5
pub const most_budget = 150

// Visits an hour. It's never zero, since then no page would get another turn.
pub type Budget = Int where least_budget <= it <= most_budget

// The visits an hour that are really made on this budget.
pub fn spendable(budget: Budget) -> Budget { min(budget, allowed_per_hour) }

// Each tick earns a credit for each visit in the budget, so an hour's ticks pay for them all.
pub const visit_cost = hour / tick

pub type Pacer { credit: Int, next_allowed: Int, pub readonly visit_times: ProofOnly<List<Int>> }
  claim 0 <= @credit <= visit_cost
  claim every i, time in @visit_times {
    time + (@visit_times.size - i) * crawl_delay <= @next_allowed
  }
  // No run of visits, however short or long, is faster than the site allows.
  claim every last in 0..@visit_times.size {
    every first in 0..last {
      @visit_times[last] - @visit_times[first] >= (last - first) * crawl_delay
    }
  }

pub fn Pacer.new(now: Int) -> Pacer {
  Pacer { credit: 0, next_allowed: now, visit_times: proof_only([]) }
}

// The credit that's still to be earned for the next visit, starting with the tick at `now`. A tick
// that the site would refuse counts as the most that a tick can be worth.
pub spec fn Pacer.shortfall(self, now: Int) -> Int {
  claim result > 0

  max(visit_cost - @credit, 1 + max(@next_allowed - now, 0).ceil_div(tick) * allowed_per_hour)
}

// The latest time at which `others` visits and then one more will have been made, on this budget.
// The tick at `now` has been run.
pub fn Pacer.time_after(self, others: Int, now: Int, budget: Budget) -> Int {
  claim result
    == now + (others * visit_cost + @shortfall(now + tick)).ceil_div(spendable(budget)) * tick

  refused = max(@next_allowed - now - tick, 0).ceil_div(tick)
  credit = others * visit_cost + max(visit_cost - @credit, 1 + refused * allowed_per_hour)
  now + credit.ceil_div(spendable(budget)) * tick
}

// Is asked once a tick, and says whether to make a visit.
pub fn Pacer.admit(edit self, now: Int, budget: Budget) -> Bool {
  claim @visit_times == if result { old @visit_times + [now] } else { old @visit_times }

  // No credit that the site would let it spend is ever lost.
  claim @shortfall(now + tick)
    <= old @shortfall(now) - spendable(budget) + (if result { visit_cost } else { 0 })

  // Each visit is paid for, so the budget is never overspent by more than the one that's saved up.
  claim @credit + (if result { visit_cost } else { 0 }) <= old @credit + budget

  earned = @credit + budget
  if earned < visit_cost or now < @next_allowed {
    // Credit stops at the cost of one visit, so none is saved up for a burst.
    @credit = min(earned, visit_cost)
    return false
  }

  @credit = earned - visit_cost
  @next_allowed = now + crawl_delay
  @visit_times = proof_only(@visit_times + [now])
  true
}
