// The proofs about a request's time, under the rules that they serve. The page runs none of this.
part of deadline

// Deadlines: a request is done by the time that it showed.

// What each page will cost in requested visits, before the line has been served as far as `last`.
spec fn costs_ahead(crawl: Crawl, requests: Requests, homes: [Text?], last: Wait) -> [Int] {
  claim result.size == homes.size
  claim every page, cost in result {
    cost == if requests.has_ahead(page, last) { crawl.cost(page, homes) } else { 0 }
  }

  range_list(0, homes.size).map(page => if requests.has_ahead(Size(page), last) {
    crawl.cost(Size(page), homes)
  } else {
    0
  })
}

spec fn cost_ahead(crawl: Crawl, requests: Requests, homes: [Text?], last: Wait) -> Int {
  costs_ahead(crawl, requests, homes, last).sum()
}

// The most credit that can be earned after `now`, before nothing is waiting as far as `last`.
spec fn credit_ahead(
  crawl: Crawl,
  requests: Requests,
  homes: [Text?],
  now: Int,
  last: Wait,
) -> Int {
  opaque
  crawl.credit_to_requested(cost_ahead(crawl, requests, homes, last), now + tick)
}

spec fn credit_to_reach(world: World, last: Wait) -> Int {
  credit_ahead(world.ours, world.requests, world.docs.homes(), world.now, last)
}

// No page has joined the line, and each place in it has come nearer at a pace of `per_hour` visits.
pub spec fn keeps_time(after: World, before: World, per_hour: Int) -> Bool {
  after.requests.are_within(before.requests) and every last: Wait {
    if after.requests.reach(last) {
      tick * credit_to_reach(after, last)
        <= tick * credit_to_reach(before, last) - (after.now - before.now) * per_hour
    }
  }
}

// So what's claimed of each call is true of any run of calls, at the slowest pace among them.
pub proof fn runs_join(first: World, second: World, third: World, earlier: Int, later: Int) {
  require first.now <= second.now <= third.now
  require keeps_time(second, first, earlier), keeps_time(third, second, later)
  claim keeps_time(third, first, min(earlier, later))
}

// If the budget wasn't lowered, a request that's still open hasn't come to the time that it showed.
pub proof fn is_kept(before: World, after: World, scope: Scope, per_hour: Int) {
  require before.now <= after.now,
    per_hour >= spendable(before.budget),
    keeps_time(after, before, per_hour)
  claim if before.requests.open.get(scope) is some(request)
      and done_by(before, request) returns time {
    after.now < time or not after.requests.open.has(scope)
  }

  if after.requests.open.get(scope) is some(request)
      and before.requests.open[scope].waiting.max() is some(last) {
    wait = request.waiting[0]
    prove wait <= last and after.requests.has_ahead(wait.page, last) and after.requests.reach(last)
    costs = costs_ahead(after.ours, after.requests, after.docs.homes(), last)
    sum_falls(costs, costs, wait.page)
    prove credit_to_reach(after, last) > 0
  }
}

// Covers one step from `world`, which leaves ours as `crawl` and the requests as `after`.
pub proof fn a_tick_keeps_time(world: World, crawl: Crawl, after: Requests, fetched: Size?) {
  spec before = world.requests
  spec homes = world.docs.homes()
  spec now = world.now + tick
  spec earned = spendable(world.budget)

  require after.released(before, fetched)
  require if before.next() is some(first) {
    crawl.served(world.ours, first.page, fetched, homes, now, earned)
  }

  claim after.are_within(before)
  claim every last: Wait {
    if after.reach(last) {
      credit_ahead(crawl, after, homes, now, last)
        <= credit_ahead(world.ours, before, homes, world.now, last) - earned
    }
  }

  first = before.next() else return
  prove every last: Wait {
    if after.reach(last) {
      credit_ahead(crawl, after, homes, now, last)
        <= credit_ahead(world.ours, before, homes, world.now, last) - earned
    }
  } by {
    prove before.has_ahead(first.page, last)
    prove every page: Size {
      if after.has_ahead(page, last) { before.has_ahead(page, last) and fetched != page }
    }

    costs = costs_ahead(crawl, after, homes, last)
    earlier = costs_ahead(world.ours, before, homes, last)
    prove every i in 0..costs.size { 0 <= costs[i] <= earlier[i] }
    sum_falls(costs, earlier, first.page)
  }
}

pub proof fn a_cancel_keeps_time(
  crawl: Crawl,
  before: Requests,
  after: Requests,
  homes: [Text?],
  now: Int,
) {
  require after.are_within(before)
  claim every last: Wait {
    credit_ahead(crawl, after, homes, now, last) <= credit_ahead(crawl, before, homes, now, last)
  }

  prove every last: Wait {
    credit_ahead(crawl, after, homes, now, last) <= credit_ahead(crawl, before, homes, now, last)
  } by {
    sum_falls(costs_ahead(crawl, after, homes, last), costs_ahead(crawl, before, homes, last), 0)
  }
}

// A sum falls by at least what any one term does, if no term rises.
proof fn sum_falls(after: [Int], before: [Int], at: Int) {
  require after.size == before.size, every i in 0..after.size { 0 <= after[i] <= before[i] }
  claim 0 <= after.sum() <= before.sum()
  claim if 0 <= at < after.size {
    after[at] <= after.sum() <= before.sum() - before[at] + after[at]
  }

  if after.size > 0 {
    sum_falls(after[..after.size - 1], before[..before.size - 1], at)
  }
}
