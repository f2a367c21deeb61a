// The proofs about the whole world, under the rules that they serve. The page runs none of this.
part of world

// Rate: visits never exceed the site's allowed rate.

spec fn World.visit_count(self) -> Int { @ours.visit_times().size + @rival.visit_times().size }

// The figure is written out, so that the site's limit doesn't come from the code that keeps to it.
pub proof fn visits_are_30_seconds_apart(world: World) {
  claim are_apart(world.ours.visit_times(), 30) and are_apart(world.rival.visit_times(), 30)
}

spec fn are_apart(times: [Int], seconds: Int) -> Bool {
  every i in 1..times.size { times[i] - times[i - 1] >= seconds }
}

// Knowledge: the crawler knows about a change only after fetching it.

// Runs a step of two worlds that have the same crawler, time, settings and requests, and may differ
// in all else. Our crawler asks both sites for the same address, and comes out the same unless they
// give different replies. So it learns nothing from the rest of the site, the score or the old
// crawler.
pub fn keeps_ours_in_the_dark(take one: World, take other: World) -> ProofOnly<Bool> {
  claim result

  spec is_alike = identical(one.ours, other.ours)
    and identical(one.requests, other.requests)
    and (one.now, one.budget, one.habits) == (other.now, other.budget, other.habits)
  one.step()
  other.step()
  asked = one.ours.fetched_at(one.now)
  is_asked_of_both = asked == other.ours.fetched_at(other.now)
  is_told_apart = asked is some(address) and one.docs.fetch(address) != other.docs.fetch(address)
  proof_only(
    if is_alike {
      is_asked_of_both
        and (is_told_apart
          or identical(one.ours, other.ours) and identical(one.requests, other.requests))
    }
  )
}

// The crawlers are told nothing of what the maintainer has done to the site.
spec fn World.kept_secret(self, before: World) -> Bool {
  identical(@ours, before.ours) and identical(@rival, before.rival)
}

// This shows that `advance` is only so many steps, so that a proof about one step covers all that
// it does.
pub fn World.tick_by_tick(edit self, ticks: Int) {
  claim same as World.advance

  for _ in 0..ticks { @step() }
}

// Turns: every known page outside an excluded family eventually gets another turn. The inspector's
// Promise rests on this too.

// Time has only run forward since `before`, and both crawlers have carried on from where they were,
// at a pace of at least `per_hour` visits. `may_retire` says that ours had that habit at some time.
pub spec fn World.follows(self, before: World, per_hour: Int, may_retire: Bool) -> Bool {
  @now >= before.now
    and @ours.kept_turns(before.ours, before.now, @now, per_hour, may_retire)
    and @ours.kept_listed(before.ours, before.now, @now, per_hour)
    and @rival.kept_turns(before.rival, before.now, @now, per_hour, false)
}

// So what's claimed of each call is true of any run of calls, at the slowest pace among them.
pub proof fn runs_join(
  first: World,
  second: World,
  third: World,
  earlier: Int,
  later: Int,
  retired_earlier: Bool,
  retired_later: Bool,
) {
  require second.follows(first, earlier, retired_earlier),
    third.follows(second, later, retired_later)
  claim third.follows(first, min(earlier, later), retired_earlier or retired_later)
}

// Entries: addresses that redirect to one page make one search entry.

// Whatever has been moved, no two search entries have addresses that lead to the same page.
pub proof fn one_entry_for_each_page(world: World) {
  claim lists_each_page_once(world.ours.crawler.index, world.docs.routes)
  claim lists_each_page_once(world.rival.crawler.index, world.docs.routes)
}

spec fn lists_each_page_once(index: Index, routes: Routes) -> Bool {
  every a, first in index.entries {
    every b, second in index.entries {
      a == b or routes.page_at(first.address) != routes.page_at(second.address)
    }
  }
}

// The same in a reader's terms, which takes nothing about the routes on trust: each result leads
// somewhere, and no two lead to the same place.
pub fn results_lead_apart(world: World, first: Size, second: Size) -> Bool {
  claim result

  entries = world.ours.crawler.index.entries
  if not entries.has(first) or not entries.has(second) { return true }
  one = world.docs.landing(entries[first].address) else return false
  other = world.docs.landing(entries[second].address) else return false
  first == second or one != other
}

// Requests: a request finishes exactly when each of its pages has been fetched since it was made.

// A request that nobody cancels or replaces is open exactly until each of its pages has been
// fetched since it was made.
pub proof fn finishes_when_all_are_fetched(before: World, after: World, scope: Scope) {
  require after.requests.carry_on(before.requests, after.docs.pages, after.ours.crawler.index)
  claim if before.requests.open.get(scope) is some(request) {
    after.requests.open.has(scope) == any id, page in after.docs.pages {
      scope.covers(id, page)
        and not (after.ours.crawler.index.entries.get(id) is some(entry)
          and entry.fetched_at > request.asked_at)
    }
  }

  if after.requests.open.get(scope) is some(request) {
    prove request.waits_on(request.waiting[0].page)
  }
}

// The requests follow the index through one step from `before`, in which ours may fetch a `page`.
proof fn a_step_keeps_requests(before: World, after: Requests, index: Index, page: Size?) {
  require after.released(before.requests, page),
    index.refreshed(before.ours.crawler.index, page, before.now + tick)
  claim after.agree_with(before.docs.pages, index, before.now + tick)
  claim after.carry_on(before.requests, before.docs.pages, index)
  claim index.is_as_new_as(before.ours.crawler.index)

  requests.follow_the_index(
    before.requests,
    after,
    before.docs.pages,
    before.ours.crawler.index,
    index,
    page,
    before.now,
    before.now + tick,
  )
}
