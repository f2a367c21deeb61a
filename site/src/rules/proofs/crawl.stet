// The proofs about a crawler at work, under the rules that they serve. The page runs none of this.
part of crawl

// Rate: visits never exceed the site's allowed rate.

// The time of every visit that has been made, oldest first.
pub spec fn Crawl.visit_times(self) -> [Int] { @pacer.visit_times }

// Knowledge: the crawler knows about a change only after fetching it.

// A new crawler knows the sitemap and each page's readers, and nothing else about the site.
pub fn starts_in_the_dark(here: Docs, there: Docs, now: Int) -> ProofOnly<Bool> {
  claim result

  is_alike = here.sitemap() == there.sitemap()
    and here.pages.map(page => page.searches) == there.pages.map(page => page.searches)
  (one, other) = (Crawl(here, now), Crawl(there, now))
  proof_only(if is_alike { identical(one, other) })
}

// The address that was fetched at `now`, if that's when the latest visit was.
pub fn Crawl.fetched_at(self, now: Int) -> Text? {
  visit = try @log.last()
  if visit.at == now { @crawler.frontier.known[visit.id].address } else { none }
}

// Runs one tick of the same crawler on any two sites. It asks both for the same address, or neither
// for any. Unless their replies differ, nothing at all in it then tells the two apart.
pub fn learns_only_by_fetching(
  crawl: Crawl,
  here: Docs,
  there: Docs,
  now: Int,
  budget: Budget,
  habits: Habits,
  requests: Requests,
) -> ProofOnly<Bool> {
  claim result

  var one = copy crawl, other = copy crawl
  fetch = one.advance(here, now, budget, habits, requests)
  is_same_fetch = fetch == other.advance(there, now, budget, habits, requests)
  asked = one.fetched_at(now)
  is_asked_of_both = asked == other.fetched_at(now)
  is_told_apart = asked is some(address) and here.fetch(address) != there.fetch(address)
  proof_only(is_asked_of_both and (is_told_apart or is_same_fetch and identical(one, other)))
}

// Turns: every known page outside an excluded family eventually gets another turn.

// The most credit that can be earned, starting with the tick at `now`, before the address has its
// turn. That's never zero, so it can't go on falling forever.
pub spec fn Crawl.credit_to_turn(self, id: Int, now: Int) -> Int {
  claim result > 0

  @crawler.frontier.longest_wait(id) * visit_cost + @pacer.shortfall(now)
}

spec fn Crawl.last_visit(self, id: Int) -> Int? { @crawler.frontier.known.get(id)?.last_visit }

pub spec fn Crawl.has_visited(self, id: Int, since: Int) -> Bool {
  @last_visit(id) is some(time) and time > since
}

// The tick at `now` is the latest that it has run. So no visit is dated later, and the next is no
// more than one visit's credit away.
pub spec fn Crawl.is_at(self, now: Int) -> Bool {
  @pacer.shortfall(now + tick) <= visit_cost
    and every id in 0..@crawler.frontier.known.size { not @has_visited(id, now) }
}

// Nothing has been forgotten: no visit on the record, no address and no search entry. Any new visit
// was made after `from`, and by `to`, and any new redirect was found by one of those.
pub spec fn Crawl.carries_on(self, before: Crawl, from: Int, to: Int) -> Bool {
  (times, earlier) = (@visit_times(), before.visit_times())
  times.size >= earlier.size
    and (every i, time in times {
      if i < earlier.size { time == earlier[i] } else { from < time <= to }
    })
    and (every id in 0..@crawler.frontier.known.size {
      @last_visit(id) == before.last_visit(id) or @has_visited(id, from)
    })
    and (every id, known in @crawler.frontier.known {
      known.redirect is none
        or before.crawler.frontier.redirect_of(id) is not none
        or @has_visited(id, from)
    })
    and @crawler.frontier.remembers(before.crawler.frontier)
    and every page, _ in before.crawler.index.entries { @crawler.index.entries.has(page) }
}

// Between `from` and `to`, the address has had its turn. Or else it has moved up a place for each
// visit that went to another, and has come nearer at a pace of at least `per_hour` visits.
pub spec fn Crawl.kept_pace(
  self,
  before: Crawl,
  id: Int,
  from: Int,
  to: Int,
  per_hour: Int,
) -> Bool {
  visits = @visit_times().size - before.visit_times().size
  @has_visited(id, from)
    or @crawler.frontier.longest_wait(id) <= before.crawler.frontier.longest_wait(id) - visits
      and tick * @credit_to_turn(id, to + tick)
        <= tick * before.credit_to_turn(id, from + tick) - (to - from) * per_hour
}

// That's so of each address that can't be excluded, which covers every search entry's. If the
// crawler `may_retire`, it needn't be so of one that was already known to redirect.
pub spec fn Crawl.kept_turns(
  self,
  before: Crawl,
  from: Int,
  to: Int,
  per_hour: Int,
  may_retire: Bool,
) -> Bool {
  @carries_on(before, from, to) and every id, known in before.crawler.frontier.known {
    if before.crawler.frontier.protects(known.address)
        and (known.redirect is none or not may_retire) {
      @kept_pace(before, id, from, to, per_hour)
    }
  }
}

// Even so, a search entry's address keeps that pace until its page has been fetched.
pub spec fn Crawl.kept_listed(self, before: Crawl, from: Int, to: Int, per_hour: Int) -> Bool {
  every page, was in before.crawler.index.entries {
    @crawler.index.entries.get(page) is some(entry)
      and before.crawler.frontier.id_of(was.address) is some(id)
      and (from < entry.fetched_at <= to
        or identical(entry, was) and @kept_pace(before, id, from, to, per_hour))
  }
}

// Deadlines: a request is done by the time that it showed.
//
// Requests get the first 2 visits in each round of 5. The figures are written out, so that their
// share doesn't come from `request_turns` and `fair_every`, which the code keeps to.

// The most credit that can be earned, starting with the tick at `now`, before `count` more visits
// have gone to requests. Those are the first two in each round of five.
pub spec fn Crawl.credit_to_requested(self, count: Int, now: Int) -> Int {
  gone = @crawler.frontier.since_fair()
  last = min(gone, 2) + count - 1
  (last / 2 * 5 + last % 2 - gone) * visit_cost + @pacer.shortfall(now)
}

// The requested visits that the page would take, where `homes` has each page's true address.
pub spec fn Crawl.cost(self, page: Size, homes: [Text?]) -> Int {
  if @crawler.address_for(page) == (homes.get(page) else none) { 1 } else { 2 }
}

// The tick at `now` lost none of the credit that it `earned`. If it used any, the round of five
// moved on by a visit, and if that visit was kept for requests, it `made_headway` with them.
pub spec fn Crawl.neared_requests(
  self,
  before: Crawl,
  made_headway: Bool,
  now: Int,
  earned: Int,
) -> Bool {
  (gone, was) = (@crawler.frontier.since_fair(), before.crawler.frontier.since_fair())
  credit_used = @pacer.shortfall(now + tick) - before.pacer.shortfall(now) + earned
  gone == was and credit_used <= 0
    or gone == (was + 1) % 5 and credit_used <= visit_cost and (was >= 2 or made_headway)
}

// In the tick at `now`, no page came to cost more, and a requested visit made headway with `first`.
pub spec fn Crawl.served(
  self,
  before: Crawl,
  first: Size,
  fetched: Size?,
  homes: [Text?],
  now: Int,
  earned: Int,
) -> Bool {
  opaque
  made_headway = fetched == first or @cost(first, homes) < before.cost(first, homes)
  @neared_requests(before, made_headway, now, earned) and every page in 0..homes.size {
    fetched == page or @cost(page, homes) <= before.cost(page, homes)
  }
}

// Entries: addresses that redirect to one page make one search entry.

// Each search entry's address leads to the page that the entry is for, and so does each
// address that a page was forwarded to.
pub spec fn Crawl.agrees_with(self, routes: Routes) -> Bool {
  (every page, entry in @crawler.index.entries { routes.page_at(entry.address) == page })
    and every page, address in @crawler.leads.forwarded { routes.page_at(address) == page }
}
