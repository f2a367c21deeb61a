// A crawler at work on the site. This is the only place where the two meet.
import ./clock { day, tick }
import ./crawler { Choice, Crawler, Reason }
import ./docs { Docs }
import ./habits { Habits }
import ./index { Finding }
import ./pacer { Budget, Pacer, spendable, visit_cost }
import ./requests { Fetch, Requests, no_requests }
import ./rota { fair_every, request_turns }
import ./routes { Routes }
import ./web { Revision }

// `id` is the address's, and `page` is the page that came back, if one did.
pub data Visit { key at: Int, id: Int, page: Size?, reason: Reason, finding: Finding }

// `log` has the last day's visits, oldest first.
pub type Crawl { pub readonly crawler: Crawler, pub readonly log: Deque<Visit>, pacer: Pacer }
  // The world's claims take these two records on trust, so no method may add to one without a
  // fetch.
  claim every method {
    every id, known in @crawler.frontier.known {
      known.last_visit == old @last_visit(id) or Docs.fetch(address: known.address) called
    }
  }
  claim every method {
    if Docs.fetch never called { @log.last() is none or @log.last() == old @log.last() }
  }

pub fn Crawl.new(docs: Docs, now: Int) -> Crawl {
  claim result.crawler.index.entries.is_empty() and result.crawler.leads.forwarded.is_empty()
  claim result.is_at(now)

  crawler = Crawler(docs.sitemap(), docs.pages.map(page => F64(page.searches)))
  Crawl { crawler, log: Deque(), pacer: Pacer(now) }
}

// A new crawler knows the sitemap and each page's readers, and nothing else about the site.
pub fn starts_in_the_dark(here: Docs, there: Docs, now: Int) -> ProofOnly<Bool> {
  claim result

  is_alike = here.sitemap() == there.sitemap()
    and here.pages.map(page => page.searches) == there.pages.map(page => page.searches)
  (one, other) = (Crawl(here, now), Crawl(there, now))
  proof_only(if is_alike { identical(one, other) })
}

// Each search entry's address leads to the page that the entry is for, and so does each
// address that a page was forwarded to.
pub spec fn Crawl.agrees_with(self, routes: Routes) -> Bool {
  (every page, entry in @crawler.index.entries { routes.page_at(entry.address) == page })
    and every page, address in @crawler.leads.forwarded { routes.page_at(address) == page }
}

// The most credit that can be earned, starting with the tick at `now`, before the address has its
// turn. That's never zero, so it can't go on falling forever.
pub spec fn Crawl.credit_to_turn(self, id: Int, now: Int) -> Int {
  claim result > 0

  @crawler.frontier.longest_wait(id) * visit_cost + @pacer.shortfall(now)
}

// The time of every visit that has been made, oldest first.
pub spec fn Crawl.visit_times(self) -> [Int] { @pacer.visit_times }

spec fn Crawl.last_visit(self, id: Int) -> Int? { @crawler.frontier.known.get(id)?.last_visit }

pub spec fn Crawl.has_visited(self, id: Int, since: Int) -> Bool {
  @last_visit(id) is some(time) and time > since
}

// The tick at `now` is the latest that it has run. So no visit is dated later, and the next is no
// more than one visit's credit away.
pub spec fn Crawl.is_at(self, now: Int) -> Bool {
  @pacer.shortfall(now + tick) <= visit_cost
    and every id in 0..@crawler.frontier.known.size { not @has_visited(id, now) }
}

// Nothing has been forgotten: no visit on the record, no address and no search entry. Any new visit
// was made after `from`, and by `to`, and any new redirect was found by one of those.
pub spec fn Crawl.carries_on(self, before: Crawl, from: Int, to: Int) -> Bool {
  (times, earlier) = (@visit_times(), before.visit_times())
  times.size >= earlier.size
    and (every i, time in times {
      if i < earlier.size { time == earlier[i] } else { from < time <= to }
    })
    and (every id in 0..@crawler.frontier.known.size {
      @last_visit(id) == before.last_visit(id) or @has_visited(id, from)
    })
    and (every id, known in @crawler.frontier.known {
      known.redirect is none
        or before.crawler.frontier.redirect_of(id) is not none
        or @has_visited(id, from)
    })
    and @crawler.frontier.remembers(before.crawler.frontier)
    and every page, _ in before.crawler.index.entries { @crawler.index.entries.has(page) }
}

// Between `from` and `to`, the address has had its turn. Or else it has moved up a place for each
// visit that went to another, and has come nearer at a pace of at least `per_hour` visits.
pub spec fn Crawl.kept_pace(
  self,
  before: Crawl,
  id: Int,
  from: Int,
  to: Int,
  per_hour: Int,
) -> Bool {
  visits = @visit_times().size - before.visit_times().size
  @has_visited(id, from)
    or @crawler.frontier.longest_wait(id) <= before.crawler.frontier.longest_wait(id) - visits
      and tick * @credit_to_turn(id, to + tick)
        <= tick * before.credit_to_turn(id, from + tick) - (to - from) * per_hour
}

// That's so of each address that can't be excluded, which covers every search entry's. If the
// crawler `may_retire`, it needn't be so of one that was already known to redirect.
pub spec fn Crawl.kept_turns(
  self,
  before: Crawl,
  from: Int,
  to: Int,
  per_hour: Int,
  may_retire: Bool,
) -> Bool {
  @carries_on(before, from, to) and every id, known in before.crawler.frontier.known {
    if before.crawler.frontier.protects(known.address)
        and (known.redirect is none or not may_retire) {
      @kept_pace(before, id, from, to, per_hour)
    }
  }
}

// Even so, a search entry's address keeps that pace until its page has been fetched.
pub spec fn Crawl.kept_listed(self, before: Crawl, from: Int, to: Int, per_hour: Int) -> Bool {
  every page, was in before.crawler.index.entries {
    @crawler.index.entries.get(page) is some(entry)
      and before.crawler.frontier.id_of(was.address) is some(id)
      and (from < entry.fetched_at <= to
        or identical(entry, was) and @kept_pace(before, id, from, to, per_hour))
  }
}

// The most credit that can be earned, starting with the tick at `now`, before `count` more visits
// have gone to requests. Those are the first two in each round of five.
pub spec fn Crawl.credit_to_requested(self, count: Int, now: Int) -> Int {
  gone = @crawler.frontier.since_fair()
  last = min(gone, 2) + count - 1
  (last / 2 * 5 + last % 2 - gone) * visit_cost + @pacer.shortfall(now)
}

// The requested visits that the page would take, where `homes` has each page's true address.
pub spec fn Crawl.cost(self, page: Size, homes: [Text?]) -> Int {
  if @crawler.address_for(page) == (homes.get(page) else none) { 1 } else { 2 }
}

// The tick at `now` lost none of the credit that it `earned`. If it used any, the round of five
// moved on by a visit, and if that visit was kept for requests, it `made_headway` with them.
pub spec fn Crawl.neared_requests(
  self,
  before: Crawl,
  made_headway: Bool,
  now: Int,
  earned: Int,
) -> Bool {
  (gone, was) = (@crawler.frontier.since_fair(), before.crawler.frontier.since_fair())
  credit_used = @pacer.shortfall(now + tick) - before.pacer.shortfall(now) + earned
  gone == was and credit_used <= 0
    or gone == (was + 1) % 5 and credit_used <= visit_cost and (was >= 2 or made_headway)
}

// In the tick at `now`, no page came to cost more, and a requested visit made headway with `first`.
pub spec fn Crawl.served(
  self,
  before: Crawl,
  first: Size,
  fetched: Size?,
  homes: [Text?],
  now: Int,
  earned: Int,
) -> Bool {
  opaque
  made_headway = fetched == first or @cost(first, homes) < before.cost(first, homes)
  @neared_requests(before, made_headway, now, earned) and every page in 0..homes.size {
    fetched == page or @cost(page, homes) <= before.cost(page, homes)
  }
}

// Runs one tick, in which there may be a visit. Returns the page that came back, if one did.
pub fn Crawl.advance(
  edit self,
  docs: Docs,
  now: Int,
  budget: Budget,
  habits: Habits,
  requests: Requests = no_requests,
) -> Fetch? {
  // The site is asked for one address at most, and only with the pacer's leave.
  claim Docs.fetch.calls.size <= 1
  claim before Docs.fetch(_, _) { Pacer.admit(now: now) returned true }

  // A visit shows only whether a page has changed. No part of the crawler can count the changes.
  claim never uses Revision.edit_count
  claim never uses Revision.new except [Docs.fetch]

  // Every fetch is on the pacer's record, which is the one that's proved to keep to the site's
  // rate.
  claim @pacer.visit_times == old @pacer.visit_times + [now]
    or @pacer.visit_times == old @pacer.visit_times and Docs.fetch never called

  // A visit is marked with the time of its fetch.
  claim every id, known in @crawler.frontier.known {
    known.last_visit == old @crawler.frontier.known.get(id)?.last_visit
      or known.last_visit == now and Docs.fetch(address: known.address) called
  }

  // Each fetch is logged.
  claim every Docs.fetch(_, address) returned _ {
    @log.last() is some(visit)
      and visit.at == now
      and @crawler.frontier.known.get(visit.id)?.address == address
  }

  // A search entry changes only when its page has been fetched, and then to what was fetched.
  claim if Docs.fetch never called { identical(@crawler.index, old @crawler.index) }
  claim every Docs.fetch(_, _) returned reply {
    @crawler.index.took_in(old @crawler.index, reply, now)
  }

  // No visit goes to an address while it's retired.
  claim every Docs.fetch(_, address) returned _ {
    not (habits.has(:retires_addresses) and old @crawler.frontier.is_retirable(address))
  }

  // What's known of redirects comes from the replies alone.
  claim if Docs.fetch never called { @crawler.frontier.kept_redirects(old @crawler.frontier) }
  claim every Docs.fetch(_, address) returned reply {
    @crawler.frontier.id_of(address) is some(id) and @crawler.tracked(old @crawler, id, reply)
  }

  // Each address that isn't excluded or retired is either fetched, or comes nearer to it by all
  // that the tick has earned.
  claim every id, known in old @crawler.frontier.known {
    if old @crawler.frontier.is_open(id, habits) {
      Docs.fetch(address: known.address) called
        or @credit_to_turn(id, now + tick) <= old @credit_to_turn(id, now) - spendable(budget)
    }
  }

  // What's returned is the page that was fetched.
  claim if result is some(fetch) {
    any Docs.fetch(_, _) returned reply { reply is :found(fetched) and fetched.page == fetch.page }
  }

  claim @crawler.index.refreshed(old @crawler.index, result?.page, now)

  // A page that has moved gets its turns too, since a redirect's target is kept and never excluded.
  claim every Docs.fetch(_, _) returned reply {
    if reply is :redirect(target) { @crawler.frontier.protects(target) }
  }

  claim if old @agrees_with(docs.routes)
      and requests.next() is some(first)
      and old @crawler.index.entries.has(first.page) {
    @served(old self, first.page, result?.page, docs.homes(), now, spendable(budget))
  }

  claim if old @agrees_with(docs.routes) { @agrees_with(docs.routes) }
  claim if old @is_at(now - tick) { @is_at(now) }

  if @log.first() is some(oldest) and oldest.at <= now - day { @log.pop_front() }
  if not @pacer.admit(now, budget) { return none }
  Choice { id, reason } = try @crawler.choose(now, habits, requests)
  reply = docs.fetch(@crawler.frontier.known[id].address)
  fetch: Fetch? = if reply is :found(fetched) {
    Fetch { page: fetched.page, has_changed: @crawler.index.differs_from(fetched) }
  } else {
    none
  }

  finding = @crawler.record(id, reply, now, requests, is_requested: reason == :requested)
  @log.push_back(Visit { at: now, id, page: fetch?.page, reason, finding })
  fetch
}

// The latest time at which `count` more visits will have gone to requests, if pages wait until
// then.
pub fn Crawl.time_after_requested(self, count: Int, now: Int, budget: Budget) -> Int {
  claim result == now + @credit_to_requested(count, now + tick).ceil_div(spendable(budget)) * tick

  gone = @crawler.frontier.since_fair()
  last = min(gone, request_turns) + count - 1
  @pacer.time_after(last / request_turns * fair_every + last % request_turns - gone, now, budget)
}

pub fn Crawl.visits_since(self, time: Int) -> Int { @log.count(visit => visit.at > time) }

// The address that was fetched at `now`, if that's when the latest visit was.
pub fn Crawl.fetched_at(self, now: Int) -> Text? {
  visit = try @log.last()
  if visit.at == now { @crawler.frontier.known[visit.id].address } else { none }
}

// Runs one tick of the same crawler on any two sites. It asks both for the same address, or neither
// for any. Unless their replies differ, nothing at all in it then tells the two apart.
pub fn learns_only_by_fetching(
  crawl: Crawl,
  here: Docs,
  there: Docs,
  now: Int,
  budget: Budget,
  habits: Habits,
  requests: Requests,
) -> ProofOnly<Bool> {
  claim result

  var one = copy crawl, other = copy crawl
  fetch = one.advance(here, now, budget, habits, requests)
  is_same_fetch = fetch == other.advance(there, now, budget, habits, requests)
  asked = one.fetched_at(now)
  is_asked_of_both = asked == other.fetched_at(now)
  is_told_apart = asked is some(address) and here.fetch(address) != there.fetch(address)
  proof_only(is_asked_of_both and (is_told_apart or is_same_fetch and identical(one, other)))
}
