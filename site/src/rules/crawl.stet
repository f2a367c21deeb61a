// A crawler at work on the site. This is the only place where the two meet.
//
// A claim's comment begins with the rule that it serves, by its name in README.md.
import ./clock { day, tick }
import ./crawler { Choice, Crawler, Reason }
import ./docs { Docs }
import ./habits { Habits }
import ./index { Finding }
import ./pacer { Budget, Pacer, spendable, visit_cost }
import ./requests { Fetch, Requests, no_requests }
import ./rota { fair_every, request_turns }
import ./routes { Routes }
import ./web { Revision }

part proofs/crawl

// `id` is the address's, and `page` is the page that came back, if one did.
pub data Visit { key at: Int, id: Int, page: Size?, reason: Reason, finding: Finding }

// `log` has the last day's visits, oldest first.
pub type Crawl { pub readonly crawler: Crawler, pub readonly log: Deque<Visit>, pacer: Pacer }
  // Turns and Knowledge: the world's claims take these two records on trust, so no method may add
  // to one without a fetch.
  claim every method {
    every id, known in @crawler.frontier.known {
      known.last_visit == old @last_visit(id) or Docs.fetch(address: known.address) called
    }
  }
  claim every method {
    if Docs.fetch never called { @log.last() is none or @log.last() == old @log.last() }
  }

pub fn Crawl.new(docs: Docs, now: Int) -> Crawl {
  claim result.crawler.index.entries.is_empty() and result.crawler.leads.forwarded.is_empty()
  claim result.is_at(now)

  crawler = Crawler(docs.sitemap(), docs.pages.map(page => F64(page.searches)))
  Crawl { crawler, log: Deque(), pacer: Pacer(now) }
}

// Runs one tick, in which there may be a visit. Returns the page that came back, if one did. Most
// of the rules rest on its claims, so the code comes a long way down.
pub fn Crawl.advance(
  edit self,
  docs: Docs,
  now: Int,
  budget: Budget,
  habits: Habits,
  requests: Requests = no_requests,
) -> Fetch? {
  // Rate: the site is asked for one address at most, and only with the pacer's leave.
  claim Docs.fetch.calls.size <= 1
  claim before Docs.fetch(_, _) { Pacer.admit(now: now) returned true }

  // Rate: every fetch is on the pacer's record, which is the one that's proved to keep to the
  // site's rate.
  claim @pacer.visit_times == old @pacer.visit_times + [now]
    or @pacer.visit_times == old @pacer.visit_times and Docs.fetch never called

  // Knowledge: a visit shows only whether a page has changed. No part of the crawler can count the
  // changes.
  claim never uses Revision.edit_count
  claim never uses Revision.new except [Docs.fetch]

  // Knowledge: each fetch is logged, so `fetched_at` tells what the site was asked for.
  claim every Docs.fetch(_, address) returned _ {
    @log.last() is some(visit)
      and visit.at == now
      and @crawler.frontier.known.get(visit.id)?.address == address
  }

  // Knowledge: a search entry changes only when its page has been fetched, and then to what was
  // fetched.
  claim if Docs.fetch never called { identical(@crawler.index, old @crawler.index) }
  claim every Docs.fetch(_, _) returned reply {
    @crawler.index.took_in(old @crawler.index, reply, now)
  }

  // Turns: a visit is marked with the time of its fetch.
  claim every id, known in @crawler.frontier.known {
    known.last_visit == old @crawler.frontier.known.get(id)?.last_visit
      or known.last_visit == now and Docs.fetch(address: known.address) called
  }

  claim if old @is_at(now - tick) { @is_at(now) }

  // Turns: each address that isn't excluded or retired is either fetched, or comes nearer to it by
  // all that the tick has earned.
  claim every id, known in old @crawler.frontier.known {
    if old @crawler.frontier.is_open(id, habits) {
      Docs.fetch(address: known.address) called
        or @credit_to_turn(id, now + tick) <= old @credit_to_turn(id, now) - spendable(budget)
    }
  }

  // Turns: a page that has moved gets them too, since a redirect's target is kept and never
  // excluded.
  claim every Docs.fetch(_, _) returned reply {
    if reply is :redirect(target) { @crawler.frontier.protects(target) }
  }

  // Retiring: no visit goes to an address while it's retired.
  claim every Docs.fetch(_, address) returned _ {
    not (habits.has(:retires_addresses) and old @crawler.frontier.is_retirable(address))
  }

  // Retiring: what's known of redirects comes from the replies alone.
  claim if Docs.fetch never called { @crawler.frontier.kept_redirects(old @crawler.frontier) }
  claim every Docs.fetch(_, address) returned reply {
    @crawler.frontier.id_of(address) is some(id) and @crawler.tracked(old @crawler, id, reply)
  }

  // Requests: what's returned is the page that was fetched.
  claim if result is some(fetch) {
    any Docs.fetch(_, _) returned reply { reply is :found(fetched) and fetched.page == fetch.page }
  }

  claim @crawler.index.refreshed(old @crawler.index, result?.page, now)

  // Deadlines: the first page in line comes nearer by all that the tick has earned.
  claim if old @agrees_with(docs.routes)
      and requests.next() is some(first)
      and old @crawler.index.entries.has(first.page) {
    @served(old self, first.page, result?.page, docs.homes(), now, spendable(budget))
  }

  // Entries: each still leads to its own page.
  claim if old @agrees_with(docs.routes) { @agrees_with(docs.routes) }

  if @log.first() is some(oldest) and oldest.at <= now - day { @log.pop_front() }
  if not @pacer.admit(now, budget) { return none }
  Choice { id, reason } = try @crawler.choose(now, habits, requests)
  reply = docs.fetch(@crawler.frontier.known[id].address)
  fetch: Fetch? = if reply is :found(fetched) {
    Fetch { page: fetched.page, has_changed: @crawler.index.differs_from(fetched) }
  } else {
    none
  }

  finding = @crawler.record(id, reply, now, requests, is_requested: reason == :requested)
  @log.push_back(Visit { at: now, id, page: fetch?.page, reason, finding })
  fetch
}

// The latest time at which `count` more visits will have gone to requests, if pages wait until
// then.
pub fn Crawl.time_after_requested(self, count: Int, now: Int, budget: Budget) -> Int {
  // Deadlines: it's the time that the proof counts on.
  claim result == now + @credit_to_requested(count, now + tick).ceil_div(spendable(budget)) * tick

  gone = @crawler.frontier.since_fair()
  last = min(gone, request_turns) + count - 1
  @pacer.time_after(last / request_turns * fair_every + last % request_turns - gone, now, budget)
}

pub fn Crawl.visits_since(self, time: Int) -> Int { @log.count(visit => visit.at > time) }
