// The whole simulation: one site, our crawler, and the old crawler as it would have gone on. The
// old one is a what-if, so each of the two has the site's allowed rate to itself.
import ./catalog { Section }
import ./clock { day, hour, tick }
import ./crawl { Crawl }
import ./deadline
import ./docs { Docs, Release }
import ./freshness
import ./habits { Habit, Habits, first_habits, no_habits }
import ./history { Deed, History, Sample }
import ./index { Index }
import ./pacer { Budget, spendable }
import ./requests { Requests, Scope }
import ./routes { Routes }

pub const first_budget = 30

// The old crawler has had the site to itself for this long when ours takes over.
const past = 15 * day

pub type World {
  pub readonly now: Int,
  pub readonly docs: Docs,
  pub readonly ours: Crawl,
  pub readonly rival: Crawl,
  pub readonly budget: Budget,
  pub readonly habits: Habits,
  pub readonly requests: Requests,
  pub readonly history: History,
}
  claim @ours.agrees_with(@docs.routes) and @rival.agrees_with(@docs.routes)
  claim @ours.is_at(@now) and @rival.is_at(@now)
  // Nothing swaps a crawler for another, wipes its record of visits or puts off a page's turn.
  claim every method {
    @follows(old self, spendable(old @budget), old @habits.has(:retires_addresses))
  }
  // Every fetch is on one of those records.
  claim every method { Docs.fetch.calls.size <= @visit_count() - old @visit_count() }
  // Only the passing of time has any effect on a crawler.
  claim every method except [advance, tick_by_tick, step] {
    @now == old @now and @kept_secret(old self)
  }
  // Only the maintainer changes a setting, so none can be used to tip a crawler off.
  claim every method except [set_budget] { @budget == old @budget }
  claim every method except [set_habits] { @habits == old @habits }
  claim @requests.agree_with(@docs.pages, @ours.crawler.index, @now)
  claim @requests.are_listed(@ours.crawler.index, @docs.pages.size)
  // Only another request or a move can put one off.
  claim every method except [ask, move] {
    deadline.keeps_time(self, old self, spendable(old @budget))
  }
  // A page that has been fetched stays fetched, and stays in its section.
  claim every method {
    identical(@docs.pages, old @docs.pages)
      and @ours.crawler.index.is_as_new_as(old @ours.crawler.index)
  }
  // Only the maintainer opens a request, or closes one that's still owed a page.
  claim every method except [ask, cancel] {
    @requests.carry_on(old @requests, @docs.pages, @ours.crawler.index)
  }

// Time has only run forward since `before`, and both crawlers have carried on from where they were,
// at a pace of at least `per_hour` visits. `may_retire` says that ours had that habit at some time.
pub spec fn World.follows(self, before: World, per_hour: Int, may_retire: Bool) -> Bool {
  @now >= before.now
    and @ours.kept_turns(before.ours, before.now, @now, per_hour, may_retire)
    and @ours.kept_listed(before.ours, before.now, @now, per_hour)
    and @rival.kept_turns(before.rival, before.now, @now, per_hour, false)
}

// So what's claimed of each call is true of any run of calls, at the slowest pace among them.
pub proof fn runs_join(
  first: World,
  second: World,
  third: World,
  earlier: Int,
  later: Int,
  retired_earlier: Bool,
  retired_later: Bool,
) {
  require second.follows(first, earlier, retired_earlier),
    third.follows(second, later, retired_later)
  claim third.follows(first, min(earlier, later), retired_earlier or retired_later)
}

spec fn World.visit_count(self) -> Int { @ours.visit_times().size + @rival.visit_times().size }

// The figure is written out, so that the site's limit doesn't come from the code that keeps to it.
pub proof fn visits_are_30_seconds_apart(world: World) {
  claim are_apart(world.ours.visit_times(), 30) and are_apart(world.rival.visit_times(), 30)
}

spec fn are_apart(times: [Int], seconds: Int) -> Bool {
  every i in 1..times.size { times[i] - times[i - 1] >= seconds }
}

// Whatever has been moved, no two search entries have addresses that lead to the same page.
pub proof fn one_entry_for_each_page(world: World) {
  claim lists_each_page_once(world.ours.crawler.index, world.docs.routes)
  claim lists_each_page_once(world.rival.crawler.index, world.docs.routes)
}

spec fn lists_each_page_once(index: Index, routes: Routes) -> Bool {
  every a, first in index.entries {
    every b, second in index.entries {
      a == b or routes.page_at(first.address) != routes.page_at(second.address)
    }
  }
}

// The same in a reader's terms, which takes nothing about the routes on trust: each result leads
// somewhere, and no two lead to the same place.
pub fn results_lead_apart(world: World, first: Size, second: Size) -> Bool {
  claim result

  entries = world.ours.crawler.index.entries
  if not entries.has(first) or not entries.has(second) { return true }
  one = world.docs.landing(entries[first].address) else return false
  other = world.docs.landing(entries[second].address) else return false
  first == second or one != other
}

// Ours inherits the old crawler's index, and all that its visits showed.
pub fn World.new(seed: Int, topic_count: Size = catalog.topics.size) -> World {
  var docs = Docs(seed, topic_count, -past), history = History()
  docs.add_widget()
  docs.add_widget()
  var crawl = Crawl(docs, -past)
  for done in 0..past / tick {
    invariant crawl.is_at(done * tick - past)

    now = (done + 1) * tick - past
    docs.drift(now)
    _ = crawl.advance(docs, now, first_budget, no_habits)
    if now >= -2 * day and now % hour == 0 { history.add_sample(sample(docs, crawl, crawl, now)) }
  }

  // This widget is new, so that there's a family to see the crawler notice.
  docs.add_widget()
  history.add_event(0, :takeover)
  World {
    now: 0,
    docs,
    ours: crawl,
    rival: crawl,
    budget: first_budget,
    habits: first_habits,
    requests: Requests(),
    history,
  }
}

fn sample(docs: Docs, ours: Crawl, rival: Crawl, now: Int) -> Sample {
  Sample {
    at: now,
    ours: freshness.tally(docs, ours.crawler.index).share(),
    rival: freshness.tally(docs, rival.crawler.index).share(),
  }
}

pub fn World.sample(self) -> Sample { sample(@docs, @ours, @rival, @now) }

pub fn World.advance(edit self, ticks: Int) {
  claim @now == old @now + max(ticks, 0) * tick

  for _ in 0..ticks { @step() }
}

// The page never calls this. It shows that `advance` is only so many steps, so that a proof about
// one step covers all that it does.
pub fn World.tick_by_tick(edit self, ticks: Int) {
  claim same as World.advance

  for _ in 0..ticks { @step() }
}

fn World.step(edit self) {
  claim @now == old @now + tick

  // An address whose family is still under watch gets its turns too, for as long as it's open.
  claim every id in 0..old @ours.crawler.frontier.known.size {
    if old @ours.crawler.frontier.is_open(id, @habits) {
      @ours.kept_pace(old @ours, id, old @now, @now, spendable(@budget))
    }
  }

  // A retired address gets no visit.
  claim every id, known in old @ours.crawler.frontier.known {
    if @habits.has(:retires_addresses) and known.redirect == :retirable {
      @ours.crawler.frontier.known[id].last_visit == known.last_visit
    }
  }

  @now += tick
  @docs.drift(@now)
  fetch = @ours.advance(@docs, @now, @budget, @habits, @requests)
  @requests.note_fetch(fetch, @now)
  proof requests.follow_the_index(
    old @requests,
    @requests,
    @docs.pages,
    old @ours.crawler.index,
    @ours.crawler.index,
    fetch?.page,
    old @now,
    @now,
  )
  proof deadline.a_tick_keeps_time(
    old @ours,
    @ours,
    old @requests,
    @requests,
    fetch?.page,
    @docs.homes(),
    @now,
    spendable(@budget),
  )
  _ = @rival.advance(@docs, @now, @budget, no_habits)
  if @now % hour == 0 { @history.add_sample(@sample()) }
}

// Runs a step of two worlds that have the same crawler, time, settings and requests, and may differ
// in all else. Our crawler asks both sites for the same address, and comes out the same unless they
// give different replies. So it learns nothing from the rest of the site, the score or the old
// crawler.
pub fn keeps_ours_in_the_dark(take one: World, take other: World) -> ProofOnly<Bool> {
  claim result

  spec is_alike = identical(one.ours, other.ours)
    and identical(one.requests, other.requests)
    and (one.now, one.budget, one.habits) == (other.now, other.budget, other.habits)
  one.step()
  other.step()
  asked = one.ours.fetched_at(one.now)
  is_asked_of_both = asked == other.ours.fetched_at(other.now)
  is_told_apart = asked is some(address) and one.docs.fetch(address) != other.docs.fetch(address)
  proof_only(
    if is_alike {
      is_asked_of_both
        and (is_told_apart
          or identical(one.ours, other.ours) and identical(one.requests, other.requests))
    }
  )
}

// The crawlers are told nothing of what the maintainer has done to the site.
spec fn World.kept_secret(self, before: World) -> Bool {
  identical(@ours, before.ours) and identical(@rival, before.rival)
}

// Returns how many pages were rewritten.
pub fn World.publish(edit self, release: Release) -> Int {
  @history.add_sample(@sample())
  count = @docs.publish(release)
  @note(:release(@docs.version.text()))
  count
}

pub fn World.move(edit self, section: Section) {
  @history.add_sample(@sample())
  @docs.move(section)
  @note(:move(section))
}

pub fn World.rewrite(edit self, page: Size) { @docs.rewrite(page) }

pub fn World.add_widget(edit self) {
  widget = @docs.next_widget() else return
  @docs.add_widget()
  @note(:widget(widget))
}

pub fn World.set_budget(edit self, budget: Budget, continues_drag: Bool = false) {
  claim @budget == budget

  @budget = budget
  @history.add_budget(@now, budget, continues_drag)
}

pub fn World.set_habits(edit self, habits: Habits) {
  claim @habits == habits

  for habit in Habit.all {
    is_on = habits.has(habit)
    if is_on != @habits.has(habit) { @history.add_event(@now, :habit(habit, is_on)) }
  }

  @habits = habits
}

pub fn World.ask(edit self, scope: Scope) {
  require every id in 0..@docs.pages.size { @ours.crawler.index.entries.has(id) }
  claim @requests.open.get(scope)?.asked_at == @now
    and @requests.differ_only_in(scope, old @requests)

  @requests.ask(scope, @docs.pages, @now)
  prove every wait in @requests.open[scope].waiting { @ours.crawler.index.entries.has(wait.page) }
  prove @requests.are_listed(@ours.crawler.index, @docs.pages.size)
  match scope {
    :page(_) => {}
    :section(section) => @history.add_event(@now, :recrawl(section))
    :site => @history.add_event(@now, :recrawl(none))
  }
}

pub fn World.cancel(edit self, scope: Scope) {
  claim not @requests.open.has(scope) and @requests.differ_only_in(scope, old @requests)

  @requests.cancel(scope)
  proof deadline.a_cancel_keeps_time(@ours, old @requests, @requests, @docs.homes(), @now)
}

// The sample puts a sudden jump on the chart at the moment that it happened.
fn World.note(edit self, deed: Deed) {
  @history.add_event(@now, deed)
  @history.add_sample(@sample())
}

// A request that nobody cancels or replaces is open exactly until each of its pages has been
// fetched since it was made.
pub proof fn finishes_when_all_are_fetched(before: World, after: World, scope: Scope) {
  require after.requests.carry_on(before.requests, after.docs.pages, after.ours.crawler.index)
  claim if before.requests.open.get(scope) is some(request) {
    after.requests.open.has(scope) == any id, page in after.docs.pages {
      scope.covers(id, page)
        and not (after.ours.crawler.index.entries.get(id) is some(entry)
          and entry.fetched_at > request.asked_at)
    }
  }

  if after.requests.open.get(scope) is some(request) {
    prove request.waits_on(request.waiting[0].page)
  }
}
