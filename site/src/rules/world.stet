// The whole simulation: one site, our crawler, and the old crawler as it would have gone on. The
// old one is a what-if, so each of the two has the site's allowed rate to itself.
//
// A claim's comment begins with the rule that it serves, by its name in README.md.
import ./catalog { Section }
import ./clock { day, hour, tick }
import ./crawl { Crawl }
import ./deadline
import ./docs { Docs, Release }
import ./freshness
import ./habits { Habit, Habits, first_habits, no_habits }
import ./history { Deed, History, Sample }
import ./index { Index }
import ./pacer { Budget, spendable }
import ./requests { Requests, Scope }
import ./routes { Routes }

part proofs/world

pub const first_budget = 30

// The old crawler has had the site to itself for this long when ours takes over.
const past = 15 * day

pub type World {
  pub readonly now: Int,
  pub readonly docs: Docs,
  pub readonly ours: Crawl,
  pub readonly rival: Crawl,
  pub readonly budget: Budget,
  pub readonly habits: Habits,
  pub readonly requests: Requests,
  pub readonly history: History,
}
  // Entries: each entry's address leads to the entry's own page.
  claim @ours.agrees_with(@docs.routes) and @rival.agrees_with(@docs.routes)
  // Turns: both crawlers keep up with the clock.
  claim @ours.is_at(@now) and @rival.is_at(@now)
  // Rate and Turns: nothing swaps a crawler for another, wipes its record of visits or puts off a
  // page's turn.
  claim every method {
    @follows(old self, spendable(old @budget), old @habits.has(:retires_addresses))
  }
  // Rate: every fetch is on one of those records.
  claim every method { Docs.fetch.calls.size <= @visit_count() - old @visit_count() }
  // Knowledge: only the passing of time has any effect on a crawler.
  claim every method except [advance, tick_by_tick, step] {
    @now == old @now and @kept_secret(old self)
  }
  // Knowledge: only the maintainer changes a setting, so none can be used to tip a crawler off.
  claim every method except [set_budget] { @budget == old @budget }
  claim every method except [set_habits] { @habits == old @habits }
  // Requests: each waits on just the pages that it's owed, and those are all listed.
  claim @requests.agree_with(@docs.pages, @ours.crawler.index, @now)
  claim @requests.are_listed(@ours.crawler.index, @docs.pages.size)
  // Requests: a page that has been fetched stays fetched, and stays in its section.
  claim every method {
    identical(@docs.pages, old @docs.pages)
      and @ours.crawler.index.is_as_new_as(old @ours.crawler.index)
  }
  // Requests: only the maintainer opens one, or closes one that's still owed a page.
  claim every method except [ask, cancel] {
    @requests.carry_on(old @requests, @docs.pages, @ours.crawler.index)
  }
  // Deadlines: only another request or a move can put one off.
  claim every method except [ask, move] {
    deadline.keeps_time(self, old self, spendable(old @budget))
  }

// Ours inherits the old crawler's index, and all that its visits showed.
pub fn World.new(seed: Int, topic_count: Size = catalog.topics.size) -> World {
  var docs = Docs(seed, topic_count, -past), history = History()
  docs.add_widget()
  docs.add_widget()
  var crawl = Crawl(docs, -past)
  for done in 0..past / tick {
    invariant crawl.is_at(done * tick - past)

    now = (done + 1) * tick - past
    docs.drift(now)
    _ = crawl.advance(docs, now, first_budget, no_habits)
    if now >= -2 * day and now % hour == 0 { history.add_sample(sample(docs, crawl, crawl, now)) }
  }

  // This widget is new, so that there's a family to see the crawler notice.
  docs.add_widget()
  history.add_event(0, :takeover)
  World {
    now: 0,
    docs,
    ours: crawl,
    rival: crawl,
    budget: first_budget,
    habits: first_habits,
    requests: Requests(),
    history,
  }
}

pub fn World.advance(edit self, ticks: Int) {
  claim @now == old @now + max(ticks, 0) * tick

  for _ in 0..ticks { @step() }
}

fn World.step(edit self) {
  claim @now == old @now + tick

  // Turns: an address whose family is still under watch gets them too, for as long as it's open.
  claim every id in 0..old @ours.crawler.frontier.known.size {
    if old @ours.crawler.frontier.is_open(id, @habits) {
      @ours.kept_pace(old @ours, id, old @now, @now, spendable(@budget))
    }
  }

  // Retiring: a retired address gets no visit.
  claim every id, known in old @ours.crawler.frontier.known {
    if @habits.has(:retires_addresses) and known.redirect == :retirable {
      @ours.crawler.frontier.known[id].last_visit == known.last_visit
    }
  }

  @now += tick
  @docs.drift(@now)
  fetch = @ours.advance(@docs, @now, @budget, @habits, @requests)
  @requests.note_fetch(fetch, @now)
  proof a_step_keeps_requests(old self, @requests, @ours.crawler.index, fetch?.page)
  proof deadline.a_tick_keeps_time(old self, @ours, @requests, fetch?.page)
  _ = @rival.advance(@docs, @now, @budget, no_habits)
  if @now % hour == 0 { @history.add_sample(@sample()) }
}

fn sample(docs: Docs, ours: Crawl, rival: Crawl, now: Int) -> Sample {
  Sample {
    at: now,
    ours: freshness.tally(docs, ours.crawler.index).share(),
    rival: freshness.tally(docs, rival.crawler.index).share(),
  }
}

pub fn World.sample(self) -> Sample { sample(@docs, @ours, @rival, @now) }

// The rest is what the maintainer can do.

// Returns how many pages were rewritten.
pub fn World.publish(edit self, release: Release) -> Int {
  @history.add_sample(@sample())
  count = @docs.publish(release)
  @note(:release(@docs.version.text()))
  count
}

pub fn World.move(edit self, section: Section) {
  @history.add_sample(@sample())
  @docs.move(section)
  @note(:move(section))
}

pub fn World.rewrite(edit self, page: Size) { @docs.rewrite(page) }

pub fn World.add_widget(edit self) {
  widget = @docs.next_widget() else return
  @docs.add_widget()
  @note(:widget(widget))
}

pub fn World.set_budget(edit self, budget: Budget, continues_drag: Bool = false) {
  claim @budget == budget

  @budget = budget
  @history.add_budget(@now, budget, continues_drag)
}

pub fn World.set_habits(edit self, habits: Habits) {
  claim @habits == habits

  for habit in Habit.all {
    is_on = habits.has(habit)
    if is_on != @habits.has(habit) { @history.add_event(@now, :habit(habit, is_on)) }
  }

  @habits = habits
}

pub fn World.ask(edit self, scope: Scope) {
  require every id in 0..@docs.pages.size { @ours.crawler.index.entries.has(id) }

  // Requests: this one starts now, and every other is as it was.
  claim @requests.open.get(scope)?.asked_at == @now
    and @requests.differ_only_in(scope, old @requests)

  @requests.ask(scope, @docs.pages, @now)
  prove every wait in @requests.open[scope].waiting { @ours.crawler.index.entries.has(wait.page) }
  prove @requests.are_listed(@ours.crawler.index, @docs.pages.size)
  match scope {
    :page(_) => {}
    :section(section) => @history.add_event(@now, :recrawl(section))
    :site => @history.add_event(@now, :recrawl(none))
  }
}

pub fn World.cancel(edit self, scope: Scope) {
  // Requests: this one goes, and every other is as it was.
  claim not @requests.open.has(scope) and @requests.differ_only_in(scope, old @requests)

  @requests.cancel(scope)
  proof deadline.a_cancel_keeps_time(@ours, old @requests, @requests, @docs.homes(), @now)
}

// The sample puts a sudden jump on the chart at the moment that it happened.
fn World.note(edit self, deed: Deed) {
  @history.add_event(@now, deed)
  @history.add_sample(@sample())
}
