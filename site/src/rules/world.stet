// The whole simulation: one site, our crawler, and the old crawler as it would have gone on. The
// old one is a what-if, so each of the two has the site's allowed rate to itself.
import ./catalog { Section }
import ./clock { day, hour, tick }
import ./crawl { Crawl }
import ./crawler { Habits, no_habits }
import ./docs { Docs, Release }
import ./freshness
import ./history { Deed, History, Sample }
import ./index { Index }
import ./pacer { Budget }
import ./routes { Routes }

pub const first_budget = 30

// The old crawler has had the site to itself for this long when ours takes over.
const past = 15 * day

pub type World {
  pub readonly now: Int,
  pub readonly docs: Docs,
  pub readonly ours: Crawl,
  pub readonly rival: Crawl,
  pub readonly budget: Budget,
  pub readonly habits: Habits,
  pub readonly history: History,
}
  claim @ours.agrees_with(@docs.routes) and @rival.agrees_with(@docs.routes)
  // Nothing swaps a crawler for another, or wipes its record of visits.
  claim every method {
    @now >= old @now
      and @ours.carries_on(old @ours, old @now, @now)
      and @rival.carries_on(old @rival, old @now, @now)
  }
  // Every fetch is on one of those records.
  claim every method { Docs.fetch.calls.size <= @visit_count() - old @visit_count() }
  // Only the passing of time has any effect on a crawler.
  claim every method except [advance, step] { @now == old @now and @kept_secret(old self) }
  // Only the maintainer changes a setting, so none can be used to tip a crawler off.
  claim every method except [set_budget] { @budget == old @budget }
  claim every method except [set_habits] { @habits == old @habits }

spec fn World.visit_count(self) -> Int { @ours.visit_times().size + @rival.visit_times().size }

// The figure is written out, so that the site's limit doesn't come from the code that keeps to it.
pub proof fn visits_are_30_seconds_apart(world: World) {
  claim are_apart(world.ours.visit_times(), 30) and are_apart(world.rival.visit_times(), 30)
}

spec fn are_apart(times: [Int], seconds: Int) -> Bool {
  every i in 1..times.size { times[i] - times[i - 1] >= seconds }
}

// Whatever has been moved, no two search entries have addresses that lead to the same page.
pub proof fn one_entry_for_each_page(world: World) {
  claim lists_each_page_once(world.ours.crawler.index, world.docs.routes)
  claim lists_each_page_once(world.rival.crawler.index, world.docs.routes)
}

spec fn lists_each_page_once(index: Index, routes: Routes) -> Bool {
  every a, first in index.entries {
    every b, second in index.entries {
      a == b or routes.page_at(first.address) != routes.page_at(second.address)
    }
  }
}

// Ours inherits the old crawler's index, and all that its visits showed.
pub fn World.new(seed: Int, topic_count: Size = catalog.topics.size) -> World {
  var docs = Docs(seed, topic_count, -past), history = History()
  docs.add_widget()
  docs.add_widget()
  var crawl = Crawl(docs, -past)
  for step in 1..=past / tick {
    now = step * tick - past
    docs.drift(now)
    crawl.advance(docs, now, first_budget, no_habits)
    if now >= -2 * day and now % hour == 0 { history.add_sample(sample(docs, crawl, crawl, now)) }
  }

  // This widget is new, so that there's a family to see the crawler notice.
  docs.add_widget()
  history.add_event(0, :takeover)
  World {
    now: 0,
    docs,
    ours: crawl,
    rival: crawl,
    budget: first_budget,
    habits: Habits {},
    history,
  }
}

fn sample(docs: Docs, ours: Crawl, rival: Crawl, now: Int) -> Sample {
  Sample {
    at: now,
    ours: freshness.tally(docs, ours.crawler.index).share(),
    rival: freshness.tally(docs, rival.crawler.index).share(),
  }
}

pub fn World.sample(self) -> Sample { sample(@docs, @ours, @rival, @now) }

pub fn World.advance(edit self, ticks: Int) {
  claim @now == old @now + max(ticks, 0) * tick

  for _ in 0..ticks { @step() }
}

fn World.step(edit self) {
  claim @now == old @now + tick

  @now += tick
  @docs.drift(@now)
  @ours.advance(@docs, @now, @budget, @habits)
  @rival.advance(@docs, @now, @budget, no_habits)
  if @now % hour == 0 { @history.add_sample(@sample()) }
}

// The crawlers are told nothing of what the maintainer has done to the site.
spec fn World.kept_secret(self, before: World) -> Bool {
  identical(@ours, before.ours) and identical(@rival, before.rival)
}

// Returns how many pages were rewritten.
pub fn World.publish(edit self, release: Release) -> Int {
  @history.add_sample(@sample())
  count = @docs.publish(release)
  @note(:release(@docs.version.text()))
  count
}

pub fn World.move(edit self, section: Section) {
  @history.add_sample(@sample())
  @docs.move(section)
  @note(:move(section))
}

pub fn World.rewrite(edit self, page: Size) { @docs.rewrite(page) }

pub fn World.add_widget(edit self) {
  widget = @docs.next_widget() else return
  @docs.add_widget()
  @note(:widget(widget))
}

pub fn World.set_budget(edit self, budget: Budget) {
  claim @budget == budget

  @budget = budget
  @history.add_event(@now, :budget(budget))
}

pub fn World.set_habits(edit self, habits: Habits) {
  claim @habits == habits

  @habits = habits
  @history.add_event(@now, :habits)
}

// The sample puts a sudden jump on the chart at the moment that it happened.
fn World.note(edit self, deed: Deed) {
  @history.add_event(@now, deed)
  @history.add_sample(@sample())
}
