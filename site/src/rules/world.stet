// The whole simulation: one site, our crawler, and the old crawler as it would have gone on. The
// old one is a what-if, so each of the two has the site's allowed rate to itself.
import ./catalog { Section }
import ./clock { day, hour, tick }
import ./crawl { Crawl }
import ./crawler { Habits, no_habits }
import ./docs { Docs, Release }
import ./freshness
import ./history { Deed, History, Sample }
import ./index { Index }
import ./pacer { Budget }
import ./routes { Routes }

pub const first_budget = 30

// The old crawler has had the site to itself for this long when ours takes over.
const past = 15 * day

pub type World {
  pub readonly now: Int,
  pub readonly docs: Docs,
  pub readonly ours: Crawl,
  pub readonly rival: Crawl,
  pub readonly budget: Budget,
  pub readonly habits: Habits,
  pub readonly history: History,
}
  claim @ours.agrees_with(@docs.routes) and @rival.agrees_with(@docs.routes)

// Whatever has been moved, no two search entries have addresses that lead to the same page.
pub proof fn one_entry_for_each_page(world: World) {
  claim lists_each_page_once(world.ours.crawler.index, world.docs.routes)
  claim lists_each_page_once(world.rival.crawler.index, world.docs.routes)
}

spec fn lists_each_page_once(index: Index, routes: Routes) -> Bool {
  every a, first in index.entries {
    every b, second in index.entries {
      a == b or routes.page_at(first.address) != routes.page_at(second.address)
    }
  }
}

// Ours inherits the old crawler's index, and all that its visits showed.
pub fn World.new(seed: Int, topic_count: Size = catalog.topics.size) -> World {
  var docs = Docs(seed, topic_count, -past), history = History()
  docs.add_widget()
  docs.add_widget()
  var crawl = Crawl(docs, -past)
  for step in 1..=past / tick {
    now = step * tick - past
    docs.drift(now)
    crawl.advance(docs, now, first_budget, no_habits)
    if now >= -2 * day and now % hour == 0 { history.add_sample(sample(docs, crawl, crawl, now)) }
  }

  // This widget is new, so that there's a family to see the crawler notice.
  docs.add_widget()
  history.add_event(0, :takeover)
  World {
    now: 0,
    docs,
    ours: crawl,
    rival: crawl,
    budget: first_budget,
    habits: Habits {},
    history,
  }
}

fn sample(docs: Docs, ours: Crawl, rival: Crawl, now: Int) -> Sample {
  Sample {
    at: now,
    ours: freshness.tally(docs, ours.crawler.index).share(),
    rival: freshness.tally(docs, rival.crawler.index).share(),
  }
}

pub fn World.sample(self) -> Sample { sample(@docs, @ours, @rival, @now) }

pub fn World.advance(edit self, ticks: Int) {
  for _ in 0..ticks {
    @now += tick
    @docs.drift(@now)
    @ours.advance(@docs, @now, @budget, @habits)
    @rival.advance(@docs, @now, @budget, no_habits)
    if @now % hour == 0 { @history.add_sample(@sample()) }
  }
}

// The crawlers are told nothing of what the maintainer has done to the site.
spec fn World.kept_secret(self, before: World) -> Bool {
  identical(@ours, before.ours) and identical(@rival, before.rival)
}

// Returns how many pages were rewritten.
pub fn World.publish(edit self, release: Release) -> Int {
  claim @kept_secret(old self)

  @history.add_sample(@sample())
  count = @docs.publish(release)
  @note(:release(@docs.version.text()))
  count
}

pub fn World.move(edit self, section: Section) {
  claim @kept_secret(old self)

  @history.add_sample(@sample())
  @docs.move(section)
  @note(:move(section))
}

pub fn World.rewrite(edit self, page: Size) {
  claim @kept_secret(old self)

  @docs.rewrite(page)
}

pub fn World.add_widget(edit self) {
  claim @kept_secret(old self)

  widget = @docs.next_widget() else return
  @docs.add_widget()
  @note(:widget(widget))
}

pub fn World.set_budget(edit self, budget: Budget) {
  @budget = budget
  @history.add_event(@now, :budget(budget))
}

pub fn World.set_habits(edit self, habits: Habits) {
  @habits = habits
  @history.add_event(@now, :habits)
}

// The sample puts a sudden jump on the chart at the moment that it happened.
fn World.note(edit self, deed: Deed) {
  @history.add_event(@now, deed)
  @history.add_sample(@sample())
}
