import ./docs { Widget }
import ./freshness
import ./helpers { Step, run, take_step }
import ./report

// The mean outdated share on the full site, over the second and third weeks.
fn settled_share(habits: Habits, budget: Budget = first_budget) -> F64 {
  var world = World(1)
  world.set_habits(habits)
  world.set_budget(budget)
  run(edit world, 21 * day)
  world.history.samples.sum(sample => sample.ours) / F64(world.history.samples.size)
}

test "the new crawler halves the outdated share, and each of its habits helps" {
  set_time_limit(120s)
  best = settled_share(first_habits)
  expect best * 2.0 < settled_share(no_habits)
  expect best < settled_share(first_habits.switched(:learns_rates, false))
  expect best < settled_share(first_habits.switched(:weighs_readers, false))
  expect best < settled_share(first_habits.switched(:excludes_families, false))
}

test "a larger budget keeps more searches fresh" {
  set_time_limit(120s)
  expect settled_share(first_habits, budget: 60) * 2.0 < settled_share(first_habits, budget: 10)
}

test "for 60 days on a budget of 120, each busy page's guess is at least half as fast as its finds" {
  set_time_limit(240s)
  var world = World(1)
  world.set_budget(120)
  for days_crawled in 16..=75 {
    run(edit world, day)
    for _, entry in world.ours.crawler.index.entries {
      if entry.changes_seen < 10 { continue }
      expect 1.0 / entry.belief.rate <= 2.0 * F64(days_crawled) / F64(entry.changes_seen)
    }
  }
}

test "with no habits, ours does just what the old crawler does" {
  var world = World(1, topic_count: 2)
  world.set_habits(no_habits)
  world.move(:api)
  run(edit world, 2 * day)
  expect world.ours.log == world.rival.log
}

fn visits_duplicates_after(crawl: Crawl, time: Int) -> Bool {
  crawl.crawler.frontier.known.any(
    known => known.is_duplicate and known.last_visit is some(at) and at > time
  )
}

test "it excludes each widget's family, and keeps the error pages even when they move" {
  var world = World(1)
  world.move(:errors)
  run(edit world, 3 * day)
  expect world.ours.crawler.frontier.families
      .map(family => (family.name, family.is_endless()))
      .sorted()
    == [
      ("/api/index?sort=*", true),
      ("/changelog/index?month=*", true),
      ("/errors/show?code=*", false),
      ("/problems/show?code=*", false),
      ("/start/index?session=*", true),
    ]

  // The old crawler meets its duplicates in bunches, once in each round of about five days.
  run(edit world, 6 * day)
  expect visits_duplicates_after(world.rival, 3 * day)
  expect not visits_duplicates_after(world.ours, 3 * day)
}

test "a redirect doesn't count against a family, so one whose section moves early stays open" {
  var world = World(1)
  count = world.ours.crawler.frontier.families.size
  while world.ours.crawler.frontier.families.size == count { world.advance(1) }
  world.move(:start)
  moved_at = world.now
  run(edit world, 3 * day)

  frontier = world.ours.crawler.frontier
  family = frontier.families[count]
  expect (family.name, family.members, family.duplicates) == ("/start/index?session=*", 5, 0)
  for known in frontier.known {
    if known.family == count { expect known.last_visit is some(time) and time > moved_at }
  }
}

test "with every widget live, each one's family is excluded within ten days, and no other is" {
  var world = World(1)
  for _ in Widget.all { world.add_widget() }
  run(edit world, 10 * day)
  excluded = world.ours.crawler.frontier.families.filter(family => family.is_endless())
  expect excluded.map(family => family.name).sorted()
    == Widget.all.map(widget => "{widget.section.folders[0]}/index?{widget.parameter}=*").sorted()
}

test "on the smallest budget, even the least-read page gets its turn" {
  var world = World(1, topic_count: 2)
  world.set_budget(5)
  run(edit world, 7 * day)
  frontier = world.ours.crawler.frontier
  for id, known in frontier.known {
    if known.family is none { expect known.last_visit is some(time) and time > 0 }
  }
}

// Follows an address as a reader's browser would, and returns the address that it ends at.
fn landing(docs: Docs, address: Str) -> Text {
  match docs.fetch(address) {
    :found(fetched) => fetched.home
    :redirect(target) => target
    :missing => panic("{address} is in the index, but leads nowhere")
  }
}

test "whatever the maintainer does, the rules hold and the index catches up" (steps: List<Step>) {
  set_time_limit(120s)
  var world = World(1, topic_count: 1)
  for step in steps {
    take_step(edit world, step)
    entries = world.ours.crawler.index.entries.values()
    expect entries.size == 68
    expect Set.of(entries.map(entry => landing(world.docs, entry.address))).size == 68
    log = world.ours.log
    for i in 1..log.size { expect log[i].at - log[i - 1].at >= 30 }
  }

  revisions = copy world.docs.revisions
  world.set_habits(first_habits)
  world.set_budget(120)
  run(edit world, day)
  expect freshness.tally(world.docs, world.ours.crawler.index).old_links == 0
  for page, entry in world.ours.crawler.index.entries {
    expect entry.revision.edit_count() >= revisions[page]
  }
}

test "the old crawler always has the same budget as ours" {
  var world = World(1, topic_count: 1)
  world.set_budget(75)
  run(edit world, day)
  expect (world.ours.log.size, world.rival.log.size) == (1800, 1800)
}

test "nothing that's done to the site reaches ours before a reply shows it" (
  shared: List<Step>,
  secret: List<Step>,
) {
  set_time_limit(120s)
  var world = World(1, topic_count: 1)
  for step in shared { take_step(edit world, step) }
  var twin = copy world
  for step in secret {
    if step is :publish(_) | :move(_) | :rewrite(_) | :add_widget { take_step(edit twin, step) }
  }

  for _ in 0..2 * hour / tick {
    world.advance(1)
    twin.advance(1)
    asked = world.ours.fetched_at(world.now)
    expect twin.ours.fetched_at(twin.now) == asked
    if asked is some(address) and twin.docs.fetch(address) != world.docs.fetch(address) { return }
    expect twin.ours.crawler == world.ours.crawler
  }
}

test "advancing by several ticks is just that many steps" {
  ticks = each(-1, 0, 1, 400)
  var world = World(1, topic_count: 1), twin = copy world
  world.advance(ticks)
  twin.tick_by_tick(ticks)
  expect world.now == max(ticks, 0) * 10 and twin.now == world.now
  expect twin.ours.crawler == world.ours.crawler and twin.rival.crawler == world.rival.crawler
}

test "each flip keeps its flag, and so does each budget that any time was spent on" (
  steps: List<Step>,
) {
  set_time_limit(120s)
  var world = World(1, topic_count: 1), expected = List<history.Event>()
  for step in steps {
    at = world.now
    if step is :budget(budget) {
      expected.retain(event => event.deed is not :budget(_) or event.at < at)
      expected.push(history.Event { at, deed: :budget(budget) })
    }

    if step is :habits(habits) {
      for i, is_on in habits.switches {
        if is_on == world.habits.switches[i] { continue }
        expected.push(history.Event { at, deed: :habit(Habit.all[i], is_on) })
      }
    }

    take_step(edit world, step)
    expect world.history.events.filter(event => event.deed is :budget(_) | :habit(_, _)) == expected
  }
}

// A checksum of the time, address and reason of each visit in the log.
fn checksum(crawl: Crawl) -> Int {
  var sum = 0
  for row in report.visits(crawl) {
    for byte in "{row.at} {row.address} {row.reason}".bytes {
      sum = (sum * 257 + Int(byte)) % 1000003
    }
  }

  sum
}

// The old crawler's checksums must never change. Ours change only with how it guesses or chooses.
test "if nothing is asked for, both crawlers make the visits that are pinned here" {
  set_time_limit(120s)
  var world = World(1)
  days: List<(Step, Int, Int)> = [
    (:publish(:major), 15310, 698012),
    (:move(:guides), 282735, 85910),
    (:habits(first_habits.switched(:learns_rates, false)), 592536, 643040),
    (:move(:guides), 887481, 866668),
    (:habits(no_habits), 758642, 96034),
    (:move(:errors), 649228, 372052),
    (:habits(first_habits), 948473, 460167),
    (:budget(150), 307279, 412779),
  ]
  for (step, ours, rival) in days {
    take_step(edit world, step)
    run(edit world, day)
    expect (checksum(world.ours), checksum(world.rival)) == (ours, rival)
  }
}

// The API reference moves all the way round.
test "if nothing is retired, both crawlers make the visits that are pinned here" {
  var world = World(1, topic_count: 2)
  steps: List<Step> = [
    :move(:api), :ask_for_site, :move(:api), :ask_for_section(:api), :move(:api), :cancel(0),
    :habits(no_habits), :move(:errors), :ask_for_site, :move(:start),
  ]
  for step in steps {
    take_step(edit world, step)
    run(edit world, 2 * hour)
  }

  run(edit world, 4 * hour)
  expect (checksum(world.ours), checksum(world.rival)) == (569073, 35698)
}

test "the old crawler takes no requests" {
  var world = World(1, topic_count: 2), twin = copy world
  world.ask(:site)
  run(edit world, 6 * hour)
  run(edit twin, 6 * hour)
  expect world.rival.log == twin.rival.log and world.ours.log != twin.ours.log
}
