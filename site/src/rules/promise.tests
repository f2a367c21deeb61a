import ./catalog { Section }
import ./docs { Release }
import ./habits { first_habits }
import ./helpers { Step, run, take_step }
import ./pacer { Budget }

// Takes each page's promise, and then runs the world until every one has had its turn, counting the
// visits as they're logged. `meddle` is called each hour. Returns the fewest visits left to spare.
fn expect_kept(edit world: World, meddle: fn(edit World)) -> Int {
  start = world.now
  var owed = Map<Text, Promise>(), visits = 0, least_spare = Int.max_value()
  for page, entry in world.ours.crawler.index.entries {
    owed[entry.address] = for_page(world, page) else panic("a listed page has a promise")
  }

  // If a listed address has just redirected, it may be retired before it has another turn.
  var leaving = Map<Size, Size>()
  for page, entry in world.ours.crawler.index.entries {
    id = world.ours.crawler.frontier.id_of(entry.address) else panic("a listed address is known")
    if world.ours.crawler.frontier.known[id].redirect is not none { leaving[page] = id }
  }

  expect owed.size == world.docs.pages.size
  last_day = owed.values().map(promise => promise.days).max() else 0
  while not owed.is_empty() and world.now - start < last_day * 86400 {
    if world.now % 3600 == 0 { meddle(edit world) }
    world.advance(1)
    address = world.ours.fetched_at(world.now) else continue
    visits += 1
    var served: List<Text> = [address]
    for page, id in leaving {
      known = world.ours.crawler.frontier.known[id]
      if not world.habits.has(:retires_addresses) or known.redirect != :retirable { continue }
      expect world.ours.crawler.index.entries[page].fetched_at > start
      served.push(known.address)
    }

    for promise in served.filter_map(other => owed.swap_remove(other)) {
      expect visits <= promise.visits and world.now - start <= promise.days * 86400
      least_spare = min(least_spare, promise.visits - visits)
    }
  }

  expect owed.is_empty()
  least_spare
}

test "every page of the full site has its turn in time, and some need every visit" {
  set_time_limit(120s)
  var world = World(1)
  run(edit world, day)
  expect expect_kept(edit world, (edit _) => {}) == 0
}

test "a promise is kept when the budget has just been changed" {
  (from, to) = (Budget(each(5, 150)), Budget(each(5, 7, 119, 120, 121, 150)))
  var world = World(1, topic_count: 2)
  world.set_budget(from)
  run(edit world, hour + 10)
  world.set_budget(to)
  _ = expect_kept(edit world, (edit _) => {})
}

test "a promise is kept whatever is done, short of lowering the budget" (
  earlier: List<Step>,
  later: List<Step>,
) {
  set_time_limit(120s)
  var world = World(1, topic_count: 1), steps = copy later
  for step in earlier { take_step(edit world, step) }
  budget = world.budget
  _ = expect_kept(edit world, (edit running) => {
    match steps.pop() {
      none | some(:wait(_)) => {}
      some(:budget(other)) => running.set_budget(max(other, budget))
      some(step) => take_step(edit running, step)
    }
  })
}

test "a promise that's made while a redirect is being followed is kept at the new address" {
  var world = World(1, topic_count: 1)
  world.set_habits(first_habits.switched(:retires_addresses, true))
  world.move(:api)
  while world.ours.log.last() is not some(visit) or visit.at <= 0 or visit.finding != :redirect {
    world.advance(1)
  }

  expect world.ours.fetched_at(world.now) is some(address) and address.starts_with("/api/")
  _ = expect_kept(edit world, (edit _) => {})
}

test "a page that has moved is fetched at its new address within three visits of its turn" {
  var world = World(1, topic_count: 1)
  for section in Section.all { world.move(section) }
  var due = List<Int>(), visits = 0
  for page in 0..68 { due.push((for_page(world, page)?.visits else 0) + 3) }
  while visits < (due.max() else 0) {
    world.advance(1)
    if world.ours.fetched_at(world.now) is none { continue }
    visits += 1
    for page, entry in world.ours.crawler.index.entries {
      if visits >= due[page] { expect entry.address == world.docs.home(page) }
    }
  }
}

test "a page that isn't listed has no promise" {
  expect for_page(World(1, topic_count: 1), 68) is none
}

// No proof rules out a panic, which would stop the clock, and generated runs are short.
test "promises are still kept after a year of moves, releases, requests and changes of habit" {
  set_time_limit(120s)
  var world = World(1, topic_count: 1)
  for week in 0..52 {
    world.add_widget()
    world.move(Section.all[week % Section.all.size])
    _ = world.publish(Release.all[week % Release.all.size])
    world.set_habits(
      first_habits
        .switched(:learns_rates, week % 2 == 0)
        .switched(:excludes_families, week % 5 != 0)
        .switched(:retires_addresses, week % 7 < 4)
    )
    world.ask(if week % 4 == 0 { :site } else { :section(Section.all[week % Section.all.size]) })
    run(edit world, 7 * day)
  }

  _ = expect_kept(edit world, (edit _) => {})
}
