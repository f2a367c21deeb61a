// Retiring old addresses, which takes the frontier, the crawler and the world together.
import ./catalog { Section }
import ./clock { day, hour, tick }
import ./freshness
import ./habits { Habits, first_habits }
import ./helpers { Step, run, take_step }
import ./world { World }

const retiring = first_habits.switched(:retires_addresses, true)

// A slow model of "Retiring old addresses" in README.md. It sees only which addresses are visited,
// and asks the site what they reply. `targets` has where each unfollowed redirect points.
data Model { targets: Map<Text, Text> = Map(), followed: Set<Text> = Set() }

// The old crawler has long since followed each of the sitemap's ancient addresses.
fn inherited(world: World) -> Model {
  Model { followed: Set.of(world.docs.sitemap().filter(address => address.starts_with("/wiki/"))) }
}

fn Model.retired(self, world: World) -> List<Text> {
  crawler = world.ours.crawler
  needed =
    crawler.index.entries.values().map(entry => entry.address) + crawler.leads.forwarded.values()
  var retired = List<Text>()
  for address in @followed {
    if not needed.has(address) { retired.push(address) }
  }

  retired.sorted()
}

fn Model.forget(edit self, address: Str) {
  @targets.swap_remove(address)
  @followed.swap_remove(address)
}

fn Model.watch(edit self, edit world: World, ticks: Int) {
  var retired = @retired(world)
  for _ in 0..ticks {
    world.advance(1)
    address = world.ours.fetched_at(world.now) else continue
    expect not (world.habits.has(:retires_addresses) and retired.has(address))
    reply = world.docs.fetch(address)
    @forget(world.docs.landing(address) else panic("every known address leads to a page"))
    if reply is :redirect(target) {
      if not @followed.has(address) { @targets[address] = target }
    } else {
      @forget(address)
    }

    for from in @targets.keys().filter(from => @targets[from] == address) {
      @targets.swap_remove(from)
      @followed.add(from)
    }

    retired = @retired(world)
    retirable = world.ours.crawler.frontier.known.filter(known => known.redirect == :retirable)
    expect retirable.map(known => known.address).sorted() == retired
    expect world.ours.crawler.frontier.retirable_count() == retired.size
  }
}

// A move comes before each step, so that sections often move again before they've been followed.
test "whatever is done, addresses are retired as the model says, and then get no visits" (
  steps: List<(Bool, Step, u8)>,
) {
  set_time_limit(120s)
  var world = World(1, topic_count: 1), model = inherited(world)
  world.set_habits(retiring)
  world.set_budget(120)
  for (moves, step, ticks) in steps {
    if moves { world.move(:api) }
    if step is :wait(hours) {
      model.watch(edit world, hours * 90)
    } else {
      take_step(edit world, step)
    }

    model.watch(edit world, ticks % 64)
  }
}

test "a page that moves again at any moment of its recrawl is still followed to the end" {
  (habits, ticks) = (each(retiring, Habits.of([:retires_addresses])), each(3, 6, 9, 12))
  var world = World(1, topic_count: 1), model = inherited(world)
  world.set_habits(habits)
  world.set_budget(120)
  for _ in 0..12 {
    world.move(:archive)
    world.ask(:page(66))
    model.watch(edit world, ticks)
  }

  model.watch(edit world, 30)
  expect world.requests.open.is_empty()
  expect world.ours.crawler.index.entries[66].address == world.docs.home(66)
}

test "a section that moves back to a retired folder is found there, and its others are retired" {
  set_time_limit(120s)
  habits = retiring
    .switched(:learns_rates, each(false, true))
    .switched(:weighs_readers, each(false, true))
    .switched(:excludes_families, each(false, true))
  var world = World(1, topic_count: 1)
  world.set_habits(habits)
  world.set_budget(120)
  for _ in 0..4 {
    world.move(:cli)
    run(edit world, 2 * day)
    expect freshness.tally(world.docs, world.ours.crawler.index).old_links == 0
  }

  // The three ancient addresses, and two for each of the section's nine pages.
  expect world.ours.crawler.frontier.retirable_count() == 3 + 2 * 9
  expect not world.ours.log.any(visit => visit.finding == :redirect)
}

test "turning it off gives every retired address a turn again" {
  var world = World(1, topic_count: 1)
  world.set_habits(retiring)
  world.move(:cli)
  run(edit world, 3 * day)
  world.set_habits(first_habits)
  run(edit world, 2 * hour)
  redirected = world.ours.log.into_list().filter(visit => visit.finding == :redirect)
  expect Set.of(redirected.map(visit => visit.id)).size == 3 + 9
}

test "the old crawler retires nothing" {
  var world = World(1, topic_count: 2)
  world.move(:api)
  var twin = copy world
  world.set_habits(retiring)
  run(edit world, 2 * day)
  run(edit twin, 2 * day)
  expect world.rival.log == twin.rival.log and world.ours.log != twin.ours.log
}
