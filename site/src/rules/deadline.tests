import ./clock { hour }
import ./habits { no_habits }
import ./helpers { Step, run, take_step }
import ./pacer { Budget }
import ./requests { Scope }

fn times(world: World) -> Map<Scope, Int> {
  Map.of(world.requests.open.keys(), scope => (scope, done_by(world, world.requests.open[scope])))
}

// Each request that's still open has a time that's yet to come, and no later than it showed before.
fn expect_on_time(world: World, edit shown: Map<Scope, Int>) {
  before = replace(edit shown, times(world))
  for scope, time in shown { expect world.now < time <= before[scope] }
}

fn run_on_time(edit world: World, ticks: Int) {
  var shown = times(world)
  for _ in 0..ticks {
    world.advance(1)
    expect_on_time(world, edit shown)
  }
}

test "only a lower budget, another request or a move can put a request's time back" (
  steps: List<(Step, u8)>,
) {
  set_time_limit(120s)
  var world = World(1, topic_count: 1)
  for (step, ticks) in steps {
    var shown = times(world)
    is_excused = step is :ask_for_page(_) | :ask_for_section(_) | :ask_for_site | :move(_)
      or step is :budget(budget) and budget < world.budget
    take_step(edit world, step)
    if not is_excused { expect_on_time(world, edit shown) }
    run_on_time(edit world, ticks % 64)
  }

  while not world.requests.open.is_empty() {
    var shown = times(world)
    run(edit world, 10 * minute)
    expect_on_time(world, edit shown)
  }
}

test "a single page is fetched in the very minute that it showed, on any budget and at any turn" {
  (budget, has_moved) = (Budget(each(5, 7, 30, 119, 120, 150)), each(false, true))
  var start = World(1, topic_count: 1)
  start.set_habits(no_habits)
  start.set_budget(budget)
  start.ask(:section(:api))
  for _ in 0..10 {
    run(edit start, hour / budget)
    start.advance(1)
    var world = copy start
    if has_moved { world.move(:errors) }
    world.ask(:page(50))
    time = times(world)[:page(50)]
    run_on_time(edit world, (time - world.now) / 10)
    expect world.requests.finished.any(done => done.scope == :page(50) and time - done.at <= minute)
  }
}

test "a section keeps to its time when a request that had put its last page first is canceled" {
  var world = World(1, topic_count: 2)
  world.ask(:section(:changelog))
  while world.requests.open[:section(:changelog)].waiting.size > 1 { world.advance(1) }
  last = world.requests.open[:section(:changelog)].waiting[0].page
  world.ask(:site)
  world.ask(:page(last))
  var shown = times(world)
  world.cancel(:page(last))
  expect_on_time(world, edit shown)
  run_on_time(edit world, (shown[:section(:changelog)] - world.now) / 10)
  expect not world.requests.open.has(:section(:changelog))
}

test "a page that two requests are waiting on is counted once" {
  var world = World(1)
  world.ask(:site)
  alone = times(world)[:site]
  world.ask(:section(:api))
  world.ask(:page(0))

  // Its 2,408 pages take 1,203 rounds of five visits, and then two more, at two minutes a visit.
  expect times(world)[:site] == alone and alone == (1203 * 5 + 2) * 2 * minute
}
