import ./crawler { Reason }
import ./habits { first_habits, no_habits }
import ./helpers { Step, scope_of, take_step }
import ./world { World }

fn page(section: Section, searches: Int) -> Page {
  Page { title: "", slug: "", section, searches, changes_per_day: 1.0 }
}

const pages: List<Page> = [
  page(:guides, 5), page(:guides, 30), page(:api, 20), page(:api, 40), page(:guides, 5),
  page(:cli, 9),
]

fn asking(scopes: [Scope]) -> Requests {
  var requests = Requests()
  for scope in scopes { requests.ask(scope, pages, 0) }
  requests
}

fn fetch(edit requests: Requests, page: Size, now: Int = 0, has_changed: Bool = false) {
  requests.note_fetch(Fetch { page, has_changed }, now)
}

fn served(take requests: Requests) -> List<Int> {
  var order = List<Int>()
  while requests.next() is some(wait) {
    order.push(wait.page)
    fetch(edit requests, wait.page)
  }

  order
}

fn progress(requests: Requests) -> List<(Scope, Int, Int)> {
  requests.open.map((scope, request) => (scope, request.fetched(), request.changed))
}

test "single pages go first, oldest first, and then the most searched of any request" {
  expect served(asking([:section(:guides), :section(:api)])) == [3, 1, 2, 0, 4]
  expect served(asking([:page(4), :site, :page(2)])) == [4, 2, 3, 1, 5, 0]
  expect served(asking([:page(4), :page(2), :page(4)])) == [2, 4]
  expect served(asking([])).is_empty()
}

test "one fetch counts for every request that's waiting on its page, and only once" {
  var requests = asking([:site, :section(:guides), :section(:api), :page(1)])
  for _ in 0..2 { fetch(edit requests, 1, now: 60, has_changed: true) }
  fetch(edit requests, 0)
  expect progress(requests) == [(:site, 2, 1), (:section(:guides), 2, 1), (:section(:api), 0, 0)]
  expect requests.finished == [Finished { scope: :page(1), at: 60, size: 1, changed: 1 }]
}

test "asking again starts a request afresh, and leaves the others as they were" {
  var requests = asking([:section(:guides), :site])
  fetch(edit requests, 1, has_changed: true)
  requests.ask(:section(:guides), pages, 60)
  expect progress(requests) == [(:site, 1, 1), (:section(:guides), 0, 0)]
  expect requests.is_waiting(1) and requests.finished.is_empty()
}

test "a canceled request's pages stop waiting, unless another is waiting on them" {
  var requests = asking([:site, :section(:api), :page(0)])
  requests.cancel(:site)
  requests.cancel(:section(:cli))
  expect [0, 1, 2, 3, 4, 5].filter(id => requests.is_waiting(Size(id))) == [0, 2, 3]
  expect requests.finished.is_empty()
}

test "the last five finished requests are kept, newest first" {
  var requests = Requests()
  for id in 0..pages.size {
    requests.ask(:page(id), pages, id)
    fetch(edit requests, id, now: id)
  }

  expect requests.finished.map(done => done.at) == [5, 4, 3, 2, 1]
}

// A slow model of "Recrawls" in README.md. It watches a world's visits.
data Asked { scope: Scope, size: Size, left: List<Size>, changed: Int = 0 }

// `reasons` has those of the visits since there was last a time when no page waited.
data Model { open: List<Asked> = [], finished: List<Finished> = [], reasons: List<Reason> = [] }

fn Model.take_step(edit self, edit world: World, step: Step) {
  if @open.is_empty() { @reasons.clear() }
  if scope_of(step, world) is some(scope) {
    @open.retain(asked => asked.scope != scope)
    left = List.filled_by(world.docs.pages.size, id => Size(id)).filter(id => {
      scope == :site or scope == :page(id) or scope == :section(world.docs.pages[id].section)
    })

    if step is not :cancel(_) { @open.push(Asked { scope, size: left.size, left }) }
  }

  if step is :wait(hours) { @watch(edit world, hours * 360) } else { take_step(edit world, step) }
  @expect_same(world)
}

fn Model.next(self, world: World) -> Size? {
  if @open.first_where(asked => asked.scope is :page(_)) is some(single) { return single.left[0] }
  @open.flat_map(asked => asked.left).min_by(id => (-world.docs.pages[id].searches, id))
}

fn listings(world: World) -> Map<Size, (Text, Int)> {
  Map.of(world.ours.crawler.index.entries.keys(), id => {
    entry = world.ours.crawler.index.entries[id]
    (id, (entry.address, entry.revision.edit_count()))
  })
}

fn Model.watch(edit self, edit world: World, ticks: Int) {
  var listed = listings(world)
  for _ in 0..ticks {
    world.advance(1)
    address = world.ours.fetched_at(world.now) else continue
    visit = world.ours.log[world.ours.log.size - 1]
    if visit.reason == :requested { expect world.docs.routes.page_at(address) == @next(world) }
    if not @open.is_empty() { @reasons.push(visit.reason) }
    if @reasons.size >= 5 {
      last_five = @reasons[@reasons.size - 5..]
      expect last_five.count(reason => reason == :requested) == 2 and last_five.has(:waited_longest)
    }

    id = visit.page else continue
    before = replace(edit listed, listings(world))
    @note_fetch(id, listed[id] != before[id], world.now)
    @expect_same(world)
  }
}

fn Model.note_fetch(edit self, id: Size, has_changed: Bool, now: Int) {
  for edit asked in @open {
    asked.left.remove(asked.left.find(id) else continue)
    asked.changed += if has_changed { 1 } else { 0 }
    if not asked.left.is_empty() { continue }
    @finished.push(Finished {
      scope: asked.scope,
      at: now,
      size: asked.size,
      changed: asked.changed,
    })
  }

  @open.retain(asked => not asked.left.is_empty())
}

fn Model.expect_same(self, world: World) {
  expect progress(world.requests)
    == @open.map(asked => (asked.scope, asked.size - asked.left.size, asked.changed))
  expect world.requests.finished == @finished.reversed()[..min(@finished.size, 5)]
}

// Each step is followed by a few ticks, so that the next one falls anywhere in a round of visits.
test "whatever is done, requests are served and counted as the model says" (
  steps: List<(Step, u8)>,
) {
  set_time_limit(120s)
  var world = World(1, topic_count: 1), model = Model {}
  for (step, ticks) in steps {
    model.take_step(edit world, step)
    model.watch(edit world, ticks % 64)
  }

  model.take_step(edit world, :budget(120))
  model.watch(edit world, 3 * 360)
  expect model.open.is_empty()
}

fn next_visits(edit world: World, count: Int) -> List<(Text, Reason)> {
  var visits = List<(Text, Reason)>()
  while visits.size < count {
    world.advance(1)
    address = world.ours.fetched_at(world.now) else continue
    visits.push((address, world.ours.log[world.ours.log.size - 1].reason))
  }

  visits
}

test "a requested page's redirect is followed by the next requested visit, and by no other" {
  habits = each(first_habits, no_habits)
  var world = World(1)
  world.set_habits(habits)
  world.move(:guides)
  world.ask(:section(:guides))
  visits = next_visits(edit world, 500)
  var redirects = 0
  for i, (address, reason) in visits[..490] {
    if reason != :requested or not address.starts_with("/guides/") { continue }
    redirects += 1
    target = address.replace("/guides/", "/learn/")
    expect visits[i + 1..].first_where(visit => visit.1 == :requested or visit.0 == target)
      == (target, Reason.requested)
  }

  expect redirects > 90
}

// "Retired webhooks", which few read.
const quiet_page = 66

// The page has moved, and its request has just found the redirect.
fn redirected() -> World {
  var world = World(1, topic_count: 1)
  world.set_habits(no_habits)
  world.move(:archive)
  world.ask(:page(quiet_page))
  expect next_visits(edit world, 1) == [("/archive/retired-webhooks", Reason.requested)]
  expect world.requests.is_waiting(quiet_page)
  world
}

test "a redirect is still followed if its request is canceled" {
  var world = redirected()
  world.cancel(:page(quiet_page))
  expect next_visits(edit world, 1) == [("/legacy/retired-webhooks", Reason.redirected)]
}

test "a page that moves again while it waits is followed to its newest address" {
  var world = redirected()
  world.move(:archive)
  expect next_visits(edit world, 5).filter(visit => visit.1 == :requested).map(visit => visit.0)
    == ["/legacy/retired-webhooks", "/attic/retired-webhooks"]
  expect world.requests.finished.map(done => done.changed) == [1]
}

test "a duplicate address ends a page's wait, and counts as a change if it shows one" {
  var world = World(1, topic_count: 1)
  world.set_habits(no_habits)
  loop {
    var twin = copy world
    _ = next_visits(edit twin, 1)
    visit = twin.ours.log[twin.ours.log.size - 1]
    if visit.finding == :duplicate and visit.page is some(id) {
      // Requests for other pages take the two visits that come before it.
      for other in [60, 61, id] { world.ask(:page(Size(other))) }
      world.rewrite(id)
      expect next_visits(edit world, 3)[2].1 == :waited_longest
      expect world.requests.finished[0]
        == Finished { scope: :page(id), at: world.now, size: 1, changed: 1 }
      return
    }

    _ = next_visits(edit world, 1)
  }
}
