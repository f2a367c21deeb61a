// The recrawls that the maintainer has asked for, and the pages that each is still waiting on.
import ./catalog { Page, Section }
import ./index { Index }

part proofs/requests

const finished_kept = 5

pub type Scope = page(Size) | section(Section) | site

pub fn Scope.covers(self, id: Size, page: Page) -> Bool {
  match self {
    :page(only) => id == only
    :section(section) => page.section == section
    :site => true
  }
}

// A page's place in line, where the least goes first. A page that was asked for singly is ranked by
// its request's number, and any other by its searches, with the most first.
pub data Wait { is_in_bulk: Bool, rank: Int, page: Size }
pub Wait is Ordered

// `size` is how many pages it covers, and `changed` counts those whose fetch found a change.
pub data Request { asked_at: Int, size: Size, changed: Int = 0, waiting: List<Wait> }

pub fn Request.fetched(self) -> Int { @size - @waiting.size }

pub fn Request.waits_on(self, page: Size) -> Bool { @waiting.any(wait => wait.page == page) }

pub data Finished { scope: Scope, at: Int, size: Size, changed: Int }

// A page came back. `has_changed` says that it had new text or a new address.
pub data Fetch { page: Size, has_changed: Bool }

// `open` has the oldest first, and `finished` the newest.
pub type Requests {
  pub readonly open: Map<Scope, Request>,
  pub readonly finished: List<Finished>,
  asked: Int,
}
  claim every _, request in @open { not request.waiting.is_empty() }

pub fn Requests.new() -> Requests { Requests { open: Map(), finished: [], asked: 0 } }

pub const no_requests = Requests()

pub fn Requests.is_waiting(self, page: Size) -> Bool {
  @open.any((_, request) => request.waits_on(page))
}

// The first in line.
pub fn Requests.next(self) -> Wait? {
  claim (result is none) == @open.is_empty()
  claim if result is some(first) {
    (any _, request in @open { request.waiting.has(first) }) and every _, request in @open {
      every wait in request.waiting { first <= wait }
    }
  }

  var first: Wait? = none
  for _, request in @open {
    wait = request.waiting.min() else continue
    if first is not some(other) or wait < other { first = wait }
  }

  first
}

// Replaces any open request for the same scope.
pub fn Requests.ask(edit self, scope: Scope, pages: [Page], now: Int) {
  claim every other: Scope {
    other == scope or identical(@open.get(other), old @open.get(other))
  }

  claim @open.get(scope) is some(request)
    and (request.asked_at, request.changed, request.size) == (now, 0, request.waiting.size)
    and every id: Size {
      request.waits_on(id) == (id < pages.size and scope.covers(id, pages[id]))
    }

  // Its order in line gives away nothing about a page but its searches, which the crawler knows.
  claim every wait in @open[scope].waiting {
    wait.page < pages.size
      and (wait.is_in_bulk, wait.rank)
        == if scope is :page(_) { (false, old @asked) } else { (true, -pages[wait.page].searches) }
  }

  is_in_bulk = scope is not :page(_)
  var waiting = List<Wait>()
  for id, page in pages {
    if not scope.covers(id, page) { continue }
    waiting.push(Wait {
      is_in_bulk,
      rank: if is_in_bulk { -page.searches } else { @asked },
      page: id,
    })
  }

  if waiting.is_empty() { panic("the site has no such page") }
  @cancel(scope)
  @asked += 1
  @open[scope] = Request { asked_at: now, size: waiting.size, waiting }
}

pub fn Requests.cancel(edit self, scope: Scope) {
  claim not @open.has(scope)
  claim every other: Scope {
    other == scope or identical(@open.get(other), old @open.get(other))
  }

  @open.retain((other, _) => other != scope)
}

// One fetch counts for every request that's waiting on its page.
pub fn Requests.note_fetch(edit self, fetched: Fetch?, now: Int) {
  claim @released(old self, fetched?.page)

  fetch = fetched else return
  for scope, edit request in @open {
    invariant every other: Scope { @open.has(other) == old @open.has(other) }
    invariant every other, was in old @open {
      if _rest.has(other) {
        identical(@open[other], was)
      } else {
        @open[other].released(was, fetch.page)
      }
    }

    if not request.waits_on(fetch.page) { continue }
    request.waiting.retain(wait => wait.page != fetch.page)
    if fetch.has_changed { request.changed += 1 }
    if request.waiting.is_empty() {
      @finished.insert(0, Finished { scope, at: now, size: request.size, changed: request.changed })
    }
  }

  @open.retain((_, request) => not request.waiting.is_empty())
  @finished.truncate(finished_kept)
}
