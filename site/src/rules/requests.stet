// The recrawls that the maintainer has asked for, and the pages that each is still waiting on.
import ./catalog { Page, Section }
import ./index { Index }

const finished_kept = 5

pub type Scope = page(Size) | section(Section) | site

pub fn Scope.covers(self, id: Size, page: Page) -> Bool {
  match self {
    :page(only) => id == only
    :section(section) => page.section == section
    :site => true
  }
}

// A page's place in line, where the least goes first. A page that was asked for singly is ranked by
// its request's number, and any other by its searches, with the most first.
pub data Wait { is_in_bulk: Bool, rank: Int, page: Size }
pub Wait is Ordered

// `size` is how many pages it covers, and `changed` counts those whose fetch found a change.
pub data Request { asked_at: Int, size: Size, changed: Int = 0, waiting: List<Wait> }

pub fn Request.fetched(self) -> Int { @size - @waiting.size }

pub fn Request.waits_on(self, page: Size) -> Bool { @waiting.any(wait => wait.page == page) }

pub data Finished { scope: Scope, at: Int, size: Size, changed: Int }

// A page came back. `has_changed` says that it had new text or a new address.
pub data Fetch { page: Size, has_changed: Bool }

// `open` has the oldest first, and `finished` the newest.
pub type Requests {
  pub readonly open: Map<Scope, Request>,
  pub readonly finished: List<Finished>,
  asked: Int,
}
  claim every _, request in @open { not request.waiting.is_empty() }

pub fn Requests.new() -> Requests { Requests { open: Map(), finished: [], asked: 0 } }

pub const no_requests = Requests()

pub fn Requests.is_waiting(self, page: Size) -> Bool {
  @open.any((_, request) => request.waits_on(page))
}

// Some page is waiting at this place in line, or ahead of it.
pub spec fn Requests.reach(self, last: Wait) -> Bool {
  any _, request in @open {
    any wait in request.waiting { wait <= last }
  }
}

pub spec fn Requests.has_ahead(self, page: Size, last: Wait) -> Bool {
  any _, request in @open { request.has_ahead(page, last) }
}

pub spec fn Request.has_ahead(self, page: Size, last: Wait) -> Bool {
  any wait in @waiting { wait.page == page and wait <= last }
}

// Each waiting page is one of the site's `count`, and has an entry that gives its address.
pub spec fn Requests.are_listed(self, index: Index, count: Int) -> Bool {
  every _, request in @open {
    every wait in request.waiting { wait.page < count and index.entries.has(wait.page) }
  }
}

// No request is new, and none waits on anything new.
pub spec fn Requests.are_within(self, before: Requests) -> Bool {
  every scope, request in @open {
    before.open.get(scope) is some(was) and every wait in request.waiting { was.waiting.has(wait) }
  }
}

// The first in line.
pub fn Requests.next(self) -> Wait? {
  claim (result is none) == @open.is_empty()
  claim if result is some(first) {
    (any _, request in @open { request.waiting.has(first) }) and every _, request in @open {
      every wait in request.waiting { first <= wait }
    }
  }

  var first: Wait? = none
  for _, request in @open {
    wait = request.waiting.min() else continue
    if first is not some(other) or wait < other { first = wait }
  }

  first
}

// Replaces any open request for the same scope.
pub fn Requests.ask(edit self, scope: Scope, pages: [Page], now: Int) {
  claim every other: Scope {
    other == scope or identical(@open.get(other), old @open.get(other))
  }

  claim @open.get(scope) is some(request)
    and (request.asked_at, request.changed, request.size) == (now, 0, request.waiting.size)
    and every id: Size {
      request.waits_on(id) == (id < pages.size and scope.covers(id, pages[id]))
    }

  // Its order in line gives away nothing about a page but its searches, which the crawler knows.
  claim every wait in @open[scope].waiting {
    wait.page < pages.size
      and (wait.is_in_bulk, wait.rank)
        == if scope is :page(_) { (false, old @asked) } else { (true, -pages[wait.page].searches) }
  }

  is_in_bulk = scope is not :page(_)
  var waiting = List<Wait>()
  for id, page in pages {
    if not scope.covers(id, page) { continue }
    waiting.push(Wait {
      is_in_bulk,
      rank: if is_in_bulk { -page.searches } else { @asked },
      page: id,
    })
  }

  if waiting.is_empty() { panic("the site has no such page") }
  @cancel(scope)
  @asked += 1
  @open[scope] = Request { asked_at: now, size: waiting.size, waiting }
}

pub fn Requests.cancel(edit self, scope: Scope) {
  claim not @open.has(scope)
  claim every other: Scope {
    other == scope or identical(@open.get(other), old @open.get(other))
  }

  @open.retain((other, _) => other != scope)
}

// One fetch counts for every request that's waiting on its page.
pub fn Requests.note_fetch(edit self, fetched: Fetch?, now: Int) {
  claim @released(old self, fetched?.page)

  fetch = fetched else return
  for scope, edit request in @open {
    invariant every other: Scope { @open.has(other) == old @open.has(other) }
    invariant every other, was in old @open {
      if _rest.has(other) {
        identical(@open[other], was)
      } else {
        @open[other].released(was, fetch.page)
      }
    }

    if not request.waits_on(fetch.page) { continue }
    request.waiting.retain(wait => wait.page != fetch.page)
    if fetch.has_changed { request.changed += 1 }
    if request.waiting.is_empty() {
      @finished.insert(0, Finished { scope, at: now, size: request.size, changed: request.changed })
    }
  }

  @open.retain((_, request) => not request.waiting.is_empty())
  @finished.truncate(finished_kept)
}

pub spec fn Requests.differ_only_in(self, scope: Scope, before: Requests) -> Bool {
  every other: Scope {
    other == scope or identical(@open.get(other), before.open.get(other))
  }
}

// The page no longer waits. A request stays open if it has any other page to wait on.
pub spec fn Requests.released(self, before: Requests, page: Size?) -> Bool {
  (every scope, _ in @open { before.open.has(scope) }) and every scope, was in before.open {
    if @open.get(scope) is some(request) {
      request.released(was, page)
    } else {
      every wait in was.waiting { wait.page == page }
    }
  }
}

spec fn Request.released(self, before: Request, page: Size?) -> Bool {
  @asked_at == before.asked_at
    and (every wait in @waiting { before.waiting.has(wait) and wait.page != page })
    and every wait in before.waiting { @waiting.has(wait) or wait.page == page }
}

// The scope covers the page, and the index hasn't had it since that time.
pub spec fn is_owed(id: Size, scope: Scope, since: Int, pages: [Page], index: Index) -> Bool {
  id < pages.size
    and scope.covers(id, pages[id])
    and not (index.entries.get(id) is some(entry) and entry.fetched_at > since)
}

// Each open request waits on just the pages that it's owed, and nothing is dated after `now`.
pub spec fn Requests.agree_with(self, pages: [Page], index: Index, now: Int) -> Bool {
  opaque
  (every _, entry in index.entries { entry.fetched_at <= now }) and every scope, request in @open {
    request.asked_at <= now and every id: Size {
      request.waits_on(id) == is_owed(id, scope, request.asked_at, pages, index)
    }
  }
}

// No request is new, and each one of `before` that has gone is owed nothing.
pub spec fn Requests.carry_on(self, before: Requests, pages: [Page], index: Index) -> Bool {
  opaque
  (every scope, request in @open { before.open.get(scope)?.asked_at == request.asked_at })
    and every scope, request in before.open {
      @open.has(scope) or every id: Size { not is_owed(id, scope, request.asked_at, pages, index) }
    }
}

pub proof fn follow_the_index(
  before: Requests,
  after: Requests,
  pages: [Page],
  old_index: Index,
  new_index: Index,
  page: Size?,
  from: Int,
  to: Int,
) {
  require from < to, before.agree_with(pages, old_index, from)
  require after.released(before, page), new_index.refreshed(old_index, page, to)
  claim after.agree_with(pages, new_index, to) and after.carry_on(before, pages, new_index)
  claim new_index.is_as_new_as(old_index)
}
