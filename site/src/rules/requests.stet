// The recrawls that the maintainer has asked for, and the pages that each is still waiting on.
import ./catalog { Page, Section }

const finished_kept = 5

pub type Scope = page(Size) | section(Section) | site

pub fn Scope.covers(self, id: Size, page: Page) -> Bool {
  match self {
    :page(only) => id == only
    :section(section) => page.section == section
    :site => true
  }
}

// A page's place in line, where the least goes first. A page that was asked for singly is ranked by
// its request's number, and any other by its searches, with the most first.
pub data Wait { is_in_bulk: Bool, rank: Int, page: Size }
pub Wait is Ordered

// `size` is how many pages it covers, and `changed` counts those whose fetch found a change.
pub data Request { asked_at: Int, size: Size, changed: Int = 0, waiting: List<Wait> }

pub fn Request.fetched(self) -> Int { @size - @waiting.size }

pub fn Request.waits_on(self, page: Size) -> Bool { @waiting.any(wait => wait.page == page) }

pub data Finished { scope: Scope, at: Int, size: Size, changed: Int }

// A page came back. `has_changed` says that it had new text or a new address.
pub data Fetch { page: Size, has_changed: Bool }

// `open` has the oldest first, and `finished` the newest.
pub type Requests {
  pub readonly open: Map<Scope, Request>,
  pub readonly finished: List<Finished>,
  asked: Int,
}

pub fn Requests.new() -> Requests { Requests { open: Map(), finished: [], asked: 0 } }

pub const no_requests = Requests()

pub fn Requests.is_waiting(self, page: Size) -> Bool {
  @open.any((_, request) => request.waits_on(page))
}

// The first in line.
pub fn Requests.next(self) -> Wait? {
  var first: Wait? = none
  for _, request in @open {
    wait = request.waiting.min() else continue
    if first is not some(other) or wait < other { first = wait }
  }

  first
}

// Replaces any open request for the same scope.
pub fn Requests.ask(edit self, scope: Scope, pages: [Page], now: Int) {
  is_in_bulk = scope is not :page(_)
  var waiting = List<Wait>()
  for id, page in pages {
    if not scope.covers(id, page) { continue }
    waiting.push(Wait {
      is_in_bulk,
      rank: if is_in_bulk { -page.searches } else { @asked },
      page: id,
    })
  }

  if waiting.is_empty() { panic("the site has no such page") }
  @cancel(scope)
  @asked += 1
  @open[scope] = Request { asked_at: now, size: waiting.size, waiting }
}

pub fn Requests.cancel(edit self, scope: Scope) { @open.retain((other, _) => other != scope) }

// One fetch counts for every request that's waiting on its page.
pub fn Requests.note_fetch(edit self, fetch: Fetch, now: Int) {
  for scope, edit request in @open {
    if not request.waits_on(fetch.page) { continue }
    request.waiting.retain(wait => wait.page != fetch.page)
    if fetch.has_changed { request.changed += 1 }
    if request.waiting.is_empty() {
      @finished.insert(0, Finished { scope, at: now, size: request.size, changed: request.changed })
    }
  }

  @open.retain((_, request) => not request.waiting.is_empty())
  @finished.truncate(finished_kept)
}
