// The proofs about the requests, under the rules that they serve. The page runs none of this.
part of requests

// Requests: a request finishes exactly when each of its pages has been fetched since it was made.

pub spec fn Requests.differ_only_in(self, scope: Scope, before: Requests) -> Bool {
  every other: Scope {
    other == scope or identical(@open.get(other), before.open.get(other))
  }
}

// The page no longer waits. A request stays open if it has any other page to wait on.
pub spec fn Requests.released(self, before: Requests, page: Size?) -> Bool {
  (every scope, _ in @open { before.open.has(scope) }) and every scope, was in before.open {
    if @open.get(scope) is some(request) {
      request.released(was, page)
    } else {
      every wait in was.waiting { wait.page == page }
    }
  }
}

spec fn Request.released(self, before: Request, page: Size?) -> Bool {
  @asked_at == before.asked_at
    and (every wait in @waiting { before.waiting.has(wait) and wait.page != page })
    and every wait in before.waiting { @waiting.has(wait) or wait.page == page }
}

// The scope covers the page, and the index hasn't had it since that time.
pub spec fn is_owed(id: Size, scope: Scope, since: Int, pages: [Page], index: Index) -> Bool {
  id < pages.size
    and scope.covers(id, pages[id])
    and not (index.entries.get(id) is some(entry) and entry.fetched_at > since)
}

// Each open request waits on just the pages that it's owed, and nothing is dated after `now`.
pub spec fn Requests.agree_with(self, pages: [Page], index: Index, now: Int) -> Bool {
  opaque
  (every _, entry in index.entries { entry.fetched_at <= now }) and every scope, request in @open {
    request.asked_at <= now and every id: Size {
      request.waits_on(id) == is_owed(id, scope, request.asked_at, pages, index)
    }
  }
}

// No request is new, and each one of `before` that has gone is owed nothing.
pub spec fn Requests.carry_on(self, before: Requests, pages: [Page], index: Index) -> Bool {
  opaque
  (every scope, request in @open { before.open.get(scope)?.asked_at == request.asked_at })
    and every scope, request in before.open {
      @open.has(scope) or every id: Size { not is_owed(id, scope, request.asked_at, pages, index) }
    }
}

pub proof fn follow_the_index(
  before: Requests,
  after: Requests,
  pages: [Page],
  old_index: Index,
  new_index: Index,
  page: Size?,
  from: Int,
  to: Int,
) {
  require from < to, before.agree_with(pages, old_index, from)
  require after.released(before, page), new_index.refreshed(old_index, page, to)
  claim after.agree_with(pages, new_index, to) and after.carry_on(before, pages, new_index)
  claim new_index.is_as_new_as(old_index)
}

// Deadlines: a request is done by the time that it showed.

// Some page is waiting at this place in line, or ahead of it.
pub spec fn Requests.reach(self, last: Wait) -> Bool {
  any _, request in @open {
    any wait in request.waiting { wait <= last }
  }
}

pub spec fn Requests.has_ahead(self, page: Size, last: Wait) -> Bool {
  any _, request in @open { request.has_ahead(page, last) }
}

pub spec fn Request.has_ahead(self, page: Size, last: Wait) -> Bool {
  any wait in @waiting { wait.page == page and wait <= last }
}

// Each waiting page is one of the site's `count`, and has an entry that gives its address.
pub spec fn Requests.are_listed(self, index: Index, count: Int) -> Bool {
  every _, request in @open {
    every wait in request.waiting { wait.page < count and index.entries.has(wait.page) }
  }
}

// No request is new, and none waits on anything new.
pub spec fn Requests.are_within(self, before: Requests) -> Bool {
  every scope, request in @open {
    before.open.get(scope) is some(was) and every wait in request.waiting { was.waiting.has(wait) }
  }
}
