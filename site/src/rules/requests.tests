fn page(section: Section, searches: Int) -> Page {
  Page { title: "", slug: "", section, searches, changes_per_day: 1.0 }
}

const pages: List<Page> = [
  page(:guides, 5), page(:guides, 30), page(:api, 20), page(:api, 40), page(:guides, 5),
  page(:cli, 9),
]

fn asking(scopes: [Scope]) -> Requests {
  var requests = Requests()
  for scope in scopes { requests.ask(scope, pages, 0) }
  requests
}

fn fetch(edit requests: Requests, page: Size, now: Int = 0, has_changed: Bool = false) {
  requests.note_fetch(Fetch { page, has_changed }, now)
}

fn served(take requests: Requests) -> List<Int> {
  var order = List<Int>()
  while requests.next() is some(wait) {
    order.push(wait.page)
    fetch(edit requests, wait.page)
  }

  order
}

fn progress(requests: Requests) -> List<(Scope, Int, Int)> {
  requests.open.map((scope, request) => (scope, request.fetched(), request.changed))
}

test "single pages go first, oldest first, and then the most searched of any request" {
  expect served(asking([:section(:guides), :section(:api)])) == [3, 1, 2, 0, 4]
  expect served(asking([:page(4), :site, :page(2)])) == [4, 2, 3, 1, 5, 0]
  expect served(asking([:page(4), :page(2), :page(4)])) == [2, 4]
  expect served(asking([])).is_empty()
}

test "one fetch counts for every request that's waiting on its page, and only once" {
  var requests = asking([:site, :section(:guides), :section(:api), :page(1)])
  for _ in 0..2 { fetch(edit requests, 1, now: 60, has_changed: true) }
  fetch(edit requests, 0)
  expect progress(requests) == [(:site, 2, 1), (:section(:guides), 2, 1), (:section(:api), 0, 0)]
  expect requests.finished == [Finished { scope: :page(1), at: 60, size: 1, changed: 1 }]
}

test "asking again starts a request afresh, and leaves the others as they were" {
  var requests = asking([:section(:guides), :site])
  fetch(edit requests, 1, has_changed: true)
  requests.ask(:section(:guides), pages, 60)
  expect progress(requests) == [(:site, 1, 1), (:section(:guides), 0, 0)]
  expect requests.is_waiting(1) and requests.finished.is_empty()
}

test "a canceled request's pages stop waiting, unless another is waiting on them" {
  var requests = asking([:site, :section(:api), :page(0)])
  requests.cancel(:site)
  requests.cancel(:section(:cli))
  expect [0, 1, 2, 3, 4, 5].filter(id => requests.is_waiting(Size(id))) == [0, 2, 3]
  expect requests.finished.is_empty()
}

test "the last five finished requests are kept, newest first" {
  var requests = Requests()
  for id in 0..pages.size {
    requests.ask(:page(id), pages, id)
    fetch(edit requests, id, now: id)
  }

  expect requests.finished.map(done => done.at) == [5, 4, 3, 2, 1]
}
