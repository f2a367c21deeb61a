fn small_docs() -> Docs { Docs(1, 1, 0) }

fn found(docs: Docs, address: Str) -> Fetched {
  :found(fetched) = docs.fetch(address) else panic("{address} should be a page")
  fetched
}

test "a page is served at its home, and an unknown address is missing" {
  var docs = small_docs()
  docs.rewrite(1)
  home = "/start/quickstart-webhooks"
  expect docs.fetch(home) == :found(Fetched { page: 1, home, revision: Revision(1) })
  expect docs.fetch("/start/nothing") == :missing
}

test "every old address redirects straight to the newest, even after a move back" {
  var docs = small_docs()
  docs.move(:guides)
  docs.move(:guides)
  for old_address in ["/guides/index", "/learn/index", "/guides/index?tags=2", "/wiki/4.html"] {
    expect docs.fetch(old_address) == :redirect("/handbook/index")
  }

  docs.move(:guides)
  expect docs.fetch("/handbook/index") == :redirect("/guides/index")
  expect found(docs, "/guides/index").page == 4
}

test "a widget's links show the same page, and lead to new links" {
  var docs = small_docs()
  expect found(docs, "/changelog/index").links == []
  docs.add_widget()
  front = found(docs, "/changelog/index")
  expect front.links == [1, 2, 3, 4, 5].map(n => "/changelog/index?month={n}")
  twin = found(docs, "/changelog/index?month=2")
  expect (twin.page, twin.home) == (front.page, "/changelog/index")
  expect twin.links == [11, 12, 13, 14, 15].map(n => "/changelog/index?month={n}")
}

test "error pages share a path, but are different pages" {
  docs = small_docs()
  expect found(docs, "/errors/show?code=1049").page == 49
  expect found(docs, "/errors/show?code=1050").page == 50
}

test "each page is edited at its own rate" {
  var docs = small_docs()
  docs.drift(1000 * day)
  for id, page in docs.pages {
    expected = page.changes_per_day * 1000.0
    expect F64(docs.revisions[id]).is_near(expected, 4.0 * expected.sqrt())
  }
}

test "a release rewrites about its share of the pages, and leaves the archive alone" {
  var docs = Docs(1, 40, 0)
  count = docs.publish(:minor)
  expect count == docs.revisions.sum() and 470 < count < 590
  for id, page in docs.pages { expect page.section != :archive or docs.revisions[id] == 0 }
}

test "each release takes the next version number" {
  var docs = small_docs()
  versions = [Release.patch, :minor, :patch, :major].map(release => {
    _ = docs.publish(release)
    docs.version.text()
  })

  expect versions == ["v4.2.1", "v4.3.0", "v4.3.1", "v5.0.0"]
}
