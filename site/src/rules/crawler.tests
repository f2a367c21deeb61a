import ./clock { day, hour }
import ./habits { first_habits, no_habits }
import ./web { Revision }

fn page(id: Size, home: Str, edits: Int = 0) -> Reply {
  :found(Fetched { page: id, home, revision: Revision(edits) })
}

// Two pages, both fetched daily for ten days. The first changed each time, and the second never.
fn busy_and_quiet(busy_searches: F64, quiet_searches: F64) -> Crawler {
  var crawler = Crawler(["/busy", "/quiet"], [busy_searches, quiet_searches])
  for days in 0..=10 {
    _ = crawler.record(0, page(0, "/busy", days), days * day)
    _ = crawler.record(1, page(1, "/quiet"), days * day)
  }

  crawler
}

test "it prefers the page that changes, unless the other has far more readers" {
  now = 10 * day + 6 * hour
  expect busy_and_quiet(10.0, 20.0).most_promising(now, first_habits) == 0
  expect busy_and_quiet(10.0, 9000.0).most_promising(now, first_habits) == 1
}

test "a habit that's off has no say" {
  now = 10 * day + 6 * hour
  expect busy_and_quiet(10.0, 20.0).most_promising(now, first_habits.switched(:learns_rates, false))
    == 1
  expect busy_and_quiet(10.0, 9000.0)
      .most_promising(now, first_habits.switched(:weighs_readers, false))
    == 0
}

test "a redirect is followed next, and moves the entry only once its target is fetched" {
  var crawler = Crawler(["/old", "/other"], [1.0, 1.0])
  _ = crawler.record(0, page(0, "/old"), 0)
  expect crawler.choose(30, no_habits) == Choice { id: 0, reason: :waited_longest }
  expect crawler.record(0, :redirect("/new"), 30) == :redirect
  expect crawler.index.entries[0].address == "/old"
  expect crawler.choose(60, no_habits) == Choice { id: 2, reason: :redirected }
  expect crawler.record(2, page(0, "/new"), 60) == :relocated
  expect crawler.index.entries.values().map(entry => entry.address) == ["/new"]
  expect crawler.choose(90, no_habits) == Choice { id: 1, reason: :waited_longest }
}

test "a page that's reached by another address is a duplicate, and adds no entry" {
  var crawler = Crawler(["/news"], [1.0])
  front = Fetched { page: 0, home: "/news", revision: Revision(0), links: ["/news?month=1"] }
  expect crawler.record(0, :found(front), 0) == :added
  expect crawler.record(1, :found(front), 30) == :duplicate
  expect crawler.index.entries.size == 1 and crawler.frontier.families[0].duplicates == 1
}

test "a missing page adds no entry, and a crawler with no addresses has nothing to choose" {
  var crawler = Crawler(["/gone"], []), empty = Crawler([], [])
  expect crawler.record(0, :missing, 0) == :missing and crawler.index.entries.is_empty()
  expect empty.choose(0, first_habits) is none
}

test "when one page has moved, its neighbors are suspected until each has been fetched" {
  homes: List<Text> = ["/api/a", "/api/b", "/apiary/c"]
  var crawler = Crawler(homes, [1.0, 1.0, 50.0])
  for id, home in homes { _ = crawler.record(id, page(id, home), 0) }
  _ = crawler.record(0, :redirect("/rest/a"), 0)
  _ = crawler.record(3, page(0, "/rest/a"), 0)
  expect [0, 1, 2].map(id => crawler.suspicion(id, 0)) == [0.0, 1.0, 0.0]
  expect crawler.index.entries[1].address == "/api/b"
  expect crawler.most_promising(hour, first_habits) == 1
  expect crawler.most_promising(hour, first_habits.switched(:learns_rates, false)) == 2

  _ = crawler.record(1, page(1, "/api/b"), hour)
  expect crawler.likely_moved.is_empty()
}

// It lists one page at /a, and also knows /wiki.
fn listed_at_a() -> Crawler {
  var crawler = Crawler(["/a", "/wiki"], [1.0])
  _ = crawler.record(0, page(0, "/a"), 0)
  crawler
}

// Returns the addresses that can be retired after this visit.
fn visit(edit crawler: Crawler, address: Str, reply: Reply) -> List<Text> {
  _ = crawler.record(crawler.frontier.id_of(address) else panic("it's unknown"), reply, 0)
  crawler.frontier.known.filter(known => known.redirect == :retirable).map(known => known.address)
}

test "an address is retirable once its redirect is followed, and stays so when that's found again" {
  var crawler = listed_at_a()
  expect visit(edit crawler, "/a", :redirect("/b")).is_empty()
  expect visit(edit crawler, "/wiki", :redirect("/b")).is_empty()
  expect visit(edit crawler, "/b", page(0, "/b")) == ["/a", "/wiki"]
  expect visit(edit crawler, "/a", :redirect("/b")) == ["/a", "/wiki"]
  expect crawler.frontier.retirable_count() == 2
}

test "a redirect to a page that's already listed still has to be followed" {
  var crawler = listed_at_a()
  expect visit(edit crawler, "/wiki", :redirect("/a")).is_empty()
  expect visit(edit crawler, "/a", page(0, "/a")) == ["/wiki"]
}

test "if a page moves twice running, its listed address is kept until the page is fetched" {
  var crawler = listed_at_a()
  for address in ["/a", "/wiki"] { _ = visit(edit crawler, address, :redirect("/b")) }
  expect visit(edit crawler, "/b", :redirect("/c")) == ["/wiki"]
  expect visit(edit crawler, "/c", page(0, "/c")) == ["/a", "/wiki", "/b"]
}

test "an address is no longer retirable once a redirect points back at it" {
  var crawler = listed_at_a()
  _ = visit(edit crawler, "/a", :redirect("/b"))
  expect visit(edit crawler, "/b", page(0, "/b")) == ["/a"]
  expect visit(edit crawler, "/b", :redirect("/a")).is_empty()
  expect visit(edit crawler, "/a", page(0, "/a")) == ["/b"]
}

test "an address that shows a page is no longer retirable, and nor is that page's own" {
  var crawler = listed_at_a()
  for address in ["/a", "/wiki"] { _ = visit(edit crawler, address, :redirect("/b")) }
  expect visit(edit crawler, "/b", page(0, "/b")) == ["/a", "/wiki"]
  expect visit(edit crawler, "/wiki", page(0, "/a")).is_empty()
}
