import test_tabs { BrowserTab, css, wait }
import ../helpers { move_section, open_paused, pick_page, text_of, twin_after }
import ../rules/treemap

with test_tabs

test "an edit is unknown to the search until the crawler has fetched the page" {
  tab = open_paused()
  tab.click("Skip a day")
  expect text_of(tab, "#inspector .standing") == "Fresh"
  before = tab.texts(css("#actual p"))[0]
  expect tab.texts(css("#indexed p"))[0] == before

  tab.click("Edit this page")
  after = tab.texts(css("#actual p"))[0]
  expect after != before and text_of(tab, "#indexed .outdated") == before
  expect text_of(tab, "#inspector .standing") == "Old answer"

  // This page changes several times a day by itself, so by tomorrow it has moved on again.
  tab.click("Skip a day")
  expect tab.texts(css("#indexed p"))[0] == tab.texts(css("#actual p"))[0]
  expect tab.count(css("#indexed .outdated")) == 0
}

test "after a move, the search has the old address until the crawler follows the redirect" {
  tab = open_paused()
  old_address = text_of(tab, "#indexed .address")
  new_address = old_address.replace("/api/", "/reference/")
  move_section(tab, "/api", "/reference")
  expect text_of(tab, "#indexed .moved") == old_address
    and text_of(tab, "#actual .address") == new_address
  tab.click("Skip a day")
  expect text_of(tab, "#indexed .address") == new_address and tab.count(css("#indexed .moved")) == 0
}

test "a click on a tile shows all that's known of its page" {
  tab = open_paused()
  tab.click("Skip a day")
  twin = twin_after(1)
  (page, entry) = (twin.docs.pages[0], twin.ours.crawler.index.entries[0])
  tile = treemap.lay_out(twin.docs.pages).tiles[0]
  zoom = tab.bounding_box(css("#map")).width / treemap.width
  tab.point_at(css("#map"), (tile.x + tile.width / 2.0) * zoom, (tile.y + tile.height / 2.0) * zoom)
  tab.pointer_down()
  tab.pointer_up()

  expect text_of(tab, "#inspector h2") == "Get started overview"
  expect text_of(tab, "#inspector header p")
    == "Get started · {page.searches.with_commas()} searches a day"
  expect tab.texts(css("#indexed p")) == [
    "Requests time out after {10 + 5 * entry.revision.edit_count()} seconds.",
    "/start/index",
    "Fetched {clock.span(86400 - entry.fetched_at)} ago",
  ]
  expect tab.texts(css("#inspector dd")) == [
    wording.pace(entry.belief.rate),
    wording.pace(page.changes_per_day),
    "{entry.changes_seen} of {entry.revisits} revisits",
    wording.percent(entry.suspicion(86400)),
  ]

  likeliest = entry.belief.chances().find(entry.belief.chances().max() else 0.0) else 0
  expect tab.bounding_box(css(".bars i:nth-child({likeliest + 1})")).height > 40.0
  bars = tab.bounding_box(css(".bars"))
  marked = (tab.bounding_box(css(".bars b")).x + 1.0 - bars.x) / bars.width * 12.0
  expect marked.is_near(page.changes_per_day.log2() + 8.5, 0.05)

  visits = twin.ours.crawler.frontier.longest_wait(0) + 1
  expect text_of(tab, "#promise")
    .ends_with("{visits.with_commas()} visits: {visits.ceil_div(720)} days on this budget.")
}

expect across_bars(1.0 / 256.0).is_near(100.0 / 24.0, 1e-9)
expect across_bars(8.0).is_near(2300.0 / 24.0, 1e-9)

test "the promise counts only the visits that the site allows" {
  tab = open_paused()
  tab.type("Visit budget", "150")
  pick_page(tab, "get started overview")
  visits = twin_after(0).ours.crawler.frontier.longest_wait(0) + 1
  expect visits.ceil_div(120 * 24) != visits.ceil_div(150 * 24)
  expect text_of(tab, "#promise").ends_with("{visits.ceil_div(120 * 24)} days on this budget.")
}

test "a page that's left until the last day of its promise is fetched on that day" {
  // The twin only picks a page that has to wait. All that's expected is read from the screen.
  (start, waited) = (twin_after(0), twin_after(1))
  page = start.ours.crawler.index.entries.keys().first_where(id => {
    promise.for_page(start, id)?.days == 2 and waited.ours.crawler.index.entries[id].fetched_at <= 0
  }) else panic("some page should be left until its second day")

  tab = open_paused()
  pick_page(tab, start.docs.home(page))
  expect text_of(tab, "#inspector h2") == start.docs.pages[page].title
  tab.click("Edit this page")
  for left in ["2 days", "1 day"] {
    expect text_of(tab, "#promise").ends_with("visits: {left} on this budget.")
    expect text_of(tab, "#inspector .standing") == "Old answer"
    expect text_of(tab, "#indexed .note").ends_with(" days ago")
    tab.click("Skip a day")
  }

  expect not text_of(tab, "#indexed .note").ends_with(" days ago")
}

test "the page whose turn is next is promised one visit" {
  tab = open_paused()
  tab.set_frame_rate(10)
  tab.click("Play")
  wait(100ms)
  tab.click("Pause")
  expect text_of(tab, "#clock") == "Day 1, 00:18"

  var twin = twin_after(0)
  twin.advance(18 * 6)
  page = twin.ours.crawler.index.entries.keys()
      .first_where(id => promise.for_page(twin, id)?.visits == 1)
    else panic("a fair turn is next")
  pick_page(tab, twin.docs.pages[page].title)
  expect text_of(tab, "#promise").ends_with("within 1 visit: 1 day on this budget.")
}

fn guess_in_hours(tab: BrowserTab) -> Int? {
  ["every", count, unit] = tab.texts(css("#inspector dd"))[0].split(' ').list() else return none
  (try count.to_int()) * (if unit == "days" { 24 } else { 1 })
}

test "a busy page's guess outlasts a quiet spell" {
  set_time_limit(240s)
  tab = open_paused()
  for _ in 0..46 { tab.press("d") }
  expect text_of(tab, "#inspector h2") == "Pause webhooks"
  expect guess_in_hours(tab) is some(7..=26)
  expect text_of(tab, "#rival-share") == "24.1%"

  for _ in 0..46 { tab.press("d") }
  pick_page(tab, "Search buckets")
  expect text_of(tab, "#inspector h2") == "Search buckets"
  expect guess_in_hours(tab) is some(..=72)
}
