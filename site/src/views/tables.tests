import test_tabs { BrowserTab, css, role, wait }
import ../helpers {
  is_outdated, move_section, open_paused, open_wide, text_of, ticks_a_day, twin_after, visit_counts,
}
import ../rules/catalog { Section }
import ../rules/crawl { Crawl, Visit }

with test_tabs

fn row(tab: BrowserTab, number: Int) -> List<Text> {
  tab.texts(css("tbody tr:nth-child({number}) :is(th, td)"))
}

fn ratio(part: Int, whole: Int) -> Text { "{(100.0 * F64(part) / F64(whole)).to_fixed(1)}%" }

fn outdated_in(world: World, crawl: Crawl, ids: [Size]) -> Text {
  searches = world.docs.pages.map(page => page.searches)
  ratio(
    ids.filter(id => is_outdated(world, crawl, id)).sum(id => searches[id]),
    ids.sum(id => searches[id]),
  )
}

// The page that a reader ends at, starting from the visit's address.
fn landing(world: World, visit: Visit) -> Size {
  var reply = world.docs.fetch(world.ours.crawler.frontier.known[visit.id].address)
  if reply is :redirect(target) { reply = world.docs.fetch(target) }
  :found(fetched) = reply else panic("every known address leads to a page")
  fetched.page
}

test "each section's row adds up its own pages" {
  tab = open_paused()
  tab.click("Move /guides to /learn")
  tab.click("Skip a day")
  var twin = twin_after(0)
  twin.move(:guides)
  twin.advance(ticks_a_day)
  pages = twin.docs.pages
  for index, section in Section.all {
    ids = List.filled_by(pages.size, id => Size(id)).filter(id => pages[id].section == section)
    expect row(tab, index + 1) == [
      section.label,
      section.folders[if section == :guides { 1 } else { 0 }],
      "{ids.size}",
      ratio(ids.sum(id => pages[id].searches), pages.sum(page => page.searches)),
      ratio(twin.ours.log.count(visit => ids.has(landing(twin, visit))), 720),
      outdated_in(twin, twin.ours, ids),
      outdated_in(twin, twin.rival, ids),
    ]
  }
}

test "a page's row has its facts, and opens it in the inspector" {
  tab = open_paused()
  tab.click(role(:tab, "Pages"))
  tab.type("Search", "guides overview")
  wait(1s)
  twin = twin_after(0)
  (page, entry) = (twin.docs.pages[121], twin.ours.crawler.index.entries[121])
  expect row(tab, 1) == [
    "Guides overview",
    "/guides/index",
    "Guides",
    if is_outdated(twin, twin.ours, 121) { "Old answer" } else { "Fresh" },
    page.searches.with_commas(),
    wording.pace(entry.belief.rate),
    wording.pace(page.changes_per_day),
    clock.span(-entry.fetched_at),
  ]
  tab.click("Guides overview")
  expect text_of(tab, "#inspector h2") == "Guides overview"
}

test "a new family is watched and then excluded, while the error pages are kept" {
  tab = open_paused()
  tab.click(role(:tab, "Address families"))
  expect row(tab, 1) == ["/errors/show?code=*", "Kept: these are real pages", "240", "0", "240"]
  expect tab.count(css("tbody tr")) == 3
  tab.click("Skip a day")

  // The front page has five links, and so has each of the twelve duplicates.
  expect row(tab, 4)[..4] == ["/start/index?session=*", "Excluded", "65", "12"]
  tab.click("Exclude endless families")
  expect row(tab, 4)[1] == "Endless, but still visited"
}

test "the visits are listed newest first" {
  tab = open_paused()
  tab.click("Skip a day")
  tab.click(role(:tab, "Visits"))
  twin = twin_after(1)
  for number, time in ["Day 2, 00:00", "Day 1, 23:58", "Day 1, 23:56"] {
    visit = twin.ours.log[719 - number]
    address = twin.ours.crawler.frontier.known[visit.id].address
    expect row(tab, number + 1) == [time, address, visit.reason.label, visit.finding.label]
  }
}

test "a table keeps up while time runs, and is exact again when it stops" {
  tab = open_paused()
  tab.set_frame_rate(10)
  tab.click(role(:tab, "Visits"))
  tab.click("Play")
  wait(1500ms)
  expect row(tab, 1)[0] == "Day 1, 03:00" and text_of(tab, "#clock") == "Day 1, 04:30"
  tab.click("Pause")
  expect row(tab, 1)[0] == text_of(tab, "#clock")
}

test "the visits that a moved section's redirects cost are counted as that section's" {
  tab = open_paused()
  move_section(tab, "/api", "/reference")
  tab.click("Skip a day")
  expect row(tab, 3)[..2] == ["API reference", "/reference"]
  expect row(tab, 3)[4] == "64.0%"
}

test "the filters count a day's visits by why they were made, and by what they found" {
  set_time_limit(120s)
  tab = open_wide()
  for label in ["Add a tag filter", "Move /guides to /learn", "Recrawl Guides", "Skip a day"] {
    tab.click(label)
  }

  expect visit_counts(tab, "Why").map((reason, count) => "{count} {reason}") == [
    "147 Following a redirect",
    "129 Most worth a look",
    "12 Never tried",
    "288 Requested",
    "144 Waited longest",
  ]
  expect visit_counts(tab, "Found").map((finding, count) => "{count} {finding}")
    == ["138 Changed", "12 Duplicate", "212 New address", "66 No change", "292 Redirect"]
  expect text_of(tab, "#open li p:first-child") == "Guides: 283 of 401 fetched, 283 had changed"
}
