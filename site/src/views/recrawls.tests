import test_tabs { BrowserTab, css, role, wait }
import ../helpers {
  expect_score, first_switches, open_on_a_phone, open_paused, pick_page, shares, skip_days,
  start_over, text_of, ticks_a_day, twin_after,
}
import ../rules/clock { hour }
import ../rules/crawler { Reason }
import ../rules/habits { no_habits }
import ../rules/world { World }

with test_tabs

fn open_requests(tab: BrowserTab) -> List<Text> { tab.texts(css("#open li p:first-child")) }

fn finished_requests(tab: BrowserTab) -> List<Text> { tab.texts(css("#finished li p:first-child")) }

// The times in a list. Up to day 9, they compare as text.
fn times_in(tab: BrowserTab, list: Str) -> List<Text> {
  tab.texts(css("#{list} li .note")).map(line => "Day{line.cut_text("Day").1 else ""}")
}

fn recrawl_flags(tab: BrowserTab) -> Int {
  tab.count(css(".flag[aria-label^='Asked for a recrawl']"))
}

fn play(tab: BrowserTab, time: Duration) {
  tab.set_frame_rate(10)
  tab.click("Play")
  wait(time)
  tab.click("Pause")
}

fn visits_for(world: World, reason: Reason, since: Int) -> Int {
  world.ours.log.count(visit => visit.at > since and visit.reason == reason)
}

// The addresses of the last day's requested visits, as far as the Visits table draws them.
fn requested_in_table(tab: BrowserTab) -> List<Text> {
  tab.click(role(:tab, "Visits"))
  tab.type("Search", "Requested")
  wait(1s)
  tab.texts(css("tbody .address"))
}

test "a recrawl of the whole site heals a major release sooner" {
  set_time_limit(120s)
  tab = open_paused()
  skip_days(tab, 7)
  tab.click("Publish a major release")
  tab.click("Recrawl the whole site")
  expect text_of(tab, "#our-share") == "57.1%"
  expect open_requests(tab) == ["Whole site: 0 of 2,408 fetched, 0 had changed"]
  expect text_of(tab, ".label") == "Takeover | v5.0.0 +1"
  expect tab.name_of(css(".flag:nth-child(3 of .flag)"))
    == "Asked for a recrawl of the whole site · Day 8, 00:00"

  skip_days(tab, 1)
  expect shares(tab) == "19.7% | 55.1%"
  var twin = twin_after(7)
  _ = twin.publish(:major)
  twin.ask(:site)
  twin.advance(ticks_a_day)
  expect_score(tab, twin)
  expect twin.ours.log.size == 720
  expect visits_for(twin, :requested, 0) == 288 and visits_for(twin, :waited_longest, 0) == 144

  fetched = Set.of(twin.ours.log.into_list().filter_map(visit => visit.page)).size
  changed = twin.requests.open[:site].changed
  expect open_requests(tab) == ["Whole site: {fetched} of 2,408 fetched, {changed} had changed"]
}

test "a single page goes ahead of the whole site, and asking tells the crawler nothing" {
  tab = open_paused()
  tab.click("Recrawl the whole site")
  pick_page(tab, "Retired traces")
  tab.click("Edit this page")
  known = text_of(tab, "#inspector dd, #indexed p")
  tab.click("Recrawl this page")
  expect text_of(tab, "#inspector .standing") == "Old answer"
  expect text_of(tab, "#inspector dd, #indexed p") == known
  expect text_of(tab, "#waiting") == "This page is waiting for a recrawl."
  expect open_requests(tab)[1] == "Retired traces: 0 of 1 fetched, 0 had changed"
  expect tab.texts(css("#open li .note"))[1] == "Done by Day 1, 00:02"

  tab.click("Slow")
  play(tab, 1200ms)
  expect text_of(tab, "#clock") == "Day 1, 00:12"
  expect text_of(tab, "#inspector .standing") == "Fresh" and text_of(tab, "#waiting") == ""
  expect text_of(tab, "#finished li p")
    == "Retired traces: 1 of 1 fetched, 1 had changed | Finished Day 1, 00:02"
  expect recrawl_flags(tab) == 1
}

test "a section begins with its most searched page, and finishes by the time that it showed" {
  set_time_limit(120s)
  tab = open_paused()
  tab.click("Recrawl Guides")
  expect open_requests(tab) == ["Guides: 0 of 401 fetched, 0 had changed"]
  expect times_in(tab, "open") == ["Day 2, 09:22"]
  expect tab.name_of(css(".flag:nth-child(2 of .flag)"))
    == "Asked for a recrawl of Guides · Day 1, 00:00"

  tab.click("Slow")
  play(tab, 300ms)
  docs = twin_after(0).docs
  top = docs.pages.filter(page => page.section == :guides).max_by(page => page.searches)
  expect requested_in_table(tab) == ["/guides/{top?.slug else ""}"]

  tab.click("Steady")
  play(tab, 4s)
  updated = times_in(tab, "open")[0]
  skip_days(tab, 1)
  expect open_requests(tab).is_empty() and times_in(tab, "finished")[0] <= updated < "Day 2, 09:22"

  var twin = twin_after(0)
  twin.ask(:section(:guides))
  twin.advance(2 * ticks_a_day)
  expect times_in(tab, "finished") == [clock.stamp(twin.requests.finished[0].at)]
  expect visits_for(twin, :requested, twin.requests.finished[0].at) == 0
  skip_days(tab, 1)
  expect requested_in_table(tab).is_empty()
}

test "a section that has moved is found at its new addresses, by the time that it showed" {
  set_time_limit(120s)
  tab = open_paused()
  tab.click("Move /guides to /learn")
  tab.click("Recrawl Guides")
  expect times_in(tab, "open") == ["Day 3, 18:44"]
  skip_days(tab, 3)
  expect finished_requests(tab) == ["Guides: 401 of 401 fetched, 401 had changed"]
  expect times_in(tab, "finished")[0] <= "Day 3, 18:44"

  var twin = twin_after(0)
  twin.move(:guides)
  twin.ask(:section(:guides))
  while not twin.requests.open.is_empty() { twin.advance(1) }
  entries = twin.ours.crawler.index.entries
  expect times_in(tab, "finished") == [clock.stamp(twin.now)]
  expect entries.size == 2408
    and entries.count((_, entry) => entry.address.starts_with("/learn/")) == 401
}

test "asking again replaces the request, and adds a flag" {
  tab = open_paused()
  tab.click("Recrawl Guides")
  play(tab, 2s)
  expect text_of(tab, "#clock") == "Day 1, 06:00"
  expect open_requests(tab) is [line] and not line.starts_with("Guides: 0 of")
  tab.click("Publish a minor release")
  tab.click("Recrawl Guides")
  expect open_requests(tab) == ["Guides: 0 of 401 fetched, 0 had changed"]
  expect finished_requests(tab).is_empty() and recrawl_flags(tab) == 2
}

test "a canceled request just goes, and leaves no trace on the crawl" {
  tab = open_paused()
  tab.click("Recrawl the whole site")
  tab.click("Recrawl Guides")
  expect text_of(tab, "#waiting") == "This page is waiting for a recrawl."
  tab.click("Cancel the recrawl of the whole site")
  expect open_requests(tab) == ["Guides: 0 of 401 fetched, 0 had changed"]
  expect text_of(tab, "#waiting") == ""
  tab.click("Cancel the recrawl of Guides")
  skip_days(tab, 1)
  expect tab.count(css("#open li, #finished li")) == 0 and tab.count(css(".flag")) == 3
  expect requested_in_table(tab).is_empty()
  expect shares(tab) == "10.4% | 29.8%"
}

test "with no habits and the largest budget, requests keep to their share and the site's rate" {
  tab = open_paused()
  for label in first_switches { tab.click(label) }
  tab.type("Visit budget", "150")
  tab.click("Recrawl the whole site")
  play(tab, 2s)

  var twin = twin_after(0)
  twin.set_habits(no_habits)
  twin.set_budget(150)
  twin.ask(:site)
  twin.advance(6 * hour / 10)
  expect_score(tab, twin)
  times = twin.ours.log.into_list().map(visit => visit.at).filter(at => at > 0)
  expect times.size == 720 and visits_for(twin, :requested, 0) == 288
  for i in 1..times.size { expect times[i] - times[i - 1] >= 30 }
}

test "on a phone, a request for each section can be read and canceled" {
  set_time_limit(120s)
  tab = open_on_a_phone()
  for _ in 0..4 { tab.tap("Skip a day") }
  for _ in 0..2 { tab.tap("Publish a minor release") }
  for section in Section.all {
    tab.type("Section to recrawl", section.name)
    tab.tap("Recrawl {section.label}")
    expect tab.count(css(".toast")) == 1
  }

  expect open_requests(tab).map(line => Text(line.cut(':').0))
    == Section.all.map(section => Text(section.label))
  expect not tab.overflows_horizontally(css("html"))
    and not tab.overflows_horizontally(css("#open li"))
  tab.tap(css(".label", text: "v4.4.0 +9"))
  card = tab.bounding_box(css(".covered"))
  expect tab.texts(css(".covered p")).size == 10 and card.x >= 0.0 and card.x + card.width <= 360.0
  tab.tap(css("#verdict"))
  expect tab.count(css(".covered")) == 0

  // The next row moves up under the finger, so a tap that came at once would count as a double one.
  for section in Section.all {
    tab.tap("Cancel the recrawl of {section.label}")
    wait(1s)
  }

  expect open_requests(tab).is_empty()
}

test "the lists fit at every width" {
  tab = open_paused()
  pick_page(tab, "Known issues with certificates")
  for label in ["Recrawl this page", "Recrawl the whole site", "Skip a day", "Recrawl this page"] {
    tab.click(label)
  }

  for width in [360, 600, 820, 821, 1000, 1001, 1240, 1241, 2560] {
    tab.resize(width, 800)
    expect not tab.overflows_horizontally(
      css("html, [aria-label=Recrawls], [aria-label=Recrawls] li")
    )
  }
}

test "the keys alone can ask and cancel, and the focus stays in the list when a request goes" {
  tab = open_paused()
  tab.focus("Section to recrawl")
  for key in ["down", "tab", "enter", "tab", "space", "tab"] { tab.press(key) }
  expect tab.is_visible("The recrawl of the whole site will be done by Day 9, 08:34.")
  expect tab.is_focused("Cancel the recrawl of API reference")
  tab.press("enter")
  expect tab.is_visible("Canceled the recrawl of API reference.") and tab.is_focused(css("#open"))
  for key in ["tab", "enter"] { tab.press(key) }
  expect tab.is_visible("No page is waiting.")
}

test "the last five finished requests are listed newest first, until Start over" {
  set_time_limit(120s)
  tab = open_paused()
  titles = ["traces", "jobs", "logs", "teams", "roles", "quotas"].map(topic => "Retired {topic}")
  for title in titles {
    pick_page(tab, title)
    tab.click("Recrawl this page")
  }

  tab.click("Recrawl the whole site")
  skip_days(tab, 1)
  expect finished_requests(tab).map(line => Text(line.cut(':').0)) == titles[1..].reversed()
  expect times_in(tab, "finished")
    == ["24", "22", "14", "12", "04"].map(minutes => "Day 1, 00:{minutes}")
  start_over(tab)
  expect tab.count(css("#open li, #finished li")) == 0
}
