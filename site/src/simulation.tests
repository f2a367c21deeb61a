// Nothing but Start over turns back the clock or forgets a visit. No claim can stop a handler from
// putting a fresh or an earlier world in the running one's place, so these tests work every
// control. Where they can, they find the controls on the page, and so cover one that's added later.
import test_tabs { BrowserTab, css, role, wait }
import ./commands
import ./helpers {
  expect_score, open_paused, open_wide, pick_page, skip_days, text_of, ticks_a_day, twin_after,
}

with test_tabs

// It has left the first budget, so a fresh world that was run up to the same time would differ.
fn open_on_day_3() -> BrowserTab {
  tab = open_paused()
  tab.type("Visit budget", "60")
  skip_days(tab, 2)
  expect text_of(tab, "#clock") == "Day 3, 00:00"
  tab
}

fn progress(tab: BrowserTab) -> Text { text_of(tab, "#clock, #our-visits, #rival-visits") }

test "choosing a table, and then canceling Start over, leaves the world as it was" {
  tab = open_wide()
  skip_days(tab, 2)
  before = progress(tab)
  for book in ["Visits", "Sections"] { tab.click(role(:tab, book)) }
  tab.click("Start over")
  tab.click("Cancel")
  expect text_of(tab, "#clock") == "Day 3, 00:00" and progress(tab) == before
  expect_score(tab, twin_after(2))
}

// Works each control that Tab stops at, by the pointer and the keys, until it comes to `last`.
// Escape closes whatever that opens. Returns the controls' names.
fn work_controls(tab: BrowserTab, last: Str) -> List<Text> {
  before = progress(tab)
  var worked = List<Text>()
  while tab.count(css(":is({last}):focus")) == 0 {
    tab.press("tab")
    if tab.is_focused(role(:button, "Skip a day")) { continue }
    worked.push(tab.name_of(css(":focus")))

    // Flags that share a moment lie on top of each other, so a click may not reach one.
    if tab.count(css(".flag:focus")) == 0 { tab.click(css(":focus")) }
    expect progress(tab) == before
    for key in ["escape", "enter", "escape", "right", "left"] { tab.press(key) }
    expect progress(tab) == before
  }

  worked
}

test "no control above the tables turns back the clock or forgets a visit" {
  set_time_limit(120s)
  tab = open_on_day_3()
  tab.click(css("h1"))
  worked = work_controls(tab, "[aria-label=Records] [role=tab]")

  // A control that Tab no longer stopped at would go untested. Play is Pause once it's clicked.
  for name in [
    "Publish a patch release", "Publish a minor release", "Publish a major release",
    "Move /guides to /learn", "Add a tag filter", "Edit this page", "Slow", "Fast", "Play",
  ] {
    expect worked.has(name)
  }
}

test "no control of a table turns back the clock or forgets a visit" {
  set_time_limit(120s)
  tab = open_on_day_3()
  before = progress(tab)
  for book in tab.texts(css("[aria-label=Records] [role=tab]")) {
    tab.click(role(:tab, book))
    last = if book == "Pages" { "tbody button" } else { "thead th:last-child button" }
    _ = work_controls(tab, last)
  }

  expect progress(tab) == before
}

test "no tab turns back the clock or forgets a visit" {
  set_time_limit(120s)
  tab = open_on_day_3()
  before = progress(tab)

  // The second round comes back to those that were chosen at first.
  names = tab.texts(role(:tab))
  expect names.has("Old crawler")
  for name in names + names {
    tab.click(role(:tab, name))
    expect progress(tab) == before
  }
}

test "no way out of a dialog turns back the clock or forgets a visit, but Back to day 1" {
  set_time_limit(120s)
  tab = open_on_day_3()
  before = progress(tab)
  for (opener, closer) in [("Start over", "Cancel"), ("How it works", "Close")] {
    tab.click(opener)
    tab.click(closer)
    tab.click(opener)
    tab.press("escape")
    wait(1s)
    expect tab.count(role(:dialog)) == 0 and progress(tab) == before
  }
}

test "typing, picking, dragging and resizing don't turn back the clock or forget a visit" {
  set_time_limit(120s)
  tab = open_on_day_3()
  before = progress(tab)
  tab.type("Move a section", "api")
  pick_page(tab, "jobs")
  tab.click(css("#map"))
  tab.click(css(".flag:nth-child(2 of .flag)"))
  tab.drag("Visit budget", css("#budget-figure"))
  tab.finger_down("Visit budget", 20.0, 8.0)
  tab.cancel_touch()
  tab.resize(390, 800)
  wait(10s)
  expect progress(tab) == before
}

test "no shortcut turns back the clock or forgets a visit, whether it's tapped or held" {
  set_time_limit(120s)
  tab = open_on_day_3()
  before = progress(tab)
  for command in commands.list.filter(command => command.id != :skip) {
    for _ in 0..2 {
      tab.focus(role(:button, "Skip a day"))
      tab.key_down(command.keys)
      tab.key_repeat(command.keys)
      tab.key_up(command.keys)
      tab.press("escape")
      expect progress(tab) == before
    }
  }
}

test "playing and skipping carry on from where the world was" {
  set_time_limit(120s)
  tab = open_on_day_3()
  tab.set_frame_rate(10)
  tab.press("d")
  tab.click("Play")
  wait(1s)
  tab.click("Pause")
  expect text_of(tab, "#clock") == "Day 4, 03:00"

  var twin = twin_after(0)
  twin.set_budget(60)
  twin.advance(3 * ticks_a_day + 3 * hour / tick)
  expect_score(tab, twin)
}
