import test_tabs { css, open_blank_tab, open_tab, role, wait }
import ./helpers {
  expect_score, open_paused, outdated_searches, shares, skip_days, start_over, text_of, twin_after,
}

with test_tabs

test "the crawlers start level, and a day later ours is ahead" {
  tab = open_paused()
  expect text_of(tab, "#clock") == "Day 1, 00:00"
  expect text_of(tab, "#site")
    .starts_with("Your manual (v4.2.0) has 2,408 pages that keep changing.")
  expect text_of(tab, "#verdict") == "The two are level."
  expect_score(tab, twin_after(0))

  tab.click("Skip a day")
  twin = twin_after(1)
  expect text_of(tab, "#clock") == "Day 2, 00:00"
  expect_score(tab, twin)
  spared = outdated_searches(twin, twin.rival) - outdated_searches(twin, twin.ours)
  expect text_of(tab, "#verdict") == "{spared.with_commas()} fewer bad results a day."
}

test "the example in README.md runs as shown" {
  set_time_limit(120s)
  tab = open_tab("/")
  tab.resize(1440, 900)
  tab.set_frame_rate(10)
  wait(3s)
  tab.click("Pause")
  start_over(tab)
  expect shares(tab) == "26.7% | 26.7%"
  skip_days(tab, 7)
  expect shares(tab) == "10.2% | 25.2%"
  tab.click("Publish a major release")
  expect shares(tab) == "57.1% | 64.7%"
  tab.click("Skip a day")
  expect shares(tab) == "26.5% | 55.1%"
}

test "time runs at the chosen speed, and stops while paused" {
  tab = open_tab("/")
  tab.set_frame_rate(10)
  wait(1250ms)
  expect text_of(tab, "#clock").starts_with("Day 1, 03:")
  tab.click("Pause")
  paused_at = text_of(tab, "#clock")
  tab.click("Fast")
  wait(5s)
  expect text_of(tab, "#clock") == paused_at
  tab.click("Play")
  wait(1250ms)
  expect text_of(tab, "#clock").starts_with("Day 2,")
}

test "starting over asks first" {
  tab = open_paused()
  tab.click("Skip a day")
  tab.click("Start over")
  tab.click("Cancel")
  expect text_of(tab, "#clock") == "Day 2, 00:00"
  tab.click("Start over")
  tab.click("Back to day 1")
  expect text_of(tab, "#clock") == "Day 1, 00:00"
  expect_score(tab, twin_after(0))
}

test "the shortcuts work, but not while typing or reading the guide" {
  tab = open_paused()
  tab.press("d")
  tab.press("r")
  expect text_of(tab, "#clock") == "Day 2, 00:00" and text_of(tab, "#site").contains("v4.3.0")

  tab.press("?")
  expect tab.is_visible("Things to try")
  tab.press("d")
  tab.press("escape")
  expect not tab.is_visible("Things to try")

  tab.press("/")
  expect tab.is_focused(css("#search"))
  tab.press("d")
  expect text_of(tab, "#clock") == "Day 2, 00:00"

  tab.focus("Skip a day")
  tab.press("p")
  expect tab.is_visible("Pause")
}

test "holding R publishes one release" {
  tab = open_paused()
  tab.key_down("r")
  for _ in 0..5 { tab.key_repeat("r") }
  tab.key_up("r")
  expect text_of(tab, "#site").starts_with("Your manual (v4.3.0)")
}

test "only the newest toast shows, for five seconds, and one that it replaced doesn't come back" {
  tab = open_paused()
  tab.resize(1280, 720)
  for _ in 0..3 {
    wait(1s)
    tab.press("r")
  }

  wait(4s)
  expect tab.texts(css(".toast")) is [toast]
    and toast.starts_with("v4.5.0 rewrote")
    and toast.ends_with("Nobody told the crawler. ×")
  wait(2s)
  expect tab.count(css(".toast")) == 0

  for _ in 0..2 { tab.press("r") }
  tab.click("Dismiss")
  wait(1s)
  expect tab.count(css(".toast")) == 0
}

test "a held key does no more than a tapped one, except that D goes on skipping days" {
  set_time_limit(120s)
  command = commands.list[each(0..commands.list.size)]
  (held, tapped) = (open_paused(), open_paused())
  held.key_down(command.keys)
  held.key_repeat(command.keys)
  held.key_up(command.keys)
  tapped.press(command.keys)

  // After a /, the repeat is typed into the search box, as any key would be.
  if command.id is :skip | :search { tapped.press(command.keys) }
  expect held.screen() == tapped.screen()
}

test "Tab reaches everything that has a tip" {
  set_time_limit(120s)
  tab = open_paused()
  for label in ["Publish a patch release", "Move /guides to /learn", "Weigh by readers"] {
    tab.click(label)
  }

  tab.focus("Play")
  var reached = 0
  while not tab.is_focused(role(:tab, "Sections")) {
    tab.press("tab")
    reached += tab.count(css("[data-tip]:focus"))
  }

  expect reached == tab.count(css("[data-tip]"))
}

test "the guide opens and closes by its buttons" {
  tab = open_paused()
  tab.click("How it works")
  expect tab.is_visible("Things to try")
  expect tab.has_text(role(:dialog), "a needless request takes visits from busier pages")
  expect tab.has_text(role(:dialog), "once the crawler has found its redirect and followed it")
  tab.click("Close")
  expect not tab.is_visible("Things to try")
}

test "nothing overflows on a phone, whichever table is open" {
  tab = open_paused()
  tab.resize(360, 740)
  for book in ["Sections", "Pages", "Address families", "Visits"] {
    tab.click(role(:tab, book))
    expect not tab.overflows_horizontally(css("html"))
  }
}

test "it starts paused for someone who has asked for less motion" {
  tab = open_blank_tab()
  tab.set_reduced_motion(true)
  tab.visit("/")
  expect tab.is_visible("Play")
}

test "clicking about at random breaks nothing" {
  set_time_limit(120s)
  tab = open_paused()
  tab.set_frame_rate(2)
  tab.run_random_steps(60)
}
