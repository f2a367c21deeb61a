import test_tabs { css, wait }
import ../helpers {
  expect_score, first_switches, move_section, open_paused, open_wide, outdated_percent, skip_days,
  start_over, text_of, ticks_a_day, twin_after,
}
import ../rules/habits { first_habits }

with test_tabs

test "a release makes searches outdated at once, and the crawler then catches up" {
  tab = open_paused()
  var twin = twin_after(0)
  tab.click("Publish a major release")
  count = twin.publish(:major)
  expect tab.is_visible("v5.0.0 rewrote {count.with_commas()} pages. Nobody told the crawler.")
  expect text_of(tab, ".releases small") == "v5.0.1 | v5.1.0 | v6.0.0"
  expect_score(tab, twin)
  expect outdated_percent(twin, twin.ours) > 55.0

  tab.click("Skip a day")
  twin.advance(ticks_a_day)
  expect_score(tab, twin)
  expect outdated_percent(twin, twin.ours) < 30.0
}

test "a moved section's results are old links, until it's moved back" {
  tab = open_paused()
  var twin = twin_after(0)
  before = outdated_percent(twin, twin.ours)
  move_section(tab, "/api", "/reference")
  twin.move(:api)
  expect tab.is_visible("/api now redirects to /reference.")
  expect tab.texts(css(".section")).has("/reference")
  expect_score(tab, twin)
  rise = outdated_percent(twin, twin.ours) - before
  expect tab.texts(css(".key"))[1..]
    == ["Old answer {before.to_fixed(1)}%", "Old link {rise.to_fixed(1)}%"]

  tab.click("Move /reference to /rest")
  tab.click("Move /rest to /api")
  expect_score(tab, twin_after(0))
}

test "the budget is spent in full, but never past the site's limit" {
  tab = open_paused()
  tab.type("Visit budget", "60")
  expect text_of(tab, "#budget-figure") == "60 an hour"
  expect text_of(tab, "#rate").starts_with("30 visits in the last hour.")
  tab.click("Skip a day")
  expect text_of(tab, "#rate")
    == "60 visits in the last hour. The site allows 120, one every 30 seconds."
  tab.type("Visit budget", "150")
  tab.click("Skip a day")
  expect tab.bounding_box(css(".used")).width
    .is_near(tab.bounding_box(css(".gauge")).width * 115.0 / 145.0, 1.0)
  expect text_of(tab, "#rate")
    == "120 visits in the last hour. The site allows only 120, so the rest go unspent."
}

test "the four switches come in order, each with its hint" {
  tab = open_wide()
  switches = [
    ("Learn change rates", "Return sooner to pages that keep changing, or have moved."),
    ("Weigh by readers", "Guard the pages that most searches end at."),
    ("Exclude endless families", "Give up on addresses that only show duplicates."),
    ("Retire old addresses", "Stop going back to addresses that redirect."),
  ]
  expect tab.texts(css(".habit")) == switches.map(((label, hint)) => "{label} {hint}")
}

test "the section to move and the section to recrawl are chosen apart" {
  tab = open_wide()
  tab.type("Section to recrawl", "errors")
  expect tab.is_visible("Move /guides to /learn")
  tab.type("Move a section", "sdks")
  expect tab.is_visible("Move /sdks to /libraries") and tab.is_visible("Recrawl Errors")
}

test "each switch turns off its own habit" {
  (label, habit) = each(
    ("Learn change rates", Habit.learns_rates),
    ("Weigh by readers", Habit.weighs_readers),
    ("Exclude endless families", Habit.excludes_families),
  )
  tab = open_paused()
  tab.click(label)
  expect not tab.is_checked(label)
  tab.click("Skip a day")
  var twin = twin_after(0)
  twin.set_habits(first_habits.switched(habit, false))
  twin.advance(ticks_a_day)
  expect_score(tab, twin)
}

test "with all four habits off, it's level with the old crawler" {
  tab = open_paused()
  for label in first_switches { tab.click(label) }
  tab.click("Skip a day")
  expect text_of(tab, "#verdict") == "The two are level."
}

test "the widgets run out, and starting over brings back the first settings" {
  tab = open_paused()
  for label in ["Add a tag filter", "Add a theme picker", "Add a bottomless pager"] {
    tab.click(label)
  }

  expect tab.is_disabled("Every widget is live")
  tab.type("Visit budget", "90")
  tab.click("Weigh by readers")
  start_over(tab)
  expect tab.value("Visit budget") == "30" and tab.is_checked("Weigh by readers")
  expect tab.is_visible("Add a tag filter")
}

test "a new widget's family is announced once, when it's excluded" {
  tab = open_paused()
  tab.click("Skip a day")
  expect text_of(tab, ".toast")
    .contains("The crawler saw through /start/index?session=* and excluded it.")
  wait(10s)
  tab.click("Skip a day")
  expect tab.count(css(".toast")) == 0

  tab.click("Add a tag filter")
  skip_days(tab, 2)
  expect tab.is_visible("The crawler saw through /guides/index?tags=* and excluded it.")
}

test "no family is announced while the crawler doesn't exclude any" {
  tab = open_paused()
  tab.click("Exclude endless families")
  tab.click("Skip a day")
  expect tab.count(css(".toast")) == 0
}

test "changing a setting midway keeps the clock, and all that both crawlers have done" {
  tab = open_paused()
  tab.click("Skip a day")
  var twin = twin_after(1)
  before = text_of(tab, "#our-visits, #rival-visits")
  tab.type("Visit budget", "45")
  tab.click("Weigh by readers")
  expect text_of(tab, "#clock") == "Day 2, 00:00"
  expect text_of(tab, "#our-visits, #rival-visits") == before
  expect_score(tab, twin)

  tab.click("Skip a day")
  twin.set_budget(45)
  twin.set_habits(first_habits.switched(:weighs_readers, false))
  twin.advance(ticks_a_day)
  expect_score(tab, twin)
}
