import test_tabs { css }
import ../helpers { is_outdated, move_section, open_paused, skip_days, text_of, twin_after }

with test_tabs

test "results come from the index, most searched first, and say whether they're outdated" {
  tab = open_paused()
  twin = twin_after(0)
  pages = twin.docs.pages
  best = List
    .filled_by(pages.size, id => Size(id))
    .filter(id => pages[id].title.contains("jobs"))
    .sorted_by(id => -pages[id].searches)[..6]
  tab.type("Search the docs", "Jobs")
  expect tab.texts(css(".result strong")) == best.map(id => pages[id].title)
  expect tab.texts(css(".result .note"))
    == best.map(id => catalog.answer(id, twin.ours.crawler.index.entries[id].revision))
  expect tab.texts(css(".result .standing"))
    == best.map(id => Text(if is_outdated(twin, twin.ours, id) { "Old answer" } else { "Fresh" }))
  expect best.any(id => is_outdated(twin, twin.ours, id))

  tab.press("enter")
  expect text_of(tab, "#inspector h2") == pages[best[0]].title
}

test "a page that has moved twice is still one result" {
  tab = open_paused()
  for move in ["Move /guides to /learn", "Move /learn to /handbook"] {
    tab.click(move)
    tab.click("Skip a day")
    tab.type("Search the docs", "guides overview")
    expect text_of(tab, ".result strong") == "Guides overview"
    tab.press("escape")
  }
}

test "a search that finds nothing says so" {
  tab = open_paused()
  tab.type("Search the docs", "zebra")
  expect tab.is_visible("No page has those words.")
}

// "rm" is in "/terminal", so these words match all eight of the topic's commands.
test "a page is found by its own title, even if others that are read more have those words" {
  set_time_limit(120s)
  tab = open_paused()
  move_section(tab, "/cli", "/terminal")
  tab.type("Visit budget", "120")
  skip_days(tab, 2)
  tab.type("Search the docs", "halyard tokens rm")
  expect tab.texts(css(".result strong")).has("halyard tokens rm")
  tab.press("enter")
  expect text_of(tab, "#inspector h2") == "halyard tokens rm"
}
