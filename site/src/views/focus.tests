// The bar stays at the top of the window, so it mustn't hide what has the focus.
import random
import test_tabs { BrowserTab, css, role, wait }
import ../helpers { open_paused }

with test_tabs

const bar = "main > header"

fn bar_bottom(tab: BrowserTab) -> F64 {
  box = tab.bounding_box(css(bar))
  box.y + box.height
}

fn is_bar_focused(tab: BrowserTab) -> Bool { tab.count(css("{bar} :focus")) == 1 }

test "/ brings the search box out from behind the bar" {
  tab = open_paused()
  tab.resize(1280, 720)
  tab.scroll_by(css("#score-title"), 0.0, 100.0)
  expect tab.bounding_box(css("#search")).y < bar_bottom(tab)
  for key in ["/", "z", "z", "z"] { tab.press(key) }
  expect tab.bounding_box(css("#search")).y >= bar_bottom(tab)
  expect tab.bounding_box("No page has those words.").y >= bar_bottom(tab)
}

test "Shift+Tab stops on nothing behind the bar, from the Pages table's last title up" {
  set_time_limit(120s)
  tab = open_paused()
  (width, height) = each((1280, 720), (1440, 900))
  tab.resize(width, height)
  tab.click(role(:tab, "Pages"))
  tab.focus(css("tbody tr:last-child button"))
  while not is_bar_focused(tab) {
    expect tab.bounding_box(css(":focus")).y >= bar_bottom(tab)
    tab.press("shift+tab")
  }
}

// Describes what has the focus, unless all of it is between the bar and the foot of the window, or
// some is and it's too tall for that.
fn hidden_focus(tab: BrowserTab, window_height: Int) -> Text? {
  box = tab.bounding_box(css(":focus"))
  (top, bottom) = (max(bar_bottom(tab), 0.0), F64(window_height))
  is_in_view = if box.height <= bottom - top {
    // The page scrolls by whole pixels, so the window's foot may cut off a fraction of one.
    box.y >= top and box.y + box.height < bottom + 1.0
  } else {
    box.y < bottom and box.y + box.height > top
  }

  if is_in_view { return none }
  "{box.y} to {box.y + box.height}, outside {top} to {bottom}: {tab.name_of(css(":focus"))}"
}

// Scrolls until the top of what has the focus is this far down the window, as far as the page can.
fn scroll_focus_to(tab: BrowserTab, y: F64) {
  tab.scroll_by(css(bar), 0.0, tab.bounding_box(css(":focus")).y - y)
}

// The bar has one row in a wide window, and two in a narrow one.
const windows = [(821, 600), (1000, 700), (1280, 560), (1440, 900)]

test "wherever the page is scrolled to, Tab and Shift+Tab bring each stop into view" {
  set_time_limit(240s)
  tab = open_paused()
  for label in ["Publish a patch release", "Recrawl Guides", "Recrawl the whole site"] {
    tab.click(label)
  }

  number = each(0..windows.size)
  (width, height) = windows[number]
  tab.click(role(:tab, ["Sections", "Pages", "Address families", "Visits"][number]))
  tab.resize(width, height)
  tab.press("escape")
  var rng = random.new(number), stops = 0
  tab.focus("How it works")
  for key in ["tab", "shift+tab"] {
    loop {
      tab.press(key)
      if tab.count(css("main :focus")) == 0 or is_bar_focused(tab) { break }
      expect hidden_focus(tab, height) is none
      stops += 1
      scroll_focus_to(
        tab,
        if rng.chance(0.7) {
          rng.float() * 200.0 - 50.0
        } else {
          F64(height) - rng.float() * 100.0
        },
      )
    }
  }

  expect stops > 60
}

test "the other keys that move the focus, or work what has it, bring it into view too" {
  set_time_limit(240s)
  tab = open_paused()
  (width, height) = windows[each(0, 2)]
  tab.resize(width, height)
  tab.click("Recrawl Guides")
  tab.click(role(:tab, "Pages"))
  cases: List<(Text, List<Text>)> = [
    (role(:tab, "Outdated now"), ["right"]),
    ("Edit this page", ["/"]),
    ("Search the docs", ["z"]),
    ("Visit budget", ["right"]),
    ("Move /guides to /learn", ["?", "escape"]),
    ("Filter by Section", ["enter", "escape"]),
    ("Filter by Result", ["enter", "tab", "escape"]),
    ("Cancel the recrawl of Guides", ["enter"]),
    (role(:tab, "Pages"), ["right", "left"]),
  ]
  for (start, keys) in cases {
    tab.focus(start)
    scroll_focus_to(tab, 20.0)
    for key in keys { tab.press(key) }
    wait(1s)
    expect hidden_focus(tab, height) is none
  }
}

test "the bar and the guide take the focus without scrolling the page" {
  tab = open_paused()
  tab.resize(1280, 720)
  tab.scroll_by(css(bar), 0.0, 500.0)
  before = tab.bounding_box(css("#search"))
  expect before.y < 0.0
  for _ in 0..6 { tab.press("tab") }
  expect tab.is_focused(role(:button, "How it works"))
    and tab.bounding_box(css("#search")) == before
  for key in ["enter", "tab", "shift+tab"] { tab.press(key) }
  expect tab.is_visible("Things to try") and tab.bounding_box(css("#search")) == before
}

test "the mouse can use a control that's partly behind the bar, and the page stays put" {
  tab = open_paused()
  tab.resize(1280, 720)
  tab.press("/")
  scroll_focus_to(tab, bar_bottom(tab) - 10.0)
  before = tab.bounding_box(css("#search"))
  for target in ["#inspector h2", "#search"] {
    tab.point_at(css(target), 20.0, 15.0)
    tab.pointer_down()
    tab.pointer_up()
  }

  expect tab.is_focused(css("#search")) and tab.bounding_box(css("#search")) == before
}

test "a title that's pressed by the keys still brings up the inspector" {
  tab = open_paused()
  tab.resize(1280, 720)
  tab.click(role(:tab, "Pages"))
  tab.press_in(css("tbody tr:last-child button"), "enter")
  wait(1s)
  expect bar_bottom(tab) <= tab.bounding_box(css("#inspector h2")).y < 720.0
}

test "where the bar scrolls away with the page, the focus comes into the window" {
  tab = open_paused()
  tab.resize(390, 800)
  tab.focus("Publish a patch release")
  tab.scroll_by(css(":focus"), 0.0, 1000.0)
  expect hidden_focus(tab, 800) is not none
  for key in ["?", "escape"] { tab.press(key) }
  wait(1s)
  expect hidden_focus(tab, 800) is none
}
