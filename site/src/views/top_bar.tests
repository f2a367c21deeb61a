// The bar stays at the top of the window, so it mustn't hide what has the focus.
import test_tabs { BrowserTab, css, role }
import ../helpers { open_paused }

with test_tabs

const bar = "main > header"

fn bar_bottom(tab: BrowserTab) -> F64 {
  box = tab.bounding_box(css(bar))
  box.y + box.height
}

fn is_bar_focused(tab: BrowserTab) -> Bool { tab.count(css("{bar} :focus")) == 1 }

test "/ brings the search box out from behind the bar" {
  tab = open_paused()
  tab.resize(1280, 720)
  tab.scroll_by(css("#score-title"), 0.0, 100.0)
  expect tab.bounding_box(css("#search")).y < bar_bottom(tab)
  for key in ["/", "z", "z", "z"] { tab.press(key) }
  expect tab.bounding_box(css("#search")).y >= bar_bottom(tab)
  expect tab.bounding_box("No page has those words.").y >= bar_bottom(tab)
}

test "Shift+Tab stops on nothing behind the bar, from the Pages table's last title up" {
  set_time_limit(120s)
  tab = open_paused()
  (width, height) = each((1280, 720), (1440, 900))
  tab.resize(width, height)
  tab.click(role(:tab, "Pages"))
  tab.focus(css("tbody tr:last-child button"))
  while not is_bar_focused(tab) {
    expect tab.bounding_box(css(":focus")).y >= bar_bottom(tab)
    tab.press("shift+tab")
  }
}
