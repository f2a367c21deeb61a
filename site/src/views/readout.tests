// Reading the chart's past shares.
import test_tabs { BrowserTab, css, wait }
import ../helpers { open_on_a_phone, outdated_percent, text_of, twin_after }

with test_tabs

fn readout(tab: BrowserTab) -> List<Text> { tab.texts(css(".readout p")) }

// How many pixels across the chart the middle of a day's mark is.
fn above(tab: BrowserTab, day: Str) -> F64 {
  mark = tab.bounding_box(css(".day", text: day))
  mark.x + mark.width / 2.0 - tab.bounding_box(css("#plot")).x
}

fn tap_chart(tab: BrowserTab, x: F64) {
  tab.finger_down(css("#plot"), x, 60.0)
  tab.finger_up()
}

fn phone_on_day_7() -> BrowserTab {
  tab = open_on_a_phone(width: 390, height: 800)
  for _ in 0..6 { tab.tap("Skip a day") }
  tab
}

test "a tap reads the chart at that spot, until a tap somewhere else" {
  set_time_limit(120s)
  tab = phone_on_day_7()
  twin = twin_after(3)
  tap_chart(tab, above(tab, "Day 4"))
  wait(5s)
  expect readout(tab)
    == ["Day 4, 00:00", "Yours {outdated_percent(twin, twin.ours).to_fixed(1)}%", "Old 25.7%"]
  tap_chart(tab, above(tab, "Day 1"))
  expect readout(tab) == ["Day 1, 00:00", "Yours 26.7%", "Old 26.7%"]
  tab.tap(css("#score-title"))
  expect readout(tab).is_empty()
}
