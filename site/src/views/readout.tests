// Reading the chart's past shares.
import random
import test_tabs { BrowserTab, css, wait }
import ../helpers {
  open_on_a_phone, open_paused, open_wide, outdated_percent, shares, skip_days, text_of, twin_after,
}
import ../rules/clock

with test_tabs

fn readout(tab: BrowserTab) -> List<Text> { tab.texts(css(".readout p")) }

// How many pixels across the chart the middle of a day's mark is.
fn above(tab: BrowserTab, day: Str) -> F64 {
  mark = tab.bounding_box(css(".day", text: day))
  mark.x + mark.width / 2.0 - tab.bounding_box(css("#plot")).x
}

fn tap_chart(tab: BrowserTab, x: F64) {
  tab.finger_down(css("#plot"), x, 60.0)
  tab.finger_up()
}

fn phone_on_day_7() -> BrowserTab {
  tab = open_on_a_phone(width: 390, height: 800)
  for _ in 0..6 { tab.tap("Skip a day") }
  tab
}

test "a tap reads the chart at that spot, until a tap somewhere else" {
  set_time_limit(120s)
  tab = phone_on_day_7()
  twin = twin_after(3)
  tap_chart(tab, above(tab, "Day 4"))
  wait(5s)
  expect readout(tab)
    == ["Day 4, 00:00", "Yours {outdated_percent(twin, twin.ours).to_fixed(1)}%", "Old 25.7%"]
  tap_chart(tab, above(tab, "Day 1"))
  expect readout(tab) == ["Day 1, 00:00", "Yours 26.7%", "Old 26.7%"]
  tab.tap(css("#score-title"))
  expect readout(tab).is_empty()
}

const elsewhere: List<Text> = ["h1", "#score-title", ".segmented > :first-child"]

// Swipes up from a point of the target, which has to scroll the page, and then goes back to the
// top.
fn swipe(tab: BrowserTab, target: Str, x: F64) {
  top = tab.bounding_box(css("h1")).y
  tab.finger_down(target, x, 15.0)
  tab.finger_move(target, x, -45.0)
  tab.finger_up()
  wait(1s)
  expect tab.bounding_box(css("h1")).y < top
  tab.press("home")
}

test "whatever a finger does, the readout is what a mouse gets where it last tapped" {
  set_time_limit(120s)
  (phone, desktop) = (open_on_a_phone(), open_paused())
  desktop.resize(360, 740)
  for key in ["d", "r", "d", "d", "r", "r", "d"] {
    for tab in [phone, desktop] { tab.press(key) }
  }

  var rng = random.new(each(1, 2)), expected = List<Text>()
  for _ in 0..30 {
    area = phone.bounding_box(css("#plot"))
    flags = phone.bounding_boxes(css(".flag"))

    // A flag's line can take the focus, so half of the spots are on one.
    on_flag = flags[rng.below(flags.size)].x - area.x + 2.0
    x = (if rng.chance(0.5) { on_flag } else { 1.0 + rng.float() * (area.width - 2.0) }).round()
    match rng.below(8) {
      0 => swipe(phone, css("#plot"), x)
      1 => swipe(phone, css("#score-title"), 20.0)
      2 => for tab in [phone, desktop] { tab.press("d") }
      3 => {
        phone.tap(css(elsewhere[rng.below(elsewhere.size)]))
        expected = []
      }
      else => {
        tap_chart(phone, x)
        desktop.point_at(css("#plot"), x, 60.0)
        expected = readout(desktop)
        expect expected.size == 3
      }
    }

    wait(1s)
    expect readout(phone) == expected
  }
}

test "a tap on any other part of the page clears a tapped reading" {
  set_time_limit(120s)
  tab = open_on_a_phone()
  while not tab.is_visible("Every widget is live") { tab.click(css("button", showing: "Add a")) }

  // The button that's now disabled is in the middle of its box.
  for target in elsewhere + ["#map", "#budget", ".task:has(> button:disabled)"] {
    tap_chart(tab, 30.0)
    expect readout(tab).size == 3
    tab.tap(css(target))
    expect readout(tab).is_empty()
  }
}

fn click_chart(tab: BrowserTab, x: F64) {
  tab.point_at(css("#plot"), x, 60.0)
  tab.pointer_down()
  tab.pointer_up()
}

test "after a click, the arrow keys step from that spot, even with the mouse off the chart" {
  set_time_limit(120s)
  tab = open_wide()
  skip_days(tab, 6)
  click_chart(tab, above(tab, "Day 4"))
  tab.hover(css("#score-title"))
  tab.press("left")
  expect readout(tab) is ["Day 3, 23:00", _, "Old 25.8%"]
  for _ in 0..2 { tab.press("right") }
  expect readout(tab) is ["Day 4, 01:00", _, _]
}

test "whatever the mouse and Tab have done, an arrow key steps from where the reader was" {
  set_time_limit(120s)
  tab = open_paused()
  for _ in 0..2 { tab.press("d") }
  tab.focus(css("#plot"))
  width = tab.bounding_box(css("#plot")).width

  // These count hours from the takeover, and the present is 48.
  var pointed: Int? = none, keyed: Int? = 48, clicked: Int? = none, rng = random.new(each(1, 2))
  for _ in 0..120 {
    // The chart spans 192 hours, from 48 before the takeover. That flag's line is over hour 1.
    hour = if rng.chance(0.3) { 1 } else { rng.below(49) }
    x = width * F64(48 + hour) / 192.0
    match rng.below(7) {
      0 => {
        tab.point_at(css("#plot"), x, 60.0)
        pointed = hour
      }
      1 => {
        click_chart(tab, x)
        (pointed, keyed, clicked) = (hour, none, hour)
      }
      2 | 3 => {
        tab.hover(css("#score-title"))
        pointed = none
      }
      4 => {
        tab.focus("How it works")
        tab.press("tab")
        (keyed, clicked) = (if pointed is none { some(48) } else { none }, none)
      }
      else => {
        (key, change) = if rng.chance(0.5) { ("left", -1) } else { ("right", 1) }
        tab.press(key)
        (pointed, keyed) = (none, min((pointed else keyed else clicked else 48) + change, 48))
      }
    }

    shown = if pointed is none { keyed } else { pointed }
    expect readout(tab).first() == shown.map(hours => clock.stamp(hours * clock.hour))
  }
}

test "Tab reads the present, even after a drag from elsewhere was let go on the chart" {
  tab = open_paused()
  tab.hover(css("#verdict"))
  tab.pointer_down()
  tab.point_at(css("#plot"), 30.0, 60.0)
  tab.pointer_up()
  tab.hover(css("#score-title"))
  tab.focus("How it works")
  tab.press("tab")
  expect readout(tab) is ["Day 1, 00:00", _, _]
}

test "the arrow keys read the chart from a flag, and the reading goes whenever the focus moves" {
  set_time_limit(120s)
  tab = open_wide()
  skip_days(tab, 6)
  for _ in 0..3 { tab.press("tab") }
  expect readout(tab) == ["Day 7, 00:00", "Yours 9.2%", "Old 22.1%"]
  tab.press("tab")
  expect readout(tab).is_empty()
  tab.press("left")
  expect readout(tab) == ["Day 6, 23:00", "Yours 9.0%", "Old 22.8%"]
  expect tab.is_focused(css(".flag", text: "Takeover"))
  tab.press("tab")
  expect readout(tab).is_empty()
}

test "the arrow keys step from a tapped reading, which a tap elsewhere still clears" {
  set_time_limit(120s)
  tab = phone_on_day_7()
  tap_chart(tab, above(tab, "Day 4"))
  tab.press("left")
  expect readout(tab) == ["Day 3, 23:00", "Yours 12.4%", "Old 25.8%"]
  tab.tap(css("#score-title"))
  expect readout(tab).is_empty()
}

test "the keys alone can read a past share, and a flag that shares a label" {
  tab = open_paused()
  tab.press("d")
  tab.press("r")
  tab.press("r")
  expect text_of(tab, ".label") == "v4.4.0 +2"
  tab.focus("How it works")
  tab.press("tab")
  expect tab.is_focused(css("#plot"))
  tab.press("left")
  expect tab.texts(css(".readout p"))[0] == "Day 1, 23:00"

  for _ in 0..3 { tab.press("tab") }
  wait(1s)
  expect tab.is_visible("Published v4.3.0 · Day 2, 00:00")
}

test "the arrow keys reach every reading that the pointer does, and stop at each end" {
  set_time_limit(120s)
  tab = open_paused()
  tab.press("r")
  tab.focus("How it works")
  tab.press("tab")

  // The chart begins 48 hours before the takeover.
  var readings: List<Text> = [text_of(tab, ".readout p")]
  for _ in 0..49 {
    tab.press("left")
    readings.push(text_of(tab, ".readout p"))
  }

  expect readings[49] == readings[48]
  tab.press("right")
  expect text_of(tab, ".readout p") == readings[47]
  tab.press("tab")
  expect tab.count(css(".readout")) == 0
  tab.press("shift+tab")
  tab.press("right")
  expect text_of(tab, ".readout p") == readings[0]

  // It spans eight days, so each hour is one part in 192 of its width.
  width = tab.bounding_box(css("#plot")).width
  for hours_ago in 0..48 {
    tab.point_at(css("#plot"), width * F64(48 - hours_ago) / 192.0, 60.0)
    expect text_of(tab, ".readout p") == readings[hours_ago] and not readings[hours_ago].is_empty()
  }
}

test "the readout keeps to three lines inside the window, all across a phone's chart" {
  set_time_limit(120s)
  tab = open_paused()
  tab.resize(360, 740)
  skip_days(tab, 9)
  width = tab.bounding_box(css("#plot")).width
  for percent in 1..100 by 7 {
    tab.point_at(css("#plot"), width * F64(percent) / 100.0, 60.0)
    lines = tab.bounding_boxes(css(".readout p"))
    expect lines.size == 3
    for line in lines {
      expect line.height < 20.0 and line.x > 0.0 and line.x + line.width < 360.0
    }
  }
}
