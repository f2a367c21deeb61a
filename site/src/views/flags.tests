import random
import test_tabs { BoundingBox, BrowserTab, becomes_true, css, wait }
import ../helpers { open_on_a_phone, open_paused, open_wide, skip_days, text_of }

with test_tabs

// What a screen reader calls each of the plot's children that match, from left to right.
fn names_of(tab: BrowserTab, selector: Str) -> List<Text> {
  List.filled_by(
    tab.count(css(selector)),
    i => tab.name_of(css(":nth-child({i + 1} of {selector})")),
  )
}

fn flag_words(tab: BrowserTab) -> List<Text> { names_of(tab, ".flag") }

fn budget_words(tab: BrowserTab) -> List<Text> {
  flag_words(tab).filter(words => words.starts_with("Set the budget"))
}

// The thumb is 16 pixels wide, and its middle runs from 5 to 150.
fn thumb_at(tab: BrowserTab, budget: Int) -> F64 {
  8.0 + (tab.bounding_box("Visit budget").width - 16.0) * F64(budget - 5) / 145.0
}

fn point_at_budget(tab: BrowserTab, budget: Int, y: F64 = 8.0) {
  tab.point_at("Visit budget", thumb_at(tab, budget), y)
}

test "a budget that was tried for five hours keeps its flag" {
  tab = open_paused()
  tab.set_frame_rate(10)
  skip_days(tab, 1)
  tab.type("Visit budget", "120")
  tab.click("Play")
  wait(1600ms)
  tab.click("Slow")
  expect becomes_true(10s, () => text_of(tab, "#clock") == "Day 2, 05:00")
  tab.click("Pause")
  tab.type("Visit budget", "30")
  expect budget_words(tab) == [
    "Set the budget to 120 an hour · Day 2, 00:00",
    "Set the budget to 30 an hour · Day 2, 05:00",
  ]
}

test "one drag leaves one flag, even if a day passes during it" {
  tab = open_paused()
  tab.set_frame_rate(10)
  tab.click("Fast")
  tab.click("Play")
  point_at_budget(tab, 30)
  tab.pointer_down()
  point_at_budget(tab, 60)
  wait(1s)
  point_at_budget(tab, 90)
  tab.pointer_up()
  expect text_of(tab, "#clock") > "Day 1, 12:00"
  expect budget_words(tab) == ["Set the budget to 90 an hour · {text_of(tab, "#clock")}"]
}

test "a drag ends when it's let go, even off the slider or back where it began" {
  tab = open_paused()
  point_at_budget(tab, 30)
  tab.pointer_down()
  point_at_budget(tab, 60)
  tab.press("d")
  point_at_budget(tab, 30, y: -100.0)
  tab.press("d")
  tab.pointer_up()

  // Each of the keys' steps is a change of its own, and a press that moves nothing is none.
  for key in ["d", "right", "d", "right", "d"] { tab.press(key) }
  point_at_budget(tab, 40)
  tab.pointer_down()
  tab.pointer_up()
  expect budget_words(tab) == [
    "Set the budget to 30 an hour · Day 3, 00:00",
    "Set the budget to 35 an hour · Day 4, 00:00",
    "Set the budget to 40 an hour · Day 5, 00:00",
  ]
}

test "each drag of a finger leaves one flag, even if it's interrupted" {
  tab = open_paused()
  tab.focus("Visit budget")
  tab.finger_down("Visit budget", thumb_at(tab, 30), 8.0)
  tab.finger_move("Visit budget", thumb_at(tab, 60), 8.0)
  tab.press("d")
  tab.finger_move("Visit budget", thumb_at(tab, 90), 8.0)
  tab.finger_up()
  tab.press("d")
  tab.finger_down("Visit budget", thumb_at(tab, 90), 8.0)
  tab.finger_move("Visit budget", thumb_at(tab, 120), 8.0)
  tab.cancel_touch()
  for key in ["d", "left"] { tab.press(key) }
  expect budget_words(tab) == [
    "Set the budget to 90 an hour · Day 2, 00:00",
    "Set the budget to 120 an hour · Day 3, 00:00",
    "Set the budget to 115 an hour · Day 4, 00:00",
  ]
}

test "each flip of a habit has its own flag, which says what it did" {
  tab = open_paused()
  skip_days(tab, 4)
  for label in ["Learn change rates", "Weigh by readers", "Weigh by readers"] { tab.click(label) }
  expect flag_words(tab)[1..] == [
    "Turned off Learn change rates · Day 5, 00:00",
    "Turned off Weigh by readers · Day 5, 00:00",
    "Turned on Weigh by readers · Day 5, 00:00",
  ]
}

test "a release and a move at one moment share a label, which names the release" {
  tab = open_wide()
  skip_days(tab, 4)
  tab.click("Publish a major release")
  tab.click("Move /guides to /learn")
  expect text_of(tab, ".label") == "Takeover | v5.0.0 +1"
  expect text_of(tab, "#our-share") == "69.4%"

  shared = css(".label", text: "v5.0.0 +1")
  covered: List<Text> = ["Published v5.0.0 · Day 5, 00:00", "Moved Guides · Day 5, 00:00"]
  expect tab.name_of(shared) == covered.join("; ")
  tab.hover(shared)
  wait(1s)
  expect tab.texts(css(".covered p")) == covered
}

test "with no release among them, a shared label names the move" {
  tab = open_wide()
  skip_days(tab, 4)
  tab.click("Move /guides to /learn")
  tab.type("Visit budget", "60")
  tab.click("Add a tag filter")
  tab.type("Visit budget", "90")
  expect text_of(tab, ".label") == "Takeover | Move +2"
  expect budget_words(tab) == ["Set the budget to 90 an hour · Day 5, 00:00"]
}

test "the keys alone can read a shared label, and each flag that it covers" {
  tab = open_wide()
  skip_days(tab, 4)
  for label in ["Learn change rates", "Weigh by readers"] { tab.click(label) }
  expect text_of(tab, ".label") == "Takeover | Habits +1"

  first = "Turned off Learn change rates · Day 5, 00:00"
  second = "Turned off Weigh by readers · Day 5, 00:00"
  tab.focus(css("#plot"))
  for words in ["Your crawler took over · Day 1, 00:00", "{first} {second}", first, second] {
    tab.press("tab")
    wait(1s)
    expect tab.texts(css("[role=tooltip], .covered")) == [words]
  }
}

// The name that a label would give a flag with these words.
fn name_for(words: Str) -> Text {
  match words.split(' ').list() {
    ["Your", ..] => "Takeover"
    ["Published", version, ..] => version
    ["Moved", ..] => "Move"
    ["Added", ..] => "Widget"
    ["Asked", ..] => "Recrawl"
    ["Set", _, _, _, budget, ..] => "Budget {budget}"
    ["Turned", ..] => "Habits"
    else => panic("no flag says {words}")
  }
}

// From left to right, the labels have to use up the flags, and each has to name the right one.
fn expect_every_flag_labeled(tab: BrowserTab) {
  flags = flag_words(tab)
  var done = 0, lists = List<Text>()
  for text in tab.texts(css(".label")) {
    (name, others) = text.cut_text(" +")
    count = 1 + (others?.to_int() else 0)
    covered = flags[done..done + count]
    named = covered.last_where(words => words.starts_with("Published"))
      else covered.last_where(words => words.starts_with("Moved"))
      else covered[count - 1]
    expect name == name_for(named)
    if others is not none { lists.push(covered.join("; ")) }
    done += count
  }

  expect done == flags.size
  expect names_of(tab, ".plot > .label") == lists
}

fn act_at_random(tab: BrowserTab, edit rng: random.Rng) {
  match rng.below(9) {
    0 => tab.click("Publish a patch release")
    1 => tab.click(css("#moved + button"))
    2 => tab.type("Visit budget", "{5 * (1 + rng.below(30))}")
    3 => tab.click("Weigh by readers")
    4 => if not tab.is_visible("Every widget is live") {
      tab.click(css("button", showing: "Add a"))
    }
    5 => tab.click("Recrawl Guides")
    else => tab.click("Skip a day")
  }
}

test "whatever is done, every flag is named or counted by exactly one label" {
  set_time_limit(120s)
  tab = open_paused()
  var rng = random.new(each(1, 2))
  for _ in 0..20 {
    act_at_random(tab, edit rng)
    expect_every_flag_labeled(tab)
  }
}

// Each label is inside the panel, and has nothing over it.
fn expect_whole_labels(tab: BrowserTab) {
  panel = tab.bounding_box(css("[aria-labelledby=score-title]"))
  lines = tab.bounding_boxes(css(".flag")).map(flag => BoundingBox { ..flag, width: 1.0 })
  boxes = tab.bounding_boxes(css(".label"))
  for i, box in boxes {
    expect panel.x < box.x and box.x + box.width < panel.x + panel.width and panel.y < box.y
    expect not boxes[..i].any(other => other.overlaps(box))
    expect not lines.any(line => line.overlaps(box))
  }

  expect not tab.overflows_horizontally(css(".label"))
  expect not tab.overflows_horizontally(css("html"))
}

test "flags that are a day apart have whole labels, as the window shrinks" {
  tab = open_wide()
  skip_days(tab, 1)
  tab.click("Add a tag filter")
  skip_days(tab, 1)
  tab.type("Visit budget", "120")
  skip_days(tab, 1)
  tab.click("Publish a major release")
  expect flag_words(tab).size == 4
  for (width, height) in [(1440, 900), (1280, 720), (390, 800), (360, 740)] {
    tab.resize(width, height)
    expect_whole_labels(tab)
    expect_every_flag_labeled(tab)
    expect tab.texts(css(".label")).any(text => text.starts_with("v5.0.0"))
  }
}

test "a release on each of 14 days leaves whole labels on a phone" {
  set_time_limit(120s)
  tab = open_paused()
  tab.resize(360, 740)
  for _ in 0..14 {
    tab.press("r")
    tab.press("d")
  }

  expect text_of(tab, "#clock") == "Day 15, 00:00" and flag_words(tab).size == 15
  expect_whole_labels(tab)
  expect_every_flag_labeled(tab)
}

// The chart is narrowest just above each of the widths at which the panels restack.
const window_widths = [360, 390, 600, 820, 821, 1000, 1240, 1241, 1280, 1440, 2560]

test "whatever is done, every label is whole at every width" {
  set_time_limit(120s)
  tab = open_paused()
  var rng = random.new(each(3, 4))
  for _ in 0..4 {
    for _ in 0..6 { act_at_random(tab, edit rng) }
    for width in window_widths {
      tab.resize(width, 800)
      expect_whole_labels(tab)
    }
  }
}

test "a list that's too long for a phone scrolls to its last flag" {
  set_time_limit(120s)
  is_tapped = each(false, true)
  tab = if is_tapped { open_on_a_phone() } else { open_paused() }
  tab.resize(360, 740)
  for _ in 0..30 { tab.press_in("Exclude endless families", "space") }

  // At the top of the page, the chart is halfway down the window.
  tab.focus("Play")
  if is_tapped { tab.tap(css(".label")) } else { tab.hover(css(".label")) }
  wait(1s)
  expect tab.texts(css(".covered p")) == flag_words(tab) and flag_words(tab).size == 31

  card = tab.bounding_box(css(".covered"))
  expect card.x >= 0.0 and card.x + card.width <= 360.0
  expect card.y >= 0.0 and card.y + card.height <= 740.0
  expect not tab.bounding_box(css(".covered p:last-child")).overlaps(card)
  tab.scroll_by(css(".covered p:first-child"), 0.0, 2000.0)
  wait(1s)
  expect tab.bounding_box(css(".covered")) == card
  expect tab.bounding_box(css(".covered p:last-child")).overlaps(card)
}

test "a tap opens a shared label's list, and a tap anywhere else closes it" {
  tab = open_on_a_phone()
  for key in ["r", "d", "d", "d", "d", "r", "r"] { tab.press(key) }
  expect text_of(tab, ".label") == "v4.3.0 +1 | v4.5.0 +1"
  (first, second) = (css(".label", showing: "v4.3.0 +1"), css(".label", showing: "v4.5.0 +1"))
  for elsewhere in ["h1", "#plot"] {
    tab.tap(second)
    wait(1s)
    tab.tap(css(".covered p:first-child"))
    expect tab.texts(css(".covered p")) == flag_words(tab)[2..]
    card = tab.bounding_box(css(".covered"))
    expect card.x >= 0.0
      and card.x + card.width <= 360.0
      and not card.overlaps(tab.bounding_box(second))
    tab.tap(css(elsewhere))
    expect tab.count(css(".covered")) == 0
  }

  // Only one list shows at a time, even if the keys opened the other.
  tab.focus(css("#plot"))
  tab.press("tab")
  for (label, covered) in [(first, flag_words(tab)[..2]), (second, flag_words(tab)[2..])] {
    wait(1s)
    tab.tap(label)
    wait(1s)
    expect tab.texts(css(".covered p")) == covered
  }

  tab.press("escape")
  expect tab.count(css(".covered")) == 0
}
