import test_tabs { BrowserTab, css }
import ../helpers { open_paused, outdated_percent, skip_days, text_of, twin_after }

with test_tabs

// The heights of a line at `x`, read back as percents of searches on a scale that ends at `top`.
fn heights_at(tab: BrowserTab, line: Str, x: F64, top: F64) -> List<F64> {
  points = tab.attribute(css("polyline.{line}"), "points") else ""
  points.split(' ').list().filter_map(point => {
    (across, down) = point.cut(',')
    if across.to_float() != x { return none }
    (100.0 - try down?.to_float()) * top / 100.0
  })
}

test "each line passes through its crawler's share of a day ago" {
  tab = open_paused()
  skip_days(tab, 2)
  twin = twin_after(1)
  expect text_of(tab, ".level") == "0% | 20% | 40%"
  expect text_of(tab, ".day") == "Day 1 | Day 4"

  // The chart begins two days before the takeover, so day 2 begins three eighths across.
  expect heights_at(tab, "ours", 37.5, 40.0) is [ours]
    and ours.is_near(outdated_percent(twin, twin.ours), 0.01)
  expect heights_at(tab, "rival", 37.5, 40.0) is [rival]
    and rival.is_near(outdated_percent(twin, twin.rival), 0.01)

  tab.point_at(css("#plot"), tab.bounding_box(css("#plot")).width * 0.375, 20.0)
  expect tab.texts(css(".readout p")) == [
    "Day 2, 00:00",
    "Yours {outdated_percent(twin, twin.ours).to_fixed(1)}%",
    "Old {outdated_percent(twin, twin.rival).to_fixed(1)}%",
  ]
}

test "a release is flagged, and its jump shows even while paused" {
  tab = open_paused()
  skip_days(tab, 2)
  tab.click("Publish a major release")
  var twin = twin_after(2)
  before = outdated_percent(twin, twin.ours)
  _ = twin.publish(:major)
  expect text_of(tab, ".flag") == "Takeover | v5.0.0"
  expect tab.attribute(css(".flag", text: "v5.0.0"), "data-tip")
    == "Published v5.0.0 · Day 3, 00:00"
  area = tab.bounding_box(css("#plot"))
  expect tab.bounding_box(css(".flag", text: "v5.0.0")).x.is_near(area.x + area.width / 2.0, 1.0)
  expect text_of(tab, ".level") == "0% | 40% | 80%"
  expect heights_at(tab, "ours", 50.0, 80.0) is [first, .., last]
    and first.is_near(before, 0.01)
    and last.is_near(outdated_percent(twin, twin.ours), 0.01)
}
