import test_tabs { BrowserTab, TestColor, css, wait }
import ../helpers { is_outdated, open_paused, outdated_percent, skip_days, text_of, twin_after }
import ../rules/world { World }

with test_tabs

const coral = TestColor { r: 255, g: 116, b: 82, a: 255 }
const teal = TestColor { r: 23, g: 84, b: 86, a: 255 }

// A point near a tile's bottom right corner, clear of its title and its ripples.
fn corner(tab: BrowserTab, tile: Rect) -> (F64, F64) {
  zoom = tab.bounding_box(css("#map")).width / treemap.width
  ((tile.x + tile.width - 6.0) * zoom, (tile.y + tile.height - 6.0) * zoom)
}

fn color_of(tab: BrowserTab, tile: Rect) -> TestColor {
  (x, y) = corner(tab, tile)
  tab.color_at(css("#map"), x, y)
}

fn large_tiles(world: World) -> List<(Size, Rect)> {
  tiles = treemap.lay_out(world.docs.pages).tiles
  List
    .filled_by(tiles.size, page => (Size(page), tiles[page]))
    .filter(((_, tile)) => min(tile.width, tile.height) > 42.0)
}

test "a tile is coral just when that crawler's entry is outdated" {
  set_time_limit(120s)
  tab = open_paused()
  tab.click("Skip a day")
  twin = twin_after(1)
  for (label, crawl) in [("Outdated now", twin.ours), ("Old crawler", twin.rival)] {
    tab.click(label)
    expect large_tiles(twin).any(((page, _)) => is_outdated(twin, crawl, page))
    for (page, tile) in large_tiles(twin) {
      expect color_of(tab, tile) == if is_outdated(twin, crawl, page) { coral } else { teal }
    }

    share = outdated_percent(twin, crawl)
    expect text_of(tab, ".key")
      == "Fresh {(100.0 - share).to_fixed(1)}% | Old answer {share.to_fixed(1)}% | Old link 0.0%"
  }
}

test "the other lenses draw the crawler's suspicion, its learned rate and the true rate" {
  set_time_limit(120s)
  tab = open_paused()
  twin = twin_after(0)
  for (page, tile) in large_tiles(twin)[..4] {
    entry = twin.ours.crawler.index.entries[page]
    chance = 1.0 - (entry.belief.rate * F64(entry.fetched_at) / 86400.0).exp()
    for (label, color) in [
      ("Suspected", lens.suspicion_color(chance)),
      ("Learned pace", lens.pace_color((entry.belief.rate.log2() + 8.0) / 11.0)),
      ("True pace", lens.pace_color((twin.docs.pages[page].changes_per_day.log2() + 8.0) / 11.0)),
    ] {
      tab.click(label)
      expect color_of(tab, tile)
        == TestColor { r: color.red(), g: color.green(), b: color.blue(), a: 255 }
    }
  }
}

test "pointing at a tile names its page" {
  tab = open_paused()
  twin = twin_after(0)
  (id, tile) = large_tiles(twin)[3]
  (x, y) = corner(tab, tile)
  tab.point_at(css("#map"), x, y)
  page = twin.docs.pages[id]
  expect text_of(tab, "#pointed") == "{page.title} · {page.searches.with_commas()} searches a day"
  tab.hover("Play")
  expect text_of(tab, "#pointed").starts_with("Each tile is a page")
}

test "a click picks the right tile when the map is zoomed in" {
  tab = open_paused()
  twin = twin_after(0)
  tab.click("Zoom in")
  wait(1s)
  expect tab.bounding_box(css("#map")).width > 1.9 * tab.bounding_box(css(".zoomable-frame")).width

  // At twice the size, a point a quarter across the frame is three eighths across the map.
  frame = tab.bounding_box(css(".zoomable-frame"))
  tab.point_at(css(".zoomable-frame"), frame.width / 4.0, frame.height / 4.0)
  tab.pointer_down()
  tab.pointer_up()
  page = treemap.lay_out(twin.docs.pages).page_at(375.0, 240.0) else panic("that's on the map")
  expect text_of(tab, "#inspector h2") == twin.docs.pages[page].title
}

test "each section's label is on its own part of the map" {
  tab = open_paused()
  layout = treemap.lay_out(twin_after(0).docs.pages)
  map = tab.bounding_box(css("#map"))
  zoom = map.width / treemap.width
  for index, folder in [
    "/start", "/guides", "/api", "/cli", "/sdks", "/errors", "/changelog", "/archive",
  ] {
    frame = tab.bounding_box(css(".section", text: folder))
    expect frame.x.is_near(map.x + layout.sections[index].x * zoom, 1.0)
    expect frame.y.is_near(map.y + layout.sections[index].y * zoom, 1.0)
  }
}

test "the latest visit has a ring, on its own crawler's map alone" {
  // The first two days happen to end with a redirect, which has no tile.
  tab = open_paused()
  skip_days(tab, 3)
  twin = twin_after(3)
  tile =
    treemap.lay_out(twin.docs.pages).tiles[twin.ours.log.last()?.page else panic("it found a page")]
  zoom = tab.bounding_box(css("#map")).width / treemap.width
  (x, y) = ((tile.x + tile.width / 2.0 + 3.0) * zoom, (tile.y + tile.height / 2.0) * zoom)
  expect tab.color_at(css("#map"), x, y).g > 200
  tab.click("Old crawler")
  expect tab.color_at(css("#map"), x, y).g < 120
}
