// Page tests keep a twin of the page's world, and work out from it what the page should show.
import test_tabs { BrowserTab, css, open_blank_tab, open_tab, role }
import ./rules/catalog { Section }
import ./rules/crawl { Crawl }
import ./rules/world { World }

pub const ticks_a_day = 8640

// The switches that are on when the page opens.
pub const first_switches = ["Learn change rates", "Weigh by readers", "Exclude endless families"]

pub fn open_paused() -> BrowserTab {
  tab = open_tab("/")
  tab.click("Pause")
  tab
}

pub fn open_wide() -> BrowserTab {
  tab = open_paused()
  tab.resize(1440, 900)
  tab
}

pub fn open_on_a_phone(width: Int = 360, height: Int = 740) -> BrowserTab {
  tab = open_blank_tab()
  tab.add_touch_screen()
  tab.resize(width, height)
  tab.visit("/")
  tab.tap("Pause")
  tab
}

pub fn skip_days(tab: BrowserTab, count: Int) {
  for _ in 0..count { tab.click("Skip a day") }
}

pub fn move_section(tab: BrowserTab, from: Str, to: Str) {
  section = Section.all.first_where(other => other.folders.has(from))
    else panic("no section can be at {from}")
  tab.type("Move a section", section.name)
  tab.click("Move {from} to {to}")
}

// Opens the search's first result in the inspector.
pub fn pick_page(tab: BrowserTab, words: Str) {
  tab.type("Search the docs", words)
  tab.press("enter")
}

pub fn start_over(tab: BrowserTab) {
  tab.click("Start over")
  tab.click("Back to day 1")
}

pub fn twin_after(days: Int) -> World {
  var world = World(1)
  world.advance(days * ticks_a_day)
  world
}

pub fn text_of(tab: BrowserTab, selector: Str) -> Text { tab.texts(css(selector)).join(" | ") }

// Ours comes first, and then the old crawler's.
pub fn shares(tab: BrowserTab) -> Text { text_of(tab, "#our-share, #rival-share") }

// The counts that the Visits table's filter gives for each value in a column.
pub fn visit_counts(tab: BrowserTab, column: Str) -> Map<Text, Int> {
  tab.click(role(:tab, "Visits"))
  tab.click("Filter by {column}")
  counts = Map.of(tab.texts(css("[aria-label=Records] label:has([type=checkbox])")), line => {
    at = line.bytes.find_where(byte => byte.is_digit()) else line.size
    (Text(line[..at].trim()), line[at..].to_int() else 0)
  })

  tab.press("escape")
  counts
}

// This asks the site itself about the page's entry, and shares no code with the console's tally.
pub fn is_outdated(world: World, crawl: Crawl, page: Size) -> Bool {
  entry = crawl.crawler.index.entries[page]
  not (world.docs.fetch(entry.address) is :found(fetched) and fetched.revision == entry.revision)
}

pub fn outdated_searches(world: World, crawl: Crawl) -> Int {
  var count = 0
  for id, page in world.docs.pages {
    if is_outdated(world, crawl, id) { count += page.searches }
  }

  count
}

pub fn outdated_percent(world: World, crawl: Crawl) -> F64 {
  100.0 * F64(outdated_searches(world, crawl)) / F64(world.docs.pages.sum(page => page.searches))
}

pub fn expect_score(tab: BrowserTab, world: World) {
  expect text_of(tab, "#our-share") == "{outdated_percent(world, world.ours).to_fixed(1)}%"
  expect text_of(tab, "#rival-share") == "{outdated_percent(world, world.rival).to_fixed(1)}%"
}
