// Retiring old addresses, as the page shows it.
import test_tabs { BrowserTab, css, role, wait }
import ../helpers {
  first_switches, move_section, open_paused, open_wide, shares, skip_days, start_over, text_of,
  visit_counts,
}
import ../rules/catalog { Section }

with test_tabs

const switch = "Retire old addresses"

// How many of the last day's 720 visits found a redirect.
fn redirects(tab: BrowserTab) -> Int {
  counts = visit_counts(tab, "Found")
  expect counts.values().sum() == 720 and counts.has("No change")
  counts.get("Redirect") else 0
}

fn flips(tab: BrowserTab, words: Str) -> Int { tab.count(css(".flag[aria-label='{words}']")) }

test "it's off at first, and the first day goes as it always has" {
  set_time_limit(120s)
  tab = open_paused()
  expect not tab.is_checked(switch) and tab.count(css("#retired")) == 0
  expect tab.is_visible("Stop going back to addresses that redirect.")
  expect tab.is_visible("With all four off, it behaves like the old crawler.")
  skip_days(tab, 1)
  expect shares(tab) == "10.4% | 29.8%"
  expect redirects(tab) == 9
}

test "turning it on retires the redirects that were inherited, and has a flag" {
  set_time_limit(120s)
  tab = open_paused()
  tab.click(switch)
  expect text_of(tab, "#retired") == "120 addresses retired"
  skip_days(tab, 1)
  expect text_of(tab, "#retired") == "120 addresses retired" and redirects(tab) == 0
  expect text_of(tab, "#rival-share") == "29.8%"
  expect flips(tab, "Turned on Retire old addresses · Day 1, 00:00") == 1
}

test "a moved section's old addresses are retired, and its pages are listed at their new ones" {
  set_time_limit(120s)
  tab = open_paused()
  tab.click(switch)
  move_section(tab, "/api", "/reference")
  skip_days(tab, 14)
  expect text_of(tab, "#retired") == "681 addresses retired" and redirects(tab) == 0
  tab.click(role(:tab, "Pages"))
  expect tab.is_visible("1–25 of 2,408")
  tab.type("Search", "/reference/")
  wait(1s)
  expect tab.is_visible("1–25 of 561")
}

test "redirects that were found while it was off count too" {
  set_time_limit(120s)
  tab = open_paused()
  move_section(tab, "/api", "/reference")
  skip_days(tab, 14)
  expect redirects(tab) == 144
  tab.click(switch)
  skip_days(tab, 1)
  expect text_of(tab, "#retired") == "681 addresses retired" and redirects(tab) == 0
}

test "four weeks after every section has moved, no page has gone ten days without a fetch" {
  set_time_limit(120s)
  tab = open_paused()
  tab.click(switch)
  for section in Section.all { move_section(tab, section.folders[0], section.folders[1]) }
  skip_days(tab, 28)
  expect text_of(tab, "#retired") == "2,528 addresses retired" and redirects(tab) == 0
  tab.click(role(:tab, "Pages"))
  for _ in 0..2 { tab.click(role(:button, "Since fetched")) }
  expect text_of(tab, "tbody tr:first-child td:last-child").strip_suffix(" days")?.to_int()
    is some(2..=9)
}

test "turning it off gives the retired addresses their turns again, and has a flag too" {
  set_time_limit(120s)
  tab = open_paused()
  tab.click(switch)
  skip_days(tab, 3)
  tab.click(switch)
  skip_days(tab, 1)
  expect tab.count(css("#retired")) == 0 and redirects(tab) > 0
  expect flips(tab, "Turned on Retire old addresses · Day 1, 00:00") == 1
  expect flips(tab, "Turned off Retire old addresses · Day 4, 00:00") == 1
}

test "it works with the other three off, and Start over turns it off and them on" {
  set_time_limit(120s)
  tab = open_paused()
  tab.click(switch)
  for label in first_switches { tab.click(label) }
  skip_days(tab, 1)
  expect text_of(tab, "#retired") == "120 addresses retired" and redirects(tab) == 0
  start_over(tab)
  expect not tab.is_checked(switch) and tab.count(css("#retired")) == 0
  for label in first_switches { expect tab.is_checked(label) }
}

fn verdicts(tab: BrowserTab, families: [Str]) -> List<Text> {
  tab.click(role(:tab, "Address families"))
  (names, said) =
    (tab.texts(css("tbody tr > :first-child")), tab.texts(css("tbody tr > :nth-child(2)")))
  families.map(family => said[names.find(family) else panic("{family} isn't listed")])
}

test "an endless family whose addresses are all retired says so, until they get turns again" {
  set_time_limit(120s)
  tab = open_paused()
  tab.click("Exclude endless families")
  tab.click(switch)
  move_section(tab, "/changelog", "/news")
  skip_days(tab, 21)
  families = ["/changelog/index?month=*", "/news/index?month=*"]
  expect text_of(tab, "#retired") == "681 addresses retired"
  expect verdicts(tab, families) == ["Retired", "Endless, but still visited"]
  tab.click("Exclude endless families")
  expect verdicts(tab, families) == ["Retired", "Excluded"]
  tab.click("Exclude endless families")
  tab.click(switch)
  expect verdicts(tab, families) == ["Endless, but still visited", "Endless, but still visited"]
}

test "a family of real pages is retired when they move, and kept again when they move back" {
  set_time_limit(120s)
  tab = open_paused()
  tab.click(switch)
  move_section(tab, "/errors", "/problems")
  skip_days(tab, 14)
  families = ["/errors/show?code=*", "/problems/show?code=*"]
  expect verdicts(tab, families) == ["Retired", "Kept: these are real pages"]
  tab.click("Move /problems to /faults")
  tab.click("Move /faults to /errors")
  skip_days(tab, 14)
  expect verdicts(tab, families) == ["Kept: these are real pages", "Retired"]
}

test "a family that's under watch when its section moves stays so, until it's retired" {
  set_time_limit(120s)
  tab = open_wide()
  for label in ["Learn change rates", "Weigh by readers"] { tab.click(label) }
  watched: List<Text> = ["/start/index?session=*", "Under watch", "30", "5"]
  tab.click(role(:tab, "Address families"))
  skip_days(tab, 7)
  expect tab.texts(css("tbody tr:nth-child(4) :is(th, td)"))[..4] == watched
  move_section(tab, "/start", "/welcome")
  skip_days(tab, 7)
  expect tab.texts(css("tbody tr:nth-child(4) :is(th, td)"))[..4] == watched

  tab.click(switch)
  expect verdicts(tab, ["/start/index?session=*", "/welcome/index?session=*"])
    == ["Retired", "Under watch"]
  expect text_of(tab, "#retired") == "271 addresses retired"
}

test "a section moves all the way round while the whole site is recrawled, and that's canceled" {
  set_time_limit(120s)
  tab = open_wide()
  tab.click(switch)
  move_section(tab, "/api", "/reference")
  tab.click("Recrawl the whole site")
  skip_days(tab, 1)
  expect shares(tab) == "16.3% | 45.8%" and text_of(tab, "#retired") == "258 addresses retired"
  expect text_of(tab, "#open li p")
    == "Whole site: 538 of 2,408 fetched, 236 had changed | Done by Day 9, 22:54"

  move_section(tab, "/reference", "/rest")
  skip_days(tab, 1)
  expect shares(tab) == "16.4% | 37.4%" and text_of(tab, "#retired") == "426 addresses retired"
  expect text_of(tab, "#open li p")
    == "Whole site: 932 of 2,408 fetched, 379 had changed | Done by Day 9, 09:34"

  tab.click("Cancel the recrawl of the whole site")
  move_section(tab, "/rest", "/api")
  skip_days(tab, 2)
  expect shares(tab) == "9.9% | 34.3%" and text_of(tab, "#retired") == "426 addresses retired"
  expect text_of(tab, "#our-visits span") == "283 fixes | 437 unchanged | 0 detours"
}
