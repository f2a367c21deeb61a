import test_tabs
import ../helpers { open_paused, text_of, ticks_a_day, twin_after }

fn counts(crawl: Crawl) -> Text {
  findings = crawl.log.into_list().map(visit => visit.finding)
  fixes = findings.count(found => found == :changed) + findings.count(found => found == :relocated)
  detours =
    findings.count(found => found == :redirect) + findings.count(found => found == :duplicate)
  "{fixes} fixes | {720 - fixes - detours} unchanged | {detours} detours"
}

test "each crawler's 720 visits are split by what they found" with test_tabs {
  tab = open_paused()
  tab.click("Move /guides to /learn")
  tab.click("Skip a day")
  var twin = twin_after(0)
  twin.move(:guides)
  twin.advance(ticks_a_day)
  expect text_of(tab, "#our-visits span") == counts(twin.ours)
  expect text_of(tab, "#rival-visits span") == counts(twin.rival)
}
