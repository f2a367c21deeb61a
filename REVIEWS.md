# Reviews

## 2027-01-09, after "Retire old addresses"

Three small bugs, all in what the page shows. None was found in the crawler, the requests or the search.

### What was tried

- **The rules, proved ones included.** Forty random runs of 500 steps, four of them on the full site, mixed moves, releases, widgets, budgets, habits, requests and cancels, often seconds apart. They checked the rate, each request's time, one entry for each page, and that with retiring on every page ends up at its own address and no visit finds a redirect. Twenty runs of 180 days covered budgets from 5 to 120. Every page was searched for by its title.
- **The built page in Chromium, by mouse and keys.** Every section moved three times at the top budget, where a skipped day took under half a second. 62 open requests at once, 228 flags at 17 widths from 360 to 3840, drags of the slider while time ran, odd search text, a filter whose rows had all gone, shortcuts from various controls, and Start over after all of that load.

### Bugs, worst first

Each begins on a fresh page, paused on Day 1, 00:00.

1. **A family is called "still visited" when all its addresses are retired.**
   - Input: turn off "Exclude endless families", turn on "Retire old addresses", move /changelog to /news, skip 21 days, and open Address families.
   - Right answer: a verdict that doesn't say that `/changelog/index?month=*` is visited. All 400 of its addresses are among the "681 addresses retired", and README.md says that a retired address gets no visits.
   - What it did: the row says "Endless, but still visited", as the families that really are visited do. It still said so three weeks later, though the Visits table had no visit under /changelog/ on any of those days. So the table tells the maintainer that retiring hasn't worked there.
2. **After a click on the chart, the arrow keys read nothing.**
   - Input: click the chart, move the mouse off it, and press ← or →.
   - Right answer: a readout, which moves by an hour. The chart has the focus, and both README.md and the guide say that on the chart the arrow keys read each hour.
   - What it did: no readout appears, however often they're pressed. They work if the mouse stays on the chart, or after Shift+Tab and Tab.
3. **The focus jumps to another flag when an old one leaves the chart.**
   - Input: five times over, press R and skip three days. Put the focus on the flag "Published v4.5.0 · Day 7, 00:00", and press D three times.
   - Right answer: the focus stays on that flag, which is only 12 days old. It's Tab that goes from flag to flag.
   - What it did: the focus is on "Published v4.6.0 · Day 10, 00:00".

### Gaps that README.md names, for the owner to decide

- **The inspector's promise is far too long with retiring on.** Turn it on, move every section once, and skip 28 days. No page has gone 8 days without a fetch, but the promises run from 25 to 42 days. Much later they still do, while with the switch off they begin at 7. So the inspector makes the habit look harmful.
- **A moved page can be fetched just after its promise,** since finding the redirect counts as its turn. With every section moved on day 2, 106 of the 2,408 pages were late, by two visits at most.
- **Little-read pages can wait for months, not just weeks.** On a budget of 5, one went 64 days without a fetch, and 105 days once every section had moved. With retiring on, that second figure was 70.
- **A widget's addresses stay retired after their section moves back,** since none is a page's own. After bug 1's steps, move the Changelog twice more and skip 28 days. The 400 under /changelog no longer redirect, but are still among the "1,081 addresses retired". They're duplicates, so no page is missed.
