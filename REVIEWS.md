# Reviews

## 2027-01-09, after "Retire old addresses"

Three small bugs, all in what the page shows. None was found in the crawler, the requests or the search.

### What was tried

- **The rules, proved ones included.** Forty random runs of 500 steps, four of them on the full site, mixed moves, releases, widgets, budgets, habits, requests and cancels, often seconds apart. They checked the rate, each request's time, one entry for each page, and that with retiring on every page ends up at its own address and no visit finds a redirect. Twenty runs of 180 days covered budgets from 5 to 120. Every page was searched for by its title.
- **The built page in Chromium, by mouse and keys.** Every section moved three times at the top budget, where a skipped day took under half a second. 62 open requests at once, 228 flags at 17 widths from 360 to 3840, drags of the slider while time ran, odd search text, a filter whose rows had all gone, shortcuts from various controls, and Start over after all of that load.

### Bugs, worst first

Each begins on a fresh page, paused on Day 1, 00:00.

1. **A family is called "still visited" when all its addresses are retired.**
   - Input: turn off "Exclude endless families", turn on "Retire old addresses", move /changelog to /news, skip 21 days, and open Address families.
   - Right answer: a verdict that doesn't say that `/changelog/index?month=*` is visited. All 400 of its addresses are among the "681 addresses retired", and README.md says that a retired address gets no visits.
   - What it did: the row says "Endless, but still visited", as the families that really are visited do. It still said so three weeks later, though the Visits table had no visit under /changelog/ on any of those days. So the table tells the maintainer that retiring hasn't worked there.
2. **After a click on the chart, the arrow keys read nothing.**
   - Input: click the chart, move the mouse off it, and press ← or →.
   - Right answer: a readout, which moves by an hour. The chart has the focus, and both README.md and the guide say that on the chart the arrow keys read each hour.
   - What it did: no readout appears, however often they're pressed. They work if the mouse stays on the chart, or after Shift+Tab and Tab.
3. **The focus jumps to another flag when an old one leaves the chart.**
   - Input: five times over, press R and skip three days. Put the focus on the flag "Published v4.5.0 · Day 7, 00:00", and press D three times.
   - Right answer: the focus stays on that flag, which is only 12 days old. It's Tab that goes from flag to flag.
   - What it did: the focus is on "Published v4.6.0 · Day 10, 00:00".

### Gaps that README.md names, for the owner to decide

- **The inspector's promise is far too long with retiring on.** Turn it on, move every section once, and skip 28 days. No page has gone 8 days without a fetch, but the promises run from 25 to 42 days. Much later they still do, while with the switch off they begin at 7. So the inspector makes the habit look harmful.
- **A moved page can be fetched just after its promise,** since finding the redirect counts as its turn. With every section moved on day 2, 106 of the 2,408 pages were late, by two visits at most.
- **Little-read pages can wait for months, not just weeks.** On a budget of 5, one went 64 days without a fetch, and 105 days once every section had moved. With retiring on, that second figure was 70.
- **A widget's addresses stay retired after their section moves back,** since none is a page's own. After bug 1's steps, move the Changelog twice more and skip 28 days. The 400 under /changelog no longer redirect, but are still among the "1,081 addresses retired". They're duplicates, so no page is missed.

## 2027-01-09, a second look

Two more small bugs, both in the page. Again none was found in the crawler, the requests or the search. The code hasn't changed since the review above, so its three bugs stand.

### What was tried

- **Rules that are only tested.** Twelve random runs of 250 steps on the full site, with moves, releases, habits, requests and cancels, checked each requested visit's page and each request's counts against a separate model. All 16 settings of the habits were run on budgets of 5, 30 and 120, before and after moving every section. Learned paces were compared with the true ones for up to two years.
- **The built page in Chromium, by touch.** Taps, long presses and drags on the chart, taps and scrolling on the map, the tables as cards, and a phone on its side.
- **The built page, by mouse and keys.** Shift+Tab back through the page at three window sizes, shortcuts with modifiers and in a select, double clicks, picking tiles after zooming and panning, paging and searching the tables, leaving and coming back, and the chart's labels at five pixel densities. All three speeds kept time, and 370 days on Fast with 60 each of releases, moves and requests ended at 15 MB.

### Bugs, worst first

Each begins on a fresh page, paused on Day 1, 00:00.

1. **On a touch screen, a tap on the chart reads the present, wherever it lands.**
   - Input: on a touch screen at 390x800, skip six days, and tap the chart above "Day 4".
   - Right answer: "Day 4, 00:00", with 11.7% and 25.7%, as a mouse gets at that spot. The readout is how a past share is read, and the owner has asked for it to fit a phone.
   - What it did: it showed "Day 7, 00:00", with 8.7% and 22.1%, as it did for every other spot. So did a long press. A drag showed a past reading for an instant, and then Day 7 again. So a finger can't read any past share.
2. **The keys put the focus behind the top bar, where it can't be seen.**
   - Input: at 1280x720, scroll down 100 pixels, press `/`, and type "zzz".
   - Right answer: the search box comes into view, so that you can see what you type.
   - What it did: the box stayed wholly behind the bar, and "No page has those words." hung from the speed buttons. Shift+Tab does the same. Going back from the last title in the Pages table, it stopped unseen on three titles, the search box and the budget's slider. It hid titles at 1440x900 and 1920x1080 too.

### For the owner to decide

- **A short quiet spell undoes weeks of learning.** Skip 46 days and change nothing. For "Pause webhooks", which the inspector opens on, the guess is "every 5 days", beside a true pace of "every 13 hours" and 78 changes found in two months. Two days earlier it was right. After 92 days, "Search buckets" has "every 15 days" for a true 29 hours, and gets no visit that day. Both recover within days. In 120 days, the guess was four times too slow for the changes already seen on 4 pages, or on 41 with a budget of 120. That would suit a site whose paces change, but this one's don't, and the map says that the learned pace "sharpens as the days pass".
- **A large request can take about half the time that it first shows.** README.md says that the time often comes forward, and the ticket asked for one "tight enough to plan by". The whole site shows Day 9, 08:34, and is done on Day 6, 02:44. With every section moved first, it shows Day 17, 17:14, and is done on Day 9, 07:22.
- **A finger can't read a flag that has a label to itself.** A tap or a long press on "Habits" shows nothing, so a phone can't tell which habit it was, or which way. README.md promises a tap only for a shared label.
