# Keeping the Search Fresh

This is a console over a simulated documentation crawler. It shows how a crawler can keep a site's search fresh when it has only so many visits to spend.

You maintain a made-up manual of 2,408 pages, whose search keeps showing old answers. Your crawler learns how often each page changes, weighs that by readers, and gives up on endless families of duplicate addresses. The old crawler, which goes round in order, runs beside it on the same budget. You change the site and tune your crawler, and watch the share of searches that return something outdated.

It's one web page with no server, written in Stet, whose pages are experimental. It has been tried only in Chromium.

## Running it

Run this in the project's folder, and open http://127.0.0.1:8080.

    stet run --watch

The clock starts by itself. Every run has the same site, so these steps always give the same two shares, under "Searches that return something outdated".

| Do this | Your crawler | Old crawler |
|-|-|-|
| Press **Pause**, then **Start over** (the round arrow), and then **Back to day 1**. | 26.7% | 26.7% |
| Press **Skip a day** (beside Fast) seven times. | 10.2% | 25.2% |
| Under "Publish a release", press **Major**. | 57.1% | 64.7% |
| Press **Skip a day** once more. | 26.5% | 55.1% |

The release rewrote about half of the manual, and neither crawler was told. A day later yours has made up most of the loss, since it went first where most readers would be misled.

On the map, each page's area is its share of searches, so the part that's coral or amber is your crawler's figure. Click a tile, or search, to compare the search's answer with the page's in the inspector. You can also move a section, add a widget that breeds addresses, set the budget, switch the crawler's four habits on and off, or ask for a recrawl. Press `?` for a guide and the keys.

`stet release` writes the site to site/dist. To check it all, run `stet prove --thorough` and `stet test --thorough --scripts`. The page's tests need Chromium.

## What's proved, and what's only tested

These rules are proved of the simulation. Those about the crawlers and the requests hold for all that you can do, including any action that's added to the simulated world later. The code's comments call the rules by these names.

- **Rate.** Each crawler's visits are at least 30 simulated seconds apart, whatever is done to the budget, the habits or the requests. That a crawler spends the budget that you chose, no more and no less, is only tested.
- **Knowledge.** The crawler knows about a change only after fetching it. Given the same settings and requests, two sites that give your crawler the same replies leave it exactly the same. A reply tells of one page only, and the crawler learns whether that page has changed, not how often. A search entry changes only when its page is fetched, and then to what was fetched. A new crawler knows only the sitemap and each page's readers, and a request tells it only which pages you asked for.
- **Turns.** Each address that your crawler hasn't excluded or retired is visited in the end, however many more are discovered or asked for. The address that the search lists for a page is never excluded or retired, and one that a redirect points to is never excluded. The old crawler gives those two kinds their turns as well. That the right families are excluded is only tested.
- **Promise.** The inspector promises each listed page a turn, which is a visit to its listed address. That comes within the promised visits, and within the promised days unless the budget is lowered. If the address was already known to redirect, it may be retired first, and then the page is fetched by another address in that time. That the promise isn't needlessly long is only tested, on day 2.
- **Entries.** Neither crawler has two search entries that lead to the same page, even partway through a move, or after a move back. None of yours leads to a missing page. No entry is ever dropped, and no search lists a page twice. That every page gets an entry, and that a search finds the right pages, are only tested.
- **Retiring.** No visit goes to an address while it's retired. An address is retired, and comes back, on exactly the conditions that "Retiring old addresses" gives below. The count, and that the old crawler's redirects are inherited, are only tested.
- **Verdicts.** A family is called "still visited" only if one of its addresses can get a visit, and "Excluded" or "Retired" only if none can. It's called "Retired" exactly when the switch is on and all its known addresses are retired. Which addresses make up a family is only tested, and so are the verdicts' words and the choice among the others.
- **Requests.** A request for a recrawl finishes exactly when each of its pages has been fetched since it was made, unless it's canceled or replaced. Asking or canceling leaves every other request as it was. That a request covers the right pages is only tested, and so are its counts and the list of finished ones.
- **Deadlines.** A request is done by the time that it showed, unless you then lower the budget, make another request or move a section. That the time isn't needlessly late, and never slips for any other reason, is only tested.
- **Share.** While any page waits on a request, two visits in five are "Requested", and go to the page that's first in line, whatever the habits. No visit is "Requested" while no page waits. The order of the line is only tested, and so is which visit follows a redirect.
- **Labels.** For any flags on the chart and any width, each flag is under exactly one label, which names the flag that "The chart's flags" says it should. Each label is given room for all its letters, apart from every other, and inside the chart unless the chart is narrower than that one label. A label's words and count are only tested, and so is that it's drawn in that room.
- **Flags.** A new flag never takes another's place, except that a budget's may replace an earlier budget's from the same moment, or during a drag. That each change gets a flag, that the flag stays for two weeks, and that a drag is recognized are only tested.

It's also proved that no control can fetch a page or run a crawler except through the simulated world, and that Start over acts only once you've agreed.

The proofs leave these gaps:

- **What's on the screen is only tested,** mostly against a twin of the simulation. So is that each control passes on what you do, and that time runs at the chosen speed. Touch has been tried only on Chromium's simulated touch screen.
- **How well the crawler does is only tested.** Its learned rates come near the true ones, and each of the first three habits lowers the outdated share. On the first budget of 30 it at least halves the old crawler's share, though on a budget of 5 it doesn't quite. Both crawlers' visits are pinned, so that they can't change unnoticed.
- **No proof rules out a crash or a hang.** Tests run the simulation for up to a year.
- **That only Start over turns back the clock or forgets a visit is only tested,** by working every control, tab and shortcut. The proofs follow one world, and wouldn't notice if it were swapped for another.
- **The 15 days before the page opens are only partly covered.** Each step of them learns only by fetching, but the code that strings the steps together, `World.new`, could tell the crawler more.

Any rule below that isn't in the list above is left to the tests.

## The rules in detail

### The site and the crawlers

- A search ends at one page, in proportion to that page's readers. It's outdated if the entry has old text or an old address. A page comes first in a search for its own title.
- A fetched page gives a lasting id and its canonical address, as many real sites' pages do. That's how one entry follows a page through a move.
- The old crawler has run for 15 days when the page opens, and yours inherits what it saw. The old one takes no requests and retires nothing. It's a what-if, so its visits don't count against yours.
- The budget runs from 5 to 150 visits an hour, of which the site allows 120. It's never zero, since then no page would get another turn.
- At least one visit in five goes to the address that has waited longest, even while requests are open.
- Following a redirect is a visit of its own. A visit counts toward the section that its address leads to, even if it only finds a redirect.
- A page's guess rests on all of its revisits, the old as much as the new, so a quiet spell doesn't wipe out what was learned. After ten finds, the guess is at least half as fast as the finds have come, or as the fastest pace that the crawler considers.
- Once one page has moved, your crawler suspects the rest of its folder.
- The inspector's promise counts the excluded and retired addresses as ahead in line, since those habits may be turned off.

### Endless families

- Addresses that differ only in a query's value are a family. One is excluded once 12 of them have shown a page that lives elsewhere, and none has been a page's own. So each widget's family is noticed, and the error pages, which look like one, are kept.
- A redirect doesn't count against a family, since real pages redirect too once they've moved. So a family whose section moves early can stay "Under watch".
- Neither crawler follows links to more than 400 addresses in a family, which keeps memory bounded.

### Retiring old addresses

The fourth habit stops your crawler going back to addresses that only redirect. It's off at first and after Start over, and works with any setting of the other three. While it's on, a line under the switch gives the count, and turning it off gives the retired addresses their turns again.

- An address is retired while the switch is on, once your crawler has found that it redirects, and has then visited the address that it redirects to. Redirects that were found while the switch was off count too, and so do those inherited from the old crawler.
- That's put off while the search lists the address for a page, or a request has been sent on to it. This only happens if the page moves again before the redirect is followed, and then only until the page is fetched.
- A section can move back, so an address comes out of retirement as soon as the site gives it as a page's own, as a redirect to it does. The same goes for one that's visited while the switch is off, and no longer redirects.

### Recrawls

You can ask for a section or the whole site, or for one page from the inspector. A request is paid for out of the budget, so a needless one takes visits from busier pages.

- A request covers all its pages, changed or not. A page waits until it's next fetched, for whatever reason, even by a duplicate address. Finding a redirect isn't enough. One fetch counts for every request that's waiting on that page.
- Asking again for the same page, section or site replaces its open request. All its pages wait again, and it counts as the newest. Canceling frees the pages that no other request is waiting on, and Start over clears all requests.
- Pages that were asked for singly go first, oldest request first. Then the most searched waiting page goes, and ties go in the sitemap's order.
- When a requested visit finds a redirect, another requested visit follows it, unless the page has stopped waiting. Any other redirect is followed as usual.
- Each open request shows its progress, and a time by which it will be done. That time counts two visits for a page that has moved, which the console can see and the crawler can't. A page had changed if the fetch that ended its wait found new text or a new address.
- The last five finished requests stay listed, newest first, and a canceled or replaced one just goes.

### Reading the chart

- The mouse reads the hour that it points at, for as long as it's on the chart.
- A tap shows the reading that a mouse gets at that spot, and it stays until a tap somewhere else. It keeps to its hour as time runs on, and through a swipe that scrolls the page.
- While the chart or one of its flags has the focus, the arrow keys step by an hour from the reading that's showing. If none is, they step from the spot that you clicked, or from the present if you came by Tab. What they read goes when the focus moves.
- The readout keeps to three lines.

### The chart's flags

- Each release, move and widget has a flag, and so has each flip of a habit's switch, whose words say which habit and which way. Asking for a section or the site has one too, but a single page or a cancel doesn't.
- Each change of the budget has a flag, and a step by the arrow keys is a change of its own. One drag of the slider leaves one flag, with the budget that it ended on and the time that it was let go. A change replaces the last budget flag if no simulated time has passed since that one.
- Flags share a label only when they're too close for one each, as in "v5.0.0 +1". It names the latest release among them, or failing that the latest move, or failing that the latest flag, and counts the others. Each flag's line stays at its own time.
- Pointing at a shared label lists all that it covers, oldest first, each with its time, and a screen reader gets the same. A tap opens that list, and a tap elsewhere closes it. Tab goes from flag to flag, and stops at a shared label before the flags that it covers.
- At any window width from 360 up, also after a resize, each label is whole and inside the chart's panel, with no other label or flag's line over it. A label begins at its first flag, unless the chart's edge pushes it back.

### The rest of the page

- Whatever the keys put the focus on, type in or press comes into view below the top bar: all of it if it fits, and otherwise its top.
- The keys pick a page by the search box or the table, and only the pointer picks a tile.
- Only the newest toast shows, and one that it replaced doesn't come back.
- Nothing is saved.

## Known limits

- The focus can jump to the next flag when an old one leaves the chart.
- A finger can't read the words of a flag that has a label to itself.
- A little-read page can wait for weeks, and on a budget of 5 for months.
- A moved page can be fetched a few visits after its promise, since finding the redirect counts as its turn. With retiring on, the promise can be far longer than the real wait.
- A widget's addresses stay retired after their section moves back, since none of them is a page's own.
- A large request can take about half the time that it first shows, since other visits fetch waiting pages too.
- The guess suits this site, whose paces are steady. A pace that really changed would be followed slowly, and the more slowly the longer the page had been watched.

## The code

site/src/rules has the simulation and the chart's arithmetic, with no vars or views. Read these first, in this order:

1. world.stet has the site, both crawlers and the clock, and all that you can do to them.
2. crawl.stet is the one place where a crawler meets the site, which is in docs.stet.
3. crawler.stet chooses each visit, and takes in the reply. Its habits are listed in habits.stet.
4. frontier.stet knows the addresses and their families, and rota.stet whose turn it is.
5. redirects.stet follows one redirect from found to retired.
6. requests.stet has the recrawls, and deadline.stet their times.

A claim stands at the top of the function that it's about, or under its type. What exists only for a proof is in site/src/rules/proofs, in a file of the same name as its module, under the rule that it serves. The shorter proofs are in their own modules: pacer.stet has the rest of Rate, search.stet the rest of Entries, promise.stet has Promise, report.stet Verdicts, labels.stet Labels, and history.stet Flags. The claims about the controls are in site/src/app.stet. The proofs/found folder at the top is Stet's own record of its longer searches.

site/src/simulation.stet has the page's state, and site/src/views has the screen. There chart.stet draws the lines, flags.stet the flags, and readout.stet the reading, whose rules are in rules/reading.stet. focus.stet keeps the focus in view. Tests lie beside what they test, and share the helpers in site/src/helpers.tests and rules/helpers.tests.

The page uses Stet's look, icons, data_table, zoomable, tabs, combobox, dialog, toasts, tooltips (with its hover card for a shared label's list), floating (for that list after a tap) and shortcuts. It leaves out extra/panes, since the panels restack on a small screen and gain nothing from resizing; tree_view, since the site is one level deep; and menus, since a plain select does for a list of sections, and a popover doesn't open on pointing. The requests are a plain list and not a data_table, since each is a sentence with nothing to sort. Stet has no part for charts, so the chart is SVG and the map is a canvas.
