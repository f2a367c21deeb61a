# Keeping the Search Fresh

A console over a simulated documentation crawler. You maintain a made-up manual of 2,408 pages, whose search keeps showing old answers. Your crawler learns how often each page changes, weighs that by readers, and gives up on endless families of duplicate addresses. The old crawler, which goes round in order, runs beside it on the same budget.

    stet run --watch    # serves it at http://127.0.0.1:8080
    stet release        # writes the site to site/dist

It's one page with no server, written in Stet, whose pages are experimental. It has been tried only in Chromium.

## Using it

- **Watch** the share of searches that return something outdated. On the map, each page's area is its share of searches, so the part that's coral or amber is that figure. The other tabs show the old crawler's index, and what yours believes.
- **Change the site:** publish a release, move a section, or add a widget that breeds addresses. The crawler isn't told.
- **Tune the crawler:** set its budget, or switch its four habits on and off to see what each is worth.
- **Ask for a recrawl** of a section or the whole site, or of one page from the inspector.
- **Look closer:** search, or click a tile, to compare the search's answer with the page's. You can edit that page, and wait for the crawler to find out.

Press `?` for a guide and the keys. On the chart, the arrow keys read each hour, and Tab goes from flag to flag. The keys pick a page by the search box or the table, and only the pointer picks a tile. Whatever the keys put the focus on, type in or press comes into view below the top bar: all of it if it fits, and otherwise its top. Nothing is saved, and every run starts from the same site. Nothing but Start over turns back the clock or forgets a visit. Only the newest toast shows, and one that it replaced doesn't come back.

### The crawler's guess

A page's guess rests on all of its revisits, the old as much as the new, so a quiet spell doesn't wipe out what was learned. That suits this site, whose paces are steady. The limit is that a pace that really changed would be followed slowly, and the more slowly the longer the page had been watched.

### Recrawls

A request is paid for out of the budget, so a needless one takes visits from busier pages.

- A request covers all its pages, changed or not. Your crawler learns only which pages you asked for, and the old crawler takes no requests.
- A page waits until it's next fetched, for whatever reason, even by a duplicate address. Finding a redirect isn't enough. One fetch counts for every request that's waiting on that page.
- Asking again for the same page, section or site replaces its open request. All its pages wait again, and it counts as the newest. Canceling frees the pages that no other request is waiting on. Start over clears all requests.
- While any page waits, two visits in every five are "Requested", whatever the habits. One in five still goes to the address that has waited longest, and the rest are chosen as usual.
- Pages that were asked for singly go first, oldest request first. Then the most searched waiting page goes, and ties go in the sitemap's order.
- When a requested visit finds a redirect, another requested visit follows it, unless the page has stopped waiting. When any other visit finds one, it's followed as usual.
- Each open request shows its progress, and a time by which it will be done. A page had changed if the fetch that ended its wait found new text or a new address. The last five finished requests stay listed, newest first, and a canceled or replaced one just goes.
- That time holds unless you then lower the budget, make another request or move a section. It counts two visits for a page that has moved, which the console can see and the crawler can't. Other visits fetch waiting pages too, so it often comes forward.

### Retiring old addresses

The fourth habit stops your crawler going back to addresses that only redirect. It's off at first and after Start over, and works with any setting of the other three. The old crawler retires nothing.

- While it's on, an address is retired once your crawler has found that it redirects, and has then visited the address that it redirects to. A retired address gets no visits, and those go to other addresses as usual. A line under the switch gives the count.
- While it's on, a family whose known addresses are all retired says "Retired" in Address families, in place of any other verdict.
- Redirects that were found while it was off count too, and so do those inherited from the old crawler. Turning it off gives the retired addresses their turns again.
- A section can move back to a folder that it had before. So an address comes out of retirement as soon as the site gives it as a page's own, as a redirect to it does. The same goes for one that's visited while the switch is off, and no longer redirects. The crawler isn't told of the move, so the count falls only as it finds out.
- An address isn't retired while it's still the one that the search lists for a page, or the one that a request was sent on to. That only holds it up if the page moves again before the redirect is followed, and then only until the page is fetched.

### Reading the chart

- The mouse reads the hour that it points at, for as long as it's on the chart.
- A tap shows the reading that a mouse gets at that spot, and it stays until a tap somewhere else. It keeps to its hour as time runs on. A swipe scrolls the page, and leaves the reading as it was.
- While the chart or one of its flags has the focus, the arrow keys step from the reading that's showing. If none is, they step from the spot that you clicked, or from the present if you came by Tab.

### The chart's flags

- Each release, move and widget has a flag, and so has each flip of a habit's switch, whose words say which habit and which way. Asking for a section or the site has one too, but a single page or a cancel doesn't.
- Each change of the budget keeps its flag, with two exceptions. One drag of the slider leaves one flag, with the budget that it ended on and the time that it was let go. And a change replaces the last budget flag if no simulated time has passed since that one. A step by the arrow keys is a change of its own.
- Every flag is named or counted by exactly one label. Flags that are too close for a label each share one, as in "v5.0.0 +1". It names the latest release among them, or failing that the latest move, or failing that the latest flag, and counts the others. Each flag's line stays at its own time.
- Pointing at a shared label lists all that it covers, oldest first, each with its time, and a screen reader gets the same. A tap opens that list, and a tap elsewhere closes it. Tab stops at the shared label, and then at each of its flags.
- At any window width from 360 up, also after a resize, each label is whole and inside the chart's panel, with no other label or flag's line over it. A label begins at its first flag, unless the chart's edge pushes it back. The readout keeps to three lines.

## The rules, and what's proved

The proofs are about the simulation, in site/src/rules, and each rule ends with the files that have its claims. Those about the crawlers and the requests hold for all that the maintainer can do, including any action that's added to the simulated world later.

- **Visits never exceed the site's allowed rate.** Each crawler's visits are at least 30 simulated seconds apart, whatever is done to the budget, the habits or the requests. Following a redirect is a visit of its own. That a crawler spends the budget that you chose, no more and no less, is only tested. (pacer, crawl, world)
- **The crawler knows about a change only after fetching it.** Given the same settings and requests, two sites that give your crawler the same replies leave it exactly the same, down to its guesses and its next visit. A reply tells of one page only, and the crawler learns whether that page has changed, not how often. A search entry changes only when its page is fetched, and then to what was fetched. A new crawler knows only the sitemap and each page's readers. A request tells it which pages you asked for, and nothing of what has changed. (web, index, docs, crawl, requests, world)
- **Every known page outside an excluded family eventually gets another turn.** Each address that your crawler hasn't excluded or retired is visited in the end, however many more are discovered or asked for. The address that the search lists for a page is never excluded or retired. One that a redirect points to is never excluded, and isn't retired unless it's found to redirect too. The old crawler gives those two kinds their turns as well. That the right families are excluded is only tested. (rota, frontier, crawler, crawl, world)
- **The inspector's promise is kept.** Every listed page has one. Its listed address is visited within the promised visits, and within the promised days unless the budget is lowered. If that address was already known to redirect, it may be retired first, and then the page is fetched by another address in that time. For a page that has moved, the promised visit may find only a redirect. That the page is then fetched within a few more visits is only tested. (promise)
- **No visit goes to an address while it's retired.** That holds whatever the other habits and the requests. With the switch on, an address is retired exactly when its redirect has been found and followed, and neither the search nor a request still uses it. It comes back exactly when the site gives it as a page's own, or a visit made with the switch off finds no redirect. With the switch off, only exclusion keeps an address from its turns. The count, and that the old crawler's redirects are inherited, are only tested. (frontier, crawler, crawl, world)
- **A family is called "still visited" only if one of its addresses can get a visit.** One that's called "Excluded" or "Retired" has none that can. It's called "Retired" exactly when the switch is on and all its known addresses are retired. Which addresses make up a family is only tested, and so is the choice among the other verdicts. (report)
- **A request finishes exactly when each of its pages has been fetched since it was made,** unless it's canceled or replaced. Asking or canceling leaves every other request as it was. That a request covers the right pages is only tested, and so are its counts and the list of finished ones. (requests, world)
- **A request is done by the time that it showed,** unless you then lower the budget, make another request or move a section. That the time isn't needlessly late, and never slips for any other reason, is only tested. (deadline, crawl, world)
- **While any page waits, two visits in five go to requests.** Whatever the habits, those two go to the page that's first in line. No visit is "Requested" while no page waits. The order of the line is only tested, and so is that a requested visit follows a requested redirect. (rota, crawler, requests)
- **Addresses that redirect to one page make one search entry.** Neither crawler has two entries that lead to the same page, even partway through a move, or after a move back. None of yours leads to a missing page. No entry is ever dropped, and no search lists a page twice. That every page gets an entry, and that a search finds the right pages, are only tested. (docs, world, search)
- **Every flag is named or counted by exactly one label, and every label can be read whole.** For any flags and any width, each flag is under exactly one label, which names the flag that "The chart's flags" says it should. Each label is given room for all its letters, apart from every other, and inside the chart unless the chart is narrower than that one label. A label's words and count are only tested, and so is that it's drawn in that room, at eleven window widths from 360 to 2560. (labels)
- **A setting that was tried keeps its flag.** Only part of this is proved: a new flag never takes another's place, except that a budget's may replace an earlier budget's from the same moment, or during a drag. That each change gets a flag, that the flag stays for two weeks, and that a drag is recognized are only tested. (history)

The claims in app.stet add that no control can fetch a page or run a crawler except through the simulated world, and that Start over acts only once you've agreed.

All the rules share these gaps:

- **What's on the screen is only tested.** That covers every figure, the map, the chart, the tables, the requests and the toasts, which tests compare with a twin of the simulation. It also covers that each control passes on what you do, and that time runs at the chosen speed.
- **No proof rules out a crash or a hang.** Tests run the simulation for up to a year.
- **That only Start over turns back the clock is only tested,** by working every control, tab and shortcut. The proofs follow one world, and wouldn't notice if it were swapped for an earlier copy or a new one.
- **The 15 days before the page opens are only partly covered.** Each step of them learns only by fetching, but the code that strings the steps together, `World.new`, could tell the crawler more.

These are only tested too:

- That the one visit in five that's kept for fairness goes to the address that has waited longest.
- That the old crawler takes no requests, and that the retiring switch makes no difference to it.
- That the old crawler makes the visits that it always has. Yours has its visits pinned too, so that they can't change unnoticed.
- That retiring ends the visits to redirects after a move, and that a section that moves back to a retired folder is found there.
- That the inspector's promise isn't needlessly long on day 2, when some page needs every visit that it was promised.
- That the order of a page's revisits makes no difference to its guess, and that after ten finds the guess is at least half as fast as the finds have come, or as the fastest pace that it considers.
- That the learned rates come near the true ones, and that each of the first three habits lowers the outdated share.
- That your crawler at least halves the old one's outdated share on this site, on the first budget of 30. On a budget of 5 it doesn't quite.
- That each widget's family is noticed, and that the error pages, which look like one, are kept.
- That a page comes first in a search for its own title.
- That the mouse, a finger and the keys each read the chart's past, and that the keys bring the focus into view below the top bar. Touch has been tried only on Chromium's simulated touch screen.
- That flags share a label only when they're too close, and that its list is right.

To check it all, run `stet prove --thorough` and `stet test --thorough --scripts`. The page's tests need Chromium.

## What the brief left open

- A search ends at one page, in proportion to that page's readers. It's outdated if the entry has old text or an old address. The crawler knows each page's readership.
- A fetched page gives a lasting id and its canonical address, as many real sites' pages do. That's how one entry follows a page through a move.
- The site allows 120 visits an hour. The budget runs from 5 to 150, and is never zero, since then no page would get another turn. The old crawler is a what-if, so its visits don't count against yours.
- At least one visit in five goes to the address that has waited longest. A page that few read can still wait for weeks.
- A page's turn is a visit to the address that the search has for it. If the page has moved, that finds a redirect, and a later visit fetches it. If the redirect had already been found when the inspector made its promise, the old address may be retired first, and then the fetch at the new one is the promised turn.
- Addresses that differ only in a query's value are a family. One is excluded once 12 of them have shown a page that lives elsewhere, and none has been a page's own. Neither crawler follows links to more than 400 in a family, which keeps memory bounded.
- A redirect doesn't count against a family, since real pages redirect too once they've moved. So a family whose section moves early can stay "Under watch", and its old addresses keep getting turns unless they're retired.
- The inspector's promise holds whatever is done to the habits, even though that makes it longer. Exclusion and retirement may be turned off, so the excluded and retired addresses count as ahead in line.
- A visit counts toward the section that its address leads to, even if it only finds a redirect.
- Once one page has moved, your crawler suspects the rest of its folder, but changes no entry until it has fetched that page.
- The old crawler has run for 15 days when the page opens, and yours inherits what it saw.

## The code

site/src/rules has the simulation, with no vars or views. Start at world.stet, and then read crawl.stet, where a crawler meets the site. frontier.stet knows which addresses are excluded or retired, requests.stet has the recrawls, and deadline.stet their times. simulation.stet has the page's state, and views/ has the screen.

The page uses Stet's look, icons, data_table, zoomable, tabs, combobox, dialog, toasts, tooltips (with its hover card for a shared label's list), floating (for that list after a tap) and shortcuts. It leaves out extra/panes, since the panels restack on a small screen and gain nothing from resizing; tree_view, since the site is one level deep; and menus, since a plain select does for a list of sections, and a popover doesn't open on pointing. The requests are a plain list and not a data_table, since each is a sentence with nothing to sort. Stet has no part for charts, so the chart is SVG and the map is a canvas.
