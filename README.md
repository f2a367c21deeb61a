# Keeping the Search Fresh

A console over a simulated documentation crawler. You maintain a made-up manual of 2,408 pages, whose search keeps showing old answers. Your crawler learns how often each page changes, weighs that by readers, and gives up on endless families of duplicate addresses. The old crawler, which goes round in order, runs beside it on the same budget.

    stet run --watch    # serves it at http://127.0.0.1:8080
    stet release        # writes the site to site/dist

It's one page with no server, written in Stet, whose pages are experimental. It has been tried only in Chromium.

## Using it

- **Watch** the share of searches that return something outdated. On the map, each page's area is its share of searches, so the part that's coral or amber is that figure. The other tabs show the old crawler's index, and what yours believes.
- **Change the site:** publish a release, move a section, or add a widget that breeds addresses. The crawler isn't told.
- **Tune the crawler:** set its budget, or switch its four habits on and off to see what each is worth.
- **Ask for a recrawl** of a section or the whole site, or of one page from the inspector.
- **Look closer:** search, or click a tile, to compare the search's answer with the page's. You can edit that page, and wait for the crawler to find out.

Press `?` for a guide and the keys. On the chart, the arrow keys read each hour, and Tab goes from flag to flag. The keys pick a page by the search box or the table, and only the pointer picks a tile. Nothing is saved, and every run starts from the same site. Nothing but Start over turns back the clock or forgets a visit. Only the newest toast shows, and one that it replaced doesn't come back.

### Recrawls

A request is paid for out of the budget, so a needless one takes visits from busier pages.

- A request covers all its pages, changed or not. Your crawler learns only which pages you asked for, and the old crawler takes no requests.
- A page waits until it's next fetched, for whatever reason, even by a duplicate address. Finding a redirect isn't enough. One fetch counts for every request that's waiting on that page.
- Asking again for the same page, section or site replaces its open request. All its pages wait again, and it counts as the newest. Canceling frees the pages that no other request is waiting on. Start over clears all requests.
- While any page waits, two visits in every five are "Requested", whatever the habits. One in five still goes to the address that has waited longest, and the rest are chosen as usual.
- Pages that were asked for singly go first, oldest request first. Then the most searched waiting page goes, and ties go in the sitemap's order.
- When a requested visit finds a redirect, another requested visit follows it, unless the page has stopped waiting. When any other visit finds one, it's followed as usual.
- Each open request shows its progress, and a time by which it will be done. A page had changed if the fetch that ended its wait found new text or a new address. The last five finished requests stay listed, newest first, and a canceled or replaced one just goes.
- That time holds unless you then lower the budget, make another request or move a section. It counts two visits for a page that has moved, which the console can see and the crawler can't. Other visits fetch waiting pages too, so it often comes forward.

### Retiring old addresses

The fourth habit stops your crawler going back to addresses that only redirect. It's off at first and after Start over, and works with any setting of the other three. The old crawler retires nothing.

- While it's on, an address is retired once your crawler has found that it redirects, and has then visited the address that it redirects to. A retired address gets no visits, and those go to other addresses as usual. A line under the switch gives the count.
- Redirects that were found while it was off count too, and so do those inherited from the old crawler. Turning it off gives the retired addresses their turns again.
- A section can move back to a folder that it had before. So an address comes out of retirement as soon as the site gives it as a page's own, as a redirect to it does. The same goes for one that's visited while the switch is off, and no longer redirects. The crawler isn't told of the move, so the count falls only as it finds out.
- An address isn't retired while it's still the one that the search lists for a page, or the one that a request was sent on to. That only holds it up if the page moves again before the redirect is followed, and then only until the page is fetched.

### The chart's flags

- Each release, move and widget has a flag, and so has each flip of a habit's switch, whose words say which habit and which way. Asking for a section or the site has one too, but a single page or a cancel doesn't.
- Each change of the budget keeps its flag, with two exceptions. One drag of the slider leaves one flag, with the budget that it ended on and the time that it was let go. And a change replaces the last budget flag if no simulated time has passed since that one. A step by the arrow keys is a change of its own.
- Every flag is named or counted by exactly one label. Flags that are too close for a label each share one, as in "v5.0.0 +1". It names the latest release among them, or failing that the latest move, or failing that the latest flag, and counts the others. Each flag's line stays at its own time.
- Pointing at a shared label lists all that it covers, oldest first, each with its time, and a screen reader gets the same. A tap opens that list, and a tap elsewhere closes it. Tab stops at the shared label, and then at each of its flags.
- At any window width from 360 up, also after a resize, each label is whole and inside the chart's panel, with no other label or flag's line over it. A label begins at its first flag, unless the chart's edge pushes it back. The readout keeps to three lines.

## The rules, and what's proved

The proofs are about the files in site/src/rules. What they say of the world is claimed of each of its methods, including any that's added later.

| Rule | What's proved | Where |
|-|-|-|
| Visits never exceed the site's allowed rate. | Any two of a crawler's fetches are at least 30 simulated seconds apart, whatever is done to the budget, the habits or the requests. Each goes on the crawler's record, at the world's own time, and no method of the world can wipe that record or swap the crawler. A redirect's target costs a visit of its own. The pacer pays for each visit from the budget that it's given, and saves up one at most. | pacer, crawl, world |
| The crawler knows about a change only after fetching it. | Put your crawler in any two worlds with the same time, settings and requests. At the next tick it asks both for the same address, and unless the replies differ it comes out the same in every part, its guesses included. A reply depends only on its own page and the widgets, and the rate that's learned for a page depends only on whether it had changed, not how often. No part of a crawler's tick can count a page's edits. A new crawler knows only the sitemap and each page's readers. A search entry changes only when its page is fetched, and then to what was fetched. Nothing but the passing of time has any effect on either crawler, so asking changes no entry, pace or suspicion. A request's order depends on nothing about a page but its searches and its place in the sitemap. | web, index, docs, crawl, requests, world |
| Every known page outside an excluded family eventually gets another turn. | At each tick of the world, every address that your crawler hasn't excluded or retired is either fetched or comes nearer to it, at the budget's pace, by a measure that can't reach zero. That holds however many addresses are discovered, and however much is asked for. A search entry's own address is never excluded or retired. A redirect's target, which is the page itself, is never excluded, and can only be retired after it has been visited and has redirected too. The old crawler keeps to the same pace for those. | rota, frontier, crawler, crawl, world |
| The inspector's promise is kept. | Every listed page has a promise. The address that the search has for it is fetched within the promised visits, whatever is done meanwhile, and within the promised days unless the budget is lowered. If that address was already known to redirect, and retiring is on at some time meanwhile, the page may instead be fetched by another address in that time. | promise |
| No visit goes to an address while it's retired. | That holds whatever the other habits and the requests. Whether or not the switch is on, an address becomes fit to retire exactly when a visit to it has found a redirect, a later one has gone to the target, and neither the search nor a request still has it as a page's address. It stops being so exactly when a reply gives it as a page's own, or a visit to it finds no redirect. With the switch off, only exclusion keeps any address from its turns. | frontier, crawler, crawl, world |
| A request finishes exactly when each of its pages has been fetched since it was made. | An open request waits on just those of its pages whose entries are no newer than it is, and there's always at least one. Unless it's canceled or replaced, it stays open until there are none. Asking or canceling leaves every other request as it was. | requests, world |
| A request is done by the time that it showed. | Take the time that's worked out for an open request at any moment. Unless the budget is then lowered, another request is made or a section is moved, the request is no longer open when that time comes. That covers any habits, releases, edits, widgets and cancels. | deadline, crawl, world |
| While any page waits, two visits in five go to requests. | The visits then go in rounds of five. Whatever the habits, the first two of each are "Requested", and go to the page that's first in line, and the others aren't. No visit is "Requested" while no page waits. | rota, crawler, requests |
| Addresses that redirect to one page make one search entry. | In either index, no two entries have addresses that lead to the same page, even partway through a move, or after a move back. In yours, that's also proved from the site's replies alone, and no entry leads to a missing page. No entry is ever dropped, and no search lists a page twice. | docs, world, search |
| Every flag is named or counted by exactly one label, and every label can be read whole. | For any flags and any width, each flag is under exactly one label. That label names the latest release under it, or failing that the latest move, or failing that the latest flag. Each label is given room for all its letters, apart from every other, and inside the chart unless the chart is narrower than that one label. | labels |
| A setting that was tried keeps its flag. | Adding a flag drops no other, except that a budget's may take the place of an earlier budget's, from the same moment or when it's told that a drag is going on. | history |

The claims in app.stet cover every handler on the page. None can fetch from the site or run a crawler except through the world, and Start over acts only once the maintainer has agreed.

The proofs stop here:

- They say nothing of a call that panics or never ends. Giving out a turn is proved not to panic, but the rest of a tick is only tested, for up to a simulated year. Indexes and sums that aren't proved safe are checked at run time.
- The page could still replace its whole world, with an earlier copy or by calling `opening_world` again, and so could a function in world.stet that isn't a method. Tests work every control, tab and shortcut, and each way out of a dialog, and check that only Start over does.
- Each tick of the 15 days before the page opens learns only by fetching, but nothing is claimed of the code that strings them together, `World.new`.

These are only tested:

- That the page moves the world on at the chosen speed, and passes on what the maintainer does.
- That the pacer is given no more than the chosen budget, that every page gets an entry, and that it's the address that has waited longest that gets the fair turn.
- That the line has single pages first, oldest first, and then the most searched, and that a requested redirect is followed by a requested visit. That a request's counts and the list of finished ones are right. A slow model checks the order and the counts at every visit.
- That a request's time is tight, and never gets later but for the three exceptions. For one page it's right to the minute, unless another visit gets there first.
- That the old crawler takes no requests, and that with none, both crawlers make the visits that they made before there were any.
- That if nothing is ever retired, both crawlers make the visits that they made before anything could be, and that the switch makes no difference to the old one's.
- That the count of retired addresses is right, that the old crawler's redirects are inherited, and that a section that moves back to a retired folder is found there. A slow model checks the retired addresses and their count at every visit.
- That on day 2 some page needs every visit that it was promised, and that a page that has moved is fetched at its new address within a few visits of its old address's turn.
- That the learned rates come near the true ones, that each of the first three habits lowers the outdated share, that retiring ends the visits to redirects after a move, and that the new crawler at least halves the old one's outdated share on this site, on the first budget of 30. On a budget of 5 or 10 it doesn't quite.
- That each widget's family is noticed, and that the error pages, which look like one, are kept.
- That a search finds the right pages, and that a page comes first in a search for its own title.
- That each change gets its flag, that a flag stays for two weeks, and that the slider can tell when a drag is going on.
- That flags share a label only when they're too close, that a label's text, count and list are right, and that the chart is measured and its labels are drawn as they were laid out. Tests in Chromium look at eleven window widths, from 360 to 2560.
- All that the page shows: the outdated share, the map, the chart, the tables, the requests, the toasts and the promise's words. Page tests compare them with a twin of the simulation.

To check it all, run `stet prove --thorough` and `stet test --thorough --scripts`. The page's tests need Chromium.

## What the brief left open

- A search ends at one page, in proportion to that page's readers. It's outdated if the entry has old text or an old address. The crawler knows each page's readership.
- A fetched page gives a lasting id and its canonical address, as many real sites' pages do. That's how one entry follows a page through a move.
- The site allows 120 visits an hour. The budget runs from 5 to 150, and is never zero, since then no page would get another turn. The old crawler is a what-if, so its visits don't count against yours.
- At least one visit in five goes to the address that has waited longest. A page that few read can still wait for weeks.
- A page's turn is a visit to the address that the search has for it. If the page has moved, that finds a redirect, and a later visit fetches it. If the redirect had already been found when the inspector made its promise, the old address may be retired first, and then the fetch at the new one is the promised turn.
- Addresses that differ only in a query's value are a family. One is excluded once 12 of them have shown a page that lives elsewhere, and none has been a page's own. Neither crawler follows links to more than 400 in a family, which keeps memory bounded.
- A redirect doesn't count against a family, since real pages redirect too once they've moved. So a family whose section moves early can stay "Under watch", and its old addresses keep getting turns unless they're retired.
- The inspector's promise holds whatever is done to the habits, even though that makes it longer. Exclusion and retirement may be turned off, so the excluded and retired addresses count as ahead in line.
- A visit counts toward the section that its address leads to, even if it only finds a redirect.
- Once one page has moved, your crawler suspects the rest of its folder, but changes no entry until it has fetched that page.
- The old crawler has run for 15 days when the page opens, and yours inherits what it saw.

## The code

site/src/rules has the simulation, with no vars or views. Start at world.stet, and then read crawl.stet, where a crawler meets the site. frontier.stet knows which addresses are excluded or retired, requests.stet has the recrawls, and deadline.stet their times. simulation.stet has the page's state, and views/ has the screen.

The page uses Stet's look, icons, data_table, zoomable, tabs, combobox, dialog, toasts, tooltips (with its hover card for a shared label's list), floating (for that list after a tap) and shortcuts. It leaves out extra/panes, since the panels restack on a small screen and gain nothing from resizing; tree_view, since the site is one level deep; and menus, since a plain select does for a list of sections, and a popover doesn't open on pointing. The requests are a plain list and not a data_table, since each is a sentence with nothing to sort. Stet has no part for charts, so the chart is SVG and the map is a canvas.
