# Keeping the Search Fresh

A console over a simulated documentation crawler. You maintain a made-up manual of 2,408 pages, whose search keeps showing old answers. Your crawler learns how often each page changes, weighs that by readers, and gives up on endless families of duplicate addresses. The old crawler, which goes round in order, runs beside it on the same budget.

    stet run --watch    # serves it at http://127.0.0.1:8080
    stet release        # writes the site to site/dist

It's one page with no server, written in Stet, whose pages are experimental. It has been tried only in Chromium.

## Using it

- **Watch** the share of searches that return something outdated. On the map, each page's area is its share of searches, so the part that's coral or amber is that figure. The other tabs show the old crawler's index, and what yours believes.
- **Change the site:** publish a release, move a section, or add a widget that breeds addresses. The crawler isn't told.
- **Tune the crawler:** set its budget, or turn off its habits to see what each is worth.
- **Look closer:** search, or click a tile, to compare the search's answer with the page's. You can edit that page, and wait for the crawler to find out.

Press `?` for a guide and the keys. Nothing is saved, and every run starts from the same site.

## The rules, and what's proved

The proofs are about the files in site/src/rules, and say nothing of a call that panics.

| Rule | What's proved | Where |
|-|-|-|
| Visits never exceed the site's allowed rate. | Any two of a crawler's fetches are at least 30 simulated seconds apart, whatever is done to the budget. A redirect's target costs a visit of its own. | pacer, crawl |
| The crawler knows about a change only after fetching it. | A search entry changes only when its page is fetched, and then to what was fetched. A release, a move, an edit by hand or a new widget leaves both crawlers exactly as they were. | index, crawl, world |
| Every known page outside an excluded family eventually gets another turn. | At each tick, every address that isn't excluded is either fetched or comes strictly nearer to it, by a measure that can't fall below zero. That holds however many addresses are discovered. A search entry's own address is never excluded. | rota, frontier, crawler, crawl |
| Addresses that redirect to one page make one search entry. | No two entries have addresses that lead to the same page, even partway through a move, or after a move back. No search lists a page twice. | docs, world, search |

These are only tested:

- That the world runs each crawler at every tick, and gives it the right time and budget.
- That the crawler's choice of visits doesn't depend on an edit that it hasn't fetched.
- That the budget is spent in full, that every page gets an entry, and that it's the address that has waited longest that gets the fair turn.
- That the learned rates come near the true ones, that each habit helps, and that the new crawler at least halves the old one's outdated share on this site.
- That each widget's family is noticed, and that the error pages, which look like one, are kept.
- All that the page shows: the outdated share, the map, the chart and the tables. Page tests compare them with a twin of the simulation.

To check it all, run `stet prove --thorough` and `stet test --thorough --scripts`.

## What the brief left open

- A search ends at one page, in proportion to that page's readers. It's outdated if the entry has old text or an old address. The crawler knows each page's readership.
- A fetched page gives a lasting id and its canonical address, as many real sites' pages do. That's how one entry follows a page through a move.
- The site allows 120 visits an hour. The budget runs from 5 to 150, and is never zero, since then no page would get another turn. The old crawler is a what-if, so its visits don't count against yours.
- At least one visit in five goes to the address that has waited longest. A page that few read can still wait for weeks.
- Addresses that differ only in a query's value are a family. One is excluded once 12 of them have shown a page that lives elsewhere, and none has been a page's own. Neither crawler follows links to more than 400 in a family, which keeps memory bounded.
- Once one page has moved, your crawler suspects the rest of its folder, but changes no entry until it has fetched that page.
- The old crawler has run for 15 days when the page opens, and yours inherits what it saw.

## The code

site/src/rules has the simulation, with no vars or views. Start at world.stet, and then read crawl.stet, where a crawler meets the site. simulation.stet has the page's state, and views/ has the screen.

The page uses Stet's look, icons, data_table, zoomable, tabs, combobox, dialog, toasts, tooltips and shortcuts. It leaves out extra/panes, since the panels restack on a small screen and gain nothing from resizing; tree_view, since the site is one level deep; and menus, since a plain select does for the one list of choices. Stet has no part for charts, so the chart is SVG and the map is a canvas.
