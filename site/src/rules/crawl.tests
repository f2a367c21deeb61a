import ./clock { hour }

fn run(edit crawl: Crawl, docs: Docs, from: Int, to: Int, budget: Budget = 60) {
  for step in from / tick + 1..=to / tick { crawl.advance(docs, step * tick, budget, Habits {}) }
}

test "a crawl finds every page in the sitemap, and lists each once" {
  docs = Docs(1, 1, 0)
  var crawl = Crawl(docs, 0)
  run(edit crawl, docs, 0, 6 * hour)
  expect crawl.crawler.frontier.known.size == 71
  expect crawl.crawler.index.entries.size == 68
  for page, entry in crawl.crawler.index.entries { expect entry.address == docs.home(page) }
}

test "the log holds exactly the last day" {
  docs = Docs(1, 1, 0)
  var crawl = Crawl(docs, 0)
  run(edit crawl, docs, 0, 30 * hour, budget: 10)
  expect crawl.log.size == 240 and crawl.visits_since(29 * hour) == 10
}

test "a secret edit has no effect on the crawler until it fetches that page" {
  edited_page = each(0, 9, 30, 67)
  docs = Docs(1, 1, 0)
  var edited = copy docs, crawl = Crawl(docs, 0)
  run(edit crawl, docs, 0, day)
  edited.rewrite(edited_page)

  var twin = copy crawl, now = day
  while crawl.crawler == twin.crawler and now < 2 * day {
    now += tick
    crawl.advance(docs, now, 60, Habits {})
    twin.advance(edited, now, 60, Habits {})
  }

  expect twin.log.last() is some(visit)
    and (visit.at, visit.finding) == (now, Finding.changed)
    and visit.page == edited_page
}
