import ./catalog { Section }
import ./clock { hour }
import ./docs { Release }
import ./habits { first_habits }

fn run(edit crawl: Crawl, docs: Docs, from: Int, to: Int, budget: Budget = 60) {
  for step in from / tick + 1..=to / tick {
    _ = crawl.advance(docs, step * tick, budget, first_habits)
  }
}

test "a crawl finds every page in the sitemap, and lists each once" {
  docs = Docs(1, 1, 0)
  var crawl = Crawl(docs, 0)
  run(edit crawl, docs, 0, 6 * hour)
  expect crawl.crawler.frontier.known.size == 71
  expect crawl.crawler.index.entries.size == 68
  for page, entry in crawl.crawler.index.entries { expect entry.address == docs.home(page) }
}

test "the log holds exactly the last day" {
  docs = Docs(1, 1, 0)
  var crawl = Crawl(docs, 0)
  run(edit crawl, docs, 0, 30 * hour, budget: 10)
  expect crawl.log.size == 240 and crawl.visits_since(29 * hour) == 10
}

test "a secret edit has no effect on the crawler until it fetches that page" {
  edited_page = each(0, 9, 30, 67)
  docs = Docs(1, 1, 0)
  var edited = copy docs, crawl = Crawl(docs, 0)
  run(edit crawl, docs, 0, day)
  edited.rewrite(edited_page)

  var twin = copy crawl, now = day
  while crawl.crawler == twin.crawler and now < 2 * day {
    now += tick
    _ = crawl.advance(docs, now, 60, first_habits)
    _ = twin.advance(edited, now, 60, first_habits)
  }

  expect twin.log.last() is some(visit)
    and (visit.at, visit.finding) == (now, Finding.changed)
    and visit.page == edited_page
}

// Runs a crawler for six hours on a site that stands still. At each tick, a twin of it is put on a
// changed site, and has to come out the same unless the reply that it gets there is different.
fn expect_secret_kept(change: fn(edit Docs)) {
  docs = Docs(1, 1, 0)
  var changed = copy docs, crawl = Crawl(docs, 0), blind_visits = 0, telling_visits = 0
  run(edit crawl, docs, 0, 6 * hour)
  change(edit changed)
  for now in 6 * hour + tick..=12 * hour by tick {
    var twin = copy crawl
    _ = crawl.advance(docs, now, 120, first_habits)
    _ = twin.advance(changed, now, 120, first_habits)
    asked = crawl.fetched_at(now)
    expect twin.fetched_at(now) == asked
    if asked is some(address) and changed.fetch(address) != docs.fetch(address) {
      expect twin.crawler != crawl.crawler
      telling_visits += 1
    } else {
      expect twin.crawler == crawl.crawler and twin.log == crawl.log
      if asked is not none { blind_visits += 1 }
    }
  }

  expect blind_visits > 0 and telling_visits > 0
}

test "a move has no effect on the crawler until a reply shows it" {
  section = each(Section.all)
  expect_secret_kept((edit docs) => docs.move(section))
}

test "a release has no effect on the crawler until a reply shows it" {
  release = each(Release.all)
  expect_secret_kept((edit docs) => _ = docs.publish(release))
}

test "a widget has no effect on the crawler until a reply shows it" {
  expect_secret_kept((edit docs) => docs.add_widget())
}
