fn complete_index(docs: Docs) -> Index {
  var index = Index()
  for page in 0..docs.pages.size {
    if docs.fetch(docs.home(page)) is :found(fetched) { _ = index.store(fetched, 0) }
  }

  index
}

test "a page is unlisted, then fresh, then an old link, and then an old answer" {
  var docs = Docs(1, 1, 0)
  expect standing(docs, Index(), 2) == :unlisted
  index = complete_index(docs)
  expect standing(docs, index, 2) == :fresh
  docs.move(:start)
  expect standing(docs, index, 2) == :old_link
  docs.rewrite(2)
  expect standing(docs, index, 2) == :old_answer
}

test "the share counts searches, and not pages" {
  var docs = Docs(1, 1, 0)
  index = complete_index(docs)
  searches = docs.pages.map(page => page.searches)
  expect tally(docs, index) == Tally { searches: searches.sum() }

  // Pages 0 to 3 are the first section.
  docs.move(:start)
  docs.rewrite(3)
  docs.rewrite(20)
  whole = tally(docs, index)
  expect whole.outdated == searches[..4].sum() + searches[20]
  expect whole.old_links == searches[..3].sum()
  expect whole.share() == F64(whole.outdated) / F64(searches.sum())
  expect tally(docs, index, :start).share() == 1.0
  expect tally(docs, index, :guides).share() == 0.0
}
