fn full_catalog() -> List<Page> {
  var rng = random.new(1)
  make_pages(edit rng, topics.size)
}

test "there are thousands of pages, each with a title and an address of its own" {
  pages = full_catalog()
  expect pages.size == 2408
  expect Set.of(pages.map(page => page.title)).size == 2408
  expect Set.of(pages.map(page => (page.section, page.slug))).size == 2408
}

test "a tenth of the pages have over half of the readers" {
  searches = full_catalog().map(page => page.searches).sorted().reversed()
  expect searches[..240].sum() * 2 > searches.sum()
}

test "no two sections share a folder" {
  expect Set.of(Section.all.flat_map(section => section.folders)).size == 3 * Section.all.size
}

expect slug_of("Quickstart: webhooks") == "quickstart-webhooks"
expect slug_of("What are jobs?") == "what-are-jobs"
expect answer(0, Revision(0)) == "Requests time out after 10 seconds."
expect answer(0, Revision(1)) == "Requests time out after 15 seconds."
