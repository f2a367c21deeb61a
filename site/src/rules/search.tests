import ./web { Fetched }

fn page(title: Str, searches: Int) -> Page {
  Page { title, slug: "", section: :api, searches, changes_per_day: 1.0 }
}

const pages = [
  page("List jobs", 5), page("Pause jobs", 9), page("List logs", 7), page("Tag jobs", 99),
]

// The last page has never been fetched.
fn search(query: Str) -> List<Size> {
  var index = Index()
  for id in 0..3 {
    _ = index.store(Fetched { page: id, home: "/api/{id}", revision: 0 }, 0)
  }

  results(pages, index, query)
}

expect search("jobs") == [1, 0]
expect search("  JOB  list ") == [0]
expect search("/api/2") == [2]
expect search("tag") == []
expect search(" ") == []
