import ./catalog { Section }
import ./docs { Docs }
import ./web { Fetched, Revision }

fn page(title: Str, searches: Int) -> Page {
  Page { title, slug: "", section: :api, searches, changes_per_day: 1.0 }
}

const pages = [
  page("List jobs", 5), page("Pause jobs", 9), page("List logs", 7), page("Tag jobs", 99),
]

// The last page has never been fetched.
fn search(query: Str) -> List<Size> {
  var index = Index()
  for id in 0..3 {
    _ = index.store(Fetched { page: id, home: "/api/{id}", revision: Revision(0) }, 0)
  }

  results(pages, index, query)
}

expect search("jobs") == [1, 0]
expect search("  JOB  list ") == [0]
expect search("/api/2") == [2]
expect search("tag") == []
expect search(" ") == []

test "every page comes first in a search for its title, whichever folder it's in" {
  set_time_limit(120s)
  var docs = Docs(1, catalog.topics.size, 0), index = Index()
  for _ in 0..each(0, 1, 2) {
    for section in Section.all { docs.move(section) }
  }

  for id in 0..docs.pages.size {
    _ = index.store(Fetched { page: id, home: docs.home(id), revision: Revision(0) }, 0)
  }

  for id, facts in docs.pages {
    typed = if id % 2 == 0 {
      facts.title
    } else {
      " {facts.title.upper_ascii().replace(" ", "  ")} "
    }

    expect results(docs.pages, index, typed).first() == id
  }
}
