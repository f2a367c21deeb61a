// Which page each address leads to, whether directly or by a redirect. That never changes.
import ./catalog { Page }
import ./web

// A page has an address in each of its section's three folders, and one from the site's first year.
pub type Spelling = Int where 0 <= it < spellings
pub const ancient = 3
const spellings = 4

pub type Routes { addresses: List<Text>, pages: Map<Text, Int> }
  claim every index, address in @addresses { @pages.get(address) == index / spellings }

pub fn Routes.new(pages: [Page]) -> Routes {
  var routes = Routes { addresses: [], pages: Map() }
  for id, page in pages {
    for folder in page.section.folders { routes.add("{folder}/{page.slug}") }
    routes.add("/wiki/{id}.html")
  }

  routes
}

fn Routes.add(edit self, address: Str) {
  if @pages.has(address) { panic("the catalog gives each page its own slug") }
  @pages[address] = @addresses.size / spellings
  @addresses.push(address)
}

// The site ignores a query that it doesn't know, which is how one page gets endless addresses.
pub fn Routes.page_at(self, address: Str) -> Int? {
  if @pages.get(address) is some(page) { return page }
  @pages.get(web.without_query(address))
}

pub fn Routes.address(self, page: Size, spelling: Spelling) -> Str {
  claim @page_at(result) == page

  @addresses[page * spellings + spelling]
}

// The same, for claims, which can't count on a call that might panic.
pub spec fn Routes.spelled(self, page: Int, spelling: Spelling) -> Text? {
  @addresses.get(page * spellings + spelling)
}
