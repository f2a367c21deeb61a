// The proofs about the site, under the rules that they serve. The page runs none of this.
part of docs

// Knowledge: the crawler knows about a change only after fetching it.

// A reply gives nothing away about any page but the one that was asked for. So two sites give the
// same reply if they agree on that page's text and home, and on the widgets.
pub fn tells_of_one_page(here: Docs, there: Docs, address: Str) -> Bool {
  claim result

  if here.routes.page_at(address) != there.routes.page_at(address) { return true }
  if here.routes.page_at(address) is some(page) {
    is_alike = here.pages[page].slug == there.pages[page].slug
      and here.pages[page].section == there.pages[page].section
      and here.revisions[page] == there.revisions[page]
      and here.home(Size(page)) == there.home(Size(page))
      and here.widgets == there.widgets
    if not is_alike { return true }
  }

  here.fetch(address) == there.fetch(address)
}

// Turns: every known page outside an excluded family eventually gets another turn.

// A redirect leads straight to the page, so a crawler can't be sent round in circles.
pub fn redirects_once(docs: Docs, address: Str) -> Bool {
  claim result

  :redirect(target) = docs.fetch(address) else return true
  docs.fetch(target) is :found(fetched) and fetched.home == target
}

// Deadlines: a request is done by the time that it showed.

pub spec fn Docs.homes(self) -> [Text?] { homes_of(@pages, @routes, @folders) }

spec fn homes_of(pages: [Page], routes: Routes, folders: [Spelling]) -> [Text?] {
  claim result.size == pages.size

  range_list(0, pages.size)
    .map(page => routes.spelled(page, try folders.get(Int(pages[page].section))))
}

// Entries: addresses that redirect to one page make one search entry.

// Where a reader's browser ends up from this address.
pub fn Docs.landing(self, address: Str) -> Text? {
  match @fetch(address) {
    :found(fetched) => fetched.home
    :redirect(target) => target
    :missing => none
  }
}
