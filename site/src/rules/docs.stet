// The documentation site as it really is. A crawler learns of it only from what `fetch` returns.
import random { Rng }
import ./catalog { Page, Section }
import ./clock { day }
import ./routes { Routes, Spelling }
import ./web { Fetched, Reply, Revision }

part proofs/docs

// A widget on a section's front page links to that same page under ever more addresses.
pub table Widget | label: Str         | section: Section | parameter: Str {
  calendar       | "calendar"         | :changelog       | "month"
  sorter         | "sortable table"   | :api             | "sort"
  tracker        | "session tracker"  | :start           | "session"
  filter         | "tag filter"       | :guides          | "tags"
  themes         | "theme picker"     | :sdks            | "theme"
  pager          | "bottomless pager" | :archive         | "page"
}

const links_per_widget = 5

// `share` is the chance that the release rewrites a page. None touches the archive.
pub table Release | label: Str | share: F64 {
  patch           | "Patch"    | 0.06
  minor           | "Minor"    | 0.25
  major           | "Major"    | 0.6
}

pub data Version { major: Int, minor: Int = 0, patch: Int = 0 }

pub fn Version.text(self) -> Text { "v{@major}.{@minor}.{@patch}" }

pub fn Version.after(self, release: Release) -> Version {
  match release {
    :patch => Version { ..self, patch: @patch + 1 }
    :minor => Version { major: @major, minor: @minor + 1 }
    :major => Version { major: @major + 1 }
  }
}

pub type Docs {
  pub readonly version: Version,
  pub readonly pages: List<Page>,
  pub readonly routes: Routes,
  pub readonly revisions: List<Int>,
  pub readonly widgets: List<Widget>,
  // Which of its folders each section is in.
  folders: List<Spelling>,
  // The running total of the pages' change rates, for picking the page that's edited next.
  rate_totals: List<F64>,
  next_edit: F64,
  rng: Rng,
}

pub fn Docs.new(seed: Int, topic_count: Size, now: Int) -> Docs {
  var rng = random.new(seed), total = 0.0
  pages = catalog.make_pages(edit rng, topic_count)
  rate_totals = pages.map(page => {
    total += page.changes_per_day
    total
  })

  Docs {
    version: Version { major: 4, minor: 2 },
    routes: Routes(pages),
    revisions: List.filled(pages.size, 0),
    widgets: [],
    folders: List.filled(Section.all.size, Spelling(0)),
    pages,
    rate_totals,
    next_edit: F64(now),
    rng,
  }
}

pub fn Docs.folder(self, section: Section) -> Str { section.folders[@folders[Int(section)]] }

pub fn Docs.next_folder(self, section: Section) -> Str { section.folders[@next_spelling(section)] }

fn Docs.next_spelling(self, section: Section) -> Spelling {
  (@folders[Int(section)] + 1) % section.folders.size
}

// Where the page is now.
pub fn Docs.home(self, page: Size) -> Str {
  claim page < @pages.size and result == @homes()[page]

  @routes.address(page, @folders[Int(@pages[page].section)])
}

pub fn Docs.revision(self, page: Size) -> Revision { Revision(@revisions[page]) }

// Nobody has tidied the sitemap, so it still lists the ancient address of one page in twenty.
pub fn Docs.sitemap(self) -> List<Text> {
  var addresses = List<Text>()
  for page in 0..@pages.size {
    addresses.push(@home(page))
    if page % 20 == 19 { addresses.push(@routes.address(page, routes.ancient)) }
  }

  addresses
}

pub fn Docs.fetch(self, address: Str) -> Reply {
  claim (result is :missing) == (@routes.page_at(address) is none)
  claim if result is :redirect(target) { @routes.page_at(target) == @routes.page_at(address) }
  claim if result is :redirect(target) and @routes.page_at(address) is some(page) {
    target == @homes()[page] and target != address
  }

  claim if result is :found(fetched) {
    @routes.page_at(address) == fetched.page
      and @routes.page_at(fetched.home) == fetched.page
      and fetched.revision == Revision(@revisions[fetched.page])
  }

  page = Size(@routes.page_at(address) else return :missing)
  home = @home(page)
  if web.without_query(address) != web.without_query(home) { return :redirect(home) }
  :found(Fetched { page, home, revision: @revision(page), links: @widget_links(page, address) })
}

fn Docs.widget_links(self, page: Size, address: Str) -> List<Text> {
  if @pages[page].slug != catalog.front_slug { return [] }
  widget = @widgets.first_where(widget => widget.section == @pages[page].section) else return []
  number = address.cut('=').1?.to_int() else 0
  List.filled_by(
    links_per_widget,
    i => "{@home(page)}?{widget.parameter}={number * links_per_widget + i + 1}",
  )
}

// Makes the everyday edits that are due by `now`. Each page is edited at random, at its own rate.
pub fn Docs.drift(edit self, now: Int) {
  claim identical(@routes, old @routes) and identical(@pages, old @pages)
  claim identical(@homes(), old @homes())

  total = @rate_totals.last() else return
  while @next_edit < F64(now) {
    pick = @rng.float() * total
    @revisions[@rate_totals.partition_point(sum => sum < pick)] += 1
    @next_edit -= (1.0 - @rng.float()).ln() * F64(day) / total
  }
}

pub fn Docs.rewrite(edit self, page: Size) { @revisions[page] += 1 }

// Returns how many pages it rewrote.
pub fn Docs.publish(edit self, release: Release) -> Int {
  @version = @version.after(release)
  var count = 0
  for page in 0..@pages.size {
    if @pages[page].section != :archive and @rng.chance(release.share) {
      @revisions[page] += 1
      count += 1
    }
  }

  count
}

// The section's other addresses then redirect to its next folder.
pub fn Docs.move(edit self, section: Section) { @folders[Int(section)] = @next_spelling(section) }

pub fn Docs.next_widget(self) -> Widget? { Widget.all.get(@widgets.size) }

pub fn Docs.add_widget(edit self) {
  if @next_widget() is some(widget) { @widgets.push(widget) }
}
