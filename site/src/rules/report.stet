// The rows of the console's tables.
import fields { Fields }
import ./catalog { Section }
import ./crawl { Crawl, Visit }
import ./freshness
import ./frontier { Frontier }
import ./habits { Habits }
import ./world { World }

// The rates are in changes a day, and `age` is the seconds since the page was fetched.
pub data PageRow {
  id: Int,
  title: Text,
  address: Text,
  section: Text,
  standing: Text,
  searches: Int,
  learned_rate: F64,
  true_rate: F64,
  age: Int,
}

pub data SectionRow {
  section: Text,
  folder: Text,
  pages: Int,
  search_share: F64,
  visit_share: F64,
  outdated: F64,
  rival_outdated: F64,
}

table Verdict   | label: Str {
  retired       | "Retired"
  kept          | "Kept: these are real pages"
  under_watch   | "Under watch"
  still_visited | "Endless, but still visited"
  excluded      | "Excluded"
}

pub data FamilyRow {
  name: Text,
  verdict: Text,
  addresses: Int,
  duplicates: Int,
  rival_addresses: Int,
}

pub data VisitRow { at: Int, address: Text, reason: Text, finding: Text }

pub PageRow is Fields
pub SectionRow is Fields
pub FamilyRow is Fields
pub VisitRow is Fields

pub fn pages(world: World) -> List<PageRow> {
  index = world.ours.crawler.index
  index.entries.map((id, entry) => {
    page = world.docs.pages[id]
    PageRow {
      id,
      title: page.title,
      address: entry.address,
      section: page.section.label,
      standing: freshness.standing(world.docs, index, id).label,
      searches: page.searches,
      learned_rate: entry.belief.rate,
      true_rate: page.changes_per_day,
      age: world.now - entry.fetched_at,
    }
  })
}

pub fn sections(world: World) -> List<SectionRow> {
  docs = world.docs
  all_searches = docs.pages.sum(page => page.searches)
  visited = world.ours.log.into_list().map(visit => section_of(world, visit))
  Section.all.map(section => {
    tally = freshness.tally(docs, world.ours.crawler.index, section)
    SectionRow {
      section: section.label,
      folder: docs.folder(section),
      pages: docs.pages.count(page => page.section == section),
      search_share: F64(tally.searches) / F64(all_searches),
      visit_share: F64(visited.count(other => other == section)) / F64(max(visited.size, 1)),
      outdated: tally.share(),
      rival_outdated: freshness.tally(docs, world.rival.crawler.index, section).share(),
    }
  })
}

// The section that the visit's address leads to, even if all that came back was a redirect.
fn section_of(world: World, visit: Visit) -> Section? {
  page = try world.docs.routes.page_at(world.ours.crawler.frontier.known[visit.id].address)
  world.docs.pages[page].section
}

pub fn families(world: World) -> List<FamilyRow> {
  spec seen = world.ours.crawler.frontier
  claim result.map(row => row.name) == seen.families.map(family => family.name)

  // A family is called "Retired" exactly when the switch is on and all its addresses are.
  claim every index, row in result {
    (row.verdict == Verdict.retired.label)
      == (world.habits.has(:retires_addresses) and every known in seen.known {
        if known.family == index { known.redirect == :retirable }
      })
  }

  // The table never says that a family gets visits when it can't, or that it can't when it can.
  claim every index, row in result {
    can_be_visited = any id, known in seen.known {
      known.family == index and seen.is_open(id, world.habits)
    }

    (if row.verdict == Verdict.still_visited.label { can_be_visited })
      and (if row.verdict == Verdict.retired.label or row.verdict == Verdict.excluded.label {
        not can_be_visited
      })
  }

  frontier = world.ours.crawler.frontier
  rival_families = world.rival.crawler.frontier.families
  List.filled_by(frontier.families.size, index => {
    family = frontier.families[index]
    FamilyRow {
      name: family.name,
      verdict: verdict(frontier, index, world.habits).label,
      addresses: family.members,
      duplicates: family.duplicates,
      rival_addresses: rival_families.first_where(other => other.name == family.name)?.members
        else 0,
    }
  })
}

fn verdict(frontier: Frontier, index: Int, habits: Habits) -> Verdict {
  family = frontier.families[index]
  if frontier.is_family_retired(index, habits) { return :retired }
  if family.has_original { return :kept }
  if not family.is_endless() { return :under_watch }
  if frontier.is_family_open(index, habits) { :still_visited } else { :excluded }
}

// The last day's visits.
pub fn visits(crawl: Crawl) -> List<VisitRow> {
  crawl.log.into_list().map(visit => VisitRow {
    at: visit.at,
    address: crawl.crawler.frontier.known[visit.id].address,
    reason: visit.reason.label,
    finding: visit.finding.label,
  })
}
