// How the search index compares with the real site. Only the console sees this, never the crawler.
import ./catalog { Section }
import ./docs { Docs }
import ./index { Index }

// A page that has both changed and moved counts as an old answer.
pub table Standing | label: Str {
  fresh            | "Fresh"
  old_answer       | "Old answer"
  old_link         | "Old link"
  unlisted         | "Not listed"
}

pub fn standing(docs: Docs, index: Index, page: Size) -> Standing {
  entry = index.entries.get(page) else return :unlisted
  if entry.revision != docs.revision(page) { return :old_answer }
  if entry.address != docs.home(page) { :old_link } else { :fresh }
}

// Counts of a day's searches. `outdated` has all that aren't fresh, including the `old_links`.
pub data Tally { searches: Int = 0, outdated: Int = 0, old_links: Int = 0 }

pub fn Tally.share(self) -> F64 { F64(@outdated) / F64(max(@searches, 1)) }

// Tallies one section, or the whole site.
pub fn tally(docs: Docs, index: Index, section: Section? = none) -> Tally {
  var tally = Tally {}
  for id, page in docs.pages {
    if section is not none and section != page.section { continue }
    tally.searches += page.searches
    state = standing(docs, index, id)
    if state == :fresh { continue }
    tally.outdated += page.searches
    if state == :old_link { tally.old_links += page.searches }
  }

  tally
}
