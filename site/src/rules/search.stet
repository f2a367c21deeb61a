// The site's search box, which knows only what's in the index.
import ./catalog { Page }
import ./index { Index }

pub const most_results = 6

// Returns the most-searched pages that have each of the query's words in their title or address.
// A page whose title is just those words comes first, however few read it.
pub fn results(pages: [Page], index: Index, query: Str) -> List<Size> {
  // No page is listed twice.
  claim every later in 0..result.size {
    every earlier in 0..later { result[earlier] != result[later] }
  }

  words = query.lower_ascii().words().list()
  if words.is_empty() { return [] }
  var found = index.entries.keys()
  found.retain(page => has_words("{pages[page].title} {index.entries[page].address}", words))
  found.sort_by(page => (not is_title(pages[page].title, words), -pages[page].searches))
  found.truncate(most_results)
  found
}

fn has_words(text: Str, words: [Str]) -> Bool {
  folded = text.lower_ascii()
  words.all(word => folded.contains(word))
}

fn is_title(title: Str, words: [Str]) -> Bool { title.lower_ascii() == words.join(" ") }
