// The search index, and what the crawler has learned about each page in it.
import ./belief { Belief }
import ./clock
import ./web { Fetched, Reply, Revision }

part proofs/index

pub data Entry {
  address: Text,
  revision: Revision,
  fetched_at: Int,
  belief: Belief = Belief(),
  revisits: Int = 0,
  changes_seen: Int = 0,
}

// What a visit found. The first four say what a fetched page meant for its entry.
pub table Finding | label: Str {
  changed         | "Changed"
  relocated       | "New address"
  added           | "New page"
  unchanged       | "No change"
  redirect        | "Redirect"
  duplicate       | "Duplicate"
  missing         | "Missing"
}

// Entries are kept by the page's id, so a page has one however many addresses lead to it.
pub type Index { pub readonly entries: Map<Size, Entry> }

pub fn Index.new() -> Index { Index { entries: Map() } }

// Whether the page has new text or a new address, compared with its entry.
pub fn Index.differs_from(self, fetched: Fetched) -> Bool {
  @entries.get(fetched.page) is some(entry) and entry.compare(fetched) != :unchanged
}

// A page that has both new text and a new address counts as changed.
fn Entry.compare(self, fetched: Fetched) -> Finding {
  if fetched.revision != @revision { return :changed }
  if fetched.home != @address { :relocated } else { :unchanged }
}

pub fn Index.store(edit self, fetched: Fetched, now: Int) -> Finding {
  claim @stored(old self, fetched, now)

  if edit @entries.get(fetched.page) is some(entry) { return entry.refresh(fetched, now) }
  @entries[fetched.page] = Entry {
    address: fetched.home,
    revision: fetched.revision,
    fetched_at: now,
  }

  :added
}

fn Entry.refresh(edit self, fetched: Fetched, now: Int) -> Finding {
  finding = @compare(fetched)
  has_changed = finding == :changed
  @belief.observe(clock.in_days(now - @fetched_at), has_changed)
  @revisits += 1
  if has_changed { @changes_seen += 1 }
  (@address, @revision, @fetched_at) = (fetched.home, fetched.revision, now)
  finding
}

// The crawler's own guess at the chance that the page has changed since it was fetched.
pub fn Entry.suspicion(self, now: Int) -> F64 {
  belief.chance_of_change(@belief.rate, clock.in_days(now - @fetched_at))
}
