import ./clock { day, minute }

test "a page keeps one entry, and its history, through a change and a move" {
  var index = Index()
  expect index.store(Fetched { page: 7, home: "/a/x", revision: Revision(0) }, 0) == :added
  expect index.store(Fetched { page: 7, home: "/a/x", revision: Revision(0) }, day) == :unchanged
  expect index.store(Fetched { page: 7, home: "/a/x", revision: Revision(4) }, 2 * day) == :changed
  expect index.store(Fetched { page: 7, home: "/b/x", revision: Revision(4) }, 3 * day)
    == :relocated
  expect index.entries.values() is [entry]
    and (entry.address, entry.revision, entry.revisits, entry.changes_seen)
      == ("/b/x", Revision(4), 3, 1)
}

test "it learns only whether a page changed, and not how many times" {
  var once = Index(), often = Index()
  _ = once.store(Fetched { page: 0, home: "/x", revision: Revision(0) }, 0)
  _ = once.store(Fetched { page: 0, home: "/x", revision: Revision(1) }, day)
  _ = often.store(Fetched { page: 0, home: "/x", revision: Revision(0) }, 0)
  _ = often.store(Fetched { page: 0, home: "/x", revision: Revision(50) }, day)
  expect once.entries[0].belief == often.entries[0].belief
}

test "suspicion starts at nothing, and grows with the time since the fetch" {
  entry = Entry { address: "/x", revision: Revision(0), fetched_at: day }
  expect entry.suspicion(day) == 0.0
  expect entry.suspicion(11 * day).is_near(1.0 - (-10.0 * belief.usual_rate).exp(), 1e-9)
}

// A run of evenly spaced revisits that all find a change, or all find none.
data Spell { revisits: Revisits, minutes_apart: Gap, has_changed: Bool, has_moved: Bool }
type Revisits = Int where 1 <= it <= 300
type Gap = Int where 1 <= it <= 20000

fn entry_after(spells: [Spell]) -> Entry {
  var index = Index(), now = 0, edits = 0, moves = 0
  _ = index.store(Fetched { page: 0, home: "/0/x", revision: Revision(0) }, now)
  for spell in spells {
    if spell.has_moved { moves += 1 }
    for _ in 0..spell.revisits {
      now += spell.minutes_apart * minute
      if spell.has_changed { edits += 1 }
      _ = index.store(Fetched { page: 0, home: "/{moves}/x", revision: Revision(edits) }, now)
    }
  }

  index.entries[0]
}

test "old revisits count as much as new ones, so their order makes no difference to the guess" (
  spells: List<Spell>,
) {
  guess = entry_after(spells).belief.rate
  for reordered in [spells.reversed(), spells.sorted_by(spell => not spell.has_changed)] {
    expect (entry_after(reordered).belief.rate / guess).is_near(1.0, 1e-6)
  }
}

test "whatever quiet spells follow ten finds, the guess is at least half as fast as the finds" (
  minutes_apart: Gap,
  later: List<Spell>,
) {
  entry = entry_after(
    [Spell { revisits: 10, minutes_apart, has_changed: true, has_moved: false }] + later
  )
  finds_a_day = F64(entry.changes_seen) / clock.in_days(entry.fetched_at)

  // No page of the site changes more than eight times a day, and no guess is faster.
  expect entry.belief.rate >= min(finds_a_day, 8.0) / 2.0
}
