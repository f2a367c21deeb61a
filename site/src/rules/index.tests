import ./clock { day }

test "a page keeps one entry, and its history, through a change and a move" {
  var index = Index()
  expect index.store(Fetched { page: 7, home: "/a/x", revision: Revision(0) }, 0) == :added
  expect index.store(Fetched { page: 7, home: "/a/x", revision: Revision(0) }, day) == :unchanged
  expect index.store(Fetched { page: 7, home: "/a/x", revision: Revision(4) }, 2 * day) == :changed
  expect index.store(Fetched { page: 7, home: "/b/x", revision: Revision(4) }, 3 * day)
    == :relocated
  expect index.entries.values() is [entry]
    and (entry.address, entry.revision, entry.revisits, entry.changes_seen)
      == ("/b/x", Revision(4), 3, 1)
}

test "it learns only whether a page changed, and not how many times" {
  var once = Index(), often = Index()
  _ = once.store(Fetched { page: 0, home: "/x", revision: Revision(0) }, 0)
  _ = once.store(Fetched { page: 0, home: "/x", revision: Revision(1) }, day)
  _ = often.store(Fetched { page: 0, home: "/x", revision: Revision(0) }, 0)
  _ = often.store(Fetched { page: 0, home: "/x", revision: Revision(50) }, day)
  expect once.entries[0].belief == often.entries[0].belief
}

test "suspicion starts at nothing, and grows with the time since the fetch" {
  entry = Entry { address: "/x", revision: Revision(0), fetched_at: day }
  expect entry.suspicion(day) == 0.0
  expect entry.suspicion(11 * day).is_near(1.0 - (-10.0 * belief.usual_rate).exp(), 1e-9)
}
