// The proofs about the index, under the rules that they serve. The page runs none of this.
part of index

// Knowledge: the crawler knows about a change only after fetching it.

// The fetched page's entry is now what was fetched, and every other page's is as it was.
pub spec fn Index.stored(self, before: Index, fetched: Fetched, now: Int) -> Bool {
  @entries.get(fetched.page) is some(entry)
    and (entry.address, entry.revision, entry.fetched_at) == (fetched.home, fetched.revision, now)
    and every page: Size {
      page == fetched.page or identical(@entries.get(page), before.entries.get(page))
    }
}

pub spec fn Index.took_in(self, before: Index, reply: Reply, now: Int) -> Bool {
  if reply is :found(fetched) { @stored(before, fetched, now) } else { identical(self, before) }
}

// A visit teaches only whether a page has changed, and not how many times.
pub fn learns_only_whether(
  index: Index,
  fetched: Fetched,
  revision: Revision,
  now: Int,
) -> ProofOnly<Bool> {
  claim result

  listed = index.entries.get(fetched.page)?.revision
  if listed == fetched.revision or listed == revision { return proof_only(true) }
  var one = copy index, other = copy index
  is_same_finding = one.store(fetched, now) == other.store(Fetched { ..fetched, revision }, now)
  proof_only(
    is_same_finding
      and identical(Entry { ..one.entries[fetched.page], revision }, other.entries[fetched.page])
  )
}

// Requests: a request finishes exactly when each of its pages has been fetched since it was made.

// No entry has changed but that of `fetched`, which was fetched at `now`.
pub spec fn Index.refreshed(self, before: Index, fetched: Size?, now: Int) -> Bool {
  every page: Size {
    entry = @entries.get(page)
    if fetched == page {
      entry?.fetched_at == now
    } else {
      identical(entry, before.entries.get(page))
    }
  }
}

pub spec fn Index.is_as_new_as(self, before: Index) -> Bool {
  every page, was in before.entries {
    @entries.get(page) is some(entry) and entry.fetched_at >= was.fetched_at
  }
}
