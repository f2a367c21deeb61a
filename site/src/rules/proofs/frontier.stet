// The proofs about the frontier, under the rules that they serve. The page runs none of this.
part of frontier

// Turns: every known page outside an excluded family eventually gets another turn.

// The address is known, and no number of duplicates can get it excluded.
pub spec fn Frontier.protects(self, address: Str) -> Bool {
  @ids.get(address) is some(id)
    and if @known[id].family is some(family) { @families[family].has_original }
}

pub proof fn protected_is_open(frontier: Frontier, address: Str, habits: Habits) {
  require frontier.protects(address)
  claim frontier.id_of(address) is some(id)
    and frontier.known[id].address == address
    and (frontier.is_open(id, habits)
      or habits.has(:retires_addresses) and frontier.known[id].redirect == :retirable)
}

// An address is only ever closed because it's retired, or its family has been judged endless. The
// 12 is written out, so that the rule doesn't come from the code that keeps to it.
pub proof fn closed_for_a_reason(frontier: Frontier, id: Size, habits: Habits) {
  require id < frontier.known.size and not frontier.is_open(id, habits)
  claim habits.has(:retires_addresses) and frontier.known[id].redirect == :retirable
    or habits.has(:excludes_families)
      and frontier.known[id].family is some(family)
      and frontier.families[family].duplicates >= 12
}

// Every address that was known still is, and has kept its protection.
pub spec fn Frontier.remembers(self, before: Frontier) -> Bool {
  @known.size >= before.known.size
    and (every id in 0..before.known.size { @known[id].address == before.known[id].address })
    and every address: Text {
      if before.protects(address) { @protects(address) }
    }
}

// The record of visits is as it was, except that `chosen` was visited at `now`.
pub spec fn Frontier.stamped(self, before: Frontier, chosen: Int?, now: Int) -> Bool {
  every id, known in @known {
    known.last_visit == if chosen == id { some(now) } else { before.known.get(id)?.last_visit }
  }
}

// The frontier has only learned things, and nobody's turn has been put off.
pub spec fn Frontier.builds_on(self, before: Frontier) -> Bool {
  @remembers(before)
    and @since_fair() == before.since_fair()
    and (every id in 0..before.known.size { @longest_wait(id) == before.longest_wait(id) })
    and every id, known in @known { known.last_visit == before.known.get(id)?.last_visit }
}

// The turn went to `chosen`, which was open, and each other open address came closer to its own.
pub spec fn Frontier.took_turn(self, before: Frontier, chosen: Int?, habits: Habits) -> Bool {
  @remembers(before)
    and (if chosen is some(id) { 0 <= id < before.known.size and before.is_open(id, habits) })
    and every id in 0..before.known.size {
      if before.is_open(id, habits) {
        chosen is some(other) and (other == id or @longest_wait(id) < before.longest_wait(id))
      }
    }
}

// Retiring: no visit goes to an address while it's retired, and the right ones are.

pub spec fn Frontier.redirect_of(self, id: Int) -> Redirect? { @known.get(id)?.redirect }

pub spec fn Frontier.is_retirable(self, address: Str) -> Bool {
  @ids.get(address) is some(id) and @known[id].redirect == :retirable
}

pub spec fn Frontier.kept_redirects(self, before: Frontier) -> Bool {
  every id, known in @known { known.redirect == before.redirect_of(id) }
}

// What's known of each address's redirect is as it was, except that `home` has none.
pub spec fn Frontier.cleared_redirect(self, before: Frontier, home: Str) -> Bool {
  every id, known in @known {
    known.redirect == if home == known.address { none } else { before.redirect_of(id) }
  }
}

spec fn seen_again(was: Redirect?, target: Size?) -> Redirect? {
  lead = try target
  if was == :followed or was == :retirable { was } else { :found(lead) }
}

spec fn moved_on(was: Redirect?, visited: Int, is_needed: Bool) -> Redirect? {
  is_followed = was == :followed or was is some(:found(target)) and target == visited
  if not is_followed { was } else if is_needed { :followed } else { :retirable }
}
