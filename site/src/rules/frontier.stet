// The addresses that a crawler knows, the families that they fall into, and the rota among them.
// An address is never forgotten, and its id is its place in the list.
import ./habits { Habits }
import ./redirects { Redirect, is_retired }
import ./rota { Rota, Turn }
import ./web

part proofs/frontier

// A family is judged endless once this many of its addresses have turned out to be duplicates.
pub const duplicates_to_judge = 12

// Even a crawler that judges nothing stops following links into a family of this size, or its
// memory would grow forever.
pub const largest_family = 400

// `has_original` says that one of its addresses is a page's own.
pub data Family { name: Text, members: Int = 0, duplicates: Int = 0, has_original: Bool = false }

pub fn Family.is_endless(self) -> Bool { @duplicates >= duplicates_to_judge and not @has_original }

pub data Known {
  address: Text,
  family: Size?,
  last_visit: Int? = none,
  is_duplicate: Bool = false,
  redirect: Redirect? = none,
}

fn Known.is_pending(self) -> Bool { @redirect is some(:found(_)) | some(:followed) }

pub type Frontier {
  pub readonly known: List<Known>,
  pub readonly families: List<Family>,
  ids: Map<Text, Size>,
  // The few addresses that redirect but aren't retirable yet, so a visit needn't look at the rest.
  pending: List<Size>,
  rota: Rota,
}
  claim @rota.size() == @known.size
  claim every address, id in @ids { id < @known.size and @known[id].address == address }
  claim every id, known in @known { @ids.get(known.address) == id }
  claim every known in @known {
    if known.family is some(family) { family < @families.size }
  }
  claim every id in @pending { id < @known.size }
  claim every id, known in @known { not known.is_pending() or @pending.has(id) }

pub fn Frontier.new() -> Frontier {
  Frontier { known: [], families: [], ids: Map(), pending: [], rota: Rota() }
}

pub fn Frontier.id_of(self, address: Str) -> Size? { @ids.get(address) }

pub fn Frontier.longest_wait(self, id: Int) -> Int { @rota.longest_wait(id) }

pub fn Frontier.since_fair(self) -> Int { @rota.since_fair() }

// Whether the address may be visited by a crawler with these habits.
pub fn Frontier.is_open(self, id: Int, habits: Habits) -> Bool {
  require 0 <= id < @known.size
  claim never panics

  is_open_among(@known[id], @families, habits)
}

// The rota's claims only cover a question that never panics, whatever lists it's asked of. So this
// and `take_turn` use `get`, though in a Frontier it can't miss.
fn is_open_among(known: Known, families: [Family], habits: Habits) -> Bool {
  if is_retired(known.redirect, habits) { return false }
  not (habits.has(:excludes_families)
    and known.family is some(index)
    and families.get(index) is some(family)
    and family.is_endless())
}

// Returns the address's id, whether or not it's new.
pub fn Frontier.add(edit self, address: Str) -> Size {
  claim @builds_on(old self) and @kept_redirects(old self)
  claim @id_of(address) == result

  if @ids.get(address) is some(id) { return id }
  var family: Size? = none
  if web.family_name(address) is some(name) { family = enroll(edit @families, name) }
  id = @known.size
  @known.push(Known { address, family })
  @ids[address] = id
  @rota.join()
  id
}

fn enroll(edit families: List<Family>, name: Str) -> Size {
  if families.find_where(family => family.name == name) is some(index) {
    families[index].members += 1
    return index
  }

  families.push(Family { name, members: 1 })
  families.size - 1
}

pub fn Frontier.add_link(edit self, address: Str) {
  claim @builds_on(old self) and @kept_redirects(old self)

  if web.family_name(address) is some(name)
      and @families.any(family => family.name == name and family.members >= largest_family) {
    return
  }

  _ = @add(address)
}

// Adds an address that the site gave as a page's own, and returns its id. It may have redirected
// before, since a section can move back.
pub fn Frontier.add_home(edit self, address: Str) -> Size {
  claim @builds_on(old self) and @cleared_redirect(old self, address)
  claim @protects(address)

  id = @add(address)
  @known[id].redirect = none
  if @known[id].family is some(family) { @families[family].has_original = true }
  id
}

// Notes that the address showed a page that lives elsewhere. Each address counts once.
pub fn Frontier.mark_duplicate(edit self, id: Int) {
  claim @builds_on(old self) and @kept_redirects(old self)

  if @known[id].is_duplicate { return }
  @known[id].is_duplicate = true
  if @known[id].family is some(family) { @families[family].duplicates += 1 }
}

// Notes a visit to `id`, which was redirected to `target` or wasn't redirected. That also follows
// each redirect that pointed at `id`.
pub fn Frontier.note_visit(edit self, id: Int, target: Size?, is_needed: fn(Str) -> Bool) {
  claim @builds_on(old self) and @known.size == old @known.size
  claim every other, known in @known {
    was = old @known[other].redirect
    latest = if other == id { seen_again(was, target) } else { was }
    known.redirect == moved_on(latest, id, is_needed(known.address))
  }

  if target is not some(lead) {
    @known[id].redirect = none
  } else if @known[id].redirect is none | some(:found(_)) {
    @known[id].redirect = :found(lead)
    if not @pending.has(Size(id)) { @pending.push(Size(id)) }
  }

  spec noted = @known
  for i, other in @pending {
    invariant @known.size == noted.size and every at, was in noted {
      moved = moved_on(was.redirect, id, is_needed(was.address))
      identical(
        @known[at],
        if @pending[..i].has(at) { Known { ..was, redirect: moved } } else { was },
      )
    }

    edit known = @known[other]
    if known.redirect is some(:found(to)) and to == id { known.redirect = :followed }
    if known.redirect == :followed and not is_needed(known.address) { known.redirect = :retirable }
  }

  @pending.retain(other => @known[other].is_pending())
}

// How many addresses are retired whenever the switch is on.
pub fn Frontier.retirable_count(self) -> Int { @known.count(known => known.redirect == :retirable) }

// Whether all of the family's addresses are retired. With the switch off, no family is.
pub fn Frontier.is_family_retired(self, family: Int, habits: Habits) -> Bool {
  habits.has(:retires_addresses)
    and @known.all(known => known.family != family or known.redirect == :retirable)
}

// Whether any of the family's addresses may be visited.
pub fn Frontier.is_family_open(self, family: Int, habits: Habits) -> Bool {
  @known.any(known => known.family == family and is_open_among(known, @families, habits))
}

pub fn Frontier.first_unvisited(self, habits: Habits) -> Size? {
  @known.find_where(known => known.last_visit is none and is_open_among(known, @families, habits))
}

pub fn Frontier.take_turn(
  edit self,
  favorite: Int?,
  habits: Habits,
  now: Int,
  keeps_round: Bool = false,
) -> Turn? {
  claim never panics
  claim @took_turn(old self, result?.id, habits)
  claim @stamped(old self, result?.id, now) and @kept_redirects(old self)
  claim if result is some(turn) { not turn.is_favorite or turn.id == favorite }

  // A favorite that's open gets the first 4 turns in each round of 5. The figures are written out,
  // here and below, so that the round's length doesn't come from the code that keeps to it.
  claim if favorite is some(id) and 0 <= id < @known.size and old @is_open(id, habits) {
    result?.is_favorite == (old @since_fair() < 4)
  }

  claim if keeps_round and result is not none { @since_fair() == (old @since_fair() + 1) % 5 }

  turn = try @rota.take_turn(
    favorite,
    id => @known.get(id) is some(known) and is_open_among(known, @families, habits),
    keeps_round: keeps_round,
  )
  @known[turn.id].last_visit = now
  turn
}
