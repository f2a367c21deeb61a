// The addresses that a crawler knows, the families that they fall into, and the rota among them.
// An address is never forgotten, and its id is its place in the list.
import ./rota { Rota, Turn }
import ./web

// A family is judged endless once this many of its addresses have turned out to be duplicates.
pub const duplicates_to_judge = 12

// Even a crawler that judges nothing stops following links into a family of this size, or its
// memory would grow forever.
pub const largest_family = 400

// `has_original` says that one of its addresses is a page's own.
pub data Family { name: Text, members: Int = 0, duplicates: Int = 0, has_original: Bool = false }

pub fn Family.is_endless(self) -> Bool { @duplicates >= duplicates_to_judge and not @has_original }

pub data Known { address: Text, family: Size?, last_visit: Int? = none, is_duplicate: Bool = false }

pub type Frontier {
  pub readonly known: List<Known>,
  pub readonly families: List<Family>,
  ids: Map<Text, Size>,
  rota: Rota,
}
  claim @rota.size() == @known.size
  claim every address, id in @ids { id < @known.size and @known[id].address == address }
  claim every known in @known {
    if known.family is some(family) { family < @families.size }
  }

pub fn Frontier.new() -> Frontier {
  Frontier { known: [], families: [], ids: Map(), rota: Rota() }
}

pub fn Frontier.id_of(self, address: Str) -> Size? { @ids.get(address) }

pub fn Frontier.longest_wait(self, id: Int) -> Int { @rota.longest_wait(id) }

// Whether the address may be visited, by a crawler that does or doesn't exclude endless families.
pub fn Frontier.is_open(self, id: Int, excludes: Bool) -> Bool {
  is_open_among(@known[id], @families, excludes)
}

fn is_open_among(known: Known, families: [Family], excludes: Bool) -> Bool {
  not (excludes and known.family is some(family) and families[family].is_endless())
}

// No number of duplicates can get this address excluded.
pub spec fn Frontier.is_safe(self, id: Int) -> Bool {
  if @known[id].family is some(family) { @families[family].has_original }
}

// Nothing that was known before has been lost, put back in the rota, or made less safe.
pub spec fn Frontier.builds_on(self, before: Frontier) -> Bool {
  @known.size >= before.known.size and every id in 0..before.known.size {
    @known[id].address == before.known[id].address
      and @known[id].last_visit == before.known[id].last_visit
      and @longest_wait(id) == before.longest_wait(id)
      and (@is_safe(id) or not before.is_safe(id))
  }
}

// Returns the address's id, whether or not it's new.
pub fn Frontier.add(edit self, address: Str) -> Size {
  claim @builds_on(old self)
  claim result < @known.size and @known[result].address == address

  if @ids.get(address) is some(id) { return id }
  var family: Size? = none
  if web.family_name(address) is some(name) { family = enroll(edit @families, name) }
  id = @known.size
  @known.push(Known { address, family })
  @ids[address] = id
  @rota.join()
  id
}

fn enroll(edit families: List<Family>, name: Str) -> Size {
  if families.find_where(family => family.name == name) is some(index) {
    families[index].members += 1
    return index
  }

  families.push(Family { name, members: 1 })
  families.size - 1
}

pub fn Frontier.add_link(edit self, address: Str) {
  claim @builds_on(old self)

  if web.family_name(address) is some(name)
      and @families.any(family => family.name == name and family.members >= largest_family) {
    return
  }

  _ = @add(address)
}

// Adds the address that a page gave as its own.
pub fn Frontier.add_home(edit self, address: Str) {
  claim @builds_on(old self)
  claim any id in 0..@known.size { @known[id].address == address and @is_safe(id) }

  id = @add(address)
  if @known[id].family is some(family) { @families[family].has_original = true }
}

// Notes that the address showed a page that lives elsewhere. Each address counts once.
pub fn Frontier.mark_duplicate(edit self, id: Int) {
  claim @builds_on(old self)

  if @known[id].is_duplicate { return }
  @known[id].is_duplicate = true
  if @known[id].family is some(family) { @families[family].duplicates += 1 }
}

pub fn Frontier.first_unvisited(self, excludes: Bool) -> Size? {
  @known.find_where(known => known.last_visit is none and is_open_among(known, @families, excludes))
}

pub fn Frontier.take_turn(edit self, favorite: Int?, excludes: Bool, now: Int) -> Turn? {
  claim @known.size == old @known.size and @families == old @families
  claim if result is some(turn) {
    0 <= turn.id < @known.size and @is_open(turn.id, excludes) and @known[turn.id].last_visit == now
  }

  claim every id in 0..@known.size {
    @known[id].address == old @known[id].address and @known[id].family == old @known[id].family
  }

  claim every id in 0..@known.size {
    if old @is_open(id, excludes) {
      result is some(turn) and (turn.id == id or @longest_wait(id) < old @longest_wait(id))
    }
  }

  turn = try @rota.take_turn(favorite, id => is_open_among(@known[id], @families, excludes))
  @known[turn.id].last_visit = now
  turn
}
