// Decides whose turn it is. A crawler may name any favorite, but every fifth turn goes to whoever
// has waited longest, so no cleverness of its can starve an address.

pub const fair_every = 5

// While any page is waiting on a request, this many turns after each fair one are kept for those.
// They come together, so that a redirect can often be followed at once.
pub const request_turns = 2

pub data Turn { id: Int, is_favorite: Bool }

// `line` has the ids from 0 up, with the one that has waited longest first.
pub type Rota { line: List<Int> = [], favorites_left: Int = 0 }
  claim 0 <= @favorites_left < fair_every
  claim every id in @line { 0 <= id < @line.size }
  claim every id in 0..@line.size { @line.has(id) }

pub fn Rota.new() -> Rota {
  claim result.size() == 0

  Rota {}
}

pub fn Rota.size(self) -> Size { @line.size }

// No more turns than this can go to others before `id` has its own, as long as it's open.
pub fn Rota.longest_wait(self, id: Int) -> Int {
  claim result >= 0

  @place_of(id) * fair_every + @favorites_left
}

fn Rota.place_of(self, id: Int) -> Size { @line.find(id) else 0 }

// How far the round of five has got. The turns at which it's under `request_turns` are for
// requests.
pub fn Rota.since_fair(self) -> Int {
  claim 0 <= result < fair_every

  fair_every - 1 - @favorites_left
}

// Adds the next id at the back, where it delays nobody.
pub fn Rota.join(edit self) {
  claim @size() == old @size() + 1 and @since_fair() == old @since_fair()
  claim every id in 0..old @size() { @longest_wait(id) == old @longest_wait(id) }

  @line.push(@line.size)
}

// Gives a turn to an id that's open, and sends that to the back of the line. A fair turn that
// comes early, for want of a favorite, begins a new round of five unless it `keeps_round`.
pub fn Rota.take_turn(
  edit self,
  favorite: Int?,
  is_open: fn(Int) -> Bool,
  keeps_round: Bool = false,
) -> Turn? {
  claim @size() == old @size()
  claim if result is some(turn) { 0 <= turn.id < @size() and is_open(turn.id) }
  claim if result is some(turn) { not turn.is_favorite or turn.id == favorite }

  // A favorite that's open gets the first 4 turns in each round of 5. The figures are written out,
  // here and below, so that the round's length doesn't come from the code that keeps to it.
  claim if favorite is some(id) and 0 <= id < @size() and is_open(id) {
    result?.is_favorite == (old @since_fair() < 4)
  }

  claim if keeps_round and result is not none { @since_fair() == (old @since_fair() + 1) % 5 }

  // Each open id either gets this turn or comes closer to its own.
  claim every id in 0..@size() {
    if is_open(id) {
      result is some(turn) and (turn.id == id or @longest_wait(id) < old @longest_wait(id))
    }
  }

  if @favorites_left > 0
      and favorite is some(id)
      and @line.find(id) is some(place)
      and is_open(id) {
    @favorites_left -= 1
    @send_back(place)
    return Turn { id, is_favorite: true }
  }

  place = try @line.find_where(is_open)
  turn = Turn { id: @line[place], is_favorite: false }
  @favorites_left =
    (if keeps_round and @favorites_left > 0 { @favorites_left } else { fair_every }) - 1
  @send_back(place)
  turn
}

fn Rota.send_back(edit self, place: Size) {
  require place < @line.size
  claim @size() == old @size() and @favorites_left == old @favorites_left
  claim every id in 0..@size() {
    if id != old @line[place] {
      @place_of(id) == old @place_of(id) - (if old @place_of(id) > place { 1 } else { 0 })
    }
  }

  id = @line.remove(place)
  @line.push(id)
}
