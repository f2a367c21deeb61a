fn rota_of(size: Int) -> Rota {
  var rota = Rota()
  for _ in 0..size { rota.join() }
  rota
}

fn turns(edit rota: Rota, count: Int, favorite: Int?, closed: [Int] = []) -> List<Int> {
  List.filled_by(count, _ => rota.take_turn(favorite, id => not closed.has(id))?.id else -1)
}

test "with no favorite, everyone goes in order" {
  var rota = rota_of(3)
  expect turns(edit rota, 7, none) == [0, 1, 2, 0, 1, 2, 0]
}

test "a favorite gets four turns in five" {
  var rota = rota_of(4)
  expect turns(edit rota, 11, 1) == [0, 1, 1, 1, 1, 2, 1, 1, 1, 1, 3]
}

test "a closed id gets no turn, even as the favorite, and is first when it opens" {
  var rota = rota_of(3)
  expect turns(edit rota, 4, 0, closed: [0]) == [1, 2, 1, 2]
  expect turns(edit rota, 1, none) == [0]
}

test "there's no turn when nothing is open" {
  var empty = rota_of(0), closed = rota_of(1)
  expect turns(edit empty, 1, 0) == [-1]
  expect turns(edit closed, 1, 0, closed: [0]) == [-1]
}

test "a flood of new favorites doesn't make anyone wait longer than was promised" {
  var rota = rota_of(6)
  promised = rota.longest_wait(5)
  var waited = 0
  loop {
    rota.join()
    if turns(edit rota, 1, rota.size() - 1) == [5] { break }
    waited += 1
  }

  expect (waited, promised) == (25, 25)
}

type Id = Int where 0 <= it < 6
type Call = join | turn(favorite: Id?, closed: Id)

test "of any five turns in a row, one goes to the open id that has waited longest" (
  calls: List<Call>,
) {
  // When each id joined, or last had a turn.
  var rota = rota_of(3), waiting_since: List<Int> = [-3, -2, -1], others_in_a_row = 0
  for time, call in calls + calls + calls {
    :turn(favorite, closed) = call else {
      rota.join()
      waiting_since.push(time)
      continue
    }

    open = List.filled_by(waiting_since.size, id => Int(id)).filter(id => id != closed)
    turn = rota.take_turn(favorite, id => id != closed) else panic("two ids are open")
    is_longest = turn.id == open.min_by(id => waiting_since[id])
    expect open.has(turn.id) and (is_longest or turn.id == favorite)
    others_in_a_row = if is_longest { 0 } else { others_in_a_row + 1 }
    expect others_in_a_row < 5
    waiting_since[turn.id] = time
  }
}
