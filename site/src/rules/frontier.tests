import ./habits { first_habits }

fn with_duplicates(count: Int) -> Frontier {
  var frontier = Frontier()
  _ = frontier.add("/news")
  for month in 0..count { frontier.mark_duplicate(frontier.add("/news?month={month}")) }
  frontier
}

test "an address is known once" {
  var frontier = Frontier()
  expect ["/a", "/b?x=1", "/a", "/b?x=1"].map(address => frontier.add(address)) == [0, 1, 0, 1]
  expect frontier.families == [Family { name: "/b?x=*", members: 1 }]
}

test "the twelfth duplicate closes a family, but not the page that it copies" {
  expect with_duplicates(11).is_open(1, first_habits)
  frontier = with_duplicates(12)
  expect not frontier.is_open(1, first_habits) and frontier.is_open(0, first_habits)
  expect frontier.is_open(1, first_habits.switched(:excludes_families, false))
}

test "one address that's fetched again and again is one duplicate" {
  var frontier = with_duplicates(1)
  for _ in 0..20 { frontier.mark_duplicate(1) }
  expect frontier.families[0].duplicates == 1
}

test "a family opens again if a page turns out to live in it" {
  var frontier = with_duplicates(30)
  _ = frontier.add_home("/news?month=99")
  expect frontier.is_open(1, first_habits)
}

test "an excluded address gets no turn, and isn't offered as unvisited" {
  var frontier = with_duplicates(12)
  expect frontier.take_turn(none, first_habits, 0)?.id == 0
  expect frontier.take_turn(3, first_habits, 30)?.id == 0
  expect frontier.first_unvisited(first_habits) is none
    and frontier.first_unvisited(first_habits.switched(:excludes_families, false)) == 1
}

test "links stop being followed into a full family, but a page's own address is always taken" {
  var frontier = Frontier()
  for month in 0..500 { frontier.add_link("/news?month={month}") }
  expect frontier.known.size == 400
  _ = frontier.add_home("/news?month=777")
  expect frontier.id_of("/news?month=777") == 400
}
