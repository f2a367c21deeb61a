test "samples and events are dropped after two weeks" {
  var history = History()
  history.add_event(0, :takeover)
  for days in 0..=14 {
    history.add_sample(Sample { at: days * day, ours: 0.1, rival: 0.2 })
  }

  expect (history.samples.size, history.events.size) == (15, 1)
  history.add_sample(Sample { at: 14 * day + hour, ours: 0.1, rival: 0.2 })
  expect (history.samples[0].at, history.events.size) == (day, 0)
}

test "a drag of the budget is one event, but two releases are two" {
  var history = History()
  for budget in 30..=50 {
    history.add_budget(budget, budget, continues_drag: budget > 30)
  }

  history.add_budget(day, 10, continues_drag: false)
  history.add_event(day, :release("4.1.0"))
  history.add_event(day, :release("4.2.0"))
  expect history.events.map(event => event.deed)
    == [:budget(50), :budget(10), :release("4.1.0"), :release("4.2.0")]
}

test "a drag's flag passes what's done during it, and leaves the budget before it alone" {
  var history = History()
  history.add_budget(0, 120, continues_drag: false)
  history.add_budget(10, 60, continues_drag: false)
  history.add_event(hour, :release("4.1.0"))
  history.add_budget(day, 90, continues_drag: true)
  expect history.events.map(event => (event.at, event.deed))
    == [(0, :budget(120)), (hour, :release("4.1.0")), (day, :budget(90))]
}

test "the nearest sample is the later of two that are as near" {
  var history = History()
  expect nearest(history.samples, 0) is none
  for (at, ours) in [(0, 0.1), (hour, 0.2), (hour, 0.6)] {
    history.add_sample(Sample { at, ours, rival: 0.0 })
  }

  expect nearest(history.samples, 1000)?.ours == 0.1 and nearest(history.samples, 3000)?.ours == 0.6
}
