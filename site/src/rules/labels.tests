// It has room for 100 letters.
const strip = Strip { left: 0, right: 100, letter: 1 }

fn texts(events: [Event]) -> List<Text> { arrange(events, strip).map(label => label.text(events)) }

fn at_once(deeds: [Deed]) -> List<Text> { texts(deeds.map(deed => Event { at: 50, deed })) }

test "a shared label names the latest release, or else the latest move, or else the latest flag" {
  expect at_once([:release("v5.0.0"), :release("v5.1.0"), :move(:api), :budget(60)])
    == ["v5.1.0 +3"]
  expect at_once([:budget(60), :move(:api), :habit(:learns_rates, false)]) == ["Move +2"]
  expect at_once([:takeover, :budget(60)]) == ["Budget 60 +1"]
  expect at_once([:move(:api), :recrawl(:api)]) == ["Move +1"]
  expect at_once([:budget(60), :recrawl(none)]) == ["Recrawl +1"]
  expect at_once([:recrawl(none), :budget(60)]) == ["Budget 60 +1"]
  expect at_once([:takeover]) == ["Takeover"]
  expect at_once([]).is_empty()
}

fn takeovers(times: [Int]) -> List<Event> { times.map(at => Event { at, deed: :takeover }) }

test "flags share a label only if the first one's would run into the second" {
  expect texts(takeovers([0, 9, 18])) == ["Takeover", "Takeover", "Takeover"]
  expect texts(takeovers([0, 8, 20])) == ["Takeover +1", "Takeover"]
  expect texts(takeovers([0, 8, 11, 12])) == ["Takeover +2", "Takeover"]
}

fn places(events: [Event]) -> List<(Int, Int)> {
  arrange(events, strip).map(label => (label.left, label.right))
}

test "a label is pushed in from either edge, and takes in those that it then meets" {
  expect places(takeovers([-1, 50, 95])) == [(0, 9), (50, 59), (91, 100)]
  expect places(takeovers([80, 90])) == [(80, 89), (90, 99)]
  expect places(takeovers([80, 90, 95])) == [(80, 95)]
  expect texts(takeovers([80, 90, 95])) == ["Takeover +2"]
}
