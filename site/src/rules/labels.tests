import ./clock { day }

fn texts(events: [Event]) -> List<Text> {
  arrange(events, 2 * day).map(label => label.text(events))
}

fn at_once(deeds: [Deed]) -> List<Text> { texts(deeds.map(deed => Event { at: day, deed })) }

test "a shared label names the latest release, or else the latest move, or else the latest flag" {
  expect at_once([:release("v5.0.0"), :release("v5.1.0"), :move(:api), :budget(60)])
    == ["v5.1.0 +3"]
  expect at_once([:budget(60), :move(:api), :habit(:learns_rates, false)]) == ["Move +2"]
  expect at_once([:takeover, :budget(60)]) == ["Budget 60 +1"]
  expect at_once([:takeover]) == ["Takeover"]
  expect at_once([]).is_empty()
}

test "only flags that are close share a label" {
  expect texts([0, 3 * day, 4 * day].map(at => Event { at, deed: :takeover }))
    == ["Takeover", "Takeover +1"]
}
