const samples = [
  Sample { at: 2 * day, ours: 0.1, rival: 0.3 },
  Sample { at: 6 * day, ours: 0.0, rival: 0.2 },
]

test "the scale fits both lines, and at least eight days" {
  plot = Plot.fitting(samples)
  expect plot == Plot { start: 2 * day, span: 8 * day, top: 40 }
  expect plot.line(samples, sample => sample.ours) == "0,75 50,100"
  expect plot.line(samples, sample => sample.rival) == "0,25 50,50"
  expect plot.time_at(0.5) == 6 * day
  expect plot.day_marks().map(clock.day_number) == [4, 7, 10]
}

test "a full history leaves an eighth of the chart free" {
  plot = Plot.fitting(samples + [Sample { at: 16 * day, ours: 0.0, rival: 0.0 }])
  expect plot.x(16 * day) == 87.5
  expect plot.day_marks().map(clock.day_number) == [4, 7, 10, 13, 16]
}

test "the scale is never empty, and never passes 100%" {
  expect Plot.fitting([]).top == 20
  expect Plot.fitting([Sample { at: 0, ours: 1.0, rival: 0.0 }]).top == 100
}
