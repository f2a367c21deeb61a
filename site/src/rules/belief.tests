import random

// The belief after 300 visits, at uneven gaps, to a page that really changes at `rate`.
fn learned(rate: F64, mean_gap: F64) -> Belief {
  var rng = random.new(3), belief = Belief()
  for _ in 0..300 {
    days = mean_gap * (0.2 + 1.6 * rng.float())
    belief.observe(days, rng.chance(1.0 - (-rate * days).exp()))
  }

  belief
}

test "it finds a page's rate to within a factor of 1.5" {
  rate = each(0.02, 0.1, 0.7, 3.0)
  expect 1.0 / 1.5 < learned(rate, 0.5 / rate).rate / rate < 1.5
}

test "it finds a rate that's faster than its own visits" {
  expect 1.4 < learned(2.0, 1.0).rate < 2.8
}

test "a change raises the guess, and a quiet spell lowers it" {
  var busy = Belief(), quiet = Belief()
  busy.observe(2.0, true)
  quiet.observe(2.0, false)
  expect quiet.rate < usual_rate < busy.rate
}

test "the chances add up to one after any visits" (visits: List<(u32, Bool)>) {
  var belief = Belief()
  for (minutes, has_changed) in visits { belief.observe(F64(minutes) / 1440.0, has_changed) }
  expect belief.chances().sum().is_near(1.0, 1e-9)
  expect 0.0039 < belief.rate < 8.001
}

test "a visit is worth more with more readers or a longer wait" {
  expect worth_of_visit(100.0, 0.5, 0.0) == 0.0
  expect worth_of_visit(100.0, 0.5, 2.0).is_near(52.848, 0.001)
  expect worth_of_visit(200.0, 0.5, 2.0).is_near(105.696, 0.001)
  expect worth_of_visit(100.0, 0.5, 4.0).is_near(118.799, 0.001)
}

test "a page that hardly changes and one that never rests are both worth less than one between" {
  between = worth_of_visit(100.0, 0.5, 2.0)
  expect worth_of_visit(100.0, 0.01, 2.0) < between and worth_of_visit(100.0, 8.0, 2.0) < between
}

expect [1.0 / 256.0, 1.0, 8.0].map(position_of) == [0.0, 8.0 / 11.0, 1.0]
