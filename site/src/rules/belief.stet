// What a crawler believes about how often one page changes. A visit only tells it whether the page
// has changed, and not how many times, so counting changes would underrate a busy page. It weighs
// each candidate rate by how well that explains the visits, which is Bayes' rule.

pub const candidates = 12

// In changes a day, each twice the last: from one in 256 days to eight a day.
pub const rates: List<F64> = List.filled_by(candidates, i => F64(i - 8).exp2())

// Where a rate lies among those, from 0 at the slowest to 1 at the fastest.
pub fn position_of(rate: F64) -> F64 { (rate / rates[0]).log2() / F64(candidates - 1) }

// Before any visit, about once in 16 days is likeliest.
const prior: List<F64> = rates.map(rate => -(rate.log2() + 4.0).powi(2) / 12.0)

pub const usual_rate: F64 = typical_rate(chances_from(prior))

// `scores` has the logarithm of each rate's weight. Every visit adds to them, so an old visit
// counts as much as a new one, and no weight gets too small to hold. `rate` is the best single
// guess.
pub type Belief { scores: List<F64>, pub readonly rate: F64 }

pub fn Belief.new() -> Belief { Belief { scores: prior, rate: usual_rate } }

// How likely each of the rates is.
pub fn Belief.chances(self) -> List<F64> { chances_from(@scores) }

// The chance that a page that changes `rate` times a day has changed within `days`.
pub fn chance_of_change(rate: F64, days: F64) -> F64 { -(-rate * days).expm1() }

// Takes in a visit that came `days` after the one before.
pub fn Belief.observe(edit self, days: F64, has_changed: Bool) {
  // No rate explains a change in no time, so such a visit can't tell them apart.
  if days == 0.0 { return }
  for i, rate in rates {
    @scores[i] += if has_changed { chance_of_change(rate, days).ln() } else { -rate * days }
  }

  @rate = typical_rate(@chances())
}

fn chances_from(scores: [F64]) -> List<F64> {
  best = scores.max() else panic("each rate has a score")
  weights = scores.map(score => (score - best).exp())
  total = weights.sum()
  weights.map(weight => weight / total)
}

// The geometric mean, which a small chance of a huge rate doesn't swamp.
fn typical_rate(chances: [F64]) -> F64 {
  var mean = 0.0
  for i, chance in chances { mean += chance * rates[i].log2() }
  mean.exp2()
}

// How many outdated answers a visit now would save, for a page last fetched `days` ago. It grows
// with the readers and the wait, but never passes searches / rate, since a page that changes by the
// hour is outdated again before many have read it. Visiting whichever page has the most keeps the
// most searches fresh (Azar and others, "Tractable near-optimal policies for crawling", 2018).
pub fn worth_of_visit(searches: F64, rate: F64, days: F64) -> F64 {
  changes = rate * days
  searches / rate * (1.0 - (1.0 + changes) * (-changes).exp())
}
