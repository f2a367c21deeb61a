// How figures are put into words.

pub fn percent(share: F64) -> Text { "{(share * 100.0).to_fixed(1)}%" }

pub fn pages(count: Int) -> Text {
  if count == 1 { "1 page" } else { "{count.with_commas()} pages" }
}

// A rate of change, which is given in changes a day.
pub fn pace(rate: F64) -> Text {
  hours = 24.0 / rate
  if hours < 47.5 {
    "every {hours.to_fixed(0)} hours"
  } else {
    "every {(hours / 24.0).to_fixed(0)} days"
  }
}

expect [8.0, 1.0, 0.5, 1.0 / 256.0].map(pace)
  == ["every 3 hours", "every 24 hours", "every 2 days", "every 256 days"]

expect [0.0, 0.1234, 1.0].map(percent) == ["0.0%", "12.3%", "100.0%"]
expect [0, 1, 2408].map(pages) == ["0 pages", "1 page", "2,408 pages"]
