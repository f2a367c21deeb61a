// How figures are put into words.

pub fn percent(share: F64) -> Text { "{(share * 100.0).to_fixed(1)}%" }

pub fn pages(count: Int) -> Text {
  if count == 1 { "1 page" } else { "{count.with_commas()} pages" }
}

expect [0.0, 0.1234, 1.0].map(percent) == ["0.0%", "12.3%", "100.0%"]
expect [0, 1, 2408].map(pages) == ["0 pages", "1 page", "2,408 pages"]
