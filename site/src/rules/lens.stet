// The ways of coloring the map. Two show the truth about an index, and two what the crawler
// believes.
import ./belief
import ./freshness { Standing }
import ./world { World }

pub table Lens | label: Str     | caption: Str {
  ours         | "Outdated now" | "The truth about your index. The crawler can't see this."
  rival        | "Old crawler"  | "The index that you'd have if the old crawler still went round every address in order."
  suspicion    | "Suspected"    | "How likely your crawler thinks it is that each page has changed or moved since its last visit."
  learned      | "Learned pace" | "How often your crawler thinks each page changes. It sharpens as the days pass."
  actual       | "True pace"    | "How often each page really changes. Compare this with the learned pace."
}

pub data Color { red: Int, green: Int, blue: Int }

pub fn Color.css(self) -> Text { "rgb({@red} {@green} {@blue})" }

pub fn Color.is_light(self) -> Bool { 3 * @red + 6 * @green + @blue > 1400 }

const teal = Color { red: 23, green: 84, blue: 86 }
const coral = Color { red: 255, green: 116, blue: 82 }
const amber = Color { red: 245, green: 200, blue: 76 }
const slate = Color { red: 60, green: 70, blue: 80 }
const indigo = Color { red: 24, green: 30, blue: 78 }
const violet = Color { red: 140, green: 74, blue: 190 }
const cream = Color { red: 255, green: 236, blue: 170 }

pub table standing_color(standing: Standing) -> Color {
  :fresh      => teal
  :old_answer => coral
  :old_link   => amber
  :unlisted   => slate
}

pub fn suspicion_color(chance: F64) -> Color { mix(teal, coral, chance) }

// `position` is 0 for the slowest rate and 1 for the fastest.
pub fn pace_color(position: F64) -> Color {
  if position < 0.5 {
    mix(indigo, violet, position * 2.0)
  } else {
    mix(violet, cream, position * 2.0 - 1.0)
  }
}

fn mix(from: Color, to: Color, part: F64) -> Color {
  Color {
    red: between(from.red, to.red, part),
    green: between(from.green, to.green, part),
    blue: between(from.blue, to.blue, part),
  }
}

fn between(from: Int, to: Int, part: F64) -> Int {
  (F64(from) + F64(to - from) * part).round().to_int_clamped(0, 255)
}

pub fn Lens.color(self, world: World, page: Size) -> Color {
  index = world.ours.crawler.index
  entry = index.entries.get(page) else return slate
  match self {
    :ours => standing_color(freshness.standing(world.docs, index, page))
    :rival => standing_color(freshness.standing(world.docs, world.rival.crawler.index, page))
    :suspicion => suspicion_color(world.ours.crawler.suspicion(page, world.now))
    :learned => pace_color(belief.position_of(entry.belief.rate))
    :actual => pace_color(belief.position_of(world.docs.pages[page].changes_per_day))
  }
}

expect [0.0, 0.5, 1.0].map(pace_color) == [indigo, violet, cream]
expect suspicion_color(0.5) == Color { red: 139, green: 100, blue: 84 }
