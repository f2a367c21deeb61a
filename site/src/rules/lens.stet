// The ways of coloring the map. Two show the truth about an index, and two what the crawler
// believes.
import colors { Color, rgb }
import ./belief
import ./freshness { Standing }
import ./world { World }

pub table Lens | label: Str     | caption: Str {
  ours         | "Outdated now" | "The truth about your index. The crawler can't see this."
  rival        | "Old crawler"  | "The index that you'd have if the old crawler still went round every address in order."
  suspicion    | "Suspected"    | "How likely your crawler thinks it is that each page has changed or moved since its last visit."
  learned      | "Learned pace" | "How often your crawler thinks each page changes. It sharpens as the days pass."
  actual       | "True pace"    | "How often each page really changes. Compare this with the learned pace."
}

const teal = rgb(23, 84, 86)
const coral = rgb(255, 116, 82)
const amber = rgb(245, 200, 76)
const slate = rgb(60, 70, 80)
const indigo = rgb(24, 30, 78)
const violet = rgb(140, 74, 190)
const cream = rgb(255, 236, 170)

pub table standing_color(standing: Standing) -> Color {
  :fresh      => teal
  :old_answer => coral
  :old_link   => amber
  :unlisted   => slate
}

pub fn suspicion_color(chance: F64) -> Color { mix(teal, coral, chance) }

// `position` is 0 for the slowest rate and 1 for the fastest.
pub fn pace_color(position: F64) -> Color {
  if position < 0.5 {
    mix(indigo, violet, position * 2.0)
  } else {
    mix(violet, cream, position * 2.0 - 1.0)
  }
}

fn mix(from: Color, to: Color, part: F64) -> Color {
  rgb(
    between(from.red(), to.red(), part),
    between(from.green(), to.green(), part),
    between(from.blue(), to.blue(), part),
  )
}

fn between(from: Int, to: Int, part: F64) -> u8 {
  u8((F64(from) + F64(to - from) * part).round().to_int_clamped(0, 255))
}

pub fn Lens.color(self, world: World, page: Size) -> Color {
  index = world.ours.crawler.index
  entry = index.entries.get(page) else return slate
  match self {
    :ours => standing_color(freshness.standing(world.docs, index, page))
    :rival => standing_color(freshness.standing(world.docs, world.rival.crawler.index, page))
    :suspicion => suspicion_color(world.ours.crawler.suspicion(page, world.now))
    :learned => pace_color(belief.position_of(entry.belief.rate))
    :actual => pace_color(belief.position_of(world.docs.pages[page].changes_per_day))
  }
}

expect [0.0, 0.5, 1.0].map(pace_color) == [indigo, violet, cream]
expect suspicion_color(0.5) == rgb(139, 100, 84)
