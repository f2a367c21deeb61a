// Lays the site out as a map in which each page's area is in proportion to its searches. So the
// part of the map that's outdated is the share of searches that are.
import ./catalog { Page, Section }

pub const width = 1000.0
pub const height = 640.0

pub data Rect { x: F64, y: F64, width: F64, height: F64 }

pub fn Rect.has(self, x: F64, y: F64) -> Bool { @x <= x < @x + @width and @y <= y < @y + @height }

// `sections` is in the order of `Section.all`, and `tiles` in that of the pages.
pub data Layout { sections: List<Rect>, tiles: List<Rect> }

pub fn lay_out(pages: [Page]) -> Layout {
  members = Section.all.map(
    section => List.filled_by(pages.size, id => id).filter(id => pages[id].section == section)
  )
  whole = Rect { x: 0.0, y: 0.0, width, height }
  sections = squarify(members.map(ids => F64(ids.sum(id => pages[id].searches))), whole)
  var tiles = List.filled(pages.size, whole)
  for index, ids in members {
    for i, tile in squarify(ids.map(id => F64(pages[id].searches)), sections[index]) {
      tiles[ids[i]] = tile
    }
  }

  Layout { sections, tiles }
}

pub fn Layout.page_at(self, x: F64, y: F64) -> Size? { @tiles.find_where(tile => tile.has(x, y)) }

// Returns a rectangle for each weight. From the largest down, it fills a strip along the shorter
// side of the room that's left for as long as that makes the strip's rectangles squarer (Bruls,
// Huizing and van Wijk, "Squarified treemaps", 2000).
fn squarify(weights: [F64], bounds: Rect) -> List<Rect> {
  order = List.filled_by(weights.size, i => i).sorted_by(i => -weights[i])
  scale = bounds.width * bounds.height / weights.sum()
  areas = order.map(i => weights[i] * scale)
  var rects = List.filled(weights.size, bounds), room = bounds, done = 0
  while done < areas.size {
    count = strip_size(areas[done..], min(room.width, room.height))
    for i, rect in cut_strip(edit room, areas[done..done + count]) { rects[order[done + i]] = rect }
    done += count
  }

  rects
}

fn strip_size(areas: [F64], side: F64) -> Int {
  var count = 1
  while count < areas.size
      and worst_ratio(areas[..count + 1], side) <= worst_ratio(areas[..count], side) {
    count += 1
  }

  count
}

// How far from square the worst rectangle would be, in a strip whose areas are largest first.
fn worst_ratio(areas: [F64], side: F64) -> F64 {
  square = (areas.sum() / side).powi(2)
  max(areas[0] / square, square / areas[areas.size - 1])
}

fn cut_strip(edit room: Rect, areas: [F64]) -> List<Rect> {
  is_column = room.width >= room.height
  depth = areas.sum() / min(room.width, room.height)
  var rects = List<Rect>(), offset = 0.0
  for area in areas {
    length = area / depth
    rects.push(
      if is_column {
        Rect { x: room.x, y: room.y + offset, width: depth, height: length }
      } else {
        Rect { x: room.x + offset, y: room.y, width: length, height: depth }
      }
    )

    offset += length
  }

  room = if is_column {
    Rect { ..room, x: room.x + depth, width: room.width - depth }
  } else {
    Rect { ..room, y: room.y + depth, height: room.height - depth }
  }

  rects
}
