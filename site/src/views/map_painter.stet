// Paints the map's tiles, and a ripple for each recent visit.
import browser
import colors { Color }
import math { tau }
import ../rules/catalog { Page }
import ../rules/crawl { Visit }
import ../rules/treemap { Layout, Rect }

// The canvas has this many pixels for each unit of the layout.
pub const scale = 2.0

const gap = 0.9
const gap_color = "#0a1116"
const letter_width = 6.5
const most_ripples = 40

pub fn paint_tiles(pen: CanvasRenderingContext2D, layout: Layout, pages: [Page], colors: [Color]) {
  pen.set_transform(scale, 0, 0, scale, 0, 0)
  pen.fill_style = gap_color
  pen.fill_rect(0, 0, treemap.width, treemap.height)
  pen.font = "12px system-ui, sans-serif"
  for page, tile in layout.tiles {
    pen.fill_style = "{colors[page]}"
    pen.fill_rect(tile.x, tile.y, tile.width - gap, tile.height - gap)
    if tile.width > 64.0 and tile.height > 52.0 {
      paint_title(pen, tile, pages[page].title, colors[page])
    }
  }

  pen.stroke_style = gap_color
  pen.line_width = 4
  for section in layout.sections {
    pen.stroke_rect(section.x, section.y, section.width, section.height)
  }
}

fn paint_title(pen: CanvasRenderingContext2D, tile: Rect, title: Str, ground: Color) {
  pen.fill_style = if is_light(ground) { "rgb(0 0 0 / 0.8)" } else { "rgb(255 255 255 / 0.7)" }
  for row, line in wrap(title, (tile.width / letter_width).to_int_clamped(1) - 2) {
    baseline = 17.0 + 13.0 * F64(row)
    if baseline < tile.height - 4.0 {
      pen.fill_text(line, tile.x + 6.0, tile.y + baseline, tile.width - 12.0)
    }
  }
}

fn is_light(color: Color) -> Bool {
  3 * Int(color.red()) + 6 * Int(color.green()) + Int(color.blue()) > 1400
}

// Breaks a title between words, into lines that have up to `letters` if they can.
fn wrap(title: Str, letters: Int) -> List<Text> {
  var lines = List<Text>()
  for word in title.words() {
    if edit lines.last() is some(line) and line.size + 1 + word.size <= letters {
      line.add(" {word}")
    } else {
      lines.push(word)
    }
  }

  lines
}

expect wrap("A tour of certificates", 9) == ["A tour of", "certificates"]

// A ripple fades over `life` simulated seconds.
pub fn paint_ripples(
  pen: CanvasRenderingContext2D,
  layout: Layout,
  visits: Deque<Visit>,
  now: Int,
  life: Int,
) {
  pen.line_width = 1.5
  for i in max(visits.size - most_ripples, 0)..visits.size {
    tile = layout.tiles[visits[i].page else continue]
    age = F64(now - visits[i].at) / F64(life)
    if age >= 1.0 { continue }
    pen.stroke_style = "rgb(225 255 250 / {0.9 * (1.0 - age)})"
    pen.begin_path()
    pen.arc(tile.x + tile.width / 2.0, tile.y + tile.height / 2.0, 3.0 + 11.0 * age, 0, tau)
    pen.stroke()
  }
}
