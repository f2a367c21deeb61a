import random

fn overlap(a: Rect, b: Rect) -> F64 {
  across = min(a.x + a.width, b.x + b.width) - max(a.x, b.x)
  down = min(a.y + a.height, b.y + b.height) - max(a.y, b.y)
  max(across, 0.0) * max(down, 0.0)
}

test "the example from the paper" {
  rects =
    squarify([6.0, 6.0, 4.0, 3.0, 2.0, 2.0, 1.0], Rect { x: 0.0, y: 0.0, width: 6.0, height: 4.0 })
  expect rects[0] == Rect { x: 0.0, y: 0.0, width: 3.0, height: 2.0 }
  expect rects[1] == Rect { x: 0.0, y: 2.0, width: 3.0, height: 2.0 }
  expect rects[2].x == 3.0 and rects[2].height.is_near(7.0 / 3.0, 1e-9)
}

test "each page's tile has its share of the area, lies in its section, and overlaps no other" {
  var rng = random.new(1)
  pages = catalog.make_pages(edit rng, each(1, 40))
  layout = lay_out(pages)
  total = F64(pages.sum(page => page.searches))
  for id, tile in layout.tiles {
    area = tile.width * tile.height
    expect area.is_near(width * height * F64(pages[id].searches) / total, 1e-4)
    expect overlap(tile, layout.sections[Int(pages[id].section)]).is_near(area, 1e-4)
    expect layout.tiles[..id].all(other => overlap(tile, other) < 1e-4)
    expect layout.page_at(tile.x + tile.width / 2.0, tile.y + tile.height / 2.0) == id
  }

  expect layout.page_at(-1.0, 5.0) is none and layout.page_at(width + 1.0, 5.0) is none
}
