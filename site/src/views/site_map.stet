// The map of the site, with a tile for each page.
import browser
import extra/zoomable { Zoomable }
import widgets/tabs
import ../rules/catalog { Section }
import ../rules/lens { Lens }
import ../rules/treemap { Rect }
import ../simulation
import ./map_legend { Legend }
import ./map_painter

var lens = Lens.ours

pub view SiteMap() {
  <section class="panel" aria-label="Map of the site">
    <tabs.Tabs
      id="lens"
      aria-label="What the map shows"
      items={Lens.all}
      selected={@lens}
      on.select={@lens = value}
    >
      view label(item) { {item.label} }
    </tabs.Tabs>
    <tabs.Panel id="lens" class="lens">
      <p class="note">{@lens.caption}</p>
      <Legend lens={@lens}/>
      <Tiles/>
    </tabs.Panel>
  </section>
}

view Tiles() {
  var hovered: Size? = none
  live colors =
    List.filled_by(simulation.layout.tiles.size, page => @lens.color(simulation.world, page))

  task paint {
    restart on @colors, @lens, simulation.world.now

    await next_draw()
    pen = document.element("canvas#map").get_context("2d") else return
    world = simulation.world
    map_painter.paint_tiles(pen, simulation.layout, world.docs.pages, @colors)
    if @lens == :actual { return }
    visits = if @lens == :rival { world.rival.log } else { world.ours.log }
    map_painter.paint_ripples(pen, simulation.layout, visits, world.now, simulation.speed.pace / 2)
  }

  // A tile is picked with the pointer. With the keys, the search box and the table pick a page.
  <Zoomable label="A tile for each page, sized by its searches" most={4.0}>
    <div class="tiles">
      <canvas
        id="map"
        width={treemap.width * map_painter.scale}
        height={treemap.height * map_painter.scale}
        role="presentation"
        on.pointermove={@hovered = page_under(event)}
        on.pointerleave={@hovered = none}
        on.click={if page_under(event) is some(page) { simulation.select(page) }}
      ></canvas>
      for index, section in Section.all key index {
        <Frame class="section" rect={simulation.layout.sections[index]}>
          <span>{simulation.world.docs.folder(section)}</span>
        </Frame>
      }
      <Frame class="selected" rect={simulation.layout.tiles[simulation.selected]}/>
      if @hovered is some(page) {
        <Frame class="hovered" rect={simulation.layout.tiles[page]}/>
      }
    </div>
  </Zoomable>
  <p class="note pointed" id="pointed">
    if @hovered is some(id) {
      page = simulation.world.docs.pages[id]
      <strong>{page.title}</strong>
      " · {page.searches.with_commas()} searches a day"
    } else {
      "Each tile is a page, sized by its searches. Rings are visits. Click a tile to look closer."
    }
  </p>
}

fn page_under(event: PointerEvent) -> Size? {
  simulation.layout.page_at(
    event.x / event.width * treemap.width,
    event.y / event.height * treemap.height,
  )
}

// A box that lies over part of the map.
view Frame(rect: Rect, children: view(), ...div) {
  <div
    ...
    style.left="{rect.x / treemap.width * 100.0}%"
    style.top="{rect.y / treemap.height * 100.0}%"
    style.width="{rect.width / treemap.width * 100.0}%"
    style.height="{rect.height / treemap.height * 100.0}%"
  >
    children()
  </div>
}
