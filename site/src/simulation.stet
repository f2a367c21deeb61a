// The running world, and all that the page can do to it.
import ./rules/clock { day, hour, minute, tick }
import ./rules/freshness
import ./rules/treemap
import ./rules/world { World }

// Everyone gets the same site, so two runs can be compared.
pub const seed = 1

// `pace` is how many simulated seconds pass in a real one.
pub table Speed | label: Str | hint: Str             | pace: Int {
  slow          | "Slow"     | "10 minutes a second" | 10 * minute
  steady        | "Steady"   | "3 hours a second"    | 3 * hour
  fast          | "Fast"     | "A day a second"      | day
}

pub var world = World(seed)
pub var speed = Speed.steady
pub var is_running = not Window.matches_media("(prefers-reduced-motion: reduce)")

// The pages and their readers never change, so they're laid out once.
pub var layout = treemap.lay_out(@world.docs.pages)

// The page that's being looked at. At first it's the one that's searched for most.
pub var selected = most_searched(@world)

pub live ours = freshness.tally(@world.docs, @world.ours.crawler.index)
pub live rival = freshness.tally(@world.docs, @world.rival.crawler.index)

task run {
  run while @is_running

  var last_frame = await Window.next_frame(), owed = 0.0
  loop {
    now = await Window.next_frame()

    // A hidden tab gets no frames, so a long gap counts as a short one.
    owed += min(now - last_frame, 100.0) / 1000.0 * F64(@speed.pace / tick)
    last_frame = now
    ticks = owed.to_int_clamped(0)
    owed -= F64(ticks)
    if ticks > 0 { @world.advance(ticks) }
  }
}

pub fn toggle_running() { @is_running = not @is_running }

pub fn set_speed(choice: Speed) { @speed = choice }

pub fn skip_a_day() { @world.advance(day / tick) }

pub fn start_over() { @world = World(seed) }

pub fn select(page: Size) { @selected = page }

fn most_searched(world: World) -> Size {
  pages = world.docs.pages
  List.filled_by(pages.size, id => id).max_by(id => pages[id].searches)
    else panic("a site has pages")
}
