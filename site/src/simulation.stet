// The running world, and all that the page can do to it.
import widgets/toasts
import ./rules/catalog { Section }
import ./rules/clock { day, hour, minute, tick }
import ./rules/deadline
import ./rules/docs { Release }
import ./rules/freshness
import ./rules/habits { Habit }
import ./rules/pacer { Budget }
import ./rules/requests { Scope }
import ./rules/treemap
import ./rules/wording
import ./rules/world { World }

// Everyone gets the same site, so two runs can be compared.
pub const seed = 1

// `pace` is how many simulated seconds pass in a real one.
pub table Speed | label: Str | hint: Str             | pace: Int {
  slow          | "Slow"     | "10 minutes a second" | 10 * minute
  steady        | "Steady"   | "3 hours a second"    | 3 * hour
  fast          | "Fast"     | "A day a second"      | day
}

pub var world = opening_world()
pub var speed = Speed.steady
pub var is_running = not Window.matches_media("(prefers-reduced-motion: reduce)")

// The pages and their readers never change, so they're laid out once.
pub var layout = treemap.lay_out(@world.docs.pages)

// The page that's being looked at. At first it's the one that's searched for most.
pub var selected = most_searched(@world)

pub live ours = freshness.tally(@world.docs, @world.ours.crawler.index)
pub live rival = freshness.tally(@world.docs, @world.rival.crawler.index)

// This is only for the first value of `world`.
fn opening_world() -> World { World(seed) }

task run {
  run while @is_running

  var last_frame = await Window.next_frame(), owed = 0.0
  loop {
    now = await Window.next_frame()

    // A hidden tab gets no frames, so a long gap counts as a short one.
    owed += min(now - last_frame, 100.0) / 1000.0 * F64(@speed.pace / tick)
    last_frame = now
    ticks = owed.to_int_clamped(0)
    owed -= F64(ticks)
    if ticks > 0 { advance(ticks) }
  }
}

// Shows a toast in place of the one before. Only the kind that has a button goes when its caller is
// stopped, so this asks for a blank button.
action announce(text: Str, kind: toasts.Kind = :info) {
  restart if running

  _ = await toasts.show_with_button(text, "", kind: kind, duration: 5s)
}

// Moves time on, and announces each family that the crawler excludes meanwhile.
fn advance(ticks: Int) {
  before = excluded_families()
  @world.advance(ticks)
  for name in excluded_families() {
    if not before.has(name) {
      announce("The crawler saw through {name} and excluded it.", kind: :success)
    }
  }
}

fn excluded_families() -> List<Text> {
  if not @world.habits.has(:excludes_families) { return [] }
  @world.ours.crawler.frontier.families
    .filter(family => family.is_endless())
    .map(family => family.name)
}

pub fn toggle_running() { @is_running = not @is_running }

pub fn set_speed(choice: Speed) { @speed = choice }

pub fn skip_a_day() { advance(day / tick) }

pub fn start_over() { @world = World(seed) }

pub fn publish(release: Release) {
  count = @world.publish(release)
  announce("{@world.docs.version.text()} rewrote {wording.pages(count)}. Nobody told the crawler.")
}

pub fn move(section: Section) {
  from = Text(@world.docs.folder(section))
  @world.move(section)
  announce("{from} now redirects to {@world.docs.folder(section)}.")
}

pub fn rewrite(page: Size) { @world.rewrite(page) }

pub fn add_widget() {
  widget = @world.docs.next_widget() else return
  @world.add_widget()
  announce("The {widget.label} is live, and each of its links leads to five more.")
}

pub fn set_budget(budget: Budget, continues_drag: Bool) {
  @world.set_budget(budget, continues_drag: continues_drag)
}

pub fn switch_habit(habit: Habit, is_on: Bool) {
  @world.set_habits(@world.habits.switched(habit, is_on))
}

pub fn ask(scope: Scope) {
  @world.ask(scope)
  time = deadline.done_by(@world, @world.requests.open[scope])
  announce("The recrawl of {name_of(scope)} will be done by {clock.stamp(time)}.")
}

pub fn cancel(scope: Scope) {
  @world.cancel(scope)
  announce("Canceled the recrawl of {name_of(scope)}.")
}

// As it reads in the middle of a sentence.
pub fn name_of(scope: Scope) -> Text {
  match scope {
    :page(page) => @world.docs.pages[page].title
    :section(section) => section.label
    :site => "the whole site"
  }
}

pub fn select(page: Size) { @selected = page }

fn most_searched(world: World) -> Size {
  pages = world.docs.pages
  List.filled_by(pages.size, id => id).max_by(id => pages[id].searches)
    else panic("a site has pages")
}
