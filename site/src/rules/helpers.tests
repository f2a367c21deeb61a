// All that the maintainer can do to a world, for tests that generate it.
import ./catalog { Section }
import ./clock { hour, tick }
import ./docs { Release }
import ./habits { Habits }
import ./pacer { Budget }
import ./requests { Scope }
import ./world { World }

pub type Step =
  | wait(Hours)
  | publish(Release)
  | move(Section)
  | rewrite(SmallSitePage)
  | add_widget
  | budget(Budget)
  | habits(Habits)
  | ask_for_page(SmallSitePage)
  | ask_for_section(Section)
  | ask_for_site
  | cancel(u8)

pub type Hours = Int where 0 <= it <= 4
pub type SmallSitePage = Int where 0 <= it < 68

pub fn run(edit world: World, seconds: Int) { world.advance(seconds / tick) }

pub fn take_step(edit world: World, step: Step) {
  match step {
    :wait(hours) => run(edit world, hours * hour)
    :publish(release) => _ = world.publish(release)
    :move(section) => world.move(section)
    :rewrite(page) => world.rewrite(page)
    :add_widget => world.add_widget()
    :budget(budget) => world.set_budget(budget)
    :habits(habits) => world.set_habits(habits)
    :ask_for_page(_) | :ask_for_section(_) | :ask_for_site => if scope_of(step, world)
        is some(scope) {
      world.ask(scope)
    }
    :cancel(_) => if scope_of(step, world) is some(scope) { world.cancel(scope) }
  }
}

// What the step asks for or cancels. A cancel picks one of the open requests.
pub fn scope_of(step: Step, world: World) -> Scope? {
  open = world.requests.open.keys()
  match step {
    :ask_for_page(page) => :page(page)
    :ask_for_section(section) => :section(section)
    :ask_for_site => :site
    :cancel(pick) if not open.is_empty() => open[Int(pick) % open.size]
    else => none
  }
}
