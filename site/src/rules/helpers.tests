// All that the maintainer can do to a world, for tests that generate it.
import ./catalog { Section }
import ./clock { hour, tick }
import ./crawler { Habits }
import ./docs { Release }
import ./pacer { Budget }
import ./world { World }

pub type Step =
  | wait(Hours)
  | publish(Release)
  | move(Section)
  | rewrite(SmallSitePage)
  | add_widget
  | budget(Budget)
  | habits(Habits)

pub type Hours = Int where 0 <= it <= 4
pub type SmallSitePage = Int where 0 <= it < 68

pub fn run(edit world: World, seconds: Int) { world.advance(seconds / tick) }

pub fn take_step(edit world: World, step: Step) {
  match step {
    :wait(hours) => run(edit world, hours * hour)
    :publish(release) => _ = world.publish(release)
    :move(section) => world.move(section)
    :rewrite(page) => world.rewrite(page)
    :add_widget => world.add_widget()
    :budget(budget) => world.set_budget(budget)
    :habits(habits) => world.set_habits(habits)
  }
}
