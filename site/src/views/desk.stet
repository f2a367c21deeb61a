// What the maintainer can do: change the site, and set up the crawler.
import ../rules/catalog { Section }
import ../rules/clock { hour }
import ../rules/docs { Release }
import ../rules/habits { Habit, Habits }
import ../rules/pacer { allowed_per_hour, least_budget, most_budget }
import ../simulation
import ./section_select { SectionSelect }

pub view Desk() {
  <div class="desk">
    <section class="panel" aria-labelledby="site-title">
      <h2 id="site-title">"Change the site"</h2>
      <Releases/>
      <Moves/>
      <Widgets/>
    </section>
    <section class="panel" aria-labelledby="crawler-title">
      <h2 id="crawler-title">"Tune the crawler"</h2>
      <Budget/>
      <HabitSwitches habits={simulation.world.habits}/>
    </section>
  </div>
}

view Releases() {
  <div class="task" role="group" aria-labelledby="release-title">
    <h3 id="release-title">"Publish a release"</h3>
    <div class="releases">
      for release in Release.all {
        <button
          aria-label="Publish a {release.name} release"
          data-tip="Rewrites about {(release.share * 100.0).to_fixed(0)}% of the pages outside the archive"
          on.click={simulation.publish(release)}
        >
          {release.label}
          <small>{simulation.world.docs.version.after(release).text()}</small>
        </button>
      }
    </div>
  </div>
}

view Moves() {
  var section = Section.guides

  <div class="task">
    <h3><label for="moved">"Move a section"</label></h3>
    <SectionSelect id="moved" section={edit @section}/>
    <button on.click={simulation.move(@section)}>
      "Move {simulation.world.docs.folder(@section)} to {simulation.world.docs.next_folder(@section)}"
    </button>
  </div>
}

view Widgets() {
  live next = simulation.world.docs.next_widget()

  <div class="task">
    <h3>"Set a trap"</h3>
    <button disabled={@next is none} on.click={simulation.add_widget()}>
      if @next is some(widget) { "Add a {widget.label}" } else { "Every widget is live" }
    </button>
    <p class="note">"A widget gives one page endless addresses. Will the crawler notice?"</p>
  </div>
}

// A drag has a flag on the chart once it has moved the slider.
type Drag = released | pressed | moved

view Budget() {
  var drag = Drag.released
  live budget = simulation.world.budget
  live last_hour = simulation.world.ours.visits_since(simulation.world.now - hour)

  fn slide(choice: pacer.Budget) {
    simulation.set_budget(choice, continues_drag: @drag == :moved)
    if @drag == :pressed { @drag = :moved }
  }

  // Time may have passed since the slider last moved, so the flag is brought up to this moment.
  fn let_go() {
    if @drag == :moved { simulation.set_budget(@budget, continues_drag: true) }
    @drag = :released
  }

  <div class="task">
    <h3 class="budget-title">
      <label for="budget">"Visit budget"</label>
      <span id="budget-figure">"{@budget} an hour"</span>
    </h3>
    <input
      id="budget"
      type="range"
      min={least_budget}
      max={most_budget}
      step="5"
      value={@budget}
      on.pointerdown={@drag = :pressed}
      on.input={slide(value)}
      on.pointerup={let_go()}
      on.pointercancel={let_go()}
      on.change={let_go()}
    />
    <div class="gauge" aria-hidden="true">
      <div class="used" style.width="{along_slider(@last_hour)}%"></div>
      <div class="forbidden" style.left="{along_slider(allowed_per_hour)}%"></div>
    </div>
    <p class="note" class.capped={@budget > allowed_per_hour} id="rate">
      "{@last_hour.with_noun("visit", "visits")} in the last hour. "
      if @budget > allowed_per_hour {
        "The site allows only {allowed_per_hour}, so the rest go unspent."
      } else {
        "The site allows {allowed_per_hour}, one every {pacer.crawl_delay} seconds."
      }
    </p>
  </div>
}

fn along_slider(visits: Int) -> F64 {
  100.0 * F64(max(visits - least_budget, 0)) / F64(most_budget - least_budget)
}

view HabitSwitches(habits: Habits) {
  <div class="task">
    for habit in Habit.all {
      <label class="habit">
        <span>{habit.label}<small class="note">{habit.hint}</small></span>
        <input
          type="checkbox"
          role="switch"
          aria-label={habit.label}
          checked={habits.has(habit)}
          on.change={simulation.switch_habit(habit, checked)}
        />
      </label>
    }
    if habits.has(:retires_addresses) {
      count = simulation.world.ours.crawler.frontier.retirable_count()
      <p class="note" id="retired">"{count.with_noun("address", "addresses")} retired"</p>
    }
    <p class="note">"With all four off, it behaves like the old crawler."</p>
  </div>
}
