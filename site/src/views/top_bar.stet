// The title, the clock and the controls for time.
import browser
import icons { Icon }
import widgets/dialog
import ../commands
import ../rules/clock
import ../rules/wording
import ../simulation { Speed }
import ./focus

pub view TopBar() {
  <header on.mount={focus.keep_clear_of(element)}>
    <div class="title">
      <Icon name={icons.radar}/>
      <div>
        <h1>"Keeping the Search Fresh"</h1>
        <p class="note" id="site">
          "Your manual ({simulation.world.docs.version.text()}) has {wording.pages(simulation.world.docs.pages.size)} that keep changing. "
          "Its crawler has to learn where to look."
        </p>
      </div>
    </div>
    <p id="clock">{clock.stamp(simulation.world.now)}</p>
    <div class="controls">
      <button class="primary play" on.click={simulation.toggle_running()}>
        if simulation.is_running {
          <Icon name={icons.pause}/>
          "Pause"
        } else {
          <Icon name={icons.play}/>
          "Play"
        }
      </button>
      <div class="segmented" role="group" aria-label="Speed">
        for speed in Speed.all {
          <button
            aria-pressed={speed == simulation.speed}
            data-tip={speed.hint}
            on.click={simulation.set_speed(speed)}
          >
            {speed.label}
          </button>
        }
      </div>
      <button
        class="ghost icon"
        aria-label="Skip a day"
        data-tip="Skip a day"
        on.click={simulation.skip_a_day()}
      >
        <Icon name={icons.skip_forward}/>
      </button>
      <button
        class="ghost icon"
        aria-label="Start over"
        data-tip="Start over"
        on.click={ask_to_start_over()}
      >
        <Icon name={icons.rotate_ccw}/>
      </button>
      <button
        class="ghost icon"
        aria-label="How it works"
        data-tip="How it works"
        on.click={commands.show_guide(true)}
      >
        <Icon name={icons.circle_help}/>
      </button>
    </div>
  </header>
}

action ask_to_start_over() {
  skip if running

  detail = "The site goes back to day 1, and the crawler forgets what it has learned since."
  if await dialog.confirm("Start over?", detail: detail, accept: "Back to day 1") {
    simulation.start_over()
  }
}
