// The title, the clock and the controls for time.
import browser
import icons { Icon }
import widgets/dialog
import ../commands
import ../rules/clock
import ../rules/wording
import ../simulation { Speed }

pub view TopBar() {
  <header on.mount={keep_focus_clear_of(element)}>
    <div class="title">
      <Icon name={icons.radar}/>
      <div>
        <h1>"Keeping the Search Fresh"</h1>
        <p class="note" id="site">
          "Your manual ({simulation.world.docs.version.text()}) has {wording.pages(simulation.world.docs.pages.size)} that keep changing. "
          "Its crawler has to learn where to look."
        </p>
      </div>
    </div>
    <p id="clock">{clock.stamp(simulation.world.now)}</p>
    <div class="controls">
      <button class="primary play" on.click={simulation.toggle_running()}>
        if simulation.is_running {
          <Icon name={icons.pause}/>
          "Pause"
        } else {
          <Icon name={icons.play}/>
          "Play"
        }
      </button>
      <div class="segmented" role="group" aria-label="Speed">
        for speed in Speed.all {
          <button
            aria-pressed={speed == simulation.speed}
            data-tip={speed.hint}
            on.click={simulation.set_speed(speed)}
          >
            {speed.label}
          </button>
        }
      </div>
      <button
        class="ghost icon"
        aria-label="Skip a day"
        data-tip="Skip a day"
        on.click={simulation.skip_a_day()}
      >
        <Icon name={icons.skip_forward}/>
      </button>
      <button
        class="ghost icon"
        aria-label="Start over"
        data-tip="Start over"
        on.click={ask_to_start_over()}
      >
        <Icon name={icons.rotate_ccw}/>
      </button>
      <button
        class="ghost icon"
        aria-label="How it works"
        data-tip="How it works"
        on.click={commands.show_guide(true)}
      >
        <Icon name={icons.circle_help}/>
      </button>
    </div>
  </header>
}

action ask_to_start_over() {
  skip if running

  detail = "The site goes back to day 1, and the crawler forgets what it has learned since."
  if await dialog.confirm("Start over?", detail: detail, accept: "Back to day 1") {
    simulation.start_over()
  }
}

// The page mustn't move under the mouse, or jump back when the window is returned to.
var is_using_keys = false

// The browser takes all that's under the bar to be in view. Scroll padding wouldn't be enough,
// since a dialog gives the focus back without scrolling.
fn keep_focus_clear_of(bar: HTMLElement) {
  window.on_keydown(_ => @is_using_keys = true, capture: true)
  window.on_pointerdown(_ => @is_using_keys = false, capture: true)
  window.on_wheel(_ => @is_using_keys = false, capture: true, passive: true)
  window.on_blur(_ => @is_using_keys = false)
  window.on_focusin(event => show_below(bar, event))

  // The keys can also fill in or press something that has been scrolled away since it was focused.
  window.on_input(event => show_below(bar, event))
  window.on_click(event => show_below(bar, event), capture: true)
}

// In pixels. It leaves room for the focus ring, and for the label above a flag.
const clearance = 20.0

fn show_below(bar: HTMLElement, event: Event) {
  target = event.target_element else return
  if not @is_using_keys or not target.matches(":focus") { return }

  // These don't move with the page.
  if bar.contains(target) or target.closest("dialog, [popover]") is not none { return }
  box = target.get_bounding_client_rect()
  (top, bottom) = (max(bar.get_bounding_client_rect().bottom, 0.0), window.inner_height)
  gap = (bottom - top - box.height).clamp(0.0, clearance)

  // The shortest scroll that shows all of it. If it's too tall for that, its top comes first.
  window.scroll_by(0.0, min(box.top - top - gap, max(box.bottom - bottom, 0.0)))
}
