// The chart's flags, which mark what was done and when, and the labels above them.
import browser
import widgets/floating
import widgets/tooltips
import ../rules/clock
import ../rules/history { Deed }
import ../rules/labels
import ../rules/plot { Plot }
import ../simulation

// The flags aren't grouped in the markup, so one that has the focus keeps it as the labels change.
pub view Flags(plot: Plot) {
  // How many of a label's letters fit across the chart. The first is a guess, until it's measured.
  var letters = 50.0

  live events = simulation.world.history.events
  live starting_at =
    Map.of(labels.arrange(@events, plot.strip(@letters)), label => (label.first, label))

  fn watch(ruler: HTMLElement) {
    ResizeObserver(_ => {
      size = ruler.get_bounding_client_rect()
      @letters = size.width / size.height
    }).observe(ruler)
  }

  <div class="ruler" on.mount={watch(element)}></div>
  for i, happening in @events key i {
    label = @starting_at.get(i)
    if label is some(shared) and shared.is_shared() {
      <SharedLabel plot={plot} label={shared} events={@events}/>
    }
    tip = words(happening)
    <div
      class="flag"
      role="img"
      aria-label={tip}
      tabindex="0"
      style.left="{plot.x(happening.at)}%"
      data-tip={tip}
    >
      if label is some(own) and not own.is_shared() {
        <span class="label" style.left="{plot.x(own.left) - plot.x(happening.at)}cqw">
          {own.text(@events)}
        </span>
      }
    </div>
  }
}

const above = floating.Placement { side: :top, align: :center }

// Its list is a card and not a tooltip, since a long one has to scroll.
view SharedLabel(plot: Plot, label: labels.Label, events: [history.Event]) {
  // A hover card ignores fingers, so a tap opens a panel that looks the same.
  var is_tapped = false

  live covered = events[label.first..label.end].map(words)

  task close_on_a_tap_elsewhere {
    run while @is_tapped

    await Window.wait_for_press_outside(".covered")
    @is_tapped = false
  }

  <tooltips.HoverCard
    class="label"
    role="img"
    aria-label={@covered.join("; ")}
    tabindex="0"
    style.left="{plot.x(label.left)}%"
    style.min-width="{plot.x(events[label.end - 1].at) - plot.x(label.left)}%"
    placement={above}
    popup_class="covered"
    delay={300ms}
    on.pointerup={@is_tapped = event.touch}
    on.keydown={@is_tapped = false}
  >
    view label() { {label.text(events)} }
    <Lines lines={@covered}/>
  </tooltips.HoverCard>
  if @is_tapped {
    <floating.Panel
      id="tapped"
      anchor={floating.element_before("tapped")}
      placement={above}
      popup_class="covered"
    >
      <div role="dialog" aria-label={label.text(events)}><Lines lines={@covered}/></div>
    </floating.Panel>
  }
}

view Lines(lines: [Text]) {
  for i, line in lines key i { <p>{line}</p> }
}

fn words(happening: history.Event) -> Text {
  "{description(happening.deed)} · {clock.stamp(happening.at)}"
}

fn description(deed: Deed) -> Text {
  match deed {
    :takeover => "Your crawler took over"
    :release(version) => "Published {version}"
    :move(section) => "Moved {section.label}"
    :widget(widget) => "Added a {widget.label}"
    :recrawl(section) => "Asked for a recrawl of {section?.label else "the whole site"}"
    :budget(visits) => "Set the budget to {visits} an hour"
    :habit(habit, is_on) => "Turned {if is_on { "on" } else { "off" }} {habit.label}"
  }
}
