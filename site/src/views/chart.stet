// The outdated share over the last two weeks, for both crawlers.
import browser
import ../rules/clock
import ../rules/history { Sample }
import ../rules/plot { Plot }
import ../rules/wording { percent }
import ../simulation
import ./flags { Flags }

// A time that was picked on the chart. A finger's lasts until a tap somewhere else, and the others
// while the chart has the focus. The mouse's isn't shown, and only gives the keys a place to start.
data Cursor { at: Int, set_by: Device }
type Device = keys | finger | mouse

pub view Chart() {
  // How far across the chart the mouse is, from 0 to 1.
  var pointer: F64? = none
  var cursor: Cursor? = none

  // The lines run on from the last hourly sample to this moment.
  live latest = Sample {
    at: simulation.world.now,
    ours: simulation.ours.share(),
    rival: simulation.rival.share(),
  }

  live samples = simulation.world.history.samples + [@latest]
  live plot = Plot.fitting(@samples)
  live our_line = @plot.line(@samples, sample => sample.ours)
  live shown_cursor = if @cursor?.set_by == :mouse { none } else { @cursor?.at }
  live read_at = if @pointer is some(part) { some(@plot.time_at(part)) } else { @shown_cursor }
  live reading = if @read_at is some(time) { history.nearest(@samples, time) } else { none }

  fn step(is_back: Bool) {
    from = @reading?.at else @cursor?.at else @latest.at
    next = if is_back {
      @samples.last_where(sample => sample.at < from)
    } else {
      @samples.first_where(sample => sample.at > from)
    }

    @cursor = Cursor { at: next?.at else from, set_by: :keys }
    @pointer = none
  }

  fn pick(event: PointerEvent) {
    part = event.x / event.width
    sample = history.nearest(@samples, @plot.time_at(part)) else return
    @cursor = Cursor { at: sample.at, set_by: if event.touch { :finger } else { :mouse } }
    @pointer = if event.touch { none } else { part }
  }

  // A swipe that scrolls the page has no pointerup, so it leaves the reading alone.
  task clear_on_a_tap_elsewhere {
    run while @cursor?.set_by == :finger

    loop {
      lift = await document.next_pointerup()
      if lift.target_element?.closest("#plot") is none { @cursor = none }
    }
  }

  <div class="chart">
    <div
      class="plot"
      id="plot"
      role="group"
      aria-label="Chart, which the left and right arrow keys read"
      tabindex="0"
      on.focus={
        if @pointer is none and @cursor?.set_by != :finger {
          @cursor = Cursor { at: @latest.at, set_by: :keys }
        }
      }
      on.focusout={if @cursor?.set_by != :finger { @cursor = none }}
      on.keydown.left.prevent={step(true)}
      on.keydown.right.prevent={step(false)}
      on.pointermove={if not event.touch { @pointer = event.x / event.width }}
      on.pointerup={pick(event)}
      on.pointerleave={@pointer = none}
    >
      <Axes plot={@plot}/>
      <svg
        viewBox="0 0 100 100"
        preserveAspectRatio="none"
        role="img"
        aria-label="The outdated share over the last two weeks"
      >
        <polygon points="0,100 {@our_line} {@plot.x(@latest.at)},100"/>
        <polyline class="rival" points={@plot.line(@samples, sample => sample.rival)}/>
        <polyline class="ours" points={@our_line}/>
      </svg>
      <Flags plot={@plot}/>
      <Dots plot={@plot} sample={@latest}/>
      if @reading is some(sample) { <Readout plot={@plot} sample={sample}/> }
    </div>
  </div>
}

view Axes(plot: Plot) {
  for share in [0, plot.top / 2, plot.top] {
    <div class="level" style.top="{plot.y(F64(share) / 100.0)}%"><span>"{share}%"</span></div>
  }
  for time in plot.day_marks() {
    <span class="day" style.left="{plot.x(time)}%">"Day {clock.day_number(time)}"</span>
  }
}

view Dots(plot: Plot, sample: Sample) {
  <i class="rival" style.left="{plot.x(sample.at)}%" style.top="{plot.y(sample.rival)}%"></i>
  <i class="ours" style.left="{plot.x(sample.at)}%" style.top="{plot.y(sample.ours)}%"></i>
}

view Readout(plot: Plot, sample: Sample) {
  <Dots plot={plot} sample={sample}/>
  <div class="readout" class.flipped={plot.x(sample.at) > 55.0} style.left="{plot.x(sample.at)}%">
    <p>{clock.stamp(sample.at)}</p>
    <p class="ours">"Yours {percent(sample.ours)}"</p>
    <p class="rival">"Old {percent(sample.rival)}"</p>
  </div>
}
