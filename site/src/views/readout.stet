// Reading the chart by the mouse, a finger or the keys, and the readout that shows the result.
import browser
import ../rules/clock
import ../rules/history { Sample }
import ../rules/plot { Plot }
import ../rules/reading { Input, Reading }
import ../rules/wording { percent }

// The area that the chart is drawn in, which has the readout on top.
pub view Readable(plot: Plot, samples: [Sample], now: Int, children: view(), ...div) {
  var reading = Reading()

  fn hear(input: Input) { @reading = @reading.after(input) }

  fn step(is_back: Bool) { hear(:arrow(@reading.step(plot, samples, now, is_back))) }

  fn pick(event: PointerEvent) {
    part = event.x / event.width
    sample = history.nearest(samples, plot.time_at(part)) else return
    hear(if event.touch { :tap(sample.at) } else { :click(part, sample.at) })
  }

  // A swipe that scrolls the page has no pointerup, so it leaves the reading alone.
  task hear_a_tap_elsewhere {
    run while @reading.is_tapped()

    loop {
      lift = await document.next_pointerup()
      if lift.target_element?.closest("#plot") is none { hear(:tap_elsewhere) }
    }
  }

  <div
    ...
    id="plot"
    role="group"
    aria-label="Chart, which the left and right arrow keys read"
    tabindex="0"
    on.focus={hear(:focus(now))}
    on.focusout={hear(:blur)}
    on.keydown.left.prevent={step(true)}
    on.keydown.right.prevent={step(false)}
    on.pointermove={if not event.touch { hear(:point(event.x / event.width)) }}
    on.pointerup={pick(event)}
    on.pointerleave={hear(:leave)}
  >
    children()
    if @reading.shown(plot, samples) is some(sample) { <Readout plot={plot} sample={sample}/> }
  </div>
}

// Marks both lines at one moment.
pub view Dots(plot: Plot, sample: Sample) {
  <i class="rival" style.left="{plot.x(sample.at)}%" style.top="{plot.y(sample.rival)}%"></i>
  <i class="ours" style.left="{plot.x(sample.at)}%" style.top="{plot.y(sample.ours)}%"></i>
}

view Readout(plot: Plot, sample: Sample) {
  <Dots plot={plot} sample={sample}/>
  <div class="readout" class.flipped={plot.x(sample.at) > 55.0} style.left="{plot.x(sample.at)}%">
    <p>{clock.stamp(sample.at)}</p>
    <p class="ours">"Yours {percent(sample.ours)}"</p>
    <p class="rival">"Old {percent(sample.rival)}"</p>
  </div>
}
