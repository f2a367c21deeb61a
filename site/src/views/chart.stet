// The outdated share over the last two weeks, for both crawlers. This draws the lines and their
// axes, and leaves the rest to flags.stet and readout.stet.
import ../rules/clock
import ../rules/history { Sample }
import ../rules/plot { Plot }
import ../simulation
import ./flags { Flags }
import ./readout { Dots, Readable }

pub view Chart() {
  // The lines run on from the last hourly sample to this moment.
  live latest = Sample {
    at: simulation.world.now,
    ours: simulation.ours.share(),
    rival: simulation.rival.share(),
  }

  live samples = simulation.world.history.samples + [@latest]
  live plot = Plot.fitting(@samples)
  live our_line = @plot.line(@samples, sample => sample.ours)

  <div class="chart">
    <Readable class="plot" plot={@plot} samples={@samples} now={@latest.at}>
      <Axes plot={@plot}/>
      <svg
        viewBox="0 0 100 100"
        preserveAspectRatio="none"
        role="img"
        aria-label="The outdated share over the last two weeks"
      >
        <polygon points="0,100 {@our_line} {@plot.x(@latest.at)},100"/>
        <polyline class="rival" points={@plot.line(@samples, sample => sample.rival)}/>
        <polyline class="ours" points={@our_line}/>
      </svg>
      <Flags plot={@plot}/>
      <Dots plot={@plot} sample={@latest}/>
    </Readable>
  </div>
}

view Axes(plot: Plot) {
  for share in [0, plot.top / 2, plot.top] {
    <div class="level" style.top="{plot.y(F64(share) / 100.0)}%"><span>"{share}%"</span></div>
  }
  for time in plot.day_marks() {
    <span class="day" style.left="{plot.x(time)}%">"Day {clock.day_number(time)}"</span>
  }
}
