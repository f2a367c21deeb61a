// Which moment the chart's readout shows, as the mouse, a finger and the keys move it.
import ./history { Sample }
import ./plot { Plot }

// `part` is how far across the chart the mouse is, from 0 to 1, and `at` is a sample's time.
pub type Input =
  | point(part: F64)
  | leave
  | click(part: F64, at: Int)
  | tap(at: Int)
  | tap_elsewhere
  | arrow(at: Int)
  | focus(now: Int)
  | blur

// A moment that stays in the readout as time runs on.
data Pin { at: Int, is_tapped: Bool = false }

pub type Reading {
  // This is a place and not a moment, since the chart slides along under a resting mouse. It only
  // covers the pin, which shows again once the mouse has left.
  mouse: F64? = none,
  pin: Pin? = none,
  // A click pins nothing, and only gives the arrow keys a place to start.
  clicked_at: Int? = none,
}

pub fn Reading.new() -> Reading { Reading {} }

// All that begins or ends a reading.
pub fn Reading.after(self, input: Input) -> Reading {
  match input {
    :point(part) => Reading { ..self, mouse: part }
    :leave => Reading { ..self, mouse: none }
    :click(part, at) => Reading { mouse: part, clicked_at: at }
    :tap(at) => Reading { pin: Pin { at, is_tapped: true } }
    :arrow(at) => Reading { pin: Pin { at } }

    // A tapped reading lasts until a tap somewhere else, and any other until the focus moves.
    :focus(_) | :blur if @is_tapped() => self
    :blur | :tap_elsewhere => Reading { mouse: @mouse }
    :focus(now) => if @mouse is none { Reading { pin: Pin { at: now } } } else { self }
  }
}

pub fn Reading.is_tapped(self) -> Bool { @pin?.is_tapped == true }

pub fn Reading.shown(self, plot: Plot, samples: [Sample]) -> Sample? {
  history.nearest(samples, if @mouse is some(part) { plot.time_at(part) } else { try @pin?.at })
}

// The time that an arrow key steps to. It stops at either end.
pub fn Reading.step(self, plot: Plot, samples: [Sample], now: Int, is_back: Bool) -> Int {
  from = @shown(plot, samples)?.at else @clicked_at else now
  next = if is_back {
    samples.last_where(sample => sample.at < from)
  } else {
    samples.first_where(sample => sample.at > from)
  }

  next?.at else from
}
