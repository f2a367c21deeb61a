// Where things go on the chart, in percents of its width and height from the top left corner.
import ./clock { day }
import ./history { Sample }
import ./labels { Strip }

const shortest_span = 8 * day

// One part in this many of the chart's width is kept free.
const free_parts = 8

// `span` is the time that the chart covers, and `top` the percent of searches at the top of its
// scale.
pub data Plot { start: Int, span: Int, top: Int }

pub fn Plot.fitting(samples: [Sample]) -> Plot {
  peak = samples.map(sample => max(sample.ours, sample.rival)).max() else 0.0
  start = samples.first()?.at else 0
  recorded = (samples.last()?.at else 0) - start

  // The lines stop short of the right edge, which leaves some room for the newest event's label.
  span = max(recorded * free_parts / (free_parts - 1), shortest_span)
  Plot { start, span, top: 20 * (peak * 5.0).ceil().to_int_clamped(1, 5) }
}

pub fn Plot.x(self, time: Int) -> F64 { (100.0 * F64(time - @start) / F64(@span)).round_to(2) }

pub fn Plot.y(self, share: F64) -> F64 { (100.0 - share * 10000.0 / F64(@top)).round_to(2) }

// `part` is how far across the chart, from 0 to 1.
pub fn Plot.time_at(self, part: F64) -> Int {
  @start + (part * F64(@span)).to_int_clamped(0, @span)
}

// As an SVG polyline's points.
pub fn Plot.line(self, samples: [Sample], share: fn(Sample) -> F64) -> Text {
  samples.map(sample => "{@x(sample.at)},{@y(share(sample))}").join(" ")
}

// The times at which days 1, 4, 7 and so on begin, for those that are on the chart.
pub fn Plot.day_marks(self) -> List<Int> {
  first = max(@start, 0).ceil_div(3 * day) * 3 * day
  List.filled_by(6, i => first + i * 3 * day).filter(time => @x(time) < 95.0)
}

// Where the labels go, if this many letters fit across the chart.
pub fn Plot.strip(self, letters: F64) -> Strip {
  letter = (F64(@span) / letters).ceil().to_int_clamped(0, @span)
  Strip { left: @start, right: @start + @span, letter: Size(letter) }
}
