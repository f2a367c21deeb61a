// What the chart remembers: the outdated shares of the last two weeks, and what was done in them.
import ./catalog { Section }
import ./clock { day, hour }
import ./docs { Widget }

pub const length = 14 * day

// The share of searches that were outdated, with the new crawler and with the old.
pub data Sample { at: Int, ours: F64, rival: F64 }

pub type Deed = takeover | release(Text) | move(Section) | widget(Widget) | budget(Int) | habits

pub data Event { at: Int, deed: Deed }

pub type History { pub readonly samples: List<Sample>, pub readonly events: List<Event> }

pub fn History.new() -> History { History { samples: [], events: [] } }

pub fn History.add_sample(edit self, sample: Sample) {
  @samples.push(sample)
  @samples.retain(other => other.at >= sample.at - length)
  @events.retain(event => event.at >= sample.at - length)
}

// Dragging a slider sets many budgets in a row, so a setting replaces one that was just made.
pub fn History.add_event(edit self, at: Int, take deed: Deed) {
  // Only a budget can lose its flag, and only to another that's set at the same moment.
  claim every event in old @events {
    @events.has(event) or (event.at == at and (event.deed, deed) is (:budget(_), :budget(_)))
  }

  if @events.last() is some(last)
      and at - last.at < 6 * hour
      and (last.deed, deed) is (:budget(_), :budget(_)) | (:habits, :habits) {
    @events.pop()
  }

  @events.push(Event { at, deed })
}

pub fn nearest(samples: [Sample], time: Int) -> Sample? {
  samples.reversed().min_by(sample => (sample.at - time).abs())
}
