// What the chart remembers: the outdated shares of the last two weeks, and what was done in them.
import ./catalog { Section }
import ./clock { day, hour }
import ./docs { Widget }
import ./habits { Habit }

pub const length = 14 * day

// The share of searches that were outdated, with the new crawler and with the old.
pub data Sample { at: Int, ours: F64, rival: F64 }

pub type Deed =
  | takeover
  | release(Text)
  | move(Section)
  | widget(Widget)
  | recrawl(Section?)  // With no section, it's of the whole site.
  | budget(Int)
  | habit(Habit, is_on: Bool)

pub data Event { at: Int, deed: Deed }

pub type History { pub readonly samples: List<Sample>, pub readonly events: List<Event> }

pub fn History.new() -> History { History { samples: [], events: [] } }

pub fn History.add_sample(edit self, sample: Sample) {
  @samples.push(sample)
  @samples.retain(other => other.at >= sample.at - length)
  @events.retain(event => event.at >= sample.at - length)
}

pub fn History.add_event(edit self, at: Int, take deed: Deed) {
  claim @events == old @events + [Event { at, deed }]

  @events.push(Event { at, deed })
}

// A drag of the slider sets many budgets, and each after the first has `continues_drag`.
pub fn History.add_budget(edit self, at: Int, budget: Int, continues_drag: Bool) {
  claim @events.last() == Event { at, deed: :budget(budget) }

  // One flag at most is lost. It's a budget's, from the same moment or the same drag.
  claim @events.size >= old @events.size
  claim every event in old @events {
    @events.has(event) or (event.deed is :budget(_) and (event.at == at or continues_drag))
  }

  if @events.find_last_where(event => event.deed is :budget(_)) is some(last)
      and (continues_drag or @events[last].at == at) {
    @events.remove(last)
  }

  @add_event(at, :budget(budget))
}

pub fn nearest(samples: [Sample], time: Int) -> Sample? {
  samples.reversed().min_by(sample => (sample.at - time).abs())
}
