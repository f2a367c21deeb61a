// The labels of the chart's flags. Flags that are too close for a label each share one.
import ./history { Deed, Event }

// It covers the flags in `first..end`. It names the one at `named`, and counts the others.
pub data Label { first: Size, end: Size, named: Size }

pub fn Label.is_shared(self) -> Bool { @end - @first > 1 }

pub fn Label.text(self, events: [Event]) -> Text {
  name = name_of(events[@named].deed)
  if @is_shared() { "{name} +{@end - @first - 1}" } else { name }
}

fn name_of(deed: Deed) -> Text {
  match deed {
    :takeover => "Takeover"
    :release(version) => version
    :move(_) => "Move"
    :widget(_) => "Widget"
    :budget(visits) => "Budget {visits}"
    :habit(_, _) => "Habits"
  }
}

// How likely a deed is to be what moved the line.
table weight(deed: Deed) -> Int {
  :release(_) => 2
  :move(_)    => 1
  else        => 0
}

// A label needs `room` seconds of the chart.
pub fn arrange(events: [Event], room: Int) -> List<Label> {
  claim covers_in_order(result, events.size)
  claim every label in result { names_the_cause(label, events) }

  var labels = List<Label>()
  for i, event in events {
    var label = Label { first: i, end: i + 1, named: i }
    if labels.last() is some(before) and event.at - events[before.first].at < room {
      label = join(before, label, events)
      labels.pop()
    }

    labels.push(label)
  }

  labels
}

fn join(earlier: Label, later: Label, events: [Event]) -> Label {
  is_outweighed = weight(events[later.named].deed) < weight(events[earlier.named].deed)
  named = if is_outweighed { earlier.named } else { later.named }
  Label { first: earlier.first, end: later.end, named }
}

// Each label begins where the one before it ended, so each of `count` flags has exactly one.
spec fn covers_in_order(labels: [Label], count: Int) -> Bool {
  (labels.last()?.end else 0) == count
    and every i, label in labels {
      label.first < label.end <= count and label.first == if i == 0 { 0 } else { labels[i - 1].end }
    }
}

// It names the latest release, or failing that the latest move, or failing that the latest flag.
spec fn names_the_cause(label: Label, events: [Event]) -> Bool {
  label.first <= label.named < label.end
    and every i in label.first..label.end {
      match events[label.named].deed {
        :release(_) => i <= label.named or events[i].deed is not :release(_)
        :move(_) =>
          events[i].deed is not :release(_) and (i <= label.named or events[i].deed is not :move(_))
        else => i <= label.named and events[i].deed is not :release(_) | :move(_)
      }
    }
}
