// The labels of the chart's flags. Flags that are too close for a label each share one.
import ./history { Deed, Event }

// The strip above the chart. Places and widths are in the chart's own unit, which is seconds, and
// every letter has the same width.
pub data Strip { left: Int, right: Int, letter: Size }

// It covers the flags in `first..end`. It names the one at `named`, and counts the others.
pub data Label { first: Size, end: Size, named: Size, left: Int = 0, right: Int = 0 }

pub fn Label.is_shared(self) -> Bool { @end - @first > 1 }

pub fn Label.text(self, events: [Event]) -> Text {
  name = name_of(events[@named].deed)
  if @is_shared() { "{name} +{@end - @first - 1}" } else { name }
}

fn name_of(deed: Deed) -> Text {
  match deed {
    :takeover => "Takeover"
    :release(version) => version
    :move(_) => "Move"
    :widget(_) => "Widget"
    :recrawl(_) => "Recrawl"
    :budget(visits) => "Budget {visits}"
    :habit(_, _) => "Habits"
  }
}

// How likely a deed is to be what moved the line.
table weight(deed: Deed) -> Int {
  :release(_) => 2
  :move(_)    => 1
  else        => 0
}

pub fn arrange(events: [Event], strip: Strip) -> List<Label> {
  claim are_sound(result, events, events.size, strip)

  var labels = List<Label>()
  for i in 0..events.size {
    invariant are_sound(labels, events, i, strip)

    var label = place(Label { first: i, end: i + 1, named: i }, events, strip)

    // A label that has grown may be pushed back from the right edge, and into yet another.
    while labels.last() is some(before) and label.left < before.right {
      invariant are_sound(labels, events, label.first, strip) and label.end == i + 1
      invariant names_the_cause(label, events) and is_whole(label, events, strip)

      label = place(join(before, label, events), events, strip)
      labels.pop()
    }

    labels.push(label)
  }

  labels
}

fn join(earlier: Label, later: Label, events: [Event]) -> Label {
  is_outweighed = weight(events[later.named].deed) < weight(events[earlier.named].deed)
  named = if is_outweighed { earlier.named } else { later.named }
  Label { first: earlier.first, end: later.end, named }
}

// A label begins at its first flag if it fits there, and reaches at least to its last. It has one
// letter to spare, for its margins.
fn place(label: Label, events: [Event], strip: Strip) -> Label {
  width = (label.text(events).size + 1) * strip.letter
  left = max(min(events[label.first].at, strip.right - width), strip.left)
  Label { ..label, left, right: max(left + width, min(events[label.end - 1].at, strip.right)) }
}

// All that's claimed of the labels of the first `count` flags.
spec fn are_sound(labels: [Label], events: [Event], count: Int, strip: Strip) -> Bool {
  covers_in_order(labels, count) and are_apart(labels) and every label in labels {
    names_the_cause(label, events) and is_whole(label, events, strip)
  }
}

// Each label begins where the one before it ended, so each of `count` flags has exactly one.
spec fn covers_in_order(labels: [Label], count: Int) -> Bool {
  (labels.last()?.end else 0) == count and every i, label in labels {
    label.first < label.end <= count and label.first == if i == 0 { 0 } else { labels[i - 1].end }
  }
}

// It names the latest release, or failing that the latest move, or failing that the latest flag.
spec fn names_the_cause(label: Label, events: [Event]) -> Bool {
  label.first <= label.named < label.end and every i in label.first..label.end {
    match events[label.named].deed {
      :release(_) => i <= label.named or events[i].deed is not :release(_)
      :move(_) =>
        events[i].deed is not :release(_) and (i <= label.named or events[i].deed is not :move(_))
      else => i <= label.named and events[i].deed is not :release(_) | :move(_)
    }
  }
}

// It has room for its text, and is inside the strip unless that's too narrow for this label alone.
spec fn is_whole(label: Label, events: [Event], strip: Strip) -> Bool {
  needed = (label.text(events).size + 1) * strip.letter
  label.right - label.left >= needed
    and label.left >= strip.left
    and (label.right <= strip.right or needed > strip.right - strip.left)
}

spec fn are_apart(labels: [Label]) -> Bool {
  every later in 0..labels.size {
    every earlier in 0..later { labels[earlier].right <= labels[later].left }
  }
}
