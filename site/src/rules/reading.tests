// The samples are at 0, 10 and so on up to 100, which is the present.
const samples = List.filled_by(11, i => Sample { at: 10 * i, ours: 0.0, rival: 0.0 })
const whole = Plot { start: 0, span: 100, top: 20 }

fn after(inputs: [Input]) -> Reading {
  var reading = Reading()
  for input in inputs { reading = reading.after(input) }
  reading
}

fn shown_after(inputs: [Input]) -> Int? { after(inputs).shown(whole, samples)?.at }

test "the mouse covers a tapped or keyed reading, which comes back when it leaves" {
  pinned = each(Input.tap(20), Input.arrow(20))
  expect shown_after([pinned, :point(0.5)]) == 50
  expect shown_after([pinned, :point(0.5), :leave]) == 20
}

test "only a tapped reading outlasts the focus" {
  expect shown_after([:tap(20), :blur, :focus(100)]) == 20
  expect shown_after([:tap(20), :tap_elsewhere]) is none
  expect shown_after([:tap(20), :arrow(10), :blur]) is none
  expect shown_after([:focus(100)]) == 100 and shown_after([:focus(100), :blur]) is none
}

test "a click shows nothing once the mouse has left, but the keys step from it until a blur" {
  clicked = after([:point(0.5), :focus(100), :click(0.5, 50), :leave])
  expect clicked.shown(whole, samples) is none and clicked.step(whole, samples, 100, true) == 40
  expect clicked.after(:blur).step(whole, samples, 100, true) == 90
}
