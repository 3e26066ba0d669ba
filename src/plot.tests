import ./samples { Picoamps }
import ./sweep { Millivolts, StartPotential, StepHeight }

fn steps_of(currents: [Picoamps], start: Millivolts = 0, height: Millivolts = 10) -> List<Step> {
  List.filled_by(currents.size, at => Step {
    potential_mv: start + height * at,
    forward_pa: currents[at],
    reverse_pa: 0,
    difference_pa: currents[at],
  })
}

fn labels(values: [F64]) -> Text {
  axis = Axis.covering(values)
  List.filled_by(axis.last - axis.first + 1, at => axis.label(axis.first + at, 1.0)).join(" ")
}

test "an axis has round ticks that cover its values" {
  expect labels([-180.0, 590.0]) == "-200 -100 0 100 200 300 400 500 600"
  expect labels([0.02, 0.58]) == "0.0 0.1 0.2 0.3 0.4 0.5 0.6"
  expect labels([40.0, 40.0]) == "36 37 38 39 40 41 42 43 44"
}

test "potential rises to the right and current rises upward, in a unit that suits it" {
  svg = draw([Curve("a", steps_of([0, 5_000_000, 10_000_000]), :forward)]).into_text()
  expect svg.contains("80,440 505,227.5 930,15") and svg.contains("Current (µA)")
}

test "a run of one step is a dot" {
  expect draw([Curve("a", steps_of([0]), :forward)]).text().contains("<circle")
}

test "thinning keeps a long run's ends and its narrowest peaks, in order" {
  var currents = List.filled<Picoamps>(50_001, 0)
  currents[12_345] = 70
  currents[12_340] = -90
  points = Curve("a", steps_of(currents), :forward).points
  expect points.size <= 2 * max_slices + 2 and points.map(point => whole(point.mv)).is_sorted()
  expect points[0].mv == 0.0 and points[points.size - 1].mv == 500_000.0
  expect points.has(Point { mv: 123_450.0, pa: 70.0 })
    and points.has(Point { mv: 123_400.0, pa: -90.0 })
}

test "any run is drawn inside the plot" (
  first: Picoamps,
  rest: List<Picoamps>,
  start: StartPotential,
  height: StepHeight,
) {
  curve = Curve("a", steps_of([first] + rest, start, height), :difference)
  across = Axis.covering(curve.points.map(point => point.mv))
  up = Axis.covering(curve.points.map(point => point.pa))
  expect curve.points.all(point => left <= across.place(point.mv, left, right) <= right)
  expect curve.points.all(point => top <= up.place(point.pa, bottom, top) <= bottom)
  expect draw([curve]).text().count("<line") <= 28
}
