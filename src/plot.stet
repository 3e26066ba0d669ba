// Draws currents against potential, as SVG. Floats are only used here, to place things on the page.
import markup
import ./split { Step }

pub table Current | title: Str {
  forward         | "Forward"
  reverse         | "Reverse"
  difference      | "Difference"
}

fn Current.of(self, step: Step) -> Int {
  match self {
    :forward => step.forward_pa
    :reverse => step.reverse_pa
    :difference => step.difference_pa
  }
}

data Point { mv: F64, pa: F64 }
pub type Curve { label: Text, points: List<Point> }

pub fn Curve.new(label: Str, steps: [Step], current: Current) -> Curve {
  require not steps.is_empty()

  points = steps.map(step => Point { mv: F64(step.potential_mv), pa: F64(current.of(step)) })
  Curve { label, points: thinned(points) }
}

// The plotting area's edges, in the SVG's own units.
const left = 80.0
const right = 930.0
const top = 15.0
const bottom = 440.0

const max_slices = 1_000

// A long run has many steps to a pixel. This keeps the lowest and highest point of each slice of
// the sweep, so that no peak is lost, and the sweep's two ends.
fn thinned(points: [Point]) -> List<Point> {
  if points.size <= 2 * max_slices { return points }

  var kept: List<Point> = [points[0]]
  for slice in points.chunks(points.size.ceil_div(max_slices)) {
    lowest = slice.find_min_by(point => point.pa) else panic("a slice isn't empty")
    highest = slice.find_max_by(point => point.pa) else panic("a slice isn't empty")
    kept.push(slice[min(lowest, highest)])
    kept.push(slice[max(lowest, highest)])
  }

  kept.push(points[points.size - 1])
  kept
}

// An axis has a tick at each multiple of `spacing` from `first` to `last`. The spacing is 1, 2 or 5
// times a power of ten.
data Axis { first: Int, last: Int, spacing: F64 }

fn Axis.covering(values: [F64]) -> Axis {
  var low = values.min_by(value => value) else panic("a curve has a point")
  var high = values.max_by(value => value) else panic("a curve has a point")
  if low == high {
    margin = max(low.abs() / 10.0, 1.0)
    low -= margin
    high += margin
  }

  rough = (high - low) / 10.0
  power = F64(10).pow(rough.log10().floor())
  spacing = power * ([1.0, 2.0, 5.0].first_where(factor => factor * power >= rough) else 10.0)
  Axis { first: whole((low / spacing).floor()), last: whole((high / spacing).ceil()), spacing }
}

fn whole(number: F64) -> Int {
  number.to_int() else panic("potentials and currents are bounded")
}

fn Axis.value(self, tick: Int) -> F64 { F64(tick) * @spacing }

// Returns where `value` is drawn, on an axis that runs from `start` to `end` on the page.
fn Axis.place(self, value: F64, start: F64, end: F64) -> F64 {
  position = start + (end - start) * (value / @spacing - F64(@first)) / F64(@last - @first)
  (position * 10.0).round() / 10.0
}

// Writes a tick's value in multiples of `unit`, with just enough places to tell it from the next.
fn Axis.label(self, tick: Int, unit: F64) -> Text {
  places = whole((-(@spacing / unit).log10() - 0.01).ceil())
  (@value(tick) / unit).to_fixed(max(places, 0))
}

table AxisUnit | symbol: Str | picoamps: F64 {
  pico         | "pA"        | 1.0
  nano         | "nA"        | 1e3
  micro        | "µA"        | 1e6
  milli        | "mA"        | 1e9
}

fn AxisUnit.for_axis(axis: Axis) -> AxisUnit {
  largest = axis.value(max(axis.first.abs(), axis.last.abs()))
  AxisUnit.all.last_where(unit => unit.picoamps <= largest) else :pico
}

// style.html has a color and a dash pattern for this many curves.
pub const max_curves = 16

pub fn draw(curves: [Curve]) -> Html {
  require 1 <= curves.size <= max_curves

  across = Axis.covering(curves.flat_map(curve => curve.points.map(point => point.mv)))
  up = Axis.covering(curves.flat_map(curve => curve.points.map(point => point.pa)))
  var lines = List<Html>(), legend = List<Html>()
  for index, curve in curves {
    lines.push(
      "<g class='curve curve-{index}'><title>{curve.label}</title>{line(curve, across, up)}</g>"
    )
    legend.push("""
      <li><svg width="32" height="10" class="curve curve-{index}"><path d="M2 5H30"/></svg> {curve.label}</li>
      """)
  }

  """
    <svg class="plot" viewBox="0 0 960 500" role="img" aria-label="Current against potential">
      {grid(across, up)}{lines}
    </svg>
    <ul class="legend">{legend}</ul>
    """
}

fn line(curve: Curve, across: Axis, up: Axis) -> Html {
  places = curve.points.map(
    point => (across.place(point.mv, left, right), up.place(point.pa, bottom, top))
  )
  if places is [(x, y)] { return "<circle cx='{x}' cy='{y}' r='3'/>" }

  points = places.map(((x, y)) => "{x},{y}").join(" ")
  "<polyline points='{points}'/>"
}

fn grid(across: Axis, up: Axis) -> List<Html> {
  unit = AxisUnit.for_axis(up)
  var parts: List<Html> = [
    "<text x='505' y='490' text-anchor='middle'>Potential (mV)</text>",
    "<text transform='translate(16 228) rotate(-90)' text-anchor='middle'>Current ({unit.symbol})</text>",
  ]

  for tick in across.first..=across.last {
    x = across.place(across.value(tick), left, right)
    parts.push("<line x1='{x}' y1='{top}' x2='{x}' y2='{bottom}'/>")
    parts.push(
      "<text x='{x}' y='{bottom + 22.0}' text-anchor='middle'>{across.label(tick, 1.0)}</text>"
    )
  }

  for tick in up.first..=up.last {
    y = up.place(up.value(tick), bottom, top)
    parts.push("<line x1='{left}' y1='{y}' x2='{right}' y2='{y}'/>")
    parts.push(
      "<text x='{left - 8.0}' y='{y}' dy='5' text-anchor='end'>{up.label(tick, unit.picoamps)}</text>"
    )
  }

  parts
}
