// The curves on a run's page and in an overlay.
import server/scenarios { anonymous }
import ./client { upload, with_server }
import ./html { each_between, first_between }
import ./inputs { distinct_fields, table_fields, two_steps, usual_fields }

with scenarios

fn number(text: Str) -> F64 { text.to_float() else panic("a plot's numbers can be read") }

// Reads a place on the plot off an axis, by its first and last ticks' labels. The axis is that of
// the labels that have `mark`, and `attribute` is where each says its own place.
fn read_off(html: Str, mark: Str, attribute: Str, place: Str) -> F64 {
  ticks = each_between(html, "<text ", "</text>").filter(tick => tick.contains(mark)).map(tick => {
    (number(first_between(tick, attribute, "'")), number(first_between(tick, ">", "<")))
  })

  (first, last) = (ticks[0], ticks[ticks.size - 1])
  first.1 + (last.1 - first.1) * (number(place) - first.0) / (last.0 - first.0)
}

// Reads a plot as a chemist does. For each name in the legend, it finds the one curve that's drawn
// in that style, and reads its points off the axes.
fn legend_with_points(html: Str) -> List<Text> {
  expect html.contains("Potential (mV)") and html.contains("Current (pA)")
  expect html.count("<g ") == html.count("<li>")
  each_between(html, "<li>", "</li>").map(entry => {
    name = first_between(entry, "</svg> ", "<")
    curves = each_between(html, "<g class='{first_between(entry, `class="`, `"`)}'>", "</g>")
    expect curves.size == 1 and first_between(curves[0], "<title>", "</title>") == name

    points = first_between(curves[0], "points='", "'").split(' ').map(point => {
      [x, y] = point.split(',').list() else panic("a point has two numbers")
      mv = read_off(html, "y='462'", "x='", x)
      pa = read_off(html, "text-anchor='end'", " y='", y)
      "{pa.to_fixed(0)} at {mv.to_fixed(1)}"
    })

    "{name}: {points.join(", ")}"
  })
}

test "each curve on a run's page is the current that the legend calls it" {
  with_server(() => {
    id = upload(two_steps, usual_fields).text_at("id")
    expect legend_with_points(anonymous().get("/runs/{id}").body) == [
      "Forward: 105 at -200.0, 401 at -197.5",
      "Reverse: -45 at -200.0, -301 at -197.5",
      "Difference: 150 at -200.0, 702 at -197.5",
    ]
  })
}

test "a plot's axis is in the unit that suits its currents" {
  file = "I\n900\n50\n11\n10\n-900\n-50\n-5\n-4\n900\n"
  with_server(() => {
    for (unit, shown) in [("pA", "pA"), ("nA", "nA"), ("uA", "µA"), ("mA", "mA")] {
      id = upload(file, table_fields, [("current_unit", unit)]).text_at("id")
      expect anonymous().get("/runs/{id}").contains("Current ({shown})")
    }
  })
}

test "each curve in an overlay is the run that the legend calls it" {
  with_server(() => {
    a = upload(two_steps, usual_fields, name: "a.txt").text_at("id")
    b = upload(two_steps, distinct_fields, name: "b.txt").text_at("id")
    html = anonymous().get("/overlay?run={b}&run={a}&current=forward").body
    expect html.contains("<h1>Forward current</h1>")
    expect legend_with_points(html) == [
      "b.txt (from -150.000001 mV by -4.5 mV, 30 mV pulses at 12.5 Hz, sampled at 200 Hz, last 40%, "
        + "checksum 1a73a21d, 2027-03-01 09:00 UTC): 120 at -150.0, 417 at -154.5",
      "a.txt (from -200 mV by 2.5 mV, 25 mV pulses at 25 Hz, sampled at 400 Hz, last 25%, "
        + "checksum 1a73a21d, 2027-03-01 09:00 UTC): 105 at -200.0, 401 at -197.5",
    ]
  })
}

test "an overlay draws the chosen current of each run, on shared axes" {
  with_server(() => {
    a = upload(two_steps, usual_fields, name: "a.txt").text_at("id")
    b = upload(two_steps, usual_fields, [("step_height_mv", "-2.5")], name: "b.txt").text_at("id")

    // The axes run from -202.5 to -197.5 mV, and from 100 to 800 pA.
    both = anonymous().get("/overlay?run={a}&run={b}&run={a}")
    expect both.body.count("<polyline") == 2 and both.contains("a.txt") and both.contains("b.txt")
    expect both.contains("505,409.6 930,74.5") and both.contains("505,409.6 80,74.5")

    // Here the currents run from -350 to 0 pA.
    expect anonymous().get("/overlay?run={a}&current=reverse").contains("80,69.6 930,380.5")
  })
}

test "an overlay needs from 1 to 16 runs that exist" {
  with_server(() => {
    runs = List.filled_by(
      17,
      number => "run={upload(two_steps, usual_fields, name: "{number}").text_at("id")}",
    )
    expect anonymous().get("/overlay?{runs[..16].join("&")}").body.count("<polyline") == 16
    expect anonymous().get("/overlay?{runs.join("&")}").status() == 400
    expect anonymous().get("/overlay").status() == 400
    expect anonymous().get("/overlay?{runs[0]}&current=sideways").status() == 400
    expect anonymous().get("/overlay?{runs[0]}&run=unknown").status() == 404
  })
}
