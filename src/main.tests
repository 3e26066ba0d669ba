// These tests run the real server on a simulated network, disk and clock.
import codec
import csv
import sha256
import tasks
import server/scenarios { Reply, anonymous, power_loss, set_disk_fault, start, wait }
import ./scenes/client { changed, is_refusal_of, run_count, split_of, upload, with_server }
import ./scenes/html { details_on_page, each_between, first_between, labeled, legend_and_rows }
import ./scenes/inputs {
  corrections, count_fields, distinct_fields, export_fields, export_table, long_ramp, one_step,
  percent_fields, ramp_fields, short_ramp, tabbed_fields, tabbed_table, two_steps, uneven_rates,
  usual_fields,
}

with scenarios

test "an upload is stored with its file and parameters" {
  with_server(() => {
    reply = upload(two_steps, usual_fields, [("frequency_hz", " 25.0 ")])
    expect reply.status() == 201
    expect reply.text_at("file_name") == "run.txt"
    expect reply.text_at("file_sha256") == codec.hex(sha256.sha256(two_steps))
    expect reply.json_at("parameters")
      == `{"start_potential_mv":-200.000000,"step_height_mv":2.500000,`
        + `"pulse_amplitude_mv":25.000000,"frequency_hz":25.000,"sample_rate_hz":400.000,"window_percent":25}`
  })
}

const two_steps_json =
  `[{"potential_mv":-200.000000,"forward_pa":105,"reverse_pa":-45,"difference_pa":150},`
    + `{"potential_mv":-197.500000,"forward_pa":401,"reverse_pa":-301,"difference_pa":702}]`

test "a run's steps and unused samples are reported, and outlast a power failure" {
  with_server(() => {
    id = upload(two_steps, usual_fields).text_at("id")
    power_loss()
    start([])
    run = anonymous().get("/api/runs/{id}")
    expect run.json_at("steps") == two_steps_json and run.int_at("step_count") == 2
    expect run.int_at("sample_count") == 35 and run.int_at("unused_samples") == 3
    expect anonymous().get("/api/runs/unknown").status() == 404
  })
}

test "the currents download as a spreadsheet" {
  with_server(() => {
    sheet = anonymous().get("/runs/{upload(two_steps, usual_fields).text_at("id")}/currents.csv")
    expect sheet.header("content-disposition").contains("run-currents.csv")
    expect csv.rows(sheet.body, ',') == [
      ["potential_mV", "forward_pA", "reverse_pA", "difference_pA"],
      ["-200", "105", "-45", "150"],
      ["-197.5", "401", "-301", "702"],
    ]
    expect anonymous().get("/runs/unknown/currents.csv").status() == 404
  })
}

test "the spreadsheet keeps the smallest potentials and the largest currents exact" {
  with_server(() => {
    period = "1e12\n".repeat(8) + "-999999999999\n".repeat(8)
    across_zero = [("start_potential_mv", "0.000001"), ("step_height_mv", "-0.000001")]
    id = upload(period.repeat(3), usual_fields, across_zero).text_at("id")
    expect csv.rows(anonymous().get("/runs/{id}/currents.csv").body, ',')[1..] == [
      ["0.000001", "1000000000000", "-999999999999", "1999999999999"],
      ["0", "1000000000000", "-999999999999", "1999999999999"],
      ["-0.000001", "1000000000000", "-999999999999", "1999999999999"],
    ]
  })
}

test "the original file downloads byte for byte, whatever its name" {
  with_server(() => {
    file = concat(["# 5 ", [0xb5], "M\r\n", two_steps])
    for name in ["run.html", "../../journal", `5 µM "fresh".txt`, ".", "a".repeat(1_000)] {
      id = upload(file, usual_fields, name: name).text_at("id")
      download = anonymous().get("/runs/{id}/original")
      expect download.bytes() == file
      expect download.header("content-disposition").starts_with("attachment")
      expect anonymous().get("/runs/{id}/currents.csv").status() == 200
    }

    expect is_refusal_of(upload(file, usual_fields, name: "a".repeat(1_001)), "file")
    expect anonymous().get("/runs/unknown/original").status() == 404
  })
}

test "runs are listed newest first, in pages, and refused ones aren't" {
  with_server(() => {
    for number in 1..=51 {
      expect upload(two_steps, usual_fields, name: "{number}.txt").status() == 201
    }

    expect upload("oops", usual_fields).status() == 400

    first = anonymous().get("/api/runs")
    expect first.int_at("runs.size") == 50 and first.text_at("runs.0.file_name") == "51.txt"
    second = anonymous().get("/api/runs?from={first.text_at("next")}")
    expect second.int_at("runs.size") == 1 and second.text_at("runs.0.file_name") == "1.txt"
    expect second.json_at("next") == "null"
  })
}

test "a repeat gets the first run, but other contents, names or parameters make a new one" {
  with_server(() => {
    id = upload(two_steps, usual_fields).text_at("id")
    expect upload(two_steps, usual_fields).text_at("id") == id and run_count() == 1

    _ = upload("{two_steps}1\n", usual_fields)
    _ = upload(two_steps, usual_fields, name: "again.txt")
    _ = upload(two_steps, usual_fields, [("window_percent", "50")])
    expect run_count() == 4
  })
}

test "a run that's sent again with one parameter corrected is a new run, and the first is kept" {
  with_server(() => {
    first_id = upload(two_steps, usual_fields).text_at("id")
    first = anonymous().get("/api/runs/{first_id}").body
    for at, (field, value) in corrections {
      id = upload(two_steps, usual_fields, [(field, value)]).text_at("id")
      expect id != first_id and run_count() == at + 2
      expect anonymous().get("/api/runs/{id}").json_at("parameters.{field}") == value
      expect upload(two_steps, usual_fields, [(field, value)]).text_at("id") == id
    }

    expect upload(two_steps, usual_fields).text_at("id") == first_id
    expect anonymous().get("/api/runs/{first_id}").body == first
  })
}

test "the same parameters in another spelling are a repeat" {
  with_server(() => {
    id = upload(two_steps, usual_fields).text_at("id")
    respelled =
      upload(two_steps, usual_fields, [("sample_rate_hz", "4e2"), ("window_percent", "25")])
    expect respelled.text_at("id") == id and run_count() == 1
  })
}

test "chemists who upload at once each get their own run, and a double click gets one" {
  with_server(() => {
    files = ["# ann\n{two_steps}", "# bo\n{two_steps}", "# bo\n{two_steps}"]
    ids = simulate(
      only: [],
      () => tasks.map_index(3, at => upload(files[at], usual_fields).text_at("id")),
    )
    expect ids[0] != ids[1] and ids[1] == ids[2] and run_count() == 2
    for at, id in ids {
      expect anonymous().get("/runs/{id}/original").body == files[at]
    }
  })
}

test "an upload waits until the one before it is saved, or gets 503 and can be sent again" {
  with_server(() => {
    _ = upload(two_steps, usual_fields)  // This makes the folder for files.
    set_disk_fault(:stalled("data/blobs"))
    (first, second) = tasks.all(
      () => upload(two_steps, usual_fields, name: "first.txt"),
      () => {
        wait(1s)
        reply = upload(two_steps, usual_fields, name: "second.txt")
        set_disk_fault(:ok)
        reply
      },
    )

    expect first.status() == 201 and second.status() == 503 and run_count() == 2
    expect second.header("retry-after") != ""
    expect upload(two_steps, usual_fields, name: "second.txt").status() == 201 and run_count() == 3
  })
}

test "whatever fails, an accepted run is kept whole, and a retry doesn't add another" {
  set_time_limit(120s)
  with_server(() => {
    first = simulate(() => upload(two_steps, usual_fields))
    power_loss()
    start([])
    id = upload(two_steps, usual_fields).text_at("id")
    if first.end is :status(201) { expect first.text_at("id") == id }

    expect run_count() == 1
    expect anonymous().get("/api/runs/{id}").json_at("steps") == two_steps_json
    expect anonymous().get("/runs/{id}/original").body == two_steps
  })
}

test "a browser's failures are pages, and a program's are JSON" {
  with_server(() => {
    missing = anonymous().get("/runs/unknown")
    expect missing.status() == 404 and missing.header("content-type").starts_with("text/html")
    expect anonymous().get("/api/runs/unknown").text_at("error") == "not_found"
  })
}

test "the front page links to the newest runs, and on to older ones" {
  with_server(() => {
    expect anonymous().get("/").contains("no runs yet")
    ids = List.filled_by(
      51,
      number => upload(two_steps, usual_fields, name: "{number}.txt").text_at("id"),
    )

    first = anonymous().get("/")
    expect first.contains("/runs/{ids[50]}") and not first.contains("/runs/{ids[0]}")
    cursor = anonymous().get("/api/runs").text_at("next")
    expect first.contains(cursor)
    second = anonymous().get("/?from={cursor}")
    expect second.contains("/runs/{ids[0]}") and not second.contains("Older runs")

    // A run that was ticked on the first page is still ticked on the second.
    carried = anonymous().get("/?from={cursor}&run={ids[50]}")
    expect carried.body.contains("value=\"{ids[50]}\" checked")
      and carried.body.count(" checked") == 1
  })
}

test "an overlay draws the chosen current of each run, on shared axes" {
  with_server(() => {
    a = upload(two_steps, usual_fields, name: "a.txt").text_at("id")
    b = upload(two_steps, usual_fields, [("step_height_mv", "-2.5")], name: "b.txt").text_at("id")

    // The axes run from -202.5 to -197.5 mV, and from 100 to 800 pA.
    both = anonymous().get("/overlay?run={a}&run={b}&run={a}")
    expect both.body.count("<polyline") == 2 and both.contains("a.txt") and both.contains("b.txt")
    expect both.contains("505,409.6 930,74.5") and both.contains("505,409.6 80,74.5")

    // Here the currents run from -350 to 0 pA.
    expect anonymous().get("/overlay?run={a}&current=reverse").contains("80,69.6 930,380.5")
  })
}

test "an overlay needs from 1 to 16 runs that exist" {
  with_server(() => {
    runs = List.filled_by(
      17,
      number => "run={upload(two_steps, usual_fields, name: "{number}").text_at("id")}",
    )
    expect anonymous().get("/overlay?{runs[..16].join("&")}").body.count("<polyline") == 16
    expect anonymous().get("/overlay?{runs.join("&")}").status() == 400
    expect anonymous().get("/overlay").status() == 400
    expect anonymous().get("/overlay?{runs[0]}&current=sideways").status() == 400
    expect anonymous().get("/overlay?{runs[0]}&run=unknown").status() == 404
  })
}

test "a run's page shows each of its parameters and counts under its own name" {
  with_server(() => {
    id = upload(two_steps, distinct_fields).text_at("id")
    whole_id = upload("1\n".repeat(16_000), usual_fields).text_at("id")
    expect details_on_page(id) == [
      "Checksum: 1a73a21d",
      "Uploaded: 2027-03-01 09:00 UTC",
      "Start potential: -150.000001 mV",
      "Step height: -4.5 mV",
      "Pulse amplitude: 30 mV",
      "Frequency: 12.5 Hz",
      "Sample rate: 200 Hz",
      "Window: the last 40% of each half-period",
      "Steps: 2",
      "Samples: 35",
      "Unused: 3 samples in a partial period at the end of the file",
    ]
    expect details_on_page(whole_id).last_items(3)
      == ["Steps: 1,000", "Samples: 16,000", "Unused: none"]
  })
}

test "each row of the list shows its own run's parameters, under their headings" {
  with_server(() => {
    older = upload(two_steps, distinct_fields, name: "older.txt").text_at("id")
    wait(2h)
    newer = upload("1\n".repeat(48), usual_fields, name: "newer.txt").text_at("id")

    [header, top, bottom] = each_between(anonymous().get("/").body, "<tr>", "</tr>")
      else panic("the list has a header and two rows")
    headings = each_between(header, "<th>", "</th>")
    expect top.contains(`name="run" value="` + newer)
      and bottom.contains(`name="run" value="` + older)
    expect labeled(headings, each_between(top, "<td>", "</td>"))[1..] == [
      "File: <a href=\"/runs/{newer}\">newer.txt</a>",
      "Checksum: d8899632",
      "Uploaded: 2027-03-01 11:00 UTC",
      "Start (mV): -200",
      "Step (mV): 2.5",
      "Amplitude (mV): 25",
      "Frequency (Hz): 25",
      "Sample rate (Hz): 400",
      "Window: 25%",
      "Steps: 3",
    ]
    expect labeled(headings, each_between(bottom, "<td>", "</td>"))[1..] == [
      "File: <a href=\"/runs/{older}\">older.txt</a>",
      "Checksum: 1a73a21d",
      "Uploaded: 2027-03-01 09:00 UTC",
      "Start (mV): -150.000001",
      "Step (mV): -4.5",
      "Amplitude (mV): 30",
      "Frequency (Hz): 12.5",
      "Sample rate (Hz): 200",
      "Window: 40%",
      "Steps: 2",
    ]
  })
}

test "the API gives each of a run's parameters under its own name" {
  with_server(() => {
    id = upload(two_steps, distinct_fields).text_at("id")
    sent = `{"start_potential_mv":-150.000001,"step_height_mv":-4.500000,`
      + `"pulse_amplitude_mv":30.000000,"frequency_hz":12.500,"sample_rate_hz":200.000,"window_percent":40}`
    expect anonymous().get("/api/runs/{id}").json_at("parameters") == sent
    expect anonymous().get("/api/runs").json_at("runs.0.parameters") == sent
  })
}

fn number(text: Str) -> F64 { text.to_float() else panic("a plot's numbers can be read") }

// Reads a place on the plot off an axis, by its first and last ticks' labels. The axis is that of
// the labels that have `mark`, and `attribute` is where each says its own place.
fn read_off(html: Str, mark: Str, attribute: Str, place: Str) -> F64 {
  ticks = each_between(html, "<text ", "</text>").filter(tick => tick.contains(mark)).map(tick => {
    (number(first_between(tick, attribute, "'")), number(first_between(tick, ">", "<")))
  })

  (first, last) = (ticks[0], ticks[ticks.size - 1])
  first.1 + (last.1 - first.1) * (number(place) - first.0) / (last.0 - first.0)
}

// Reads a plot as a chemist does. For each name in the legend, it finds the one curve that's drawn
// in that style, and reads its points off the axes.
fn legend_with_points(html: Str) -> List<Text> {
  expect html.contains("Potential (mV)") and html.contains("Current (pA)")
  expect html.count("<g ") == html.count("<li>")
  each_between(html, "<li>", "</li>").map(entry => {
    name = first_between(entry, "</svg> ", "<")
    curves = each_between(html, "<g class='{first_between(entry, `class="`, `"`)}'>", "</g>")
    expect curves.size == 1 and first_between(curves[0], "<title>", "</title>") == name

    points = first_between(curves[0], "points='", "'").split(' ').map(point => {
      [x, y] = point.split(',').list() else panic("a point has two numbers")
      mv = read_off(html, "y='462'", "x='", x)
      pa = read_off(html, "text-anchor='end'", " y='", y)
      "{pa.to_fixed(0)} at {mv.to_fixed(1)}"
    })

    "{name}: {points.join(", ")}"
  })
}

test "each curve on a run's page is the current that the legend calls it" {
  with_server(() => {
    id = upload(two_steps, usual_fields).text_at("id")
    expect legend_with_points(anonymous().get("/runs/{id}").body) == [
      "Forward: 105 at -200.0, 401 at -197.5",
      "Reverse: -45 at -200.0, -301 at -197.5",
      "Difference: 150 at -200.0, 702 at -197.5",
    ]
  })
}

test "each curve in an overlay is the run that the legend calls it" {
  with_server(() => {
    a = upload(two_steps, usual_fields, name: "a.txt").text_at("id")
    b = upload(two_steps, distinct_fields, name: "b.txt").text_at("id")
    html = anonymous().get("/overlay?run={b}&run={a}&current=forward").body
    expect html.contains("<h1>Forward current</h1>")
    expect legend_with_points(html) == [
      "b.txt (from -150.000001 mV by -4.5 mV, 30 mV pulses at 12.5 Hz, sampled at 200 Hz, last 40%, "
        + "checksum 1a73a21d, 2027-03-01 09:00 UTC): 120 at -150.0, 417 at -154.5",
      "a.txt (from -200 mV by 2.5 mV, 25 mV pulses at 25 Hz, sampled at 400 Hz, last 25%, "
        + "checksum 1a73a21d, 2027-03-01 09:00 UTC): 105 at -200.0, 401 at -197.5",
    ]
  })
}

test "a run whose sample rate was corrected can be told from the first" {
  with_server(() => {
    mistyped = upload(two_steps, usual_fields, [("sample_rate_hz", "420")]).text_at("id")
    (names, rows) = legend_and_rows([mistyped, upload(two_steps, usual_fields).text_at("id")])
    expect names[0] != names[1]
    expect rows[0] != rows[1]
  })
}

test "runs that differ in any one way look different in the list and in a legend" {
  with_server(() => {
    replies = [
      upload(two_steps, usual_fields),
      upload("{two_steps}1\n", usual_fields),
      upload(two_steps, usual_fields, name: "again.txt"),
    ] + corrections.map(((field, value)) => upload(two_steps, usual_fields, [(field, value)]))
    ids = replies.map(reply => reply.text_at("id"))
    (names, rows) = legend_and_rows(ids)
    expect Set.of(names).size == ids.size
    expect Set.of(rows).size == ids.size
  })
}

test "a quiet time is on the run's page, in the list and in a legend, unless it's 0" {
  with_server(() => {
    ids = ["0", "0.014"]
      .map(
        quiet_time => upload(short_ramp, ramp_fields, [("quiet_time_s", quiet_time)]).text_at("id")
      )
      .list()
    expect details_on_page(ids[1]).last_items(5) == [
      "Quiet time: 0.014 s",
      "Steps: 1",
      "Samples: 12",
      "Quiet samples: 3",
      "Unused: 1 sample in a partial period at the end of the file",
    ]
    expect not anonymous().get("/runs/{ids[0]}").contains("Quiet")

    (names, rows) = legend_and_rows(ids)
    expect names[1].contains("last 100%, quiet time 0.014 s, ") and not names[0].contains("quiet")
    expect rows[0].contains("Quiet time: 0.014 s") and not rows[1].contains("Quiet")
  })
}

test "a table in another unit is another run, which the pages tell from the first" {
  with_server(() => {
    id = upload(export_table, export_fields).text_at("id")
    other = upload(export_table, export_fields, [("current_unit", "mA")])
    expect split_of(other) == (["-200 0 0 0"], 1)

    (names, rows) = legend_and_rows([id, other.text_at("id")])
    expect names[0].contains("current column Current/A, current unit A, ")
    expect names[1].contains("current column Current/A, current unit mA, ")
    expect rows[0].contains("Current unit: mA") and rows[1].contains("Current unit: A")
    expect details_on_page(id)[8..12]
      == ["Current column: Current/A", "Current unit: A", "Time column: Time/s", "Steps: 1"]
  })
}

// Two columns of times, and two of currents.
const file_with_choices =
  "t,u,I,J\n" + List.filled_by(12, at => "{5 * at}e-3,{5 * at}e-3,{at}e-4,{-at}e-4\n").join("")

test "tables that differ in any one field are different runs, and look different" {
  fields = changed(export_fields, [("current_column", "I"), ("time_column", "t")])
  with_server(() => {
    ids = [
      ("current_column", "I"),
      ("current_column", "J"),
      ("current_unit", "uA"),
      ("time_column", "u"),
      ("time_column", ""),
      ("quiet_time_s", "0.000001"),
    ].map(change => upload(file_with_choices, fields, [change]).text_at("id"))

    (names, rows) = legend_and_rows(ids)
    expect Set.of(names).size == ids.size and Set.of(rows).size == ids.size
  })
}

fn expect_same_after_restart(replies: [Reply]) {
  paths = replies.flat_map(reply => {
    id = reply.text_at("id")
    ["/api/runs/{id}", "/runs/{id}", "/runs/{id}/currents.csv", "/runs/{id}/original"]
  })

  before = paths.map(path => anonymous().get(path).body)
  power_loss()
  start([])
  expect paths.map(path => anonymous().get(path).body) == before
}

test "runs with a table's fields or a quiet time are the same after a restart" {
  with_server(() => {
    replies = [
      upload(export_table, export_fields),
      upload(tabbed_table, tabbed_fields),
      upload(short_ramp, ramp_fields, [("quiet_time_s", "0.014")]),
    ]
    expect_same_after_restart(replies)
    expect upload(tabbed_table, tabbed_fields).body == replies[1].body and run_count() == 3
  })
}

test "uploads that differ in their window are different runs, even with the same currents" {
  with_server(() => {
    counted = upload(one_step, count_fields)
    spaced = upload(one_step, count_fields, [("window_samples", " 2 "), ("window_percent", " ")])
    expect spaced.body == counted.body

    by_percent = upload(one_step, count_fields, [("window_samples", ""), ("window_percent", "50")])
    expect split_of(by_percent) == split_of(counted) and not by_percent.contains("window_samples")
    expect upload(one_step, percent_fields).body == by_percent.body and run_count() == 2

    // Nor is a count the same as a percentage with the same number, such as the usual 25.
    for count in ["25", "", "24"] {
      reply = upload(long_ramp, count_fields, [("window_samples", count)] + uneven_rates)
      expect reply.status() == 201
    }

    expect run_count() == 5
  })
}

test "runs with a count are the same after a restart" {
  with_server(() => {
    replies = [
      upload(one_step, count_fields),
      upload(one_step, count_fields, [("window_samples", "1")]),
      upload(long_ramp, count_fields, [("window_samples", "20")] + uneven_rates),
      upload(short_ramp, count_fields, [("window_samples", "1"), ("sample_rate_hz", "150")]),
      upload(short_ramp, count_fields, [("quiet_time_s", "0.015")]),
      upload("I\n{one_step}", count_fields, [("current_column", "I"), ("current_unit", "nA")]),
    ]
    expect_same_after_restart(replies)
    expect upload(one_step, count_fields).body == replies[0].body and run_count() == 6
  })
}

test "a count is on the run's page, in the list and in a legend, in place of the percentage" {
  (count, shown) = each(("2", "2 samples"), ("1", "1 sample"))
  with_server(() => {
    // A browser sends the percentage's input even when it's blank.
    sent = upload(
      one_step,
      count_fields,
      [("window_samples", count), ("window_percent", "")],
      to: "/upload",
    )
    id = sent.header("location").trim_prefix("/runs/")
    expect details_on_page(id)[7] == "Window: the last {shown} of each half-period"
    expect each_between(anonymous().get("/").body, "<td>", "</td>")[9] == shown

    (names, rows) = legend_and_rows([id])
    expect names[0].contains("sampled at 200 Hz, last {shown}, checksum ")
    expect not (names + rows + details_on_page(id)).any(text => text.contains("%"))
  })
}
