// What the list, a run's page and a legend say of each run.
import server/scenarios { anonymous, wait }
import ./client { changed, split_of, upload, with_server }
import ./html { details_on_page, each_between, labeled, legend_and_rows }
import ./inputs {
  corrections, count_fields, distinct_fields, export_fields, export_table, one_step, ramp_fields,
  short_ramp, two_steps, usual_fields,
}

with scenarios

test "the front page links to the newest runs, and on to older ones" {
  with_server(() => {
    expect anonymous().get("/").contains("no runs yet")
    ids = List.filled_by(
      51,
      number => upload(two_steps, usual_fields, name: "{number}.txt").text_at("id"),
    )

    first = anonymous().get("/")
    expect first.contains("/runs/{ids[50]}") and not first.contains("/runs/{ids[0]}")
    cursor = anonymous().get("/api/runs").text_at("next")
    expect first.contains(cursor)
    second = anonymous().get("/?from={cursor}")
    expect second.contains("/runs/{ids[0]}") and not second.contains("Older runs")

    // A run that was ticked on the first page is still ticked on the second.
    carried = anonymous().get("/?from={cursor}&run={ids[50]}")
    expect carried.body.contains("value=\"{ids[50]}\" checked")
      and carried.body.count(" checked") == 1
  })
}

test "a browser's failures are pages, and a program's are JSON" {
  with_server(() => {
    missing = anonymous().get("/runs/unknown")
    expect missing.status() == 404 and missing.header("content-type").starts_with("text/html")
    expect anonymous().get("/api/runs/unknown").text_at("error") == "not_found"
  })
}

test "a run's page shows each of its parameters and counts under its own name" {
  with_server(() => {
    id = upload(two_steps, distinct_fields).text_at("id")
    whole_id = upload("1\n".repeat(16_000), usual_fields).text_at("id")
    expect details_on_page(id) == [
      "Checksum: 1a73a21d",
      "Uploaded: 2027-03-01 09:00 UTC",
      "Start potential: -150.000001 mV",
      "Step height: -4.5 mV",
      "Pulse amplitude: 30 mV",
      "Frequency: 12.5 Hz",
      "Sample rate: 200 Hz",
      "Window: the last 40% of each half-period",
      "Steps: 2",
      "Samples: 35",
      "Unused: 3 samples in a partial period at the end of the file",
    ]
    expect details_on_page(whole_id).last_items(3)
      == ["Steps: 1,000", "Samples: 16,000", "Unused: none"]
  })
}

test "each row of the list shows its own run's parameters, under their headings" {
  with_server(() => {
    older = upload(two_steps, distinct_fields, name: "older.txt").text_at("id")
    wait(2h)
    newer = upload("1\n".repeat(48), usual_fields, name: "newer.txt").text_at("id")

    [header, top, bottom] = each_between(anonymous().get("/").body, "<tr>", "</tr>")
      else panic("the list has a header and two rows")
    headings = each_between(header, "<th>", "</th>")
    expect top.contains(`name="run" value="` + newer)
      and bottom.contains(`name="run" value="` + older)
    expect labeled(headings, each_between(top, "<td>", "</td>"))[1..] == [
      "File: <a href=\"/runs/{newer}\">newer.txt</a>",
      "Checksum: d8899632",
      "Uploaded: 2027-03-01 11:00 UTC",
      "Start (mV): -200",
      "Step (mV): 2.5",
      "Amplitude (mV): 25",
      "Frequency (Hz): 25",
      "Sample rate (Hz): 400",
      "Window: 25%",
      "Steps: 3",
    ]
    expect labeled(headings, each_between(bottom, "<td>", "</td>"))[1..] == [
      "File: <a href=\"/runs/{older}\">older.txt</a>",
      "Checksum: 1a73a21d",
      "Uploaded: 2027-03-01 09:00 UTC",
      "Start (mV): -150.000001",
      "Step (mV): -4.5",
      "Amplitude (mV): 30",
      "Frequency (Hz): 12.5",
      "Sample rate (Hz): 200",
      "Window: 40%",
      "Steps: 2",
    ]
  })
}

test "a count is on the run's page, in the list and in a legend, in place of the percentage" {
  (count, shown) = each(("2", "2 samples"), ("1", "1 sample"))
  with_server(() => {
    // A browser sends the percentage's input even when it's blank.
    sent = upload(
      one_step,
      count_fields,
      [("window_samples", count), ("window_percent", "")],
      to: "/upload",
    )
    id = sent.header("location").trim_prefix("/runs/")
    expect details_on_page(id)[7] == "Window: the last {shown} of each half-period"
    expect each_between(anonymous().get("/").body, "<td>", "</td>")[9] == shown

    (names, rows) = legend_and_rows([id])
    expect names[0].contains("sampled at 200 Hz, last {shown}, checksum ")
    expect not (names + rows + details_on_page(id)).any(text => text.contains("%"))
  })
}

test "a quiet time is on the run's page, in the list and in a legend, unless it's 0" {
  with_server(() => {
    ids = ["0", "0.014"]
      .map(
        quiet_time => upload(short_ramp, ramp_fields, [("quiet_time_s", quiet_time)]).text_at("id")
      )
      .list()
    expect details_on_page(ids[1]).last_items(5) == [
      "Quiet time: 0.014 s",
      "Steps: 1",
      "Samples: 12",
      "Quiet samples: 3",
      "Unused: 1 sample in a partial period at the end of the file",
    ]
    expect not anonymous().get("/runs/{ids[0]}").contains("Quiet")

    (names, rows) = legend_and_rows(ids)
    expect names[1].contains("last 100%, quiet time 0.014 s, ") and not names[0].contains("quiet")
    expect rows[0].contains("Quiet time: 0.014 s") and not rows[1].contains("Quiet")
  })
}

test "a run whose sample rate was corrected can be told from the first" {
  with_server(() => {
    mistyped = upload(two_steps, usual_fields, [("sample_rate_hz", "420")]).text_at("id")
    (names, rows) = legend_and_rows([mistyped, upload(two_steps, usual_fields).text_at("id")])
    expect names[0] != names[1]
    expect rows[0] != rows[1]
  })
}

test "runs that differ in any one way look different in the list and in a legend" {
  with_server(() => {
    replies = [
      upload(two_steps, usual_fields),
      upload("{two_steps}1\n", usual_fields),
      upload(two_steps, usual_fields, name: "again.txt"),
    ] + corrections.map(((field, value)) => upload(two_steps, usual_fields, [(field, value)]))
    ids = replies.map(reply => reply.text_at("id"))
    (names, rows) = legend_and_rows(ids)
    expect Set.of(names).size == ids.size
    expect Set.of(rows).size == ids.size
  })
}

test "a table in another unit is another run, which the pages tell from the first" {
  with_server(() => {
    id = upload(export_table, export_fields).text_at("id")
    other = upload(export_table, export_fields, [("current_unit", "mA")])
    expect split_of(other) == (["-200 0 0 0"], 1)

    (names, rows) = legend_and_rows([id, other.text_at("id")])
    expect names[0].contains("current column Current/A, current unit A, ")
    expect names[1].contains("current column Current/A, current unit mA, ")
    expect rows[0].contains("Current unit: mA") and rows[1].contains("Current unit: A")
    expect details_on_page(id)[8..12]
      == ["Current column: Current/A", "Current unit: A", "Time column: Time/s", "Steps: 1"]
  })
}

// Two columns of times, and two of currents.
const file_with_choices =
  "t,u,I,J\n" + List.filled_by(12, at => "{5 * at}e-3,{5 * at}e-3,{at}e-4,{-at}e-4\n").join("")

test "tables that differ in any one field are different runs, and look different" {
  fields = changed(export_fields, [("current_column", "I"), ("time_column", "t")])
  with_server(() => {
    ids = [
      ("current_column", "I"),
      ("current_column", "J"),
      ("current_unit", "uA"),
      ("time_column", "u"),
      ("time_column", ""),
      ("quiet_time_s", "0.000001"),
    ].map(change => upload(file_with_choices, fields, [change]).text_at("id"))

    (names, rows) = legend_and_rows(ids)
    expect Set.of(names).size == ids.size and Set.of(rows).size == ids.size
  })
}
