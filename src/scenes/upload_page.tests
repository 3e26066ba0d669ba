// The page that a chemist uploads from.
import server/scenarios { anonymous }
import ./client { run_count, upload, with_server }
import ./html { first_between }
import ./inputs { count_fields, export_fields, export_table, one_step, two_steps, usual_fields }

with scenarios

test "the upload page's form leads to the run's page" {
  with_server(() => {
    form = anonymous().get("/upload")
    for (field, _) in usual_fields { expect form.body.contains("name=\"{field}\"") }

    // A browser sends the window's input even when it's blank.
    sent = upload(two_steps, usual_fields, [("window_percent", "")], name: "<b>.txt", to: "/upload")
    expect sent.status() == 303
    shown = anonymous().get(sent.header("location"))
    expect shown.body.contains("<h1>&lt;b&gt;.txt</h1>")
    expect shown.contains("the last 25%") and shown.contains("3 samples in a partial period")
    expect shown.body.count("<polyline") == 3
    expect shown.contains("{sent.header("location")}/currents.csv")
  })
}

test "the upload page says not to round, beside the two rates" {
  with_server(() => {
    html = anonymous().get("/upload").body
    expect first_between(html, `name="pulse_amplitude_mv"`, `name="frequency_hz"`)
      .contains("Don't round the frequency or the sample rate: type 1000/30 for 30 ms.")
    expect html.count(`aria-describedby="exact"`) == 2 and html.contains(`<p id="exact">`)
  })
}

test "a refused form names the parameter, and keeps what was typed" {
  with_server(() => {
    form = upload(two_steps, usual_fields, [("sample_rate_hz", "100")], to: "/upload")
    expect form.status() == 400 and form.contains("sample_rate_hz: is too low")
    expect form.body.contains(`name="step_height_mv" value="2.5"`) and run_count() == 0
  })
}

test "a refused form keeps what was typed for both windows" {
  with_server(() => {
    for (count, percent) in [("2", "50"), ("two", ""), ("4", "")] {
      form = upload(
        one_step,
        count_fields,
        [("window_samples", count), ("window_percent", percent)],
        to: "/upload",
      )
      expect form.status() == 400 and form.contains("window_samples: ")
      expect form.body.contains("name=\"window_samples\" value=\"{count}\"")
      expect form.body.contains("name=\"window_percent\" value=\"{percent}\"")
    }
  })
}

test "a refused form keeps what was typed and chosen for a table" {
  with_server(() => {
    typed = [
      ("current_column", "I/<µA>"),
      ("heading_lines", "2"),
      ("time_column", "t"),
      ("quiet_time_s", "2.50"),
    ]
    form = upload(export_table, export_fields, typed + [("current_unit", "uA")], to: "/upload")
    expect form.status() == 400 and form.contains("current_column: ")
    for (field, value) in typed { expect form.contains("name=\"{field}\" value=\"{value}\"") }
    expect form.body.contains(`value="uA" selected`) and form.body.count(" selected") == 1
    expect not form.body.contains("<µA>") and not anonymous().get("/upload").contains("selected")
  })
}

test "another site's page can't upload" {
  with_server(() => {
    var browser = anonymous().with_cookies()
    expect browser.post_cross_site("/upload", "").status() == 403
  })
}
