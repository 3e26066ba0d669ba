// The two checks of a row's time: that it's in place, and that it isn't averaged across an edge.
import decimal
import server/scenarios
import ./client { is_refusal_at, is_refusal_of, run_count, split_of, upload, with_server }
import ./inputs {
  ExtraMs, IntervalMs, QuietMs, by_time, export_fields, export_lines, export_table, export_with,
  has_export_step, has_usual_step, one_step_currents, table_fields, timed_table,
}

with scenarios

test "a row that's half an interval or more out of place is refused by its line" {
  with_server(() => {
    expect is_refusal_at(upload(export_with(6, []), export_fields), "time_column", 6)
    repeated = upload(export_with(6, [export_lines[5], export_lines[5]]), export_fields)
    expect is_refusal_at(repeated, "time_column", 7)
    too_fast = upload(export_table, export_fields, [("sample_rate_hz", "250")])
    expect is_refusal_at(too_fast, "time_column", 7)
    for time in ["0.0175", "0.0125"] {
      reply = upload(export_table.replace("0.015,", "{time},"), export_fields)
      expect is_refusal_at(reply, "time_column", 8)
    }

    for time in ["0.0174", "0.0126"] {
      expect has_export_step(upload(export_table.replace("0.015,", "{time},"), export_fields))
    }

    expect has_export_step(upload(export_table.replace("\n0.", "\n100."), export_fields))
  })
}

fn percent_window(percent: Str) -> List<(Str, Str)> {
  [("window_percent", percent), ("window_samples", "")]
}

test "a rounded rate is refused if the time column shows that it averages an edge's sample" {
  rows = List.filled_by(8_000, at => "{decimal.text(6 * at, 3)},{one_step_currents[at % 8]}\n")
  file = "T,I\n" + rows.join("")
  with_server(() => {
    timed = by_time + [("frequency_hz", "1000/48")]
    rounded = upload(file, table_fields, timed + [("sample_rate_hz", "166.667")])
    expect is_refusal_at(rounded, "time_column", 6)
    whole =
      upload(file, table_fields, timed + [("sample_rate_hz", "166.666")] + percent_window("100"))
    expect is_refusal_at(whole, "time_column", 6) and run_count() == 0

    for rate in ["1000/6", "166.666"] {
      expect split_of(upload(file, table_fields, timed + [("sample_rate_hz", rate)])).0
        == List.filled_by(1_000, at => "{5 * at - 200} 105 -45 150")
    }

    untimed =
      upload(file, table_fields, [("frequency_hz", "1000/48"), ("sample_rate_hz", "166.667")])
    expect split_of(untimed).0 == List.filled_by(999, at => "{5 * at - 200} -4450 4480 -8930")
  })
}

test "an averaged row that's timed at or past its closing edge is refused by its line" {
  whole_seconds = each("0", "100")
  with_server(() => {
    for (time, is_inside) in [("015", true), ("0159", true), ("016", false), ("017", false)] {
      file = timed_table.replace("0.015,", "0.{time},").replace("\n0.", "\n{whole_seconds}.")
      reply = upload(file, table_fields, by_time + [("frequency_hz", "1000/32")])
      if is_inside {
        expect split_of(reply) == (["-200 105 -275 380"], 2)
      } else {
        expect is_refusal_at(reply, "time_column", 5)
      }
    }
  })
}

test "a row may be timed across an edge, unless it's averaged" {
  with_server(() => {
    for time in ["0.019,", "0.021,"] {
      expect has_usual_step(upload(timed_table.replace("0.020,", time), table_fields, by_time))
    }

    late = upload(
      timed_table.replace("0.020,", "0.021,"),
      table_fields,
      by_time + [("quiet_time_s", "0.001")],
    )
    expect is_refusal_at(late, "time_column", 6)
  })
}

type Window = whole | last_half | last_one

fn Window.fields(self) -> List<(Str, Str)> {
  match self {
    :whole => percent_window("100")
    :last_half => percent_window("50")
    :last_one => [("window_samples", "1")]
  }
}

// This instrument is set in milliseconds, and takes each sample up to half an interval early or
// late. Its file ends in a partial period.
test "a timed table is accepted just if each averaged row was taken inside its half-period" (
  quiet: QuietMs,
  extra: ExtraMs,
  interval: IntervalMs,
  window: Window,
  start: i16,
  errors: List<i8>,
) {
  half = 2 * interval + extra % (2 * interval)
  due = List.filled_by((quiet + 5 * half).ceil_div(interval), at => at * interval)
  drawn = errors.map<Int>(error => error % interval.ceil_div(2)) + [0]
  taken = List.filled_by(due.size, at => if at == 0 { 0 } else { due[at] + drawn[at % drawn.size] })
  rows = taken.map(ms => "{start + ms}e-3,1\n")

  var bad_lines = List<Int>()
  for index in 0..4 {
    (opens, closes) = (quiet + index * half, quiet + (index + 1) * half)
    for at, ms in due {
      is_averaged = opens < ms < closes and match window {
        :whole => true
        :last_half => 2 * (closes - ms) <= half
        :last_one => closes - ms <= interval
      }

      if is_averaged and not (opens < taken[at] < closes) { bad_lines.push(at + 3) }
    }
  }

  with_server(() => {
    reply = upload(
      "A note\nT,I\n" + rows.join(""),
      table_fields,
      by_time
        + [
          ("frequency_hz", "1000/{2 * half}"),
          ("sample_rate_hz", "1000/{interval}"),
          ("quiet_time_s", "{quiet}e-3"),
        ]
        + window.fields(),
    )
    if bad_lines.first() is some(line) {
      expect is_refusal_at(reply, "time_column", line)
    } else {
      expect split_of(reply).0 == ["-200 1 1 0", "-195 1 1 0"]
    }
  })
}

test "any other refusal comes before that of a row that's timed at an edge" {
  with_server(() => {
    (file, timed) =
      (timed_table.replace("0.015,", "0.016,"), by_time + [("frequency_hz", "1000/32")])
    expect is_refusal_at(upload("{file}oops", table_fields, timed), "file", 11)
    expect is_refusal_at(upload("{file}#N/A", table_fields, timed), "file", 11)
    expect is_refusal_at(upload("{file}1,1", table_fields, timed), "time_column", 11)
    too_many = upload(file, table_fields, timed + [("window_samples", "4")])
    expect is_refusal_of(too_many, "window_samples")
    expect upload(file.cut_text("0.020").0, table_fields, timed)
      .contains("less than one whole period")
  })
}

test "a row that's timed at an edge is refused above a comment, and on the upload page" {
  (file, timed) = (timed_table.replace("0.015,", "0.016,"), by_time + [("frequency_hz", "1000/32")])
  with_server(() => {
    expect is_refusal_at(upload("{file}# end", table_fields, timed), "time_column", 5)

    form = upload(file, table_fields, timed, to: "/upload")
    expect form.status() == 400 and form.contains("time_column: line 5 would be averaged")
    expect form.contains(`name="frequency_hz" value="1000/32"`)
  })
}
