// Which fields an upload's form may have, and how one that's wrong is refused.
import multipart
import server/scenarios { Reply, anonymous }
import ./client {
  Fields, file_part, is_refusal_of, post_body, post_form, run_count, split_of, text_parts, upload,
  with_server,
}
import ./html { each_between, first_between }
import ./inputs {
  count_fields, export_fields, export_table, has_export_step, has_usual_step, one_step,
  percent_fields, two_steps, usual_fields,
}

with scenarios

test "an upload needs just one file" {
  with_server(() => {
    expect is_refusal_of(post_form("/api/runs", text_parts(usual_fields)), "file")

    two_files = [file_part(one_step), file_part(one_step)] + text_parts(count_fields)
    expect is_refusal_of(post_form("/api/runs", two_files), "file")
  })
}

// A browser sends a file input that was left empty with no file name, which `encode` won't write.
fn post_with_empty_input(input: Str, parts: [multipart.Part]) -> Reply {
  form = multipart.encode(parts + [:file(input, "to remove", "", "")])
  post_body("/api/runs", form.content_type, form.body.replace("to remove", ""))
}

test "a file input that was left empty counts as not sent" {
  with_server(() => {
    fields = text_parts(count_fields)
    expect has_usual_step(post_with_empty_input("photo", [file_part(one_step)] + fields))
    expect is_refusal_of(post_with_empty_input("file", fields), "file")
  })
}

test "a parameter that's blank, malformed or out of range is refused by name" {
  with_server(() => {
    for (field, _) in usual_fields {
      for value in ["", "fast", "1,5", "0.0000001", "100000001", "1e999"] {
        expect is_refusal_of(upload(two_steps, usual_fields, [(field, value)]), field)
      }
    }

    for field in ["pulse_amplitude_mv", "frequency_hz", "sample_rate_hz", "window_percent"] {
      for value in ["0", "-1"] {
        expect is_refusal_of(upload(two_steps, usual_fields, [(field, value)]), field)
      }
    }

    for (field, value) in [("step_height_mv", "0"), ("window_percent", "101")] {
      expect is_refusal_of(upload(two_steps, usual_fields, [(field, value)]), field)
    }
  })
}

test "a parameter may reach its limit, but not pass it" {
  with_server(() => {
    for (field, at_limit, past_limit) in [
      ("start_potential_mv", "100000", "100000.000001"),
      ("start_potential_mv", "-100000", "-100000.000001"),
      ("step_height_mv", "100000", "100000.000001"),
      ("step_height_mv", "-100000", "-100000.000001"),
      ("pulse_amplitude_mv", "100000", "100000.000001"),
      ("pulse_amplitude_mv", "0.000001", "0.0000009"),
      ("frequency_hz", "25.001", "25.0001"),
      ("sample_rate_hz", "400.001", "400.0001"),
    ] {
      expect upload(two_steps, usual_fields, [(field, at_limit)]).status() == 201
      expect is_refusal_of(upload(two_steps, usual_fields, [(field, past_limit)]), field)
    }

    frequency = ("frequency_hz", "6250000")
    fastest = upload(two_steps, usual_fields, [frequency, ("sample_rate_hz", "100000000")])
    expect fastest.status() == 201
    too_fast = upload(two_steps, usual_fields, [frequency, ("sample_rate_hz", "100000000.001")])
    expect is_refusal_of(too_fast, "sample_rate_hz")
  })
}

// Each field but the file, in the upload page's order, with a value that it may have.
const parameters: Fields = usual_fields + [
  ("window_percent", "26"),
  ("window_samples", "2"),
  ("quiet_time_s", "0.01"),
  ("current_column", "I"),
  ("current_unit", "pA"),
  ("heading_lines", "2"),
  ("time_column", "T"),
]

test "a parameter that's sent twice is refused by name" {
  with_server(() => {
    for (field, value) in parameters {
      expect is_refusal_of(upload(two_steps, usual_fields, [(field, value), (field, "50")]), field)
    }

    expect run_count() == 0
  })
}

test "a parameter that's sent as a file is refused by name, and not ignored" {
  with_server(() => {
    for (as_file, value) in parameters {
      files = [file_part(two_steps), :file(as_file, "a.txt", "", value)]
      expect is_refusal_of(post_form("/api/runs", files + text_parts(usual_fields)), as_file)

      counted = [file_part(one_step), :file(as_file, "a.txt", "", "2")] + text_parts(count_fields)
      expect is_refusal_of(post_form("/api/runs", counted), as_file)
    }
  })
}

test "a misspelled field is refused by name, before any other complaint" {
  with_server(() => {
    misspelled = [("sample_rate_hz", "200"), ("window_pct", "50")]
    expect is_refusal_of(upload(one_step, usual_fields, misspelled), "window_pct")

    form = upload(one_step, usual_fields, misspelled, to: "/upload")
    expect form.status() == 400 and form.contains("window_pct: ")
    expect form.body.contains(`name="sample_rate_hz" value="200"`)

    incomplete = usual_fields.filter(((field, _)) => field != "frequency_hz")
    expect is_refusal_of(upload(one_step, incomplete, [("window_pct", "50")]), "window_pct")
    expect run_count() == 0
  })
}

type StrayName = window_pct | frequency | files | note

// A field that an upload doesn't have, which is sent as text or as a file, before the part at
// `place`.
data Stray { name: StrayName, is_file: Bool, place: Size }

test "of any unknown fields, the first that was sent is named, whatever else is wrong" (
  first: Stray,
  others: List<Stray>,
  has_other_faults: Bool,
) {
  var parts = text_parts(usual_fields)
  parts.insert(2, file_part(two_steps))
  if has_other_faults {
    parts[0] = :field("frequency_hz", "fast")
    parts[1] = :file("file", "again.txt", "text/plain", "oops")
  }

  var names = List.filled<StrayName?>(parts.size, none)
  for stray in [first] + others.first_items(3) {
    (name, at) = (stray.name.name, stray.place % (parts.size + 1))
    parts.insert(at, if stray.is_file { :file(name, "a.txt", "", "50") } else { :field(name, "") })
    names.insert(at, stray.name)
  }

  with_server(() => {
    expect is_refusal_of(post_form("/api/runs", parts), names.filter_map(name => name)[0].name)
    expect run_count() == 0
  })
}

test "an unknown field is named even if a field's bytes aren't text, and its name is escaped" {
  with_server(() => {
    part = `--x` + "\r\ncontent-disposition: form-data; name="
    body =
      concat([part, "frequency_hz\r\n\r\n", [0xb5], "\r\n", part, "\"<b>\"\r\n\r\n\r\n--x--\r\n"])
    content_type = "multipart/form-data; boundary=x"
    expect is_refusal_of(post_body("/api/runs", content_type, body), "<b>")

    shown = post_body("/upload", content_type, body)
    expect shown.status() == 400 and shown.body.contains("&lt;b&gt;: ")
  })
}

test "a table's field that's wrong, missing or sent twice is refused by name" {
  with_server(() => {
    for (field, value) in [
      ("current_column", "current/A"),
      ("current_unit", ""),
      ("current_unit", "MA"),
      ("time_column", "Time"),
      ("time_column", "Current/A"),
      ("heading_lines", "0"),
      ("heading_lines", "6"),
      ("quiet_time_s", "-1"),
      ("quiet_time_s", "0.0000001"),
      ("quiet_time_s", "10000.000001"),
    ] {
      expect is_refusal_of(upload(export_table, export_fields, [(field, value)]), field)
      expect is_refusal_of(upload(export_table, export_fields, [(field, ""), (field, "")]), field)
    }

    no_unit = upload(export_table, usual_fields, [("current_column", "Current/A")])
    expect is_refusal_of(no_unit, "current_unit")
    named_twice = upload(export_table.replace("Potential/V", "Current/A"), export_fields)
    expect is_refusal_of(named_twice, "current_column")
    expect run_count() == 0
  })
}

test "a plain file is refused if it comes with a table's field, unless that's blank" {
  with_server(() => {
    blank = [
      ("current_column", ""),
      ("current_unit", ""),
      ("heading_lines", ""),
      ("time_column", ""),
      ("quiet_time_s", ""),
    ]
    expect split_of(upload(one_step, export_fields, blank)) == (["-200 105 -45 150"], 1)
    expect upload(one_step, percent_fields).body == upload(one_step, export_fields, blank).body
    for (field, value) in [("current_unit", "nA"), ("heading_lines", "1"), ("time_column", "t")] {
      expect is_refusal_of(upload(one_step, usual_fields, [(field, value)]), field)
    }
  })
}

test "a column's name may have 200 bytes, without the spaces around it" {
  (field, usual) = each(("current_column", "Current/A"), ("time_column", "Time/s"))
  with_server(() => {
    for name in ["x".repeat(200), "µ".repeat(100)] {
      longest = upload(export_table.replace(usual, name), export_fields, [(field, "  {name} ")])
      expect has_export_step(longest)

      refused = upload(export_table.replace(usual, "{name}x"), export_fields, [(field, "{name}x")])
      expect is_refusal_of(refused, field) and refused.contains("at most 200 bytes")
    }
  })
}

test "every input on the upload page is one that an upload takes" {
  with_server(() => {
    html = first_between(anonymous().get("/upload").body, "<form ", "</form>")
    expect each_between(html, ` name="`, `"`)
      == ["file"] + parameters.map<Text>(((field, _)) => field)
  })
}
