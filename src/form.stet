// Reads an upload's form. A field that was ignored could change a split, as a misspelled
// window_percent would, so one that an upload doesn't have is refused.
import error
import multipart
import streams
import system
import server/http

const field_names: List<Text> = [
  "file",
  "start_potential_mv",
  "step_height_mv",
  "pulse_amplitude_mv",
  "frequency_hz",
  "sample_rate_hz",
  "window_percent",
  "window_samples",
  "current_column",
  "current_unit",
  "heading_lines",
  "time_column",
  "quiet_time_s",
]

// Fails with a 400 that names the first unknown field, before any other complaint about a field.
pub fn read_form(request: http.Request, body: [u8]) -> multipart.Form {
  claim if succeeds {
    every field in result.fields.all { field_names.has(field.0) }
  }

  claim if succeeds {
    every file in result.files { file.header.field_name == "file" }
  }

  content_type = request.header("content-type")
  form = multipart.read_with_files(content_type, body) catch failure {
    fail unknown_field(content_type, body) else failure
  }

  stray = form.files.first_where(file => file.header.field_name != "file")?.header.field_name
    else form.fields.all.first_where(field => not field_names.has(field.0))?.0
  if stray is some(name) {
    fail unknown_field(content_type, body)
      else invalid(name, "must be sent as text, and not as a file")
  }

  form
}

// The refusal of a form's first unknown field, if it has one. This reads the whole body again.
fn unknown_field(content_type: Str?, body: [u8]) -> error.Error? {
  name = try names_sent(content_type, body).first_where(sent => not field_names.has(sent))
  invalid(name, "isn't a field of an upload")
}

// The names of a form's fields and files, in the order that they were sent. A `multipart.Form`
// doesn't keep that order, and can't be read if a value isn't UTF-8.
fn names_sent(content_type: Str?, body: [u8]) -> List<Text> {
  var reader = multipart.form(content_type, max_files: system.no_limit)
  reader.max_total_field_bytes = system.no_limit  // The route limits the whole body.

  var at: Size = 0, files = List<(Int, Text)>()
  while reader.next_file(() => streams.next_from(body, edit at)) is some(file) {
    files.push((reader.field_count(), file.field_name))
  }

  var names = reader.finish_as_bytes().map<Text>(((name, _)) => name)
  for (fields_before, name) in reverse files { names.insert(fields_before, name) }
  names
}

// A field that was left out is an empty one, which is how a browser sends a blank input.
pub fn field_text(fields: multipart.Fields, name: Str) -> Str { (fields.get(name) else "").trim() }

pub fn field<T>(fields: multipart.Fields, name: Str, parse: fn(Str) -> T?, rule: Literal) -> T {
  error.check_field(name, parse(field_text(fields, name)), rule)
}

pub spec fn typed(fields: multipart.Fields, name: Str) -> Str {
  if fields.get(name) returns some(text) { text.trim() } else { "" }
}

pub fn invalid(name: Str, take reason: error.Sentence) -> error.Error {
  error.with_field(error.bad_request(reason), name)
}
