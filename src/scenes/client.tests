// How a scene starts the real server, on a simulated network, disk and clock, uploads a file to it
// and reads the reply. The files beside this one have the scenes, by subject.
import csv
import multipart
import server/scenarios { Reply, anonymous }
import ../main

pub fn with_server(scene: fn()) { scenarios.run(main.main, scene) }

// A form's text fields, as names and values.
pub type Fields = [(Str, Str)]

// Sends the file with `fields`, apart from those that `changes` replaces or adds.
pub fn upload(
  file: [u8],
  fields: Fields,
  changes: Fields = [],
  name: Str = "run.txt",
  to: Str = "/api/runs",
) -> Reply {
  post_form(to, [file_part(file, name)] + text_parts(changed(fields, changes)))
}

pub fn changed(fields: Fields, changes: Fields) -> List<(Str, Str)> {
  fields.filter(sent => not changes.any(change => change.0 == sent.0)) + changes
}

pub fn file_part(file: [u8], name: Str = "run.txt") -> multipart.Part {
  :file("file", name, "text/plain", file)
}

pub fn text_parts(fields: Fields) -> List<multipart.Part> {
  var parts = List<multipart.Part>()
  for (field, value) in fields { parts.push(:field(field, value)) }
  parts
}

pub fn post_form(path: Str, parts: [multipart.Part]) -> Reply {
  form = multipart.encode(parts) catch _ { panic("the test's form is valid") }
  post_body(path, form.content_type, form.body)
}

pub fn post_body(path: Str, content_type: Str, body: [u8]) -> Reply {
  anonymous()
    .with_header("content-type", content_type)
    .with_timeout(1m)
    .call_with_bytes("POST", path, body)
}

pub fn is_refusal_of(reply: Reply, field: Str) -> Bool {
  reply.status() == 400 and reply.text_at("field") == field
}

pub fn is_refusal_at(reply: Reply, field: Str, line_number: Int) -> Bool {
  is_refusal_of(reply, field)
    and reply.text_at("message").starts_with("{field}: line {line_number} ")
}

// Returns an accepted run's steps, as its spreadsheet has them, and its count of unused samples.
pub fn split_of(reply: Reply) -> (List<Text>, Int) {
  expect reply.status() == 201
  sheet = anonymous().get("/runs/{reply.text_at("id")}/currents.csv")
  (csv.rows(sheet.body, ',')[1..].map(row => row.join(" ")), reply.int_at("unused_samples"))
}

pub fn run_count() -> Int { anonymous().get("/api/runs").int_at("runs.size") }
