// These tests run the real server on a simulated network, disk and clock.
import codec
import multipart
import sha256
import server/scenarios { Reply, anonymous }

with scenarios

fn with_server(scene: fn()) { scenarios.run(main, scene) }

fn post_form(path: Str, parts: [multipart.Part]) -> Reply {
  form = multipart.encode(parts) catch _ { panic("the test's form is valid") }
  anonymous()
    .with_header("content-type", form.content_type)
    .call_with_bytes("POST", path, form.body)
}

test "an upload is stored with its file" {
  with_server(() => {
    reply = post_form("/api/runs", [:file("file", "run.txt", "text/plain", "1\n2\n")])
    expect reply.status() == 201
    expect reply.text_at("file_name") == "run.txt"
    expect reply.text_at("file_sha256") == codec.hex(sha256.sha256("1\n2\n"))
  })
}

test "an upload needs a file" {
  with_server(() => {
    reply = post_form("/api/runs", [:field("note", "no file")])
    expect reply.status() == 400 and reply.text_at("field") == "file"
  })
}
