// What the JSON and the downloads give for a run.
import codec
import csv
import sha256
import server/scenarios { anonymous }
import ./client { is_refusal_of, upload, with_server }
import ./inputs { distinct_fields, two_steps, usual_fields }

with scenarios

test "an upload is stored with its file and parameters" {
  with_server(() => {
    reply = upload(two_steps, usual_fields, [("frequency_hz", " 25.0 ")])
    expect reply.status() == 201
    expect reply.text_at("file_name") == "run.txt"
    expect reply.text_at("file_sha256") == codec.hex(sha256.sha256(two_steps))
    expect reply.json_at("parameters")
      == `{"start_potential_mv":-200.000000,"step_height_mv":2.500000,`
        + `"pulse_amplitude_mv":25.000000,"frequency_hz":25.000,"sample_rate_hz":400.000,"window_percent":25}`
  })
}

test "the API gives each of a run's parameters under its own name" {
  with_server(() => {
    id = upload(two_steps, distinct_fields).text_at("id")
    sent = `{"start_potential_mv":-150.000001,"step_height_mv":-4.500000,`
      + `"pulse_amplitude_mv":30.000000,"frequency_hz":12.500,"sample_rate_hz":200.000,"window_percent":40}`
    expect anonymous().get("/api/runs/{id}").json_at("parameters") == sent
    expect anonymous().get("/api/runs").json_at("runs.0.parameters") == sent
  })
}

test "runs are listed newest first, in pages, and refused ones aren't" {
  with_server(() => {
    for number in 1..=51 {
      expect upload(two_steps, usual_fields, name: "{number}.txt").status() == 201
    }

    expect upload("oops", usual_fields).status() == 400

    first = anonymous().get("/api/runs")
    expect first.int_at("runs.size") == 50 and first.text_at("runs.0.file_name") == "51.txt"
    second = anonymous().get("/api/runs?from={first.text_at("next")}")
    expect second.int_at("runs.size") == 1 and second.text_at("runs.0.file_name") == "1.txt"
    expect second.json_at("next") == "null"
  })
}

test "the currents download as a spreadsheet" {
  with_server(() => {
    sheet = anonymous().get("/runs/{upload(two_steps, usual_fields).text_at("id")}/currents.csv")
    expect sheet.header("content-disposition").contains("run-currents.csv")
    expect csv.rows(sheet.body, ',') == [
      ["potential_mV", "forward_pA", "reverse_pA", "difference_pA"],
      ["-200", "105", "-45", "150"],
      ["-197.5", "401", "-301", "702"],
    ]
    expect anonymous().get("/runs/unknown/currents.csv").status() == 404
  })
}

test "the spreadsheet keeps the smallest potentials and the largest currents exact" {
  with_server(() => {
    period = "1e12\n".repeat(8) + "-999999999999\n".repeat(8)
    across_zero = [("start_potential_mv", "0.000001"), ("step_height_mv", "-0.000001")]
    id = upload(period.repeat(3), usual_fields, across_zero).text_at("id")
    expect csv.rows(anonymous().get("/runs/{id}/currents.csv").body, ',')[1..] == [
      ["0.000001", "1000000000000", "-999999999999", "1999999999999"],
      ["0", "1000000000000", "-999999999999", "1999999999999"],
      ["-0.000001", "1000000000000", "-999999999999", "1999999999999"],
    ]
  })
}

test "the original file downloads byte for byte, whatever its name" {
  with_server(() => {
    file = concat(["# 5 ", [0xb5], "M\r\n", two_steps])
    for name in ["run.html", "../../journal", `5 µM "fresh".txt`, ".", "a".repeat(1_000)] {
      id = upload(file, usual_fields, name: name).text_at("id")
      download = anonymous().get("/runs/{id}/original")
      expect download.bytes() == file
      expect download.header("content-disposition").starts_with("attachment")
      expect anonymous().get("/runs/{id}/currents.csv").status() == 200
    }

    expect is_refusal_of(upload(file, usual_fields, name: "a".repeat(1_001)), "file")
    expect anonymous().get("/runs/unknown/original").status() == 404
  })
}
