// Keeping runs through failures, and telling a repeat from a new run.
import tasks
import server/scenarios { Reply, anonymous, power_loss, set_disk_fault, start, wait }
import ./client { run_count, split_of, upload, with_server }
import ./inputs {
  corrections, count_fields, export_fields, export_table, long_ramp, one_step, percent_fields,
  ramp_fields, short_ramp, tabbed_fields, tabbed_table, two_steps, uneven_rates, usual_fields,
}

with scenarios

const two_steps_json =
  `[{"potential_mv":-200.000000,"forward_pa":105,"reverse_pa":-45,"difference_pa":150},`
    + `{"potential_mv":-197.500000,"forward_pa":401,"reverse_pa":-301,"difference_pa":702}]`

test "a run's steps and unused samples are reported, and outlast a power failure" {
  with_server(() => {
    id = upload(two_steps, usual_fields).text_at("id")
    power_loss()
    start([])
    run = anonymous().get("/api/runs/{id}")
    expect run.json_at("steps") == two_steps_json and run.int_at("step_count") == 2
    expect run.int_at("sample_count") == 35 and run.int_at("unused_samples") == 3
    expect anonymous().get("/api/runs/unknown").status() == 404
  })
}

fn expect_same_after_restart(replies: [Reply]) {
  paths = replies.flat_map(reply => {
    id = reply.text_at("id")
    ["/api/runs/{id}", "/runs/{id}", "/runs/{id}/currents.csv", "/runs/{id}/original"]
  })

  before = paths.map(path => anonymous().get(path).body)
  power_loss()
  start([])
  expect paths.map(path => anonymous().get(path).body) == before
}

test "runs with a table's fields or a quiet time are the same after a restart" {
  with_server(() => {
    replies = [
      upload(export_table, export_fields),
      upload(tabbed_table, tabbed_fields),
      upload(short_ramp, ramp_fields, [("quiet_time_s", "0.014")]),
    ]
    expect_same_after_restart(replies)
    expect upload(tabbed_table, tabbed_fields).body == replies[1].body and run_count() == 3
  })
}

test "runs with a count are the same after a restart" {
  with_server(() => {
    replies = [
      upload(one_step, count_fields),
      upload(one_step, count_fields, [("window_samples", "1")]),
      upload(long_ramp, count_fields, [("window_samples", "20")] + uneven_rates),
      upload(short_ramp, count_fields, [("window_samples", "1"), ("sample_rate_hz", "150")]),
      upload(short_ramp, count_fields, [("quiet_time_s", "0.015")]),
      upload("I\n{one_step}", count_fields, [("current_column", "I"), ("current_unit", "nA")]),
    ]
    expect_same_after_restart(replies)
    expect upload(one_step, count_fields).body == replies[0].body and run_count() == 6
  })
}

test "whatever fails, an accepted run is kept whole, and a retry doesn't add another" {
  set_time_limit(120s)
  with_server(() => {
    first = simulate(() => upload(two_steps, usual_fields))
    power_loss()
    start([])
    id = upload(two_steps, usual_fields).text_at("id")
    if first.end is :status(201) { expect first.text_at("id") == id }

    expect run_count() == 1
    expect anonymous().get("/api/runs/{id}").json_at("steps") == two_steps_json
    expect anonymous().get("/runs/{id}/original").body == two_steps
  })
}

test "a repeat gets the first run, but other contents, names or parameters make a new one" {
  with_server(() => {
    id = upload(two_steps, usual_fields).text_at("id")
    expect upload(two_steps, usual_fields).text_at("id") == id and run_count() == 1

    _ = upload("{two_steps}1\n", usual_fields)
    _ = upload(two_steps, usual_fields, name: "again.txt")
    _ = upload(two_steps, usual_fields, [("window_percent", "50")])
    expect run_count() == 4
  })
}

test "a run that's sent again with one parameter corrected is a new run, and the first is kept" {
  with_server(() => {
    first_id = upload(two_steps, usual_fields).text_at("id")
    first = anonymous().get("/api/runs/{first_id}").body
    for at, (field, value) in corrections {
      id = upload(two_steps, usual_fields, [(field, value)]).text_at("id")
      expect id != first_id and run_count() == at + 2
      expect anonymous().get("/api/runs/{id}").json_at("parameters.{field}") == value
      expect upload(two_steps, usual_fields, [(field, value)]).text_at("id") == id
    }

    expect upload(two_steps, usual_fields).text_at("id") == first_id
    expect anonymous().get("/api/runs/{first_id}").body == first
  })
}

test "the same parameters in another spelling are a repeat" {
  with_server(() => {
    id = upload(two_steps, usual_fields).text_at("id")
    respelled =
      upload(two_steps, usual_fields, [("sample_rate_hz", "4e2"), ("window_percent", "25")])
    expect respelled.text_at("id") == id and run_count() == 1
  })
}

test "uploads that differ in their window are different runs, even with the same currents" {
  with_server(() => {
    counted = upload(one_step, count_fields)
    spaced = upload(one_step, count_fields, [("window_samples", " 2 "), ("window_percent", " ")])
    expect spaced.body == counted.body

    by_percent = upload(one_step, count_fields, [("window_samples", ""), ("window_percent", "50")])
    expect split_of(by_percent) == split_of(counted) and not by_percent.contains("window_samples")
    expect upload(one_step, percent_fields).body == by_percent.body and run_count() == 2

    // Nor is a count the same as a percentage with the same number, such as the usual 25.
    for count in ["25", "", "24"] {
      reply = upload(long_ramp, count_fields, [("window_samples", count)] + uneven_rates)
      expect reply.status() == 201
    }

    expect run_count() == 5
  })
}

test "chemists who upload at once each get their own run, and a double click gets one" {
  with_server(() => {
    files = ["# ann\n{two_steps}", "# bo\n{two_steps}", "# bo\n{two_steps}"]
    ids = simulate(
      only: [],
      () => tasks.map_index(3, at => upload(files[at], usual_fields).text_at("id")),
    )
    expect ids[0] != ids[1] and ids[1] == ids[2] and run_count() == 2
    for at, id in ids {
      expect anonymous().get("/runs/{id}/original").body == files[at]
    }
  })
}

test "an upload waits until the one before it is saved, or gets 503 and can be sent again" {
  with_server(() => {
    _ = upload(two_steps, usual_fields)  // This makes the folder for files.
    set_disk_fault(:stalled("data/blobs"))
    (first, second) = tasks.all(
      () => upload(two_steps, usual_fields, name: "first.txt"),
      () => {
        wait(1s)
        reply = upload(two_steps, usual_fields, name: "second.txt")
        set_disk_fault(:ok)
        reply
      },
    )

    expect first.status() == 201 and second.status() == 503 and run_count() == 2
    expect second.header("retry-after") != ""
    expect upload(two_steps, usual_fields, name: "second.txt").status() == 201 and run_count() == 3
  })
}
