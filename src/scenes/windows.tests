// Windows that are a percentage of a half-period, or a count of its samples.
import server/scenarios { anonymous }
import ./client { Fields, is_refusal_of, run_count, split_of, upload, with_server }
import ./inputs {
  count_fields, long_ramp, one_step, short_ramp, two_steps, uneven_rates, usual_fields,
}

with scenarios

test "a run is split with the window that it gives" {
  with_server(() => {
    id = upload(two_steps, usual_fields, [("window_percent", "100")]).text_at("id")

    // That's every sample of the half-period but the spike at its edge.
    expect anonymous().get("/api/runs/{id}").int_at("steps.0.forward_pa") == 323
  })
}

test "parameters that leave a window empty are refused by name" {
  with_server(() => {
    too_slow = upload(two_steps, usual_fields, [("sample_rate_hz", "100")])
    expect is_refusal_of(too_slow, "sample_rate_hz")
    expect too_slow.text_at("message")
      .starts_with("sample_rate_hz: is too low for this frequency_hz")
    too_narrow = upload(two_steps, usual_fields, [("window_percent", "10")])
    expect is_refusal_of(too_narrow, "window_percent")
  })
}

test "a window may be a count of samples, which the JSON has in place of the percentage" {
  with_server(() => {
    reply = upload(one_step, count_fields)
    expect split_of(reply) == (["-200 105 -45 150"], 1)
    expect reply.json_at("parameters").ends_with(`"sample_rate_hz":200.000,"window_samples":2}`)
    expect anonymous().get("/api/runs").json_at("runs.0.parameters") == reply.json_at("parameters")
    expect split_of(upload(one_step, count_fields, [("window_samples", "1")]))
      == (["-200 100 -40 140"], 1)
  })
}

test "a count is steady where a percentage wouldn't be" {
  with_server(() => {
    reply = upload(long_ramp, count_fields, [("window_samples", "20")] + uneven_rates)
    expect split_of(reply)
      == (["-200 235 565 -330", "-195 895 1235 -340", "-190 1565 1895 -330"], 5)
    expect anonymous().get("/api/runs/{reply.text_at("id")}").json_at("steps.1")
      == `{"potential_mv":-195.000000,"forward_pa":895,"reverse_pa":1235,"difference_pa":-340}`
  })
}

test "a count works at a rate that's too low for the usual window" {
  with_server(() => {
    slow = [("sample_rate_hz", "150")]
    uncounted = upload(short_ramp, count_fields, [("window_samples", "")] + slow)
    expect is_refusal_of(uncounted, "sample_rate_hz")
    expect split_of(upload(short_ramp, count_fields, [("window_samples", "1")] + slow))
      == (["-200 20 50 -30", "-195 80 110 -30"], 0)
  })
}

test "a count works with a quiet time, and with a table" {
  with_server(() => {
    late = upload(short_ramp, count_fields, [("quiet_time_s", "0.015")])
    expect split_of(late) == (["-200 55 95 -40"], 1) and late.int_at("quiet_samples") == 3
    for column in ["I", "x".repeat(200), "x".repeat(201)] {
      in_nanoamps: Fields = [("current_column", column), ("current_unit", "nA")]
      reply = upload("{column}\n{one_step}", count_fields, in_nanoamps)
      if column.size <= 200 {
        expect split_of(reply) == (["-200 105000 -45000 150000"], 1)
      } else {
        expect is_refusal_of(reply, "current_column")
      }
    }
  })
}

test "a count that's malformed, sent twice or given with a percentage is refused by name" {
  with_server(() => {
    for count in ["0", "-1", "2.5", "two", "1000001"] {
      reply = upload(one_step, count_fields, [("window_samples", count)])
      expect is_refusal_of(reply, "window_samples") and reply.contains("must be a whole number")
    }

    for percent in ["50", "25", "half"] {
      reply = upload(one_step, count_fields, [("window_percent", percent)])
      expect is_refusal_of(reply, "window_samples") and reply.contains("along with window_percent")
    }

    twice = upload(one_step, count_fields, [("window_samples", "2"), ("window_samples", "2")])
    expect is_refusal_of(twice, "window_samples")
    expect run_count() == 0
  })
}

test "a count that would reach an edge is refused, and not cut short" {
  with_server(() => {
    // Each half-period has 4 samples, and the first is at its edge.
    expect split_of(upload(one_step, count_fields, [("window_samples", "3")]))
      == (["-200 237 -197 434"], 1)
    for count in ["4", "5", "1000000"] {
      reply = upload(one_step, count_fields, [("window_samples", count)])
      expect is_refusal_of(reply, "window_samples") and reply.contains("is too large")
    }

    // With the edges between samples, all 4 can be averaged.
    between = upload(short_ramp, count_fields, [("window_samples", "4"), ("quiet_time_s", "0.014")])
    expect split_of(between) == (["-200 45 85 -40"], 1)

    // Here every sample is at an edge, so no count would do.
    for count in ["1", "2"] {
      reply = upload(one_step, count_fields, [("window_samples", count), ("sample_rate_hz", "50")])
      expect is_refusal_of(reply, "sample_rate_hz") and not reply.contains("window_percent")
    }

    expect run_count() == 2
  })
}
