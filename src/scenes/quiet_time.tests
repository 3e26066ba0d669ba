// A quiet time before the first pulse.
import server/scenarios { anonymous }
import ./client { changed, is_refusal_of, run_count, split_of, upload, with_server }
import ./inputs { ExtraMs, IntervalMs, QuietMs, ramp_fields, short_ramp, usual_fields }

with scenarios

test "a quiet time makes every edge later, and its samples are counted apart" {
  with_server(() => {
    for (quiet_time, step, quiet, unused) in [
      ("0.015", "-200 50 90 -40", 3, 1),
      ("0.014", "-200 45 85 -40", 3, 1),
      ("0.02", "-200 60 100 -40", 4, 0),
    ] {
      reply = upload(short_ramp, ramp_fields, [("quiet_time_s", quiet_time)])
      expect split_of(reply) == ([step], unused)
      expect reply.int_at("quiet_samples") == quiet and reply.int_at("sample_count") == 12
    }

    expect anonymous().get("/api/runs").json_at("runs.0.parameters.quiet_time_s") == "0.020000"
  })
}

test "a quiet time of 0 is the same as none, and isn't in the JSON" {
  with_server(() => {
    blank = upload(short_ramp, ramp_fields, [("quiet_time_s", " ")])
    expect upload(short_ramp, ramp_fields, [("quiet_time_s", "0.0")]).body == blank.body
      and run_count() == 1
    expect not blank.contains("quiet") and not anonymous().get("/api/runs").contains("quiet")
  })
}

test "a quiet time is refused by name if it's out of range, or is why there's no whole period" {
  with_server(() => {
    for value in ["-1", "0.0000001", "10000.000001", "1/50", "soon"] {
      reply = upload(short_ramp, ramp_fields, [("quiet_time_s", value)])
      expect is_refusal_of(reply, "quiet_time_s") and reply.contains("must be")
    }

    for value in ["0.020001", "10000"] {
      reply = upload(short_ramp, ramp_fields, [("quiet_time_s", value)])
      expect is_refusal_of(reply, "quiet_time_s") and reply.contains("too long")
    }

    too_short =
      upload(short_ramp, ramp_fields, [("quiet_time_s", "0.02"), ("sample_rate_hz", "400")])
    expect is_refusal_of(too_short, "file")
  })
}

test "a quiet time can bring a sample into each window" {
  with_server(() => {
    slow = changed(ramp_fields, [("sample_rate_hz", "150"), ("window_percent", "25")])
    expect is_refusal_of(upload(short_ramp, slow, [("quiet_time_s", "")]), "sample_rate_hz")
    reply = upload(short_ramp, slow, [("quiet_time_s", "0.001")])
    expect split_of(reply) == (["-200 30 60 -30"], 5) and reply.int_at("quiet_samples") == 1
  })
}

// This instrument also holds still before its first pulse, with a current of 7000 pA.
test "no quiet sample or edge is averaged, whatever the quiet time" (
  quiet: QuietMs,
  extra: ExtraMs,
  interval: IntervalMs,
) {
  half = 2 * interval + extra
  times = List.filled_by((quiet + 4 * half).ceil_div(interval), at => at * interval - quiet)
  currents = times.map(ms => {
    if ms < 0 {
      7000
    } else if ms % half == 0 {
      9000
    } else if ms / half % 2 == 0 {
      100
    } else {
      -40
    }
  })

  with_server(() => {
    reply = upload(currents.map(current => "{current}\n").join(""), usual_fields, [
      ("frequency_hz", "1000/{2 * half}"),
      ("sample_rate_hz", "1000/{interval}"),
      ("window_percent", "100"),
      ("quiet_time_s", "{quiet}e-3"),
    ])
    expect split_of(reply) == (["-200 100 -40 140", "-197.5 100 -40 140"], 0)
    expect reply.int_at("quiet_samples") == times.count(ms => ms < 0)
  })
}
