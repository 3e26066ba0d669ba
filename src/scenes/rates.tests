// Frequencies and sample rates that are fractions.
import server/scenarios { Reply, anonymous, power_loss, start }
import ./client { is_refusal_of, run_count, split_of, upload, with_server }
import ./html { details_on_page, each_between, legend_and_rows }
import ./inputs { ExtraMs, IntervalMs, one_step, percent_fields, usual_fields }

with scenarios

// Two periods of 30 ms, which at 200 Hz are six samples each.
const two_of_30_ms = "9000\n500\n100\n-9000\n-500\n-40\n9000\n500\n120\n-9000\n-500\n-30\n"

test "a period of 30 ms can be entered" {
  with_server(() => {
    expect split_of(upload(two_of_30_ms, percent_fields, [("frequency_hz", "1000/30")]))
      == (["-200 100 -40 140", "-195 120 -30 150"], 0)
  })
}

// This instrument is set in milliseconds, and knows nothing of rates. Its current is 100 pA forward
// and -40 pA reverse, apart from a spike at each edge.
test "no edge is averaged, whatever the period and interval" (
  extra: ExtraMs,
  interval: IntervalMs,
) {
  half = 2 * interval + extra  // so that every window has a sample
  times = List.filled_by((6 * half).ceil_div(interval), at => at * interval)
  currents =
    times.map(ms => if ms % half == 0 { 9000 } else if ms / half % 2 == 0 { 100 } else { -40 })
  file = currents.map(current => "{current}\n").join("")
  with_server(() => {
    reply = upload(file, percent_fields, [
      ("frequency_hz", "1000/{2 * half}"),
      ("sample_rate_hz", "1000/{interval}"),
    ])
    expect split_of(reply) == (["-200 100 -40 140", "-195 100 -40 140", "-190 100 -40 140"], 0)
  })
}

// Returns a run's frequency and sample rate as the JSON has them.
fn rates_in(run: Reply) -> (Text, Text) {
  (run.json_at("parameters.frequency_hz"), run.json_at("parameters.sample_rate_hz"))
}

test "a fraction is shown in lowest terms, in the JSON and on every page" {
  with_server(() => {
    one = upload(two_of_30_ms, percent_fields, [("frequency_hz", "1000/30")])
    expect rates_in(one) == (`"100/3"`, "200.000")

    both = upload(two_of_30_ms, percent_fields, [
      ("frequency_hz", "1000/36"),
      ("sample_rate_hz", "1000/6"),
    ])
    expect split_of(both) == (["-200 100 -40 140", "-195 120 -30 150"], 0)
    id = both.text_at("id")
    power_loss()
    start([])
    expect rates_in(anonymous().get("/api/runs/{id}")) == (`"250/9"`, `"500/3"`)
    expect anonymous().get("/api/runs").json_at("runs.0.parameters") == both.json_at("parameters")
    expect details_on_page(id)[5..7] == ["Frequency: 250/9 Hz", "Sample rate: 500/3 Hz"]
    expect each_between(anonymous().get("/").body, "<td>", "</td>")[7..9] == ["250/9", "500/3"]
    expect legend_and_rows([id]).0[0].contains("pulses at 250/9 Hz, sampled at 500/3 Hz")
  })
}

test "a rate of the same value is a repeat, and a rounded one means just what was typed" {
  with_server(() => {
    id = upload(two_of_30_ms, percent_fields, [("frequency_hz", "1000/30")]).text_at("id")
    expect upload(two_of_30_ms, percent_fields, [("frequency_hz", "100 / 3")]).text_at("id") == id
    expect split_of(upload(two_of_30_ms, percent_fields, [("frequency_hz", "33.333")]))
      == (["-200 -4450 4480 -8930"], 5)

    halved = upload(one_step, percent_fields, [("frequency_hz", "50/2")])
    expect rates_in(halved) == ("25.000", "200.000")
    expect upload(one_step, percent_fields).text_at("id") == halved.text_at("id")
    expect run_count() == 3
  })
}

test "a fraction that's malformed, out of range or not a rate is refused by name" {
  with_server(() => {
    for field in ["frequency_hz", "sample_rate_hz"] {
      for value in ["1/0", "0/3", "-100/3", "1.5/2", "1/2/3", "100/", "1000001/3", "1/1001"] {
        reply = upload(one_step, usual_fields, [(field, value)])
        expect is_refusal_of(reply, field) and reply.contains("{field}: must be")
      }
    }

    height = upload(one_step, usual_fields, [("step_height_mv", "10/2")])
    expect is_refusal_of(height, "step_height_mv")
  })
}

test "fractions that leave a window empty, or no whole period, are refused by name" {
  with_server(() => {
    too_slow = upload(two_of_30_ms, percent_fields, [
      ("frequency_hz", "1000/30"),
      ("sample_rate_hz", "1000/10"),
    ])
    expect is_refusal_of(too_slow, "sample_rate_hz")
    too_short = upload(two_of_30_ms, percent_fields, [
      ("frequency_hz", "1/999"),
      ("sample_rate_hz", "99999999.999"),
    ])
    expect is_refusal_of(too_short, "file")
  })
}
