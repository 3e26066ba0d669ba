// The files that several scenes upload, and the fields that go with them.
import decimal
import server/scenarios { Reply }
import ./client { Fields, split_of }

// Two whole periods, each half of which starts with a spike, and then three more samples.
pub const two_steps = [
  "9000\n900\n500\n300\n200\n150\n110\n100\n",
  "-9000\n-900\n-500\n-300\n-200\n-90\n-50\n-40\n",
  "9000\n900\n700\n600\n500\n450\n401\n400\n",
  "-9000\n-900\n-700\n-600\n-500\n-350\n-301\n-300\n",
  "9000\n900\n500\n",
].join("")

// These give `two_steps` 8 samples in each half-period, of which the usual window has the last 2.
pub const usual_fields: Fields = [
  ("start_potential_mv", "-200"),
  ("step_height_mv", "2.5"),
  ("pulse_amplitude_mv", "25"),
  ("frequency_hz", "25"),
  ("sample_rate_hz", "400"),
]

// Each of `usual_fields` and the usual window, changed in its last place, as the API writes it.
pub const corrections: List<(Text, Text)> = [
  ("start_potential_mv", "-200.000001"),
  ("step_height_mv", "2.500001"),
  ("pulse_amplitude_mv", "25.000001"),
  ("frequency_hz", "25.001"),
  ("sample_rate_hz", "400.001"),
  ("window_percent", "26"),
]

// No two of these are alike, so a page can't show one in another's place. A period is 16 samples.
pub const distinct_fields: Fields = [
  ("start_potential_mv", "-150.000001"),
  ("step_height_mv", "-4.5"),
  ("pulse_amplitude_mv", "30"),
  ("frequency_hz", "12.5"),
  ("sample_rate_hz", "200"),
  ("window_percent", "40"),
]

// These give 4 samples in each half-period. The sets of fields below each add to them.
pub const at_200_hz: Fields = [
  ("start_potential_mv", "-200"),
  ("step_height_mv", "5"),
  ("pulse_amplitude_mv", "25"),
  ("frequency_hz", "25"),
  ("sample_rate_hz", "200"),
]

pub const percent_fields: Fields = at_200_hz + [("window_percent", "50")]
pub const count_fields: Fields = at_200_hz + [("window_samples", "2")]

// One period of eight samples, and one more sample.
pub const one_step_currents: List<Int> = [9000, 500, 110, 100, -9000, -500, -50, -40, 9000]
pub const one_step = one_step_currents.map(current => "{current}\n").join("")

pub fn has_usual_step(reply: Reply) -> Bool { split_of(reply) == (["-200 105 -45 150"], 1) }

// Each current is ten times its position, so a mean shows which samples were averaged.
pub const short_ramp = List.filled_by(12, at => "{10 * at}\n").join("")

// Every sample of a half-period is averaged, apart from one at its edge.
pub const ramp_fields: Fields = at_200_hz + [("window_percent", "100")]

pub const long_ramp = List.filled_by(205, at => "{10 * at}\n").join("")
pub const uneven_rates: Fields = [("frequency_hz", "15"), ("sample_rate_hz", "1000")]

// A table of `one_step_currents`. `row` is given each one's time, 5 ms after the last.
pub fn table_of(heading: Str, row: fn(Text, Int) -> Text) -> Text {
  rows = List.filled_by(9, at => row(decimal.text(5 * at, 3), one_step_currents[at]) + "\n")
  "{heading}\n" + rows.join("")
}

pub const timed_table = table_of("T,I", (time, current) => "{time},{current}")

// A table of picoamps in the column I, from a browser, which sends its blank inputs too.
pub const table_fields: Fields = at_200_hz + [
  ("window_percent", ""),
  ("window_samples", "2"),
  ("current_column", "I"),
  ("current_unit", "pA"),
  ("time_column", ""),
]

pub const by_time: Fields = [("time_column", "T")]

// A table as a potentiostat exports it, with notes above the heading and currents in amps.
pub const export_lines: List<Text> = [
  "Square Wave Voltammetry",
  "Init E (V) = -0.2",
  "",
  "Time/s, Potential/V, Current/A",
  "0.000, -0.175, 9.000e-9",
  "0.005, -0.175, 5.0E-010",
  "0.010, -0.175, 1.104e-10",
  "0.015, -0.175, +1.005e-10",
  "0.020, -0.225, -0.000000009",
  "0.025, -0.225, -5e-10",
  "0.030, -0.225, -4.95e-11",
  "0.035, -0.225, -4.0499999999999999999999e-11",
  "0.040, -0.170, 9e-9",
]

pub const export_table = export_lines.join("\n") + "\n"

// The exported table, with these lines in place of one of its own.
pub fn export_with(line_number: Int, lines: [Text]) -> Text {
  (export_lines[..line_number - 1] + lines + export_lines[line_number..]).join("\n")
}

pub const export_fields: Fields = at_200_hz + [
  ("window_percent", "50"),
  ("current_column", "Current/A"),
  ("current_unit", "A"),
  ("time_column", "Time/s"),
]

pub fn has_export_step(reply: Reply) -> Bool { split_of(reply) == (["-200 106 -45 151"], 1) }

// A table with tabs, decimal commas, CR LF and a line of units.
pub const tabbed_table = [
  "\"t\"\t\"I/µA\"\t\r\ns\tµA\r\n",
  "0\t9\r\n0,005\t0,5\r\n0,01\t0,11\r\n0,015\t0,1\r\n",
  "0,02\t-9\r\n0,025\t-0,5\r\n0,03\t-5,0E-2\r\n0,035\t-0,04\r\n",
].join("")

pub const tabbed_fields: Fields = at_200_hz + [
  ("window_percent", "50"),
  ("current_column", "I/µA"),
  ("current_unit", "uA"),
  ("time_column", "t"),
  ("heading_lines", "2"),
]

// A drawn instrument's settings, in milliseconds.
pub type ExtraMs = Int where 0 <= it <= 60
pub type IntervalMs = Int where 1 <= it <= 15
pub type QuietMs = Int where 1 <= it <= 100
