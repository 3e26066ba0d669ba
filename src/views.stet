// The HTML of each page. The pages need no scripts.
import markup
import multipart
import ./layout { Unit }
import ./plot { Current, Curve }
import ./rate { Rate }
import ./shown
import ./split { Step }
import ./state { Run }
import ./sweep { Sweep, default_window }

const style: Html = embed "style.html"

fn frame(title: Str, content: Html) -> Html {
  """
    <!doctype html>
    <html lang="en">
    <meta charset="utf-8">
    <meta name="viewport" content="width=device-width, initial-scale=1">
    <title>{title}</title>
    {style}
    <nav><a href="/">Runs</a> <a href="/upload">Upload a run</a></nav>
    <main><h1>{title}</h1>{content}</main>
    </html>
    """
}

pub fn problem(message: Str) -> Html { frame("That didn't work", alert(message)) }

fn alert(message: Str) -> Html { "<p class='problem' role='alert'>{message}</p>" }

pub fn blank_upload_form() -> Html { upload_form("", _ => "") }

// Keeps what the chemist typed. A browser won't let the file be filled in for them.
pub fn refused_upload_form(message: Str, fields: multipart.Fields) -> Html {
  upload_form(alert(message), name => fields.get_all(name).first() else "")
}

fn upload_form(notice: Html, typed: fn(Str) -> Text) -> Html {
  units = Unit.all.map<Html>(unit => {
    is_chosen = unit.symbol == typed("current_unit").trim()
    """
      <option value="{unit.symbol}" selected={is_chosen}>{unit.symbol}</option>
      """
  })

  frame(
    "Upload a run",
    """
      {notice}
      <form method="post" action="/upload" enctype="multipart/form-data">
        <p>The file is the instrument's table, or has one current on each line, in whole picoamps. The
          first forward pulse starts at its first sample, unless you give a quiet time.</p>
        <p><label>Instrument file <input type="file" name="file" required></label></p>
        <div class="fields">
          <label>Start potential (mV)
            <input name="start_potential_mv" value="{typed("start_potential_mv")}" required></label>
          <label>Step height (mV, negative to go down)
            <input name="step_height_mv" value="{typed("step_height_mv")}" required></label>
          <label>Pulse amplitude (mV)
            <input name="pulse_amplitude_mv" value="{typed("pulse_amplitude_mv")}" required></label>
        </div>
        <p id="exact">Don't round the frequency or the sample rate: type 1000/30 for 30 ms. A decimal means
          exactly what's typed, so a rounded one can give wrong currents with no warning.</p>
        <div class="fields">
          <label>Frequency (Hz)
            <input name="frequency_hz" value="{typed("frequency_hz")}" required aria-describedby="exact"></label>
          <label>Sample rate (Hz)
            <input name="sample_rate_hz" value="{typed("sample_rate_hz")}" required aria-describedby="exact"></label>
          <label>Window (last % of each half-period)
            <input name="window_percent" value="{typed("window_percent")}" placeholder="{default_window}"></label>
          <label>Or window (number of samples)
            <input name="window_samples" value="{typed("window_samples")}"></label>
          <label>Quiet time (s before the first pulse)
            <input name="quiet_time_s" value="{typed("quiet_time_s")}" placeholder="0"></label>
        </div>
        <p>For a table, name its columns just as its heading does. For a plain file, leave these blank.</p>
        <div class="fields">
          <label>Current column
            <input name="current_column" value="{typed("current_column")}"></label>
          <label>Current unit
            <select name="current_unit"><option value=""></option>{units}</select></label>
          <label>Heading lines (with any units or blanks)
            <input name="heading_lines" value="{typed("heading_lines")}" placeholder="1"></label>
          <label>Time column (s, to check the sample rate)
            <input name="time_column" value="{typed("time_column")}"></label>
        </div>
        <p><button>Upload and split</button></p>
      </form>
      """,
  )
}

// `next` is the cursor for older runs. It's sent by a button, so that the ticks go along with it.
pub fn run_list(runs: [(Text, Run)], ticked: [Text], current: Current, next: Text?) -> Html {
  if runs.is_empty() { return frame("Runs", "<p>There are no runs yet.</p>") }

  rows = runs.map(((id, run)) => run_row(id, run, ticked.has(id)))
  older: Html = if next is some(cursor) {
    "<button formaction='/' name='from' value='{cursor}'>Older runs</button>"
  } else {
    ""
  }

  frame(
    "Runs",
    """
      <form action="/overlay">
        <p>{current_picker(current)} <button>Overlay the ticked runs</button></p>
        <table>
          <tr><th></th><th>File</th><th>Checksum</th><th>Uploaded</th><th>Start (mV)</th>
            <th>Step (mV)</th><th>Amplitude (mV)</th><th>Frequency (Hz)</th><th>Sample rate (Hz)</th>
            <th>Window</th><th>Steps</th></tr>
          {rows}
        </table>
        <p>{older}</p>
      </form>
      """,
  )
}

fn run_row(id: Str, run: Run, is_ticked: Bool) -> Html {
  given = options(run.sweep).map<Html>(((name, value)) => "<small>{name}: {value}</small>")
  """
    <tr>
      <td><input type="checkbox" name="run" value="{id}" checked={is_ticked} aria-label="Overlay {run.file_name}"></td>
      <td><a href="/runs/{id}">{run.file_name}</a>{given}</td>
      <td>{checksum(run)}</td>
      <td>{minute(run.uploaded_at)}</td>
      <td>{plain(run.sweep.start_potential_mv)}</td>
      <td>{plain(run.sweep.step_height_mv)}</td>
      <td>{plain(run.sweep.pulse_amplitude_mv)}</td>
      <td>{exact(run.sweep.frequency_hz)}</td>
      <td>{exact(run.sweep.sample_rate_hz)}</td>
      <td>{window_text(run.sweep)}</td>
      <td>{run.step_count.with_commas()}</td>
    </tr>
    """
}

fn current_picker(chosen: Current) -> Html {
  choices = Current.all.map<Html>(current => {
    "<option value='{current.name}' selected={current == chosen}>{current.title}</option>"
  })

  "<label>Current <select name='current'>{choices}</select></label>"
}

pub fn overlay(ids: [Text], current: Current, curves: [Curve]) -> Html {
  kept = ids.map<Html>(id => "<input type='hidden' name='run' value='{id}'>")
  frame(
    "{current.title} current",
    """
      {plot.draw(curves)}
      <form action="/overlay">
        {kept}{current_picker(current)} <button>Show</button>
        <button formaction="/">Choose other runs</button>
      </form>
      """,
  )
}

// Instruments reuse file names, and a run with a mistyped parameter stays beside its correction. So
// this has all that can make one run differ from another.
pub fn run_label(run: Run) -> Text {
  sweep = run.sweep
  details = [
    "from {plain(sweep.start_potential_mv)} mV by {plain(sweep.step_height_mv)} mV",
    "{plain(sweep.pulse_amplitude_mv)} mV pulses at {exact(sweep.frequency_hz)} Hz",
    "sampled at {exact(sweep.sample_rate_hz)} Hz",
    "last {window_text(sweep)}",
  ]

  given = options(sweep).map(((name, value)) => "{name.lower_ascii()} {value}")
  upload = ["checksum {checksum(run)}", minute(run.uploaded_at)]
  "{run.file_name} ({(details + given + upload).join(", ")})"
}

// The names and values of the parameters that are only shown if they aren't at their defaults.
fn options(sweep: Sweep) -> List<(Text, Text)> {
  var given = List<(Text, Text)>()
  if sweep.layout is some(columns) {
    given.push(("Current column", columns.current_column))
    given.push(("Current unit", columns.current_unit.symbol))
    if shown.heading_lines(sweep) is some(lines) { given.push(("Heading lines", "{lines}")) }
    if columns.time_column is some(name) { given.push(("Time column", name)) }
  }

  if shown.quiet_time(sweep) is some(time) { given.push(("Quiet time", "{plain(time)} s")) }
  given
}

fn window_text(sweep: Sweep) -> Text {
  match sweep.window_size {
    :percent(percent) => "{percent}%"
    :samples(count) => count.with_noun("sample", "samples")
  }
}

fn checksum(run: Run) -> Text { run.original.sha256.first_bytes(8) }

pub fn run_page(id: Str, run: Run, steps: [Step]) -> Html {
  curves = Current.all.map(current => Curve(current.title, steps, current))
  sweep = run.sweep
  given = options(sweep).map<Html>(((name, value)) => "<dt>{name}</dt><dd>{value}</dd>")
  quiet: Html = if shown.quiet_samples(sweep) is some(count) {
    "<dt>Quiet samples</dt><dd>{count.with_commas()}</dd>"
  } else {
    ""
  }

  frame(run.file_name, """
    <nav>
      <a href="/runs/{id}/currents.csv">Download the currents (CSV)</a>
      <a href="/runs/{id}/original">Download the original file</a>
    </nav>
    {plot.draw(curves)}
    <dl>
      <dt>Checksum</dt><dd>{checksum(run)}</dd>
      <dt>Uploaded</dt><dd>{minute(run.uploaded_at)}</dd>
      <dt>Start potential</dt><dd>{plain(sweep.start_potential_mv)} mV</dd>
      <dt>Step height</dt><dd>{plain(sweep.step_height_mv)} mV</dd>
      <dt>Pulse amplitude</dt><dd>{plain(sweep.pulse_amplitude_mv)} mV</dd>
      <dt>Frequency</dt><dd>{exact(sweep.frequency_hz)} Hz</dd>
      <dt>Sample rate</dt><dd>{exact(sweep.sample_rate_hz)} Hz</dd>
      <dt>Window</dt><dd>the last {window_text(sweep)} of each half-period</dd>{given}
      <dt>Steps</dt><dd>{run.step_count.with_commas()}</dd>
      <dt>Samples</dt><dd>{run.sample_count.with_commas()}</dd>{quiet}
      <dt>Unused</dt><dd>{unused(run)}</dd>
    </dl>
    """)
}

fn unused(run: Run) -> Text {
  if run.unused_samples == 0 { return "none" }
  "{run.unused_samples.with_noun("sample", "samples")} in a partial period at the end of the file"
}

fn plain<D: Decimal>(number: D) -> Text { number.text().without_trailing_zeros() }

fn exact(rate: Rate) -> Text {
  match rate.spelling() {
    :decimal(hertz) => plain(hertz)
    :fraction(text) => text
  }
}

fn minute(moment: Moment) -> Text { "{"{moment}".first_bytes(16).replace("T", " ")} UTC" }

expect minute(Moment.epoch() + 61.5s) == "1970-01-01 00:01 UTC"
