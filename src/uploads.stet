// Turns an uploaded form into a stored run.
import error
import multipart
import streams
import server/attachments
import server/http
import server/rules
import server/slots
import ./form { invalid, read_form }
import ./plain_file
import ./samples { Reading }
import ./split { Refusal, Split, split, split_reading }
import ./state { FileName, Results, Run, State, database }
import ./sweep { Sweep }
import ./table_file
import ./timing { is_in_window, is_timed_inside, max_steps, window }

// The size of a whole form, nearly all of which is its file.
const max_form_bytes = 64 << 20

// The limits for a route that takes an upload. The form is parsed without a pause, which for
// the largest one comes too near the usual CPU limit on a slow machine.
pub const limits = http.Options { max_body: max_form_bytes, memory: 512 << 20, cpu: 2s }

const file_owner = "lab"

pub data Saved { id: Text, run: Run }

// An upload that repeats an earlier one returns that run, so a double click or a retry adds
// nothing.
pub fn save(request: http.Request, body: [u8]) -> Saved {
  save_form(request, read_form(request, body))
}

fn save_form(request: http.Request, form: multipart.Form) -> Saved {
  // What's stored is the split of this form's file, by this form's parameters, under its name.
  claim before add_run(_, _, _, stored_name, _, stored) {
    form.file("file") is some(sent)
      and stored_name == sent.header.client_file_name
      and is_split_of(Sweep.read(form.fields), sent.content, stored)
      and averages_no_row_across_edge(Sweep.read(form.fields), sent.content, stored.steps.size)
  }

  sweep = Sweep.read(form.fields)
  file = error.check_field("file", form.file("file"), "is needed")
  file_name = error.check_field(
    "file",
    FileName.of(file.header.client_file_name),
    "must have a name of at most 1,000 bytes",
  )

  // A file's size says little about the memory that its samples and steps take, and the steps are
  // held until they're saved. So uploads go through both of those one at a time.
  slots.run_when_free("uploads", () => 1, 25s, () => {
    done = split_file(request, sweep, file.content)

    var at: Size = 0
    attachments.create(
      rules.no_caller(),
      file_owner,
      database.upload_folder(),
      max_form_bytes,
      () => streams.next_from(file.content, edit at),
      database,
      (state, tx, original) => add_run(edit state, tx.new_id(), tx.now, file_name, original, done),
    )
  }) else fail error.unavailable("too many uploads are waiting for their turn")
}

// Stores a run under `new_id`, unless it repeats an earlier one.
fn add_run(
  edit state: State,
  new_id: Str,
  uploaded_at: Moment,
  file_name: FileName,
  original: attachments.File,
  done: Split,
) -> Saved {
  // Whether it's new or a repeat, the reply is a stored run with this file, name and parameters.
  claim succeeds
  claim if succeeds {
    state.runs.row(result.id) is some(stored)
      and identical(stored, result.run)
      and is_upload_of(stored, original.sha256, file_name, done.sweep)
  }

  // Its steps are this split's, however an earlier release read the file.
  claim if succeeds {
    state.results.row(result.id) is some(saved) and saved.steps == done.steps
  }

  // A repeat changes nothing, and any other upload is stored with just what the split gave.
  spec is_repeat = any id: Text {
    (old state).runs.row(id) is some(stored)
      and is_upload_of(stored, original.sha256, file_name, done.sweep)
      and (old state).results.row(id) is some(saved)
      and saved.steps == done.steps
  }

  claim if is_repeat { identical(state, old state) }
  claim if succeeds and not is_repeat {
    result.id == new_id
      and identical(result.run.original, original)
      and result.run.sample_count == done.sample_count
      and result.run.unused_samples == done.unused_samples
  }

  run = Run {
    file_name,
    uploaded_at,
    original,
    sweep: done.sweep,
    step_count: done.steps.size,
    sample_count: done.sample_count,
    unused_samples: done.unused_samples,
  }

  if state.same_upload(run, done.steps) is some(earlier) {
    return Saved { id: earlier, run: state.run(earlier) }
  }

  state.runs.insert(new_id, run)
  state.results.insert(new_id, Results { steps: done.steps })
  Saved { id: new_id, run }
}

fn split_file(request: http.Request, sweep: Sweep, file: [u8]) -> Split {
  claim if succeeds { is_split_of(sweep, file, result) }
  claim if succeeds { averages_no_row_across_edge(sweep, file, result.steps.size) }

  request.compute(() => {
    reading = read_samples(sweep, file)
    done = split_reading(sweep, reading) catch reason { fail explain(reason) }
    proof windows_are_timed(
      sweep,
      file,
      reading,
      done.steps.size,
      done.sample_count - done.unused_samples,
    )
    done
  })
}

fn read_samples(sweep: Sweep, file: [u8]) -> Reading {
  if sweep.layout is some(layout) {
    table_file.read(file, layout, sweep)
  } else {
    Reading { currents: plain_file.read(file) }
  }
}

// Whether `done` is what `split` gives for the samples that are read from this file.
spec fn is_split_of(sweep: Sweep, file: [u8], done: Split) -> Bool {
  read_samples(sweep, file) returns reading
    and split(sweep, reading.currents) returns expected
    and identical(done, expected)
}

// With a time column, each row in a step's windows has its own time inside that half-period.
spec fn averages_no_row_across_edge(sweep: Sweep, file: [u8], step_count: Int) -> Bool {
  opaque
  if sweep.layout is some(layout) and layout.time_column is not none {
    every half in 0..2 * step_count {
      every sample: Int {
        if is_in_window(sweep, half, sample) {
          table_file.time_of(table_file.decoded(file), layout, sample) is some(ns)
            and is_timed_inside(sweep, half, ns)
        }
      }
    }
  } else {
    true
  }
}

// No window reaches past the `used` samples, so a crossing after those isn't averaged.
proof fn windows_are_timed(sweep: Sweep, file: [u8], reading: Reading, step_count: Int, used: Int) {
  require if sweep.layout is some(layout) {
    table_file.is_reading_of(table_file.decoded(file), layout, sweep, reading)
  }

  require step_count <= max_steps,
    used <= (reading.first_crossing?.sample else reading.currents.size)
  require every half in 0..2 * step_count { window(sweep, half).end <= used }
  claim averages_no_row_across_edge(sweep, file, step_count)

  if sweep.layout is some(layout) and layout.time_column is not none {
    prove every half in 0..2 * step_count {
      every sample: Int {
        if is_in_window(sweep, half, sample) { 1 <= sample < used }
      }
    } by {
      prove 1 <= window(sweep, half).first and window(sweep, half).end <= used
    }
  }
}

spec fn is_upload_of(run: Run, sha256: Str, file_name: Str, sweep: Sweep) -> Bool {
  run.original.sha256 == sha256 and run.file_name == file_name and run.sweep == sweep
}

fn explain(reason: Refusal) -> error.Error {
  // The refusal names the field that's at fault.
  claim result.status == 400
  claim error.field_of(result) == match reason {
    :sample_rate_too_low | :half_period_empty => "sample_rate_hz"
    :window_too_narrow => "window_percent"
    :count_too_large => "window_samples"
    :quiet_too_long => "quiet_time_s"
    :no_whole_period | :too_many_steps => "file"
    :row_across_edge(_) => "time_column"
  }

  match reason {
    :sample_rate_too_low => invalid(
      "sample_rate_hz",
      "is too low for this frequency_hz and window_percent, and leaves an averaging window with no sample",
    )
    :window_too_narrow =>
      invalid("window_percent", "is too small, and leaves an averaging window with no sample")
    :half_period_empty => invalid(
      "sample_rate_hz",
      "is too low for this frequency_hz, and leaves a half-period with no sample after its edge",
    )
    :count_too_large => invalid(
      "window_samples",
      "is too large, since a half-period has fewer samples after its edge",
    )
    :quiet_too_long =>
      invalid("quiet_time_s", "is too long, and leaves the file with less than one whole period")
    :no_whole_period =>
      invalid("file", "has less than one whole period at this frequency_hz and sample_rate_hz")
    :too_many_steps =>
      invalid("file", "has more than {max_steps} steps at this frequency_hz and sample_rate_hz")
    :row_across_edge(line_number) => invalid(
      "time_column",
      "line {line_number} would be averaged, but its time is at or beyond an edge of its half-period. Check that frequency_hz, sample_rate_hz and quiet_time_s are exact",
    )
  }
}
