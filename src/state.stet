// The stored data, and the rules that every change to it has to pass.
import error
import server/attachments
import server/saved_state { Tx }
import server/store
import ./split { Step }
import ./sweep { Sweep }
import ./timing { SampleCount, has_periods, max_steps, window }

pub type FileName = Text where 1 <= it.size <= 1_000

pub data Run {
  file_name: FileName,
  uploaded_at: Moment,
  original: attachments.File,
  sweep: Sweep,
  step_count: Int,
  sample_count: SampleCount,
  unused_samples: SampleCount,
}

pub data Results { steps: List<Step> }

// Both tables are keyed by the run's id, and later ids sort after earlier ones. Results are far
// larger than the rest of a run, so they stay on disk until they're asked for.
pub type State {
  pub runs: store.Table<Text, Run, store.InMemory, RunIndexes> = store.Table(),
  pub results: store.Table<Text, Results, store.OnDisk> = store.Table(),
}

pub State is store.Tables

pub data RunIndexes { file_sha256: store.Index<Text> }

RunIndexes is store.Indexes<Text, Run> {
  fn add_keys(edit self, _id: Text, run: Run) { @file_sha256.add(run.original.sha256) }
}

pub const database = saved_state.Database<State>.new()

const runs_per_page = 50

// Returns a page of runs with their ids. The first page's cursor is "".
pub fn State.newest_runs(self, cursor: Str) -> store.Page<(Text, Run)> {
  @runs.all().reversed().page<(Text, Run)>(cursor, runs_per_page, (id, run) => (id, run))
}

// Returns the id of a stored run with the same file, file name, parameters and steps, if there is
// one. The steps can only differ if an earlier release misread the file.
pub fn State.same_upload(self, run: Run, steps: [Step]) -> Text? {
  for row in @runs.all_with_key(it => it.file_sha256, run.original.sha256) {
    if row.value().file_name == run.file_name
        and row.value().sweep == run.sweep
        and @results.get(row.key()) is some(saved)
        and saved.steps == steps {
      return row.key()
    }
  }

  none
}

// These two fail with 404 if there's no such run.
pub fn State.run(self, id: Str) -> Run { error.found(@runs.get(id)) }
pub fn State.steps(self, id: Str) -> List<Step> { error.found(@results.get(id)).steps }

pub State is saved_state.Stored {
  keeps_files = true

  fn rules(before: State, after: State, edit tx: Tx) {
    State { runs, results } = after

    only_added = runs.all_old_rows(before.runs, _ => false)
      and results.all_old_rows(before.results, _ => false)
    kept_only_added = tx.keeps_rule("a run is never changed or removed", only_added)
    proved require kept_only_added

    has_results =
      runs.all_changes(before.runs, (id, _, run) => results.get(id)?.steps.size == run?.step_count)
    kept_has_results = tx.keeps_rule("a run is saved with all of its steps", has_results)
    proved require kept_has_results

    in_order = results.all_changes(before.results, (id, _, saved) => {
      runs.get(id) is some(run) and saved is some(found) and is_staircase(run.sweep, found.steps)
    })

    kept_in_order =
      tx.keeps_rule("steps are at their run's potentials, once and in order", in_order)
    proved require kept_in_order

    counts_fit = runs.all_new_values(before.runs, run => run, run => run.has_fitting_counts())
    kept_counts_fit = tx.keeps_rule("a run's steps and unused samples fit its samples", counts_fit)
    proved require kept_counts_fit

    has_samples = runs.all_new_values(before.runs, run => run, run => run.has_no_empty_window())
    kept_has_samples = tx.keeps_rule("each of a run's windows has a sample", has_samples)
    proved require kept_has_samples

    has_count = runs.all_new_values(before.runs, run => run, run => run.has_counted_windows())
    kept_has_count = tx.keeps_rule("each of a run's windows has its window_samples", has_count)
    proved require kept_has_count
  }
}

// This and `has_fitting_counts` do their own arithmetic, so that they don't share a mistake with
// `split`.
fn is_staircase(sweep: Sweep, steps: [Step]) -> Bool {
  start = sweep.start_potential_mv.units
  height = sweep.step_height_mv.units
  steps.size <= max_steps
    and every index, step in steps { step.potential_mv.units == start + index * height }
}

// Whether there's a step for each whole period, and the unused samples are just those that were
// taken at or after the last step's closing edge.
fn Run.has_fitting_counts(self) -> Bool {
  claim result
    == (1 <= @step_count <= max_steps
      and has_periods(@sweep, @sample_count, @step_count, @sample_count - @unused_samples))

  if not (1 <= @step_count <= max_steps) { return false }

  // In a unit of time of 1 µs / (the product of the rates' numerators), these are whole numbers.
  (frequency, rate) = (@sweep.frequency_hz, @sweep.sample_rate_hz)
  quiet: i128 = @sweep.quiet_time_s.units * (frequency.numerator * rate.numerator)
  period: i128 = 1_000_000 * (frequency.denominator * rate.numerator)
  sample_gap: i128 = 1_000_000 * (rate.denominator * frequency.numerator)
  last_edge = quiet + @step_count * period
  used = @sample_count - @unused_samples
  @sample_count * sample_gap < last_edge + period
    and (used - 1) * sample_gap < last_edge <= used * sample_gap
}

// These two call `window`, as `split` does, so they rely on its claims.
fn Run.has_no_empty_window(self) -> Bool {
  every half in 0..2 * @step_count.clamp(0, max_steps) { not window(@sweep, half).is_empty() }
}

fn Run.has_counted_windows(self) -> Bool {
  :samples(count) = @sweep.window_size else return true
  every half in 0..2 * @step_count.clamp(0, max_steps) { window(@sweep, half).size() == count }
}
