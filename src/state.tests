// Each test breaks a rule in `State.rules` on purpose, so that it's noticed if the rule is
// weakened.
import server/attachments { fake_file }
import ./fixtures { sweep_at }
import ./sweep { Millivolts, QuietTime }

fn steps_at(at: [Millivolts]) -> List<Step> {
  at.map(potential_mv => Step { potential_mv, forward_pa: 3, reverse_pa: 1, difference_pa: 2 })
}

const potentials: List<Millivolts> = [-200, -197.5, -195]

// Three periods of 16 samples, and five more samples.
fn good_run() -> Run {
  Run {
    file_name: "a.txt",
    uploaded_at: Moment.epoch(),
    original: fake_file(),
    sweep: sweep_at(25, 400),
    step_count: 3,
    sample_count: 53,
    unused_samples: 5,
  }
}

fn add_run(edit state: State, id: Str, run: Run, at: [Millivolts]) {
  state.runs.insert(id, run)
  state.results.insert(id, Results { steps: steps_at(at) })
}

// Returns whether the rules allow this change to a store that holds the run "first".
fn allows(change: fn(edit State)) -> Bool {
  var before = State {}
  add_run(edit before, "first", good_run(), potentials)
  var after = copy before, tx = saved_state.fake_tx("", Moment.epoch())
  change(edit after)
  saved_state.run_rules(before, after, edit tx)
  tx.broken_rule is none
}

fn allows_run(run: Run, at: [Millivolts]) -> Bool {
  allows(state => add_run(edit state, "second", run, at))
}

test "a run can be added, but never changed or removed" {
  expect allows_run(good_run(), potentials)
  expect not allows(state => {
    _ = state.runs.update("first", run => { run.file_name = "b.txt" })
  })

  expect not allows(state => {
    other_currents = Step { potential_mv: -200, forward_pa: 0, reverse_pa: 0, difference_pa: 0 }
    _ = state.results.update("first", saved => { saved.steps[0] = other_currents })
  })

  expect not allows(state => { state.runs.remove("first") })
  expect not allows(state => { state.results.remove("first") })
}

test "a run is saved with all of its steps" {
  expect not allows(state => { state.runs.insert("second", good_run()) })
  expect not allows_run(good_run(), [])
  expect not allows_run(good_run(), [-200, -197.5])
  expect not allows_run(good_run(), [-200, -197.5, -195, -192.5])
}

test "steps aren't saved without a run" {
  expect not allows(state => { state.results.insert("second", Results { steps: [] }) })
}

test "steps are at their run's potentials, once and in order" {
  expect not allows_run(good_run(), [-200, -195, -197.5])
  expect not allows_run(good_run(), [-200, -197.5, -197.5])
  expect not allows_run(good_run(), [-197.5, -195, -192.5])
  expect not allows_run(good_run(), [-200.000001, -197.5, -195])
  expect not allows_run(good_run(), [-200, -197.5, -195.000001])

  downward = Run { ..good_run(), sweep: Sweep { ..sweep_at(25, 400), step_height_mv: -2.5 } }
  expect allows_run(downward, [-200, -202.5, -205]) and not allows_run(downward, potentials)
}

test "only one count of steps and of unused samples fits a run's samples" {
  // A period is 6⅔ samples, so the periods end before samples 7, 14, 20 and 27.
  (sample_count, fitting_steps, fitting_unused) =
    each((7, 1, 0), (13, 1, 6), (14, 2, 0), (19, 2, 5), (20, 3, 0), (26, 3, 6))
  sweep = sweep_at(15, 100, 100)
  for step_count in 0..=3 {
    for unused_samples in 0..=sample_count + 1 {
      run = Run { ..good_run(), sweep, step_count, sample_count, unused_samples }
      expect allows_run(run, potentials[..step_count])
        == (step_count == fitting_steps and unused_samples == fitting_unused)
    }
  }
}

test "a run's quiet samples count toward neither its steps nor its unused samples" {
  // The first edge is between samples 5 and 6, so the periods end before samples 22, 38 and 54.
  late = Run { ..good_run(), sweep: Sweep { ..sweep_at(25, 400), quiet_time_s: 0.013 } }
  expect not allows_run(late, potentials)
  for unused_samples in 0..=53 {
    expect allows_run(Run { ..late, step_count: 2, unused_samples }, potentials[..2])
      == (unused_samples == 15)
  }
}

test "a run with no whole period isn't saved" {
  expect not allows_run(Run { ..good_run(), step_count: 0, sample_count: 5 }, [])
}

test "a run with an empty window isn't saved" {
  // At this rate the third half-period's window is empty, unless it's widened.
  run = Run { ..good_run(), step_count: 2, sample_count: 14, unused_samples: 0 }
  expect not allows_run(Run { ..run, sweep: sweep_at(15, 100) }, potentials[..2])
  expect allows_run(Run { ..run, sweep: sweep_at(15, 100, 50) }, potentials[..2])
}

test "a run with a window that's short of its count isn't saved" {
  // The half-periods have 2, 3, 2 and 3 samples, or with the longer quiet time 3, 2, 3 and 2.
  quiet_time_s: QuietTime = each(0.002, 0.007)
  for count in 1..=4 {
    sweep = Sweep { ..sweep_at(20, 100), quiet_time_s, window_size: :samples(count) }
    run = Run { ..good_run(), sweep, step_count: 2, sample_count: 11, unused_samples: 0 }
    expect allows_run(run, potentials[..2]) == (count <= 2)
  }
}
