// Each test breaks a rule in `State.rules` on purpose, so that it's noticed if the rule is
// weakened.
import server/attachments { fake_file }
import ./fixtures { sweep_at }

const step = Step { potential_mv: -200, forward_pa: 3, reverse_pa: 1, difference_pa: 2 }

fn run_of_one_step() -> Run {
  Run {
    file_name: "a.txt",
    uploaded_at: Moment.epoch(),
    original: fake_file(),
    sweep: sweep_at(25, 400),
    step_count: 1,
    sample_count: 16,
    unused_samples: 0,
  }
}

fn add_run(edit state: State, id: Str, steps: [Step] = [step]) {
  state.runs.insert(id, run_of_one_step())
  state.results.insert(id, Results { steps })
}

// Returns whether the rules allow this change to a store that holds the run "first".
fn allows(change: fn(edit State)) -> Bool {
  var before = State {}
  add_run(edit before, "first")
  var after = copy before, tx = saved_state.fake_tx("", Moment.epoch())
  change(edit after)
  saved_state.run_rules(before, after, edit tx)
  tx.broken_rule is none
}

test "a run can be added, but never changed or removed" {
  expect allows(state => add_run(edit state, "second"))
  expect not allows(state => {
    _ = state.runs.update("first", run => { run.file_name = "b.txt" })
  })

  expect not allows(state => { state.runs.remove("first") })
  expect not allows(state => { state.results.remove("first") })
}

test "a run is saved with all of its steps" {
  expect not allows(state => { state.runs.insert("second", run_of_one_step()) })
  expect not allows(state => add_run(edit state, "second", []))
}
