// Each test breaks a rule in `State.rules` on purpose, so that it's noticed if the rule is
// weakened.
import server/attachments { fake_file }
import ./fixtures { sweep_at }

fn add_run(edit state: State, id: Str) {
  state.runs.insert(id, Run {
    file_name: "a.txt",
    uploaded_at: Moment.epoch(),
    original: fake_file(),
    sweep: sweep_at(25, 400),
  })
}

// Returns whether the rules allow this change to a store that holds the run "first".
fn allows(change: fn(edit State)) -> Bool {
  var before = State {}
  add_run(edit before, "first")
  var after = copy before, tx = saved_state.fake_tx("", Moment.epoch())
  change(edit after)
  saved_state.run_rules(before, after, edit tx)
  tx.broken_rule is none
}

test "a run can be added, but never changed or removed" {
  expect allows(state => add_run(edit state, "second"))
  expect not allows(state => {
    _ = state.runs.update("first", run => { run.file_name = "b.txt" })
  })

  expect not allows(state => { state.runs.remove("first") })
}
