// The stored data, and the rules that every change to it has to pass.
import server/attachments
import server/saved_state { Tx }
import server/store
import ./sweep { Sweep }

pub type FileName = Text where 1 <= it.size <= 1_000

pub data Run { file_name: FileName, uploaded_at: Moment, original: attachments.File, sweep: Sweep }

// A run's key is its id. Later ids sort after earlier ones.
pub type State { pub runs: store.Table<Text, Run> = store.Table() }
pub State is store.Tables

pub const database = saved_state.Database<State>.new()

pub State is saved_state.Stored {
  keeps_files = true

  fn rules(before: State, after: State, edit tx: Tx) {
    State { runs } = after

    only_added = runs.all_old_rows(before.runs, _ => false)
    tx.guard_rule("a run is never changed or removed", only_added)
  }
}
