// The stored data, and the rules that every change to it has to pass.
import time { Date }
import server/saved_state { Tx }
import server/store

// `support_ends` is the last day on which the model gets security updates.
pub data Model { support_ends: Date }

pub type State { pub models: store.Table<Text, Model> = store.Table.new(max_rows: 10_000) }
pub State is store.Tables

pub const database = saved_state.Database<State>.new()

pub State is saved_state.Stored {
  keeps_members = true

  fn rules(before: State, after: State, edit tx: Tx) {
    // A new table won't compile until it's listed here.
    State { models } = after

    models_stay = models.all_changes(before.models, (_, _, model) => model is not none)
    tx.guard_rule("a model is never removed", models_stay)
  }
}
