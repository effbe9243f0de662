// The stored data, and the rules that every change to it has to pass.
import server/saved_state { Tx }
import server/store
import ./meadow { Meadow }

pub type State { pub meadows: store.Table<Text, Meadow> = store.Table() }
pub State is store.Tables

pub const database = saved_state.Database<State>.new()

pub State is saved_state.Stored {
  keeps_members = true

  fn rules(before: State, after: State, edit tx: Tx) {
    State { meadows } = after  // A new table won't compile until it's listed here.

    only_own_meadows = meadows.all_changes(before.meadows, (_, was, now) => {
      now?.instructor == tx.user_id and (was is none or was?.instructor == tx.user_id)
    })

    tx.guard_rule("only its instructor sets up a meadow", only_own_meadows)
  }
}
