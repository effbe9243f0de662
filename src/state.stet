// The stored data, and the rules that every change to it has to pass.
import server/saved_state { Tx }
import server/store
import ./hive { Hive }
import ./meadow { Meadow, MeadowIndexes, Student, StudentIndexes }

pub data HiveIndexes { keeper: store.Index<(Text, Text)> }

pub HiveIndexes is store.Indexes<(Text, Int), Hive> {
  fn add_keys(edit self, key: (Text, Int), hive: Hive) { @keeper.add((key.0, hive.keeper)) }
}

pub type State {
  pub meadows: store.Table<Text, Meadow, store.InMemory, MeadowIndexes> = store.Table(),

  // The key is the meadow's id and the member's.
  pub students: store.Table<(Text, Text), Student, store.InMemory, StudentIndexes> = store.Table(),

  // The key is the meadow's id and the hive's number. A meadow's numbers count from 1, with no
  // gaps.
  pub hives: store.Table<(Text, Int), Hive, store.InMemory, HiveIndexes> = store.Table(),
}

pub State is store.Tables

pub const database = saved_state.Database<State>.new()

pub State is saved_state.Stored {
  keeps_members = true

  fn rules(before: State, after: State, edit tx: Tx) {
    State { meadows, students, hives } = after  // A new table won't compile until it's listed here.

    only_own_meadows = meadows.all_changes(before.meadows, (_, was, now) => {
      now?.instructor == tx.user_id and (was is none or was?.instructor == tx.user_id)
    })

    tx.guard_rule("only its instructor sets up a meadow", only_own_meadows)

    only_own_records = students.all_changes(before.students, ((id, member), was, _) => {
      if was is none { meadows.get(id)?.instructor == tx.user_id } else { member == tx.user_id }
    })

    tx.guard_rule(
      "the instructor enrolls a student, whose score is then their own",
      only_own_records,
    )

    hives_stay = hives.all_changes(before.hives, ((id, _), was, now) => {
      hive = now else return false
      students.has((id, hive.keeper)) and (was is none or was?.keeper == hive.keeper)
    })

    tx.guard_rule("a hive stays with the student who set it out", hives_stay)

    only_own_hives = hives.all_changes(before.hives, (_, _, now) => now?.keeper == tx.user_id)
    tx.guard_rule("only its keeper changes a hive", only_own_hives)
  }
}
