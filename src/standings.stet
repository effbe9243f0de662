// The standings, which rank a meadow's students.
import json { Json }
import unicode
import ./access { ReadAccess }
import ./hive { Hive }
import ./meadow { Student }
import ./record { Page }
import ./state { State }

part standings_rules

// A student's score, and totals over their hives. The last two would give away frames that nobody
// pulled out, so they're none for a reader whose access is limited.
pub data Standing {
  name: Text,
  honey_harvested: Size,
  syrup_fed: Size,
  colonies: Size,
  workers: Size?,
  honey_in_comb: Size?,
}

pub data Standings is Json { students: List<Standing> }

pub fn read(state: State, user_id: Str, id: Str) -> Standings {
  spec meadow_row = state.meadows.row(id)
  spec is_student = state.students.has((id, user_id))
  spec sees_all = meadow_row?.is_closed == true or not is_student
  spec due = if sees_all { ReadAccess.whole } else { ReadAccess.limited }
  claim fails == (meadow_row is none or (not is_student and meadow_row?.instructor != user_id))
  claim if succeeds {
    every shown in result.students {
      any key: (Text, Text) { key.0 == id and is_standing_of(shown, state, key, due) }
    }
  }

  // Nobody is left out, and only the scores and the names decide the order.
  claim if succeeds {
    every key: (Text, Text) {
      if key.0 == id and state.students.has(key) {
        any shown in result.students { is_standing_of(shown, state, key, due) }
      }
    }
  }

  claim if succeeds { result.students.size == state.students.count_in(:under(id)) }
  claim if succeeds { is_in_order(result.students) }

  allowed = access.meadow_to_read(state, user_id, id)
  rows = state.students.all().under(id).to_list()
  students = rows.map(((key, student)) => standing(state, key, student, allowed))
  Standings { students: ranked(students) }
}

fn standing(state: State, key: (Text, Text), student: Student, allowed: ReadAccess) -> Standing {
  claim result.name == student.name
    and result.honey_harvested == student.honey_harvested
    and result.syrup_fed == student.syrup_fed
  claim has_true_totals(result, state, key, allowed)

  Student { name, honey_harvested, syrup_fed } = student
  hives = state.hives.all_with_key(it => it.keeper, key).to_list()
  prove are_hives_kept_by(hives, state, key)
  prove every (_, hive) in hives { workers_on(hive.page()) == hive.workers.size }
  prove every (_, hive) in hives { hive.page().colony.honey == hive.comb.honey() }
  is_whole = allowed is :whole
  shown = Standing {
    name,
    honey_harvested,
    syrup_fed,
    colonies: hives.count(((_, hive)) => hive.has_bees()),
    workers: if is_whole { hives.sum(((_, hive)) => hive.workers.size) } else { none },
    honey_in_comb: if is_whole { hives.sum(((_, hive)) => hive.comb.honey()) } else { none },
  }

  prove adds_up(shown, hives, allowed)
  shown
}

// The most honey comes first, then the least syrup, and then the name, ignoring case. Two names can
// share a key, as "straße" and "strasse" do, so their spelling comes last.
fn ranked(students: [Standing]) -> List<Standing> {
  claim is_permutation(result, students)
  claim is_in_order(result)

  students.sorted_by(
    it => (-it.honey_harvested, it.syrup_fed, unicode.name_key(it.name), it.name[..])
  )
}
