// What the claims about the standings mean. The totals are added up from today's pages here, where
// the code takes them straight from the hives.
part of standings

spec fn is_standing_of(
  shown: Standing,
  state: State,
  key: (Text, Text),
  allowed: ReadAccess,
) -> Bool {
  state.students.row(key) is some(student)
    and shown.name == student.name
    and shown.honey_harvested == student.honey_harvested
    and shown.syrup_fed == student.syrup_fed
    and has_true_totals(shown, state, key, allowed)
}

spec fn is_in_order(students: [Standing]) -> Bool {
  every at, shown in students {
    every below in students[at..] { may_stand_above(shown, below) }
  }
}

spec fn may_stand_above(one: Standing, other: Standing) -> Bool {
  if one.honey_harvested != other.honey_harvested {
    one.honey_harvested > other.honey_harvested
  } else if one.syrup_fed != other.syrup_fed {
    one.syrup_fed < other.syrup_fed
  } else {
    unicode.name_key(one.name) <= unicode.name_key(other.name)
  }
}

type HiveRow = ((Text, Int), Hive)

spec fn has_true_totals(
  shown: Standing,
  state: State,
  key: (Text, Text),
  allowed: ReadAccess,
) -> Bool {
  any own: List<HiveRow> {
    are_hives_kept_by(own, state, key) and adds_up(shown, own, allowed)
  }
}

// Whether these are just that student's hives on that meadow, each once.
spec fn are_hives_kept_by(own: [HiveRow], state: State, student: (Text, Text)) -> Bool {
  (every (key, hive) in own {
    identical(state.hives.row(key), some(hive)) and key.0 == student.0 and hive.keeper == student.1
  })
    and (every key: (Text, Int) {
      if key.0 == student.0 and state.hives.row(key)?.keeper == student.1 {
        any row in own { row.0 == key }
      }
    })
    and every at in 0..own.size {
      every earlier in 0..at { own[earlier].0 != own[at].0 }
    }
}

spec fn adds_up(shown: Standing, own: [HiveRow], allowed: ReadAccess) -> Bool {
  shown.colonies == own.count(((_, hive)) => workers_on(hive.page()) > 0)
    and if allowed is :whole {
      shown.workers is some(workers)
        and workers == own.sum(((_, hive)) => workers_on(hive.page()))
        and shown.honey_in_comb is some(honey)
        and honey == own.sum(((_, hive)) => hive.page().colony.honey)
    } else {
      shown.workers is none and shown.honey_in_comb is none
    }
}

spec fn workers_on(page: Page) -> Int { page.colony.nurses + page.colony.foragers }
