// What a passing day has to do to the stored data. Only claims use these definitions.
part of calendar

// Whether just this day's pages of the meadow's first `count` hives were added, each as it stood.
spec fn has_filed(after: State, before: State, id: Text, day: Int, count: Int) -> Bool {
  every key: (Text, Int, Int) {
    if key.0 == id and 1 <= key.1 <= count and key.2 == day {
      before.pages.row(key) is none
        and before.hives.row((id, key.1)) is some(hive)
        and identical(after.pages.row(key), some(hive.page()))
    } else {
      identical(after.pages.row(key), before.pages.row(key))
    }
  }
}

// The hives that are saved have lived the day that day_rules.stet defines, and this is its report.
spec fn have_lived(
  after: State,
  before: State,
  id: Text,
  settings: Settings,
  date: Int,
  report: Report,
) -> Bool {
  any morning: List<Hive> {
    any night: List<Hive> {
      are_hives_of(morning, before, id)
        and are_hives_of(night, after, id)
        and day.is_right_day(report, morning, night, settings, date)
    }
  }
}

spec fn are_hives_of(hives: [Hive], state: State, id: Text) -> Bool {
  hives.size == state.hives.count_in(:under(id))
    and every at, hive in hives { identical(state.hives.row((id, at + 1)), some(hive)) }
}

// Each of the meadow's hives keeps its keeper, and its new page opens with the workers that it had.
// Those on other meadows are left alone.
spec fn carries_over(after: State, before: State, id: Text) -> Bool {
  every key: (Text, Int) {
    if key.0 == id and 1 <= key.1 <= before.hives.count_in(:under(id)) {
      before.hives.row(key) is some(was)
        and after.hives.row(key) is some(hive)
        and hive.keeper == was.keeper
        and hive.workers_at_dawn() == was.workers.size
    } else {
      identical(after.hives.row(key), before.hives.row(key))
    }
  }
}

// Whether these took the place of the meadow's first hives, and no other hive changed.
spec fn has_saved(after: State, before: State, id: Text, hives: [Hive]) -> Bool {
  every key: (Text, Int) {
    if key.0 == id and 1 <= key.1 <= hives.size {
      identical(after.hives.row(key), some(hives[key.1 - 1]))
    } else {
      identical(after.hives.row(key), before.hives.row(key))
    }
  }
}
