// The passing of a meadow's days, by the clock or at the instructor's word.
import server/http { Request, Response, Staff }
import server/jobs
import server/saved_state { Tx }
import server/verbs { Verbs }
import ./access
import ./day
import ./hive { Hive }
import ./journal { Entry }
import ./meadow { Meadow }
import ./state { State, database }

pub fn add_routes(edit router: http.Router<Text>) {
  // A day on which a full meadow swarms comes close to the usual limit.
  router.with(http.Options { cpu: 2s }, group => {
    group.write("POST /meadows/:id/days", pass_extra_day)
  })

  router.background(() => {
    jobs.when_due(database, state => state.meadows.times(it => it.next_day), pass_due_day)
  })
}

// The whole meadow's day is one change, so a crash can't leave some hives a day behind.
fn advance(edit state: State, id: Str, take meadow: Meadow) -> Entry {
  claim result.day == old meadow.day + 1
  claim state.meadows.row(id) == Meadow { ..old meadow, day: Size(result.day) }
  claim state.reports.row((id, result.day)) == result.report
  claim any morning: List<Hive> {
    any night: List<Hive> {
      are_hives_of(morning, old state, id)
        and are_hives_of(night, state, id)
        and day.is_right_day(result.report, morning, night, old meadow.settings, result.day)
    }
  }

  // No hive changes hands, and those on other meadows are left alone.
  claim every key: (Text, Int) {
    state.hives.row(key)?.keeper == (old state).hives.row(key)?.keeper
      and (key.0 == id or identical(state.hives.row(key), (old state).hives.row(key)))
  }

  // Each hive's page is filed as it stood, and its next one opens with the same workers.
  claim has_filed(state, old state, id, old meadow.day, (old state).hives.count_in(:under(id)))
  claim every key: (Text, Int) {
    if key.0 == id and 1 <= key.1 <= (old state).hives.count_in(:under(id)) {
      (old state).hives.row(key) is some(was)
        and state.hives.row(key) is some(hive)
        and hive.workers_at_dawn() == was.workers.size
    } else {
      identical(state.hives.row(key), (old state).hives.row(key))
    }
  }

  var hives = hives_of(state, id)
  for at, hive in hives {
    invariant has_filed(state, old state, id, meadow.day, at)

    state.pages.insert((id, at + 1, meadow.day), hive.page())
  }

  meadow.day += 1
  spec morning = hives
  report = day.pass_day(edit hives, meadow.settings, meadow.day)
  spec night = hives
  for at, hive in take hives {
    invariant state.hives.count_in(:under(id)) == night.size
    invariant every key: (Text, Int) {
      state.hives.row(key)?.keeper == (old state).hives.row(key)?.keeper
        and (key.0 == id or identical(state.hives.row(key), (old state).hives.row(key)))
    }

    invariant every done in 0..at {
      identical(state.hives.row((id, done + 1)), some(night[done]))
    }

    invariant every next in at..night.size {
      identical(state.hives.row((id, next + 1)), some(morning[next]))
    }

    state.hives.put((id, at + 1), hive)
  }

  prove every key: (Text, Int) {
    if key.0 == id and 1 <= key.1 <= night.size {
      identical((old state).hives.row(key), some(morning[key.1 - 1]))
        and identical(state.hives.row(key), some(night[key.1 - 1]))
    }
  }

  prove are_hives_of(morning, old state, id) and are_hives_of(night, state, id)

  state.reports.insert((id, meadow.day), report)
  state.meadows.put(id, meadow)
  Entry { day: meadow.day, report }
}

// Whether just this day's pages of the meadow's first `count` hives were added.
spec fn has_filed(after: State, before: State, id: Text, day: Int, count: Int) -> Bool {
  every key: (Text, Int, Int) {
    if key.0 == id and 1 <= key.1 <= count and key.2 == day {
      before.pages.row(key) is none
        and before.hives.row((id, key.1)) is some(hive)
        and identical(after.pages.row(key), some(hive.page()))
    } else {
      identical(after.pages.row(key), before.pages.row(key))
    }
  }
}

spec fn are_hives_of(hives: [Hive], state: State, id: Text) -> Bool {
  hives.size == state.hives.count_in(:under(id))
    and every at, hive in hives { identical(state.hives.row((id, at + 1)), some(hive)) }
}

fn hives_of(state: State, id: Str) -> List<Hive> {
  claim are_hives_of(result, state, id)

  List.filled_by(state.hives.count_under(id), at => {
    copy state.hives.get((id, at + 1)) else panic("a meadow's hives are numbered with no gaps")
  })
}

fn pass_due_day(edit state: State, edit _tx: Tx, id: Str) {
  var meadow = state.meadows.get(id) else panic("a meadow that's due is there")

  // Counting from when it was due makes up the days that were missed while the server was down.
  meadow.day_began = meadow.next_day_at() else panic("a meadow that's due has a running clock")
  _ = advance(edit state, id, meadow)
}

fn pass_extra_day(caller: Staff<Text>, request: Request, id: Str) -> Response {
  database.write(request, caller, (state, tx) => {
    meadow = access.meadow_to_run(state, tx.user_id, id)
    access.check_season(state, id, :while_running)
    http.json_of(200, advance(edit state, id, meadow))
  })
}
