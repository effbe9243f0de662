// The passing of a meadow's days, by the clock or at the instructor's word.
import server/http { Request, Response, Staff }
import server/jobs
import server/saved_state { Tx }
import server/verbs { Verbs }
import ./access
import ./day { Report }
import ./hive { Hive }
import ./journal { Entry }
import ./meadow { Meadow, Settings }
import ./state { State, database }

part calendar_rules

pub fn add_routes(edit router: http.Router<Text>) {
  // A day on which a full meadow swarms comes close to the usual limit.
  router.with(http.Options { cpu: 2s }, group => {
    group.write("POST /meadows/:id/days", pass_extra_day)
  })

  router.background(() => {
    jobs.when_due(database, state => state.meadows.times(it => it.next_day), pass_due_day)
  })
}

fn pass_due_day(edit state: State, edit _tx: Tx, id: Str) {
  var meadow = state.meadows.get(id) else panic("a meadow that's due is there")

  // Counting from when it was due makes up the days that were missed while the server was down.
  meadow.day_began = meadow.next_day_at() else panic("a meadow that's due has a running clock")
  _ = advance(edit state, id, meadow)
}

fn pass_extra_day(caller: Staff<Text>, request: Request, id: Str) -> Response {
  database.write(request, caller, (state, tx) => {
    meadow = access.meadow_to_run(state, tx.user_id, id)
    access.check_season(state, id, :while_running)
    http.json_of(200, advance(edit state, id, meadow))
  })
}

// The whole meadow's day is one change, so a crash can't leave some hives a day behind.
fn advance(edit state: State, id: Str, take meadow: Meadow) -> Entry {
  claim result.day == old meadow.day + 1
  claim state.meadows.row(id) == Meadow { ..old meadow, day: Size(result.day) }
  claim state.reports.row((id, result.day)) == result.report
  claim has_filed(state, old state, id, old meadow.day, (old state).hives.count_in(:under(id)))
  claim have_lived(state, old state, id, old meadow.settings, result.day, result.report)
  claim carries_over(state, old state, id)

  var hives = state.map_hives(id, (_, hive) => copy hive)
  file_pages(edit state, id, meadow.day, hives)
  meadow.day += 1
  report = day.pass_day(edit hives, meadow.settings, meadow.day)
  save_hives(edit state, id, hives)
  state.reports.insert((id, meadow.day), report)
  state.meadows.put(id, meadow)
  Entry { day: meadow.day, report }
}

fn file_pages(edit state: State, id: Str, date: Int, hives: [Hive]) {
  proved require are_hives_of(hives, state, id)
  claim has_filed(state, old state, id, date, hives.size)

  for at, hive in hives {
    invariant has_filed(state, old state, id, date, at)

    state.pages.insert((id, at + 1, date), hive.page())
  }
}

// Saves a new version of each of the meadow's hives.
fn save_hives(edit state: State, id: Str, take hives: List<Hive>) {
  proved require hives.size == state.hives.count_in(:under(id))
  proved require every at in 0..hives.size { state.hives.row((id, at + 1)) is not none }
  claim are_hives_of(old hives, state, id)
  claim has_saved(state, old state, id, old hives)

  for at, hive in take hives {
    invariant state.hives.count_in(:under(id)) == (old hives).size
    invariant has_saved(state, old state, id, (old hives)[..at])

    state.hives.put((id, at + 1), hive)
  }
}
