// These tests break each rule in `State.rules` on purpose. The routes never do, so nothing else
// would notice if a rule were weakened or removed.
import ./meadow { Settings }
import ./place { Place }

fn hive_of(keeper: Str) -> Hive { Hive(keeper, Place { x: 0, y: 0 }) }

// Returns whether the rules let `user_id` make this edit to Prof's meadow "m", where Ann keeps
// hive 1.
fn is_allowed(user_id: Str, make_edit: fn(edit State)) -> Bool {
  var before = State {}
  before.meadows.insert("m", Meadow {
    instructor: "prof",
    settings: Settings { name: "Home" },
    day_began: Moment.epoch(),
  })

  before.students.insert(("m", "ann"), Student { name: "ann" })
  before.hives.insert(("m", 1), hive_of("ann"))
  var after = copy before, tx = saved_state.fake_tx(user_id, Moment.epoch())
  make_edit(edit after)
  saved_state.run_rules(before, after, edit tx)
  tx.broken_rule is none
}

fn State.edit_meadow(edit self, change: fn(edit Meadow)) { _ = @meadows.update("m", change) }

test "only its instructor sets up a meadow" {
  expect is_allowed("prof", state => state.edit_meadow(meadow => meadow.settings.name = "New"))
  expect not is_allowed("ann", state => state.edit_meadow(meadow => meadow.settings.name = "New"))
  expect not is_allowed("ann", state => state.edit_meadow(meadow => meadow.instructor = "ann"))
}

test "the instructor enrolls a student, whose score is then their own" {
  bo = Student { name: "bo" }
  expect is_allowed("prof", state => state.students.put(("m", "bo"), bo))
  expect not is_allowed("bo", state => state.students.put(("m", "bo"), bo))

  richer = Student { name: "ann", honey_harvested: 5 }
  expect is_allowed("ann", state => state.students.put(("m", "ann"), richer))
  expect not is_allowed("bo", state => state.students.put(("m", "ann"), richer))
  expect not is_allowed(each("ann", "prof"), state => state.students.remove(("m", "ann")))
}

test "a hive stays with the student who set it out" {
  expect is_allowed("ann", state => state.hives.put(("m", 2), hive_of("ann")))
  expect not is_allowed("bo", state => state.hives.put(("m", 2), hive_of("bo")))
  expect not is_allowed("ann", state => state.hives.remove(("m", 1)))
  expect not is_allowed("prof", state => {
    state.students.put(("m", "prof"), Student { name: "prof" })
    state.hives.put(("m", 1), hive_of("prof"))
  })
}

test "a meadow's hives are numbered from 1, with no gaps" {
  expect not is_allowed("ann", state => state.hives.put(("m", each(0, 3)), hive_of("ann")))
}

fn State.edit_hive(edit self) {
  _ = @hives.update(("m", 1), hive => hive.add_box()) catch _ { panic("a second box fits") }
}

const quiet_day = Report { blooms: [], swarms: [], died_out: [] }

fn State.go_to_day(edit self, day: Size) {
  @edit_meadow(meadow => meadow.day = day)
  @reports.put(("m", day), quiet_day)
}

test "days pass one at a time, each with one report" {
  expect is_allowed("", state => state.go_to_day(1))
  expect not is_allowed("", state => state.go_to_day(2))
  expect not is_allowed("", state => state.edit_meadow(meadow => meadow.day = 1))
  expect not is_allowed("", state => state.reports.put(("m", 1), quiet_day))
}

test "only its keeper or a passing day changes a hive" {
  expect is_allowed("", state => {
    state.go_to_day(1)
    state.edit_hive()
  })

  expect is_allowed("ann", state => state.edit_hive())
  expect not is_allowed(each("bo", "prof", ""), state => state.edit_hive())
}
