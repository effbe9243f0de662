// These tests break each rule in `State.rules` on purpose. The routes never do, so nothing else
// would notice if a rule were weakened or removed. They're in the same order as the rules.
import ./bee { Development }
import ./meadow { Settings }
import ./nectar { SeasonDay }
import ./record { Work }
import ./sample_hives { empty_hive, starter }

// A colony that has had one good day, and has some honey on frame 7.
fn thriving_hive() -> Hive {
  var hive = starter()
  hive.live_day(2_000, Development {})
  hive
}

// Prof has the meadows "m" and "away". Ann is enrolled in both, and keeps hive 1 on "m".
fn usual_state() -> State {
  var state = State {}
  for id in ["m", "away"] {
    state.meadows.insert(id, Meadow {
      instructor: "prof",
      settings: Settings { name: "Home" },
      day_began: Moment.epoch(),
    })

    state.students.insert((id, "ann"), Student { name: "ann", honey_harvested: 50, syrup_fed: 50 })
  }

  state.hives.insert(("m", 1), thriving_hive())
  state
}

// The usual state, once "m" has reached its last day. Bo is enrolled there too.
fn finished_state() -> State {
  var state = usual_state()
  state.students.put(("m", "bo"), Student { name: "bo" })
  state.go_to_day(1)
  state.edit_meadow(meadow => meadow.settings.season_days = 1)
  state
}

// Returns whether the rules let `user_id` make this edit.
fn State.allows(self, user_id: Str, make_edit: fn(edit State)) -> Bool {
  var after = copy self, tx = saved_state.fake_tx(user_id, Moment.epoch())
  make_edit(edit after)
  saved_state.run_rules(self, after, edit tx)
  tx.broken_rule is none
}

fn is_allowed(user_id: Str, make_edit: fn(edit State)) -> Bool {
  usual_state().allows(user_id, make_edit)
}

fn State.edit_meadow(edit self, change: fn(edit Meadow)) { _ = @meadows.update("m", change) }

fn State.edit_student(edit self, id: Str, change: fn(edit Student)) {
  _ = @students.update((id, "ann"), change)
}

fn State.edit_hive(edit self) {
  _ = @hives.update(("m", 1), hive => hive.add_box()) catch _ { panic("a second box fits") }
}

fn State.live_day(edit self) {
  _ = @hives.update(("m", 1), hive => hive.live_day(2_000, Development {}))
}

const quiet_day = Report { blooms: [], swarms: [], died_out: [] }

fn State.go_to_day(edit self, day: Size) {
  @edit_meadow(meadow => meadow.day = day)
  @edit_meadow(meadow => meadow.day_began += 6h)
  @reports.put(("m", day), quiet_day)
}

test "only its instructor sets up a meadow" {
  expect is_allowed("prof", state => state.edit_meadow(meadow => meadow.settings.name = "New"))
  expect not is_allowed("ann", state => state.edit_meadow(meadow => meadow.settings.name = "New"))
  expect not is_allowed("ann", state => state.edit_meadow(meadow => meadow.instructor = "ann"))
}

fn State.close(edit self) { @edit_meadow(meadow => meadow.is_closed = true) }

test "only its instructor closes a season" {
  expect finished_state().allows("prof", state => state.close())
  expect not finished_state().allows(each("ann", ""), state => state.close())
}

test "nothing on a closed meadow changes" {
  is_open = each(true, false)
  var before = finished_state()
  if not is_open { before.close() }

  expect is_open
    == before.allows("prof", state => state.edit_meadow(meadow => meadow.settings.name = "New"))
  expect is_open
    == before.allows("prof", state => state.edit_meadow(meadow => meadow.is_closed = false))
  expect is_open == before.allows("prof", state => state.students.remove(("m", "bo")))
  expect is_open
    == before.allows("prof", state => state.students.put(("m", "cy"), Student { name: "cy" }))
  expect is_open == before.allows("bo", state => state.hives.put(("m", 2), empty_hive("bo")))
  expect is_open == before.allows("ann", state => state.edit_hive())
  expect before.allows("ann", state => state.hives.put(("away", 1), empty_hive("ann")))
}

test "days pass one at a time, each with one report" {
  expect is_allowed("", state => state.go_to_day(1))
  expect not is_allowed("", state => state.go_to_day(2))
  expect not is_allowed(each("", "prof"), state => state.edit_meadow(meadow => meadow.day = 1))
  expect not is_allowed("", state => state.reports.put(("m", 1), quiet_day))
}

test "only its instructor or its running clock moves a meadow's time" {
  expect is_allowed(each("prof", ""), state => state.go_to_day(1))
  expect not is_allowed("ann", state => state.go_to_day(1))
  expect not is_allowed(
    each("ann", ""),
    state => state.edit_meadow(meadow => meadow.day_began += 6h),
  )

  var paused = usual_state(), faster = usual_state()
  paused.edit_meadow(meadow => meadow.settings.seconds_per_day = none)
  faster.edit_meadow(meadow => meadow.settings.seconds_per_day = 60)
  for before in [paused, faster] { expect not before.allows("", state => state.go_to_day(1)) }
}

test "no day passes after the season's end" {
  season_days = each(SeasonDay(1), 2)
  var before = usual_state()
  before.go_to_day(1)
  before.edit_meadow(meadow => meadow.settings.season_days = season_days)
  expect before.allows("", state => state.go_to_day(2)) == (season_days == 2)
}

test "no hive gains or loses a worker while the season is over" {
  is_running = each(true, false)
  var before = finished_state()
  before.hives.put(("m", 2), empty_hive("ann"))
  if is_running {
    before.edit_meadow(meadow => meadow.settings.season_days = 2)
  }

  stocked = starter()
  var parent = thriving_hive(), child = empty_hive("ann")
  parent.split_into(edit child, [1])
  for number in [2, 3] {
    expect is_running == before.allows("ann", state => state.hives.put(("m", number), stocked))
  }

  expect is_running == before.allows("ann", state => state.hives.put(("m", 1), parent))
  expect before.allows("ann", state => state.edit_hive())
  expect before.allows("ann", state => state.hives.put(("m", 3), empty_hive("ann")))
  expect before.allows("ann", state => state.hives.put(("away", 1), stocked))
}

test "the instructor enrolls or takes out a student, whose score is their own" {
  bo = Student { name: "bo" }
  expect is_allowed("prof", state => state.students.put(("m", "bo"), bo))
  expect not is_allowed("bo", state => state.students.put(("m", "bo"), bo))

  expect is_allowed("ann", state => state.edit_student("m", student => student.name = "Ann"))
  expect not is_allowed("bo", state => state.edit_student("m", student => student.name = "Ann"))
  expect not is_allowed(each("ann", "prof"), state => state.students.remove(("m", "ann")))

  var with_bo = usual_state()
  with_bo.students.put(("m", "bo"), bo)
  expect with_bo.allows("prof", state => state.students.remove(("m", "bo")))
  expect not with_bo.allows(each("ann", "bo", ""), state => state.students.remove(("m", "bo")))
}

test "a student who has a hive stays in the class" {
  var before = usual_state()
  for id in ["m", "away"] { before.students.put((id, "bo"), Student { name: "bo" }) }
  before.hives.put(("m", 2), empty_hive("bo"))
  expect not before.allows("prof", state => state.students.remove(("m", "bo")))
  expect before.allows("prof", state => state.students.remove(("away", "bo")))
}

test "a hive stays with the student who set it out" {
  expect is_allowed("ann", state => state.hives.put(("m", 2), empty_hive("ann")))
  expect not is_allowed("bo", state => state.hives.put(("m", 2), empty_hive("bo")))
  expect not is_allowed("ann", state => state.hives.remove(("m", 1)))
  expect not is_allowed("prof", state => {
    state.students.put(("m", "prof"), Student { name: "prof" })
    state.hives.put(("m", 1), empty_hive("prof"))
  })
}

test "a meadow's hives are numbered from 1, with no gaps" {
  expect not is_allowed("ann", state => state.hives.put(("m", each(0, 3)), empty_hive("ann")))
}

test "only its keeper or a passing day changes a hive" {
  expect is_allowed("", state => {
    state.go_to_day(1)
    state.live_day()
    state.edit_hive()
  })

  expect is_allowed("ann", state => state.edit_hive())
  expect not is_allowed(each("bo", "prof", ""), state => state.edit_hive())
}

// Passes the first day on "m", and files this page for its hive.
fn State.file(edit self, day: Int, page: Page) {
  @go_to_day(1)
  @live_day()
  @pages.put(("m", 1, day), page)
}

test "a page is filed as it stood when its day ended, and never changes" {
  page = thriving_hive().page()
  forged = Page { ..page, work: Work { syrup_fed: 1 } }
  expect is_allowed("", state => state.file(0, page))
  expect not is_allowed("", state => state.file(0, forged))
  expect not is_allowed("", state => state.file(1, page))

  var before = usual_state()
  before.pages.put(("m", 1, 0), forged)
  expect not before.allows("", state => state.file(0, page))
  expect not before.allows("prof", state => state.pages.remove(("m", 1, 0)))

  before.hives.put(("m", 2), empty_hive("ann"))
  expect not before.allows("ann", state => state.pages.put(("m", 2, 0), empty_hive("ann").page()))
}

test "the books balance" {
  // These two have no honey. One got its workers today, and the other had them already.
  stocked = starter()
  var settled = starter()
  settled.live_day(0, Development {})
  expect is_allowed("ann", state => state.hives.put(("m", 2), stocked))
  expect not is_allowed("ann", state => state.hives.put(("m", 2), settled))

  var before = usual_state()
  before.hives.put(("m", 1), stocked)
  expect not before.allows("ann", state => state.hives.put(("m", 1), settled))

  // A day that leaves yesterday's gains on the hive's page would count them twice.
  expect before.allows("", state => state.file(0, stocked.page()))
  expect not before.allows("", state => {
    state.go_to_day(1)
    if each(true, false) { state.pages.put(("m", 1, 0), stocked.page()) } else { state.edit_hive() }
  })
}

fn State.harvest(edit self, scored_in: Str, error: Int) {
  var hive = thriving_hive()
  taken = hive.harvest([7]) catch _ { panic("there's a seventh frame") }
  expect taken > 1
  @hives.put(("m", 1), hive)
  @edit_student(scored_in, student => student.honey_harvested += taken + error)
}

fn State.feed(edit self, scored_in: Str, error: Int) {
  _ = @hives.update(("m", 1), hive => hive.feed(10)) catch _ { panic("the feeder has room") }
  @edit_student(scored_in, student => student.syrup_fed += 10 + error)
}

test "honey is scored just as it leaves the comb" {
  expect is_allowed("ann", state => state.harvest("m", error: 0))
  expect not is_allowed("ann", state => state.harvest("m", error: each(-1, 1)))
  expect not is_allowed(
    "ann",
    state => state.edit_student("m", student => student.honey_harvested += 5),
  )
}

test "syrup is scored just as it's poured" {
  expect is_allowed("ann", state => state.feed("m", error: 0))
  expect not is_allowed("ann", state => state.feed("m", error: each(-10, -1, 1)))
}

test "a score starts at 0, and only rises, by work on the student's own hives" {
  expect not is_allowed("ann", state => state.harvest("away", error: 0))
  expect not is_allowed("ann", state => state.feed("away", error: 0))
  expect not is_allowed("ann", state => {
    state.edit_student("m", student => student.honey_harvested += 5)
    state.edit_student("away", student => student.honey_harvested -= 5)
  })

  expect not is_allowed("ann", state => {
    state.edit_student("m", student => student.syrup_fed -= 5)
    state.edit_student("away", student => student.syrup_fed += 5)
  })

  var taught_by_ann = usual_state()
  taught_by_ann.edit_meadow(meadow => meadow.instructor = "ann")
  expect taught_by_ann.allows("ann", state => state.go_to_day(1))
  expect not taught_by_ann.allows("ann", state => {
    state.go_to_day(1)
    state.edit_student("m", student => student.honey_harvested += 5)
  })

  expect not is_allowed("prof", state => {
    state.go_to_day(1)
    state.students.put(("m", "bo"), Student { name: "bo", honey_harvested: 5 })
  })

  expect not is_allowed("prof", state => {
    state.go_to_day(1)
    state.students.remove(("away", "ann"))
  })
}
