// What each request about hives does to the stored data, and its reply.
import error
import json { Json }
import unicode
import server/http { Created, Reply, Response }
import ./access { RecordAccess }
import ./comb { FrameNumber }
import ./frame_view { FrameView }
import ./hive { Hive, Refusal, SyrupCells, honey_on }
import ./meadow { Student, ranked }
import ./place { Place }
import ./record { Colony, Page, Work }
import ./state { State }

part standings_rules

// A hive from the outside, which is all that's shown without an inspection.
pub data HiveView is Json {
  number: Int,
  keeper: Text,
  place: Place,
  boxes: Size,
  has_bees: Bool,
  syrup_in_feeder: Size,
}

fn view(state: State, id: Str, number: Int, hive: Hive) -> HiveView {
  keeper = state.students.get((id, hive.keeper)) else panic("a hive's keeper is enrolled")
  HiveView {
    number,
    keeper: keeper.name,
    place: hive.place,
    boxes: hive.comb.boxes(),
    has_bees: hive.has_bees(),
    syrup_in_feeder: hive.feeder,
  }
}

pub data HiveList is Json { hives: List<HiveView> }

pub fn list(state: State, user_id: Str, id: Str) -> HiveList {
  _ = access.meadow_to_see(state, user_id, id)
  HiveList { hives: views(state, id) }
}

fn views(state: State, id: Str) -> List<HiveView> {
  claim result.size == state.hives.count_in(:under(id))
  claim every at, shown in result {
    state.hives.row((id, at + 1)) is some(hive) and shown == view(state, id, at + 1, hive)
  }

  List.filled_by(state.hives.count_under(id), at => {
    hive = state.hives.get((id, at + 1)) else panic("a meadow's hives are numbered with no gaps")
    view(state, id, at + 1, hive)
  })
}

const max_hives_per_student = 4

pub fn set_out(edit state: State, user_id: Str, id: Str, place: Place) -> Response {
  _ = access.meadow_to_play(state, user_id, id)
  access.refuse_if_closed(state, id)
  if state.hives.count_by(it => it.keeper, (id, user_id)) >= max_hives_per_student {
    fail error.conflict(code: "too_many_hives")
  }

  number = state.hives.count_under(id) + 1
  hive = Hive(user_id, place)
  state.hives.insert((id, number), hive)
  Created(view(state, id, number, hive)).respond()
}

// Does a job on one of the caller's hives, and saves the hive.
fn work<R: Owned>(
  edit state: State,
  user_id: Str,
  id: Str,
  number: Int,
  job: fn(edit Hive) -> R fails Refusal,
) -> R {
  var hive = access.hive_to_work(state, user_id, id, number)
  access.refuse_if_closed(state, id)
  outcome = job(edit hive) catch refusal { fail error.conflict(code: "{refusal}") }
  state.hives.put((id, number), hive)
  outcome
}

fn update_score(edit state: State, user_id: Str, id: Str, change: fn(edit Student)) {
  if not state.students.update((id, user_id), change) { panic("a hive's keeper is enrolled") }
}

fn keeps_bees(state: State, user_id: Str, id: Str) -> Bool {
  claim result == any key: (Text, Int) {
    key.0 == id
      and state.hives.row(key) is some(hive)
      and hive.keeper == user_id
      and hive.has_bees()
  }

  state.hives.all_with_key(it => it.keeper, (id, user_id)).values().any(hive => hive.has_bees())
}

// A student gets a starter colony to begin with, and again whenever all their bees have died in
// the season.
pub fn stock(edit state: State, user_id: Str, id: Str, number: Int) -> Response {
  meadow = access.meadow_to_play(state, user_id, id)
  has_bees = keeps_bees(state, user_id, id)
  work(edit state, user_id, id, number, hive => {
    if meadow.is_over() { fail Refusal.season_is_over }
    if has_bees { fail Refusal.keeper_has_bees }
    hive.stock(meadow.settings.development)
    hive.work.starter = true
  })

  http.empty(204)
}

pub fn add_box(edit state: State, user_id: Str, id: Str, number: Int) -> Response {
  work(edit state, user_id, id, number, hive => {
    hive.add_box()
    hive.work.boxes_added += 1
  })

  http.empty(204)
}

pub fn feed(edit state: State, user_id: Str, id: Str, number: Int, syrup: SyrupCells) -> Response {
  work(edit state, user_id, id, number, hive => {
    hive.feed(syrup)
    hive.work.syrup_fed += syrup
  })

  update_score(edit state, user_id, id, student => student.syrup_fed += syrup)
  http.empty(204)
}

pub data Harvest is Json { honey: Size }

pub fn harvest(
  edit state: State,
  user_id: Str,
  id: Str,
  number: Int,
  frames: [FrameNumber],
) -> Harvest {
  claim if succeeds {
    (old state).hives.row((id, number)) is some(hive)
      and result.honey == honey_on(frames, hive.comb.cells)
      and state.hives.row((id, number))?.work.honey_harvested
        == hive.work.honey_harvested + result.honey
  }

  honey = work(edit state, user_id, id, number, hive => {
    taken = hive.harvest(frames)
    hive.work.honey_harvested += taken
    taken
  })

  update_score(edit state, user_id, id, student => student.honey_harvested += honey)
  Harvest { honey }
}

pub fn split(
  edit state: State,
  user_id: Str,
  id: Str,
  number: Int,
  into_hive: Int,
  frames: [FrameNumber],
) -> Response {
  meadow = access.meadow_to_play(state, user_id, id)
  var other = access.hive_to_work(state, user_id, id, into_hive)
  work(edit state, user_id, id, number, hive => {
    if meadow.is_over() { fail Refusal.season_is_over }
    hive.split_into(edit other, frames)
    hive.work.note_split_into(into_hive)
  })

  other.work.note_split_from(number)
  state.hives.put((id, into_hive), other)
  http.empty(204)
}

pub data Inspection is Json { frames: List<FrameView> }

pub fn inspect(
  edit state: State,
  user_id: Str,
  id: Str,
  number: Int,
  frames: [FrameNumber],
) -> Inspection {
  work(edit state, user_id, id, number, hive => {
    shown = hive.inspect(frames).map(frame => FrameView(frame))
    hive.work.note_seen(shown.map(frame => frame.without_rows()))
    Inspection { frames: shown }
  })
}

pub data PageView { day: Int, work: Work, colony: Colony? }
pub data Record is Json { pages: List<PageView> }

fn page_view(day: Int, page: Page, allowed: RecordAccess) -> PageView {
  PageView { day, work: page.work, colony: if allowed is :whole { page.colony } else { none } }
}

pub fn read_record(
  state: State,
  user_id: Str,
  id: Str,
  number: Int,
  after: Int,
  limit: Size,
) -> Record {
  claim if succeeds {
    every shown in result.pages { is_true_page(shown, state, id, number) }
  }

  allowed = access.record_to_read(state, user_id, id, number)
  today = state.meadows.get(id)?.day else panic("a record that may be read has its meadow")
  hive = state.hives.get((id, number)) else panic("a record that may be read has its hive")

  filed = state.pages.all().under((id, number)).after((id, number, after)).limit(limit).to_list()
  prove every row in filed { identical(state.pages.row(row.0), some(row.1)) }
  prove every row in filed { row.0.0 == id and row.0.1 == number }
  var pages = filed.map(((key, page)) => page_view(key.2, page, allowed))
  if today > after and pages.size < limit { pages.push(page_view(today, hive.page(), allowed)) }
  Record { pages }
}

// Whether this is a page that was filed for the hive, or else today's as the hive is now.
pub spec fn is_true_page(shown: PageView, state: State, id: Text, number: Int) -> Bool {
  (state.pages.row((id, number, shown.day)) is some(page) and shows(shown, page))
    or (state.meadows.row(id)?.day == shown.day
      and state.hives.row((id, number)) is some(hive)
      and shows(shown, hive.page()))
}

spec fn shows(shown: PageView, page: Page) -> Bool {
  identical(shown.work, page.work) and (shown.colony is none or shown.colony == page.colony)
}

// A student's score, and totals over their hives. The last two would give away frames that nobody
// pulled out, so they're none unless the reader may see inside every hive.
pub data Standing {
  name: Text,
  honey_harvested: Size,
  syrup_fed: Size,
  colonies: Size,
  workers: Size?,
  honey_in_comb: Size?,
}

pub data Standings is Json { students: List<Standing> }

pub fn standings(state: State, user_id: Str, id: Str) -> Standings {
  spec meadow_row = state.meadows.row(id)
  spec is_student = state.students.has((id, user_id))
  spec sees_all = meadow_row?.is_closed == true or not is_student
  claim fails == (meadow_row is none or (not is_student and meadow_row?.instructor != user_id))
  claim if succeeds {
    every shown in result.students {
      any key: (Text, Text) { key.0 == id and is_standing_of(shown, state, key, sees_all) }
    }
  }

  // Nobody is left out, and only the scores and the names decide the order.
  claim if succeeds {
    every key: (Text, Text) {
      if key.0 == id and state.students.has(key) {
        any shown in result.students { is_standing_of(shown, state, key, sees_all) }
      }
    }
  }

  claim if succeeds { result.students.size == state.students.count_in(:under(id)) }
  claim if succeeds {
    every at, shown in result.students {
      every below in result.students[at..] { may_stand_above(shown, below) }
    }
  }

  sees_inside = access.sees_inside_hives(state, user_id, id)
  rows = ranked(state.students.all().under(id).to_list())
  Standings { students: rows.map(((key, student)) => standing(state, key, student, sees_inside)) }
}

fn standing(state: State, key: (Text, Text), student: Student, sees_inside: Bool) -> Standing {
  claim result.name == student.name
    and result.honey_harvested == student.honey_harvested
    and result.syrup_fed == student.syrup_fed
  claim has_true_totals(result, state, key, sees_inside)

  Student { name, honey_harvested, syrup_fed } = student
  hives = state.hives.all_with_key(it => it.keeper, key).to_list()
  prove are_hives_kept_by(hives, state, key)
  prove every (_, hive) in hives { workers_on(hive.page()) == hive.workers.size }
  prove every (_, hive) in hives { hive.page().colony.honey == hive.comb.honey() }
  shown = Standing {
    name,
    honey_harvested,
    syrup_fed,
    colonies: hives.count(((_, hive)) => hive.has_bees()),
    workers: if sees_inside { hives.sum(((_, hive)) => hive.workers.size) } else { none },
    honey_in_comb: if sees_inside { hives.sum(((_, hive)) => hive.comb.honey()) } else { none },
  }

  prove adds_up(shown, hives, sees_inside)
  shown
}
