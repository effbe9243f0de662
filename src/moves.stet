// The list of hives, and what each of a keeper's moves does to the stored data and replies.
import error
import json { Json }
import server/http { Created, Reply, Response }
import ./access { When }
import ./comb { FrameNumber }
import ./frame_view { FrameView }
import ./hive { Hive, Refusal, SyrupCells, honey_on }
import ./meadow { Student }
import ./place { Place }
import ./state { State }

// A hive from the outside, which is all that's shown without an inspection.
pub data HiveView is Json {
  number: Int,
  keeper: Text,
  place: Place,
  boxes: Size,
  has_bees: Bool,
  syrup_in_feeder: Size,
}

fn view(state: State, id: Str, number: Int, hive: Hive) -> HiveView {
  keeper = state.students.get((id, hive.keeper)) else panic("a hive's keeper is enrolled")
  HiveView {
    number,
    keeper: keeper.name,
    place: hive.place,
    boxes: hive.comb.boxes(),
    has_bees: hive.has_bees(),
    syrup_in_feeder: hive.feeder,
  }
}

pub data HiveList is Json { hives: List<HiveView> }

pub fn list(state: State, user_id: Str, id: Str) -> HiveList {
  _ = access.meadow_to_see(state, user_id, id)
  HiveList { hives: views(state, id) }
}

fn views(state: State, id: Str) -> List<HiveView> {
  claim result.size == state.hives.count_in(:under(id))
  claim every at, shown in result {
    state.hives.row((id, at + 1)) is some(hive) and shown == view(state, id, at + 1, hive)
  }

  state.map_hives(id, (number, hive) => view(state, id, number, hive))
}

const max_hives_per_student = 4

pub fn set_out(edit state: State, user_id: Str, id: Str, place: Place) -> Response {
  _ = access.meadow_to_play(state, user_id, id)
  access.check_season(state, id, :until_closed)
  if state.hives.count_by(it => it.keeper, (id, user_id)) >= max_hives_per_student {
    fail error.conflict(code: "too_many_hives")
  }

  number = state.hives.count_under(id) + 1
  hive = Hive(user_id, place)
  state.hives.insert((id, number), hive)
  Created(view(state, id, number, hive)).respond()
}

// Does a job on one of the caller's hives, and saves the hive.
fn change_hive<R: Owned>(
  edit state: State,
  user_id: Str,
  id: Str,
  number: Int,
  allowed: When,
  job: fn(edit Hive) -> R fails Refusal,
) -> R {
  var hive = access.hive_to_work(state, user_id, id, number)
  access.check_season(state, id, allowed)
  outcome = job(edit hive) catch refusal { fail error.conflict(code: "{refusal}") }
  state.hives.put((id, number), hive)
  outcome
}

fn update_score(edit state: State, user_id: Str, id: Str, change: fn(edit Student)) {
  if not state.students.update((id, user_id), change) { panic("a hive's keeper is enrolled") }
}

fn keeps_bees(state: State, user_id: Str, id: Str) -> Bool {
  claim result == any key: (Text, Int) {
    key.0 == id
      and state.hives.row(key) is some(hive)
      and hive.keeper == user_id
      and hive.has_bees()
  }

  state.hives.all_with_key(it => it.keeper, (id, user_id)).values().any(hive => hive.has_bees())
}

// A student gets a starter colony to begin with, and again whenever all their bees have died in
// the season.
pub fn stock(edit state: State, user_id: Str, id: Str, number: Int) -> Response {
  times = access.meadow_to_play(state, user_id, id).settings.development
  has_bees = keeps_bees(state, user_id, id)
  change_hive(edit state, user_id, id, number, :while_running, hive => {
    if has_bees { fail Refusal.keeper_has_bees }
    hive.stock(times)
    hive.work.starter = true
  })

  http.empty(204)
}

pub fn add_box(edit state: State, user_id: Str, id: Str, number: Int) -> Response {
  change_hive(edit state, user_id, id, number, :until_closed, hive => {
    hive.add_box()
    hive.work.boxes_added += 1
  })

  http.empty(204)
}

pub fn feed(edit state: State, user_id: Str, id: Str, number: Int, syrup: SyrupCells) -> Response {
  change_hive(edit state, user_id, id, number, :until_closed, hive => {
    hive.feed(syrup)
    hive.work.syrup_fed += syrup
  })

  update_score(edit state, user_id, id, student => student.syrup_fed += syrup)
  http.empty(204)
}

pub data Harvest is Json { honey: Size }

pub fn harvest(
  edit state: State,
  user_id: Str,
  id: Str,
  number: Int,
  frames: [FrameNumber],
) -> Harvest {
  claim if succeeds {
    (old state).hives.row((id, number)) is some(hive)
      and result.honey == honey_on(frames, hive.comb.cells)
      and state.hives.row((id, number))?.work.honey_harvested
        == hive.work.honey_harvested + result.honey
  }

  honey = change_hive(edit state, user_id, id, number, :until_closed, hive => {
    taken = hive.harvest(frames)
    hive.work.honey_harvested += taken
    taken
  })

  update_score(edit state, user_id, id, student => student.honey_harvested += honey)
  Harvest { honey }
}

pub fn split(
  edit state: State,
  user_id: Str,
  id: Str,
  number: Int,
  into_hive: Int,
  frames: [FrameNumber],
) -> Response {
  var other = access.hive_to_work(state, user_id, id, into_hive)
  change_hive(edit state, user_id, id, number, :while_running, hive => {
    hive.split_into(edit other, frames)
    hive.work.note_split_into(into_hive)
  })

  other.work.note_split_from(number)
  state.hives.put((id, into_hive), other)
  http.empty(204)
}

pub data Inspection is Json { frames: List<FrameView> }

pub fn inspect(
  edit state: State,
  user_id: Str,
  id: Str,
  number: Int,
  frames: [FrameNumber],
) -> Inspection {
  change_hive(edit state, user_id, id, number, :until_closed, hive => {
    shown = hive.inspect(frames).map(frame => FrameView(frame))
    hive.work.note_seen(shown.map(frame => frame.without_rows()))
    Inspection { frames: shown }
  })
}
