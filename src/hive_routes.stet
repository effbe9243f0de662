// The routes for a student's hives.
import error
import json { Json }
import server/http { Created, Reply, Request, Response, SignedIn }
import server/saved_state { Tx }
import server/verbs { Verbs }
import ./access
import ./comb { FrameNumber }
import ./frame_view { FrameView }
import ./hive { Hive, Refusal, SyrupCells }
import ./meadow { Student }
import ./place { Place }
import ./state { State, database }

pub fn add_routes(edit router: http.Router<Text>) {
  router.read("GET /meadows/:id/hives", list)
  router.write("POST /meadows/:id/hives", set_out)
  router.write("POST /meadows/:id/hives/:number/colony", stock)
  router.write("POST /meadows/:id/hives/:number/boxes", add_box)
  router.write("POST /meadows/:id/hives/:number/feedings", feed)
  router.write("POST /meadows/:id/hives/:number/harvests", harvest)
  router.write("POST /meadows/:id/hives/:number/splits", split)
  router.write("POST /meadows/:id/hives/:number/inspections", inspect)
}

// A hive from the outside, which is all that's shown without an inspection.
data HiveView is Json {
  number: Int,
  keeper: Text,
  place: Place,
  boxes: Size,
  has_bees: Bool,
  syrup_in_feeder: Size,
}

fn view(state: State, id: Str, number: Int, hive: Hive) -> HiveView {
  keeper = state.students.get((id, hive.keeper)) else panic("a hive's keeper is enrolled")
  HiveView {
    number,
    keeper: keeper.name,
    place: hive.place,
    boxes: hive.comb.boxes(),
    has_bees: hive.has_bees(),
    syrup_in_feeder: hive.feeder,
  }
}

data HiveList is Json { hives: List<HiveView> }

fn list(caller: SignedIn<Text>, request: Request, id: Str) -> HiveList {
  database.read(request, state => {
    _ = access.meadow_to_see(state, caller.id, id)
    var hives = List<HiveView>()
    for row in state.hives.all().under(id) { hives.push(view(state, id, row.key().1, row.value())) }

    HiveList { hives }
  })
}

const max_hives_per_student = 4

fn set_out(caller: SignedIn<Text>, request: Request, id: Str, place: Place) -> Response {
  database.write(request, caller, (state, tx) => {
    _ = access.meadow_to_play(state, tx.user_id, id)
    if state.hives.count_by(it => it.keeper, (id, tx.user_id)) >= max_hives_per_student {
      fail error.conflict(code: "too_many_hives")
    }

    number = state.hives.count_under(id) + 1
    hive = Hive(tx.user_id, place)
    state.hives.insert((id, number), hive)
    Created(view(state, id, number, hive)).respond()
  })
}

// Does a job on one of the caller's hives, and saves the hive.
fn work<R: Owned>(
  edit state: State,
  tx: Tx,
  id: Str,
  number: Int,
  job: fn(edit Hive) -> R fails Refusal,
) -> R {
  var hive = access.hive_to_work(state, tx.user_id, id, number)
  outcome = job(edit hive) catch refusal { fail error.conflict(code: "{refusal}") }
  state.hives.put((id, number), hive)
  outcome
}

fn update_score(edit state: State, tx: Tx, id: Str, change: fn(edit Student)) {
  if not state.students.update((id, tx.user_id), change) { panic("a hive's keeper is enrolled") }
}

// A student gets a starter colony to begin with, and again whenever all their bees have died.
fn stock(caller: SignedIn<Text>, request: Request, id: Str, number: Int) -> Response {
  database.write(request, caller, (state, tx) => {
    meadow = access.meadow_to_play(state, tx.user_id, id)
    kept = state.hives.all_with_key(it => it.keeper, (id, tx.user_id)).values()
    work(edit state, tx, id, number, hive => {
      if kept.any(other => other.has_bees()) { fail Refusal.keeper_has_bees }
      hive.stock(meadow.settings.development)
    })

    http.empty(204)
  })
}

fn add_box(caller: SignedIn<Text>, request: Request, id: Str, number: Int) -> Response {
  database.write(request, caller, (state, tx) => {
    work(edit state, tx, id, number, hive => hive.add_box())
    http.empty(204)
  })
}

data Feeding is Json { syrup: SyrupCells }

fn feed(
  caller: SignedIn<Text>,
  request: Request,
  id: Str,
  number: Int,
  given: Feeding,
) -> Response {
  database.write(request, caller, (state, tx) => {
    work(edit state, tx, id, number, hive => hive.feed(given.syrup))
    update_score(edit state, tx, id, student => student.syrup_fed += given.syrup)
    http.empty(204)
  })
}

type Frames = List<FrameNumber> where is_selection(it), "must list one or more frames, each once"

fn is_selection(frames: [FrameNumber]) -> Bool {
  not frames.is_empty() and Set.of(frames).size == frames.size
}

data Pulled is Json { frames: Frames }
data Harvest is Json { honey: Size }

fn harvest(
  caller: SignedIn<Text>,
  request: Request,
  id: Str,
  number: Int,
  pulled: Pulled,
) -> Response {
  database.write(request, caller, (state, tx) => {
    honey = work(edit state, tx, id, number, hive => hive.harvest(pulled.frames))
    update_score(edit state, tx, id, student => student.honey_harvested += honey)
    http.json_of(200, Harvest { honey })
  })
}

data Split is Json { into_hive: Int, frames: Frames }

fn split(caller: SignedIn<Text>, request: Request, id: Str, number: Int, plan: Split) -> Response {
  database.write(request, caller, (state, tx) => {
    var other = access.hive_to_work(state, tx.user_id, id, plan.into_hive)
    work(edit state, tx, id, number, hive => hive.split_into(edit other, plan.frames))
    state.hives.put((id, plan.into_hive), other)
    http.empty(204)
  })
}

data Inspection is Json { frames: List<FrameView> }

fn inspect(
  caller: SignedIn<Text>,
  request: Request,
  id: Str,
  number: Int,
  pulled: Pulled,
) -> Response {
  database.write(request, caller, (state, tx) => {
    frames = work(edit state, tx, id, number, hive => hive.inspect(pulled.frames))
    http.json_of(200, Inspection { frames: frames.map(frame => FrameView(frame)) })
  })
}
