// The routes for a student's hives. Each only passes its inputs to moves.stet or record_view.stet,
// which are what privacy.stet proves things of, so put any new logic there.
import json { Json }
import server/http { Request, Response, SignedIn }
import server/verbs { Verbs }
import ./comb { FrameNumber }
import ./day_range { DayRange }
import ./hive { SyrupCells }
import ./moves
import ./place { Place }
import ./record_view
import ./state { database }

pub fn add_routes(edit router: http.Router<Text>) {
  router.read("GET /meadows/:id/hives", list)
  router.write("POST /meadows/:id/hives", set_out)
  router.write("POST /meadows/:id/hives/:number/colony", stock)
  router.write("POST /meadows/:id/hives/:number/boxes", add_box)
  router.write("POST /meadows/:id/hives/:number/feedings", feed)
  router.write("POST /meadows/:id/hives/:number/harvests", harvest)
  router.write("POST /meadows/:id/hives/:number/splits", split)
  router.write("POST /meadows/:id/hives/:number/inspections", inspect)
  router.read("GET /meadows/:id/hives/:number/record", read_record)
}

fn list(caller: SignedIn<Text>, request: Request, id: Str) -> moves.HiveList {
  database.read(request, state => moves.list(state, caller.id, id))
}

fn set_out(caller: SignedIn<Text>, request: Request, id: Str, place: Place) -> Response {
  database.write(request, caller, (state, tx) => {
    moves.set_out(edit state, tx.user_id, id, place)
  })
}

fn stock(caller: SignedIn<Text>, request: Request, id: Str, number: Int) -> Response {
  database.write(request, caller, (state, tx) => {
    moves.stock(edit state, tx.user_id, id, number)
  })
}

fn add_box(caller: SignedIn<Text>, request: Request, id: Str, number: Int) -> Response {
  database.write(request, caller, (state, tx) => {
    moves.add_box(edit state, tx.user_id, id, number)
  })
}

data Feeding is Json { syrup: SyrupCells }

fn feed(
  caller: SignedIn<Text>,
  request: Request,
  id: Str,
  number: Int,
  given: Feeding,
) -> Response {
  database.write(request, caller, (state, tx) => {
    moves.feed(edit state, tx.user_id, id, number, given.syrup)
  })
}

type Frames = List<FrameNumber> where is_selection(it), "must list one or more frames, each once"

fn is_selection(frames: [FrameNumber]) -> Bool {
  not frames.is_empty() and Set.of(frames).size == frames.size
}

data Pulled is Json { frames: Frames }

fn harvest(
  caller: SignedIn<Text>,
  request: Request,
  id: Str,
  number: Int,
  pulled: Pulled,
) -> Response {
  database.write(request, caller, (state, tx) => {
    http.json_of(200, moves.harvest(edit state, tx.user_id, id, number, pulled.frames))
  })
}

data Split is Json { into_hive: Int, frames: Frames }

fn split(caller: SignedIn<Text>, request: Request, id: Str, number: Int, plan: Split) -> Response {
  database.write(request, caller, (state, tx) => {
    moves.split(edit state, tx.user_id, id, number, plan.into_hive, plan.frames)
  })
}

fn inspect(
  caller: SignedIn<Text>,
  request: Request,
  id: Str,
  number: Int,
  pulled: Pulled,
) -> Response {
  database.write(request, caller, (state, tx) => {
    http.json_of(200, moves.inspect(edit state, tx.user_id, id, number, pulled.frames))
  })
}

fn read_record(
  caller: SignedIn<Text>,
  request: Request,
  id: Str,
  number: Int,
  days: DayRange,
) -> record_view.Record {
  database.read(request, state => {
    record_view.read(state, caller.id, id, number, days.after, days.limit)
  })
}
