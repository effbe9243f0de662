// The routes for a student's hives.
import error
import json { Json }
import server/http { Created, Reply, Request, Response, SignedIn }
import server/verbs { Verbs }
import ./access
import ./hive { Hive }
import ./place { Place }
import ./state { State, database }

pub fn add_routes(edit router: http.Router<Text>) {
  router.read("GET /meadows/:id/hives", list)
  router.write("POST /meadows/:id/hives", set_out)
}

// A hive from the outside, which is all that's shown without an inspection.
data HiveView is Json {
  number: Int,
  keeper: Text,
  place: Place,
  boxes: Size,
  has_bees: Bool,
  syrup_in_feeder: Size,
}

fn view(state: State, id: Str, number: Int, hive: Hive) -> HiveView {
  keeper = state.students.get((id, hive.keeper)) else panic("a hive's keeper is enrolled")
  HiveView {
    number,
    keeper: keeper.name,
    place: hive.place,
    boxes: hive.comb.boxes(),
    has_bees: hive.has_bees(),
    syrup_in_feeder: hive.feeder,
  }
}

data HiveList is Json { hives: List<HiveView> }

fn list(caller: SignedIn<Text>, request: Request, id: Str) -> HiveList {
  database.read(request, state => {
    _ = access.meadow_to_see(state, caller.id, id)
    var hives = List<HiveView>()
    for row in state.hives.all().under(id) { hives.push(view(state, id, row.key().1, row.value())) }

    HiveList { hives }
  })
}

const max_hives_per_student = 4

fn set_out(caller: SignedIn<Text>, request: Request, id: Str, place: Place) -> Response {
  database.write(request, caller, (state, tx) => {
    _ = access.meadow_to_play(state, tx.user_id, id)
    if state.hives.count_by(it => it.keeper, (id, tx.user_id)) >= max_hives_per_student {
      fail error.conflict(code: "too_many_hives")
    }

    number = state.hives.count_under(id) + 1
    hive = Hive(tx.user_id, place)
    state.hives.insert((id, number), hive)
    Created(view(state, id, number, hive)).respond()
  })
}
