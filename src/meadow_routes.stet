// The routes for a meadow as a whole.
import json { Json }
import server/http { Created, Reply, Request, Response, Staff }
import server/verbs { Verbs }
import ./meadow { Meadow, Settings }
import ./state { database }

pub fn add_routes(edit router: http.Router<Text>) { router.write("POST /meadows", create) }

data MeadowView { id: Text, settings: Settings }
MeadowView is Json { writes_null = true }

fn view(id: Str, meadow: Meadow) -> MeadowView { MeadowView { id, settings: meadow.settings } }

fn create(caller: Staff<Text>, request: Request, settings: Settings) -> Response {
  database.write(request, caller, (state, tx) => {
    id = tx.new_id()
    meadow = Meadow { instructor: tx.user_id, settings }
    state.meadows.insert(id, meadow)
    Created(view(id, meadow)).respond()
  })
}
