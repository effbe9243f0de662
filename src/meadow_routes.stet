// The routes for a meadow as a whole.
import error
import json { Json }
import server/http { Created, Reply, Request, Response, SignedIn, Staff }
import server/verbs { Verbs }
import ./access
import ./meadow { Meadow, Settings, Student }
import ./standings { Standings }
import ./state { database }

pub fn add_routes(edit router: http.Router<Text>) {
  // A full list of blooms can take 140 KB, if it's indented and its names are escaped.
  router.with(http.Options { max_body: 256 << 10 }, group => {
    group.write("POST /meadows", create)
    group.write("PATCH /meadows/:id", change_settings)
  })

  router.read("GET /meadows", list)
  router.read("GET /meadows/:id", show)
  router.write("POST /meadows/:id/close", close)
  router.write("POST /meadows/:id/students", enroll)
  router.read("GET /meadows/:id/students", show_standings)
  router.write("DELETE /meadows/:id/students/:name", unenroll)
}

data MeadowView { id: Text, day: Size, next_day_at: Moment?, closed: Bool, settings: Settings }
MeadowView is Json { writes_null = true }

fn view(id: Str, meadow: Meadow) -> MeadowView {
  MeadowView {
    id,
    day: meadow.day,
    next_day_at: meadow.next_day_at(),
    closed: meadow.is_closed,
    settings: meadow.settings,
  }
}

fn create(caller: Staff<Text>, request: Request, settings: Settings) -> Response {
  database.write(request, caller, (state, tx) => {
    id = tx.new_id()
    meadow = Meadow { instructor: tx.user_id, settings, day_began: tx.now }
    state.meadows.insert(id, meadow)
    Created(view(id, meadow)).respond()
  })
}

data MeadowTitle { id: Text, name: Text }
data MeadowList is Json { meadows: List<MeadowTitle> }

fn list(caller: SignedIn<Text>, request: Request) -> MeadowList {
  database.read(request, state => {
    meadows = access.meadow_ids(state, caller.id).map(id => {
      MeadowTitle { id, name: access.meadow_to_see(state, caller.id, id).settings.name }
    })

    MeadowList { meadows }
  })
}

fn show(caller: SignedIn<Text>, request: Request, id: Str) -> MeadowView {
  database.read(request, state => view(id, access.meadow_to_see(state, caller.id, id)))
}

fn change_settings(
  caller: Staff<Text>,
  request: Request,
  id: Str,
  patch: http.Patch<Settings>,
) -> Response {
  database.write(request, caller, (state, tx) => {
    var meadow = access.meadow_to_run(state, tx.user_id, id)
    settings = patch.applied_to(meadow.settings)
    access.check_season(state, id, :until_closed)
    meadow.change_settings(settings, tx.now)
    state.meadows.put(id, meadow)
    http.json_of(200, view(id, meadow))
  })
}

fn close(caller: Staff<Text>, request: Request, id: Str) -> Response {
  database.write(request, caller, (state, tx) => {
    meadow = access.meadow_to_run(state, tx.user_id, id)
    access.check_season(state, id, :once_over)
    state.meadows.put(id, Meadow { ..meadow, is_closed: true })
    http.empty(204)
  })
}

const max_students = 100

data Enrollment is Json { name: Text }
data StudentView is Json { name: Text, honey_harvested: Size, syrup_fed: Size }

fn student_view(student: Student) -> StudentView {
  Student { name, honey_harvested, syrup_fed } = student
  StudentView { name, honey_harvested, syrup_fed }
}

fn enroll(caller: Staff<Text>, request: Request, id: Str, enrollment: Enrollment) -> Response {
  database.write(request, caller, (state, tx) => {
    _ = access.meadow_to_run(state, tx.user_id, id)
    member = access.member_named(tx.members, enrollment.name)
      else fail error.new(404, code: "no_such_member")
    access.check_season(state, id, :until_closed)
    if state.students.has((id, member.id)) { fail error.conflict(code: "already_enrolled") }
    if state.students.count_under(id) >= max_students { fail error.conflict(code: "class_is_full") }

    student = Student { name: member.name }
    state.students.insert((id, member.id), student)
    Created(student_view(student)).respond()
  })
}

fn unenroll(caller: Staff<Text>, request: Request, id: Str, name: Str) -> Response {
  database.write(request, caller, (state, tx) => {
    member = access.student_to_manage(state, tx.members, tx.user_id, id, name)
    access.check_season(state, id, :until_closed)
    if state.has_hives(id, member.id) { fail error.conflict(code: "student_has_hives") }
    if state.students.get((id, member.id))?.has_scored() == true {
      panic("a student scores only by work on a hive, and hives stay")
    }

    state.students.remove((id, member.id))
    http.empty(204)
  })
}

fn show_standings(caller: SignedIn<Text>, request: Request, id: Str) -> Standings {
  database.read(request, state => standings.read(state, caller.id, id))
}
