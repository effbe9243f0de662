// What the scenes in this folder share. A scene runs the real server on a simulated network, disk
// and clock. A helper that returns a Reply leaves it to be checked.
import json { Json }
import server/scenarios { Reply, TestClient, anonymous, as_user, kill, start }
import /src/main { with_server }
import /src/record { Colony }
import /src/record_view { PageView, Record }

with scenarios

// Unless a test gives another, each password is the name and then " password".
fn credentials(name: Str, password: Str?) -> Text {
  json.object().put("name", name).put("password", password else "{name} password").finish()
}

pub fn try_sign_up(name: Str, password: Str? = none) -> Reply {
  anonymous().post("/join", credentials(name, password))
}

pub fn try_log_in(name: Str, password: Str? = none) -> Reply {
  anonymous().post("/login", credentials(name, password))
}

pub fn sign_up(name: Str, password: Str? = none) -> TestClient {
  as_user(name).with_login(try_sign_up(name, password))
}

pub fn log_in(name: Str, password: Str? = none) -> TestClient {
  as_user(name).with_login(try_log_in(name, password))
}

pub fn is_signed_in(client: TestClient) -> Bool {
  status = client.get("/meadows").status()
  expect status is 200 | 401
  status == 200
}

pub fn add_dean() -> TestClient {
  kill()
  start(["INSTRUCTOR_NAME=dean", "INSTRUCTOR_PASSWORD=dean password"])
  log_in("dean")
}

pub fn change_password(client: TestClient, from: Str, to: Str) -> Reply {
  client.post("/password", json.object().put("old_password", from).put("new_password", to).finish())
}

pub fn reset_password(caller: TestClient, meadow: Str, name: Str, password: Str) -> Reply {
  caller.post(
    "{meadow}/students/{name.percent_encode()}/password",
    json.object().put("password", password).finish(),
  )
}

pub fn named(name: Str) -> Text { json.object().put("name", name).finish() }

pub fn keyed(client: TestClient, key: Str) -> TestClient {
  client.with_header("idempotency-key", key)
}

pub fn is_refused(reply: Reply, status: Int, code: Str) -> Bool {
  reply.status() == status and reply.text_at("error") == code
}

// These are what the tests send, with none of the server's limits.
pub data Place { x: Int, y: Int }

pub data Bloom is Json {
  name: Text = "clover",
  place: Place = Place { x: 0, y: 0 },
  first_day: Int = 1,
  last_day: Int = 60,
  drops_per_day: Int = 100_000,
}

pub data Times is Json {
  egg: Int,
  larva: Int,
  pupa: Int,
  nurse: Int,
  forager: Int,
  queen: Int? = none,
}

// A starter colony with these times dies out on its second day.
pub const short_lives = Times { egg: 60, larva: 60, pupa: 60, nurse: 1, forager: 1 }

// A new meadow's settings. Those that aren't given here are the server's defaults.
pub data Plan {
  name: Text = "Home",
  blooms: List<Bloom> = [Bloom {}],
  development: Times? = none,
  season_days: Int? = none,
  is_paused: Bool = true,
}

pub const by_the_clock = Plan { is_paused: false }

pub fn Plan.body(self) -> Text {
  var body = json.object().put("name", @name).put("blooms", @blooms)
  if @development is some(times) { body = body.put("development", times) }
  if @season_days is some(days) { body = body.put("season_days", days) }
  if @is_paused { body = body.raw("seconds_per_day", "null") }
  body.finish()
}

// Returns the new meadow's path.
pub fn create_meadow(prof: TestClient, plan: Plan = Plan {}, students: [Str] = []) -> Text {
  meadow = "/meadows/{prof.post("/meadows", plan.body()).text_at("id")}"
  for name in students { enroll(prof, meadow, name) }
  meadow
}

pub fn set_blooms(prof: TestClient, meadow: Str, blooms: [Bloom]) -> Reply {
  prof.patch(meadow, json.object().put("blooms", blooms).finish())
}

pub fn set_season_days(prof: TestClient, meadow: Str, days: Int) {
  expect prof.patch(meadow, json.object().put("season_days", days).finish()).status() == 200
}

pub fn enroll(prof: TestClient, meadow: Str, name: Str) {
  expect prof.post("{meadow}/students", named(name)).status() == 201
}

// Signs someone up, and enrolls them.
pub fn add_student(prof: TestClient, meadow: Str, name: Str) -> TestClient {
  student = sign_up(name)
  enroll(prof, meadow, name)
  student
}

// Prof teaches the meadow without being enrolled. Ann and Bo are its students.
pub data Class { meadow: Text, prof: TestClient, ann: TestClient, bo: TestClient }

pub fn set_up_class(plan: Plan) -> Class {
  (prof, ann, bo) = (log_in("prof"), sign_up("ann"), sign_up("bo"))
  Class { meadow: create_meadow(prof, plan, ["ann", "bo"]), prof, ann, bo }
}

pub fn with_class(plan: Plan = Plan {}, scene: fn(Class)) {
  with_server(() => scene(set_up_class(plan)))
}

pub fn set_out(keeper: TestClient, meadow: Str, x: Int = 0, y: Int = 0) -> Reply {
  keeper.post("{meadow}/hives", json.object().put("x", x).put("y", y).finish())
}

// Each of these moves takes the hive's path.
pub fn stock(keeper: TestClient, hive: Str) -> Reply { keeper.post("{hive}/colony", "") }

pub fn add_box(keeper: TestClient, hive: Str) -> Reply { keeper.post("{hive}/boxes", "") }

pub fn feed(keeper: TestClient, hive: Str, syrup: Int) -> Reply {
  keeper.post("{hive}/feedings", json.object().put("syrup", syrup).finish())
}

pub fn harvest(keeper: TestClient, hive: Str, frames: [Int]) -> Reply {
  keeper.post("{hive}/harvests", json.object().put("frames", frames).finish())
}

pub fn inspect(keeper: TestClient, hive: Str, frames: [Int]) -> Reply {
  keeper.post("{hive}/inspections", json.object().put("frames", frames).finish())
}

pub fn split(keeper: TestClient, hive: Str, into: Int, frames: [Int]) -> Reply {
  keeper.post("{hive}/splits", json.object().put("into_hive", into).put("frames", frames).finish())
}

// Sets out a hive with a starter colony, and returns its path.
pub fn start_colony(keeper: TestClient, meadow: Str, x: Int = 0) -> Text {
  hive = "{meadow}/hives/{set_out(keeper, meadow, x).int_at("number")}"
  expect stock(keeper, hive).status() == 204
  hive
}

// Ann's hive 1 thrives, and swarms into Bo's empty hive 2 on day 41. Cy's hive 3 is out of the
// bloom's range, and starves.
pub fn set_out_three_hives(class: Class) {
  Class { meadow, prof, ann, bo, .. } = class
  _ = start_colony(ann, meadow)
  expect set_out(bo, meadow, x: 500).status() == 201
  _ = start_colony(add_student(prof, meadow, "cy"), meadow, x: 5_000)
}

// A split needs a season that isn't over, so this one is a day longer while it's made.
pub fn split_into_hive_4(ann: TestClient, prof: TestClient, meadow: Str) {
  expect set_out(ann, meadow, x: 100).int_at("number") == 4
  set_season_days(prof, meadow, 61)
  expect split(ann, "{meadow}/hives/1", into: 4, frames: [1, 2]).status() == 204
  set_season_days(prof, meadow, 60)
}

pub const game_day = 6h

pub fn pass_day(caller: TestClient, meadow: Str) -> Reply { caller.post("{meadow}/days", "") }

pub fn pass_days(prof: TestClient, meadow: Str, days: Int) {
  for _ in 0..days { expect pass_day(prof, meadow).status() == 200 }
}

// Takes a meadow that's on day 0 to the end of a one-day season.
pub fn end_season(prof: TestClient, meadow: Str) {
  set_season_days(prof, meadow, 1)
  pass_days(prof, meadow, 1)
}

pub fn close(caller: TestClient, meadow: Str) -> Reply { caller.post("{meadow}/close", "") }

pub fn student_names(viewer: TestClient, meadow: Str) -> List<Text> {
  standings = viewer.get("{meadow}/students")
  List.filled_by(standings.int_at("students.size"), at => standings.text_at("students.{at}.name"))
}

pub fn hives_and_scores(viewer: TestClient, meadow: Str) -> Text {
  viewer.get("{meadow}/hives").body + viewer.get("{meadow}/students").body
}

// A student's colonies, workers and honey in the comb.
pub type Totals = (Int, Int, Int)

pub fn totals_of(reader: TestClient, meadow: Str, name: Str) -> Totals {
  at = student_names(reader, meadow).find(name) else panic("{name} is enrolled")
  standings = reader.get("{meadow}/students")
  (
    standings.int_at("students.{at}.colonies"),
    standings.int_at("students.{at}.workers"),
    standings.int_at("students.{at}.honey_in_comb"),
  )
}

pub fn pages_at(reader: TestClient, path: Str) -> List<PageView> {
  reply = reader.get(path)
  expect reply.status() == 200
  json.decode<Record>(reply.body).pages catch _ { panic("a record can be read back") }
}

pub fn page_of(reader: TestClient, meadow: Str, number: Int, day: Int) -> PageView {
  pages = pages_at(reader, "{meadow}/hives/{number}/record?after={day - 1}&limit=1")
  expect pages.size == 1 and pages[0].day == day
  pages[0]
}

pub fn colony_of(reader: TestClient, meadow: Str, number: Int, day: Int) -> Colony {
  page_of(reader, meadow, number, day).colony else panic("this reader gets the whole page")
}
