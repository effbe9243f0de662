// Runs the largest meadow through the built server: 100 students, 400 hives of four boxes and 100
// blooms. Half of the hives grow until they swarm together, which is the most work that a day can
// be. Then the server is killed, and has to come back with the same comb and records, and standings
// that add up to them. To play the longest season too, run slow/full_season.sh.
import exec
import json { Json }
import settings
import web

const class_size = 100
const password = "a long password"

data Login is Json { name: Text, password: Text }
data Session is Json { token: Text }
data Meadow is Json { id: Text, day: Int }
data Place is Json { x: Int, y: Int }
data Bloom is Json { name: Text, place: Place, first_day: Int, last_day: Int, drops_per_day: Int }
data Hive is Json { number: Int }
data Swarm { to_hive: Int? }
data Report { swarms: List<Swarm> }
data Day is Json { day: Int, report: Report }
data Frame { bees: Int, rows: List<Text> }
data Inspection is Json { frames: List<Frame> }
data Colony { gained: Map<Text, Int>, lost: Map<Text, Int>, nurses: Int, foragers: Int, honey: Int }
data Page { day: Int, colony: Colony }
data Record is Json { pages: List<Page> }
data Standing { name: Text, colonies: Int, workers: Int, honey_in_comb: Int }
data Standings is Json { students: List<Standing> }

// Starts the server, and waits until it says that it's ready.
fn start() -> exec.Child {
  program = settings.program("PROGRAM") else panic("PROGRAM isn't set")
  options = exec.Start {
    output: :pipe,
    error: :inherit,
    env: [
      exec.Variable { name: "INSTRUCTOR_NAME", value: "prof" },
      exec.Variable { name: "INSTRUCTOR_PASSWORD", value: password },
    ],
    overrides: exec.any_environment(),
  }

  :started(server) = exec.start(program, options) else panic("the server didn't start")
  if Exec.stream(server, :output)?.next() is none { panic("the server didn't start") }
  server
}

fn sign_in(path: Url, name: Str) -> web.Client {
  url = settings.url("URL") else panic("URL isn't set")
  var client = web.Client { site: web.site(url) }
  token = client.post_json<Session>(path, json.encode(Login { name, password })).token
  client.auth = web.bearer_from_secret(copy token, url)
  client
}

// Bees that grow up fast and forage long build large colonies without being fed.
fn create_meadow(prof: web.Client) -> Text {
  times = Map.of_pairs([
    ("egg", 1),
    ("larva", 2),
    ("pupa", 1),
    ("nurse", 1),
    ("forager", 60),
    ("queen", 1),
  ])
  blooms = List.filled_by(100, x => Bloom {
    name: "b".repeat(80),
    place: Place { x, y: 0 },
    first_day: 1,
    last_day: 1_000,
    drops_per_day: 100_000_000,
  })

  body = json.object().put("name", "Full").put("development", times).put("blooms", blooms).finish()
  prof.post_json<Meadow>("/meadows", body).id
}

// Sets out four hives, and puts bees in the first two.
fn set_up_apiary(student: web.Client, id: Str, x: Int) {
  numbers = List.filled_by(4, y => {
    student.post_json<Hive>("/meadows/{id}/hives", json.encode(Place { x, y })).number
  })

  for number in numbers {
    for _ in 0..3 {
      _ = student.post("/meadows/{id}/hives/{number}/boxes", :json(`{}`))
    }
  }

  _ = student.post("/meadows/{id}/hives/{numbers[0]}/colony", :json(`{}`))
  split = json.object().put("into_hive", numbers[1]).put("frames", [2, 40]).finish()
  _ = student.post("/meadows/{id}/hives/{numbers[0]}/splits", :json(split))
}

fn pass_days_until_full(prof: web.Client, id: Str) {
  for _ in 0..30 { _ = prof.post("/meadows/{id}/days", :json(`{}`)) }

  // Now that they have stores, the longest lives let the colonies outgrow four boxes.
  change_settings(prof, id, `{"development":{"nurse":60}}`)

  var empty_hives = 2 * class_size
  while empty_hives > 0 {
    day = prof.post_json<Day>("/meadows/{id}/days", `{}`)  // This fails once the season is over.
    empty_hives -= day.report.swarms.count(swarm => swarm.to_hive is not none)
  }
}

fn change_settings(prof: web.Client, id: Str, body: Str) {
  _ = prof.request("/meadows/{id}", web.Request { method: "PATCH", body: :json(body) })
}

// Ends the season on the day that LAST_DAY gives, or else today, and returns that day.
fn finish_season(prof: web.Client, id: Str) -> Int {
  today = prof.get_json<Meadow>("/meadows/{id}").day
  last_day = settings.int("LAST_DAY", today, 1_000) else today
  change_settings(prof, id, json.object().put("season_days", last_day).finish())
  for day in today + 1..=last_day {
    began = Clock.monotonic()
    _ = prof.post("/meadows/{id}/days", :json(`{}`))
    if Clock.monotonic() - began >= 1s { panic("day {day} took over a second") }
  }

  last_day
}

// Reads a whole record, which has to have every day, and books that balance. Returns how it ends.
fn check_record(reader: web.Client, id: Str, number: Int, last_day: Int) -> Colony {
  var day = -1, workers = 0
  loop {
    pages = reader.get_json<Record>("/meadows/{id}/hives/{number}/record?after={day}").pages
    if pages.is_empty() { panic("hive {number}'s record ends on day {day}") }
    for page in pages {
      Colony { gained, lost, nurses, foragers, .. } = page.colony
      day += 1
      workers += gained.values().sum() - lost.values().sum()
      if page.day != day or nurses + foragers != workers {
        panic("hive {number}'s record is wrong on day {day}")
      }

      if day == last_day { return page.colony }
    }
  }
}

// `today` is from each hive's last page, in order of number.
fn check_standings(reader: web.Client, id: Str, today: [Colony]) {
  began = Clock.monotonic()
  students = reader.get_json<Standings>("/meadows/{id}/students").students
  if Clock.monotonic() - began >= 1s { panic("the standings took over a second") }

  for x in 0..class_size {
    own = today[4 * x..4 * x + 4]
    expected = Standing {
      name: "student{x}",
      colonies: own.count(colony => colony.nurses + colony.foragers > 0),
      workers: own.sum(colony => colony.nurses + colony.foragers),
      honey_in_comb: own.sum(colony => colony.honey),
    }

    if not students.has(expected) { panic("student{x}'s totals aren't the sums of their pages") }
  }
}

fn inspect_first_hive(keeper: web.Client, id: Str) -> Inspection {
  body = json.object().put("frames", List.filled_by(40, at => at + 1)).finish()
  keeper.post_json<Inspection>("/meadows/{id}/hives/1/inspections", body)
}

fn main() {
  var server = start()
  prof = sign_in("/login", "prof")
  id = create_meadow(prof)
  for x in 0..class_size {
    name = "student{x}"
    student = sign_in("/join", name)
    _ = prof.post("/meadows/{id}/students", :json(json.object().put("name", name).finish()))
    set_up_apiary(student, id, x)
  }

  pass_days_until_full(prof, id)
  last_day = finish_season(prof, id)
  keeper = sign_in("/login", "student0")
  seen = inspect_first_hive(keeper, id)

  _ = exec.stop(server, :kill, 0s)
  server = start()
  if inspect_first_hive(keeper, id) != seen { panic("the comb changed in the restart") }

  _ = prof.post("/meadows/{id}/close", :json(`{}`))
  today = List.filled_by(4 * class_size, at => check_record(keeper, id, at + 1, last_day))
  check_standings(keeper, id, today)
  if exec.stop(server, :term, 10s) is not :exited(0) { panic("the server didn't stop cleanly") }
}
