// The start that resets an instructor's password.
import system
import server/scenarios { TestClient, as_user, kill, power_loss, start, start_command }
import /src/main
import ./helpers {
  Class, close, end_season, harvest, hives_and_scores, is_refused, is_signed_in, log_in, named,
  set_out, sign_up, split, start_colony, try_log_in, try_sign_up, with_class,
}

with scenarios

// Each start names the switch, since a scene would otherwise keep it from the last one.
fn instructor_settings(name: Str, password: Str, resets: Bool) -> List<Text> {
  [
    "INSTRUCTOR_NAME={name}",
    "INSTRUCTOR_PASSWORD={password}",
    "RESET_INSTRUCTOR_PASSWORD={Int(resets)}",
  ]
}

// Tries a start that has to exit with a failure, and name the setting that's to blame.
fn fail_to_start(settings: [Text], blamed: Str) {
  server = start_command(settings.map(it => it.replace("=", "='") + "'").join(" "))
  expect server.wait_for_exit(10s) == 2
  expect server.stderr().contains("error: {blamed}")
}

fn get_back_in_and_close(class: Class) {
  Class { meadow, prof, ann, .. } = class
  standings = copy prof.get("{meadow}/students").body
  start(["INSTRUCTOR_NAME=prof", "INSTRUCTOR_PASSWORD=back in again"])
  expect try_log_in("prof", "back in again").status() == 401 and is_signed_in(prof)

  start(["RESET_INSTRUCTOR_PASSWORD=1"])
  expect not is_signed_in(prof) and try_log_in("prof").status() == 401
  back = log_in("prof", "back in again")
  expect is_signed_in(ann) and back.get("{meadow}/students").body == standings
  expect close(back, meadow).status() == 204
  expect is_refused(split(ann, "{meadow}/hives/1", into: 2, frames: [1]), 409, "season_is_closed")
}

fn try_resets_that_fail(bo: TestClient) {
  kill()
  fail_to_start(instructor_settings("Bo", "not his own one", resets: true), "INSTRUCTOR_NAME")
  fail_to_start(instructor_settings("nobody", "not his own one", resets: true), "INSTRUCTOR_NAME")
  fail_to_start(instructor_settings("prof", "abc", resets: true), "INSTRUCTOR_PASSWORD")

  start(instructor_settings("prof", "prof password", resets: false))
  expect ["back in again", "prof password", "abc"].map(it => try_log_in("prof", it).status())
    == [200, 401, 401]
  expect is_signed_in(bo) and try_log_in("bo").status() == 200
  expect bo.post("/meadows", named("Mine")).status() == 403
  expect try_sign_up("nobody").status() == 200
}

test "an instructor who forgot their password gets back in at a start, and closes the season" {
  with_class(class => {
    Class { meadow, prof, ann, bo } = class
    hive = start_colony(ann, meadow)
    _ = set_out(ann, meadow)
    end_season(prof, meadow)
    expect harvest(ann, hive, [7]).int_at("honey") > 0

    get_back_in_and_close(class)
    try_resets_that_fail(bo)
  })
}

const deans_address = "dean@college.example"

// A name for INSTRUCTOR_NAME, and the instructor whose name it is, if any.
table GivenName | text: Str              | instructor: Str? {
  prof          | "prof"                 | "prof"
  shouted       | "DEAN@College.Example" | deans_address
  student       | "bo"                   | none
  stranger      | "nobody"               | none
  missing       | ""                     | none
}

// A password for INSTRUCTOR_PASSWORD, and the instructors who could have joined with it.
table GivenPassword | text: Str              | suits: [Str] {
  fresh             | "back in again"        | ["prof", deans_address]
  padded            | " né à l’été\t"        | ["prof", deans_address]
  address           | "Dean@College.Example" | ["prof"]
  common            | "iloveyou"             | []
  short             | "seven77"              | []
  missing           | ""                     | []
}

type Resets = List<(GivenName, GivenPassword)> where it.size <= 4

// `profile` is what logging in says of the account, up to the token.
data Account { client: TestClient, password: Text, profile: Text }

fn account_of(name: Str, password: Str) -> Account {
  reply = try_log_in(name, password)
  expect reply.status() == 200
  Account {
    client: as_user(name).with_login(reply),
    password,
    profile: reply.body.cut_text("token").0,
  }
}

fn check_accounts(accounts: Map<Text, Account>) {
  for name, account in accounts {
    expect is_signed_in(account.client)
    expect account_of(name, account.password).profile == account.profile
  }
}

test "a reset at the start changes just that instructor's password and tokens, or else nothing" (
  resets: Resets,
) {
  with_class((Class { meadow, ann, .. }) => {
    _ = start_colony(ann, meadow)
    start(instructor_settings(deans_address, "{deans_address} password", resets: false))
    game = hives_and_scores(ann, meadow)
    names: List<Text> = ["prof", deans_address, "bo"]
    var accounts = Map.of(names, name => (copy name, account_of(name, "{name} password")))

    for (name, password) in resets {
      settings = instructor_settings(name.text, password.text, resets: true)
      if name.instructor is some(instructor) and password.suits.has(instructor) {
        start(settings)
        edit account = accounts.get(instructor) else panic("every instructor is listed")
        expect not is_signed_in(account.client)
        expect account.password == password.text
          or try_log_in(instructor, account.password).status() == 401
        account = Account { ..account_of(instructor, password.text), profile: account.profile }
        power_loss()
      } else {
        kill()
        is_name_blamed = name is :missing or (name.instructor is none and password is not :missing)
        fail_to_start(
          settings,
          if is_name_blamed { "INSTRUCTOR_NAME" } else { "INSTRUCTOR_PASSWORD" },
        )
      }

      start(instructor_settings("prof", "this one is ignored", resets: false))
      check_accounts(accounts)
    }

    expect hives_and_scores(ann, meadow) == game
    expect try_sign_up("nobody").status() == 200
  })
}

test "a reset adds no first instructor, and needs both settings and a switch that's 1" {
  scenarios.run(main.main, autostart: false, settings: ["PORT=8090"], () => {
    (name, password) = ("INSTRUCTOR_NAME=prof", "INSTRUCTOR_PASSWORD=prof password")
    fail_to_start(["RESET_INSTRUCTOR_PASSWORD=1", name, password], "INSTRUCTOR_NAME")
    fail_to_start(["RESET_INSTRUCTOR_PASSWORD=1", password], "INSTRUCTOR_NAME")
    fail_to_start(["RESET_INSTRUCTOR_PASSWORD=1", name], "INSTRUCTOR_PASSWORD")
    not_utf8 = "{password}{system.decode_file_name([0xff])}"
    fail_to_start(["RESET_INSTRUCTOR_PASSWORD=1", name, not_utf8], "INSTRUCTOR_PASSWORD")
    fail_to_start(["RESET_INSTRUCTOR_PASSWORD=yes", name, password], "RESET_INSTRUCTOR_PASSWORD")
    start([])
    expect sign_up("prof").post("/meadows", named("Mine")).status() == 403
  })
}
