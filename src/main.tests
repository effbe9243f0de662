// The tests that try every route at once. Those of one subject are in src/scenes/.
import server/access_test { Customer }
import server/request_search
import server/scenarios { as_user }
import ./scenes/helpers {
  Bloom, Plan, add_student, change_password, close, create_meadow, end_season, enroll, harvest,
  inspect, log_in, pass_days, reset_password, set_blooms, set_out, sign_up, split, start_colony,
}

with scenarios

pub fn with_server(scene: fn()) {
  scenarios.run(
    main,
    settings: ["INSTRUCTOR_NAME=prof", "INSTRUCTOR_PASSWORD=prof password"],
    scene,
  )
}

// A customer is a class with a meadow of its own.
fn set_up_customer(name: Str) -> Customer {
  renewed = change_password(sign_up(name), "{name} password", "{name} password")
  (prof, student, spare) = (log_in("prof"), as_user(name).with_login(renewed), log_in(name))
  plan = Plan { name, blooms: [], is_paused: false }
  meadow = create_meadow(prof, plan, [name])
  _ = set_blooms(prof, meadow, [Bloom { name }])
  _ = add_student(prof, meadow, "{name}2")
  expect reset_password(prof, meadow, "{name}2", "{name}2 password").status() == 204
  mistake = log_in("{name}2")
  expect prof.delete("{meadow}/students/{name}2").status() == 204
  enroll(prof, meadow, "{name}2")
  hive = start_colony(student, meadow)
  for _ in 0..2 { _ = set_out(student, meadow) }
  _ = split(student, hive, into: 2, frames: [1, 2])
  _ = harvest(student, hive, [1, 2])
  _ = inspect(student, hive, [1, 2])
  pass_days(prof, meadow, 1)
  finished = create_meadow(prof, plan, [name])
  _ = start_colony(student, finished)
  end_season(prof, finished)
  expect close(prof, finished).status() == 204
  Customer {
    people: [student],
    staff: [prof],
    staff_only: [
      "POST /meadows",
      "PATCH /meadows/:id",
      "POST /meadows/:id/students",
      "DELETE /meadows/:id/students/:name",
      "POST /meadows/:id/students/:name/password",
      "POST /meadows/:id/days",
      "POST /meadows/:id/close",
    ],
    leavers: [
      (spare, spare.new_request("POST", "/logout", "")),
      (mistake, prof.new_request("DELETE", "{meadow}/students/{name}2", "")),
    ],
  }
}

test "each route keeps classes apart" {
  set_time_limit(5m)
  access_test.run(with_server, set_up_customer)
}

test "no sequence of requests breaks a rule or gets a 500" (seed: request_search.Seed) {
  set_time_limit(120s)
  request_search.run(with_server, seed, set_up_customer)
}
