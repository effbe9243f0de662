// These tests run the real server on a simulated network, disk and clock.
import server/access_test { Customer }
import server/request_search
import server/scenarios { TestClient, anonymous, as_user }

with scenarios

fn with_server(scene: fn()) {
  scenarios.run(
    main,
    settings: ["INSTRUCTOR_NAME=prof", "INSTRUCTOR_PASSWORD=prof password"],
    scene,
  )
}

fn sign_up(name: Str) -> TestClient {
  as_user(name).with_login(anonymous().post("/join", "name={name}&password={name}+password", :form))
}

fn log_in(name: Str) -> TestClient {
  as_user(name)
    .with_login(anonymous().post("/login", "name={name}&password={name}+password", :form))
}

test "only an instructor creates a meadow" {
  with_server(() => {
    expect anonymous().post("/meadows", `{"name":"Home"}`).status() == 401
    expect sign_up("ann").post("/meadows", `{"name":"Home"}`).status() == 403
    expect log_in("prof").post("/meadows", `{"name":"Home"}`).text_at("settings.name") == "Home"
  })
}

// A customer is a class with a meadow of its own.
fn set_up_customer(name: Str) -> Customer {
  Customer { people: [sign_up(name)], staff: [log_in("prof")], staff_only: ["POST /meadows"] }
}

test "each route keeps classes apart" {
  set_time_limit(5m)
  access_test.run(with_server, set_up_customer)
}

test "no sequence of requests breaks a rule or gets a 500" (seed: request_search.Seed) {
  request_search.run(with_server, seed, set_up_customer)
}
