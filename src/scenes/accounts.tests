// Joining, logging in and out, and who is an instructor.
import server/scenarios { anonymous, as_user, start }
import /src/main { with_server }
import ./helpers { Class, is_signed_in, log_in, named, sign_up, try_log_in, with_class }

with scenarios

test "joining and logging in take a form as well as JSON" {
  with_server(() => {
    name = each("ann", "ann@college.example")
    for path in ["/join", "/login"] {
      reply = anonymous().post(path, "name={name}&password={name}+password", :form)
      expect is_signed_in(as_user(name).with_login(reply))
    }

    expect is_signed_in(log_in(name))
  })
}

test "logging out ends just that token, and the health check needs none" {
  with_class((Class { ann, .. }) => {
    second = log_in("ann")
    expect second.post("/logout", "").status() == 204
    expect not is_signed_in(second) and is_signed_in(ann)
    expect anonymous().get("/healthz").status() == 200
  })
}

test "someone who has joined is never made an instructor" {
  with_server(() => {
    name = each("dean", "dean@college.example")
    joined = sign_up(name)
    start(["INSTRUCTOR_NAME={name}", "INSTRUCTOR_PASSWORD=a new password"])
    expect try_log_in(name, "a new password").status() == 401
    for client in [joined, log_in(name)] {
      expect client.post("/meadows", named("Mine")).status() == 403
    }
  })
}
