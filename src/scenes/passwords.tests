// Changing your own password, and an instructor's reset of a student's.
import json
import tasks
import server/scenarios { anonymous, as_user, kill, start }
import /src/main { with_server }
import ./helpers {
  Class, Plan, add_dean, add_student, change_password, create_meadow, enroll, feed,
  hives_and_scores, inspect, is_refused, is_signed_in, log_in, reset_password, sign_up,
  start_colony, try_log_in, with_class,
}

with scenarios

test "anyone changes their own password, which ends their earlier tokens" {
  with_class((Class { meadow, prof, ann, bo }) => {
    _ = sign_up("di")
    _ = add_dean()
    enroll(prof, meadow, "dean")
    expect feed(ann, start_colony(ann, meadow), 50).status() == 204

    name = each("ann", "di", "dean")
    (first, second) = (log_in(name), log_in(name))
    before = hives_and_scores(prof, meadow)
    expect change_password(anonymous(), "{name} password", "mine alone now").status() == 401
    wrong = change_password(first, "not my password", "mine alone now")
    expect is_refused(wrong, 403, "bad_password")
    expect is_signed_in(first) and try_log_in(name, "mine alone now").status() == 401

    changed = change_password(first, "{name} password", "mine alone now")
    expect changed.status() == 200
    renewed = as_user(name).with_header("authorization", "Bearer {changed.text_at("token")}")
    for _ in 0..2 {
      expect [first, second, renewed, bo].map(is_signed_in) == [false, false, true, true]
      expect try_log_in(name, "{name} password").status() == 401
      expect try_log_in(name, "mine alone now").status() == 200
      expect hives_and_scores(prof, meadow) == before
      kill()
      start([])
    }
  })
}

test "the instructor lets a student back in, who then makes the password her own" {
  with_class((Class { meadow, prof, ann, bo }) => {
    expect feed(ann, start_colony(ann, meadow), 50).status() == 204
    second = log_in("ann")
    before = hives_and_scores(prof, meadow)
    expect reset_password(prof, meadow, each("ann", "ANN"), "a fresh start").status() == 204
    expect [ann, second, bo, prof].map(is_signed_in) == [false, false, true, true]
    expect try_log_in("ann", "ann password").status() == 401
    expect hives_and_scores(prof, meadow) == before

    back = log_in("ann", "a fresh start")
    expect inspect(back, "{meadow}/hives/1", [1]).status() == 200
    expect back.get("{meadow}/students").json_at("students.1")
      == `{"name":"ann","honey_harvested":0,"syrup_fed":50,"colonies":1}`

    expect change_password(back, "a fresh start", "mine alone now").status() == 200
    kill()
    start([])
    expect try_log_in("ann", "mine alone now").status() == 200
    expect try_log_in("ann", "a fresh start").status() == 401
  })
}

test "a reset that's refused changes no password and ends no token" {
  with_class((Class { meadow, prof, ann, bo }) => {
    di = sign_up("di")
    dean = add_dean()
    enroll(prof, meadow, "dean")
    cy = add_student(prof, meadow, "cy")
    away = create_meadow(prof, Plan { name: "Away" }, ["bo", "prof"])
    expect prof.delete("{meadow}/students/bo").status() == 204
    for password in ["a fresh start", "abc"] {
      for other in [ann, bo, cy, di, dean] {
        expect reset_password(other, meadow, "ann", password).status() == 403
      }

      expect reset_password(anonymous(), meadow, "ann", password).status() == 401
      expect reset_password(dean, away, "bo", password).status() == 404
      expect reset_password(prof, meadow, "dean", password).status() == 403
      expect reset_password(prof, away, "prof", password).status() == 403
      expect reset_password(prof, away, "ann", password).status() == 404
      for name in ["bo", "di", "prof", "nobody"] {
        expect reset_password(prof, meadow, name, password).status() == 404
      }
    }

    short = reset_password(prof, meadow, "ann", "abc")
    expect is_refused(short, 400, "bad_password")
    for client in [prof, dean, ann, bo, cy, di] {
      expect is_signed_in(client)
      expect try_log_in(client.name, "{client.name} password").status() == 200
    }
  })
}

test "an instructor may enroll another's student, and then reset her password" {
  with_class((Class { ann, .. }) => {
    dean = add_dean()
    own = create_meadow(dean, Plan { name: "Dean's" }, ["ann"])
    expect reset_password(dean, own, "ann", "a fresh start").status() == 204
    expect not is_signed_in(ann) and try_log_in("ann", "a fresh start").status() == 200
  })
}

test "a stranger can't outlast a reset by logging in or changing the password meanwhile" {
  with_class((Class { meadow, prof, ann, .. }) => {
    replies = simulate(only: [], () => tasks.map_index(3, turn => match turn {
      0 => reset_password(prof, meadow, "ann", "a fresh start")
      1 => try_log_in("ann", "ann password")
      else => change_password(ann, "ann password", "still a stranger")
    }))

    expect replies[0].status() == 204 and not is_signed_in(ann)
    for reply in replies[1..] {
      expect reply.status() < 500
      if reply.status() == 200 { expect not is_signed_in(as_user("ann").with_login(reply)) }
    }

    expect ["ann password", "still a stranger", "a fresh start"].map(
      it => try_log_in("ann", it).status()
    ) == [401, 401, 200]
  })
}

test "a student who is taken out during a reset keeps their password, unless it answers 204" {
  with_class((Class { meadow, prof, bo, .. }) => {
    statuses = simulate(only: [], () => tasks.map_index(2, turn => {
      if turn == 0 {
        reset_password(prof, meadow, "bo", "a fresh start").status()
      } else {
        prof.delete("{meadow}/students/bo").status()
      }
    }))

    was_reset = statuses == [204, 204]
    expect was_reset or statuses == [404, 204]
    expect is_signed_in(bo) != was_reset
    expect (try_log_in("bo", "a fresh start").status() == 200) == was_reset
  })
}

test "a new password is taken or refused just as it would be at joining" {
  name = "Élodie Straße"
  texts = [
    "abc",
    "",
    "iloveyou",
    name,
    " éLODIE STRASSE ",
    "E\u{301}lodie Straße",
    "{name}!",
    "x".repeat(4_097),
    "🌼".repeat(1_024),
    "🌼".repeat(1_025),
  ]
  passwords =
    texts.map(text => json.quote(text)) + ["null", "5", `"a\u0000"`, `"nul \u0000 inside"`]
  (password, is_reset) = (passwords[each(0..passwords.size)], each(false, true))
  login = `{"name":` + json.quote(name) + `,"password":` + password + "}"

  var at_joining: (Int, Text) = (0, "")
  with_server(() => {
    reply = anonymous().post("/join", login)
    at_joining = (reply.status(), copy reply.body)
  })

  with_class((Class { meadow, prof, .. }) => {
    elodie = sign_up(name, "her old one")
    enroll(prof, meadow, name)
    (reply, success) = if is_reset {
      (
        prof.post(
          "{meadow}/students/{name.percent_encode()}/password",
          `{"password":` + password + "}",
        ),
        204,
      )
    } else {
      (
        elodie.post("/password", `{"old_password":"her old one","new_password":` + password + "}"),
        200,
      )
    }

    is_taken = at_joining.0 == 200
    if is_taken {
      expect reply.status() == success
      expect anonymous().post("/login", login).status() == 200
    } else {
      expect (reply.status(), copy reply.body) == at_joining
    }

    expect is_signed_in(elodie) != is_taken
    expect (try_log_in(name, "her old one").status() == 200) != is_taken
  })
}
