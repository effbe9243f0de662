// Enrolling students and taking them out, and the names that find them.
import tasks
import unicode
import server/scenarios { TestClient, anonymous }
import /src/main { with_server }
import ./helpers {
  Class, Plan, add_box, add_student, create_meadow, enroll, feed, hives_and_scores, is_refused,
  is_signed_in, log_in, named, reset_password, set_out, sign_up, start_colony, student_names,
  try_log_in, try_sign_up, with_class,
}

with scenarios

test "a class has at most 100 students" {
  with_class((Class { meadow, prof, .. }) => {
    for seat in 3..=101 {
      name = "student{seat}"
      _ = sign_up(name)
      expect is_refused(prof.post("{meadow}/students", named(name)), 409, "class_is_full")
        == (seat > 100)
    }

    expect prof.delete("{meadow}/students/student50").status() == 204
    enroll(prof, meadow, "student101")
    expect is_refused(prof.post("{meadow}/students", named("student50")), 409, "class_is_full")
  })
}

test "a student who is taken out becomes an outsider, and can be enrolled again" {
  with_class((Class { meadow, prof, ann, bo }) => {
    di = sign_up("di")
    _ = add_student(prof, meadow, "cy")
    expect feed(ann, start_colony(ann, meadow), 50).status() == 204
    away = create_meadow(prof, Plan { name: "Away" }, ["bo"])
    _ = start_colony(bo, away)  // A hive on another meadow doesn't keep him here.
    for other in [ann, bo, di] { expect other.delete("{meadow}/students/bo").status() == 403 }
    expect anonymous().delete("{meadow}/students/bo").status() == 401
    expect prof.delete("{meadow}/students/BO").status() == 204

    meadows = bo.get("/meadows")
    expect meadows.int_at("meadows.size") == 1 and meadows.text_at("meadows.0.name") == "Away"
    for page in ["", "/days", "/hives", "/students"] {
      expect bo.get("{meadow}{page}").status() == 404
    }

    expect set_out(bo, meadow).status() == 404
    expect add_box(bo, "{away}/hives/1").status() == 204
    expect student_names(prof, meadow) == ["cy", "ann"]
    for name in ["bo", "di", "nobody"] {
      expect prof.delete("{meadow}/students/{name}").status() == 404
    }

    again = prof.post("{meadow}/students", named("bo"))
    expect again.status() == 201 and again.body == `{"name":"bo","honey_harvested":0,"syrup_fed":0}`
    expect set_out(bo, meadow).status() == 201
  })
}

test "a student who has a hive, even an empty one, isn't taken out" {
  with_class((Class { meadow, prof, ann, bo }) => {
    expect feed(ann, start_colony(ann, meadow), 50).status() == 204
    expect set_out(bo, meadow).status() == 201
    before = hives_and_scores(prof, meadow)
    for name in ["bo", "ann"] {
      expect is_refused(prof.delete("{meadow}/students/{name}"), 409, "student_has_hives")
    }

    expect hives_and_scores(prof, meadow) == before
  })
}

test "an instructor who is taken out of their own class still runs the meadow" {
  with_class((Class { meadow, prof, .. }) => {
    enroll(prof, meadow, "prof")
    expect prof.delete("{meadow}/students/prof").status() == 204
    expect student_names(prof, meadow) == ["ann", "bo"]
    expect prof.get("/meadows").int_at("meadows.size") == 1
  })
}

test "a student who sets out a hive as they're taken out either stays or gets no hive" {
  with_class((Class { meadow, prof, bo, .. }) => {
    statuses = simulate(only: [], () => tasks.map_index(2, turn => {
      if turn == 0 {
        set_out(bo, meadow).status()
      } else {
        prof.delete("{meadow}/students/bo").status()
      }
    }))

    stayed = statuses == [201, 409]
    expect stayed or statuses == [404, 204]
    expect student_names(prof, meadow).has("bo") == stayed
    expect prof.get("{meadow}/hives").int_at("hives.size") == Int(stayed)
  })
}

test "any name that can be enrolled can be put in a path" {
  with_class((Class { meadow, prof, .. }) => {
    for name in ["Élodie Martin", `a\b`, "a%2Fb", "a?b#c", "a+b;c", "...", "*"] {
      expect try_sign_up(name, "a long password").status() == 200
      enroll(prof, meadow, name)
      expect reset_password(prof, meadow, unicode.upper(name), "a fresh start").status() == 204
      expect prof.delete("{meadow}/students/{unicode.upper(name).percent_encode()}").status() == 204
    }

    expect student_names(prof, meadow) == ["ann", "bo"]
  })
}

test "a student who joined under an email address is enrolled, reset and taken out" {
  with_server(() => {
    (prof, ann) = (log_in("prof"), sign_up("ann@college.example"))
    meadow = create_meadow(prof)
    enrolled = prof.post("{meadow}/students", named("ANN@College.Example"))
    expect enrolled.status() == 201 and enrolled.text_at("name") == "ann@college.example"
    for name in ["cy@farm", "Bo", "Zoe", "queen bee @ home"] { _ = add_student(prof, meadow, name) }
    expect is_refused(prof.post("{meadow}/students", named("cy@farm")), 409, "already_enrolled")
    for name in ["ann", "nobody@farm"] {
      expect is_refused(prof.post("{meadow}/students", named(name)), 404, "no_such_member")
    }

    expect reset_password(prof, meadow, "ann@college.example", "a fresh start").status() == 204
    expect not is_signed_in(ann)
    expect log_in("ann@college.example", "a fresh start").get(meadow).status() == 200
    expect prof.delete("{meadow}/students/queen%20bee%20@%20home").status() == 204
    expect student_names(prof, meadow).sorted() == ["Bo", "Zoe", "ann@college.example", "cy@farm"]
  })
}

// What names are drawn from. There are few, so that two names often differ only in spelling.
table NamePiece | text: Str {
  small_a       | "a"
  capital_a     | "A"
  at_sign       | "@"
  dot           | "."
  space         | " "
  accented      | "é"
  two_part      | "E\u{301}"
  sharp_s       | "ß"
  double_s      | "ss"
  dotted_i      | "İ"
  slash         | "/"
  backslash     | `\`
  escape        | "%2F"
  punctuation   | "+;?#"
}

type DrawnName = List<NamePiece> where it.size <= 5

type DrawnNames = List<DrawnName> where it.size <= 4

fn spell(name: DrawnName) -> Text { name.map(piece => piece.text).join("") }

// Every drawn account has this password, so that the name alone decides who logs in.
const shared_password = "a long password"

// Logging in says whose name a spelling is. The instructor has to reach that account, and no other.
fn check_spelling(prof: TestClient, meadow: Str, spelling: Str, accounts: [Text]) {
  (login, enrolled) =
    (try_log_in(spelling, shared_password), prof.post("{meadow}/students", named(spelling)))

  if login.status() != 200 {
    expect is_refused(enrolled, 404, "no_such_member")
    return
  }

  expect enrolled.status() == 201
  clients = accounts.map(name => log_in(name, shared_password))
  is_theirs = accounts.map(name => name == login.text_at("name"))
  expect clients.map(client => client.get(meadow).status() == 200) == is_theirs
  expect reset_password(prof, meadow, spelling, shared_password).status() == 204
  expect clients.map(client => not is_signed_in(client)) == is_theirs
  expect prof.delete("{meadow}/students/{spelling.percent_encode()}").status() == 204
  expect student_names(prof, meadow).is_empty()
}

test "any name that logs in is enrolled, reset and taken out, and finds that account alone" (
  drawn: DrawnNames,
) {
  with_server(() => {
    prof = log_in("prof")
    meadow = create_meadow(prof)
    var accounts = List<Text>()
    for name in drawn {
      joined = try_sign_up(spell(name), shared_password)
      if joined.status() == 200 { accounts.push(joined.text_at("name")) }
    }

    for name in drawn.map(spell) {
      for spelling in [name, unicode.upper(name), " {unicode.nfd(name)} "] {
        check_spelling(prof, meadow, spelling, accounts)
      }
    }
  })
}
