// Creating a meadow, its settings, and who may see or run it.
import json
import server/scenarios { anonymous }
import /src/main { with_server }
import /src/meadow { max_blooms }
import /src/nectar { longest_bloom_name }
import ./helpers {
  Bloom, Class, Plan, add_dean, enroll, is_refused, log_in, named, pass_day, reset_password,
  set_blooms, set_out, sign_up, with_class,
}

with scenarios

test "only an instructor creates a meadow" {
  with_server(() => {
    expect anonymous().post("/meadows", `{"name":"Home"}`).status() == 401
    expect sign_up("ann").post("/meadows", `{"name":"Home"}`).status() == 403
    expect log_in("prof").post("/meadows", `{"name":"Home"}`).json_at("settings")
      == `{"name":"Home","development":{"egg":3,"larva":6,"pupa":12,"nurse":20,"forager":20,`
        + `"queen":16},"blooms":[],"flight_range":2000,"swarm_range":1000,"season_days":180,`
        + `"seconds_per_day":21600}`
  })
}

test "a meadow is seen only by its class" {
  with_class((Class { meadow, prof, ann, .. }) => {
    cy = sign_up("cy")
    expect ann.get(meadow).text_at("settings.blooms.0.name") == "clover"
    expect prof.get("/meadows").text_at("meadows.0.name") == "Home"
    expect cy.get(meadow).status() == 404 and cy.get("/meadows").int_at("meadows.size") == 0

    enroll(prof, meadow, "CY")
    expect cy.get("/meadows").text_at("meadows.0.name") == "Home"
    expect prof.post("{meadow}/students", named("cy")).status() == 409
    expect prof.post("{meadow}/students", named("nobody")).status() == 404
  })
}

test "another instructor can't run the meadow, even as its student" {
  with_class((Class { meadow, prof, .. }) => {
    dean = add_dean()
    expect dean.patch(meadow, named("Mine")).status() == 404
    expect dean.delete("{meadow}/students/bo").status() == 404
    enroll(prof, meadow, "dean")
    expect dean.patch(meadow, named("Mine")).status() == 403
    expect pass_day(dean, meadow).status() == 403
    expect dean.post("{meadow}/students", named("prof")).status() == 403
    expect dean.delete("{meadow}/students/{each("bo", "dean", "nobody")}").status() == 403
  })
}

test "each refusal of the wrong person says why" {
  with_class((Class { meadow, prof, .. }) => {
    dean = add_dean()
    enroll(prof, meadow, "dean")
    _ = sign_up("di")
    expect is_refused(set_out(prof, meadow), 403, "not_a_student")
    expect is_refused(pass_day(dean, meadow), 403, "not_the_instructor")
    expect is_refused(prof.delete("{meadow}/students/di"), 404, "not_enrolled")
    expect is_refused(
      reset_password(prof, meadow, "dean", "a fresh start"),
      403,
      "is_an_instructor",
    )
  })
}

test "the instructor changes some settings, and bad ones are refused" {
  with_class((Class { meadow, prof, ann, .. }) => {
    expect prof.patch(meadow, `{"development":{"egg":2}}`).status() == 200
    expect prof.patch(meadow, `{"development":{"pupa":0}}`).status() == 400
    expect set_blooms(prof, meadow, [Bloom { first_day: 61, last_day: 60 }]).status() == 400

    shown = ann.get(meadow)
    expect shown.int_at("settings.development.egg") == 2
    expect shown.int_at("settings.development.pupa") == 12
    expect shown.json_at("settings.blooms.0") == json.encode(Bloom {})
  })
}

test "the longest list of blooms is accepted, however it's escaped and indented" {
  with_class((Class { meadow, prof, .. }) => {
    (letter, spelling) = each(("x", "x"), ("🌼", "🌼"), ("花", `\u82b1`), ("🌼", `\ud83c\udf3c`))
    blooms = List.filled(max_blooms, Bloom { name: letter.repeat(longest_bloom_name) })
    escaped = Plan { blooms }.body().replace(letter, spelling)
    body = json.pretty(escaped, " ".repeat(each(0, 8)))
    expect prof.post("/meadows", body).status() == 201
    expect prof.patch(meadow, body).int_at("settings.blooms.size") == max_blooms
  })
}
