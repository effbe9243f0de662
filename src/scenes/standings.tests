// The standings: their order, their totals, and who gets those.
import json
import tasks
import server/scenarios { TestClient, kill, start }
import /src/main { with_server }
import ./helpers {
  Class, Plan, Totals, add_student, by_the_clock, close, create_meadow, end_season, enroll, feed,
  harvest, log_in, page_of, pass_days, set_out_three_hives, short_lives, sign_up, split_into_hive_4,
  start_colony, student_names, totals_of, with_class,
}

with scenarios

test "the standings add up every harvest and feeding, and rank by honey, then syrup, then name" {
  with_class((Class { meadow, prof, ann, bo }) => {
    for name in ["di", "cy"] { _ = add_student(prof, meadow, name) }
    (anns, bos) = (start_colony(ann, meadow), start_colony(bo, meadow))
    var honey = 0
    for _ in 0..2 {
      pass_days(prof, meadow, 1)
      taken = harvest(bo, bos, [6, 7]).int_at("honey")
      expect taken > 0
      honey += taken
    }

    // These two arrive together, and both count.
    statuses = simulate(only: [], () => { tasks.map_index(2, _ => feed(bo, bos, 20).status()) })

    expect statuses == [204, 204]
    _ = feed(ann, anns, 1)

    standings = ann.get("{meadow}/students")
    expect student_names(ann, meadow) == ["bo", "cy", "di", "ann"]
    expect standings.int_at("students.0.honey_harvested") == honey
    expect standings.int_at("students.0.syrup_fed") == 40
  })
}

test "equal scores go in order of name, ignoring case, even on a closed meadow" {
  with_server(() => {
    prof = log_in("prof")
    meadow = create_meadow(prof)
    names: List<Text> = ["ann@college.example", "Bo", "cy@farm", "Zoe"]
    for name in names.reversed() { _ = add_student(prof, meadow, name) }
    expect student_names(prof, meadow) == names

    // An accented letter comes after z, however it was typed, and ß counts as ss.
    others: List<Text> = ["zoß", "Zost", "éa", "E\u{301}b", "Éc"]
    for name in others.reversed() { _ = add_student(prof, meadow, name) }
    end_season(prof, meadow)
    expect close(prof, meadow).status() == 204
    expect student_names(prof, meadow) == names + others
  })
}

test "until the season is closed, nobody who's enrolled gets any workers or honey in the standings" {
  with_class(by_the_clock, (Class { meadow, prof, ann, bo }) => {
    _ = start_colony(ann, meadow)
    end_season(prof, meadow)
    (_, workers, honey) = totals_of(prof, meadow, "ann")
    expect workers > 0 and honey > 0

    enroll(prof, meadow, "prof")
    for reader in [ann, bo, prof] {
      expect reader.get("{meadow}/students").body
        == `{"students":[`
          + `{"name":"ann","honey_harvested":0,"syrup_fed":0,"colonies":1},`
          + `{"name":"bo","honey_harvested":0,"syrup_fed":0,"colonies":0},`
          + `{"name":"prof","honey_harvested":0,"syrup_fed":0,"colonies":0}]}`
    }

    expect close(prof, meadow).status() == 204
    for reader in [ann, bo, prof] {
      expect totals_of(reader, meadow, "ann") == (1, workers, honey)
    }
  })
}

// The exact reply that has these names, scores and totals.
fn whole_standings(rows: [(Str, Int, Int, Totals)]) -> Text {
  students = rows.map(((name, harvested, fed, (colonies, workers, honey))) => {
    json.object()
      .put("name", name)
      .put("honey_harvested", harvested)
      .put("syrup_fed", fed)
      .put("colonies", colonies)
      .put("workers", workers)
      .put("honey_in_comb", honey)
      .finish()
  })

  `{"students":[` + students.join(",") + "]}"
}

fn check_totals_until_day_60(ann: TestClient, prof: TestClient, meadow: Str) {
  pass_days(prof, meadow, 10)
  expect totals_of(prof, meadow, "ann") == (1, 396, 131)
    and totals_of(prof, meadow, "cy") == (1, 396, 0)
  expect [7, 6].map(frame => harvest(ann, "{meadow}/hives/1", [frame]).int_at("honey")) == [50, 81]
  expect student_names(prof, meadow)[0] == "ann" and totals_of(prof, meadow, "ann") == (1, 396, 0)
  expect prof.get("{meadow}/students").int_at("students.0.honey_harvested") == 131
  expect page_of(prof, meadow, 1, 10).work.honey_harvested == 131

  pass_days(prof, meadow, 30)
  expect totals_of(prof, meadow, "ann") == (1, 694, 119)
    and totals_of(prof, meadow, "bo") == (0, 0, 0)
  pass_days(prof, meadow, 1)  // Her colony swarms into his hive.
  expect totals_of(prof, meadow, "ann") == (1, 355, 119)
    and totals_of(prof, meadow, "bo") == (1, 355, 0)

  pass_days(prof, meadow, 19)
  expect ["ann", "bo", "cy"].map(name => totals_of(prof, meadow, name))
    == [(1, 743, 250), (1, 265, 143), (0, 0, 0)]
  split_into_hive_4(ann, prof, meadow)
  expect totals_of(prof, meadow, "ann") == (2, 743, 250)
}

fn check_honey_left_on_another_meadow(ann: TestClient, prof: TestClient, meadow: Str) {
  away = create_meadow(prof, Plan { name: "Away", development: short_lives }, ["ann"])
  _ = start_colony(ann, away)
  pass_days(prof, away, 2)
  expect totals_of(prof, away, "ann") == (0, 0, 22)
    and totals_of(prof, meadow, "ann") == (2, 743, 250)
}

test "the standings total each student's colonies, workers and honey through a season" {
  with_class(Plan { season_days: 60 }, class => {
    Class { meadow, prof, ann, .. } = class
    di = sign_up("di")
    set_out_three_hives(class)
    enroll(prof, meadow, "di")
    expect feed(ann, "{meadow}/hives/1", 50).status() == 204
    expect sign_up("ed").get("{meadow}/students").status() == 404
    expect prof.get("{meadow}/students").body == whole_standings([
      ("bo", 0, 0, (0, 0, 0)),
      ("cy", 0, 0, (1, 400, 0)),
      ("di", 0, 0, (0, 0, 0)),
      ("ann", 0, 50, (1, 400, 0)),
    ])

    check_totals_until_day_60(ann, prof, meadow)
    check_honey_left_on_another_meadow(ann, prof, meadow)

    expect close(prof, meadow).status() == 204
    kill()
    start([])
    for reader in [prof, di] {
      expect reader.get("{meadow}/students").body == whole_standings([
        ("ann", 131, 50, (2, 743, 250)),
        ("bo", 0, 0, (1, 265, 143)),
        ("cy", 0, 0, (0, 0, 0)),
        ("di", 0, 0, (0, 0, 0)),
      ])
    }
  })
}
