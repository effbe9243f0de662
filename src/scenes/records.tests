// A hive's record: who reads it, and what its pages say.
import server/scenarios { TestClient, anonymous, kill, power_loss, start, wait }
import /src/record { Colony, Gained, Lost, Work }
import /src/record_view { PageView }
import ./helpers {
  Class, Plan, add_dean, by_the_clock, close, colony_of, create_meadow, end_season, enroll, feed,
  game_day, harvest, inspect, is_refused, keyed, named, page_of, pages_at, pass_day, pass_days,
  reset_password, set_out, set_out_three_hives, short_lives, sign_up, split_into_hive_4,
  start_colony, with_class,
}

with scenarios

fn work_on_day_0(ann: TestClient, meadow: Str) {
  hive = "{meadow}/hives/1"
  expect feed(ann, hive, 20).status() == 204
  for _ in 0..2 { expect feed(keyed(ann, "1"), hive, 30).status() == 204 }

  expect feed(ann, hive, 200).status() == 409
  expect inspect(ann, hive, [10, 1]).status() == 200
}

const first_work = `{"starter":true,"boxes_added":0,"syrup_fed":50,"honey_harvested":0,`
  + `"split_into":[],"split_from":[],"seen":[`
  + `{"number":1,"bees":40,"has_queen_cells":false,"cells":{"pupa":100}},`
  + `{"number":10,"bees":40,"has_queen_cells":false,"cells":{"syrup":100}}]}`

const first_colony = `{"nectar":0,"eggs_laid":0,"larvae_lost":0,`
  + `"gained":{"starter":400,"emerged":0,"swarm":0,"split":0},`
  + `"lost":{"hunger":0,"old_age":0,"died_out":0,"swarm":0,"split":0},`
  + `"eggs":28,"larvae":57,"pupae":115,"nurses":200,"foragers":200,"honey":0,"syrup":300,`
  + `"queen":"laying"}`

const whole_first_page =
  `{"pages":[{"day":0,"work":` + first_work + `,"colony":` + first_colony + "}]}"

test "a keeper reads what she did and saw, and the instructor reads the whole page" {
  with_class((Class { meadow, prof, ann, bo }) => {
    di = sign_up("di")
    _ = start_colony(ann, meadow)
    _ = set_out(bo, meadow)
    work_on_day_0(ann, meadow)
    record = "{meadow}/hives/1/record"
    expect ann.get(record).body == `{"pages":[{"day":0,"work":` + first_work + "}]}"
    expect prof.get(record).body == whole_first_page
    expect is_refused(bo.get(record), 403, "not_your_hive")
    expect di.get(record).status() == 404 and anonymous().get(record).status() == 401
    for reader in [prof, ann, di] { expect reader.get("{meadow}/hives/9/record").status() == 404 }
  })
}

test "an instructor who is enrolled reads only as a student does, until the season is closed" {
  with_class((Class { meadow, prof, ann, .. }) => {
    di = sign_up("di")
    dean = add_dean()
    enroll(prof, meadow, "dean")
    enroll(prof, meadow, "prof")
    anns = "{start_colony(ann, meadow)}/record"
    profs = "{start_colony(prof, meadow)}/record"
    end_season(prof, meadow)
    for reader in [prof, dean] { expect is_refused(reader.get(anns), 403, "not_your_hive") }
    expect prof.get(profs).status() == 200 and not prof.get(profs).contains("colony")

    expect close(prof, meadow).status() == 204
    for record in [anns, profs] {
      for reader in [prof, dean] { expect reader.get(record).contains("colony") }
      expect di.get(record).status() == 404
    }
  })
}

test "a page adds up all of its day's harvests, and no other day's" {
  with_class((Class { meadow, prof, ann, .. }) => {
    expect feed(ann, start_colony(ann, meadow), 50).status() == 204
    pass_days(prof, meadow, 10)
    for (frame, taken, total) in [(7, 50, 50), (6, 81, 131), (6, 0, 131)] {
      expect harvest(ann, "{meadow}/hives/1", [frame]).int_at("honey") == taken
      expect page_of(ann, meadow, 1, 10).work.honey_harvested == total
    }

    pass_days(prof, meadow, 1)
    expect [10, 11].map(day => page_of(ann, meadow, 1, day).work.honey_harvested) == [131, 0]
  })
}

test "the record shows a colony that dies out of old age" {
  with_class(Plan { blooms: [], development: short_lives }, (Class { meadow, prof, ann, .. }) => {
    hive = start_colony(ann, meadow)
    pass_days(prof, meadow, 2)

    (first, second) = (colony_of(prof, meadow, 1, 1), colony_of(prof, meadow, 1, 2))
    expect first.gained == Gained { emerged: 2 } and first.lost == Lost { old_age: 200 }
    expect first is Colony { nurses: 2, foragers: 200, .. }
    expect second.gained == Gained { emerged: 1 }
    expect second.lost == Lost { old_age: 200, died_out: 3 }
    expect second is Colony { eggs: 0, larvae: 0, pupae: 0, nurses: 0, foragers: 0, .. }

    enroll(prof, meadow, "prof")
    expect is_refused(prof.get("{hive}/record"), 403, "not_your_hive")
  })
}

fn days_at(reader: TestClient, path: Str) -> List<Int> { pages_at(reader, path).map(it => it.day) }

test "a record is read in parts, from the day when its hive was set out" {
  with_class((Class { meadow, prof, ann, .. }) => {
    pass_days(prof, meadow, 2)
    for _ in 0..2 { _ = set_out(ann, meadow) }
    pass_days(prof, meadow, 101)

    record = "{meadow}/hives/1/record"
    for query in ["", "?after=0", "?after={Int.min_value()}"] {
      expect days_at(ann, "{record}{query}") == List.filled_by(100, at => 2 + at)
    }

    expect days_at(ann, "{record}?after=100&limit=2") == [101, 102]
    expect days_at(ann, "{record}?after=100&limit=3") == [101, 102, 103]
    expect days_at(ann, "{record}?after=102") == [103]
    for after in [103, Int.max_value()] { expect days_at(ann, "{record}?after={after}") == [] }
    for query in ["limit=0", "limit=101", "after=x", "after="] {
      for path in [record, "{meadow}/days"] { expect ann.get("{path}?{query}").status() == 400 }
    }
  })
}

test "days by the clock or made up are recorded like any other, and reading disturbs no bees" {
  with_class(by_the_clock, (Class { meadow, prof, ann, .. }) => {
    by_hand = create_meadow(prof, Plan { name: "Twin" }, ["ann", "bo"])
    records = [meadow, by_hand].map(it => "{start_colony(ann, it)}/record")
    for _ in 0..3 {
      for reader in [ann, prof] {
        for path in [records[1], "{by_hand}/students"] { expect reader.get(path).status() == 200 }
      }

      pass_days(prof, by_hand, 2)
    }

    wait(game_day * 2 + 1m)
    power_loss()
    wait(game_day * 4)
    start([])
    wait(1m)
    expect days_at(prof, records[0]) == [0, 1, 2, 3, 4, 5, 6]
    expect prof.get(records[0]).body == prof.get(records[1]).body
    expect prof.get("{meadow}/students").body == prof.get("{by_hand}/students").body
  })
}

const no_colony = Colony {
  nectar: 0,
  eggs_laid: 0,
  larvae_lost: 0,
  gained: Gained {},
  lost: Lost {},
  eggs: 0,
  larvae: 0,
  pupae: 0,
  nurses: 0,
  foragers: 0,
  honey: 0,
  syrup: 0,
  queen: :absent,
}

fn check_day_1(prof: TestClient, meadow: Str) {
  colony = Colony {
    nectar: 1_920,
    eggs_laid: 26,
    larvae_lost: 0,
    gained: Gained { emerged: 10 },
    lost: Lost { old_age: 10 },
    eggs: 45,
    larvae: 57,
    pupae: 114,
    nurses: 200,
    foragers: 200,
    honey: 13,
    syrup: 330,
    queen: :laying,
  }

  expect pages_at(prof, "{meadow}/hives/1/record?after=0")
    == [PageView { day: 1, work: Work {}, colony }]
  expect prof.get("{meadow}/hives/1/record?limit=1").body == whole_first_page
  expect pages_at(prof, "{meadow}/hives/2/record")
    == [0, 1].map(day => PageView { day, work: Work {}, colony: no_colony })
}

fn harvest_on_day_10(ann: TestClient, prof: TestClient, meadow: Str) {
  _ = inspect(ann, "{meadow}/hives/1", [7])
  _ = harvest(ann, "{meadow}/hives/1", [7])
  work = page_of(ann, meadow, 1, 10).work
  expect work.honey_harvested == 50 and colony_of(prof, meadow, 1, 10).honey == 81
  expect work.seen.map(frame => frame.number) == [7]
  expect work.seen[0].cells == Map.of_pairs([("honey", 50), ("syrup", 50)])

  _ = inspect(ann, "{meadow}/hives/1", [7, 2])
  seen = page_of(ann, meadow, 1, 10).work.seen
  expect seen.map(frame => frame.number) == [2, 7]
  expect seen[0].cells == Map.of_pairs([("pupa", 100)])
  expect seen[1].cells == Map.of_pairs([("empty", 50), ("syrup", 50)])
  expect is_refused(close(prof, meadow), 409, "season_not_over")
}

fn check_the_swarm_and_the_famine(prof: TestClient, meadow: Str) {
  (parent, swarm) = (colony_of(prof, meadow, 1, 41), colony_of(prof, meadow, 2, 41))
  expect parent.gained == Gained { emerged: 10 } and parent.lost == Lost { old_age: 10, swarm: 334 }
  expect parent is Colony { nurses: 239, foragers: 95, queen: :growing, .. }
  expect swarm.gained == Gained { swarm: 334 } and swarm.lost == Lost {}
  expect swarm is Colony { nurses: 239, foragers: 95, queen: :laying, .. }

  (hungry, dead) = (colony_of(prof, meadow, 3, 37), colony_of(prof, meadow, 3, 49))
  expect hungry.gained == Gained { emerged: 26 } and hungry.lost == Lost { hunger: 202 }
  expect hungry is Colony { larvae_lost: 180, nurses: 454, foragers: 0, .. }
  expect dead.gained == Gained {} and dead.lost == Lost { hunger: 30 }
  expect dead is Colony { nurses: 0, foragers: 0, queen: :absent, .. }
}

fn split_on_day_60(ann: TestClient, prof: TestClient, meadow: Str) {
  split_into_hive_4(ann, prof, meadow)

  parent = colony_of(prof, meadow, 1, 60)
  expect page_of(prof, meadow, 1, 60).work == Work { split_into: [4] }
  expect parent.gained == Gained { emerged: 17 } and parent.lost == Lost { old_age: 5, split: 355 }
  expect parent
    is Colony { nurses: 237, foragers: 119, eggs: 0, larvae: 0, pupae: 0, honey: 248, .. }

  colony = Colony {
    ..no_colony,
    gained: Gained { split: 355 },
    eggs: 90,
    larvae: 30,
    pupae: 19,
    nurses: 236,
    foragers: 119,
    honey: 2,
  }

  expect pages_at(prof, "{meadow}/hives/4/record")
    == [PageView { day: 60, work: Work { split_from: [1] }, colony }]
  for number in [1, 4] {
    expect not ann.get("{meadow}/hives/{number}/record").contains("colony")
  }
}

fn all_records(reader: TestClient, meadow: Str) -> List<Text> {
  [1, 2, 3, 4].map(number => copy reader.get("{meadow}/hives/{number}/record").body)
}

fn close_and_look_back(class: Class) {
  Class { meadow, prof, ann, bo } = class
  di = sign_up("di")
  records = all_records(prof, meadow)
  expect close(ann, meadow).status() == 403 and close(prof, meadow).status() == 204
  expect pages_at(bo, "{meadow}/hives/1/record").size == 61
  for reply in [
    harvest(ann, "{meadow}/hives/1", [7]),
    inspect(ann, "{meadow}/hives/1", [7]),
    set_out(ann, meadow),
    pass_day(prof, meadow),
    prof.patch(meadow, `{"season_days":90}`),
    prof.post("{meadow}/students", named("di")),
    prof.delete("{meadow}/students/bo"),
    close(prof, meadow),
  ] {
    expect is_refused(reply, 409, "season_is_closed")
  }

  expect reset_password(prof, meadow, "cy", "a fresh start").status() == 204
  for _ in 0..2 {
    expect prof.get(meadow).json_at("closed") == "true"
    for reader in [prof, ann, bo] { expect all_records(reader, meadow) == records }
    expect di.get("{meadow}/hives/1/record").status() == 404
    expect bo.get("{meadow}/students").json_at("students.0")
      == `{"name":"ann","honey_harvested":50,"syrup_fed":50,`
        + `"colonies":2,"workers":711,"honey_in_comb":250}`
    kill()
    start([])
  }
}

test "a whole season is recorded, and opened to the class when it's closed" {
  with_class(Plan { season_days: 60 }, class => {
    Class { meadow, prof, ann, .. } = class
    set_out_three_hives(class)
    work_on_day_0(ann, meadow)
    pass_days(prof, meadow, 1)
    check_day_1(prof, meadow)
    pass_days(prof, meadow, 9)
    harvest_on_day_10(ann, prof, meadow)
    pass_days(prof, meadow, 50)
    check_the_swarm_and_the_famine(prof, meadow)
    split_on_day_60(ann, prof, meadow)
    close_and_look_back(class)
  })
}
