// These tests run the real server on a simulated network, disk and clock.
import json
import tasks
import server/access_test { Customer }
import server/request_search
import server/scenarios { TestClient, anonymous, as_user, kill, power_loss, start, wait }
import ./moves { PageView }
import ./record { Colony, Gained, Lost, Work }
import ./scenes/helpers {
  Bloom, Class, Plan, Times, Totals, add_box, add_dean, add_student, by_the_clock, change_password,
  close, colony_of, create_meadow, end_season, enroll, feed, game_day, harvest, hives_and_scores,
  inspect, is_refused, keyed, log_in, named, page_of, pages_at, pass_day, pass_days, reset_password,
  set_blooms, set_out, set_out_three_hives, set_season_days, short_lives, sign_up, split,
  split_into_hive_4, start_colony, stock, student_names, totals_of, with_class,
}

with scenarios

pub fn with_server(scene: fn()) {
  scenarios.run(
    main,
    settings: ["INSTRUCTOR_NAME=prof", "INSTRUCTOR_PASSWORD=prof password"],
    scene,
  )
}

test "the standings add up every harvest and feeding, and rank by honey, then syrup, then name" {
  with_class((Class { meadow, prof, ann, bo, .. }) => {
    enroll(prof, meadow, "di")
    _ = add_student(prof, meadow, "cy")
    (anns, bos) = (start_colony(ann, meadow), start_colony(bo, meadow))
    var honey = 0
    for _ in 0..2 {
      pass_days(prof, meadow, 1)
      taken = harvest(bo, bos, [6, 7]).int_at("honey")
      expect taken > 0
      honey += taken
    }

    // These two arrive together, and both count.
    statuses = simulate(only: [], () => { tasks.map_index(2, _ => feed(bo, bos, 20).status()) })

    expect statuses == [204, 204]
    _ = feed(ann, anns, 1)

    standings = ann.get("{meadow}/students")
    expect student_names(ann, meadow) == ["bo", "cy", "di", "ann"]
    expect standings.int_at("students.0.honey_harvested") == honey
    expect standings.int_at("students.0.syrup_fed") == 40
  })
}

test "between visits, a colony stores honey and swarms into a classmate's hive" {
  with_class(by_the_clock, (Class { meadow, ann, bo, .. }) => {
    hive = start_colony(ann, meadow)
    _ = set_out(bo, meadow)
    wait(game_day * 45 + 1m)

    expect bo.get(meadow).int_at("day") == 45
    expect bo.get("{meadow}/days").body.contains(`{"from_hive":1,"to_hive":2,`)
    expect inspect(bo, "{meadow}/hives/2", [1]).int_at("frames.0.bees") > 0

    expect harvest(ann, hive, [7]).int_at("honey") == 100
    expect harvest(ann, hive, [7]).int_at("honey") == 0
    expect bo.get("{meadow}/students").int_at("students.0.honey_harvested") == 100
  })
}

test "a bloom is open from its first day through its last, by the clock or by hand" {
  with_class(by_the_clock, (Class { meadow, prof, ann, .. }) => {
    _ = start_colony(ann, meadow)
    _ = set_blooms(prof, meadow, [Bloom { first_day: 2, last_day: 3 }])
    is_by_hand = each(true, false)
    for _ in 0..4 {
      if is_by_hand { pass_days(prof, meadow, 1) } else { wait(game_day + 1m) }
    }

    journal = ann.get("{meadow}/days")
    open = `[{"name":"clover","drops_offered":100000,"drops_gathered":2000}]`
    expect List.filled_by(4, at => journal.json_at("days.{at}.report.blooms"))
      == ["[]", open, open, "[]"]
  })
}

test "a day passes on one meadow, and leaves the others alone" {
  with_class((Class { meadow, prof, ann, .. }) => {
    other = create_meadow(prof, Plan { name: "Away", blooms: [] }, ["ann"])
    hives = [start_colony(ann, meadow), start_colony(ann, other)]
    before = inspect(ann, hives[0], [1, 2, 3]).body
    expect pass_day(prof, meadow).int_at("day") == 1
    expect hives.map(hive => inspect(ann, hive, [1, 2, 3]).body == before) == [false, true]
    expect ann.get(other).int_at("day") == 0 and ann.get("{other}/days").int_at("days.size") == 0
  })
}

test "the days that were missed while the server was down are made up" {
  with_class(by_the_clock, (Class { meadow, ann, .. }) => {
    kill()
    wait(game_day * 5 + 1h)
    start([])
    wait(1m)
    expect ann.get(meadow).int_at("day") == 5

    wait(game_day - 1h)
    page = ann.get("{meadow}/days?after=4")
    expect page.int_at("days.size") == 2 and page.int_at("days.1.day") == 6
  })
}

test "missed days are made up even if the pace changes just after the restart" {
  with_class(by_the_clock, (Class { meadow, prof, .. }) => {
    kill()
    wait(game_day * 40 + 1h)
    start([])
    expect prof.patch(meadow, `{"seconds_per_day":3600}`).int_at("day") < 40
    wait(1m)
    expect prof.get(meadow).int_at("day") == 40
    wait(58m)
    expect prof.get(meadow).int_at("day") == 40
    wait(2m)
    expect prof.get(meadow).int_at("day") == 41
  })
}

test "a pause just after a restart drops the missed days that are left" {
  with_class(by_the_clock, (Class { meadow, prof, .. }) => {
    kill()
    wait(game_day * 40 + 1h)
    start([])
    reached = prof.patch(meadow, `{"seconds_per_day":null}`).int_at("day")
    expect reached < 40
    expect prof.patch(meadow, `{"seconds_per_day":21600}`).status() == 200
    wait(1m)
    expect prof.get(meadow).int_at("day") == reached
  })
}

test "a season that's extended just after a restart doesn't make up the time since its end" {
  with_class(by_the_clock, (Class { meadow, prof, .. }) => {
    set_season_days(prof, meadow, 40)
    kill()
    wait(game_day * 60)
    start([])
    expect prof.patch(meadow, `{"season_days":99}`).int_at("day") < 40
    wait(1m)
    expect prof.get(meadow).int_at("day") == 40
  })
}

test "the clock stops for a pause and at the season's end, and doesn't make that time up" {
  with_class(by_the_clock, (Class { meadow, prof, .. }) => {
    expect prof.patch(meadow, `{"seconds_per_day":null}`).json_at("next_day_at") == "null"
    wait(game_day * 2)
    expect pass_day(prof, meadow).int_at("day") == 1

    _ = prof.patch(meadow, `{"seconds_per_day":60,"season_days":4}`)
    wait(90s)
    expect prof.get(meadow).int_at("day") == 2
    wait(1h)
    expect prof.get(meadow).int_at("day") == 4
    expect is_refused(pass_day(prof, meadow), 409, "season_is_over")

    set_season_days(prof, meadow, 99)
    wait(90s)
    expect prof.get(meadow).int_at("day") == 5
  })
}

test "two requests at once can't both pass the last day, or lose a move that's made meanwhile" {
  with_class(by_the_clock, (Class { meadow, prof, ann, .. }) => {
    hive = start_colony(ann, meadow)
    set_season_days(prof, meadow, 1)
    statuses = simulate(only: [], () => tasks.map_index(3, turn => {
      if turn == 1 { add_box(ann, hive).status() } else { pass_day(prof, meadow).status() }
    }))

    expect statuses.sorted() == [200, 204, 409]
    expect ann.get("{meadow}/days").int_at("days.size") == 1
    expect ann.get("{meadow}/hives").int_at("hives.0.boxes") == 2
  })
}

test "whatever fails, each day passes once for every hive" {
  with_class(by_the_clock, (Class { meadow, prof, ann, bo, .. }) => {
    hives = [(ann, start_colony(ann, meadow)), (bo, start_colony(bo, meadow))]
    _ = prof.patch(meadow, `{"seconds_per_day":1,"season_days":3,"development":{"egg":9}}`)
    simulate(() => wait(4s))
    wait(5m)

    expect prof.get("{meadow}/days").int_at("days.size") == 3
    for (keeper, hive) in hives {
      seen = inspect(keeper, hive, [1, 2, 3])
      eggs = [0, 1, 2].sum(at => seen.int_at("frames.{at}.cells.egg"))
      expect eggs == 28 + 3 * 26  // The starter's eggs, and three days' laying.
      expect pages_at(prof, "{hive}/record").map(page => (page.day, page.colony?.eggs_laid else -1))
        == [(0, 0), (1, 26), (2, 26), (3, 26)]
    }
  })
}

test "only its instructor closes a season, and only once it has reached its last day" {
  with_class((Class { meadow, prof, ann, di, .. }) => {
    dean = add_dean()
    enroll(prof, meadow, "dean")
    away = create_meadow(prof, Plan { name: "Away" })
    hive = start_colony(ann, meadow)

    expect is_refused(close(prof, meadow), 409, "season_not_over")
    end_season(prof, meadow)
    expect [anonymous(), ann, di, dean].map(other => close(other, meadow).status())
      == [401, 403, 403, 403]
    expect close(dean, away).status() == 404

    expect harvest(ann, hive, [7]).status() == 200
    expect prof.patch(meadow, `{"season_days":2}`).json_at("closed") == "false"
    expect is_refused(close(prof, meadow), 409, "season_not_over")
    pass_days(prof, meadow, 1)
    if each(false, true) { set_season_days(prof, meadow, 1) }
    expect close(prof, meadow).status() == 204
    expect [meadow, away].map(it => prof.get(it).json_at("closed")) == ["true", "false"]
  })
}

test "a closed season refuses every write, after a 400, 403 or 404 and before any other 409" {
  with_class((Class { meadow, prof, ann, bo, di }) => {
    away = create_meadow(prof, Plan { name: "Away" }, ["bo"])
    cy = add_student(prof, meadow, "cy")
    hive = start_colony(ann, meadow)
    expect feed(ann, hive, 50).status() == 204
    expect set_out(cy, meadow).status() == 201
    for _ in 0..3 { _ = set_out(ann, meadow) }
    end_season(prof, meadow)
    _ = prof.patch(meadow, `{"seconds_per_day":1}`)
    expect close(prof, meadow).status() == 204
    before = prof.get(meadow).body + hives_and_scores(prof, meadow)

    for reply in [
      set_out(bo, meadow),
      set_out(ann, meadow),
      stock(cy, "{meadow}/hives/2"),
      stock(ann, hive),
      add_box(ann, hive),
      feed(ann, hive, 200),
      harvest(ann, hive, [7]),
      inspect(ann, hive, [11]),
      split(ann, hive, into: 3, frames: [1]),
      prof.patch(meadow, `{"season_days":90}`),
      prof.patch(meadow, `{}`),
      pass_day(prof, meadow),
      prof.post("{meadow}/students", named("di")),
      prof.post("{meadow}/students", named("bo")),
      prof.delete("{meadow}/students/bo"),
      prof.delete("{meadow}/students/ann"),
      close(prof, meadow),
    ] {
      expect is_refused(reply, 409, "season_is_closed")
    }

    expect prof.patch(meadow, `{"season_days":0}`).status() == 400
    expect add_box(bo, hive).status() == 403 and set_out(prof, meadow).status() == 403
    expect split(ann, hive, into: 2, frames: [1]).status() == 403
    expect split(cy, hive, into: 2, frames: [1]).status() == 403
    expect set_out(di, meadow).status() == 404 and add_box(ann, "{meadow}/hives/9").status() == 404
    expect prof.post("{meadow}/students", named("nobody")).status() == 404
    expect prof.delete("{meadow}/students/di").status() == 404

    expect reset_password(prof, meadow, "cy", "a fresh start").status() == 204
    expect set_out(bo, away).status() == 201
    kill()
    start([])
    wait(1h)
    expect prof.get(meadow).body + hives_and_scores(prof, meadow) == before
  })
}

test "a move or an extension that races the closing either comes first or is refused" {
  with_class(by_the_clock, (Class { meadow, prof, ann, .. }) => {
    hive = start_colony(ann, meadow)
    end_season(prof, meadow)
    replies = simulate(only: [], () => tasks.map_index(3, turn => match turn {
      0 => close(prof, meadow)
      1 => prof.patch(meadow, `{"season_days":9}`)
      else => add_box(ann, hive)
    }))

    (is_closed, has_box) = (replies[0].status() == 204, replies[2].status() == 204)
    expect is_closed
      or (is_refused(replies[0], 409, "season_not_over") and replies[1].status() == 200)
    expect is_refused(replies[1], 409, "season_is_closed") == is_closed
    expect has_box or (is_closed and is_refused(replies[2], 409, "season_is_closed"))
    expect ann.get(meadow).json_at("closed") == "{is_closed}"
    expect ann.get("{meadow}/hives").int_at("hives.0.boxes") == 1 + Int(has_box)
  })
}

fn work_on_day_0(ann: TestClient, meadow: Str) {
  hive = "{meadow}/hives/1"
  expect feed(ann, hive, 20).status() == 204
  for _ in 0..2 { expect feed(keyed(ann, "1"), hive, 30).status() == 204 }

  expect feed(ann, hive, 200).status() == 409
  expect inspect(ann, hive, [10, 1]).status() == 200
}

const first_work = `{"starter":true,"boxes_added":0,"syrup_fed":50,"honey_harvested":0,`
  + `"split_into":[],"split_from":[],"seen":[`
  + `{"number":1,"bees":40,"has_queen_cells":false,"cells":{"pupa":100}},`
  + `{"number":10,"bees":40,"has_queen_cells":false,"cells":{"syrup":100}}]}`

const first_colony = `{"nectar":0,"eggs_laid":0,"larvae_lost":0,`
  + `"gained":{"starter":400,"emerged":0,"swarm":0,"split":0},`
  + `"lost":{"hunger":0,"old_age":0,"died_out":0,"swarm":0,"split":0},`
  + `"eggs":28,"larvae":57,"pupae":115,"nurses":200,"foragers":200,"honey":0,"syrup":300,`
  + `"queen":"laying"}`

const whole_first_page =
  `{"pages":[{"day":0,"work":` + first_work + `,"colony":` + first_colony + "}]}"

test "a keeper reads what she did and saw, and the instructor reads the whole page" {
  with_class((Class { meadow, prof, ann, bo, di }) => {
    _ = start_colony(ann, meadow)
    _ = set_out(bo, meadow)
    work_on_day_0(ann, meadow)
    record = "{meadow}/hives/1/record"
    expect ann.get(record).body == `{"pages":[{"day":0,"work":` + first_work + "}]}"
    expect prof.get(record).body == whole_first_page
    expect is_refused(bo.get(record), 403, "not_your_hive")
    expect di.get(record).status() == 404 and anonymous().get(record).status() == 401
    for reader in [prof, ann, di] { expect reader.get("{meadow}/hives/9/record").status() == 404 }
  })
}

test "an instructor who is enrolled reads only as a student does, until the season is closed" {
  with_class((Class { meadow, prof, ann, di, .. }) => {
    dean = add_dean()
    enroll(prof, meadow, "dean")
    enroll(prof, meadow, "prof")
    anns = "{start_colony(ann, meadow)}/record"
    profs = "{start_colony(prof, meadow)}/record"
    end_season(prof, meadow)
    for reader in [prof, dean] { expect is_refused(reader.get(anns), 403, "not_your_hive") }
    expect prof.get(profs).status() == 200 and not prof.get(profs).contains("colony")

    expect close(prof, meadow).status() == 204
    for record in [anns, profs] {
      for reader in [prof, dean] { expect reader.get(record).contains("colony") }
      expect di.get(record).status() == 404
    }
  })
}

const no_colony = Colony {
  nectar: 0,
  eggs_laid: 0,
  larvae_lost: 0,
  gained: Gained {},
  lost: Lost {},
  eggs: 0,
  larvae: 0,
  pupae: 0,
  nurses: 0,
  foragers: 0,
  honey: 0,
  syrup: 0,
  queen: :absent,
}

fn check_day_1(prof: TestClient, meadow: Str) {
  colony = Colony {
    nectar: 1_920,
    eggs_laid: 26,
    larvae_lost: 0,
    gained: Gained { emerged: 10 },
    lost: Lost { old_age: 10 },
    eggs: 45,
    larvae: 57,
    pupae: 114,
    nurses: 200,
    foragers: 200,
    honey: 13,
    syrup: 330,
    queen: :laying,
  }

  expect pages_at(prof, "{meadow}/hives/1/record?after=0")
    == [PageView { day: 1, work: Work {}, colony }]
  expect prof.get("{meadow}/hives/1/record?limit=1").body == whole_first_page
  expect pages_at(prof, "{meadow}/hives/2/record")
    == [0, 1].map(day => PageView { day, work: Work {}, colony: no_colony })
}

fn harvest_on_day_10(ann: TestClient, prof: TestClient, meadow: Str) {
  _ = inspect(ann, "{meadow}/hives/1", [7])
  _ = harvest(ann, "{meadow}/hives/1", [7])
  work = page_of(ann, meadow, 1, 10).work
  expect work.honey_harvested == 50 and colony_of(prof, meadow, 1, 10).honey == 81
  expect work.seen.map(frame => frame.number) == [7]
  expect work.seen[0].cells == Map.of_pairs([("honey", 50), ("syrup", 50)])

  _ = inspect(ann, "{meadow}/hives/1", [7, 2])
  seen = page_of(ann, meadow, 1, 10).work.seen
  expect seen.map(frame => frame.number) == [2, 7]
  expect seen[0].cells == Map.of_pairs([("pupa", 100)])
  expect seen[1].cells == Map.of_pairs([("empty", 50), ("syrup", 50)])
  expect is_refused(close(prof, meadow), 409, "season_not_over")
}

fn check_the_swarm_and_the_famine(prof: TestClient, meadow: Str) {
  (parent, swarm) = (colony_of(prof, meadow, 1, 41), colony_of(prof, meadow, 2, 41))
  expect parent.gained == Gained { emerged: 10 } and parent.lost == Lost { old_age: 10, swarm: 334 }
  expect parent is Colony { nurses: 239, foragers: 95, queen: :growing, .. }
  expect swarm.gained == Gained { swarm: 334 } and swarm.lost == Lost {}
  expect swarm is Colony { nurses: 239, foragers: 95, queen: :laying, .. }

  (hungry, dead) = (colony_of(prof, meadow, 3, 37), colony_of(prof, meadow, 3, 49))
  expect hungry.gained == Gained { emerged: 26 } and hungry.lost == Lost { hunger: 202 }
  expect hungry is Colony { larvae_lost: 180, nurses: 454, foragers: 0, .. }
  expect dead.gained == Gained {} and dead.lost == Lost { hunger: 30 }
  expect dead is Colony { nurses: 0, foragers: 0, queen: :absent, .. }
}

fn split_on_day_60(ann: TestClient, prof: TestClient, meadow: Str) {
  split_into_hive_4(ann, prof, meadow)

  parent = colony_of(prof, meadow, 1, 60)
  expect page_of(prof, meadow, 1, 60).work == Work { split_into: [4] }
  expect parent.gained == Gained { emerged: 17 } and parent.lost == Lost { old_age: 5, split: 355 }
  expect parent
    is Colony { nurses: 237, foragers: 119, eggs: 0, larvae: 0, pupae: 0, honey: 248, .. }

  colony = Colony {
    ..no_colony,
    gained: Gained { split: 355 },
    eggs: 90,
    larvae: 30,
    pupae: 19,
    nurses: 236,
    foragers: 119,
    honey: 2,
  }

  expect pages_at(prof, "{meadow}/hives/4/record")
    == [PageView { day: 60, work: Work { split_from: [1] }, colony }]
  for number in [1, 4] {
    expect not ann.get("{meadow}/hives/{number}/record").contains("colony")
  }
}

fn all_records(reader: TestClient, meadow: Str) -> List<Text> {
  [1, 2, 3, 4].map(number => copy reader.get("{meadow}/hives/{number}/record").body)
}

fn close_and_look_back(class: Class) {
  Class { meadow, prof, ann, bo, di } = class
  records = all_records(prof, meadow)
  expect close(ann, meadow).status() == 403 and close(prof, meadow).status() == 204
  expect pages_at(bo, "{meadow}/hives/1/record").size == 61
  for reply in [
    harvest(ann, "{meadow}/hives/1", [7]),
    inspect(ann, "{meadow}/hives/1", [7]),
    set_out(ann, meadow),
    pass_day(prof, meadow),
    prof.patch(meadow, `{"season_days":90}`),
    prof.post("{meadow}/students", named("di")),
    prof.delete("{meadow}/students/bo"),
    close(prof, meadow),
  ] {
    expect is_refused(reply, 409, "season_is_closed")
  }

  expect reset_password(prof, meadow, "cy", "a fresh start").status() == 204
  for _ in 0..2 {
    expect prof.get(meadow).json_at("closed") == "true"
    for reader in [prof, ann, bo] { expect all_records(reader, meadow) == records }
    expect di.get("{meadow}/hives/1/record").status() == 404
    expect bo.get("{meadow}/students").json_at("students.0")
      == `{"name":"ann","honey_harvested":50,"syrup_fed":50,`
        + `"colonies":2,"workers":711,"honey_in_comb":250}`
    kill()
    start([])
  }
}

test "a whole season is recorded, and opened to the class when it's closed" {
  with_class(Plan { season_days: 60 }, class => {
    Class { meadow, prof, ann, .. } = class
    set_out_three_hives(class)
    work_on_day_0(ann, meadow)
    pass_days(prof, meadow, 1)
    check_day_1(prof, meadow)
    pass_days(prof, meadow, 9)
    harvest_on_day_10(ann, prof, meadow)
    pass_days(prof, meadow, 50)
    check_the_swarm_and_the_famine(prof, meadow)
    split_on_day_60(ann, prof, meadow)
    close_and_look_back(class)
  })
}

test "a page adds up all of its day's harvests, and no other day's" {
  with_class((Class { meadow, prof, ann, .. }) => {
    expect feed(ann, start_colony(ann, meadow), 50).status() == 204
    pass_days(prof, meadow, 10)
    for (frame, taken, total) in [(7, 50, 50), (6, 81, 131), (6, 0, 131)] {
      expect harvest(ann, "{meadow}/hives/1", [frame]).int_at("honey") == taken
      expect page_of(ann, meadow, 1, 10).work.honey_harvested == total
    }

    pass_days(prof, meadow, 1)
    expect [10, 11].map(day => page_of(ann, meadow, 1, day).work.honey_harvested) == [131, 0]
  })
}

test "the record shows a colony that dies out of old age" {
  with_class(Plan { blooms: [], development: short_lives }, (Class { meadow, prof, ann, .. }) => {
    hive = start_colony(ann, meadow)
    pass_days(prof, meadow, 2)

    (first, second) = (colony_of(prof, meadow, 1, 1), colony_of(prof, meadow, 1, 2))
    expect first.gained == Gained { emerged: 2 } and first.lost == Lost { old_age: 200 }
    expect first is Colony { nurses: 2, foragers: 200, .. }
    expect second.gained == Gained { emerged: 1 }
    expect second.lost == Lost { old_age: 200, died_out: 3 }
    expect second is Colony { eggs: 0, larvae: 0, pupae: 0, nurses: 0, foragers: 0, .. }

    enroll(prof, meadow, "prof")
    expect is_refused(prof.get("{hive}/record"), 403, "not_your_hive")
  })
}

fn days_at(reader: TestClient, path: Str) -> List<Int> { pages_at(reader, path).map(it => it.day) }

test "a record is read in parts, from the day when its hive was set out" {
  with_class((Class { meadow, prof, ann, .. }) => {
    pass_days(prof, meadow, 2)
    for _ in 0..2 { _ = set_out(ann, meadow) }
    pass_days(prof, meadow, 101)

    record = "{meadow}/hives/1/record"
    for query in ["", "?after=0", "?after={Int.min_value()}"] {
      expect days_at(ann, "{record}{query}") == List.filled_by(100, at => 2 + at)
    }

    expect days_at(ann, "{record}?after=100&limit=2") == [101, 102]
    expect days_at(ann, "{record}?after=100&limit=3") == [101, 102, 103]
    expect days_at(ann, "{record}?after=102") == [103]
    for after in [103, Int.max_value()] { expect days_at(ann, "{record}?after={after}") == [] }
    for query in ["limit=0", "limit=101", "after=x", "after="] {
      for path in [record, "{meadow}/days"] { expect ann.get("{path}?{query}").status() == 400 }
    }
  })
}

test "days by the clock or made up are recorded like any other, and reading disturbs no bees" {
  with_class(by_the_clock, (Class { meadow, prof, ann, .. }) => {
    by_hand = create_meadow(prof, Plan { name: "Twin" }, ["ann", "bo"])
    records = [meadow, by_hand].map(it => "{start_colony(ann, it)}/record")
    for _ in 0..3 {
      for reader in [ann, prof] {
        for path in [records[1], "{by_hand}/students"] { expect reader.get(path).status() == 200 }
      }

      pass_days(prof, by_hand, 2)
    }

    wait(game_day * 2 + 1m)
    power_loss()
    wait(game_day * 4)
    start([])
    wait(1m)
    expect days_at(prof, records[0]) == [0, 1, 2, 3, 4, 5, 6]
    expect prof.get(records[0]).body == prof.get(records[1]).body
    expect prof.get("{meadow}/students").body == prof.get("{by_hand}/students").body
  })
}

// The exact reply that has these names, scores and totals.
fn whole_standings(rows: [(Str, Int, Int, Totals)]) -> Text {
  students = rows.map(((name, harvested, fed, (colonies, workers, honey))) => {
    json.object()
      .put("name", name)
      .put("honey_harvested", harvested)
      .put("syrup_fed", fed)
      .put("colonies", colonies)
      .put("workers", workers)
      .put("honey_in_comb", honey)
      .finish()
  })

  `{"students":[` + students.join(",") + "]}"
}

fn check_totals_until_day_60(ann: TestClient, prof: TestClient, meadow: Str) {
  pass_days(prof, meadow, 10)
  expect totals_of(prof, meadow, "ann") == (1, 396, 131)
    and totals_of(prof, meadow, "cy") == (1, 396, 0)
  expect [7, 6].map(frame => harvest(ann, "{meadow}/hives/1", [frame]).int_at("honey")) == [50, 81]
  expect student_names(prof, meadow)[0] == "ann" and totals_of(prof, meadow, "ann") == (1, 396, 0)
  expect prof.get("{meadow}/students").int_at("students.0.honey_harvested") == 131
  expect page_of(prof, meadow, 1, 10).work.honey_harvested == 131

  pass_days(prof, meadow, 30)
  expect totals_of(prof, meadow, "ann") == (1, 694, 119)
    and totals_of(prof, meadow, "bo") == (0, 0, 0)
  pass_days(prof, meadow, 1)  // Her colony swarms into his hive.
  expect totals_of(prof, meadow, "ann") == (1, 355, 119)
    and totals_of(prof, meadow, "bo") == (1, 355, 0)

  pass_days(prof, meadow, 19)
  expect ["ann", "bo", "cy"].map(name => totals_of(prof, meadow, name))
    == [(1, 743, 250), (1, 265, 143), (0, 0, 0)]
  split_into_hive_4(ann, prof, meadow)
  expect totals_of(prof, meadow, "ann") == (2, 743, 250)
}

fn check_honey_left_on_another_meadow(ann: TestClient, prof: TestClient, meadow: Str) {
  away = create_meadow(prof, Plan { name: "Away", development: short_lives }, ["ann"])
  _ = start_colony(ann, away)
  pass_days(prof, away, 2)
  expect totals_of(prof, away, "ann") == (0, 0, 22)
    and totals_of(prof, meadow, "ann") == (2, 743, 250)
}

test "the standings total each student's colonies, workers and honey through a season" {
  with_class(Plan { season_days: 60 }, class => {
    Class { meadow, prof, ann, di, .. } = class
    set_out_three_hives(class)
    enroll(prof, meadow, "di")
    expect feed(ann, "{meadow}/hives/1", 50).status() == 204
    expect sign_up("ed").get("{meadow}/students").status() == 404
    expect prof.get("{meadow}/students").body == whole_standings([
      ("bo", 0, 0, (0, 0, 0)),
      ("cy", 0, 0, (1, 400, 0)),
      ("di", 0, 0, (0, 0, 0)),
      ("ann", 0, 50, (1, 400, 0)),
    ])

    check_totals_until_day_60(ann, prof, meadow)
    check_honey_left_on_another_meadow(ann, prof, meadow)

    expect close(prof, meadow).status() == 204
    kill()
    start([])
    for reader in [prof, di] {
      expect reader.get("{meadow}/students").body == whole_standings([
        ("ann", 131, 50, (2, 743, 250)),
        ("bo", 0, 0, (1, 265, 143)),
        ("cy", 0, 0, (0, 0, 0)),
        ("di", 0, 0, (0, 0, 0)),
      ])
    }
  })
}

test "until the season is closed, nobody who's enrolled gets any workers or honey in the standings" {
  with_class(by_the_clock, (Class { meadow, prof, ann, bo, .. }) => {
    _ = start_colony(ann, meadow)
    end_season(prof, meadow)
    (_, workers, honey) = totals_of(prof, meadow, "ann")
    expect workers > 0 and honey > 0

    enroll(prof, meadow, "prof")
    for reader in [ann, bo, prof] {
      expect reader.get("{meadow}/students").body
        == `{"students":[`
          + `{"name":"ann","honey_harvested":0,"syrup_fed":0,"colonies":1},`
          + `{"name":"bo","honey_harvested":0,"syrup_fed":0,"colonies":0},`
          + `{"name":"prof","honey_harvested":0,"syrup_fed":0,"colonies":0}]}`
    }

    expect close(prof, meadow).status() == 204
    for reader in [ann, bo, prof] {
      expect totals_of(reader, meadow, "ann") == (1, workers, honey)
    }
  })
}

test "equal scores go in order of name, ignoring case, even on a closed meadow" {
  with_server(() => {
    prof = log_in("prof")
    meadow = create_meadow(prof)
    names: List<Text> = ["ann@college.example", "Bo", "cy@farm", "Zoe"]
    for name in names.reversed() { _ = add_student(prof, meadow, name) }
    expect student_names(prof, meadow) == names

    // An accented letter comes after z, however it was typed, and ß counts as ss.
    others: List<Text> = ["zoß", "Zost", "éa", "E\u{301}b", "Éc"]
    for name in others.reversed() { _ = add_student(prof, meadow, name) }
    end_season(prof, meadow)
    expect close(prof, meadow).status() == 204
    expect student_names(prof, meadow) == names + others
  })
}

fn ann_and_cy(prof: TestClient, meadow: Str) -> List<Totals> {
  List.filled_by(2, at => totals_of(prof, meadow, ["ann", "cy"][at]))
}

// Ann's hive 1 thrives, and Cy's hive 2 starves. On the last day, Ann sets out hive 3.
fn play_out_the_season(class: Class, cy: TestClient) {
  Class { meadow, prof, ann, bo, .. } = class
  _ = start_colony(ann, meadow)
  _ = start_colony(cy, meadow, x: 5_000)
  pass_days(prof, meadow, 60)
  expect ann_and_cy(prof, meadow) == [(1, 708, 300), (0, 0, 0)]

  expect set_out(ann, meadow, x: 100).status() == 201
  for reply in [
    stock(cy, "{meadow}/hives/2"),
    stock(ann, "{meadow}/hives/3"),
    split(ann, "{meadow}/hives/1", into: 3, frames: [1]),
  ] {
    expect is_refused(reply, 409, "season_is_over")
  }

  expect is_refused(stock(bo, "{meadow}/hives/2"), 403, "not_your_hive")
  expect split(ann, "{meadow}/hives/1", into: 9, frames: [1]).status() == 404
  expect harvest(ann, "{meadow}/hives/1", [6]).int_at("honey") == 100
  expect ann_and_cy(prof, meadow) == [(1, 708, 200), (0, 0, 0)]
}

fn extend_and_shorten_the_season(class: Class, cy: TestClient) {
  Class { meadow, prof, ann, .. } = class
  set_season_days(prof, meadow, 61)
  expect stock(cy, "{meadow}/hives/2").status() == 204
  expect split(ann, "{meadow}/hives/1", into: 3, frames: [1]).status() == 204
  expect ann_and_cy(prof, meadow) == [(2, 708, 200), (1, 400, 0)]

  set_season_days(prof, meadow, 50)
  expect is_refused(split(ann, "{meadow}/hives/1", into: 3, frames: [1]), 409, "season_is_over")
  expect ann_and_cy(prof, meadow) == [(2, 708, 200), (1, 400, 0)]
}

test "no colony is made while the season is over, and extending it allows that again" {
  with_class(Plan { season_days: 60 }, class => {
    cy = add_student(class.prof, class.meadow, "cy")
    play_out_the_season(class, cy)
    extend_and_shorten_the_season(class, cy)
  })
}

test "the season's end refuses a colony after a 400, 403 or 404, and before any other 409" {
  with_class((Class { meadow, prof, ann, bo, di }) => {
    away = create_meadow(prof, Plan { name: "Away" }, ["bo"])
    cy = add_student(prof, meadow, "cy")
    _ = start_colony(ann, meadow)
    expect set_out(cy, meadow).status() == 201
    _ = set_out(ann, meadow)
    end_season(prof, meadow)
    for reply in [
      stock(ann, "{meadow}/hives/1"),
      split(ann, "{meadow}/hives/1", into: 1, frames: [1]),
      split(ann, "{meadow}/hives/3", into: 1, frames: [1]),
      split(ann, "{meadow}/hives/1", into: 3, frames: [11]),
    ] {
      expect is_refused(reply, 409, "season_is_over")
    }

    expect split(ann, "{meadow}/hives/1", into: 3, frames: []).status() == 400
    for keeper in [ann, cy] {
      expect is_refused(
        split(keeper, "{meadow}/hives/1", into: 2, frames: [1]),
        403,
        "not_your_hive",
      )
    }

    expect stock(prof, "{meadow}/hives/2").status() == 403
    expect stock(di, "{meadow}/hives/2").status() == 404
    expect stock(cy, "{meadow}/hives/9").status() == 404
    expect split(ann, "{meadow}/hives/9", into: 3, frames: [1]).status() == 404

    // Other moves go on, and so do other meadows.
    expect add_box(ann, "{meadow}/hives/1").status() == 204
    expect feed(ann, "{meadow}/hives/1", 1).status() == 204
    expect inspect(ann, "{meadow}/hives/1", [1]).status() == 200
    _ = start_colony(bo, away)
  })
}

test "a starter or a split that races the last day either comes first or is refused" {
  with_class((Class { meadow, prof, ann, bo, .. }) => {
    _ = start_colony(ann, meadow)
    _ = set_out(bo, meadow)
    _ = set_out(ann, meadow)
    set_season_days(prof, meadow, 1)
    replies = simulate(only: [], () => tasks.map_index(3, turn => match turn {
      0 => pass_day(prof, meadow)
      1 => stock(bo, "{meadow}/hives/2")
      else => split(ann, "{meadow}/hives/1", into: 3, frames: [1])
    }))

    for (number, reply) in [(2, replies[1]), (3, replies[2])] {
      is_made = reply.status() == 204
      expect is_made or is_refused(reply, 409, "season_is_over")
      expect [0, 1].map(day => page_of(prof, meadow, number, day).work != Work {})
        == [is_made, false]
    }
  })
}

// With a queen that's reared in a day, the colony is crowded again on the day after it swarms.
test "a colony that swarms keeps that day's nectar on its page, and needs 7 more crowded days" {
  plan = Plan {
    blooms: [Bloom { last_day: 100 }],
    development: Times { egg: 3, larva: 6, pupa: 12, nurse: 20, forager: 60, queen: 1 },
    season_days: 100,
  }

  with_class(plan, (Class { meadow, prof, ann, .. }) => {
    expect add_box(ann, start_colony(ann, meadow)).status() == 204
    pass_days(prof, meadow, 60)

    swarms = List
      .filled_by(61, day => (day, colony_of(prof, meadow, 1, day)))
      .filter(((_, colony)) => colony.lost.swarm > 0)
      .map(((day, colony)) => (day, Int(colony.nectar), Int(colony.lost.swarm)))
    expect swarms == [(53, 6_490, 637), (60, 4_120, 414)]
  })
}

// A customer is a class with a meadow of its own.
fn set_up_customer(name: Str) -> Customer {
  renewed = change_password(sign_up(name), "{name} password", "{name} password")
  (prof, student, spare) = (log_in("prof"), as_user(name).with_login(renewed), log_in(name))
  plan = Plan { name, blooms: [], is_paused: false }
  meadow = create_meadow(prof, plan, [name])
  _ = set_blooms(prof, meadow, [Bloom { name }])
  _ = add_student(prof, meadow, "{name}2")
  expect reset_password(prof, meadow, "{name}2", "{name}2 password").status() == 204
  mistake = log_in("{name}2")
  expect prof.delete("{meadow}/students/{name}2").status() == 204
  enroll(prof, meadow, "{name}2")
  hive = start_colony(student, meadow)
  for _ in 0..2 { _ = set_out(student, meadow) }
  _ = split(student, hive, into: 2, frames: [1, 2])
  _ = harvest(student, hive, [1, 2])
  _ = inspect(student, hive, [1, 2])
  pass_days(prof, meadow, 1)
  finished = create_meadow(prof, plan, [name])
  _ = start_colony(student, finished)
  end_season(prof, finished)
  expect close(prof, finished).status() == 204
  Customer {
    people: [student],
    staff: [prof],
    staff_only: [
      "POST /meadows",
      "PATCH /meadows/:id",
      "POST /meadows/:id/students",
      "DELETE /meadows/:id/students/:name",
      "POST /meadows/:id/students/:name/password",
      "POST /meadows/:id/days",
      "POST /meadows/:id/close",
    ],
    leavers: [
      (spare, spare.new_request("POST", "/logout", "")),
      (mistake, prof.new_request("DELETE", "{meadow}/students/{name}2", "")),
    ],
  }
}

test "each route keeps classes apart" {
  set_time_limit(5m)
  access_test.run(with_server, set_up_customer)
}

test "no sequence of requests breaks a rule or gets a 500" (seed: request_search.Seed) {
  set_time_limit(120s)
  request_search.run(with_server, seed, set_up_customer)
}
