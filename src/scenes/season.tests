// The season's end, extending it and closing it.
import tasks
import server/scenarios { TestClient, anonymous, kill, start, wait }
import /src/record { Work }
import ./helpers {
  Class, Plan, Totals, add_box, add_dean, add_student, by_the_clock, close, create_meadow,
  end_season, enroll, feed, game_day, harvest, hives_and_scores, inspect, is_refused, named,
  page_of, pass_day, pass_days, reset_password, set_out, set_season_days, sign_up, split,
  start_colony, stock, totals_of, with_class,
}

with scenarios

test "the clock stops for a pause and at the season's end, and doesn't make that time up" {
  with_class(by_the_clock, (Class { meadow, prof, .. }) => {
    expect prof.patch(meadow, `{"seconds_per_day":null}`).json_at("next_day_at") == "null"
    wait(game_day * 2)
    expect pass_day(prof, meadow).int_at("day") == 1

    _ = prof.patch(meadow, `{"seconds_per_day":60,"season_days":4}`)
    wait(90s)
    expect prof.get(meadow).int_at("day") == 2
    wait(1h)
    expect prof.get(meadow).int_at("day") == 4
    expect is_refused(pass_day(prof, meadow), 409, "season_is_over")

    set_season_days(prof, meadow, 99)
    wait(90s)
    expect prof.get(meadow).int_at("day") == 5
  })
}

test "a season that's extended just after a restart doesn't make up the time since its end" {
  with_class(by_the_clock, (Class { meadow, prof, .. }) => {
    set_season_days(prof, meadow, 40)
    kill()
    wait(game_day * 60)
    start([])
    expect prof.patch(meadow, `{"season_days":99}`).int_at("day") < 40
    wait(1m)
    expect prof.get(meadow).int_at("day") == 40
  })
}

test "two requests at once can't both pass the last day, or lose a move that's made meanwhile" {
  with_class(by_the_clock, (Class { meadow, prof, ann, .. }) => {
    hive = start_colony(ann, meadow)
    set_season_days(prof, meadow, 1)
    statuses = simulate(only: [], () => tasks.map_index(3, turn => {
      if turn == 1 { add_box(ann, hive).status() } else { pass_day(prof, meadow).status() }
    }))

    expect statuses.sorted() == [200, 204, 409]
    expect ann.get("{meadow}/days").int_at("days.size") == 1
    expect ann.get("{meadow}/hives").int_at("hives.0.boxes") == 2
  })
}

fn ann_and_cy(prof: TestClient, meadow: Str) -> List<Totals> {
  List.filled_by(2, at => totals_of(prof, meadow, ["ann", "cy"][at]))
}

// Ann's hive 1 thrives, and Cy's hive 2 starves. On the last day, Ann sets out hive 3.
fn play_out_the_season(class: Class, cy: TestClient) {
  Class { meadow, prof, ann, bo } = class
  _ = start_colony(ann, meadow)
  _ = start_colony(cy, meadow, x: 5_000)
  pass_days(prof, meadow, 60)
  expect ann_and_cy(prof, meadow) == [(1, 708, 300), (0, 0, 0)]

  expect set_out(ann, meadow, x: 100).status() == 201
  for reply in [
    stock(cy, "{meadow}/hives/2"),
    stock(ann, "{meadow}/hives/3"),
    split(ann, "{meadow}/hives/1", into: 3, frames: [1]),
  ] {
    expect is_refused(reply, 409, "season_is_over")
  }

  expect is_refused(stock(bo, "{meadow}/hives/2"), 403, "not_your_hive")
  expect split(ann, "{meadow}/hives/1", into: 9, frames: [1]).status() == 404
  expect harvest(ann, "{meadow}/hives/1", [6]).int_at("honey") == 100
  expect ann_and_cy(prof, meadow) == [(1, 708, 200), (0, 0, 0)]
}

fn extend_and_shorten_the_season(class: Class, cy: TestClient) {
  Class { meadow, prof, ann, .. } = class
  set_season_days(prof, meadow, 61)
  expect stock(cy, "{meadow}/hives/2").status() == 204
  expect split(ann, "{meadow}/hives/1", into: 3, frames: [1]).status() == 204
  expect ann_and_cy(prof, meadow) == [(2, 708, 200), (1, 400, 0)]

  set_season_days(prof, meadow, 50)
  expect is_refused(split(ann, "{meadow}/hives/1", into: 3, frames: [1]), 409, "season_is_over")
  expect ann_and_cy(prof, meadow) == [(2, 708, 200), (1, 400, 0)]
}

test "no colony is made while the season is over, and extending it allows that again" {
  with_class(Plan { season_days: 60 }, class => {
    cy = add_student(class.prof, class.meadow, "cy")
    play_out_the_season(class, cy)
    extend_and_shorten_the_season(class, cy)
  })
}

test "the season's end refuses a colony after a 400, 403 or 404, and before any other 409" {
  with_class((Class { meadow, prof, ann, bo }) => {
    di = sign_up("di")
    away = create_meadow(prof, Plan { name: "Away" }, ["bo"])
    cy = add_student(prof, meadow, "cy")
    _ = start_colony(ann, meadow)
    expect set_out(cy, meadow).status() == 201
    _ = set_out(ann, meadow)
    end_season(prof, meadow)
    for reply in [
      stock(ann, "{meadow}/hives/1"),
      split(ann, "{meadow}/hives/1", into: 1, frames: [1]),
      split(ann, "{meadow}/hives/3", into: 1, frames: [1]),
      split(ann, "{meadow}/hives/1", into: 3, frames: [11]),
    ] {
      expect is_refused(reply, 409, "season_is_over")
    }

    expect split(ann, "{meadow}/hives/1", into: 3, frames: []).status() == 400
    for keeper in [ann, cy] {
      expect is_refused(
        split(keeper, "{meadow}/hives/1", into: 2, frames: [1]),
        403,
        "not_your_hive",
      )
    }

    expect stock(prof, "{meadow}/hives/2").status() == 403
    expect stock(di, "{meadow}/hives/2").status() == 404
    expect stock(cy, "{meadow}/hives/9").status() == 404
    expect split(ann, "{meadow}/hives/9", into: 3, frames: [1]).status() == 404

    // Other moves go on, and so do other meadows.
    expect add_box(ann, "{meadow}/hives/1").status() == 204
    expect feed(ann, "{meadow}/hives/1", 1).status() == 204
    expect inspect(ann, "{meadow}/hives/1", [1]).status() == 200
    _ = start_colony(bo, away)
  })
}

test "a starter or a split that races the last day either comes first or is refused" {
  with_class((Class { meadow, prof, ann, bo }) => {
    _ = start_colony(ann, meadow)
    _ = set_out(bo, meadow)
    _ = set_out(ann, meadow)
    set_season_days(prof, meadow, 1)
    replies = simulate(only: [], () => tasks.map_index(3, turn => match turn {
      0 => pass_day(prof, meadow)
      1 => stock(bo, "{meadow}/hives/2")
      else => split(ann, "{meadow}/hives/1", into: 3, frames: [1])
    }))

    for (number, reply) in [(2, replies[1]), (3, replies[2])] {
      is_made = reply.status() == 204
      expect is_made or is_refused(reply, 409, "season_is_over")
      expect [0, 1].map(day => page_of(prof, meadow, number, day).work != Work {})
        == [is_made, false]
    }
  })
}

test "only its instructor closes a season, and only once it has reached its last day" {
  with_class((Class { meadow, prof, ann, .. }) => {
    di = sign_up("di")
    dean = add_dean()
    enroll(prof, meadow, "dean")
    away = create_meadow(prof, Plan { name: "Away" })
    hive = start_colony(ann, meadow)

    expect is_refused(close(prof, meadow), 409, "season_not_over")
    end_season(prof, meadow)
    expect [anonymous(), ann, di, dean].map(other => close(other, meadow).status())
      == [401, 403, 403, 403]
    expect close(dean, away).status() == 404

    expect harvest(ann, hive, [7]).status() == 200
    expect prof.patch(meadow, `{"season_days":2}`).json_at("closed") == "false"
    expect is_refused(close(prof, meadow), 409, "season_not_over")
    pass_days(prof, meadow, 1)
    if each(false, true) { set_season_days(prof, meadow, 1) }
    expect close(prof, meadow).status() == 204
    expect [meadow, away].map(it => prof.get(it).json_at("closed")) == ["true", "false"]
  })
}

test "a closed season refuses every write, after a 400, 403 or 404 and before any other 409" {
  with_class((Class { meadow, prof, ann, bo }) => {
    di = sign_up("di")
    away = create_meadow(prof, Plan { name: "Away" }, ["bo"])
    cy = add_student(prof, meadow, "cy")
    hive = start_colony(ann, meadow)
    expect feed(ann, hive, 50).status() == 204
    expect set_out(cy, meadow).status() == 201
    for _ in 0..3 { _ = set_out(ann, meadow) }
    end_season(prof, meadow)
    _ = prof.patch(meadow, `{"seconds_per_day":1}`)
    expect close(prof, meadow).status() == 204
    before = prof.get(meadow).body + hives_and_scores(prof, meadow)

    for reply in [
      set_out(bo, meadow),
      set_out(ann, meadow),
      stock(cy, "{meadow}/hives/2"),
      stock(ann, hive),
      add_box(ann, hive),
      feed(ann, hive, 200),
      harvest(ann, hive, [7]),
      inspect(ann, hive, [11]),
      split(ann, hive, into: 3, frames: [1]),
      prof.patch(meadow, `{"season_days":90}`),
      prof.patch(meadow, `{}`),
      pass_day(prof, meadow),
      prof.post("{meadow}/students", named("di")),
      prof.post("{meadow}/students", named("bo")),
      prof.delete("{meadow}/students/bo"),
      prof.delete("{meadow}/students/ann"),
      close(prof, meadow),
    ] {
      expect is_refused(reply, 409, "season_is_closed")
    }

    expect prof.patch(meadow, `{"season_days":0}`).status() == 400
    expect add_box(bo, hive).status() == 403 and set_out(prof, meadow).status() == 403
    expect split(ann, hive, into: 2, frames: [1]).status() == 403
    expect split(cy, hive, into: 2, frames: [1]).status() == 403
    expect set_out(di, meadow).status() == 404 and add_box(ann, "{meadow}/hives/9").status() == 404
    expect prof.post("{meadow}/students", named("nobody")).status() == 404
    expect prof.delete("{meadow}/students/di").status() == 404

    expect reset_password(prof, meadow, "cy", "a fresh start").status() == 204
    expect set_out(bo, away).status() == 201
    kill()
    start([])
    wait(1h)
    expect prof.get(meadow).body + hives_and_scores(prof, meadow) == before
  })
}

test "a move or an extension that races the closing either comes first or is refused" {
  with_class(by_the_clock, (Class { meadow, prof, ann, .. }) => {
    hive = start_colony(ann, meadow)
    end_season(prof, meadow)
    replies = simulate(only: [], () => tasks.map_index(3, turn => match turn {
      0 => close(prof, meadow)
      1 => prof.patch(meadow, `{"season_days":9}`)
      else => add_box(ann, hive)
    }))

    (is_closed, has_box) = (replies[0].status() == 204, replies[2].status() == 204)
    expect is_closed
      or (is_refused(replies[0], 409, "season_not_over") and replies[1].status() == 200)
    expect is_refused(replies[1], 409, "season_is_closed") == is_closed
    expect has_box or (is_closed and is_refused(replies[2], 409, "season_is_closed"))
    expect ann.get(meadow).json_at("closed") == "{is_closed}"
    expect ann.get("{meadow}/hives").int_at("hives.0.boxes") == 1 + Int(has_box)
  })
}
