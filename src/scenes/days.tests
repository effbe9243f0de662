// How days pass, by the clock or by hand, and what the journal says of them.
import server/scenarios { kill, start, wait }
import ./helpers {
  Bloom, Class, Plan, by_the_clock, colony_of, create_meadow, game_day, inspect, pages_at, pass_day,
  pass_days, set_blooms, start_colony, with_class,
}

with scenarios

test "a bloom is open from its first day through its last, by the clock or by hand" {
  with_class(by_the_clock, (Class { meadow, prof, ann, .. }) => {
    _ = start_colony(ann, meadow)
    _ = set_blooms(prof, meadow, [Bloom { first_day: 2, last_day: 3 }])
    is_by_hand = each(true, false)
    for _ in 0..4 {
      if is_by_hand { pass_days(prof, meadow, 1) } else { wait(game_day + 1m) }
    }

    journal = ann.get("{meadow}/days")
    open = `[{"name":"clover","drops_offered":100000,"drops_gathered":2000}]`
    expect List.filled_by(4, at => journal.json_at("days.{at}.report.blooms"))
      == ["[]", open, open, "[]"]
  })
}

test "shares of a scarce bloom are rounded down, and nobody gets the drop that's left" {
  (offered, share) = each((1, 0), (3, 1))
  plan = Plan { blooms: [Bloom { drops_per_day: offered }] }
  with_class(plan, (Class { meadow, prof, ann, bo }) => {
    for keeper in [ann, bo] { _ = start_colony(keeper, meadow) }
    pass_days(prof, meadow, 1)

    journal = ann.get("{meadow}/days")
    expect journal.int_at("days.0.report.blooms.0.drops_offered") == offered
    expect journal.int_at("days.0.report.blooms.0.drops_gathered") == 2 * share
    for hive in [1, 2] { expect colony_of(prof, meadow, hive, 1).nectar == share }
  })
}

test "a day passes on one meadow, and leaves the others alone" {
  with_class((Class { meadow, prof, ann, .. }) => {
    other = create_meadow(prof, Plan { name: "Away", blooms: [] }, ["ann"])
    hives = [start_colony(ann, meadow), start_colony(ann, other)]
    before = inspect(ann, hives[0], [1, 2, 3]).body
    expect pass_day(prof, meadow).int_at("day") == 1
    expect hives.map(hive => inspect(ann, hive, [1, 2, 3]).body == before) == [false, true]
    expect ann.get(other).int_at("day") == 0 and ann.get("{other}/days").int_at("days.size") == 0
  })
}

test "the days that were missed while the server was down are made up" {
  with_class(by_the_clock, (Class { meadow, ann, .. }) => {
    kill()
    wait(game_day * 5 + 1h)
    start([])
    wait(1m)
    expect ann.get(meadow).int_at("day") == 5

    wait(game_day - 1h)
    page = ann.get("{meadow}/days?after=4")
    expect page.int_at("days.size") == 2 and page.int_at("days.1.day") == 6
  })
}

test "missed days are made up even if the pace changes just after the restart" {
  with_class(by_the_clock, (Class { meadow, prof, .. }) => {
    kill()
    wait(game_day * 40 + 1h)
    start([])
    expect prof.patch(meadow, `{"seconds_per_day":3600}`).int_at("day") < 40
    wait(1m)
    expect prof.get(meadow).int_at("day") == 40
    wait(58m)
    expect prof.get(meadow).int_at("day") == 40
    wait(2m)
    expect prof.get(meadow).int_at("day") == 41
  })
}

test "a pause just after a restart drops the missed days that are left" {
  with_class(by_the_clock, (Class { meadow, prof, .. }) => {
    kill()
    wait(game_day * 40 + 1h)
    start([])
    reached = prof.patch(meadow, `{"seconds_per_day":null}`).int_at("day")
    expect reached < 40
    expect prof.patch(meadow, `{"seconds_per_day":21600}`).status() == 200
    wait(1m)
    expect prof.get(meadow).int_at("day") == reached
  })
}

test "whatever fails, each day passes once for every hive" {
  with_class(by_the_clock, (Class { meadow, prof, ann, bo }) => {
    hives = [(ann, start_colony(ann, meadow)), (bo, start_colony(bo, meadow))]
    _ = prof.patch(meadow, `{"seconds_per_day":1,"season_days":3,"development":{"egg":9}}`)
    simulate(() => wait(4s))
    wait(5m)

    expect prof.get("{meadow}/days").int_at("days.size") == 3
    for (keeper, hive) in hives {
      seen = inspect(keeper, hive, [1, 2, 3])
      eggs = [0, 1, 2].sum(at => seen.int_at("frames.{at}.cells.egg"))
      expect eggs == 28 + 3 * 26  // The starter's eggs, and three days' laying.
      expect pages_at(prof, "{hive}/record").map(page => (page.day, page.colony?.eggs_laid else -1))
        == [(0, 0), (1, 26), (2, 26), (3, 26)]
    }
  })
}
