// Colonies that swarm.
import server/scenarios { wait }
import ./helpers {
  Bloom, Class, Plan, Times, add_box, by_the_clock, colony_of, game_day, harvest, inspect,
  pass_days, set_out, start_colony, with_class,
}

with scenarios

test "between visits, a colony stores honey and swarms into a classmate's hive" {
  with_class(by_the_clock, (Class { meadow, ann, bo, .. }) => {
    hive = start_colony(ann, meadow)
    _ = set_out(bo, meadow)
    wait(game_day * 45 + 1m)

    expect bo.get(meadow).int_at("day") == 45
    expect bo.get("{meadow}/days").body.contains(`{"from_hive":1,"to_hive":2,`)
    expect inspect(bo, "{meadow}/hives/2", [1]).int_at("frames.0.bees") > 0

    expect harvest(ann, hive, [7]).int_at("honey") == 100
    expect harvest(ann, hive, [7]).int_at("honey") == 0
    expect bo.get("{meadow}/students").int_at("students.0.honey_harvested") == 100
  })
}

test "a swarm with no hive in range is lost, and the journal shows it on its day" {
  with_class((Class { meadow, prof, ann, .. }) => {
    _ = start_colony(ann, meadow)
    _ = set_out(ann, meadow, x: 1_001)
    pass_days(prof, meadow, 45)

    journal = ann.get("{meadow}/days?after=39&limit=2")
    expect journal.int_at("days.size") == 2
    for at, day in [40, 41] {
      expect journal.int_at("days.{at}.day") == day
      expect journal.int_at("days.{at}.report.blooms.0.drops_gathered") == 1_910
    }

    expect journal.json_at("days.0.report.swarms") == "[]"
    expect journal.json_at("days.1.report.swarms") == `[{"from_hive":1,"to_hive":null,"bees":333}]`
    expect ann.get("{meadow}/hives").json_at("hives.1.has_bees") == "false"
  })
}

// With a queen that's reared in a day, the colony is crowded again on the day after it swarms.
test "a colony that swarms keeps that day's nectar on its page, and needs 7 more crowded days" {
  plan = Plan {
    blooms: [Bloom { last_day: 100 }],
    development: Times { egg: 3, larva: 6, pupa: 12, nurse: 20, forager: 60, queen: 1 },
    season_days: 100,
  }

  with_class(plan, (Class { meadow, prof, ann, .. }) => {
    expect add_box(ann, start_colony(ann, meadow)).status() == 204
    pass_days(prof, meadow, 60)

    swarms = List
      .filled_by(61, day => (day, colony_of(prof, meadow, 1, day)))
      .filter(((_, colony)) => colony.lost.swarm > 0)
      .map(((day, colony)) => (day, Int(colony.nectar), Int(colony.lost.swarm)))
    expect swarms == [(53, 6_490, 637), (60, 4_120, 414)]
  })
}
