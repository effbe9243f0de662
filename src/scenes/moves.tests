// Setting out hives and working them. Splits have a file of their own.
import json
import tasks
import server/scenarios { wait }
import /src/record { Colony }
import ./helpers {
  Class, Plan, add_box, by_the_clock, colony_of, feed, game_day, harvest, inspect, is_refused,
  pass_days, set_blooms, set_out, short_lives, split, start_colony, stock, with_class,
}

with scenarios

test "a student sets out up to four hives, which the class can see from outside" {
  with_class((Class { meadow, prof, ann, bo }) => {
    statuses = simulate(only: [], () => tasks.map_index(5, _ => set_out(ann, meadow).status()))
    expect statuses.sorted() == [201, 201, 201, 201, 409]
    expect set_out(bo, meadow).int_at("number") == 5
    expect set_out(prof, meadow).status() == 403
    expect bo.get("{meadow}/hives").json_at("hives.0")
      == `{"number":1,"keeper":"ann","place":{"x":0,"y":0},"boxes":1,"has_bees":false,"syrup_in_feeder":0}`
  })
}

test "a hive goes anywhere up to the meadow's edge, starts empty, and counts as one of four" {
  with_class((Class { meadow, ann, .. }) => {
    expect set_out(ann, meadow, x: 10_001, y: 0).status() == 400
    expect set_out(ann, meadow, x: 0, y: -1).status() == 400
    corner = set_out(ann, meadow, x: 10_000, y: 10_000)
    expect corner.status() == 201 and corner.int_at("number") == 1
    expect is_refused(feed(ann, "{meadow}/hives/1", 10), 409, "hive_is_empty")

    for _ in 0..3 { expect set_out(ann, meadow).status() == 201 }
    expect is_refused(set_out(ann, meadow), 409, "too_many_hives")
  })
}

test "nobody but its keeper opens or works a hive" {
  with_class((Class { meadow, prof, ann, bo }) => {
    hive = start_colony(ann, meadow)
    _ = set_out(bo, meadow)
    for other in [bo, prof] {
      expect stock(other, hive).status() == 403
      expect add_box(other, hive).status() == 403
      expect feed(other, hive, 1).status() == 403
      expect harvest(other, hive, [1]).status() == 403
      expect inspect(other, hive, [1]).status() == 403
      expect split(other, hive, into: 2, frames: [1]).status() == 403
    }

    expect split(ann, hive, into: 2, frames: [1]).status() == 403
  })
}

test "an inspection sends the frames that were pulled out, and nothing else" {
  with_class((Class { meadow, ann, .. }) => {
    hive = start_colony(ann, meadow)
    rows = json.encode(List.filled(5, "S".repeat(20)))
    expect inspect(ann, hive, [10]).body
      == `{"frames":[{"number":10,"bees":40,"has_queen_cells":false,"cells":{"syrup":100},"rows":`
        + rows
        + "}]}"

    expect is_refused(inspect(ann, hive, [11]), 409, "no_such_frame")
    for reply in [inspect(ann, hive, []), inspect(ann, hive, [0]), inspect(ann, hive, [1, 1])] {
      expect reply.status() == 400
    }
  })
}

test "boxes and syrup show from outside, and syrup counts against the keeper" {
  with_class((Class { meadow, ann, bo, .. }) => {
    hive = start_colony(ann, meadow)
    expect add_box(ann, hive).status() == 204
    expect feed(ann, hive, 150).status() == 204
    expect is_refused(feed(ann, hive, 51), 409, "feeder_would_overflow")

    (hives, standings) = (bo.get("{meadow}/hives"), bo.get("{meadow}/students"))
    expect hives.int_at("hives.0.boxes") == 2 and hives.int_at("hives.0.syrup_in_feeder") == 150
    expect standings.json_at("students.1")
      == `{"name":"ann","honey_harvested":0,"syrup_fed":150,"colonies":1}`
  })
}

test "a student whose bees have starved can start again" {
  with_class(by_the_clock, (Class { meadow, prof, ann, .. }) => {
    hive = start_colony(ann, meadow)
    _ = set_blooms(prof, meadow, [])
    wait(game_day * 70)
    expect ann.get("{meadow}/days").body.contains(`"died_out":[1]`)
    expect stock(ann, hive).status() == 204
  })
}

test "a second starter gets only the syrup that fits beside what the first one left" {
  with_class(Plan { development: short_lives }, (Class { meadow, prof, ann, .. }) => {
    hive = start_colony(ann, meadow)
    pass_days(prof, meadow, 2)
    expect colony_of(prof, meadow, 1, 2)
      is Colony { nurses: 0, foragers: 0, honey: 22, syrup: 300, .. }

    expect stock(ann, hive).status() == 204
    colony = colony_of(prof, meadow, 1, 2)
    expect colony is Colony { eggs: 66, larvae: 67, pupae: 67, nurses: 200, foragers: 200, .. }
    expect colony.honey == 22 and colony.syrup == 578
  })
}
