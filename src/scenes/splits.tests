// Splitting a colony in two.
import json
import tasks
import server/scenarios { TestClient }
import ./helpers {
  Class, add_box, colony_of, inspect, is_refused, pass_days, set_out, split, start_colony, stock,
  totals_of, with_class,
}

with scenarios

test "a second colony has to come from a split, and only one of two at once succeeds" {
  with_class((Class { meadow, ann, .. }) => {
    hive = start_colony(ann, meadow)
    _ = set_out(ann, meadow)
    expect is_refused(stock(ann, "{meadow}/hives/2"), 409, "keeper_has_bees")
    expect is_refused(split(ann, hive, into: 1, frames: [1]), 409, "hive_has_bees")

    statuses = simulate(only: [], () => {
      tasks.map_index(2, _ => split(ann, hive, into: 2, frames: [1]).status())
    })

    expect statuses.sorted() == [204, 409]

    seen = inspect(ann, "{meadow}/hives/2", [1])
    expect seen.int_at("frames.0.cells.pupa") == 100 and seen.int_at("frames.0.bees") == 20
  })
}

// Ann splits frames 10 and 2 of a starter in hive 1 into her empty hive 2.
fn split_a_starter(ann: TestClient, meadow: Str) {
  hive = start_colony(ann, meadow)
  _ = set_out(ann, meadow)
  expect split(ann, hive, into: 2, frames: [10, 2]).status() == 204
}

test "a split moves frames in the order that they're named, and leaves empty ones behind" {
  with_class((Class { meadow, ann, .. }) => {
    split_a_starter(ann, meadow)
    moved = inspect(ann, "{meadow}/hives/2", [2, 1])
    expect [0, 1].map(at => moved.int_at("frames.{at}.number")) == [2, 1]
    expect [0, 1].map(at => moved.int_at("frames.{at}.bees")) == [20, 20]
    expect moved.json_at("frames.0.cells") == `{"pupa":15,"larva":57,"egg":28}`
    rows = [
      "ppppppppppppppplllll",
      "llllllllllllllllllll",
      "llllllllllllllllllll",
      "lllllllllllleeeeeeee",
      "eeeeeeeeeeeeeeeeeeee",
    ]

    expect moved.json_at("frames.0.rows") == json.encode(rows)
    expect moved.json_at("frames.1.cells") == `{"syrup":100}`

    left = inspect(ann, "{meadow}/hives/1", [2])
    expect left.json_at("frames.0.cells") == `{"empty":100}`
    expect left.json_at("frames.0.rows") == json.encode(List.filled(5, ".".repeat(20)))
  })
}

test "pulled frames cost their hive a day's foragers, so the half that's split off flies freely" {
  with_class((Class { meadow, prof, ann, bo }) => {
    split_a_starter(ann, meadow)
    _ = set_out(bo, meadow)
    expect inspect(bo, "{meadow}/hives/3", [1, 2, 3, 4, 5, 6, 7, 8, 9, 10]).status() == 200
    expect stock(bo, "{meadow}/hives/3").status() == 204

    pass_days(prof, meadow, 2)
    expect [1, 2, 3].map(hive => colony_of(prof, meadow, hive, 1).nectar) == [960, 1_000, 1_600]
    expect [1, 2, 3].map(hive => colony_of(prof, meadow, hive, 2).nectar) == [1_000, 1_000, 2_000]
  })
}

test "moves that arrive together are all on the page, with the hives' numbers in order" {
  with_class((Class { meadow, ann, .. }) => {
    hive = start_colony(ann, meadow)
    for _ in 0..2 { _ = set_out(ann, meadow) }
    statuses = simulate(only: [], () => tasks.map_index(6, turn => match turn {
      0 | 1 => split(ann, hive, into: 3 - turn, frames: [1]).status()
      else => add_box(ann, hive).status()
    }))

    expect statuses.sorted() == [204, 204, 204, 204, 204, 409]
    record = ann.get("{hive}/record")
    expect record.int_at("pages.0.work.boxes_added") == 3
    expect record.json_at("pages.0.work.split_into") == "[2,3]"
    expect ann.get("{meadow}/hives/3/record").json_at("pages.0.work.split_from") == "[1]"
  })
}

test "standings that are read during a split count each worker once" {
  with_class((Class { meadow, prof, ann, .. }) => {
    hive = start_colony(ann, meadow)
    _ = set_out(ann, meadow)
    replies = simulate(only: [], () => tasks.map_index(3, turn => {
      if turn == 1 { split(ann, hive, into: 2, frames: [1]) } else { prof.get("{meadow}/students") }
    }))

    for read in [replies[0], replies[2]] { expect read.int_at("students.0.workers") == 400 }
    expect totals_of(prof, meadow, "ann") == (2, 400, 0)
  })
}
