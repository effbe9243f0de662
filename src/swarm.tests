import ./sample_hives { empty_hive, starter }

fn choice(hives: [Hive], bees: Size = 200) -> Size? {
  best_home(hives, Place { x: 500, y: 0 }, bees, 1_000)
}

test "a swarm prefers room, then nearness, then the first hive" {
  expect choice([empty_hive(x: 500), empty_hive(x: 900, boxes: 2)]) == 1
  expect choice([empty_hive(x: 900), empty_hive(x: 400)]) == 1
  expect choice([empty_hive(x: 600), empty_hive(x: 400)]) == 0
}

test "a swarm passes over hives that are occupied, too far or too small" {
  expect choice([]) is none
  expect choice([starter(x: 500, boxes: 4)]) is none
  expect choice([empty_hive(x: 1_501, boxes: 4), empty_hive(x: 1_500)]) == 1
  expect choice([empty_hive(x: 500)], bees: 1_000) == 0
  expect choice([empty_hive(x: 500)], bees: 1_001) is none
}

test "a swarm takes the queen, and the next swarm finds its hive taken" {
  var hives: List<Hive> = [starter(x: 0), starter(x: 10), empty_hive("bo", x: 20)]
  expect fly(edit hives, 0, 1_000) == Flight { bees: 200, home: 2 }
  expect fly(edit hives, 1, 1_000) == Flight { bees: 200, home: none }
  expect hives.map(hive => hive.workers.size) == [200, 200, 200]
  expect hives.map(hive => hive.colony().lost.swarm) == [200, 200, 0]
  expect hives.map(hive => hive.colony().gained.swarm) == [0, 0, 200]
  expect hives[0].queen is :growing(0) and hives[2].queen is :laying
}
