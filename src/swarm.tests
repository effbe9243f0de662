import ./bee { Development }

fn empty_at(x: Metres, boxes: Int = 1) -> Hive {
  var hive = Hive("bo", Place { x, y: 0 })
  for _ in 1..boxes { hive.add_box() }
  hive
}

fn colony_at(x: Metres, boxes: Int = 1) -> Hive {
  var hive = empty_at(x, boxes)
  hive.stock(Development {})
  hive
}

fn choice(hives: [Hive], bees: Size = 200) -> Size? {
  best_home(hives, Place { x: 500, y: 0 }, bees, 1_000)
}

test "a swarm prefers room, then nearness, then the first hive" {
  expect choice([empty_at(500), empty_at(900, boxes: 2)]) == 1
  expect choice([empty_at(900), empty_at(400)]) == 1
  expect choice([empty_at(600), empty_at(400)]) == 0
}

test "a swarm passes over hives that are occupied, too far or too small" {
  expect choice([]) is none
  expect choice([colony_at(500, boxes: 4)]) is none
  expect choice([empty_at(1_501, boxes: 4), empty_at(1_500)]) == 1
  expect choice([empty_at(500)], bees: 1_000) == 0
  expect choice([empty_at(500)], bees: 1_001) is none
}

test "a swarm takes the queen, and the next swarm finds its hive taken" {
  var hives: List<Hive> = [colony_at(0), colony_at(10), empty_at(20)]
  expect fly(edit hives, 0, 1_000) == Flight { bees: 200, home: 2 }
  expect fly(edit hives, 1, 1_000) == Flight { bees: 200, home: none }
  expect hives.map(hive => hive.workers.size) == [200, 200, 200]
  expect hives.map(hive => hive.colony().lost.swarm) == [200, 200, 0]
  expect hives.map(hive => hive.colony().gained.swarm) == [0, 0, 200]
  expect hives[0].queen is :growing(0) and hives[2].queen is :laying
}
