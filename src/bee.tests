test "by default, an egg emerges after 21 days and forages after 41" {
  life = whole_life(Development {})
  expect life.find_where(bee => bee.is_adult()) == 21
  expect life.find_where(bee => bee.stage is :forager) == 41
  expect life.size == 61
}

test "a life has every stage in order, each for its own time" (times: Development) {
  expected = List.filled(times.egg, Stage.egg)
    + List.filled(times.larva, Stage.larva)
    + List.filled(times.pupa, Stage.pupa)
    + List.filled(times.nurse, Stage.nurse)
    + List.filled(times.forager, Stage.forager)
  expect whole_life(times).map(bee => bee.stage) == expected
}

test "shortening the times doesn't let an old egg skip a stage" {
  old_egg = whole_life(Development { egg: 60 })[50]
  hurried = Development { egg: 1, larva: 1, pupa: 1, nurse: 1 }
  expect old_egg.next_day(hurried) == Bee { stage: :larva, days_in_stage: 0 }
}
