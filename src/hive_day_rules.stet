// What a day does to a colony, by the numbers in NOTES.md. Only claims use these definitions.
part of hive

spec fn may_forage_tomorrow(bee: Bee, times: Development) -> Bool {
  bee.stage is :forager or (bee.stage is :nurse and bee.days_in_stage + 1 >= times.nurse)
}

spec fn is_larva(cell: Cell) -> Bool { cell is :brood(bee) and bee.stage is :larva }

// All of a hive's food, in drops.
spec fn stores(hive: Hive) -> Int {
  hive.loose_drops + 100 * (hive.feeder + hive.comb.cells.count(cell => cell is :food(_)))
}

// No more food fits, since every cell is taken or the rest are kept for brood.
spec fn is_full(cells: [Cell]) -> Bool {
  cells.count(cell => cell is :empty) == 0 or cells.count(cell => cell is not :food(_)) <= 400
}

spec fn upkeep(hive: Hive, larvae: Int) -> Int {
  hive.workers.size + 2 * larvae + 100 * (hive.comb.cells.size / 1_000)
}

// Larvae with no nurse die before they eat.
spec fn appetite(hive: Hive) -> Int {
  upkeep(hive, min(hive.comb.cells.count(is_larva), hive.workers.size))
}

spec fn missing_food(hive: Hive, nectar: Int) -> Int {
  max(appetite(hive) - nectar - stores(hive), 0)
}

spec fn after_hunger(workers: [Bee], hunger: Int) -> [Bee] {
  workers[min(max(hunger + 3, 0) / 4, workers.size)..]
}

// Whether a larva in this cell gets both food and a nurse.
spec fn is_cared_for(hive: Hive, at: Int, hunger: Int) -> Bool {
  hunger == 0
    and 0 <= at < hive.comb.cells.size
    and hive.comb.cells[..at].count(is_larva) < hive.workers.size
}

// The workers that neither starve nor die of old age, as they are a day later.
spec fn survivors(hive: Hive, hunger: Int, times: Development) -> [Bee] {
  after_hunger(hive.workers, hunger).filter_map(bee => bee.next_day(times))
}

spec fn emerging(hive: Hive, times: Development) -> Int {
  hive.comb.cells.count(cell => is_due_to_emerge(cell, times))
}

spec fn lives_on(hive: Hive, hunger: Int, times: Development) -> Bool {
  hive.workers.size > 0 and survivors(hive, hunger, times).size + emerging(hive, times) >= 20
}

// Today's workers are yesterday's survivors, and then a new nurse for each finished pupa.
spec fn has_workers_of(today: Hive, yesterday: Hive, hunger: Int, times: Development) -> Bool {
  older = survivors(yesterday, hunger, times)
  today.workers.size == older.size + emerging(yesterday, times)
    and today.workers[..older.size] == older
    and every bee in today.workers[older.size..] { bee.stage is :nurse and bee.days_in_stage == 0 }
}

// Yesterday's brood is still in its cells, a day older, unless it has emerged, or was a larva that
// went without food or a nurse.
spec fn has_brood_of(today: Hive, yesterday: Hive, hunger: Int, times: Development) -> Bool {
  cells = yesterday.comb.cells
  today.comb.cells.size == cells.size and every at, was in cells {
    if was is :brood(bee) and not is_due_to_emerge(was, times) {
      if bee.stage is not :larva or is_cared_for(yesterday, at, hunger) {
        today.comb.cells[at] is :brood(older) and bee.next_day(times) == older
      }
    }
  }
}

spec fn is_overcrowded(hive: Hive) -> Bool {
  cells = hive.comb.cells
  hive.queen is :laying
    and hive.workers.size >= 600
    and (hive.workers.size > 800 * (cells.size / 1_000) or cells.count(cell => cell is :empty) < 50)
}
