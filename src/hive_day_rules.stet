// What a day does to a colony, by the numbers in NOTES.md. Only claims use these definitions.
part of hive

// Whether a hive has lived exactly one day, in which its foragers brought home `nectar` drops.
pub spec fn is_a_day_later(today: Hive, yesterday: Hive, nectar: Int, times: Development) -> Bool {
  opaque
  today.keeper == yesterday.keeper
    and today.place == yesterday.place
    and today.pulled_today.is_empty()
    and keeps_its_bees(today, yesterday, nectar, times)
    and has_no_other_brood(today, yesterday, times)
    and keeps_its_queen(today, yesterday, times)
    and lays_only_if_able(today, yesterday, nectar)
    and food_adds_up(today, yesterday, nectar)
    and records_its_day(today, yesterday, nectar, times)
    and today.crowded_days == if is_overcrowded(today) { yesterday.crowded_days + 1 } else { 0 }
}

// Nobody dies but of old age, hunger or neglect, or with a colony that's too small to go on.
spec fn keeps_its_bees(today: Hive, yesterday: Hive, nectar: Int, times: Development) -> Bool {
  hunger = missing_food(yesterday, nectar)
  if lives_on(yesterday, hunger, times) {
    has_workers_of(today, yesterday, hunger, times)
      and has_brood_of(today, yesterday, hunger, times)
  } else {
    today.workers.size == 0 and every cell in today.comb.cells { cell is not :brood(_) }
  }
}

// Brood is a new egg, or else what was in that cell yesterday, a day older.
spec fn has_no_other_brood(today: Hive, yesterday: Hive, times: Development) -> Bool {
  today.comb.cells.size == yesterday.comb.cells.size and every at, cell in today.comb.cells {
    if cell is :brood(bee) {
      bee == Bee.laid() or (yesterday.comb.cells[at] is :brood(was) and was.next_day(times) == bee)
    }
  }
}

// A queen lasts as long as her colony. A new one takes a larva, and the time that was set.
spec fn keeps_its_queen(today: Hive, yesterday: Hive, times: Development) -> Bool {
  if today.workers.size == 0 { return today.queen is :absent }
  days_grown = match yesterday.queen {
    :laying => return today.queen is :laying
    :absent if yesterday.comb.cells.count(is_larva) == 0 => return today.queen is :absent
    :absent => 1
    :growing(days) => days + 1
  }

  if days_grown >= times.queen {
    today.queen is :laying
  } else {
    today.queen is :growing(days) and days == days_grown
  }
}

// There are no new eggs without a laying queen and enough to eat.
spec fn lays_only_if_able(today: Hive, yesterday: Hive, nectar: Int) -> Bool {
  (today.queen is :laying and missing_food(yesterday, nectar) == 0)
    or every cell in today.comb.cells { not (cell is :brood(bee) and bee == Bee.laid()) }
}

spec fn food_adds_up(today: Hive, yesterday: Hive, nectar: Int) -> Bool {
  spare_nectar = max(yesterday.loose_drops + nectar - appetite(yesterday), 0)
  lost = max(stores(yesterday) + nectar - appetite(yesterday), 0) - stores(today)

  // A colony makes no food. It loses only nectar that the comb has no room for, or the odd drops
  // that its bees were carrying as it died out.
  is_kept = if yesterday.workers.size == 0 {
    today.feeder == yesterday.feeder
      and only_empties(yesterday.comb.cells, today.comb.cells, cell => cell is :brood(_))
  } else {
    lost == 0
      or (0 < lost <= spare_nectar and is_full(today.comb.cells))
      or (0 < lost < 100 and today.workers.size == 0)
  }

  // Whatever is fed, only the nectar that's left over becomes honey.
  new_honey = 100 * (today.comb.honey() - yesterday.comb.honey())
  is_kept
    and new_honey <= spare_nectar
    and today.loose_drops < 100
    and today.feeder <= yesterday.feeder
}

// A new page begins, with no work on it, and counts each bee that came or went under its cause.
spec fn records_its_day(today: Hive, yesterday: Hive, nectar: Int, times: Development) -> Bool {
  if not identical(today.work, Work {}) { return false }
  if yesterday.workers.size == 0 {
    return today.events.nectar == nectar and today.events == Events { nectar: today.events.nectar }
  }

  Events { larvae_lost, gained, lost, .. } = today.events
  hunger = missing_food(yesterday, nectar)
  fed = after_hunger(yesterday.workers, hunger).size
  older = survivors(yesterday, hunger, times).size
  larvae = yesterday.comb.cells.count(is_larva)
  today.events.nectar == nectar
    and larvae_lost == (if hunger > 0 { larvae } else { max(larvae - yesterday.workers.size, 0) })
    and gained.emerged == emerging(yesterday, times)
    and lost.hunger == yesterday.workers.size - fed
    and lost.old_age == fed - older
    and lost.died_out
      == (if lives_on(yesterday, hunger, times) { 0 } else { older + gained.emerged })
    and gained.starter + gained.swarm + gained.split + lost.swarm + lost.split == 0
}

spec fn may_forage_tomorrow(bee: Bee, times: Development) -> Bool {
  bee.stage is :forager or (bee.stage is :nurse and bee.days_in_stage + 1 >= times.nurse)
}

spec fn is_larva(cell: Cell) -> Bool { cell is :brood(bee) and bee.stage is :larva }

// Foragers fly unless they're needed as nurses, or grounded by a frame that was pulled out.
pub spec fn is_crew_of(crew: Crew, hive: Hive) -> Bool {
  opaque
  spare_bees = max(hive.workers.size - hive.comb.cells.count(is_larva), 0)
  free = min(hive.workers.count(bee => bee.stage is :forager), spare_bees)
  crew.home == hive.place and crew.foragers == free * (100 - 2 * hive.pulled_today.size) / 100
}

// All of a hive's food, in drops.
spec fn stores(hive: Hive) -> Int {
  hive.loose_drops + 100 * (hive.feeder + hive.comb.cells.count(cell => cell is :food(_)))
}

// No more food fits, since every cell is taken or the rest are kept for brood.
spec fn is_full(cells: [Cell]) -> Bool {
  cells.count(cell => cell is :empty) == 0 or cells.count(cell => cell is not :food(_)) <= 400
}

spec fn upkeep(hive: Hive, larvae: Int) -> Int {
  hive.workers.size + 2 * larvae + 100 * (hive.comb.cells.size / 1_000)
}

// Larvae with no nurse die before they eat.
spec fn appetite(hive: Hive) -> Int {
  upkeep(hive, min(hive.comb.cells.count(is_larva), hive.workers.size))
}

spec fn missing_food(hive: Hive, nectar: Int) -> Int {
  max(appetite(hive) - nectar - stores(hive), 0)
}

spec fn after_hunger(workers: [Bee], hunger: Int) -> [Bee] {
  workers[min(max(hunger + 3, 0) / 4, workers.size)..]
}

// Whether a larva in this cell gets both food and a nurse.
spec fn is_cared_for(hive: Hive, at: Int, hunger: Int) -> Bool {
  hunger == 0
    and 0 <= at < hive.comb.cells.size
    and hive.comb.cells[..at].count(is_larva) < hive.workers.size
}

// The workers that neither starve nor die of old age, as they are a day later.
spec fn survivors(hive: Hive, hunger: Int, times: Development) -> [Bee] {
  after_hunger(hive.workers, hunger).filter_map(bee => bee.next_day(times))
}

spec fn emerging(hive: Hive, times: Development) -> Int {
  hive.comb.cells.count(cell => is_due_to_emerge(cell, times))
}

spec fn lives_on(hive: Hive, hunger: Int, times: Development) -> Bool {
  hive.workers.size > 0 and survivors(hive, hunger, times).size + emerging(hive, times) >= 20
}

// Today's workers are yesterday's survivors, and then a new nurse for each finished pupa.
spec fn has_workers_of(today: Hive, yesterday: Hive, hunger: Int, times: Development) -> Bool {
  older = survivors(yesterday, hunger, times)
  today.workers.size == older.size + emerging(yesterday, times)
    and today.workers[..older.size] == older
    and every bee in today.workers[older.size..] { bee.stage is :nurse and bee.days_in_stage == 0 }
}

// Yesterday's brood is still in its cells, a day older, unless it has emerged, or was a larva that
// went without food or a nurse.
spec fn has_brood_of(today: Hive, yesterday: Hive, hunger: Int, times: Development) -> Bool {
  cells = yesterday.comb.cells
  today.comb.cells.size == cells.size and every at, was in cells {
    if was is :brood(bee) and not is_due_to_emerge(was, times) {
      if bee.stage is not :larva or is_cared_for(yesterday, at, hunger) {
        today.comb.cells[at] is :brood(older) and bee.next_day(times) == older
      }
    }
  }
}

spec fn is_overcrowded(hive: Hive) -> Bool {
  cells = hive.comb.cells
  hive.queen is :laying
    and hive.workers.size >= 600
    and (hive.workers.size > 800 * (cells.size / 1_000) or cells.count(cell => cell is :empty) < 50)
}

// So an empty hive has no crowded days to pass on to a swarm that moves in.
pub spec fn is_crowded_only_if_large(hive: Hive) -> Bool {
  hive.crowded_days == 0 or hive.workers.size >= 600
}
