import ./bee { Stage }
import ./comb { Food }
import ./sample_hives { empty_hive, starter }

const usual = Development {}

fn bees(stage: Stage, count: Size) -> List<Bee> {
  List.filled(count, whole_life(usual).filter(bee => bee.stage == stage)[0])
}

fn Hive.live_days(edit self, days: Size, nectar: Size) {
  for _ in 0..days { @live_day(nectar, usual) }
}

fn Hive.cells_of(self, food: Food) -> Size { @comb.cells.count(cell => cell == :food(food)) }

test "a starter colony has half its workers out foraging, and needs an empty hive" {
  var hive = starter()
  expect hive.duties() == Duties { nurses: 200, foragers: 200 }
  expect hive.stock(usual) fails :hive_has_bees
}

test "today's eggs forage 41 days later" {
  var hive = Hive { ..empty_hive(), workers: bees(:nurse, 450), queen: :laying }
  hive.live_day(2_000, usual)
  expect hive.comb.cells.count(cell => cell is :brood(_)) == 30

  hive.live_days(40, nectar: 2_000)
  expect hive.duties().foragers == 0  // The first workers have all died.
  hive.live_day(2_000, usual)
  expect hive.duties().foragers == 30
}

// Returns how many eggs are laid in a day.
fn eggs_laid(workers: Size, queen: Queen, nectar: Size) -> Size {
  var hive = Hive { ..empty_hive(), workers: bees(:nurse, workers), queen }
  hive.live_day(nectar, usual)
  hive.comb.cells.count(cell => cell is :brood(_))
}

test eggs_laid {
  29, :laying, 999       => 1
  30, :laying, 999       => 2
  449, :laying, 999      => 29
  800, :laying, 999      => 30
  450, :laying, 550      => 30
  450, :laying, 549      => 0  // One drop short.
  450, :absent, 999      => 0
  450, :growing(14), 999 => 0
  450, :growing(15), 999 => 30
}

test "eggs and pupae are no use for rearing a queen" {
  var hive = Hive { ..empty_hive(), workers: bees(:nurse, 100) }
  hive.comb.add_brood(bees(each(:egg, :pupa), 10))
  hive.live_day(999, usual)
  expect hive.queen is :absent
}

test "the bees empty the feeder before they open their stores" {
  var hive = Hive { ..empty_hive(), workers: bees(:nurse, 200) }
  _ = hive.comb.store(:honey, 10)
  hive.feed(2)
  hive.live_day(0, usual)
  expect hive.feeder == 0 and hive.cells_of(:honey) == 9 and hive.cells_of(:syrup) == 0
}

test "the bees eat from the lowest cells first, even if that's honey and there's syrup above" {
  var hive = Hive { ..empty_hive(), workers: bees(:nurse, 200) }
  _ = hive.comb.store(:syrup, 10)
  _ = hive.comb.store(:honey, 10)
  hive.live_day(0, usual)
  expect hive.cells_of(:honey) == 7 and hive.cells_of(:syrup) == 10
}

test "foragers go back to nursing, and larvae with no nurse die" {
  var hive = Hive { ..empty_hive(), workers: bees(:forager, 80) + bees(:nurse, 20) }
  hive.comb.add_brood(bees(:larva, 50))
  expect hive.duties() == Duties { nurses: 50, foragers: 50 }

  hive.comb.add_brood(bees(:larva, 70))
  expect hive.duties() == Duties { nurses: 100, foragers: 0 }
  hive.live_day(2_000, usual)
  expect hive.comb.larvae() == 100
}

test "spare nectar becomes honey, which is eaten when none comes" {
  var hive = Hive { ..empty_hive(), workers: bees(:nurse, 150) }
  hive.live_day(1_000, usual)
  expect hive.cells_of(:honey) == 7 and hive.loose_drops == 50

  hive.live_days(3, nectar: 0)
  expect hive.cells_of(:honey) == 0 and hive.workers.size == 150
  hive.live_day(0, usual)
  expect hive.workers.size == 87
}

test "a colony with no food dies out, and leaves its hive empty" {
  var hive = starter()
  hive.live_days(25, nectar: 0)
  expect hive.has_bees()
  hive.live_days(40, nectar: 0)
  expect hive == empty_hive()
}

test "a colony that dies out leaves its last day's nectar too" {
  var hive = Hive { ..empty_hive(), workers: bees(:forager, 200) }
  _ = hive.comb.store(:honey, 10)
  hive.feed(50)
  hive.live_day(2_000, Development { forager: 1 })
  expect not hive.has_bees()
  expect hive.cells_of(:honey) == 10 + 17 and hive.feeder == 50
}

test "an empty hive keeps the honey that was left in it" {
  var hive = empty_hive()
  _ = hive.comb.store(:honey, 10)
  hive.live_days(5, nectar: 0)
  expect hive.cells_of(:honey) == 10
}

test "a colony with no queen rears one only if it has a larva" {
  var with_brood = Hive { ..starter(), queen: :absent }
  with_brood.live_days(15, nectar: 2_000)
  expect with_brood.queen == :growing(15)
  with_brood.live_day(2_000, usual)
  expect with_brood.queen is :laying

  var without = Hive { ..empty_hive(), workers: bees(:nurse, 400) }
  without.live_days(40, nectar: 2_000)
  expect not without.has_bees()
}

test "a hive takes four boxes, and each has to be kept warm" {
  var hive = Hive { ..empty_hive(), workers: bees(:nurse, 100) }
  for _ in 0..3 { hive.add_box() }
  expect hive.add_box() fails :too_many_boxes

  hive.live_day(1_000, usual)
  expect hive.cells_of(:honey) == 5
}

test "syrup keeps a colony alive, but is never harvested" {
  var hive = Hive { ..empty_hive(), workers: bees(:nurse, 150) }
  hive.feed(200)
  expect hive.feed(1) fails :feeder_would_overflow

  hive.live_day(0, usual)
  expect hive.feeder == 200 - 3 - 30 and hive.cells_of(:syrup) == 30
  hive.live_days(19, nectar: 0)
  expect hive.harvest([6, 7, 8, 9, 10]) == 0
  expect hive.workers.size == 150 and hive.cells_of(:syrup) == 150
}

test "a harvest takes the honey from just the frames that are named" {
  var hive = empty_hive()
  _ = hive.comb.store(:honey, 250)
  expect hive.harvest([10, 11]) fails :no_such_frame
  expect hive.harvest([8, 10, 10]) == 150
  expect hive.comb.frame(9).all(cell => cell is :food(:honey))
}

test "each frame that's pulled out grounds 2% of the foragers, for that day" {
  var hive = starter()
  _ = hive.inspect([1, 2, 3])
  _ = hive.harvest([3, 4, 5])
  expect hive.crew().foragers == 180

  hive.live_day(0, usual)
  expect hive.crew().foragers == 200
}

test "queen cells show only on frames with brood" {
  var hive = Hive { ..starter(), queen: :growing(1) }
  expect hive.inspect([1, 10]).map(frame => (frame.bees, frame.has_queen_cells))
    == [(40, true), (40, false)]
}

test "a split takes half the bees and the named frames, and rears its own queen" {
  var parent = starter(), child = empty_hive()
  parent.split_into(edit child, [2, 10, 2])
  expect parent.workers.size == 200 and child.duties().foragers == 100
  expect child.comb.frame(1) == starter().comb.frame(2) and child.cells_of(:syrup) == 100
  expect parent.comb.frame(2).all(cell => cell is :empty)
  expect parent.queen is :laying and child.queen is :absent

  child.live_days(16, nectar: 500)
  expect child.queen is :laying
}

test "a split needs bees to move, and an empty hive with room for the frames" {
  var parent = starter(), occupied = starter(), empty = empty_hive(), also_empty = empty_hive()
  expect parent.split_into(edit occupied, [1]) fails :hive_has_bees
  expect empty.split_into(edit also_empty, [1]) fails :hive_is_empty
  expect parent.split_into(edit empty, [11]) fails :no_such_frame

  parent.add_box()
  expect parent.split_into(edit empty, [1, 2, 3, 4, 5, 6, 7, 8, 9, 10, 11]) fails :too_many_frames
}

fn crowded_for(days: Size) -> Hive {
  var hive = Hive { ..starter(), workers: bees(:nurse, 801) }
  hive.live_days(days, nectar: 1_000)
  hive
}

test "a crowded colony shows queen cells, and is ready to swarm after a week" {
  expect not crowded_for(0).look_at(1).has_queen_cells
  expect crowded_for(1).look_at(1).has_queen_cells
  expect not crowded_for(6).is_ready_to_swarm()
  expect crowded_for(7).is_ready_to_swarm()
}

test "a box or a split on the last day prevents the swarm" {
  var hive = crowded_for(6), spare = empty_hive()
  if each(true, false) { hive.add_box() } else { hive.split_into(edit spare, [1]) }
  hive.live_day(1_000, usual)
  expect hive.crowded_days == 0
}

test "full comb crowds a colony too, until it's harvested" {
  var hive = Hive { ..empty_hive(), workers: bees(:nurse, 600), queen: :laying }
  hive.comb.add_brood(bees(:pupa, 400))
  hive.live_day(99_000, usual)
  expect hive.is_crowded()
  _ = hive.harvest([10])
  expect not hive.is_crowded()
}

test "the record counts just the eggs that found a cell, and nectar that found none" {
  var hive = Hive { ..empty_hive(), workers: bees(:nurse, 450), queen: :laying }
  hive.comb.add_brood(bees(:pupa, 993))
  hive.live_day(9_000, usual)
  expect hive.events == Events { nectar: 9_000, eggs_laid: 7 }
  hive.live_day(8_000, usual)
  expect hive.events == Events { nectar: 8_000 }
}

test "the record counts larvae that had no nurse, and those that had no food" {
  var hive = Hive { ..empty_hive(), workers: bees(:forager, 100) }
  hive.comb.add_brood(bees(:larva, 120))
  expect hive.colony() is Colony { larvae: 120, nurses: 0, foragers: 100, .. }
  hive.live_day(400, usual)
  expect hive.events == Events { nectar: 400, larvae_lost: 20 }
  hive.live_day(399, usual)
  expect hive.events == Events { nectar: 399, larvae_lost: 100, lost: Lost { hunger: 1 } }
}

test "hunger strikes before old age, and the few that are left die out" {
  var hive = Hive { ..empty_hive(), workers: bees(:forager, 90) + bees(:nurse, 10) }
  hive.comb.add_brood(bees(:pupa, 5))
  hive.live_day(80, Development { pupa: 1, forager: 1 })
  expect hive.events == Events {
    nectar: 80,
    gained: Gained { emerged: 5 },
    lost: Lost { hunger: 30, old_age: 60, died_out: 15 },
  }
}

test "a day's moves add to its events, even in a hive that died out that morning" {
  var hive = Hive { ..empty_hive(), workers: bees(:nurse, 19) }
  var second = empty_hive(), third = empty_hive()
  hive.comb.add_brood(bees(:larva, 5))
  hive.live_day(999, usual)
  hive.stock(usual)
  hive.split_into(edit second, [1])
  hive.split_into(edit third, [2])
  expect hive.events == Events {
    nectar: 999,
    gained: Gained { starter: 400 },
    lost: Lost { died_out: 19, split: 300 },
  }

  expect second.events == Events { gained: Gained { split: 200 } }
  expect third.events == Events { gained: Gained { split: 100 } }
}
