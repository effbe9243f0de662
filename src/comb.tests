fn eggs(count: Size) -> List<Bee> { List.filled(count, Bee.laid()) }

test "brood and food fill the comb from opposite ends, and stop where they meet" {
  var comb = Comb()
  comb.add_brood(eggs(500))
  expect comb.store(:honey, 400) == 400
  expect comb.cells[500..600].all(cell => cell is :empty)

  expect comb.store(:syrup, 500) == 100
  comb.add_brood(eggs(50))
  expect comb.cells[..500].all(cell => cell is :brood(_))
  expect comb.cells[500..600].all(cell => cell is :food(:syrup))
  expect comb.cells[600..].all(cell => cell is :food(:honey))
}

test "eggs emerge on their 21st day, and free their cells" {
  var comb = Comb()
  comb.add_brood(eggs(30))
  for _ in 0..20 { expect comb.age_brood(Development {}).is_empty() }
  expect comb.age_brood(Development {}).size == 30
  expect comb == Comb()
}

test "eating takes only food, and the death of brood leaves food alone" {
  var comb = Comb()
  comb.add_brood(eggs(30))
  _ = comb.age_brood(Development { egg: 1 })
  _ = comb.store(:honey, 10)
  expect comb.eat(4) == 4 and comb.larvae() == 30

  comb.keep_larvae(12)
  expect comb.larvae() == 12
  comb.clear_brood()
  expect comb.eat(99) == 6 and comb == Comb()
}

test "food leaves room for a brood nest" {
  var comb = Comb()
  expect comb.store(:honey, 1_000) == 600
}
