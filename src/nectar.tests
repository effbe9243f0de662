fn clover(x: Metres, drops_per_day: DailyDrops) -> Bloom {
  Bloom { name: "clover", place: Place { x, y: 0 }, first_day: 5, last_day: 9, drops_per_day }
}

fn crew(x: Metres, foragers: Size) -> Crew { Crew { home: Place { x, y: 0 }, foragers } }

test "a bloom gives nectar from its first day through its last" {
  drops = [4, 5, 9, 10].map(day => forage([crew(0, 10)], [clover(0, 999)], day, 1_000).by_crew[0])
  expect drops == [0, 100, 100, 0]
}

test "a forager carries less from farther away, and nothing from out of range" {
  crews = [crew(0, 1), crew(400, 1), crew(1_000, 1), crew(1_001, 1)]
  expect forage(crews, [clover(0, 999)], 5, 1_000).by_crew == [10, 8, 5, 0]
  expect forage(crews, [clover(0, 999)], 5, 0).by_crew == [10, 0, 0, 0]
}

test "rivals share a scarce bloom by how many foragers they send" {
  flow = forage([crew(0, 300), crew(0, 100), crew(0, 0)], [clover(0, 1_000)], 5, 1_000)
  expect flow == Flow { by_bloom: [1_000], by_crew: [750, 250, 0] }
}

test "a crew sends more foragers to the richer bloom" {
  expect forage([crew(0, 100)], [clover(0, 9_000), clover(0, 1_000)], 5, 1_000).by_bloom
    == [900, 100]
}

test "the order of hives doesn't matter, and no crew gets more than it can carry" (
  hives: List<(Metres, u16)>,
  patches: List<(Metres, DailyDrops)>,
  range: Metres,
) {
  crews = hives.map(((x, foragers)) => crew(x, foragers))
  blooms = patches.map(((x, drops)) => clover(x, drops))
  drops = forage(crews, blooms, 5, range).by_crew
  expect forage(crews.reversed(), blooms.reversed(), 5, range).by_crew == drops.reversed()
  for at, sent in crews { expect drops[at] <= 10 * sent.foragers }
}
