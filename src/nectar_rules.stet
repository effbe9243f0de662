// What a fair share is, as NOTES.md gives it. Only claims use these definitions, and they call none
// of the code that they judge.
part of nectar

pub spec fn offered(bloom: Bloom, day: Int) -> Int {
  if day < bloom.first_day or day > bloom.last_day { 0 } else { bloom.drops_per_day }
}

spec fn load(home: Place, bloom: Place, range: Metres) -> Int {
  claim result == 0 or 5 <= result <= 10

  gap = squared_gap(home, bloom)
  if gap > range * range { 0 } else if range == 0 { 10 } else { 10 - 5 * gap.isqrt() / range }
}

spec fn appeal(crew: Crew, bloom: Bloom, day: Int, range: Metres) -> Int {
  claim result >= 0

  offered(bloom, day) * load(crew.home, bloom.place, range)
}

// What a crew would carry from one of the blooms if there were plenty.
spec fn wanted(crew: Crew, bloom: Bloom, blooms: [Bloom], day: Int, range: Metres) -> Int {
  claim result >= 0

  all_appeal = blooms.sum(other => appeal(crew, other, day, range))
  if all_appeal == 0 { return 0 }
  crew.foragers * load(crew.home, bloom.place, range) * appeal(crew, bloom, day, range) / all_appeal
}

spec fn wanted_by_all(
  bloom: Bloom,
  crews: [Crew],
  blooms: [Bloom],
  day: Int,
  range: Metres,
) -> Int {
  crews.sum(crew => wanted(crew, bloom, blooms, day, range))
}

spec fn fair_share(
  crew: Crew,
  bloom: Bloom,
  crews: [Crew],
  blooms: [Bloom],
  day: Int,
  range: Metres,
) -> Int {
  claim 0 <= result <= wanted(crew, bloom, blooms, day, range)

  ours = wanted(crew, bloom, blooms, day, range)
  everyones = wanted_by_all(bloom, crews, blooms, day, range)
  if everyones <= offered(bloom, day) { ours } else { ours * offered(bloom, day) / everyones }
}

// What one of the crews brings home from all of the blooms.
pub spec fn income(crew: Crew, crews: [Crew], blooms: [Bloom], day: Int, range: Metres) -> Int {
  blooms.sum(bloom => fair_share(crew, bloom, crews, blooms, day, range))
}

// What all of the crews take from one of the blooms.
pub spec fn gathered(bloom: Bloom, crews: [Crew], blooms: [Bloom], day: Int, range: Metres) -> Int {
  crews.sum(crew => fair_share(crew, bloom, crews, blooms, day, range))
}

// These two say that no hive gets nectar that its own foragers couldn't have fetched.
pub proof fn nothing_comes_from_out_of_range(
  crew: Crew,
  crews: [Crew],
  blooms: [Bloom],
  day: Int,
  range: Metres,
) {
  require every bloom in blooms { squared_gap(crew.home, bloom.place) > range * range }
  claim income(crew, crews, blooms, day, range) == 0
}

pub proof fn no_forager_carries_over_ten_drops(
  crew: Crew,
  crews: [Crew],
  blooms: [Bloom],
  day: Int,
  range: Metres,
) {
  claim income(crew, crews, blooms, day, range) <= 10 * crew.foragers

  all_appeal = blooms.sum(bloom => appeal(crew, bloom, day, range))

  if all_appeal > 0 {
    sum_scaled(
      blooms,
      all_appeal,
      bloom => fair_share(crew, bloom, crews, blooms, day, range),
      bloom => all_appeal * fair_share(crew, bloom, crews, blooms, day, range),
    )
    sum_le(
      blooms,
      bloom => all_appeal * fair_share(crew, bloom, crews, blooms, day, range),
      bloom => 10 * crew.foragers * appeal(crew, bloom, day, range),
    )
  }
}
