// The blooms, and how a day's nectar is divided among the colonies. Nectar is counted in drops.
import json { Json }
import ./place { Metres, Place, squared_gap }

part nectar_rules

pub const longest_season = 1_000
pub type SeasonDay = Int where 1 <= it <= longest_season

pub const longest_bloom_name = 80
type BloomName = Text where 1 <= it.char_count() <= longest_bloom_name
type DailyDrops = Int where 0 <= it <= 100_000_000

pub data Bloom {
  name: BloomName,
  place: Place,
  first_day: SeasonDay,
  last_day: SeasonDay,
  drops_per_day: DailyDrops,
} where first_day <= last_day, "can't end before it begins"

pub Bloom is Json

pub fn Bloom.drops_on(self, day: Int) -> DailyDrops {
  if @first_day <= day <= @last_day { @drops_per_day } else { 0 }
}

// The foragers that one hive sends out.
pub data Crew { home: Place, foragers: Size }

// The drops that one forager can bring home in a day: 10 from next door, and 5 from the edge of her
// range.
fn daily_load(home: Place, bloom: Place, range: Metres) -> Size {
  claim result <= 10
  claim result == load(home, bloom, range)

  if not home.is_within(range, bloom) { return 0 }
  if range == 0 { 10 } else { 10 - 5 * home.squared_distance(bloom).isqrt() / range }
}

// How much a crew could carry from each bloom if it had no rivals. Its foragers spread out in
// proportion to how rich and how near the blooms are.
fn Crew.demands(self, blooms: [Bloom], day: Int, range: Metres) -> List<Size> {
  claim result.size == blooms.size
  claim every at, bloom in blooms { result[at] == wanted(self, bloom, blooms, day, range) }

  loads = blooms.map(bloom => daily_load(@home, bloom.place, range))
  appeals = List.filled_by(blooms.size, at => blooms[at].drops_on(day) * loads[at])
  total = appeals.sum()
  prove total == blooms.sum(bloom => appeal(self, bloom, day, range))
  List.filled_by(blooms.size, at => {
    if total == 0 { Size(0) } else { Size(@foragers * loads[at] * appeals[at] / total) }
  })
}

// Divides one bloom's supply. What's lost by rounding stays in the flowers, so that no hive gains
// from its place in the list.
fn divide(supply: Size, demands: [Size]) -> List<Size> {
  claim result.size == demands.size and result.sum() <= supply
  claim every at, demand in demands {
    result[at] == if demands.sum() <= supply { demand } else { demand * supply / demands.sum() }
  }

  // Rounding wastes at most a drop for each hive.
  claim result.sum() >= min(supply, demands.sum()) - demands.size

  total = demands.sum()
  if total <= supply { return copy demands }

  var shares = List<Size>()
  for at, demand in demands {
    invariant shares.sum() * total <= demands[..at].sum() * supply
    invariant (shares.sum() + at) * total >= demands[..at].sum() * supply

    shares.push(demand * supply / total)
  }

  shares
}

// The drops that left each bloom, and those that reached each crew's hive.
pub data Flow { by_bloom: List<Size>, by_crew: List<Size> }

pub fn forage(crews: [Crew], blooms: [Bloom], day: Int, range: Metres) -> Flow {
  claim result.by_bloom.size == blooms.size and result.by_crew.size == crews.size
  claim result.by_crew.sum() == result.by_bloom.sum()
  claim every at, bloom in blooms {
    result.by_bloom[at] <= bloom.drops_per_day
      and (bloom.first_day <= day <= bloom.last_day or result.by_bloom[at] == 0)
  }

  // Each hive gets its own fair share of every bloom, and that's all that leaves a bloom.
  claim every at, crew in crews {
    result.by_crew[at] == income(crew, crews, blooms, day, range)
  }

  claim every at, bloom in blooms {
    result.by_bloom[at] == gathered(bloom, crews, blooms, day, range)
  }

  // Apart from rounding, nectar that the bees came for isn't left in the flowers.
  claim every at, bloom in blooms {
    result.by_bloom[at]
      >= min(offered(bloom, day), wanted_by_all(bloom, crews, blooms, day, range)) - crews.size
  }

  demands = crews.map(crew => crew.demands(blooms, day, range))
  var by_bloom = List<Size>(), by_crew = List.filled(crews.size, Size(0))
  for at, bloom in blooms {
    invariant every hive, crew in crews {
      by_crew[hive] == blooms[..at].sum(done => fair_share(crew, done, crews, blooms, day, range))
    }

    invariant every done in 0..at {
      by_bloom[done] == gathered(blooms[done], crews, blooms, day, range)
    }

    asked = demands.map(of_crew => of_crew[at])
    prove every hive, crew in crews { asked[hive] == wanted(crew, bloom, blooms, day, range) }
    prove asked.sum() == wanted_by_all(bloom, crews, blooms, day, range)
    shares = divide(bloom.drops_on(day), asked)
    prove every hive, crew in crews {
      shares[hive] == fair_share(crew, bloom, crews, blooms, day, range)
    }

    by_bloom.push(shares.sum())
    add_each(edit by_crew, shares)
  }

  Flow { by_bloom, by_crew }
}

fn add_each(edit totals: List<Size>, amounts: [Size]) {
  require totals.size == amounts.size
  claim totals.size == amounts.size and totals.sum() == (old totals).sum() + amounts.sum()
  claim every at, amount in amounts { totals[at] == (old totals)[at] + amount }

  for at, amount in amounts { totals[at] += amount }
}
