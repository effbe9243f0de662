// Where a swarm goes.
import ./hive { Hive, is_crowded_only_if_large, is_joined_by_swarm, is_left_by_swarm }
import ./place { Metres, Place, squared_gap }

// Returns the position of the hive that a swarm of this size chooses: the roomiest, then the
// nearest, then the first.
fn best_home(hives: [Hive], origin: Place, bees: Size, range: Metres) -> Size? {
  claim is_right_choice(result, hives, origin, bees, range)

  var best: Size? = none, best_space = 0, best_gap = 0
  for at, hive in hives {
    // `best` is the swarm's choice among the hives that it has seen so far.
    invariant is_right_choice(best, hives[..at], origin, bees, range)
    invariant if best is some(chosen) {
      best_space == room(hives[chosen]) and best_gap == squared_gap(origin, hives[chosen].place)
    }

    if hive.has_bees() or not origin.is_within(range, hive.place) { continue }
    (space, gap) = (hive.comb.empty_cells(), origin.squared_distance(hive.place))
    if space >= bees and (best is none or (space, -gap) > (best_space, -best_gap)) {
      best = at
      best_space = space
      best_gap = gap
    }
  }

  best
}

spec fn room(hive: Hive) -> Int { hive.comb.cells.count(cell => cell is :empty) }

pub spec fn suits(hive: Hive, origin: Place, bees: Int, range: Int) -> Bool {
  hive.workers.size == 0 and room(hive) >= bees and squared_gap(origin, hive.place) <= range * range
}

// Whether a swarm likes the hive at position `one` at least as well as the one at `other`.
pub spec fn is_no_worse(hives: [Hive], one: Int, other: Int, origin: Place) -> Bool {
  first = hives.get(one) else return false
  second = hives.get(other) else return false
  (gap, other_gap) = (squared_gap(origin, first.place), squared_gap(origin, second.place))
  if room(first) != room(second) {
    room(first) > room(second)
  } else if gap != other_gap {
    gap < other_gap
  } else {
    one <= other
  }
}

spec fn is_right_choice(
  choice: Size?,
  hives: [Hive],
  origin: Place,
  bees: Int,
  range: Int,
) -> Bool {
  chosen = choice else return every hive in hives { not suits(hive, origin, bees, range) }
  chosen < hives.size and suits(hives[chosen], origin, bees, range) and every at, hive in hives {
    if suits(hive, origin, bees, range) { is_no_worse(hives, chosen, at, origin) }
  }
}

// A swarm takes nothing with it but bees.
pub spec fn has_same_fittings(hive: Hive, was: Hive) -> Bool {
  hive.keeper == was.keeper
    and hive.place == was.place
    and hive.comb == was.comb
    and hive.feeder == was.feeder
    and identical(hive.work, was.work)
}

// `home` is a position among the hives, or none if the swarm left the meadow.
pub data Flight { bees: Size, home: Size? }

// Sends a swarm out of the hive at position `origin`.
pub fn fly(edit hives: List<Hive>, origin: Size, range: Metres) -> Flight {
  require hives[origin].has_bees()
  claim hives.size == old hives.size
  claim result.bees == (old hives)[origin].workers.size / 2
  claim hives[origin].workers.size == (old hives)[origin].workers.size - result.bees
  claim is_right_choice(result.home, old hives, (old hives)[origin].place, result.bees, range)

  // The very bees that left arrive, and no other hive is touched.
  claim if result.home is some(home) {
    is_permutation(hives[origin].workers + hives[home].workers, (old hives)[origin].workers)
  }

  claim every at, was in old hives {
    at == origin or result.home == at or identical(hives[at], was)
  }

  claim every at, was in old hives { has_same_fittings(hives[at], was) }

  claim every at, was in old hives { hives[at].workers_at_dawn() == was.workers_at_dawn() }

  // The queen goes with them, and those that stay begin to rear another.
  claim hives[origin].queen is :growing(0)
  claim if result.home is some(home) { hives[home].queen is :laying }

  // Both pages count them, and nothing else about either hive's day is lost.
  claim is_left_by_swarm(hives[origin], (old hives)[origin], result.bees)
  claim if result.home is some(home) {
    is_joined_by_swarm(hives[home], (old hives)[home], result.bees)
  }

  // Neither colony is about to swarm again.
  claim not hives[origin].is_ready_to_swarm()
  claim if result.home is some(home) and is_crowded_only_if_large((old hives)[home]) {
    not hives[home].is_ready_to_swarm()
  }

  bees = hives[origin].workers.size / 2
  home = best_home(hives, hives[origin].place, bees, range)
  swarm = hives[origin].cast_swarm()
  if home is some(chosen) { hives[chosen].take_in(take swarm) }
  Flight { bees, home }
}
