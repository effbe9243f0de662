// The day's swarms, and where each goes. A hive's number is one more than its position.
import json { Json }
import ./hive { Hive, differ_only_in_colony, is_crowded_only_if_large }
import ./place { Metres, Place, squared_gap }
import ./record { Events, Gained, Lost }

part swarm_rules

pub data SwarmReport { from_hive: Int, to_hive: Int?, bees: Size }
pub SwarmReport is Json { writes_null = true }

// Sends out every swarm that's ready, lowest hive first.
pub fn send_all(edit hives: List<Hive>, range: Metres) -> List<SwarmReport> {
  proved require every hive in hives { is_crowded_only_if_large(hive) }
  claim have_swarmed(hives, old hives, result, range)
  claim every at, was in old hives { hives[at].workers_at_dawn() == was.workers_at_dawn() }

  var swarms = List<SwarmReport>()
  for at in 0..hives.size {
    // The hives that are still empty are just those that began empty, and that no swarm has taken.
    invariant every other, was in old hives {
      if is_taken(other + 1, swarms) {
        was.workers.size == 0
          and hives[other].workers.size > 0
          and not hives[other].is_ready_to_swarm()
      } else {
        if other < at and was.is_ready_to_swarm() {
          hives[other].workers.size > 0
        } else {
          identical(hives[other], was)
        }
      }
    }

    invariant every sent in swarms { has_moved(sent, old hives, hives) }
    invariant every turn, sent in swarms { chose_well(sent, swarms[..turn], old hives, range) }

    if not hives[at].is_ready_to_swarm() { continue }
    flight = fly(edit hives, at, range)
    to_hive = flight.home.map(home => home + 1)
    swarms.push(SwarmReport { from_hive: at + 1, to_hive, bees: flight.bees })
  }

  swarms
}

// `home` is a position among the hives, or none if the swarm left the meadow.
data Flight { bees: Size, home: Size? }

// Sends a swarm out of the hive at position `origin`.
fn fly(edit hives: List<Hive>, origin: Size, range: Metres) -> Flight {
  require hives[origin].has_bees()
  claim hives.size == old hives.size
  claim result.bees == (old hives)[origin].workers.size / 2
  claim hives[origin].workers.size == (old hives)[origin].workers.size - result.bees
  claim is_right_choice(result.home, old hives, (old hives)[origin].place, result.bees, range)

  // The very bees that left arrive, and no other hive is touched.
  claim if result.home is some(home) {
    is_permutation(hives[origin].workers + hives[home].workers, (old hives)[origin].workers)
  }

  claim every at, was in old hives {
    at == origin or result.home == at or identical(hives[at], was)
  }

  claim every at, was in old hives { has_same_fittings(hives[at], was) }

  claim every at, was in old hives { hives[at].workers_at_dawn() == was.workers_at_dawn() }

  // The queen goes with them, and those that stay begin to rear another.
  claim hives[origin].queen is :growing(0)
  claim if result.home is some(home) { hives[home].queen is :laying }

  // Both pages count them, and nothing else about either hive's day is lost.
  claim is_left_by_swarm(hives[origin], (old hives)[origin], result.bees)
  claim if result.home is some(home) {
    is_joined_by_swarm(hives[home], (old hives)[home], result.bees)
  }

  // Neither colony is about to swarm again.
  claim not hives[origin].is_ready_to_swarm()
  claim if result.home is some(home) and is_crowded_only_if_large((old hives)[home]) {
    not hives[home].is_ready_to_swarm()
  }

  bees = hives[origin].workers.size / 2
  home = best_home(hives, hives[origin].place, bees, range)
  swarm = hives[origin].cast_swarm()
  if home is some(chosen) { hives[chosen].take_in(take swarm) }
  Flight { bees, home }
}

// Returns the position of the hive that a swarm of this size chooses: the roomiest, then the
// nearest, then the first.
fn best_home(hives: [Hive], origin: Place, bees: Size, range: Metres) -> Size? {
  claim is_right_choice(result, hives, origin, bees, range)

  var best: Size? = none, best_space = 0, best_gap = 0
  for at, hive in hives {
    // `best` is the swarm's choice among the hives that it has seen so far.
    invariant is_right_choice(best, hives[..at], origin, bees, range)
    invariant if best is some(chosen) {
      best_space == room(hives[chosen]) and best_gap == squared_gap(origin, hives[chosen].place)
    }

    if hive.has_bees() or not origin.is_within(range, hive.place) { continue }
    (space, gap) = (hive.comb.empty_cells(), origin.squared_distance(hive.place))
    if space >= bees and (best is none or (space, -gap) > (best_space, -best_gap)) {
      best = at
      best_space = space
      best_gap = gap
    }
  }

  best
}
