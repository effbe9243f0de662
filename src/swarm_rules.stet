// All that a swarm has to do. Only claims use these definitions.
part of swarm

// Every colony that was ready has swarmed, lowest first, just as reported, and nothing else moved.
pub spec fn have_swarmed(after: [Hive], before: [Hive], swarms: [SwarmReport], range: Int) -> Bool {
  after.size == before.size
    and swarms.map(sent => sent.from_hive) == ready_numbers(before, before.size)
    and every sent in swarms { has_moved(sent, before, after) }
    and every turn, sent in swarms { chose_well(sent, swarms[..turn], before, range) }
    and every at, was in before { has_same_fittings(after[at], was) }
    and every at, was in before {
      was.is_ready_to_swarm() or is_taken(at + 1, swarms) or identical(after[at], was)
    }
}

// Which of the first `count` hives are ready to swarm.
spec fn ready_numbers(hives: [Hive], count: Int) -> [Int] {
  range_list(1, count + 1)
    .filter(number => hives.get(number - 1) is some(hive) and hive.is_ready_to_swarm())
}

spec fn is_taken(number: Int, swarms: [SwarmReport]) -> Bool {
  any sent in swarms { sent.to_hive is some(home) and home == number }
}

// The colony lost its queen and half of its workers, and if they settled, those very bees are in
// the new hive. Both hives keep the rest of their day.
spec fn has_moved(sent: SwarmReport, before: [Hive], after: [Hive]) -> Bool {
  colony = before.get(sent.from_hive - 1) else return false
  stayed = after.get(sent.from_hive - 1) else return false
  sent.bees == colony.workers.size / 2
    and stayed.workers.size == colony.workers.size - sent.bees
    and not stayed.is_ready_to_swarm()
    and stayed.queen is :growing(0)
    and is_left_by_swarm(stayed, colony, sent.bees)
    and if sent.to_hive is some(number) {
      after.get(number - 1) is some(home)
        and is_permutation(stayed.workers + home.workers, colony.workers)
        and home.queen is :laying
        and before.get(number - 1) is some(empty)
        and is_joined_by_swarm(home, empty, sent.bees)
    }
}

// A swarm's old colony counts its crowded days from none again, and its page counts the bees that
// left. Apart from its workers and its queen, all else is as it was, such as the day's nectar.
spec fn is_left_by_swarm(hive: Hive, was: Hive, bees: Int) -> Bool {
  opaque
  lost = Lost { ..was.events().lost, swarm: hive.events().lost.swarm }
  lost.swarm == was.events().lost.swarm + bees
    and hive.events() == Events { ..was.events(), lost }
    and hive.crowded_days() == 0
    and differ_only_in_colony(hive, was)
}

// Its new home's page counts the bees that came, and there too all else is as it was.
spec fn is_joined_by_swarm(hive: Hive, was: Hive, bees: Int) -> Bool {
  opaque
  gained = Gained { ..was.events().gained, swarm: hive.events().gained.swarm }
  gained.swarm == was.events().gained.swarm + bees
    and hive.events() == Events { ..was.events(), gained }
    and hive.crowded_days() == was.crowded_days()
    and differ_only_in_colony(hive, was)
}

// A swarm takes nothing with it but bees.
spec fn has_same_fittings(hive: Hive, was: Hive) -> Bool {
  hive.keeper == was.keeper
    and hive.place == was.place
    and hive.comb == was.comb
    and hive.feeder == was.feeder
    and identical(hive.work, was.work)
}

// The swarm took the best suitable hive that the earlier ones had left, or there was none.
spec fn chose_well(sent: SwarmReport, earlier: [SwarmReport], hives: [Hive], range: Int) -> Bool {
  origin = hives.get(sent.from_hive - 1)?.place else return false
  number = sent.to_hive else return every at, hive in hives {
    is_taken(at + 1, earlier) or not suits(hive, origin, sent.bees, range)
  }

  home = hives.get(number - 1) else return false
  suits(home, origin, sent.bees, range)
    and not is_taken(number, earlier)
    and every at, hive in hives {
      if suits(hive, origin, sent.bees, range) and not is_taken(at + 1, earlier) {
        is_no_worse(hives, number - 1, at, origin)
      }
    }
}

spec fn is_right_choice(
  choice: Size?,
  hives: [Hive],
  origin: Place,
  bees: Int,
  range: Int,
) -> Bool {
  chosen = choice else return every hive in hives { not suits(hive, origin, bees, range) }
  chosen < hives.size and suits(hives[chosen], origin, bees, range) and every at, hive in hives {
    if suits(hive, origin, bees, range) { is_no_worse(hives, chosen, at, origin) }
  }
}

spec fn suits(hive: Hive, origin: Place, bees: Int, range: Int) -> Bool {
  hive.workers.size == 0 and room(hive) >= bees and squared_gap(origin, hive.place) <= range * range
}

// Whether a swarm likes the hive at position `one` at least as well as the one at `other`.
spec fn is_no_worse(hives: [Hive], one: Int, other: Int, origin: Place) -> Bool {
  first = hives.get(one) else return false
  second = hives.get(other) else return false
  (gap, other_gap) = (squared_gap(origin, first.place), squared_gap(origin, second.place))
  if room(first) != room(second) {
    room(first) > room(second)
  } else if gap != other_gap {
    gap < other_gap
  } else {
    one <= other
  }
}

spec fn room(hive: Hive) -> Int { hive.comb.cells.count(cell => cell is :empty) }
