// What a meadow's day has to do, and to report. Only claims use these definitions.
part of day

// The foragers go out, each colony lives a day on its fair share of the nectar, and then the swarms
// leave.
pub spec fn is_right_day(
  report: Report,
  morning: [Hive],
  night: [Hive],
  settings: Settings,
  day: Int,
) -> Bool {
  opaque
  any crews: List<Crew> {
    any evening: List<Hive> {
      have_lived(evening, morning, crews, settings, day)
        and have_swarmed(night, evening, report.swarms, settings.swarm_range)
        and reports_the_blooms(report.blooms, crews, settings, day)
        and reports_the_dead(report.died_out, morning, evening)
    }
  }
}

spec fn have_lived(
  evening: [Hive],
  morning: [Hive],
  crews: [Crew],
  settings: Settings,
  day: Int,
) -> Bool {
  evening.size == morning.size and crews.size == morning.size and every at, was in morning {
    drops = nectar.income(crews[at], crews, settings.blooms, day, settings.flight_range)
    is_crew_of(crews[at], was) and is_a_day_later(evening[at], was, drops, settings.development)
  }
}

// Which of the first `count` blooms give nectar on this day.
spec fn open_positions(blooms: [Bloom], count: Int, day: Int) -> [Int] {
  range_list(0, count)
    .filter(at => blooms.get(at) is some(bloom) and nectar.offered(bloom, day) > 0)
}

spec fn describes(report: BloomReport, bloom: Bloom, gathered: Int) -> Bool {
  report.name == bloom.name
    and report.drops_offered == bloom.drops_per_day
    and report.drops_gathered == gathered
}

spec fn reports_the_blooms(
  reports: [BloomReport],
  crews: [Crew],
  settings: Settings,
  day: Int,
) -> Bool {
  blooms = settings.blooms
  open = open_positions(blooms, blooms.size, day)
  reports.size == open.size and every turn, at in open {
    blooms.get(at) is some(bloom)
      and describes(
        reports[turn],
        bloom,
        nectar.gathered(bloom, crews, blooms, day, settings.flight_range),
      )
  }
}

spec fn reports_the_dead(numbers: [Int], morning: [Hive], evening: [Hive]) -> Bool {
  evening.size == morning.size and every number: Int {
    numbers.has(number)
      == (1 <= number <= morning.size
        and morning[number - 1].workers.size > 0
        and evening[number - 1].workers.size == 0)
  }
}

// Every colony that was ready has swarmed, lowest first, just as reported, and nothing else moved.
spec fn have_swarmed(after: [Hive], before: [Hive], swarms: [SwarmReport], range: Int) -> Bool {
  after.size == before.size
    and swarms.map(sent => sent.from_hive) == ready_numbers(before, before.size)
    and every sent in swarms { has_moved(sent, before, after) }
    and every turn, sent in swarms { chose_well(sent, swarms[..turn], before, range) }
    and every at, was in before { swarm.has_same_fittings(after[at], was) }
    and every at, was in before {
      was.is_ready_to_swarm() or is_taken(at + 1, swarms) or identical(after[at], was)
    }
}

// Which of the first `count` hives are ready to swarm.
spec fn ready_numbers(hives: [Hive], count: Int) -> [Int] {
  range_list(1, count + 1)
    .filter(number => hives.get(number - 1) is some(hive) and hive.is_ready_to_swarm())
}

spec fn is_taken(number: Int, swarms: [SwarmReport]) -> Bool {
  any sent in swarms { sent.to_hive is some(home) and home == number }
}

// The colony lost its queen and half of its workers, and if they settled, those very bees are in
// the new hive. Both hives keep the rest of their day.
spec fn has_moved(sent: SwarmReport, before: [Hive], after: [Hive]) -> Bool {
  colony = before.get(sent.from_hive - 1) else return false
  stayed = after.get(sent.from_hive - 1) else return false
  sent.bees == colony.workers.size / 2
    and stayed.workers.size == colony.workers.size - sent.bees
    and not stayed.is_ready_to_swarm()
    and stayed.queen is :growing(0)
    and is_left_by_swarm(stayed, colony, sent.bees)
    and if sent.to_hive is some(number) {
      after.get(number - 1) is some(home)
        and is_permutation(stayed.workers + home.workers, colony.workers)
        and home.queen is :laying
        and before.get(number - 1) is some(empty)
        and is_joined_by_swarm(home, empty, sent.bees)
    }
}

// The swarm took the best suitable hive that the earlier ones had left, or there was none.
spec fn chose_well(sent: SwarmReport, earlier: [SwarmReport], hives: [Hive], range: Int) -> Bool {
  origin = hives.get(sent.from_hive - 1)?.place else return false
  number = sent.to_hive else return every at, hive in hives {
    is_taken(at + 1, earlier) or not swarm.suits(hive, origin, sent.bees, range)
  }

  home = hives.get(number - 1) else return false
  swarm.suits(home, origin, sent.bees, range)
    and not is_taken(number, earlier)
    and every at, hive in hives {
      if swarm.suits(hive, origin, sent.bees, range) and not is_taken(at + 1, earlier) {
        swarm.is_no_worse(hives, number - 1, at, origin)
      }
    }
}
