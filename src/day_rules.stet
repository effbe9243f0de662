// What a meadow's day has to do, and to report. Only claims use these definitions.
part of day

// The foragers go out, each colony lives a day on its fair share of the nectar, and then the swarms
// leave.
pub spec fn is_right_day(
  report: Report,
  morning: [Hive],
  night: [Hive],
  settings: Settings,
  day: Int,
) -> Bool {
  opaque
  any crews: List<Crew> {
    any evening: List<Hive> {
      have_lived(evening, morning, crews, settings, day)
        and swarm.have_swarmed(night, evening, report.swarms, settings.swarm_range)
        and reports_the_blooms(report.blooms, crews, settings, day)
        and reports_the_dead(report.died_out, morning, evening)
    }
  }
}

spec fn have_lived(
  evening: [Hive],
  morning: [Hive],
  crews: [Crew],
  settings: Settings,
  day: Int,
) -> Bool {
  evening.size == morning.size and crews.size == morning.size and every at, was in morning {
    drops = nectar.income(crews[at], crews, settings.blooms, day, settings.flight_range)
    is_crew_of(crews[at], was) and is_a_day_later(evening[at], was, drops, settings.development)
  }
}

// Which of the first `count` blooms give nectar on this day.
spec fn open_positions(blooms: [Bloom], count: Int, day: Int) -> [Int] {
  range_list(0, count)
    .filter(at => blooms.get(at) is some(bloom) and nectar.offered(bloom, day) > 0)
}

spec fn describes(report: BloomReport, bloom: Bloom, gathered: Int) -> Bool {
  report.name == bloom.name
    and report.drops_offered == bloom.drops_per_day
    and report.drops_gathered == gathered
}

spec fn reports_the_blooms(
  reports: [BloomReport],
  crews: [Crew],
  settings: Settings,
  day: Int,
) -> Bool {
  blooms = settings.blooms
  open = open_positions(blooms, blooms.size, day)
  reports.size == open.size and every turn, at in open {
    blooms.get(at) is some(bloom)
      and describes(
        reports[turn],
        bloom,
        nectar.gathered(bloom, crews, blooms, day, settings.flight_range),
      )
  }
}

spec fn reports_the_dead(numbers: [Int], morning: [Hive], evening: [Hive]) -> Bool {
  evening.size == morning.size and every number: Int {
    numbers.has(number)
      == (1 <= number <= morning.size
        and morning[number - 1].workers.size > 0
        and evening[number - 1].workers.size == 0)
  }
}
