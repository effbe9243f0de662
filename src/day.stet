// A day on the whole meadow. A hive's number is one more than its position among the hives.
import json { Json }
import ./hive { Hive }
import ./meadow { Settings }
import ./nectar { Bloom, Flow }
import ./swarm

// What anyone walking across the meadow could have seen that day.
pub data Report { blooms: List<BloomReport>, swarms: List<SwarmReport>, died_out: List<Int> }
pub data BloomReport { name: Text, drops_offered: Size, drops_gathered: Size }
pub data SwarmReport { from_hive: Int, to_hive: Int?, bees: Size }

pub Report is Json
pub SwarmReport is Json { writes_null = true }

pub fn pass_day(edit hives: List<Hive>, settings: Settings, day: Int) -> Report {
  crews = hives.map(hive => hive.crew())
  flow = nectar.forage(crews, settings.blooms, day, settings.flight_range)

  var died_out = List<Int>()
  for at, edit hive in hives {
    had_bees = hive.has_bees()
    hive.live_day(flow.by_crew[at], settings.development)
    if had_bees and not hive.has_bees() { died_out.push(at + 1) }
  }

  var swarms = List<SwarmReport>()
  for at in 0..hives.size {
    if not hives[at].is_ready_to_swarm() { continue }
    flight = swarm.fly(edit hives, at, settings.swarm_range)
    to_hive = flight.home.map(home => home + 1)
    swarms.push(SwarmReport { from_hive: at + 1, to_hive, bees: flight.bees })
  }

  Report { blooms: open_blooms(settings.blooms, flow, day), swarms, died_out }
}

fn open_blooms(blooms: [Bloom], flow: Flow, day: Int) -> List<BloomReport> {
  var reports = List<BloomReport>()
  for at, bloom in blooms {
    drops_offered = bloom.drops_on(day)
    if drops_offered == 0 { continue }
    reports.push(BloomReport { name: bloom.name, drops_offered, drops_gathered: flow.by_bloom[at] })
  }

  reports
}
