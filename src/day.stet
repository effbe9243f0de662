// A day on the whole meadow. A hive's number is one more than its position among the hives.
import json { Json }
import ./bee { Development }
import ./hive { Hive, is_a_day_later, is_crew_of, is_crowded_only_if_large }
import ./meadow { Settings }
import ./nectar { Bloom, Crew, Flow }
import ./swarm { SwarmReport }

part day_rules

// What anyone walking across the meadow could have seen that day.
pub data Report { blooms: List<BloomReport>, swarms: List<SwarmReport>, died_out: List<Int> }
pub data BloomReport { name: Text, drops_offered: Size, drops_gathered: Size }

pub Report is Json

pub fn pass_day(edit hives: List<Hive>, settings: Settings, day: Int) -> Report {
  claim is_right_day(result, old hives, hives, settings, day)
  claim hives.size == old hives.size
    and every at, was in old hives { hives[at].keeper == was.keeper }
  claim every at, was in old hives { hives[at].workers_at_dawn() == was.workers.size }

  crews = hives.map(hive => hive.crew())
  flow = nectar.forage(crews, settings.blooms, day, settings.flight_range)
  died_out = live_in_each(edit hives, flow.by_crew, settings.development)
  spec evening = hives
  swarms = swarm.send_all(edit hives, settings.swarm_range)
  prove have_lived(evening, old hives, crews, settings, day)
  blooms = open_blooms(settings.blooms, flow, day)
  Report { blooms, swarms, died_out }
}

// Gives each hive its nectar and its day, and returns the numbers of those that died out.
fn live_in_each(edit hives: List<Hive>, drops: [Size], times: Development) -> List<Int> {
  proved require drops.size == hives.size
  claim hives.size == old hives.size
  claim every at, was in old hives { is_a_day_later(hives[at], was, drops[at], times) }
  claim every hive in hives { is_crowded_only_if_large(hive) }
  claim every at, was in old hives { hives[at].keeper == was.keeper }
  claim every at, was in old hives { hives[at].workers_at_dawn() == was.workers.size }
  claim reports_the_dead(result, old hives, hives)

  var died_out = List<Int>()
  for at, edit hive in hives {
    had_bees = hive.has_bees()
    hive.live_day(drops[at], times)
    if had_bees and not hive.has_bees() { died_out.push(at + 1) }
  }

  died_out
}

fn open_blooms(blooms: [Bloom], flow: Flow, day: Int) -> List<BloomReport> {
  proved require flow.by_bloom.size == blooms.size
  spec open = open_positions(blooms, blooms.size, day)
  claim result.size == open.size
  claim every turn, at in open {
    0 <= at < blooms.size and describes(result[turn], blooms[at], flow.by_bloom[at])
  }

  var reports = List<BloomReport>()
  for at, bloom in blooms {
    invariant reports.size == open_positions(blooms, at, day).size
    invariant every turn, done in open_positions(blooms, at, day) {
      0 <= done < at and describes(reports[turn], blooms[done], flow.by_bloom[done])
    }

    drops_offered = bloom.drops_on(day)
    if drops_offered == 0 { continue }
    reports.push(BloomReport { name: bloom.name, drops_offered, drops_gathered: flow.by_bloom[at] })
  }

  reports
}
