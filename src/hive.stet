// A hive, and the colony that may live in it.
import server/store
import ./bee { Bee, Development, whole_life }
import ./comb { Cell, Comb, FrameNumber, is_due_to_emerge, max_boxes, only_empties }
import ./nectar { Crew }
import ./place { Place }
import ./record { Colony, Events, Gained, Lost, Page, QueenStatus, Work }

part hive_day, hive_dividing, hive_keeping, hive_record
part hive_day_rules, hive_keeping_rules, hive_privacy_rules

pub type Queen = absent | growing(days: Size) | laying

pub type Hive {
  pub readonly keeper: Text,
  pub readonly place: Place,
  pub readonly comb: Comb,
  pub readonly workers: List<Bee> = [],  // The oldest come first.
  pub readonly queen: Queen = :absent,
  pub readonly feeder: Size = 0,  // Syrup, in cells.
  pulled_today: Set<FrameNumber> = Set(),
  crowded_days: Size = 0,  // How many days in a row it has been crowded.
  loose_drops: Size = 0,   // Food that the bees carry, since it doesn't fill a cell.

  // These are for today's page of the record. The moves in moves.stet fill in `work`.
  pub work: Work = Work {},
  events: Events = Events {},
}

pub Hive is store.Row

pub type Refusal =
  | hive_has_bees
  | keeper_has_bees
  | hive_is_empty
  | too_many_boxes
  | feeder_would_overflow
  | no_such_frame
  | too_many_frames

pub fn Hive.new(keeper: Str, place: Place) -> Hive { Hive { keeper, place, comb: Comb() } }

pub fn Hive.has_bees(self) -> Bool { not @workers.is_empty() }

// These three let other modules' claims speak of the private fields, which their code can't read.
pub spec fn Hive.events(self) -> Events { @events }
pub spec fn Hive.crowded_days(self) -> Int { @crowded_days }

pub spec fn differ_only_in_colony(one: Hive, other: Hive) -> Bool {
  Hive { workers, queen, crowded_days, events, .. } = one
  identical(one, Hive { ..other, workers, queen, crowded_days, events })
}

const starter_workers = 400
const starter_brood = 200
const starter_syrup = 300

// Installs a starter colony, with workers and brood of all ages. Its food is syrup, so that it
// can't be harvested.
pub fn Hive.stock(edit self, times: Development) {
  claim fails == (old self).has_bees()
  claim if fails { identical(self, old self) } else { @workers.size == 400 }
  claim @workers_at_dawn() == (old self).workers_at_dawn()
  claim @comb.honey() == (old @comb).honey() and @feeder == old @feeder

  if @has_bees() { fail Refusal.hive_has_bees }

  ages = whole_life(times).reversed()
  @workers = spread_over(ages.filter(bee => bee.is_adult()), starter_workers)
  @events.gained.starter += @workers.size
  @comb.add_brood(spread_over(ages.filter(bee => not bee.is_adult()), starter_brood))
  _ = @comb.store(:syrup, starter_syrup)
  @queen = :laying
}

fn spread_over(ages: [Bee], count: Size) -> List<Bee> {
  List.filled_by(count, at => ages[at * ages.size / count])
}
