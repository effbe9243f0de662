// The ways in which one colony becomes two.
part of hive

// Moves half of the workers to an empty hive, and swaps these frames for that hive's first ones.
// The queen stays, so the new colony has to rear its own from the brood that it's given.
pub fn Hive.split_into(edit self, edit other: Hive, frames: [FrameNumber]) {
  claim if fails { identical(self, old self) and identical(other, old other) }
  claim is_permutation(@workers + other.workers, old @workers + old other.workers)
  claim is_permutation(@comb.cells + other.comb.cells, old @comb.cells + old other.comb.cells)
  claim @comb.honey() + other.comb.honey() == (old @comb).honey() + (old other.comb).honey()
  claim @feeder == old @feeder and other.feeder == old other.feeder
  claim @queen == old @queen
  claim @workers_at_dawn() == (old self).workers_at_dawn()
    and other.workers_at_dawn() == (old other).workers_at_dawn()
  claim if succeeds {
    other.queen is :absent and has_pulled(self, old self, frames)
  }

  // A split that's allowed does happen.
  claim if old @workers.size == 0 {
    fails Refusal.hive_is_empty
  } else if old other.workers.size > 0 {
    fails Refusal.hive_has_bees
  } else if Set.of(frames).size > (old other.comb).frames() {
    fails Refusal.too_many_frames
  } else if any number in frames { number > (old @comb).frames() } {
    fails Refusal.no_such_frame
  } else {
    succeeds and other.workers.size == old @workers.size / 2
  }

  moved = Set.of(frames).keys()
  if not @has_bees() { fail Refusal.hive_is_empty }
  if other.has_bees() { fail Refusal.hive_has_bees }
  if moved.size > other.comb.frames() { fail Refusal.too_many_frames }
  @pull_out(moved)

  for at, number in moved { @comb.swap_frame(number, edit other.comb, at + 1) }
  other.workers = take_half(edit @workers)
  other.queen = :absent
  @events.lost.split += other.workers.size
  other.events.gained.split += other.workers.size
}

const smallest_crowd = 600
const workers_per_box = 800
const fewest_spare_cells = 50
const crowded_days_to_swarm = 7

fn Hive.is_crowded(self) -> Bool {
  claim result == is_overcrowded(self)

  lacks_room =
    @workers.size > workers_per_box * @comb.boxes() or @comb.empty_cells() < fewest_spare_cells
  lacks_room and @workers.size >= smallest_crowd and @queen is :laying
}

pub fn Hive.is_ready_to_swarm(self) -> Bool {
  claim result == (@workers.size > 0 and @crowded_days >= 7)

  @has_bees() and @crowded_days >= crowded_days_to_swarm
}

// It can't be copied, so it can't settle in two hives.
pub unique type Swarm { pub readonly workers: List<Bee> }

// The queen leaves with half of the workers, and a new one begins to grow.
pub fn Hive.cast_swarm(edit self) -> Swarm {
  @queen = :growing(0)
  @crowded_days = 0
  workers = take_half(edit @workers)
  @events.lost.swarm += workers.size
  Swarm { workers }
}

pub fn Hive.take_in(edit self, take swarm: Swarm) {
  proved require not @has_bees()

  Swarm { workers } = take swarm
  @events.gained.swarm += workers.size
  @workers = workers
  @queen = :laying
}

// Takes every second worker, so that both halves have bees of all ages.
fn take_half(edit workers: List<Bee>) -> List<Bee> {
  claim is_permutation(workers + result, old workers)
  claim result.size == old workers.size / 2 and workers.size == old workers.size - result.size

  var staying = List<Bee>(), leaving = List<Bee>()
  for at, bee in workers {
    if at % 2 == 0 { staying.push(bee) } else { leaving.push(bee) }
  }

  workers = staying
  leaving
}
