// The ways in which one colony becomes two.
part of hive

// Moves half of the workers to an empty hive, and swaps these frames for that hive's first ones.
// The queen stays, so the new colony has to rear its own from the brood that it's given.
pub fn Hive.split_into(edit self, edit other: Hive, frames: [FrameNumber]) {
  claim if fails { identical(self, old self) and identical(other, old other) }
  claim is_permutation(@workers + other.workers, old @workers + old other.workers)
  claim is_permutation(@comb.cells + other.comb.cells, old @comb.cells + old other.comb.cells)

  moved = Set.of(frames).keys()
  if not @has_bees() { fail Refusal.hive_is_empty }
  if other.has_bees() { fail Refusal.hive_has_bees }
  if moved.size > other.comb.frames() { fail Refusal.too_many_frames }
  @pull_out(moved)

  for at, number in moved { @comb.swap_frame(number, edit other.comb, at + 1) }
  other.workers = take_half(edit @workers)
  other.queen = :absent
}

// Takes every second worker, so that both halves have bees of all ages.
fn take_half(edit workers: List<Bee>) -> List<Bee> {
  claim is_permutation(workers + result, old workers)
  claim result.size == old workers.size / 2 and workers.size == old workers.size - result.size

  var staying = List<Bee>(), leaving = List<Bee>()
  for at, bee in workers {
    if at % 2 == 0 { staying.push(bee) } else { leaving.push(bee) }
  }

  workers = staying
  leaving
}
