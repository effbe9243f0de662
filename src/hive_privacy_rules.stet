// What privacy.stet means by a hidden frame. It's a part of hive because it compares private
// fields.
part of hive

// Whether two hives are the same, apart from what's in the frames that aren't listed.
pub spec fn differ_only_in_hidden_frames(one: Hive, other: Hive, pulled: [FrameNumber]) -> Bool {
  claim if result {
    honey_on(pulled, one.comb.cells) == honey_on(pulled, other.comb.cells)
  } by {
    same_honey(pulled, one.comb.cells, other.comb.cells)
  }

  claim if result {
    every number in pulled {
      number > one.comb.cells.size / 100
        or one.comb.cells[100 * (number - 1)..100 * number]
          == other.comb.cells[100 * (number - 1)..100 * number]
    }
  }

  identical(one, Hive { ..other, comb: one.comb })
    and one.comb.cells.size == other.comb.cells.size
    and every at, cell in one.comb.cells { not is_on(pulled, at) or other.comb.cells[at] == cell }
}

proof fn same_honey(frames: [FrameNumber], one: [Cell], other: [Cell]) {
  require one.size == other.size
    and every at, cell in one { not is_on(frames, at) or other[at] == cell }

  claim honey_on(frames, one) == honey_on(frames, other)

  if one.size > 0 {
    same_honey(frames, one[..one.size - 1], other[..one.size - 1])
  }
}
