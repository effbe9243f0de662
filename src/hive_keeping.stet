// What a keeper can do with a hive. Whether it's refused never depends on what the comb holds, so
// a refusal is no way to look inside.
part of hive

pub fn Hive.add_box(edit self) {
  claim fails == (old @comb.cells.size >= 4_000)
  claim identical(self, Hive { ..old self, comb: @comb }) and @comb.honey() == (old @comb).honey()

  if @comb.boxes() >= max_boxes { fail Refusal.too_many_boxes }
  @comb.add_box()
}

const feeder_cells = 200
pub type SyrupCells = Int where 1 <= it <= feeder_cells

pub fn Hive.feed(edit self, cells: SyrupCells) {
  claim fails == (old @workers.size == 0 or old @feeder + cells > 200)
  claim @feeder == old @feeder + if succeeds { cells } else { 0 }
  claim identical(self, Hive { ..old self, feeder: @feeder })

  if not @has_bees() { fail Refusal.hive_is_empty }
  if @feeder + cells > feeder_cells { fail Refusal.feeder_would_overflow }
  @feeder += cells
}

// Takes the honey out of these frames, and returns how many cells of it there were.
pub fn Hive.harvest(edit self, frames: [FrameNumber]) -> Size {
  claim if succeeds { result == (old @comb).honey() - @comb.honey() }
  claim only_empties(old @comb.cells, @comb.cells, cell => cell is :food(:honey))
  claim if any number in frames { number > (old @comb).frames() } {
    fails Refusal.no_such_frame
  } else {
    succeeds
  }

  claim if succeeds {
    every at, was in old @comb.cells {
      (@comb.cells[at] != was) == (was is :food(:honey) and is_on(frames, at))
    }
  }

  claim if succeeds { result == honey_on(frames, old @comb.cells) }
  claim identical(self, Hive { ..old self, comb: @comb, pulled_today: @pulled_today })
  claim if succeeds { has_pulled(self, old self, frames) }

  @pull_out(frames)
  var taken = 0
  for done, number in frames {
    invariant every at, was in old @comb.cells {
      (@comb.cells[at] != was) == (was is :food(:honey) and is_on(frames[..done], at))
    }

    taken += @comb.extract_honey(number)
  }

  taken
}

// All that can be seen on one frame.
pub data Frame { number: FrameNumber, cells: List<Cell>, bees: Size, has_queen_cells: Bool }

pub fn Hive.inspect(edit self, frames: [FrameNumber]) -> List<Frame> {
  claim fails == any number in frames { number > @comb.frames() }
  claim if succeeds {
    result.size == frames.size and every at, number in frames {
      result[at].number == number and result[at].cells == @comb.frame(number)
    }
  }

  claim if succeeds {
    every at, number in frames { is_view_of(result[at], old self, number) }
  }

  claim identical(self, Hive { ..old self, pulled_today: @pulled_today })
  claim if succeeds { has_pulled(self, old self, frames) }

  @pull_out(frames)
  frames.map(number => @look_at(number))
}

fn Hive.look_at(self, number: FrameNumber) -> Frame {
  claim is_view_of(result, self, number)

  cells = @comb.frame(number)
  is_making_queen_cells = @queen is :growing(_) or @crowded_days > 0
  Frame {
    number,
    cells,
    bees: @workers.size / @comb.frames(),
    has_queen_cells: is_making_queen_cells and cells.any(cell => cell is :brood(_)),
  }
}

fn Hive.pull_out(edit self, frames: [FrameNumber]) {
  if frames.any(number => number > @comb.frames()) { fail Refusal.no_such_frame }
  @pulled_today.extend(frames)
}
