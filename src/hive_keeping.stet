// What a keeper can do with a hive. Whether it's refused never depends on what the comb holds, so
// a refusal is no way to look inside.
part of hive

pub fn Hive.add_box(edit self) {
  claim fails == (old @comb.cells.size >= 4_000)
  claim identical(self, Hive { ..old self, comb: @comb }) and @comb.honey() == (old @comb).honey()

  if @comb.boxes() >= max_boxes { fail Refusal.too_many_boxes }
  @comb.add_box()
}

const feeder_cells = 200
pub type SyrupCells = Int where 1 <= it <= feeder_cells

pub fn Hive.feed(edit self, cells: SyrupCells) {
  claim fails == (old @workers.size == 0 or old @feeder + cells > 200)
  claim @feeder == old @feeder + if succeeds { cells } else { 0 }
  claim identical(self, Hive { ..old self, feeder: @feeder })

  if not @has_bees() { fail Refusal.hive_is_empty }
  if @feeder + cells > feeder_cells { fail Refusal.feeder_would_overflow }
  @feeder += cells
}

// Takes the honey out of these frames, and returns how many cells of it there were.
pub fn Hive.harvest(edit self, frames: [FrameNumber]) -> Size {
  claim if succeeds { result == (old @comb).honey() - @comb.honey() }
  claim only_empties(old @comb.cells, @comb.cells, cell => cell is :food(:honey))
  claim if any number in frames { number > (old @comb).frames() } {
    fails Refusal.no_such_frame
  } else {
    succeeds
  }

  claim if succeeds {
    every at, was in old @comb.cells {
      (@comb.cells[at] != was) == (was is :food(:honey) and is_on(frames, at))
    }
  }

  claim if succeeds { result == honey_on(frames, old @comb.cells) }
  claim identical(self, Hive { ..old self, comb: @comb, pulled_today: @pulled_today })
  claim if succeeds { has_pulled(self, old self, frames) }

  @pull_out(frames)
  var taken = 0
  for done, number in frames {
    invariant every at, was in old @comb.cells {
      (@comb.cells[at] != was) == (was is :food(:honey) and is_on(frames[..done], at))
    }

    taken += @comb.extract_honey(number)
  }

  taken
}

spec fn is_on(frames: [FrameNumber], cell_position: Int) -> Bool {
  any number in frames { number == cell_position / 100 + 1 }
}

pub spec fn honey_on(frames: [FrameNumber], cells: [Cell]) -> Int {
  if cells.size == 0 { return 0 }
  last = cells.size - 1
  honey_on(frames, cells[..last]) + Int(is_on(frames, last) and cells[last] is :food(:honey))
}

proof fn same_honey(frames: [FrameNumber], one: [Cell], other: [Cell]) {
  require one.size == other.size
    and every at, cell in one { not is_on(frames, at) or other[at] == cell }

  claim honey_on(frames, one) == honey_on(frames, other)

  if one.size > 0 {
    same_honey(frames, one[..one.size - 1], other[..one.size - 1])
  }
}

// All that can be seen on one frame.
pub data Frame { number: FrameNumber, cells: List<Cell>, bees: Size, has_queen_cells: Bool }

pub fn Hive.inspect(edit self, frames: [FrameNumber]) -> List<Frame> {
  claim fails == any number in frames { number > @comb.frames() }
  claim if succeeds {
    result.size == frames.size and every at, number in frames {
      result[at].number == number and result[at].cells == @comb.frame(number)
    }
  }

  claim if succeeds {
    every at, number in frames { is_view_of(result[at], old self, number) }
  }

  claim identical(self, Hive { ..old self, pulled_today: @pulled_today })
  claim if succeeds { has_pulled(self, old self, frames) }

  @pull_out(frames)
  frames.map(number => @look_at(number))
}

spec fn is_view_of(frame: Frame, hive: Hive, number: Int) -> Bool {
  0 < number <= hive.comb.cells.size / 100
    and frame.number == number
    and frame.cells == hive.comb.cells[100 * (number - 1)..100 * number]
    and frame.bees == hive.workers.size / (hive.comb.cells.size / 100)
    and frame.has_queen_cells
      == ((hive.queen is :growing(_) or hive.crowded_days > 0)
        and any cell in frame.cells { cell is :brood(_) })
}

fn Hive.look_at(self, number: FrameNumber) -> Frame {
  claim is_view_of(result, self, number)

  cells = @comb.frame(number)
  is_making_queen_cells = @queen is :growing(_) or @crowded_days > 0
  Frame {
    number,
    cells,
    bees: @workers.size / @comb.frames(),
    has_queen_cells: is_making_queen_cells and cells.any(cell => cell is :brood(_)),
  }
}

// Whether two hives are the same, apart from what's in the frames that aren't listed.
pub spec fn differ_only_in_hidden_frames(one: Hive, other: Hive, pulled: [FrameNumber]) -> Bool {
  claim if result {
    honey_on(pulled, one.comb.cells) == honey_on(pulled, other.comb.cells)
  } by {
    same_honey(pulled, one.comb.cells, other.comb.cells)
  }

  claim if result {
    every number in pulled {
      number > one.comb.cells.size / 100
        or one.comb.cells[100 * (number - 1)..100 * number]
          == other.comb.cells[100 * (number - 1)..100 * number]
    }
  }

  identical(one, Hive { ..other, comb: one.comb })
    and one.comb.cells.size == other.comb.cells.size
    and every at, cell in one.comb.cells { not is_on(pulled, at) or other.comb.cells[at] == cell }
}

// A frame looks the same whatever the other frames hold.
pub proof fn other_frames_stay_hidden(one: Hive, other: Hive, number: FrameNumber) {
  require identical(one, Hive { ..other, comb: one.comb })
  require number <= one.comb.frames() and one.comb.frames() == other.comb.frames()
  require one.comb.frame(number) == other.comb.frame(number)
  claim one.look_at(number) == other.look_at(number)
}

// Whether just these frames were added to those that disturb today's foraging.
spec fn has_pulled(after: Hive, before: Hive, frames: [FrameNumber]) -> Bool {
  every number: FrameNumber {
    after.pulled_today.has(number) == (before.pulled_today.has(number) or frames.has(number))
  }
}

fn Hive.pull_out(edit self, frames: [FrameNumber]) {
  if frames.any(number => number > @comb.frames()) { fail Refusal.no_such_frame }
  @pulled_today.extend(frames)
}

const percent_grounded_per_frame = 2

// The foragers that fly today. Each frame that was pulled out keeps some of them at home.
pub fn Hive.crew(self) -> Crew {
  claim is_crew_of(result, self)

  percent_flying = 100 - percent_grounded_per_frame * @pulled_today.size
  Crew { home: @place, foragers: @duties().foragers * percent_flying / 100 }
}
