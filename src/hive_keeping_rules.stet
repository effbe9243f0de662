// What a keeper's moves take and show. Only claims use these definitions.
part of hive

spec fn is_on(frames: [FrameNumber], cell_position: Int) -> Bool {
  any number in frames { number == cell_position / 100 + 1 }
}

pub spec fn honey_on(frames: [FrameNumber], cells: [Cell]) -> Int {
  if cells.size == 0 { return 0 }
  last = cells.size - 1
  honey_on(frames, cells[..last]) + Int(is_on(frames, last) and cells[last] is :food(:honey))
}

spec fn is_view_of(frame: Frame, hive: Hive, number: Int) -> Bool {
  0 < number <= hive.comb.cells.size / 100
    and frame.number == number
    and frame.cells == hive.comb.cells[100 * (number - 1)..100 * number]
    and frame.bees == hive.workers.size / (hive.comb.cells.size / 100)
    and frame.has_queen_cells
      == ((hive.queen is :growing(_) or hive.crowded_days > 0)
        and any cell in frame.cells { cell is :brood(_) })
}

// Whether just these frames were added to those that disturb today's foraging.
spec fn has_pulled(after: Hive, before: Hive, frames: [FrameNumber]) -> Bool {
  every number: FrameNumber {
    after.pulled_today.has(number) == (before.pulled_today.has(number) or frames.has(number))
  }
}
