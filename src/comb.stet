// A hive's comb, cell by cell. Brood fills it from the first frame of the bottom box, and food from
// the last frame of the top box.
import server/store
import ./bee { Bee, Development }

pub const cells_per_frame = 100
pub const frames_per_box = 10
pub const max_boxes = 4
const cells_per_box = cells_per_frame * frames_per_box

pub type FrameNumber = Int where 1 <= it <= max_boxes * frames_per_box

pub type Brood = Bee where not it.is_adult()
pub type Food = honey | syrup

// A cell holds brood or food, and has no way to hold both.
pub type Cell = empty | brood(Brood) | food(Food)

pub fn Cell.is_larva(self) -> Bool { self is :brood(bee) and bee.stage is :larva }

pub type Comb { pub readonly cells: List<Cell> }
pub Comb is store.Row

pub fn Comb.new() -> Comb { Comb { cells: List.filled(cells_per_box, Cell.empty) } }

pub fn Comb.boxes(self) -> Size { @cells.size / cells_per_box }
pub fn Comb.frames(self) -> Size { @cells.size / cells_per_frame }
pub fn Comb.empty_cells(self) -> Size { @cells.count(cell => cell is :empty) }

pub fn Comb.eggs(self) -> Size {
  @cells.count(cell => cell is :brood(bee) and bee.stage is :egg)
}

pub fn Comb.larvae(self) -> Size { @cells.count(cell => cell.is_larva()) }

pub fn Comb.pupae(self) -> Size {
  @cells.count(cell => cell is :brood(bee) and bee.stage is :pupa)
}

pub fn Comb.honey(self) -> Size { @cells.count(cell => cell is :food(:honey)) }
pub fn Comb.syrup(self) -> Size { @cells.count(cell => cell is :food(:syrup)) }

fn first_cell_of(number: FrameNumber) -> Size { (number - 1) * cells_per_frame }

pub fn Comb.frame(self, number: FrameNumber) -> [Cell] {
  claim result == @cells[100 * (number - 1)..100 * number]

  first = first_cell_of(number)
  @cells[first..first + cells_per_frame]
}

pub fn Comb.add_box(edit self) {
  require @boxes() < max_boxes
  claim @cells.size == old @cells.size + 1_000 and @cells[..old @cells.size] == old @cells
  claim every cell in @cells[old @cells.size..] { cell is :empty }
  claim @honey() == (old self).honey()

  @cells.grow_by(cells_per_box, Cell.empty)
}

pub fn Comb.swap_frame(
  edit self,
  number: FrameNumber,
  edit other: Comb,
  other_number: FrameNumber,
) {
  claim is_permutation(@cells + other.cells, old @cells + old other.cells)

  (ours, theirs) = (first_cell_of(number), first_cell_of(other_number))
  for at in 0..cells_per_frame { swap(edit @cells[ours + at], edit other.cells[theirs + at]) }
}

spec fn only_fills_empty_cells(before: [Cell], after: [Cell]) -> Bool {
  after.size == before.size and every at, cell in before { cell is :empty or after[at] == cell }
}

pub spec fn only_empties(before: [Cell], after: [Cell], may_go: fn(Cell) -> Bool) -> Bool {
  after.size == before.size
    and every at, cell in before { after[at] == cell or (may_go(cell) and after[at] is :empty) }
}

// Puts as much of the brood as fits into empty cells.
pub fn Comb.add_brood(edit self, brood: [Bee]) {
  claim only_fills_empty_cells(old @cells, @cells)
  claim every at, was in old @cells {
    @cells[at] == was or (@cells[at] is :brood(bee) and brood.has(bee))
  }

  claim @honey() == (old self).honey()

  var added = 0
  for edit cell in @cells {
    if added < brood.size and cell is :empty {
      cell = :brood(brood[added])
      added += 1
    }
  }
}

// The bees keep this many cells free of food, or a long flow would leave the queen nowhere to lay.
const nest_cells = 400

fn Comb.room_for_food(self) -> Size {
  outside_nest = @cells.count(cell => cell is not :food(_)) - nest_cells
  min(@empty_cells(), max(outside_nest, 0))
}

// Fills up to `wanted` empty cells, and returns how many it filled.
pub fn Comb.store(edit self, food: Food, wanted: Size) -> Size {
  claim only_fills_empty_cells(old @cells, @cells)
  claim every at, was in old @cells { @cells[at] == was or @cells[at] == :food(food) }
  claim result == min(wanted, (old self).room_for_food())
  claim @cells.count(cell => cell is :food(_))
    == (old @cells).count(cell => cell is :food(_)) + result
  claim @cells.count(cell => cell is not :food(_))
    == (old @cells).count(cell => cell is not :food(_)) - result
  claim @empty_cells() == (old self).empty_cells() - result
  claim @honey() == (old self).honey() + if food is :honey { result } else { 0 }

  fitting = min(wanted, @room_for_food())
  var stored = 0
  for at in reverse 0..@cells.size {
    invariant stored == min(fitting, (old @cells)[at..].count(cell => cell is :empty))

    if stored < fitting and @cells[at] is :empty {
      @cells[at] = :food(food)
      stored += 1
    }
  }

  stored
}

// Empties up to `wanted` cells of food, lowest first, and returns how many it emptied.
pub fn Comb.eat(edit self, wanted: Size) -> Size {
  claim only_empties(old @cells, @cells, cell => cell is :food(_))
  claim result == min(wanted, (old @cells).count(cell => cell is :food(_)))

  var eaten = 0
  for edit cell in @cells {
    if eaten < wanted and cell is :food(_) {
      cell = :empty
      eaten += 1
    }
  }

  eaten
}

// Empties one frame's cells of honey, and returns how many there were.
pub fn Comb.extract_honey(edit self, number: FrameNumber) -> Size {
  claim only_empties(old @cells, @cells, cell => cell is :food(:honey))
  claim result == (old self).honey() - @honey()
  claim every at, was in old @cells {
    (@cells[at] != was) == (was is :food(:honey) and at / 100 + 1 == number)
  }

  first = first_cell_of(number)
  var taken = 0
  for at in first..first + cells_per_frame {
    if @cells[at] is :food(:honey) {
      @cells[at] = :empty
      taken += 1
    }
  }

  taken
}

// Ages the brood by a day, and returns the bees that emerged from their cells.
pub fn Comb.age_brood(edit self, times: Development) -> List<Bee> {
  claim @cells.size == old @cells.size
  claim every at, was in old @cells {
    if was is :brood(bee) and bee.next_day(times) is some(older) {
      if older.is_adult() {
        @cells[at] is :empty
      } else {
        @cells[at] is :brood(now) and now == older
      }
    } else {
      @cells[at] == was
    }
  }

  // Just the pupae whose time is up emerge, and they all begin as nurses.
  claim result.size == (old @cells).count(cell => is_due_to_emerge(cell, times))
  claim every bee in result { bee.stage is :nurse and bee.days_in_stage == 0 }

  var emerged = List<Bee>()
  for edit cell in @cells {
    :brood(bee) = cell else continue
    older = bee.next_day(times) else panic("only foragers die of old age")
    if older.is_adult() {
      emerged.push(older)
      cell = :empty
    } else {
      cell = :brood(older)
    }
  }

  emerged
}

pub spec fn is_due_to_emerge(cell: Cell, times: Development) -> Bool {
  cell is :brood(bee) and bee.stage is :pupa and bee.days_in_stage + 1 >= times.pupa
}

// The first `kept` larvae live, and those at the far edge of the nest die.
pub fn Comb.keep_larvae(edit self, kept: Size) {
  claim only_empties(old @cells, @cells, cell => cell.is_larva())
  claim @larvae() == min(kept, (old self).larvae())
  claim every at, was in old @cells {
    if was.is_larva() {
      (@cells[at] == was) == ((old @cells)[..at].count(cell => cell.is_larva()) < kept)
    }
  }

  var seen = 0
  for at, edit cell in @cells {
    invariant seen == (old @cells)[..at].count(was => was.is_larva())
    invariant @cells[..at].count(now => now.is_larva()) == min(kept, seen)

    if not cell.is_larva() { continue }
    seen += 1
    if seen > kept { cell = :empty }
  }
}

pub fn Comb.clear_brood(edit self) {
  claim only_empties(old @cells, @cells, cell => cell is :brood(_))
  claim every cell in @cells { cell is not :brood(_) }
  claim @cells.count(cell => cell is :food(_)) == (old @cells).count(cell => cell is :food(_))
  claim @honey() == (old self).honey()

  for edit cell in @cells {
    if cell is :brood(_) { cell = :empty }
  }
}
