// How a frame that's pulled out is shown to its keeper.
import json { Json }
import ./comb { Cell }
import ./hive { Frame }
import ./record { SeenFrame }

const cells_per_row = 20

// `cells` counts each kind of cell that's there, and `rows` draws them.
pub data FrameView {
  number: Int,
  bees: Size,
  has_queen_cells: Bool,
  cells: Map<Text, Int>,
  rows: List<Text>,
}

pub FrameView is Json

pub fn FrameView.new(frame: Frame) -> FrameView {
  var cells = Map<Text, Int>()
  for cell in frame.cells { cells.increment(kind(cell)) }

  FrameView {
    number: frame.number,
    bees: frame.bees,
    has_queen_cells: frame.has_queen_cells,
    cells,
    rows: frame.cells.chunks(cells_per_row).map(row => row.map(symbol).join("")),
  }
}

pub fn FrameView.without_rows(self) -> SeenFrame {
  SeenFrame { number: @number, bees: @bees, has_queen_cells: @has_queen_cells, cells: @cells }
}

fn kind(cell: Cell) -> Text {
  match cell {
    :empty => "empty"
    :brood(bee) => bee.stage.name
    :food(food) => food.name
  }
}

// Brood is drawn as its initial in lower case, and food as its initial in upper case.
fn symbol(cell: Cell) -> Text {
  match cell {
    :empty => "."
    :brood(bee) => bee.stage.name.first_bytes(1)
    :food(food) => food.name.first_bytes(1).upper_ascii()
  }
}
