// The hives that tests of the game's pure code begin with. Each is `x` metres along the meadow's
// edge.
import ./bee { Development }
import ./hive { Hive }
import ./place { Metres, Place }

pub fn empty_hive(keeper: Str = "ann", x: Metres = 0, boxes: Int = 1) -> Hive {
  var hive = Hive(keeper, Place { x, y: 0 })
  for _ in 1..boxes {
    hive.add_box() catch _ { panic("a hive takes up to four boxes") }
  }

  hive
}

// A hive that has just been given a starter colony, with the usual development times.
pub fn starter(x: Metres = 0, boxes: Int = 1) -> Hive {
  var hive = empty_hive(x: x, boxes: boxes)
  hive.stock(Development {}) catch _ { panic("a new hive is empty") }
  hive
}
