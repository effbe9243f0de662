// Where hives and blooms are. The meadow is a square, measured in metres from one corner.
import json { Json }

pub type Metres = Int where 0 <= it <= 10_000

pub data Place { x: Metres, y: Metres }
pub Place is Json

pub spec fn squared_gap(a: Place, b: Place) -> Int {
  (a.x - b.x) * (a.x - b.x) + (a.y - b.y) * (a.y - b.y)
}

pub fn Place.squared_distance(self, other: Place) -> Size {
  claim result == squared_gap(self, other)

  (across, along) = ((@x - other.x).abs(), (@y - other.y).abs())
  across * across + along * along
}

pub fn Place.is_within(self, range: Metres, other: Place) -> Bool {
  claim result
    == ((@x - other.x) * (@x - other.x) + (@y - other.y) * (@y - other.y) <= range * range)

  @squared_distance(other) <= range * range
}
