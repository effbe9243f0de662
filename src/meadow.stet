// A meadow is one class's game.
import json { Json }
import ./bee { Development }
import ./nectar { Bloom }
import ./place { Metres }

pub type MeadowName = Text where 1 <= it.char_count() <= 80
type Blooms = List<Bloom> where it.size <= 100

// All that the instructor may set.
pub data Settings {
  name: MeadowName,
  development: Development = Development {},
  blooms: Blooms = [],
  flight_range: Metres = 2_000,
  swarm_range: Metres = 1_000,
}

pub Settings is Json { writes_null = true }

pub data Meadow { instructor: Text, settings: Settings }
