// A meadow is one class's game.
import json { Json }
import server/store
import ./bee { Development }
import ./nectar { Bloom }
import ./place { Metres }

pub type MeadowName = Text where 1 <= it.char_count() <= 80
type Blooms = List<Bloom> where it.size <= 100

// All that the instructor may set.
pub data Settings {
  name: MeadowName,
  development: Development = Development {},
  blooms: Blooms = [],
  flight_range: Metres = 2_000,
  swarm_range: Metres = 1_000,
}

pub Settings is Json { writes_null = true }

pub data Meadow { instructor: Text, settings: Settings }

pub data MeadowIndexes { instructor: store.Index<Text> }

pub MeadowIndexes is store.Indexes<Text, Meadow> {
  fn add_keys(edit self, _id: Text, meadow: Meadow) { @instructor.add(meadow.instructor) }
}

// A member's part in one meadow. The amounts are in cells.
pub data Student { name: Text, honey_harvested: Size = 0, syrup_fed: Size = 0 }

pub data StudentIndexes { member: store.Index<Text> }

pub StudentIndexes is store.Indexes<(Text, Text), Student> {
  fn add_keys(edit self, key: (Text, Text), _student: Student) { @member.add(key.1) }
}
