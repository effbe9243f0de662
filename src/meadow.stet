// A meadow is one class's game.
import json { Json }
import ./bee { Development }

pub type MeadowName = Text where 1 <= it.char_count() <= 80

// All that the instructor may set.
pub data Settings { name: MeadowName, development: Development = Development {} }
pub Settings is Json { writes_null = true }

pub data Meadow { instructor: Text, settings: Settings }
