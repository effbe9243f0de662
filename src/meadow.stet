// A meadow is one class's game.
import json { Json }
import server/store
import ./bee { Development }
import ./nectar { Bloom, SeasonDay }
import ./place { Metres }

pub type MeadowName = Text where 1 <= it.char_count() <= 80
pub const max_blooms = 100
type Blooms = List<Bloom> where it.size <= max_blooms
type DaySeconds = Int where 1 <= it <= 7 * 24 * 3_600

// All that the instructor may set.
pub data Settings {
  name: MeadowName,
  development: Development = Development {},
  blooms: Blooms = [],
  flight_range: Metres = 2_000,
  swarm_range: Metres = 1_000,
  season_days: SeasonDay = 180,
  seconds_per_day: DaySeconds? = 21_600,  // None stops the clock.
}

pub Settings is Json { writes_null = true }

pub data Meadow {
  instructor: Text,
  settings: Settings,
  day: Size = 0,      // How many days have passed.
  day_began: Moment,  // The next day is due one day's length after this.
  is_closed: Bool = false,
} where not is_closed or day >= settings.season_days

pub fn Meadow.is_over(self) -> Bool { @day >= @settings.season_days }

// Returns none while the clock is stopped.
fn Meadow.day_length(self) -> Duration? {
  if @is_over() { none } else { Duration.from_seconds(try @settings.seconds_per_day) }
}

pub fn Meadow.next_day_at(self) -> Moment? {
  claim if @settings.seconds_per_day is some(seconds) and @day < @settings.season_days {
    result == @day_began + 1s * seconds
  } else {
    result is none
  }

  @day_began + try @day_length()
}

// The day that a meadow is on, once the clock has passed every day that's due by `now`.
spec fn day_by_the_clock(meadow: Meadow, now: Moment) -> Int {
  seconds = meadow.settings.seconds_per_day else return meadow.day
  reached = meadow.day + (now - meadow.day_began).micros() / (1_000_000 * seconds)
  max(min(reached, meadow.settings.season_days), meadow.day)
}

// A new pace, or a season that's reopened, starts its next day from now. Days that were already due
// stay due.
pub fn Meadow.change_settings(edit self, take settings: Settings, now: Moment) {
  spec today = day_by_the_clock(old self, now)
  claim @settings == old settings and @day == old @day

  // Unless they stop the clock, new settings neither lose a day that's due nor make another due.
  claim if @settings.seconds_per_day is not none and now >= Moment.epoch() {
    day_by_the_clock(self, now) == max(min(today, @settings.season_days), @day)
  }

  // While the season runs, only a new pace moves the time of the next day.
  claim if @settings.seconds_per_day == old @settings.seconds_per_day
      and today < min(@settings.season_days, old @settings.season_days) {
    @day_began == old @day_began
  }

  (old_length, due) = (@day_length(), @days_due(now))
  had_ended = @day + due >= @settings.season_days
  @settings = settings
  length = @day_length() else return
  if had_ended or length != old_length { @day_began = now - length * due }
}

// How many days the clock has still to make up, as it has just after a restart.
fn Meadow.days_due(self, now: Moment) -> Int {
  length = @day_length() else return 0
  ((now - @day_began) / length).clamp(0, @settings.season_days - @day)
}

pub data MeadowIndexes { instructor: store.Index<Text>, next_day: store.Due }

pub MeadowIndexes is store.Indexes<Text, Meadow> {
  fn add_keys(edit self, _id: Text, meadow: Meadow) {
    @instructor.add(meadow.instructor)
    @next_day.add(meadow.next_day_at())
  }
}

// A member's part in one meadow. The amounts are in cells.
pub data Student { name: Text, honey_harvested: Size = 0, syrup_fed: Size = 0 }

pub fn Student.has_scored(self) -> Bool { @honey_harvested > 0 or @syrup_fed > 0 }

pub data StudentIndexes { member: store.Index<Text> }

pub StudentIndexes is store.Indexes<(Text, Text), Student> {
  fn add_keys(edit self, key: (Text, Text), _student: Student) { @member.add(key.1) }
}
