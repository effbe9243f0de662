// A hive's record has a page for each day. A page covers that day's passing, and then the moves
// that were made on that day.
import json { Json }

// A frame as an inspection showed it.
pub data SeenFrame { number: Int, bees: Size, has_queen_cells: Bool, cells: Map<Text, Int> }

// What a keeper did and saw. They may read it at any time, so it's made only from their own
// requests and the replies to them. Each list is in order of number.
pub data Work {
  starter: Bool = false,
  boxes_added: Size = 0,
  syrup_fed: Size = 0,
  honey_harvested: Size = 0,
  split_into: List<Int> = [],
  split_from: List<Int> = [],
  seen: List<SeenFrame> = [],
}

pub Work is Json

pub fn Work.note_split_into(edit self, number: Int) { add_in_order(edit @split_into, number) }
pub fn Work.note_split_from(edit self, number: Int) { add_in_order(edit @split_from, number) }

fn add_in_order(edit numbers: List<Int>, number: Int) {
  numbers.push_unique(number)
  numbers.sort()
}

// A frame's last inspection takes the place of any earlier one.
pub fn Work.note_seen(edit self, frames: [SeenFrame]) {
  earlier = @seen.filter(seen => not frames.any(frame => frame.number == seen.number))
  @seen = (earlier + frames).sorted_by(frame => frame.number)
}

// These two count workers.
pub data Gained { starter: Size = 0, emerged: Size = 0, swarm: Size = 0, split: Size = 0 }

pub data Lost {
  hunger: Size = 0,
  old_age: Size = 0,
  died_out: Size = 0,
  swarm: Size = 0,
  split: Size = 0,
}

pub fn Gained.total(self) -> Int { @starter + @emerged + @swarm + @split }
pub fn Lost.total(self) -> Int { @hunger + @old_age + @died_out + @swarm + @split }

// What has happened to a colony so far today.
pub data Events {
  nectar: Size = 0,
  eggs_laid: Size = 0,
  larvae_lost: Size = 0,
  gained: Gained = Gained {},
  lost: Lost = Lost {},
}

pub type QueenStatus = absent | growing | laying

// A day's events, and what the hive held after them.
pub data Colony {
  nectar: Size,
  eggs_laid: Size,
  larvae_lost: Size,
  gained: Gained,
  lost: Lost,
  eggs: Size,
  larvae: Size,
  pupae: Size,
  nurses: Size,
  foragers: Size,
  honey: Size,
  syrup: Size,
  queen: QueenStatus,
}

pub Colony is Json

pub data Page { work: Work, colony: Colony }
