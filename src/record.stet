// A hive's record has a page for each day. A page covers that day's passing, and then the moves
// that were made on that day.
import json { Json }

// These two count workers.
pub data Gained { starter: Size = 0, emerged: Size = 0, swarm: Size = 0, split: Size = 0 }

pub data Lost {
  hunger: Size = 0,
  old_age: Size = 0,
  died_out: Size = 0,
  swarm: Size = 0,
  split: Size = 0,
}

// What has happened to a colony so far today.
pub data Events {
  nectar: Size = 0,
  eggs_laid: Size = 0,
  larvae_lost: Size = 0,
  gained: Gained = Gained {},
  lost: Lost = Lost {},
}

pub type QueenStatus = absent | growing | laying

// A day's events, and what the hive held after them.
pub data Colony {
  nectar: Size,
  eggs_laid: Size,
  larvae_lost: Size,
  gained: Gained,
  lost: Lost,
  eggs: Size,
  larvae: Size,
  pupae: Size,
  nurses: Size,
  foragers: Size,
  honey: Size,
  syrup: Size,
  queen: QueenStatus,
}

pub Colony is Json
