// One worker's life. Other modules can only get a Bee by laying an egg and letting days pass, so
// the claims here cover every bee in the game.
import json { Json }
import server/store

pub type Stage = egg | larva | pupa | nurse | forager

pub const longest_stage = 60
pub type StageDays = Int where 1 <= it <= longest_stage

// How many days a worker spends in each stage, and how many it takes to rear a queen.
pub data Development {
  egg: StageDays = 3,
  larva: StageDays = 6,
  pupa: StageDays = 12,
  nurse: StageDays = 20,
  forager: StageDays = 20,
  queen: StageDays = 16,
}

pub Development is Json

pub fn Development.days_as(self, stage: Stage) -> StageDays {
  match stage {
    :egg => @egg
    :larva => @larva
    :pupa => @pupa
    :nurse => @nurse
    :forager => @forager
  }
}

type DaysInStage = u8 where it < longest_stage

pub type Bee { pub readonly stage: Stage, pub readonly days_in_stage: DaysInStage }
pub Bee is store.Row

pub fn Bee.laid() -> Bee {
  claim result.stage is :egg and result.days_in_stage == 0

  Bee { stage: :egg, days_in_stage: 0 }
}

pub fn Bee.is_adult(self) -> Bool { @stage is :nurse | :forager }

table stage_after(stage: Stage) -> Stage? {
  :egg     => :larva
  :larva   => :pupa
  :pupa    => :nurse
  :nurse   => :forager
  :forager => none
}

// The days since the egg was laid, if the development times haven't changed since then.
spec fn age(bee: Bee, times: Development) -> Int {
  Int(bee.days_in_stage) + match bee.stage {
    :egg => 0
    :larva => times.egg
    :pupa => times.egg + times.larva
    :nurse => times.egg + times.larva + times.pupa
    :forager => times.egg + times.larva + times.pupa + times.nurse
  }
}

// Returns the bee a day later, or none if she has died of old age.
pub fn Bee.next_day(self, times: Development) -> Bee? {
  // She moves on by exactly one stage, and only once she has spent the whole time in this one.
  claim if @days_in_stage + 1 < times.days_as(@stage) {
    result is some(next) and next.stage == @stage and next.days_in_stage == @days_in_stage + 1
  } else if @stage is :forager {
    result is none
  } else {
    result is some(next) and Int(next.stage) == Int(@stage) + 1 and next.days_in_stage == 0
  }

  // Nobody gains more than a day in a day, even if the times were shortened overnight.
  claim if result is some(next) { age(next, times) <= age(self, times) + 1 }

  if @days_in_stage + 1 < times.days_as(@stage) {
    return Bee { stage: @stage, days_in_stage: @days_in_stage + 1 }
  }

  Bee { stage: try stage_after(@stage), days_in_stage: 0 }
}

// One bee as she is on each day of her life.
pub fn whole_life(times: Development) -> List<Bee> {
  var days = List<Bee>(), bee = Bee.laid()
  loop {
    days.push(bee)
    bee = bee.next_day(times) else return days
  }
}
