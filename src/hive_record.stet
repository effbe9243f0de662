// Today's page of a hive's record. Its counts are taken from the hive whenever they're asked for.
part of hive

pub fn Hive.page(self) -> Page {
  claim result.colony.nectar == @events.nectar and result.colony.larvae_lost == @events.larvae_lost
  claim result.colony.gained == @events.gained and result.colony.lost == @events.lost

  Page { work: @work, colony: @colony() }
}

// How many workers yesterday's page must have ended with, if today's books are to balance.
pub fn Hive.workers_at_dawn(self) -> Int {
  @workers.size - @events.gained.total() + @events.lost.total()
}

pub fn Hive.colony(self) -> Colony {
  claim result.nurses + result.foragers == @workers.size
  claim result.nurses + result.foragers
    == @workers_at_dawn() + result.gained.total() - result.lost.total()

  Events { nectar, eggs_laid, larvae_lost, gained, lost } = @events
  foragers = @workers.count(bee => bee.stage is :forager)
  Colony {
    nectar,
    eggs_laid,
    larvae_lost,
    gained,
    lost,
    eggs: @comb.eggs(),
    larvae: @comb.larvae(),
    pupae: @comb.pupae(),
    nurses: @workers.size - foragers,
    foragers,
    honey: @comb.honey(),
    syrup: @comb.syrup(),
    queen: status_of(@queen),
  }
}

table status_of(queen: Queen) -> QueenStatus {
  :absent     => :absent
  :growing(_) => :growing
  :laying     => :laying
}
