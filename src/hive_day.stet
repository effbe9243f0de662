// A day in one colony.
part of hive

pub const drops_per_cell = 100
const drops_per_worker = 1
const drops_per_larva = 2
const drops_to_warm_a_box = 100
const missing_drops_per_death = 4
const syrup_cells_stored_per_day = 30

const max_eggs_per_day = 30
const workers_per_egg = 15
const smallest_colony = 20

pub data Duties { nurses: Size, foragers: Size }

// Young workers nurse. Each larva needs a nurse, so foragers stay home if there are too few.
pub fn Hive.duties(self) -> Duties {
  claim result.nurses + result.foragers == @workers.size
  claim result.foragers <= @workers.count(bee => bee.stage is :forager)
  claim result.foragers == 0 or result.nurses >= @comb.larvae()
  claim result.foragers == @workers.count(bee => bee.stage is :forager)
    or result.nurses <= @comb.larvae()

  not_needed_at_home = max(@workers.size - @comb.larvae(), 0)
  foragers = min(@workers.count(bee => bee.stage is :forager), not_needed_at_home)
  Duties { nurses: @workers.size - foragers, foragers }
}

const percent_grounded_per_frame = 2

// The foragers that fly today. Each frame that was pulled out keeps some of them at home.
pub fn Hive.crew(self) -> Crew {
  claim is_crew_of(result, self)

  percent_flying = 100 - percent_grounded_per_frame * @pulled_today.size
  Crew { home: @place, foragers: @duties().foragers * percent_flying / 100 }
}

// Passes a day in which the foragers brought home `nectar` drops.
pub fn Hive.live_day(edit self, nectar: Size, times: Development) {
  claim is_a_day_later(self, old self, nectar, times)
  claim is_crowded_only_if_large(self)
  claim @workers_at_dawn() == old @workers.size

  // It takes a finished pupa to gain a worker, and a finished nurse to gain a forager.
  claim @workers.size
    <= old @workers.size + (old @comb.cells).count(cell => is_due_to_emerge(cell, times))
  claim @workers.count(bee => bee.stage is :forager)
    <= (old @workers).count(bee => may_forage_tomorrow(bee, times))

  spec hunger = missing_food(self, nectar)
  @pulled_today.clear()
  @work = Work {}
  @events = Events { nectar }
  if not @has_bees() { return @clear_colony() }

  @rear_queen(times)
  missing_drops = @nurse_and_eat(nectar)
  prove missing_drops == hunger
  prove emerging(self, times) == emerging(old self, times)
  (older, emerged) = (a_day_older(@workers, times), @comb.age_brood(times))
  @events.lost.old_age = @workers.size - older.size
  @events.gained.emerged = emerged.size
  @workers = older + emerged
  prove has_workers_of(self, old self, hunger, times)
  prove has_brood_of(self, old self, hunger, times)
  prove lives_on(old self, hunger, times) == (@workers.size >= smallest_colony)
  prove stores(self) == max(stores(old self) + nectar - appetite(old self), 0)
  prove @comb.honey() <= (old @comb).honey()
  if @workers.size < smallest_colony {
    @die_out()
    prove records_its_day(self, old self, nectar, times)
    prove food_adds_up(self, old self, nectar)
    return
  }

  if @queen is :laying and missing_drops == 0 { @lay_eggs() }
  prove has_brood_of(self, old self, hunger, times)
  prove has_no_other_brood(self, old self, times)
  prove stores(self) == max(stores(old self) + nectar - appetite(old self), 0)
  prove @comb.honey() <= (old @comb).honey()
  @store_food()
  @crowded_days = if @is_crowded() { @crowded_days + 1 } else { 0 }
  prove keeps_its_bees(self, old self, nectar, times)
  prove has_no_other_brood(self, old self, times)
  prove food_adds_up(self, old self, nectar)
  prove records_its_day(self, old self, nectar, times)
  prove keeps_its_queen(self, old self, times) and lays_only_if_able(self, old self, nectar)
}

// Returns how many drops the colony lacks. Those that go without a nurse or without food die.
fn Hive.nurse_and_eat(edit self, nectar: Size) -> Size {
  claim result == missing_food(old self, nectar)
  claim @workers == after_hunger(old @workers, result)
  claim only_empties(old @comb.cells, @comb.cells, cell => is_larva(cell) or cell is :food(_))
  claim every at, was in old @comb.cells {
    if is_larva(was) {
      (@comb.cells[at] == was) == is_cared_for(old self, at, result)
    }
  }

  claim stores(self) == max(stores(old self) + nectar - appetite(old self), 0)
  claim @loose_drops < 100 or @loose_drops <= old @loose_drops + nectar - appetite(old self)
  claim @feeder <= old @feeder and @comb.honey() <= (old @comb).honey()
  claim @events.larvae_lost
    == (old @comb.cells).count(is_larva)
      - if result > 0 { 0 } else { min((old @comb.cells).count(is_larva), old @workers.size) }

  larvae = @comb.larvae()
  @comb.keep_larvae(@duties().nurses)
  prove @comb.cells.count(is_larva) == min((old @comb.cells).count(is_larva), @workers.size)
  prove stores(self) == stores(old self)
  prove every at, was in old @comb.cells {
    if is_larva(was) { (@comb.cells[at] == was) == is_cared_for(old self, at, 0) }
  }

  missing_drops = @eat(nectar)
  if missing_drops > 0 { @starve(missing_drops) }
  @events.larvae_lost = larvae - @comb.larvae()
  missing_drops
}

fn a_day_older(workers: [Bee], times: Development) -> List<Bee> {
  claim result.size <= workers.size
  claim result == workers.filter_map(bee => bee.next_day(times))
  claim result.count(bee => bee.stage is :forager)
    <= workers.count(bee => may_forage_tomorrow(bee, times))

  workers.filter_map(bee => bee.next_day(times))
}

// The bees eat fresh nectar, then from the feeder, then their stores. Returns how many drops they
// still lack.
fn Hive.eat(edit self, nectar: Size) -> Size {
  claim result
    == max(upkeep(old self, (old @comb.cells).count(is_larva)) - nectar - stores(old self), 0)
  claim only_empties(old @comb.cells, @comb.cells, cell => cell is :food(_))
  claim stores(self)
    == max(stores(old self) + nectar - upkeep(old self, (old @comb.cells).count(is_larva)), 0)

  needed = @workers.size * drops_per_worker
    + @comb.larvae() * drops_per_larva
    + @comb.boxes() * drops_to_warm_a_box

  var balance = @loose_drops + nectar - needed
  if balance < 0 {
    drunk = min((-balance).ceil_div(drops_per_cell), @feeder)
    @feeder -= drunk
    balance += drops_per_cell * drunk
  }

  if balance < 0 {
    balance += drops_per_cell * @comb.eat((-balance).ceil_div(drops_per_cell))
  }

  @loose_drops = max(balance, 0)
  max(-balance, 0)
}

// Hunger kills all the larvae, and the oldest workers.
fn Hive.starve(edit self, missing_drops: Size) {
  @comb.keep_larvae(0)
  starved = min(missing_drops.ceil_div(missing_drops_per_death), @workers.size)
  @workers.remove_range(0, starved)
  @events.lost.hunger = starved
}

// The day's spare nectar is left in the comb, with the rest of the food.
fn Hive.die_out(edit self) {
  claim 0 <= stores(old self) - stores(self) <= old @loose_drops
  claim stores(old self) - stores(self) < 100 or is_full(@comb.cells)
  claim 100 * (@comb.honey() - (old @comb).honey()) <= old @loose_drops

  spare_cells = @loose_drops / drops_per_cell
  @events.lost.died_out = @workers.size
  @clear_colony()
  _ = @comb.store(:honey, spare_cells)
}

fn Hive.clear_colony(edit self) {
  @workers.clear()
  @comb.clear_brood()
  @queen = :absent
  @loose_drops = 0
  @crowded_days = 0
}

fn Hive.lay_eggs(edit self) {
  eggs = min(min(@workers.size / workers_per_egg, max_eggs_per_day), @comb.empty_cells())
  @comb.add_brood(List.filled(eggs, Bee.laid()))
  @events.eggs_laid = eggs
}

// A colony with no queen can rear one only while it has a larva.
fn Hive.rear_queen(edit self, times: Development) {
  if @queen is :absent and @comb.larvae() > 0 { @queen = :growing(0) }
  if @queen is :growing(days) {
    @queen = if days + 1 >= times.queen { :laying } else { :growing(days + 1) }
  }
}

// Nectar that there's no room for is lost, and syrup stays in the feeder.
fn Hive.store_food(edit self) {
  claim stores(self) == stores(old self)
    or (stores(self) < stores(old self) and is_full(@comb.cells))
  claim 100 * (@comb.honey() - (old @comb).honey()) <= old @loose_drops
  claim @loose_drops < 100 and @feeder <= old @feeder
  claim @comb.cells.size == old @comb.cells.size
  claim every at, was in old @comb.cells {
    @comb.cells[at] == was or (was is :empty and @comb.cells[at] is :food(_))
  }

  _ = @comb.store(:honey, @loose_drops / drops_per_cell)
  @loose_drops %= drops_per_cell
  @feeder -= @comb.store(:syrup, min(@feeder, syrup_cells_stored_per_day))
}
