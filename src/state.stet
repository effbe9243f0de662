// The stored data, and the rules that every change to it has to pass.
import server/saved_state { Tx }
import server/store
import ./day { Report }
import ./hive { Hive }
import ./meadow { Meadow, MeadowIndexes, Student, StudentIndexes }
import ./record { Page }

pub data HiveIndexes { keeper: store.Index<(Text, Text)> }

pub HiveIndexes is store.Indexes<(Text, Int), Hive> {
  fn add_keys(edit self, key: (Text, Int), hive: Hive) { @keeper.add((key.0, hive.keeper)) }
}

pub type State {
  pub meadows: store.Table<Text, Meadow, store.InMemory, MeadowIndexes> = store.Table(),

  // The key is the meadow's id and the member's.
  pub students: store.Table<(Text, Text), Student, store.InMemory, StudentIndexes> = store.Table(),

  // The key is the meadow's id and the hive's number. A meadow's numbers count from 1, with no
  // gaps.
  pub hives: store.Table<(Text, Int), Hive, store.InMemory, HiveIndexes> = store.Table(),

  // The key is the meadow's id and the day.
  pub reports: store.Table<(Text, Int), Report> = store.Table(),

  // The key is the meadow's id, the hive's number and the day. Today's page is still in its hive,
  // and is filed here when the next day passes.
  pub pages: store.Table<(Text, Int, Int), Page, store.OnDisk> = store.Table(),
}

pub State is store.Tables

pub const database = saved_state.Database<State>.new()

pub fn State.has_hives(self, id: Str, member: Str) -> Bool {
  @hives.count_by(it => it.keeper, (id, member)) > 0
}

// Calls `f` on each of a meadow's hives with its number, in order, and copies none of them. It's
// inline so that its callers' proofs can follow the walk.
pub inline fn State.map_hives<R: Owned>(self, id: Str, f: fn(Int, Hive) -> R) -> List<R> {
  List.filled_by(@hives.count_under(id), at => {
    hive = @hives.get((id, at + 1)) else panic("a meadow's hives are numbered with no gaps")
    f(at + 1, hive)
  })
}

fn State.is_over(self, id: Str) -> Bool { @meadows.get(id)?.is_over() == true }
fn State.is_closed(self, id: Str) -> Bool { @meadows.get(id)?.is_closed == true }

spec fn State.keepers_are_enrolled(self) -> Bool {
  every key: (Text, Int) {
    if @hives.row(key) is some(hive) { @students.row((key.0, hive.keeper)) is not none }
  }
}

pub proof fn a_new_server_has_no_stray_hive() { claim State {}.keepers_are_enrolled() }

pub State is saved_state.Stored {
  keeps_members = true

  fn rules(before: State, after: State, edit tx: Tx) {
    // These are inline, so that their rules are proved of each route and job.
    keep_meadow_rules(before, after, edit tx)
    keep_time_rules(before, after, edit tx)
    keep_class_rules(before, after, edit tx)
    keep_hive_rules(before, after, edit tx)
    keep_page_rules(before, after, edit tx)
    keep_score_rules(before, after, edit tx)

    // The list of hives has each keeper's name, so every keeper has to be enrolled. That's about
    // every row, so it's proved, and never tested as the server runs. The `if` leaves out just the
    // tests that break a rule on purpose, since package.stet lets no route skip its proof.
    if not tx.skips_proof {
      proved require if before.keepers_are_enrolled() { after.keepers_are_enrolled() }
    }
  }
}

// Whether this change passed a day on the meadow `id`.
fn has_day_passed_on(before: State, after: State, id: Str) -> Bool {
  after.reports.count_under(id) > before.reports.count_under(id)
}

// Whether it passed a day on any meadow, for the rules that add up all the meadows together.
fn has_day_passed_anywhere(before: State, after: State) -> Bool {
  not after.reports.all_changes(before.reports, (_, _, _) => false)
}

inline fn keep_meadow_rules(before: State, after: State, edit tx: Tx) {
  // A new table won't compile until it's listed here.
  State { meadows, students, hives, reports, pages } = after

  only_own_meadows = meadows.all_changes(before.meadows, (_, was, now) => {
    meadow = now else return false
    (was is none or was?.instructor == meadow.instructor)
      and (meadow.instructor == tx.user_id or was?.settings == meadow.settings)
  })

  kept_only_own_meadows = tx.keeps_rule("only its instructor sets up a meadow", only_own_meadows)
  proved require kept_only_own_meadows

  only_own_closing = meadows.all_changes(before.meadows, (_, was, now) => {
    now?.is_closed != true or was?.instructor == tx.user_id
  })

  kept_only_own_closing = tx.keeps_rule("only its instructor closes a season", only_own_closing)
  proved require kept_only_own_closing

  closed_is_final = meadows.all_changes(before.meadows, (id, _, _) => not before.is_closed(id))
    and students.all_changes(before.students, ((id, _), _, _) => not before.is_closed(id))
    and hives.all_changes(before.hives, ((id, _), _, _) => not before.is_closed(id))
    and reports.all_changes(before.reports, ((id, _), _, _) => not before.is_closed(id))
    and pages.all_changes(before.pages, ((id, _, _), _, _) => not before.is_closed(id))

  kept_closed_is_final = tx.keeps_rule("nothing on a closed meadow changes", closed_is_final)
  proved require kept_closed_is_final
}

inline fn keep_time_rules(before: State, after: State, edit tx: Tx) {
  State { meadows, hives, reports, .. } = after

  one_day_at_a_time = meadows.all_changes(before.meadows, (id, was, now) => {
    now?.day == (was?.day else 0) + Int(has_day_passed_on(before, after, id))
  })

  reported_once = reports.all_changes(before.reports, ((id, day), was, _) => {
    was is none and meadows.get(id)?.day == day
  })

  kept_days_in_order = tx.keeps_rule(
    "days pass one at a time, each with one report",
    one_day_at_a_time and reported_once,
  )
  proved require kept_days_in_order

  // The clock acts for no user, and counts each day from when the last one was due.
  only_timekeepers = meadows.all_changes(before.meadows, (_, was, now) => {
    earlier = was else return true
    meadow = now else return false
    meadow.instructor == tx.user_id
      or (meadow.day == earlier.day and meadow.day_began == earlier.day_began)
      or (tx.user_id == ""
        and meadow.day > earlier.day
        and meadow.day_began == earlier.next_day_at())
  })

  kept_only_timekeepers = tx.keeps_rule(
    "only its instructor or its running clock moves a meadow's time",
    only_timekeepers,
  )
  proved require kept_only_timekeepers

  in_season = meadows.all_changes(before.meadows, (_, was, now) => {
    now is some(meadow)
      and (meadow.day == (was?.day else 0) or meadow.day <= meadow.settings.season_days)
  })

  kept_in_season = tx.keeps_rule("no day passes after the season's end", in_season)
  proved require kept_in_season

  // A hive keeps its keeper, so this fixes each student's colonies and workers too.
  bees_are_final = hives.all_changes(before.hives, ((id, _), was, now) => {
    not before.is_over(id) or now?.workers.size == (was?.workers.size else 0)
  })

  kept_bees_are_final =
    tx.keeps_rule("no hive gains or loses a worker while the season is over", bees_are_final)
  proved require kept_bees_are_final
}

inline fn keep_class_rules(before: State, after: State, edit tx: Tx) {
  State { meadows, students, .. } = after

  only_own_scores = students.all_changes(before.students, ((id, member), was, now) => {
    if was is none or now is none {
      meadows.get(id)?.instructor == tx.user_id
    } else {
      member == tx.user_id
    }
  })

  kept_only_own_scores = tx.keeps_rule(
    "the instructor enrolls or takes out a student, whose score is their own",
    only_own_scores,
  )
  proved require kept_only_own_scores

  keepers_stay = students.all_changes(before.students, ((id, member), _, now) => {
    now is not none or not after.has_hives(id, member)
  })

  kept_keepers_stay = tx.keeps_rule("a student who has a hive stays in the class", keepers_stay)
  proved require kept_keepers_stay
}

inline fn keep_hive_rules(before: State, after: State, edit tx: Tx) {
  State { students, hives, .. } = after

  hives_stay = hives.all_changes(before.hives, ((id, _), was, now) => {
    hive = now else return false
    if was is none { students.has((id, hive.keeper)) } else { was?.keeper == hive.keeper }
  })

  kept_hives_stay = tx.keeps_rule("a hive stays with the student who set it out", hives_stay)
  proved require kept_hives_stay

  no_gaps = hives.all_changes(before.hives, ((id, number), was, _) => {
    was is not none or 1 <= number <= hives.count_under(id)
  })

  kept_no_gaps = tx.keeps_rule("a meadow's hives are numbered from 1, with no gaps", no_gaps)
  proved require kept_no_gaps

  only_own_hives = hives.all_changes(before.hives, ((id, _), _, now) => {
    now?.keeper == tx.user_id or has_day_passed_on(before, after, id)
  })

  kept_only_own_hives =
    tx.keeps_rule("only its keeper or a passing day changes a hive", only_own_hives)
  proved require kept_only_own_hives
}

inline fn keep_page_rules(before: State, after: State, edit tx: Tx) {
  State { hives, pages, .. } = after

  filed_as_it_stood = pages.all_changes(before.pages, ((id, number, day), was, now) => {
    hive = before.hives.get((id, number)) else return false
    was is none
      and has_day_passed_on(before, after, id)
      and before.meadows.get(id)?.day == day
      and now == hive.page()
  })

  kept_filed_as_it_stood = tx.keeps_rule(
    "a page is filed as it stood when its day ended, and never changes",
    filed_as_it_stood,
  )
  proved require kept_filed_as_it_stood

  // Each page opens with the workers that the last one ended with, and no move alters that.
  opens_with_the_last = pages.all_changes(before.pages, ((id, number, _), _, now) => {
    page = now else return false
    hives.get((id, number))?.workers_at_dawn() == page.colony.nurses + page.colony.foragers
  })

  moves_are_counted = hives.all_changes(before.hives, ((id, _), was, now) => {
    hive = now else return false
    earlier = was else return hive.workers_at_dawn() == 0
    hive.workers_at_dawn()
      == if has_day_passed_on(before, after, id) {
        earlier.workers.size
      } else {
        earlier.workers_at_dawn()
      }
  })

  kept_books_balance = tx.keeps_rule("the books balance", opens_with_the_last and moves_are_counted)
  proved require kept_books_balance
}

inline fn keep_score_rules(before: State, after: State, edit tx: Tx) {
  State { students, hives, .. } = after

  // The bees make and eat food as a day passes. At any other time, it's a keeper who moved it.
  any_day_passed = has_day_passed_anywhere(before, after)
  harvested = students.total_change(before.students, student => student.honey_harvested)
  honey_adds_up =
    any_day_passed or harvested == -hives.total_change(before.hives, hive => hive.comb.honey())
  kept_honey_adds_up = tx.keeps_rule("honey is scored just as it leaves the comb", honey_adds_up)
  proved require kept_honey_adds_up

  fed = students.total_change(before.students, student => student.syrup_fed)
  syrup_adds_up = any_day_passed or fed == hives.total_change(before.hives, hive => hive.feeder)
  kept_syrup_adds_up = tx.keeps_rule("syrup is scored just as it's poured", syrup_adds_up)
  proved require kept_syrup_adds_up

  // Those totals are over all meadows, so this says whose score they may be.
  only_own_work = students.all_changes(before.students, (key, was, now) => {
    student = now else return was?.honey_harvested == 0 and was?.syrup_fed == 0
    earlier = was else return student.honey_harvested == 0 and student.syrup_fed == 0
    not any_day_passed
      and student.honey_harvested >= earlier.honey_harvested
      and student.syrup_fed >= earlier.syrup_fed
      and hives.all_changes(
        before.hives,
        ((id, _), _, hive) => id == key.0 and hive?.keeper == key.1,
      )
  })

  kept_only_own_work = tx.keeps_rule(
    "a score starts at 0, and only rises, by work on the student's own hives",
    only_own_work,
  )
  proved require kept_only_own_work
}
