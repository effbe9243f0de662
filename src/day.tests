// Whole seasons, to show that the game rewards what a beekeeper ought to do.
import ./bee { Development }
import ./comb { FrameNumber }
import ./frame_view { FrameView }
import ./nectar { SeasonDay }
import ./place { Metres, Place }
import ./record { Colony }
import ./sample_hives { empty_hive, starter }

fn bloom(name: Str, first_day: SeasonDay, last_day: SeasonDay, drops_per_day: Int) -> Bloom {
  Bloom { name, place: Place { x: 0, y: 0 }, first_day, last_day, drops_per_day }
}

fn play(edit hives: List<Hive>, blooms: [Bloom], days: Size) -> List<Report> {
  settings = Settings { name: "Home", blooms: copy blooms }
  List.filled_by(days, passed => pass_day(edit hives, settings, passed + 1))
}

fn all_frames(hive: Hive) -> List<FrameNumber> {
  List.filled_by(hive.comb.frames(), at => FrameNumber(at + 1))
}

test "a neglected colony swarms into a classmate's hive, and a roomy one stays" {
  var hives: List<Hive> = [starter(), starter(boxes: 3), empty_hive("bo")]
  swarms = play(edit hives, [bloom("clover", 1, 45, 9_000)], 45).flat_map(report => report.swarms)
  expect swarms is [SwarmReport { from_hive: 1, to_hive: some(3), .. }]
  expect hives[2].keeper == "bo" and hives[2].has_bees()
}

test "foragers and swarms each keep to their own range" {
  swarm_range = each(Metres(299), 300)
  far_clover = Bloom { ..bloom("clover", 1, 45, 9_000), place: Place { x: 900, y: 0 } }
  settings = Settings { name: "Home", blooms: [far_clover], flight_range: 2_000, swarm_range }
  var hives: List<Hive> = [starter(x: 500), empty_hive("bo", x: 200)]
  reports = List.filled_by(45, passed => pass_day(edit hives, settings, passed + 1))
  expect reports[0].blooms
    == [BloomReport { name: "clover", drops_offered: 9_000, drops_gathered: 200 * 9 }]
  expect reports.flat_map(report => report.swarms).map(sent => sent.to_hive else 0)
    == [if swarm_range == 300 { 2 } else { 0 }]
}

test "a rival on the same blossoms costs honey" {
  var alone: List<Hive> = [starter(boxes: 2)]
  var rivals: List<Hive> = [starter(boxes: 2), starter(boxes: 2)]
  _ = play(edit alone, [bloom("lime", 1, 20, 3_000)], 20)
  _ = play(edit rivals, [bloom("lime", 1, 20, 3_000)], 20)
  expect 0 < rivals[0].comb.honey() < alone[0].comb.honey()
  expect rivals[0] == rivals[1]
}

test "a colony that starves is reported once" {
  var hives: List<Hive> = [empty_hive("bo"), starter()]
  expect play(edit hives, [], 70).flat_map(report => report.died_out) == [2]
}

type Move = add_box | feed | harvest | split | stock | wait_a_week
type Which = Int where 0 <= it < 3

fn make_move(edit hives: List<Hive>, move: Move, at: Which, settings: Settings) {
  frames = all_frames(hives[at])
  match move {
    :add_box => hives[at].add_box()
    :feed => hives[at].feed(100)
    :harvest => _ = hives[at].harvest(frames)
    :split => hives.edit_two(at, (at + 1) % 3, (one, other) => one.split_into(edit other, [1, 10]))
    :stock => hives[at].stock(settings.development)
    :wait_a_week => for day in 1..=7 { _ = pass_day(edit hives, settings, day) }
  }
}

test "whatever keepers do, and however the times change, only adults work, oldest first" (
  moves: List<(Move, Which, Development)>,
) {
  var hives: List<Hive> = [starter(), empty_hive("ann"), starter()]
  for (move, at, development) in moves {
    settings = Settings { name: "Home", development, blooms: [bloom("lime", 1, 4, 9_000)] }
    make_move(edit hives, move, at, settings) catch _ {}  // A move may be refused.
    expect hives.all(hive => hive.workers.all(bee => bee.is_adult()))

    // Hunger counts on this order to kill the oldest.
    expect hives.all(
      hive => hive.workers.map(bee => (-Int(bee.stage), -Int(bee.days_in_stage))).is_sorted()
    )
  }
}

fn brood_in(colony: Colony) -> Int { colony.eggs + colony.larvae + colony.pupae }

// Compares a page's counts with what an inspection of every frame finds.
fn check_counts(hive: Hive) {
  var opened = copy hive
  views = opened.inspect(all_frames(hive)).map(frame => FrameView(frame))
  found = ["egg", "larva", "pupa", "honey", "syrup"].map(
    kind => views.sum(view => view.cells.get(kind) else 0)
  )

  Colony { eggs, larvae, pupae, honey, syrup, nurses, foragers, .. } = hive.colony()
  expect found == [eggs, larvae, pupae, honey, syrup]
  expect nurses == hive.workers.count(bee => bee.stage is :nurse)
  expect foragers == hive.workers.count(bee => bee.stage is :forager)
}

test "whatever keepers do, a page's counts are real, and its brood adds up too" (
  moves: List<(Move, Which, Development)>,
) {
  var hives: List<Hive> = [starter(), empty_hive("ann"), starter()]
  for (move, at, development) in moves {
    settings = Settings { name: "Home", development, blooms: [bloom("lime", 1, 4, 9_000)] }
    make_move(edit hives, move, at, settings) catch _ {}  // A move may be refused.
    for hive in hives { check_counts(hive) }

    yesterday = hives.map(hive => hive.colony())
    _ = pass_day(edit hives, settings, 1)
    for position, hive in hives {
      today = hive.colony()
      change = today.eggs_laid - today.larvae_lost - today.gained.emerged
      has_died = today.nurses + today.foragers == today.gained.swarm
      expect brood_in(today) == if has_died { 0 } else { brood_in(yesterday[position]) + change }
    }
  }
}
