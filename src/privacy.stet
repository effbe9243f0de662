// Proves that no reply about hives depends on a frame that its caller hasn't pulled out. Nothing
// calls this code. Add a function here for each new route in hive_routes.stet.
import error
import ./comb { FrameNumber }
import ./hive { Hive, SyrupCells, differ_only_in_hidden_frames }
import ./moves
import ./place { Place }
import ./record_view
import ./standings
import ./state { State }

// Any hive on any meadow, another to put in its place, and any hive whose record is then read.
pub data Swap { key: (Text, Int), other: Hive, watched: (Text, Int) }

type Outcome<T> = replied(T) | refused(error.Error)

fn outcome<T: Owned>(
  edit state: State,
  reply: fn(edit State) -> T fails error.Error,
) -> Outcome<T> {
  :replied(reply(edit state) catch refusal { return :refused(refusal) })
}

// Whether a reply or a refusal stays the same, whatever is in the frames that aren't `pulled`. So
// must the work that it leaves in the record, which the keeper can read.
fn depends_only_on<T: Owned>(
  pulled: [FrameNumber],
  state: State,
  swap: Swap,
  reply: fn(edit State) -> T fails error.Error,
) -> ProofOnly<Bool> {
  hive = state.hives.get(swap.key) else return proof_only(true)
  var real = copy state, changed = copy state

  // allow(lost-edit): both worlds are thrown away
  changed.hives.put(swap.key, swap.other)

  // allow(lost-edit): both worlds are thrown away
  before = outcome(edit real, reply)
  after = outcome(edit changed, reply)
  proof_only(
    if differ_only_in_hidden_frames(hive, swap.other, pulled) {
      identical(before, after)
        and identical(real.hives.get(swap.watched)?.work, changed.hives.get(swap.watched)?.work)
    }
  )
}

// Naming frames shows them only in the hive that's named, and only to its keeper.
fn shown(
  swap: Swap,
  user_id: Str,
  id: Str,
  number: Int,
  frames: [FrameNumber],
) -> List<FrameNumber> {
  is_own = swap.key.0 == id and swap.key.1 == number and swap.other.keeper == user_id
  if is_own { copy frames } else { [] }
}

pub fn the_list_shows_no_frame(state: State, swap: Swap, user_id: Str, id: Str) -> ProofOnly<Bool>
    fails nothing {
  claim result

  depends_only_on([], state, swap, world => moves.list(world, user_id, id))
}

pub fn setting_out_shows_no_frame(
  state: State,
  swap: Swap,
  user_id: Str,
  id: Str,
  place: Place,
) -> ProofOnly<Bool> fails nothing {
  claim result

  depends_only_on([], state, swap, world => moves.set_out(edit world, user_id, id, place))
}

pub fn stocking_shows_no_frame(
  state: State,
  swap: Swap,
  user_id: Str,
  id: Str,
  number: Int,
) -> ProofOnly<Bool> fails nothing {
  claim result

  depends_only_on([], state, swap, world => moves.stock(edit world, user_id, id, number))
}

pub fn adding_a_box_shows_no_frame(
  state: State,
  swap: Swap,
  user_id: Str,
  id: Str,
  number: Int,
) -> ProofOnly<Bool> fails nothing {
  claim result

  depends_only_on([], state, swap, world => moves.add_box(edit world, user_id, id, number))
}

pub fn feeding_shows_no_frame(
  state: State,
  swap: Swap,
  user_id: Str,
  id: Str,
  number: Int,
  syrup: SyrupCells,
) -> ProofOnly<Bool> fails nothing {
  claim result

  depends_only_on([], state, swap, world => moves.feed(edit world, user_id, id, number, syrup))
}

pub fn a_split_shows_no_frame(
  state: State,
  swap: Swap,
  user_id: Str,
  id: Str,
  number: Int,
  into_hive: Int,
  frames: [FrameNumber],
) -> ProofOnly<Bool> fails nothing {
  claim result

  depends_only_on(
    [],
    state,
    swap,
    world => moves.split(edit world, user_id, id, number, into_hive, frames),
  )
}

pub fn a_harvest_shows_only_its_frames(
  state: State,
  swap: Swap,
  user_id: Str,
  id: Str,
  number: Int,
  frames: [FrameNumber],
) -> ProofOnly<Bool> fails nothing {
  claim result

  depends_only_on(
    shown(swap, user_id, id, number, frames),
    state,
    swap,
    world => moves.harvest(edit world, user_id, id, number, frames),
  )
}

pub fn an_inspection_shows_only_its_frames(
  state: State,
  swap: Swap,
  user_id: Str,
  id: Str,
  number: Int,
  frames: [FrameNumber],
) -> ProofOnly<Bool> fails nothing {
  claim result

  depends_only_on(
    shown(swap, user_id, id, number, frames),
    state,
    swap,
    world => moves.inspect(edit world, user_id, id, number, frames),
  )
}

// Until the season is closed, a student gets only their own records, and only the work in them.
pub fn a_record_shows_a_student_no_colony(
  state: State,
  user_id: Str,
  id: Str,
  number: Int,
  after: Int,
  limit: Size,
) -> record_view.Record {
  claim if succeeds
      and state.students.has((id, user_id))
      and state.meadows.row(id)?.is_closed != true {
    state.hives.row((id, number))?.keeper == user_id
      and every shown in result.pages { shown.colony is none }
  }

  record_view.read(state, user_id, id, number, after, limit)
}

// Until then, the standings give a student nobody's workers or honey, not even their own.
pub fn the_standings_show_a_student_no_frame(
  state: State,
  user_id: Str,
  id: Str,
) -> standings.Standings {
  claim if succeeds
      and state.students.has((id, user_id))
      and state.meadows.row(id)?.is_closed != true {
    every shown in result.students { shown.workers is none and shown.honey_in_comb is none }
  }

  standings.read(state, user_id, id)
}
