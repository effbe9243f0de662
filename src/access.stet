// Who may do what, and when. Handlers find rows through these functions, and don't test the caller
// or the season themselves.
import error
import server/members { Member, Members }
import ./hive { Hive }
import ./meadow { Meadow }
import ./state { State }

pub const instructor_role = 1

// The ids of the meadows that someone teaches or is enrolled in.
pub fn meadow_ids(state: State, user_id: Str) -> List<Text> {
  taught = state.meadows.all_with_key(it => it.instructor, user_id).keys()
  joined = state.students.all_with_key(it => it.member, user_id).keys().map(((id, _)) => copy id)
  Set.of(taught + joined).keys()
}

// Anyone outside the class gets 404, as if the meadow didn't exist.
pub fn meadow_to_see(state: State, user_id: Str, id: Str) -> Meadow {
  claim if succeeds {
    result.instructor == user_id or state.students.has((id, user_id))
  }

  meadow = error.found(state.meadows.get(id))
  if meadow.instructor != user_id { _ = error.found(state.students.get((id, user_id))) }
  meadow
}

pub fn meadow_to_run(state: State, user_id: Str, id: Str) -> Meadow {
  claim if succeeds { result.instructor == user_id }

  meadow = meadow_to_see(state, user_id, id)
  if meadow.instructor != user_id { fail error.forbidden(code: "not_the_instructor") }
  meadow
}

// Finds the account that this name logs in to. An email address is a name like any other here, so
// it needn't be confirmed, and says nothing about who holds the account.
pub fn member_named(accounts: Members, name: Str) -> Member? { accounts.any_by_name(name) }

// Finds one of the caller's own students by name.
pub fn student_to_manage(
  state: State,
  accounts: Members,
  user_id: Str,
  id: Str,
  name: Str,
) -> Member {
  claim if succeeds {
    state.meadows.row(id)?.instructor == user_id and state.students.has((id, result.id))
  }

  _ = meadow_to_run(state, user_id, id)
  if member_named(accounts, name) is some(member) and state.students.has((id, member.id)) {
    return member
  }

  fail error.new(404, code: "not_enrolled")
}

pub fn student_to_reset(
  state: State,
  accounts: Members,
  user_id: Str,
  id: Str,
  name: Str,
) -> Member {
  claim if succeeds {
    state.meadows.row(id)?.instructor == user_id
      and state.students.has((id, result.id))
      and result.role < instructor_role
  }

  member = student_to_manage(state, accounts, user_id, id, name)
  if member.role >= instructor_role { fail error.forbidden(code: "is_an_instructor") }
  member
}

pub fn meadow_to_play(state: State, user_id: Str, id: Str) -> Meadow {
  claim if succeeds { state.students.has((id, user_id)) }

  meadow = meadow_to_see(state, user_id, id)
  if not state.students.has((id, user_id)) { fail error.forbidden(code: "not_a_student") }
  meadow
}

pub fn hive_to_work(state: State, user_id: Str, id: Str, number: Int) -> Hive {
  claim if succeeds { result.keeper == user_id }

  _ = meadow_to_play(state, user_id, id)
  hive = error.found(state.hives.get((id, number)))
  if hive.keeper != user_id { fail error.forbidden(code: "not_your_hive") }
  hive
}

// When a write may be made. None may once the season is closed.
pub type When = until_closed | while_running | once_over

// Every write to a meadow calls this after its 400s, 403s and 404s, and before its own 409s.
pub fn check_season(state: State, id: Str, allowed: When) {
  spec meadow_row = state.meadows.row(id)
  spec is_over = meadow_row is some(row) and row.day >= row.settings.season_days
  spec is_wrong_time = if is_over { allowed is :while_running } else { allowed is :once_over }
  claim fails == (meadow_row?.is_closed == true or is_wrong_time)

  meadow = state.meadows.get(id) else panic("a write has found its meadow by now")
  if meadow.is_closed { fail error.conflict(code: "season_is_closed") }
  match allowed {
    :until_closed => {}
    :while_running => if meadow.is_over() { fail error.conflict(code: "season_is_over") }
    :once_over => if not meadow.is_over() { fail error.conflict(code: "season_not_over") }
  }
}

// How much of a record or of the standings someone may read. A limited view leaves out what the
// hives really hold.
pub type ReadAccess = whole | limited

// It refuses outsiders.
pub fn meadow_to_read(state: State, user_id: Str, id: Str) -> ReadAccess {
  spec meadow_row = state.meadows.row(id)
  spec is_student = state.students.has((id, user_id))
  claim fails == (meadow_row is none or (not is_student and meadow_row?.instructor != user_id))
  claim if succeeds {
    (result is :whole) == (meadow_row?.is_closed == true or not is_student)
  }

  meadow = meadow_to_see(state, user_id, id)

  // The only one who sees a meadow without being enrolled there is its instructor.
  if meadow.is_closed or not state.students.has((id, user_id)) { :whole } else { :limited }
}

// Someone whose view is limited reads only their own hives' records.
pub fn record_to_read(state: State, user_id: Str, id: Str, number: Int) -> ReadAccess {
  spec meadow_row = state.meadows.row(id)
  spec is_student = state.students.has((id, user_id))
  spec keeper = state.hives.row((id, number))?.keeper
  claim if meadow_row is none or keeper is none {
    fails
  } else if not is_student and meadow_row?.instructor != user_id {
    fails
  } else if meadow_row?.is_closed == true or not is_student {
    succeeds and result is :whole
  } else if keeper == user_id {
    succeeds and result is :limited
  } else {
    fails
  }

  allowed = meadow_to_read(state, user_id, id)
  _ = error.found(state.hives.get((id, number)))
  if allowed is :limited { _ = hive_to_work(state, user_id, id, number) }
  allowed
}
