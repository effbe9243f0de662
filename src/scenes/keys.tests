// Writes that carry an Idempotency-Key.
import server/scenarios { kill, start, wait }
import ./helpers {
  Class, Plan, add_box, change_password, create_meadow, feed, inspect, is_refused, is_signed_in,
  keyed, log_in, pass_days, reset_password, set_out, start_colony, try_log_in, with_class,
}

with scenarios

test "each caller may use 2,000 idempotency keys in 24 hours" {
  set_time_limit(2m)
  with_class((Class { meadow, prof, ann, bo }) => {
    hive = start_colony(ann, meadow)
    _ = set_out(bo, meadow)
    _ = feed(ann, hive, 50)

    first = inspect(keyed(ann, "1"), hive, [1])
    expect first.status() == 200
    for key in 2..=2_000 {
      expect inspect(keyed(ann, "{key}"), hive, [1]).status() == 200
    }

    expect feed(keyed(ann, "new"), hive, 10).status() == 429
    expect ann.get("{meadow}/students").int_at("students.1.syrup_fed") == 50

    pass_days(prof, meadow, 1)  // This changes the frame, so a repeat can be told apart.
    expect inspect(ann, hive, [1]).body != first.body
    expect inspect(keyed(ann, "1"), hive, [1]).body == first.body
    expect feed(ann, hive, 10).status() == 204
    expect ann.get("{meadow}/students").int_at("students.1.syrup_fed") == 60
    expect add_box(keyed(bo, "1"), "{meadow}/hives/2").status() == 204

    // Like logging in and out, a change of one's own password keeps no key, so it still works.
    expect change_password(keyed(ann, "new"), "ann password", "mine alone now").status() == 200

    // Neither a restart nor a new password starts the count again.
    kill()
    start([])
    wait(23h)
    renewed = log_in("ann", "mine alone now")
    expect feed(keyed(renewed, "new"), hive, 10).status() == 429
    wait(1h + 1m)
    expect feed(keyed(renewed, "new"), hive, 10).status() == 204
  })
}

test "a key repeats its own write, and is refused for another" {
  with_class((Class { meadow, ann, .. }) => {
    hive = start_colony(ann, meadow)
    expect feed(keyed(ann, "k"), hive, 10).status() == 204
    expect is_refused(feed(keyed(ann, "k"), hive, 20), 409, "key_reused")
    expect feed(keyed(ann, "k"), hive, 10).status() == 204

    standings = ann.get("{meadow}/students")
    expect standings.text_at("students.1.name") == "ann"
    expect standings.int_at("students.1.syrup_fed") == 10
  })
}

test "a reset that's sent again under its key doesn't undo the student's own password" {
  with_class((Class { meadow, prof, .. }) => {
    expect reset_password(keyed(prof, "1"), meadow, "ann", "a fresh start").status() == 204
    ann = log_in("ann", "a fresh start")
    expect change_password(ann, "a fresh start", "mine alone now").status() == 200
    expect is_refused(
      reset_password(keyed(prof, "1"), meadow, "ann", "a fresh start"),
      409,
      "already_done",
    )
    expect try_log_in("ann", "mine alone now").status() == 200
  })
}

test "a key that was used for a reset does no later reset, even another student's" {
  with_class((Class { meadow, prof, bo, .. }) => {
    away = create_meadow(prof, Plan { name: "Away" }, ["bo"])
    expect reset_password(keyed(prof, "1"), meadow, "ann", "a fresh start").status() == 204
    password = each("a fresh start", "another start")
    expect is_refused(
      reset_password(keyed(prof, "1"), each(meadow, away), "bo", password),
      409,
      "already_done",
    )
    expect is_signed_in(bo) and try_log_in("bo", "bo password").status() == 200
  })
}
