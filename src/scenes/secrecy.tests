// What's in a frame stays hidden until its keeper pulls it out. src/privacy.stet has the proofs.
import server/scenarios { Reply, TestClient, anonymous }
import server/two_worlds
import /src/main { with_server }
import ./helpers {
  Class, Plan, add_box, add_student, by_the_clock, change_password, create_meadow, enroll, feed,
  harvest, inspect, pass_days, reset_password, set_out, set_season_days, set_up_class, split,
  start_colony, stock, with_class,
}

with scenarios

// In the long run, what's in the comb decides who swarms and who starves, and the class sees that.
// So this season is too short for 200 cells of syrup to matter.
test "the class can't tell which frames a split moved, even from the journal" {
  set_time_limit(5m)
  two_worlds.run(with_server, worlds => {
    Class { meadow, prof, ann, bo } = set_up_class(by_the_clock)
    set_season_days(prof, meadow, 3)
    hive = start_colony(ann, meadow)
    _ = set_out(ann, meadow)
    bos = start_colony(bo, meadow)
    enroll(prof, meadow, "prof")  // Otherwise the records would rightly tell the instructor.

    // Resetting anyone else's password would sign them out of the test.
    _ = add_student(prof, meadow, "di")
    _ = worlds.secretly_either(
      owner: ann,
      outsiders: [bo, prof, anonymous()],
      () => split(ann, hive, into: 2, frames: [9, 10]),
      () => split(ann, hive, into: 2, frames: [5, 6]),
    )

    pass_days(prof, meadow, 3)
    _ = inspect(ann, "{meadow}/hives/2", [1, 2])
    expect inspect(bo, bos, [7, 10]).status() == 200
    for outsider in [bo, prof] { _ = inspect(outsider, hive, [7, 10]) }
    expect harvest(bo, bos, [7, 10]).status() == 200
    for outsider in [bo, prof] { _ = harvest(outsider, hive, [7, 10]) }

    for outsider in [bo, prof] {
      _ = change_password(outsider, "ann password", "a new password")
      _ = reset_password(outsider, meadow, "di", "a new password")
    }
  })
}

// Everything that Ann is sent for working on her hives, without pulling out frames 1, 2, 9 or 10.
fn replies_to_keeper(ann: TestClient, meadow: Str) -> List<(Int, Text)> {
  selections: List<List<Int>> = [[3, 8], [11]]
  var replies = List<Reply>()
  for number in 1..=3 {
    hive = "{meadow}/hives/{number}"
    for frames in selections {
      replies.push(inspect(ann, hive, frames))
      replies.push(harvest(ann, hive, frames))
      replies.push(split(ann, hive, into: 3, frames: frames))
    }

    for _ in 0..2 { replies.push(feed(ann, hive, 200)) }
    replies.push(stock(ann, hive))
    replies.push(add_box(ann, hive))
    for page in ["hives", "students", "days"] { replies.push(ann.get("{meadow}/{page}")) }
    replies.push(ann.get("{hive}/record"))
  }

  replies.map(reply => (reply.status(), copy reply.body))
}

test "not even the keeper can tell what's in the frames that she leaves in" {
  with_class((Class { prof, ann, .. }) => {
    meadows = [[1, 2], [9, 10]].map(moved => {
      meadow = create_meadow(prof, Plan { name: "Twin", blooms: [] }, ["ann"])
      hive = start_colony(ann, meadow)
      for _ in 0..2 { _ = set_out(ann, meadow) }
      expect split(ann, hive, into: 2, frames: moved).status() == 204
      meadow
    })

    expect replies_to_keeper(ann, meadows[0]) == replies_to_keeper(ann, meadows[1])

    opened = meadows.map(meadow => copy inspect(ann, "{meadow}/hives/1", [1]).body)
    expect opened[0] != opened[1]
  })
}
