# Notes

## What must always hold

1. No bee becomes a forager before it has been an egg, a larva, a pupa and a nurse, each for as long
   as the instructor set.
2. A comb cell holds brood or food, never both, and neither is ever put on top of the other.
3. A swarm's bees are exactly those that its old colony lost. A split makes and loses none either.
4. A swarm takes the best suitable empty hive within range, and never one that has bees.
5. The colonies never get more nectar than the blossoms gave that day, and each gets its fair share.
6. Nobody else can open or work my hive. An inspection shows only the frames that I pulled out, and no
   other move shows more. Until the season is closed, a record tells a student only what they did and saw.
7. Each day passes exactly once for the whole meadow, whether or not anyone visits.
8. No bee dies but of old age, hunger or want of a nurse, or with a colony that dies out.
9. A student's score is exactly the honey that they took from their comb, and the syrup that they poured.
   Their totals are exactly the sums of today's pages for their own hives on that meadow.
10. The books balance: a page's nurses and foragers are the previous page's (none for a new hive), plus
    `gained`, less `lost`, and today's counts are what the hive really holds.
11. While the season is over, no student's `colonies` or `workers` changes. Once it's closed, the meadow's
    settings, class, hives, scores and records never change.
12. Every hive's keeper is enrolled on its meadow, so nobody who has a hive there is ever taken out.
13. Any name that I can log in with is one that an instructor can enroll, and it finds my account alone.
14. Besides me, only the instructor of a meadow that I'm enrolled in can change my password. If I'm an
    instructor, nobody else's request can, and only a reset at the start does. A new password ends the old
    one and every earlier token, and changes nothing else.
15. A refused request changes nothing.

## Other rules

- **Scale.** Colonies are miniatures. A frame has 100 cells, a box 10 frames, and a hive 1 to 4 boxes.
  A cell holds one bee or 100 drops. Frames count from the bottom, where the brood is.
- **Quotas.** A meadow is 10,000 m square, with up to 100 blooms and 100 students, each with up to 4
  hives. No box, hive or meadow is moved or removed once it's added.
- **Instructors.** Someone who has joined is never made one.
- **Leaving a class.** Even an empty hive keeps a student in. One who is taken out becomes an outsider and
  frees their place. They keep their account and other meadows, and can be enrolled again.
- **Passwords.** A new one has to be one that joining would take, so it can't be the account's name.
- **A key that's used again** for a different write gets 409 `key_reused`. One that was used for a reset
  gets 409 `already_done` on any later reset, even another student's, and that reset isn't done.
- **A starter colony** has a queen, 400 workers and 200 brood of all ages, and 300 cells of syrup.
  If the hive still holds a lot of food, only the brood and syrup that fit go in.
- **A day's order.** Nectar is divided, each colony eats, ages, lays and stores, and then swarms
  leave, lowest hive first.
- **Development times** may change in mid-season. A bee keeps its stage, and leaves it once it has spent
  the new time there.
- **Nursing.** Each larva needs a nurse. Foragers stay home to make up the number, and larvae that
  still have none die.
- **Foraging.** Foragers spread over the blooms in range by how rich and near they are. Each carries
  from 10 drops a day next door down to 5 at the edge of her range. Shares are rounded down for each
  bloom, and nobody gets the drops that are left. So a bloom with fewer drops than it has equal visitors
  feeds none, and a few foragers among many blooms may bring home nothing.
- **Disturbance.** Every frame may be pulled. Each one pulled for an inspection, a harvest or a split
  grounds 2% of that hive's foragers when the next day passes. Pulling it again that day costs no more.
  The cost stays with the hive: the half that's split off flies freely, and bees that move into an empty
  hive pay for the frames pulled there that day.
- **Eating.** A day takes 1 drop for a worker, 2 for a larva and 100 to warm each box. Yesterday's
  odd drops go first, then fresh nectar, then the feeder, and then the comb from its lowest cell up,
  whether that's honey or syrup. An empty hive uses nothing.
- **Hunger** kills all larvae, stops the laying, and kills the oldest worker for each 4 drops missing.
- **Storing.** Bees keep 400 cells free of food, and nectar that doesn't fit is lost. The feeder holds
  200 cells of syrup, of which they store 30 a day. Syrup is never harvested.
- **Laying.** A queen lays an egg a day for each 15 workers, up to 30. A colony with no queen rears one
  if it has a larva. One of under 20 workers dies out, and leaves its food, with that day's nectar.
- **Swarming.** A colony with a laying queen and at least 600 workers is crowded if it has over 800 to
  a box, or under 50 empty cells. After 7 such days in a row, the queen leaves with every second worker.
  They carry no food. The colony that they leave needs no larva for its new queen, its crowded days start
  again from none, and its page still shows the drops that it brought home. Nothing is random.
- **A swarm's new home.** A hive suits a swarm if it has an empty cell for each of its bees. The best has
  the most empty cells, then is the nearest, then has the lowest number. The keeper's own hives compete
  on the same terms, and the bees belong to the keeper of the one that they choose. A swarm with no
  suitable hive is lost.
- **A split** leaves the queen behind, and swaps the named frames for the empty hive's first ones, in the
  order that they're named.
- **What shows.** Workers are spread evenly over the frames, so one frame hints at a colony's size. The
  class sees each hive's keeper, place, boxes and feeder, and whether it has bees. Passing days may hint
  at frames that nobody pulled, since the journal is exact and shows who swarms and who starves.
- **A page's counts.** `nectar` includes drops that found no room, and `eggs_laid` is just the eggs that
  found a cell. Hunger strikes before old age. A starter's brood wasn't laid, and brood that goes with a
  colony that dies out isn't in `larvae_lost`. A swarm is lost to its hive whether or not it finds a
  home. Nurses and foragers are counted by stage, so a forager who stays home to nurse is still a
  forager.
- **A hive that's older than the records** has the real counts on its first page, but only the moves
  made since the upgrade, and nothing of that day's passing.
- **The clock.** Days missed while the server was down are made up just after it starts, and a move
  made meanwhile lands on the day reached so far. A change of pace restarts the current day, but
  missed days are still made up. A pause stops time at once, and drops any missed days that are left.
  Extending a season that had ended doesn't make up the time in between.
- **The order of refusals.** A write gets any 400, 403 or 404 first, then `season_is_closed`, then
  `season_is_over`, and then any other 409. A repeat under a key gets its first reply, even after closing.
