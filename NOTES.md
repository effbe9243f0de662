# Notes

## Open questions about the spec

- **What does a swarm do if no hive suits it?** Here it leaves the meadow, and its bees are lost.
- **What makes a hive "suitable", and which is "best"?** Here it needs an empty cell for each bee of
  the swarm. The best has the most empty cells, then is the nearest, then has the lowest number. The
  keeper's own empty hives compete on the same terms as a classmate's.
- **May a student pull out every frame?** Here they may, but each one costs some of that day's
  foraging.
- **May development times change in mid-season?** Here they may. A bee keeps its stage, and leaves
  it once it has spent the new time there.
- **May the days that pass hint at frames that nobody pulled?** Here they may, since the class sees what
  the colonies do. Larvae keep foragers at home, which lowers the nectar in the journal. A full comb
  keeps syrup in the feeder, and what's in the comb decides who swarms, where to, and who starves.
  If a hive is alone on a bloom, the journal's exact figure gives away how many of its foragers flew.
  The alternative is to round the journal's numbers, and to show a feeder only to its keeper.
- **Should a swarm carry food?** Here it carries none. If it settles in a bare hive while nothing
  blooms, it starves in about five days, unless its new keeper notices and feeds it.
- **Does a colony that has swarmed need a larva for its new queen?** Here it doesn't, since its queen
  cells count as begun while it was crowded. It could need one, as a split does.
- **Should disturbance follow the bees?** Here it stays with the hive. So the half that's split off after
  an inspection flies freely, and bees that move into an empty hive pay for frames pulled there that day.
- **Who gets the drops that are left by rounding?** Here nobody does, so that a hive's number is no
  advantage. A bloom with fewer drops than it has equal visitors therefore feeds none of them.
- **How does a student get back in?** Here a password can't be changed or reset, and an enrollment can't
  be undone, even if a stranger joined under that name first. The instructor could be allowed to do both.
- **How many writes may one student make?** Here only those with an `Idempotency-Key` are limited, to
  100,000 a day. Their saved replies took up to 250 MB of memory for one student. A lower limit would
  suit a small machine.

## What must always hold

1. No bee becomes a forager before it has been an egg, a larva, a pupa and a nurse, each for as long
   as the instructor set.
2. A comb cell holds brood or food, never both, and neither is ever put on top of the other.
3. A swarm's bees are exactly those that its old colony lost. A split makes and loses none either.
4. A swarm takes the best suitable empty hive within range, and never one that has bees.
5. The colonies never get more nectar than the blossoms gave that day, and each gets its fair share.
6. An inspection shows only the frames that I pulled out, no other move shows more, and nobody else
   can open or work my hive.
7. Each day passes exactly once for the whole meadow, whether or not anyone visits.
8. No bee dies but of old age, hunger or want of a nurse, or with a colony that dies out.
9. A student's score is exactly the honey that they took from their comb, and the syrup that they poured.

## Other rules

- **Scale.** Colonies are miniatures. A frame has 100 cells, a box 10 frames, and a hive 1 to 4 boxes.
  A cell holds one bee or 100 drops. Frames count from the bottom, where the brood is.
- **Quotas.** A meadow is 10,000 m square, with up to 100 blooms and 100 students, each with up to 4
  hives. Nothing is moved or removed once it's added, whether a box, a hive, a student or a meadow.
- **A starter colony** has a queen, 400 workers and 200 brood of all ages, and 300 cells of syrup.
  If the hive still holds a lot of food, only the brood and syrup that fit go in.
- **A day's order.** Nectar is divided, each colony eats, ages, lays and stores, and then swarms
  leave, lowest hive first.
- **Nursing.** Each larva needs a nurse. Foragers stay home to make up the number, and larvae that
  still have none die.
- **Foraging.** Foragers spread over the blooms in range by how rich and near they are. Each carries
  from 10 drops a day next door down to 5 at the edge of her range. Shares are rounded down.
- **Disturbance.** Each frame pulled for an inspection, a harvest or a split grounds 2% of that
  hive's foragers when the next day passes. Pulling it again that day costs no more.
- **Eating.** A day takes 1 drop for a worker, 2 for a larva and 100 to warm each box. Yesterday's
  odd drops go first, then fresh nectar, then the feeder, and then the comb from its lowest cell up,
  whether that's honey or syrup. An empty hive uses nothing.
- **Hunger** kills all larvae, stops the laying, and kills the oldest worker for each 4 drops missing.
- **Storing.** Bees keep 400 cells free of food, and nectar that doesn't fit is lost. The feeder holds
  200 cells of syrup, of which they store 30 a day. Syrup is never harvested.
- **Laying.** A queen lays an egg a day for each 15 workers, up to 30. A colony with no queen rears one
  if it has a larva. One of under 20 workers dies out, and leaves its food, with that day's nectar.
- **Swarming.** A colony with a laying queen and at least 600 workers is crowded if it has over 800 to
  a box, or under 50 empty cells. After 7 such days in a row, the queen leaves with every second worker.
  They then belong to the keeper of the hive that they choose. Nothing is random.
- **A split** leaves the queen behind, and swaps the named frames for the empty hive's first ones.
- **What shows.** Workers are spread evenly over the frames, so one frame hints at a colony's size. The
  class sees each hive's keeper, place, boxes and feeder, and whether it has bees. The instructor sees
  no more than that.
- **The clock.** Days missed while the server was down are made up just after it starts, and a move
  made meanwhile lands on the day reached so far. A change of pace restarts the current day, but
  missed days are still made up. A pause stops time at once, and drops any that are left.
- **The season's end** only stops time. Students can still inspect, and take a last harvest. If it's
  extended after that, the time in between isn't made up.
