# Notes

## What must always hold

1. No bee becomes a forager before it has been an egg, a larva, a pupa and a nurse, each for as long
   as the instructor set.
2. A comb cell holds brood or food, never both, and neither is ever put on top of the other.
3. A swarm's bees are exactly those that its old colony lost. A split makes and loses none either.
4. A swarm takes the best suitable empty hive within range, and never one that has bees.
5. The colonies never get more nectar than the blossoms gave that day, and each gets its fair share.
6. An inspection shows only the frames that I pulled out, no other move shows more, and nobody else
   can open or work my hive.
7. Each day passes exactly once for the whole meadow, whether or not anyone visits.
8. No bee dies but of old age, hunger or want of a nurse, or with a colony that dies out.
9. A student's score is exactly the honey that they took from their comb, and the syrup that they poured.
10. Only I, the instructor of a meadow that I'm enrolled in, or a reset at the start if I'm an instructor,
    can change my password, and afterwards no earlier password or token works.
11. Nobody who has a hive on a meadow is ever taken out of its class, and every hive's keeper is
    enrolled there.
12. A refused request changes nothing, and a new password changes no hive or score.
13. The books balance: a page's nurses and foragers are the previous page's (none for a new hive), plus
    `gained`, less `lost`, and today's counts are what the hive really holds.
14. Until the season is closed, a record tells a student only what they did and saw in their own hives.
15. Once it's closed, the meadow's settings, class, hives, scores and records never change.
16. A student's totals in the standings are exactly the sums of today's pages for their own hives on
    that meadow.
17. Reading the standings disturbs no bees, and changes no score or rank.
18. Any name that I can log in with is one that an instructor can enroll, and it finds my account alone.
19. While the season is over, no student's `colonies` or `workers` changes.
20. No request resets an instructor's password, and a reset at the start changes only that instructor's
    password and tokens.

## Other rules

- **Scale.** Colonies are miniatures. A frame has 100 cells, a box 10 frames, and a hive 1 to 4 boxes.
  A cell holds one bee or 100 drops. Frames count from the bottom, where the brood is.
- **Quotas.** A meadow is 10,000 m square, with up to 100 blooms and 100 students, each with up to 4
  hives. No box, hive or meadow is moved or removed once it's added.
- **Instructors** are added only at a start, and only under a name that's free. Someone who has joined is
  never made one. An instructor may enroll anyone, and then reset any account but an instructor's.
- **Leaving a class.** Its instructor may take out a student who has no hive there, not even an empty
  one. They become an outsider and their place is free. They keep their account and other meadows, and
  can be enrolled again.
- **Passwords.** A new one has to be one that joining would take, so it can't be the account's name.
  No request resets an instructor's, even if they're enrolled as a student.
- **Idempotency keys.** Each caller may use 2,000 in 24 hours. Repeats and writes with no key don't count.
  Joining, logging in or out and changing your own password keep no key, so the limit never stops them.
  A key that was used for a reset gets 409 `already_done` on any later reset, even another student's,
  and that reset isn't done.
- **A starter colony** has a queen, 400 workers and 200 brood of all ages, and 300 cells of syrup.
  If the hive still holds a lot of food, only the brood and syrup that fit go in.
- **A day's order.** Nectar is divided, each colony eats, ages, lays and stores, and then swarms
  leave, lowest hive first.
- **Development times** may change in mid-season. A bee keeps its stage, and leaves it once it has spent
  the new time there.
- **Nursing.** Each larva needs a nurse. Foragers stay home to make up the number, and larvae that
  still have none die.
- **Foraging.** Foragers spread over the blooms in range by how rich and near they are. Each carries
  from 10 drops a day next door down to 5 at the edge of her range. Shares are rounded down for each
  bloom, and nobody gets the drops that are left. So a bloom with fewer drops than it has equal visitors
  feeds none, and a few foragers among many blooms may bring home nothing.
- **Disturbance.** Every frame may be pulled. Each one pulled for an inspection, a harvest or a split
  grounds 2% of that hive's foragers when the next day passes. Pulling it again that day costs no more.
  The cost stays with the hive: the half that's split off flies freely, and bees that move into an empty
  hive pay for the frames pulled there that day.
- **Eating.** A day takes 1 drop for a worker, 2 for a larva and 100 to warm each box. Yesterday's
  odd drops go first, then fresh nectar, then the feeder, and then the comb from its lowest cell up,
  whether that's honey or syrup. An empty hive uses nothing.
- **Hunger** kills all larvae, stops the laying, and kills the oldest worker for each 4 drops missing.
- **Storing.** Bees keep 400 cells free of food, and nectar that doesn't fit is lost. The feeder holds
  200 cells of syrup, of which they store 30 a day. Syrup is never harvested.
- **Laying.** A queen lays an egg a day for each 15 workers, up to 30. A colony with no queen rears one
  if it has a larva. One of under 20 workers dies out, and leaves its food, with that day's nectar.
- **Swarming.** A colony with a laying queen and at least 600 workers is crowded if it has over 800 to
  a box, or under 50 empty cells. After 7 such days in a row, the queen leaves with every second worker.
  They carry no food. The colony that they leave needs no larva for its new queen, its crowded days start
  again from none, and its page still shows the drops that it brought home. Nothing is random.
- **A swarm's new home.** A hive suits a swarm if it has an empty cell for each of its bees. The best has
  the most empty cells, then is the nearest, then has the lowest number. The keeper's own hives compete
  on the same terms, and the bees belong to the keeper of the one that they choose. A swarm with no
  suitable hive is lost.
- **A split** leaves the queen behind, and swaps the named frames for the empty hive's first ones.
- **What shows.** Workers are spread evenly over the frames, so one frame hints at a colony's size. The
  class sees each hive's keeper, place, boxes and feeder, and whether it has bees. Passing days may hint
  at frames that nobody pulled, since the journal is exact and shows who swarms and who starves.
- **Who reads a record.** Until the season is closed, its keeper reads it without `colony`, and the
  instructor reads it whole unless they're enrolled in that meadow. It's their enrollment at the time of
  reading that counts. Afterwards the whole class reads every record whole.
- **The totals.** The standings give each student's `colonies` (hives that have bees), `workers` (nurses
  and foragers) and `honey_in_comb` (cells of honey, even in an empty hive). A student with no hive has 0
  for each. They play no part in the ranking, and aren't in the reply to enrolling.
- **Who reads the totals.** The whole class gets `colonies`, since it sees which hives have bees. Until
  the season is closed, nobody who's enrolled gets `workers` or `honey_in_comb`, even their own. Those
  two fields are left out of every row.
- **A page** covers a day's passing, and then the moves made on that day. `nectar` includes drops that
  found no room, and `eggs_laid` is just the eggs that found a cell. Hunger strikes before old age. A
  starter's brood wasn't laid, and brood that goes with a colony that dies out isn't in `larvae_lost`.
  A swarm is lost to its hive whether or not it finds a home. Nurses and foragers are counted by stage,
  so a forager who stays home to nurse is still a forager.
- **A hive that's older than the records** begins its record with the day that its meadow was on at the
  upgrade. That page has the real counts, but only the moves made since, and nothing of the day's passing.
- **The clock.** Days missed while the server was down are made up just after it starts, and a move
  made meanwhile lands on the day reached so far. A change of pace restarts the current day, but
  missed days are still made up. A pause stops time at once, and drops any missed days that are left.
- **The season's end** stops time, starters and splits. While a meadow is on its last day or past it, a
  starter or a split gets 409 `season_is_over`, after any 400, 403, 404 or `season_is_closed`, and before
  any other 409. Other moves still work, such as a last harvest. Extending the season allows both again,
  but the time in between isn't made up.
- **Closing.** The instructor may close a season once its meadow is on the last day or past it, and that
  can't be undone. Every write to the meadow then gets 409 `season_is_closed`, ahead of any other 409, but
  after any 400, 403 or 404. Passwords can still be reset, and a repeat under a key gets its first reply.
