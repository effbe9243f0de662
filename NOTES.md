# Notes

## Open questions about the spec

- **What does a swarm do if no hive suits it?** Here it leaves the meadow, and its bees are lost.
- **What makes a hive "suitable", and which is "best"?** Here it needs an empty cell for each bee of
  the swarm. The best has the most empty cells, then is the nearest, then has the lowest number. The
  keeper's own empty hives compete on the same terms as a classmate's.
- **May a student pull out every frame?** Here they may, but each one costs some of that day's
  foraging.
- **May development times change in mid-season?** Here they may. A bee keeps its stage, and leaves
  it once it has spent the new time there.

## What must always hold

1. No bee becomes a forager before it has been an egg, a larva, a pupa and a nurse, each for as long
   as the instructor set.
2. A comb cell holds brood or food, never both, and neither is ever put on top of the other.
3. A swarm's bees are exactly those that its old colony lost. A split makes and loses none either.
4. A swarm takes the best suitable empty hive within range, and never one that has bees.
5. The colonies never get more nectar than the blossoms gave that day, and each gets its fair share.
6. An inspection shows only the frames that I pulled out, and nobody else can open or work my hive.
7. Each day passes exactly once for the whole meadow, whether or not anyone visits.
