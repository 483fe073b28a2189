# Inside shadows
This page is for a programmer. It says how the work is done, and just where each proof stops. [../README.md](../README.md) says how to use the program, and [../NOTES.md](../NOTES.md) has the rules that a change has to keep.

## Words
| Word | What it means |
|-|-|
| index, place, seat | A mirror's position in the input, in the field's own order, and in its tile |
| group | Sixteen neighboring mirrors, one for each lane of a vector |
| plot, tile | A run of groups with up to 1,024 mirrors, and its chosen mirrors, which one core takes at a time |
| choice | Which mirrors `--only` names |
| scene, id | The mirrors that matter to one tile under one sun, and a position among them |
| receiver, caster | A mirror whose points are being tested, and one that may be in the way of their rays |
| batch | Up to 256 receivers that are tested together |
| tick, depth | A 248th of a mirror's diagonal, and how far toward the sun a center is |
| layer | A range of depths. The grid is searched a layer at a time, nearest first |
| echo | A box that the grid finds though it's a multiple of 32,768 ticks (about 132 diagonals) from overlapping. It casts no shadow, and the quick test keeps a spare allowance for its errors |
| ledger | The running totals of a tile's points, by the neighbor that's to blame |
| obstacle, blocker | A mirror near another's line to the tower, and one that may be in the way under this sun |

## How it works
main.stet reads the files, gives the warnings and starts the job. To follow one sun from start to end, read `Job.add_sun`, and then `Survey.add_and_map_sun` and `Blocking.add_sun`.

1. The field is cut into tiles, and each core takes a tile at a time (field.stet, group.stet, job.stet).
2. For each sun, the mirrors that could matter to the tile are projected (scene.stet, silhouette.stet). That leaves out those that aren't toward the sun from it, and those that are too far from any other to overlap it under so high a sun (horizon.stet).
3. Their boxes go into a hashed grid, which is cleared by advancing a generation number. It gives each mirror's possible casters, nearest first (slots.stet, grid.stet, queries.stet, search.stet, pairs.stet).
4. The quick test draws each shadow as a set of bits, in single precision with a bound on its errors (quick.stet, cover.stet, light.stet, point_sets.stet).
5. What that can't be sure of gets the exact test, in double precision: a point on the very edge of a shadow, or mirrors whose order isn't clear from their centers (tangles.stet, exact.stet, shadow.stet, samples.stet).
6. Each count is multiplied by its sun's weight as it's added up, and the totals have 128 bits (ledger.stet, blame.stet). They're then written as rows (report.stet).

`--blocking` adds three steps:

1. A mirror's rays stay near its line to the tower, whatever the sun. So its obstacles, the mirrors within a diagonal of that line, are found once for all the suns, unless there are too many to keep (sightlines.stet).
2. For each sun, both tests above mark the tile's shaded points in a map (shade_map.stet).
3. Each mirror's obstacles are aimed for that sun, and its unshaded points' rays are followed to them, 64 at a time and in double precision. The counts go in a second ledger (poses.stet, blocking.stet, rays.stet).

With `--only`, the tiles have just the chosen mirrors, so only their points are tested and only their obstacles are found. The others stay in the field, to cast shadows and to block (field.stet).

The collision warning has a search of its own, which puts the centers in cubes and only compares those that are near (collisions.stet).

## Tests and timing
`stet prove --thorough` proves the claims, and `stet test --thorough --scripts` runs the tests.

Each module's tests are beside it. Those that run the whole command are in main.tests, which has their helpers, and by subject in runs/. plants.tests and fixtures.tests have the plants and mirrors that the others share. The scripts in test/ run the built program, mostly on 50,000 mirrors.

A spec function, a plain version or a ray tracer may look like the code that it checks. Keep them separate, or one slip would change both.

From the project's top, `python3 demo/timing.py tmp/shadows` times the runs in the main page's table, with or without `--blocking`, and with `--unusual` some that are unlike a real plant. Given several builds, it also checks that their reports agree. `python3 slow/year.py tmp/shadows` checks that a year with blocking takes at most 15 s, and at most 1 s for ten chosen mirrors with `--each-sun`.

## What's proved, and what's tested
The bookkeeping is proved, and the geometry is tested. So it isn't proved that the counts are those from testing every pair. `stet prove --list-claims` lists the claims, and proofs/ in this folder has their lemmas.

### Proved
Each rule below is about one step of the work. It's only tested that each sun is taken just once, and that every step gets that sun's own direction and weight. So the promise that an earlier sun can't affect a later one is only partly proved.

**The grid**
- A rebuilt grid has each of the boxes that it was given, and none from before, even when its generation number starts again. Each batch of mirrors starts with a grid of the boxes that were last projected.
- A search finds every box that overlaps the one that it's asked about, among the depths that it covers. If it stops at the end of a layer, the next layer starts just there.
- It finds no other box, except an echo: one that would overlap if it were moved by a multiple of 32,768 ticks. That an echo casts no shadow is only tested.
- Each mirror's casters come out in order of their centers' depths, nearest first.

**Counting a point once**
- The quick test gives a point to the first shadow that covers it, and to no other. That shadow either counts the point or sets it aside. What a shadow covers is only tested.
- Its shadows come in order of their casters' centers, across all the layers, and each is from a mirror whose center is in front. That this is also the order in which a ray meets them, and that every tie is left to the exact test, are only tested.
- The exact test never pairs a mirror with itself. Of the casters that it's given, in whatever order, each shaded point counts once, for the first listed that's no more than a micrometer beyond the nearest. Every point is then reset for the next mirror.
- The two tests never both count a point. The exact one only counts points that were set aside, and each mirror that has any is listed for it. That it then counts all of those that are shaded is only tested.
- For one sun, a batch blames no more points on a mirror's neighbors than the mirror has, times the sun's weight. This assumes that no mirror is in the batch twice, which is tested.

These rule out counting too much, but not too little. It's proved that neither test leaves a search waiting for a deeper layer. That the quick test only calls off a search when the mirror has no lit points left, and that both tests get every shadow that the grid finds, are only tested.

**Adding up**
- Adding to one total of the ledger changes no other, and each of the quick test's counts is added for its own mirror and caster. Working out that mirror's seat is only tested.
- Both tests' counts are multiplied by the weight that their batch was given.
- Draining the ledger passes on each mirror that has blame, once, with just what was added for each neighbor. Once a tile's rows are made, nothing is left in either ledger for the next tile or sun.
- No neighbor has two shares of a mirror's blame. A mirror's ranking has its whole count, and its neighbors in order of blame, and leaves out none that's more to blame than one that it keeps.
- The report is only started once all the files have been read without a refusal. It's then always started, and the exit code is 3 if a failed write is noticed, and otherwise 0. Which files are refused, and that every failed write is noticed, are only tested.

**Blocking**
- No point should count as both shaded and blocked. It's proved that both tests mark the points that they count in the map of shade, if they're given one, and that a marked point is never counted as blocked. That the map has just this sun's marks when the rays are followed, and that each sample point has one ray and the matching mark, are only tested.
- An unmarked point counts once if its ray, before it ends, meets any of the blockers that it's given. Otherwise it doesn't count. It's blamed on the earliest in that list that it meets no more than a micrometer beyond the nearest, and no other total changes. Where a ray meets a mirror, and where it ends, are only tested.
- One pass over a tile follows each mirror's rays at most once, with the weight that the pass was given. That no mirror with a blocker is skipped is only tested.
- A mirror's blockers are its obstacles, all aimed for the same sun. One is only left out if it's found to be edge-on, or to miss the mirror altogether. That those block nothing is only tested.
- The search for a mirror's obstacles never gives the mirror itself, and gives them in the order of the input. That it misses none, and that each mirror is given its own, are only tested.

**Choosing mirrors**
- Given a choice, the list of mirrors to print has each chosen one once, in the order of the input, and no other. Given none, it has every mirror. That the choice is the one in `--only`'s file, that each mirror on the list gets its own row, and that the summary adds up just those rows are only tested.

**Collisions**
- The search gives the same count as comparing every pair of centers, so it misses no mirror that could collide, and counts none that couldn't. It names the first such mirror, and that one's first partner. That the comparison itself means "less than a diagonal apart" is only tested.
- The check is made once, after all the files are accepted and before the report is started. It prints one line if the search finds any, and otherwise none. That the search is given the file's centers, and what the line says, are only tested.

**The tower**
- It's checked once, against the whole layout that was read, after all the files are accepted and before the check for collisions.
- That prints one line if there are mirrors, and the tower is more than 10 km from every center or below every one, and otherwise none. Which line it prints is only tested.

**Margins**

These are proved of the constants and of one formula at a time, and not of the code that feeds them.
- Two centers that are within a diagonal along the sun's rays are within `depth_reach`. Two mirrors on one ray that aren't crowded have different depths, unless they're very far from the tile.
- Even for the smallest mirrors, the room that's left around one that isn't crowded is over nine times a tie's micrometer.
- Half a box's side has 0.59 ticks to spare, and the box still fits the grid.
- A horizon's sectors leave no azimuth out.
- The offset between two mirrors that the quick test trusts can't overflow, and its limit for a nearly flat or edge-on mirror is wider than the exact test's.

### Only tested
- That the parts together give the counts from testing every pair, whatever suns came before. Generated fields are compared with a plain version that has no grid, and with a separate ray tracer. They include mirrors that collide, mirrors that tie or nearly tie, mirrors that meet corner to corner, casters up to 100,000 km away, and tiles of several batches. On 50,000 mirrors, test/full_size.py checks a sample of them against all the others, and that the number of cores changes nothing.
- That the blocked counts and their blame are those from testing every unshaded point's ray against every other mirror, and that `--blocking` changes no figure about shade. These have a plain version and a ray tracer of their own, and the same checks in test/full_size.py.
- That `--only` gives just the chosen mirrors' rows from the whole field's report, that the summary adds up just those, and that no other mirror's points are tested. test/only.py checks the rows and the summary for choices of 10 to 50,000 mirrors.
- That a sun of weight k gives the same totals as listing it k times, including the samples and totals beyond 64 bits.
- That the collision warning about 50,000 mirrors comes within two seconds, even for a heap or a stack (test/warning.py).
- The geometry: aiming a mirror, where its shadow falls, and that each box holds the outline or the points that it stands for.
- That no mirror that matters is left out of the grid, by a horizon or a tile's beam. Each of those is tested on pairs that are only just in reach.
- That the quick test is right whenever it's sure. Its error bound is worked out by hand. The tests check the errors that it allows for in a mirror's outline, and shadows whose edges all but touch a point. They also try echoes that are nearly edge-on, but none of those needs its extra allowance for echoes.
- Finding the mirrors whose order isn't clear from their centers.
- That the projected mirrors and the exact test's outlines are all made anew for each sun.
- Reading the input, sharing the work among the cores, and writing the report.

### Checked as it runs
No box may be too large for the grid, and a batch's mirrors have to be asked about in order. Indexes and sums that aren't proved safe are checked too. If a check fails, the program stops, and the proofs say nothing about that run.
