# shadows

Finds which tracking mirrors of a solar tower plant shade one another. For each sun direction it aims every mirror at the tower, hashes their outlines into a grid as the sun sees them, and tests sample points only between mirrors that share a cell. With `--blocking` it also finds which ones block one another's reflected light.

    stet build -o tmp/shadows
    tmp/shadows demo/mirrors.csv demo/suns.csv --tower 0,0,120 --width 12 --height 10 --top 2

That prints a row for each mirror, with the neighbors that are most to blame:

    id,samples,shaded,neighbor_1,points_1,neighbor_2,points_2
    A1,192,4,A2,4,,
    A2,192,7,A1,7,,
    B1,192,41,A1,23,A2,12
    B2,192,57,A2,26,A1,24
    B3,192,48,A2,21,A1,20
    C1,192,92,B1,35,B3,35

A point that several mirrors shade counts once, and is blamed on the nearest. Any that its ray meets no more than a micrometer beyond that one tie with it, and a tie goes to the first listed.

The whole field's total, by which to compare layouts, goes to standard error. If any mirrors' centers are less than a diagonal apart, a warning comes there too, before the shading is worked out:

    shadows: warning: 2 mirrors could collide, such as B2 and C1
    6 mirrors, 3 suns: 249 of 1152 points shaded (21.615%)

The tower and the mirrors must use the same coordinates, including their altitude. The first of these lines that's true, if either is, comes before any other warning:

    shadows: warning: the tower is more than 10 km from every mirror
    shadows: warning: the tower is below every mirror

The run still goes on. Smaller mistakes get no warning, and can give believable figures that are wrong.

## Blocking
Shade alone can favor the wrong layout, since a mirror also loses light when its reflection hits another mirror on the way to the tower. Add `--blocking` to the command above, and each row goes on with its blocked points and the blockers that are most to blame:

    id,samples,shaded,neighbor_1,points_1,neighbor_2,points_2,blocked,blocker_1,blocked_1,blocker_2,blocked_2
    A1,192,4,A2,4,,,0,,,,
    A2,192,7,A1,7,,,0,,,,
    B1,192,41,A1,23,A2,12,3,A1,3,,
    B2,192,57,A2,26,A1,24,0,,,,
    B3,192,48,A2,21,A1,20,2,A2,2,,
    C1,192,92,B1,35,B3,35,0,,,,

A blocked point is blamed on the first mirror along its ray, with the same rule for ties. A shaded point reflects nothing, so it's never blocked too, and the summary adds the two kinds up as lost:

    6 mirrors, 3 suns: 249 of 1152 points shaded (21.615%), 5 blocked (0.434%), 254 lost (22.049%)

Lost points aren't a plant's whole loss: the slant of the mirrors, haze and light that misses the receiver aren't counted.

## Following a few mirrors
`--only FILE` reports on just the mirrors in that file's `id` column. Other columns are ignored, so rows cut from an earlier report will do, along with its header. This follows two mirrors from sun to sun:

    printf 'id\nC1\nB1\n' > tmp/worst.csv
    tmp/shadows demo/mirrors.csv demo/suns.csv --tower 0,0,120 --width 12 --height 10 --top 2 --each-sun --only tmp/worst.csv

Their rows are the ones that they have in the whole field's report, and in the same order. The other mirrors still shade and block them:

    azimuth,elevation,id,samples,shaded,neighbor_1,points_1,neighbor_2,points_2
    130,10,B1,64,38,A1,20,A2,12
    130,10,C1,64,41,B3,35,B2,6
    180,35,B1,64,3,A1,3,,
    180,35,C1,64,16,B2,16,,
    235,8,B1,64,0,,,,
    235,8,C1,64,35,B1,35,,

The summary adds up just those rows, though the warnings are still about the whole field:

    shadows: warning: 2 mirrors could collide, such as B2 and C1
    2 of 6 mirrors, 3 suns: 133 of 384 points shaded (34.635%)

Ids match exactly, including case, and one that's given several times counts once. An id that's blank or isn't in `MIRRORS` is refused with its line. A file with only its header chooses none.

## Input
All the files are CSV with a header row. Lengths are in meters, with x east, y north and z up.

| Argument | What it is |
|-|-|
| `MIRRORS` | The columns `id`, `x`, `y` and `z`, for each mirror's center |
| `SUNS` | The columns `azimuth` (clockwise from north) and `elevation` (0 to 90), in degrees |
| `--tower X,Y,Z` | The point that the mirrors aim at, in the same coordinates as theirs |
| `--width`, `--height` | The size of every mirror. It's flat, and the edge along its width stays level |
| `--samples N` | Test N by N points on each mirror (8 by default). Going above 31 takes ten or more times as long |
| `--top N` | List up to N neighbors, and with `--blocking` as many blockers (3 by default) |
| `--weight COLUMN` | Multiply each sun's points by this column of `SUNS`, such as `dni`, so that low suns don't decide the total. A weight is a whole number from 0 to 100,000. A row of weight 0 is left out, and may be below the horizon |
| `--each-sun` | Print a row for each sun and mirror, in place of the totals over all suns |
| `--blocking` | Also count the points whose reflected light another mirror blocks. `--samples`, `--weight` and `--each-sun` apply to them just as to shaded ones |
| `--only FILE` | Report on just the mirrors in the column `id` of this file. It works with all the other options |

An option that takes a value is refused if it's given twice, even with the same value. Repeating `--blocking` or `--each-sun` is harmless.

It exits with 2 for bad input, before it prints any of the report, and with 3 if the report can't be written. A closed pipe, as with `| head`, ends it quietly with 141. NOTES.md has the finer rules.

## At full size
This makes a plant of 50,000 mirrors, with every daylight hour of a year (4,378 suns):

    cd tmp
    python3 ../demo/plant.py 50000 365
    ./shadows mirrors.csv suns.csv --tower 0,0,250 --width 12 --height 10 > report.csv

Add `rings` to plant.py's arguments for staggered rings on level ground. On four cores with AVX-512, and with the report written to a file, either layout takes about:

| Run | Time | Memory |
|-|-|-|
| The totals for the year | 1 s | 26 MB |
| `--each-sun --samples 16` for twelve days (144 suns, a report of 258 MB) | 0.2 s | 28 MB |
| The year with `--blocking` | 7 s (6 s for the rings) | 48 MB |
| The twelve days with `--blocking` | 0.7 s | 50 MB |

With only AVX2 it takes about a fifth longer, or a third with `--blocking`.

Mirrors that nearly collide take about three times as long, even though they're safe and get no warning. That's when their centers are from 1 to 1.01 diagonals apart: for 12 by 10 m mirrors in a 224 by 224 grid, a year takes 2 s at a spacing of 15.8 m, and 7 s at 15.7 m. Those that could collide are slower still, since they need the exact test below. If they're all in one heap, the time grows with the square of their number, but the collision warning still comes at once.

Going above `--samples 31` takes ten or more times as long, since every point then needs the exact test. The spiral's year takes 2.5 s with 31 and 25 s with 32, and both give 6.580%.

Blocking takes longer when more mirrors stand near each one's line to the tower: the spiral's year takes 14 s if the tower is only 120 m high. At worst it grows with the square of their number, and 50,000 in one line toward a level tower take 18 s for each sun.

With `--only`, the year with `--each-sun --blocking` takes about 0.1 s for ten mirrors anywhere in the field, and 1.4 s for a thousand scattered ones.

`python3 demo/timing.py tmp/shadows` times the runs in the table, with or without `--blocking`, and with `--unusual` some that are unlike a real plant. `python3 slow/year.py tmp/shadows` checks that a year with blocking takes at most 15 s, and at most 1 s for ten chosen mirrors with `--each-sun`.

## How it works
1. The field is cut into tiles of up to 1,024 mirrors, and each core takes a tile at a time (job.stet, field.stet).
2. For each sun, the mirrors that could matter to the tile are projected (scene.stet). That leaves out those that aren't toward the sun from it, and those that are too far from any other to overlap it under so high a sun (horizon.stet).
3. Their boxes go into a hashed grid, which is cleared by advancing a generation number. It gives each mirror's possible casters, nearest first (slots.stet, grid.stet, queries.stet, search.stet, pairs.stet).
4. The quick test draws each shadow as a set of bits, in single precision with a bound on its errors (cover.stet, light.stet).
5. What that can't be sure of gets the exact test, in double precision: a point on the very edge of a shadow, or mirrors whose order isn't clear from their centers (shadow.stet, samples.stet).
6. Each count is multiplied by its sun's weight as it's added up, and the totals have 128 bits (ledger.stet, blame.stet).

`--blocking` adds three steps:

1. A mirror's rays stay near its line to the tower, whatever the sun. So its obstacles, the mirrors within a diagonal of that line, are found once for all the suns, unless there are too many to keep (sightlines.stet).
2. For each sun, both tests above mark the tile's shaded points in a map (shade_map.stet).
3. Each mirror's obstacles are aimed for that sun, and its unshaded points' rays are followed to them, 64 at a time and in double precision. The counts go in a second ledger (poses.stet, blocking.stet, rays.stet).

With `--only`, the tiles have just the chosen mirrors, so only their points are tested and only their obstacles are found. The others stay in the field, to cast shadows and to block (field.stet).

The collision warning has a search of its own, which puts the centers in cubes and only compares those that are near (collisions.stet).

## What's proved, and what's tested
The bookkeeping is proved, and the geometry is tested. So it isn't proved that the counts are those from testing every pair. `stet prove --list-claims` lists the claims, and src/proofs/ has their lemmas.

### Proved
Each rule below is about one step of the work. It's only tested that each sun is taken just once, and that every step gets that sun's own direction and weight. So the promise that an earlier sun can't affect a later one is only partly proved.

**The grid**
- A rebuilt grid has each of the boxes that it was given, and none from before, even when its generation number starts again. Each batch of mirrors starts with a grid of the boxes that were last projected.
- A search finds every box that overlaps the one that it's asked about, among the depths that it covers. If it stops at the end of a layer, the next layer starts just there.
- It finds no other box, except an echo: one that would overlap if it were moved by a multiple of 32,768 ticks (about 132 mirror diagonals). That an echo casts no shadow is only tested.
- Each mirror's casters come out in order of their centers' depths, nearest first.

**Counting a point once**
- The quick test gives a point to the first shadow that covers it, and to no other. That shadow either counts the point or sets it aside. What a shadow covers is only tested.
- Its shadows come in order of their casters' centers, across all the layers, and each is from a mirror whose center is in front. That this is also the order in which a ray meets them, and that every tie is left to the exact test, are only tested.
- The exact test never pairs a mirror with itself. Of the casters that it's given, in whatever order, each shaded point counts once, for the first listed that's no more than a micrometer beyond the nearest. Every point is then reset for the next mirror.
- The two tests never both count a point. The exact one only counts points that were set aside, and each mirror that has any is listed for it. That it then counts all of those that are shaded is only tested.
- For one sun, a batch blames no more points on a mirror's neighbors than the mirror has, times the sun's weight. This assumes that no mirror is in the batch twice, which is tested.

These rule out counting too much, but not too little. It's proved that neither test leaves a search waiting for a deeper layer. That the quick test only calls off a search when the mirror has no lit points left, and that both tests get every shadow that the grid finds, are only tested.

**Adding up**
- Adding to one total of the ledger changes no other, and each of the quick test's counts is added for its own mirror and caster. Working out where that mirror is in its tile is only tested.
- Both tests' counts are multiplied by the weight that their batch was given.
- Draining the ledger passes on each mirror that has blame, once, with just what was added for each neighbor. It leaves nothing for the next tile or sun.
- No neighbor has two shares of a mirror's blame. A mirror's ranking has its whole count, and its neighbors in order of blame, and leaves out none that's more to blame than one that it keeps.
- The report is only started once all the files have been read without a refusal. It's then always started, and the exit code is 3 if a failed write is noticed, and otherwise 0. Which files are refused, and that every failed write is noticed, are only tested.

**Blocking**
- No point should count as both shaded and blocked. It's proved that both tests mark the points that they count in the map of shade, and that a marked point is never counted as blocked. That the map has just this sun's marks when the rays are followed, and that each sample point has one ray and the matching mark, are only tested.
- An unmarked point counts once if its ray, before it ends, meets any of the blockers that it's given. Otherwise it doesn't count. It's blamed on the earliest in that list that it meets no more than a micrometer beyond the nearest, and no other total changes. Where a ray meets a mirror, and where it ends, are only tested.
- One pass over a tile follows each mirror's rays at most once, with the weight that the pass was given. That no mirror with a blocker is skipped is only tested.
- A mirror's blockers are its obstacles, all aimed for the same sun. One is only left out if it's found to be edge-on, or to miss the mirror altogether. That those block nothing is only tested.
- The search for a mirror's obstacles never gives the mirror itself, and gives them in the order of the input. That it misses none, and that each mirror is given its own, are only tested.

**Choosing mirrors**
- Given a choice, the list of mirrors to print has each chosen one once, in the order of the input, and no other. Given none, it has every mirror. That the choice is the one in `--only`'s file, that each mirror on the list gets its own row, and that the summary adds up just those rows are only tested.

**Collisions**
- The search gives the same count as comparing every pair of centers, so it misses no mirror that could collide, and counts none that couldn't. It names the first such mirror, and that one's first partner. That the comparison itself means "less than a diagonal apart" is only tested.
- The check is made once, after all the files are accepted and before the report is started. It prints one line if the search finds any, and otherwise none. That the search is given the file's centers, and what the line says, are only tested.

**The tower**
- It's checked once, against the whole layout that was read, after all the files are accepted and before the check for collisions.
- That prints one line if there are mirrors, and the tower is more than 10 km from every center or below every one, and otherwise none. Which line it prints is only tested.

**Margins**

These are proved of the constants and of one formula at a time, and not of the code that feeds them.
- Two centers that are within a diagonal along the sun's rays are within `depth_reach`. Two mirrors on one ray that aren't crowded have different depths, unless they're very far from the tile.
- Even for the smallest mirrors, the room that's left around one that isn't crowded is over nine times a tie's micrometer.
- Half a box's side has 0.59 ticks to spare, and the box still fits the grid.
- A horizon's sectors leave no azimuth out.
- The offset between two mirrors that the quick test trusts can't overflow, and its limit for a nearly flat or edge-on mirror is wider than the exact test's.

### Only tested
- That the parts together give the counts from testing every pair, whatever suns came before. Generated fields are compared with a plain version that has no grid, and with a separate ray tracer. They include mirrors that collide, mirrors that tie or nearly tie, mirrors that meet corner to corner, casters up to 100,000 km away, and tiles of several batches. On 50,000 mirrors, test/full_size.py checks a sample of them against all the others, and that the number of cores changes nothing.
- That the blocked counts and their blame are those from testing every unshaded point's ray against every other mirror, and that `--blocking` changes no figure about shade. These have a plain version and a ray tracer of their own, and the same checks in test/full_size.py.
- That `--only` gives just the chosen mirrors' rows from the whole field's report, that the summary adds up just those, and that no other mirror's points are tested. test/only.py checks the rows and the summary for choices of 10 to 50,000 mirrors.
- That a sun of weight k gives the same totals as listing it k times, including the samples and totals beyond 64 bits.
- That the collision warning about 50,000 mirrors comes within two seconds, even for a heap or a stack (test/warning.py).
- The geometry: aiming a mirror, where its shadow falls, and that each box holds the outline or the points that it stands for.
- That no mirror that matters is left out of the grid, by a horizon or a tile's beam. Each of those is tested on pairs that are only just in reach.
- That the quick test is right whenever it's sure. Its error bound is worked out by hand. The tests check the errors that it allows for in a mirror's outline, and shadows whose edges all but touch a point. They also try echoes that are nearly edge-on, but none of those needs its extra allowance for echoes.
- Finding the mirrors whose order isn't clear from their centers.
- That the projected mirrors and the exact test's outlines are all made anew for each sun.
- Reading the input, sharing the work among the cores, and writing the report.

### Checked as it runs
No box may be too large for the grid, and a batch's mirrors have to be asked about in order. Indexes and sums that aren't proved safe are checked too. If a check fails, the program stops, and the proofs say nothing about that run.
