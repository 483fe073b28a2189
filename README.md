# shadows

This command helps the planners of a solar tower plant to compare layouts of its mirrors. You give it the mirrors' positions, the tower and a list of sun directions. It aims every mirror at the tower under each sun, and reports how much of each one is in the shade of the others, and which neighbors are most to blame. It can also report how much reflected light they block on its way to the tower. A year of sun positions for 50,000 mirrors takes seconds.

## Finding the shade
From this folder, build the program and run it on the six mirrors and three suns in demo/:

    stet build -o tmp/shadows
    tmp/shadows demo/mirrors.csv demo/suns.csv --tower 0,0,120 --width 12 --height 10 --top 2

It prints a row for each mirror, in the order of the input:

    id,samples,shaded,neighbor_1,points_1,neighbor_2,points_2
    A1,192,4,A2,4,,
    A2,192,7,A1,7,,
    B1,192,41,A1,23,A2,12
    B2,192,57,A2,26,A1,24
    B3,192,48,A2,21,A1,20
    C1,192,92,B1,35,B3,35

The program tests 64 evenly spread points on each mirror under each sun, which makes 192 `samples` here. Of B1's, 41 were `shaded`. A1 is to blame for 23 of those and A2 for 12, and the rest are due to neighbors that aren't listed.

A point that several mirrors shade counts once, and is blamed on the nearest. Any that its ray meets no more than a micrometer beyond that one tie with it, and a tie goes to the first listed.

The whole field's total, by which to compare layouts, goes to standard error after any warnings:

    shadows: warning: 2 mirrors could collide, such as B2 and C1
    6 mirrors, 3 suns: 249 of 1152 points shaded (21.615%)

## How far to trust a count
**The counts are tested, but not proved.** They're meant to equal those from testing every pair of mirrors at the same sample points. The tests compare them with a plain program that does just that, and with a separate ray tracer. They use generated fields, including mirrors that collide, tie or are very far apart, and a sample of the mirrors in a field of 50,000. Aiming the mirrors, finding where shadows fall, reading the files and writing the report are all only tested.

These parts are proved, each by itself, for any run that finishes:
- When a mirror is checked for shade under a sun, each of its points counts at most once. When it's checked for blocking, so does each reflected ray. That no point is missed, that no check or ray is repeated, and that no point counts as both shaded and blocked are only tested.
- Adding up a mirror's counts loses no point and makes none up, and its neighbors are ranked by how much they're to blame. That each count reaches its own mirror's row, with its own sun's weight, is only tested.
- The table that's used to find a mirror's neighbors keeps nothing from an earlier sun. That no other trace of an earlier sun reaches a later one is partly proved and otherwise tested.
- There's no report unless every file was accepted. Which files are refused is only tested.
- The search for mirrors that could collide counts the same ones as comparing every pair. The comparison of two mirrors is only tested.
- The tower gets a warning exactly when there are mirrors, and it's more than 10 km from them all or below them all. Which warning it gets is only tested.

A count is also only an estimate of an area, and gets finer with more `--samples`. It isn't a plant's whole loss, since the tower's own shadow, the slant of the mirrors, haze and light that misses the receiver aren't counted.

[src/README.md](src/README.md) tells a programmer how the program works, and just where each proof stops.

## Input and options
All the files are CSV with a header row, and any other columns than these are ignored. Lengths are in meters, with x east, y north and z up.

| Argument | What it does |
|-|-|
| `MIRRORS` | This file has the columns `id`, `x`, `y` and `z`, for each mirror's center. |
| `SUNS` | This file has the columns `azimuth` (clockwise from north) and `elevation` (0 to 90), in degrees. |
| `--tower X,Y,Z` | The mirrors aim at this point. |
| `--width`, `--height` | Every mirror has this size. It's flat, and the edge along its width stays level. |
| `--samples N` | Test N by N points on each mirror (8 by default). Going above 31 takes ten or more times as long. |
| `--top N` | List up to N neighbors, and with `--blocking` as many blockers (3 by default). |
| `--weight COLUMN` | Multiply each sun's points by this column of `SUNS`, such as `dni`, so that low suns don't decide the total. A weight is a whole number from 0 to 100,000. A row of weight 0 is left out, and may be below the horizon. |
| `--each-sun` | Print a row for each sun and mirror, in place of the totals over all suns. |
| `--blocking` | Also count the points whose reflected light another mirror blocks. |
| `--only FILE` | Report on just the mirrors in the column `id` of this file. |

The options all work together. An option that takes a value is refused if it's given twice, even with the same value. Repeating `--blocking` or `--each-sun` is harmless.

The program exits with 2 for bad input, before it prints any of the report, and with 3 if the report can't be written. A closed pipe, as with `| head`, ends it quietly with 141. [NOTES.md](NOTES.md) has the finer rules.

## Warnings
A warning doesn't stop the run. Two mirrors could collide as they turn if their centers are less than a mirror's diagonal apart, and the example above shows the warning about that.

The tower and the mirrors must use the same coordinates, including their altitude. The first of these lines that's true, if either is, comes before any other warning:

    shadows: warning: the tower is more than 10 km from every mirror
    shadows: warning: the tower is below every mirror

Smaller mistakes get no warning, and can give believable figures that are wrong.

## Blocking
Shade alone can favor the wrong layout, since a mirror also loses light when its reflection hits another mirror on the way to the tower. Add `--blocking` to the first example, and each row goes on with its blocked points and the blockers that are most to blame:

    id,samples,shaded,neighbor_1,points_1,neighbor_2,points_2,blocked,blocker_1,blocked_1,blocker_2,blocked_2
    A1,192,4,A2,4,,,0,,,,
    A2,192,7,A1,7,,,0,,,,
    B1,192,41,A1,23,A2,12,3,A1,3,,
    B2,192,57,A2,26,A1,24,0,,,,
    B3,192,48,A2,21,A1,20,2,A2,2,,
    C1,192,92,B1,35,B3,35,0,,,,

A blocked point is blamed on the first mirror along its ray, with the same rule for ties. `blocked` includes the points of blockers that aren't listed. A shaded point reflects nothing, so it's never blocked too, and the summary adds the two kinds up as lost:

    6 mirrors, 3 suns: 249 of 1152 points shaded (21.615%), 5 blocked (0.434%), 254 lost (22.049%)

## Following a few mirrors
`--only FILE` reports on just the mirrors in that file's `id` column. Other columns are ignored, so rows cut from an earlier report will do, along with its header. This follows two mirrors from sun to sun:

    printf 'id\nC1\nB1\n' > tmp/worst.csv
    tmp/shadows demo/mirrors.csv demo/suns.csv --tower 0,0,120 --width 12 --height 10 --top 2 --each-sun --only tmp/worst.csv

Their rows are the ones that they have in the whole field's report, and in the same order. The other mirrors still shade and block them:

    azimuth,elevation,id,samples,shaded,neighbor_1,points_1,neighbor_2,points_2
    130,10,B1,64,38,A1,20,A2,12
    130,10,C1,64,41,B3,35,B2,6
    180,35,B1,64,3,A1,3,,
    180,35,C1,64,16,B2,16,,
    235,8,B1,64,0,,,,
    235,8,C1,64,35,B1,35,,

The summary adds up just those rows, though the warnings are still about the whole field:

    shadows: warning: 2 mirrors could collide, such as B2 and C1
    2 of 6 mirrors, 3 suns: 133 of 384 points shaded (34.635%)

Ids match exactly, including case, and one that's given several times counts once. An id that's blank or isn't in `MIRRORS` is refused with its line. A file with only its header chooses none.

## How long it takes
This makes a plant of 50,000 mirrors, with every daylight hour of a year (4,378 suns):

    cd tmp
    python3 ../demo/plant.py 50000 365
    ./shadows mirrors.csv suns.csv --tower 0,0,250 --width 12 --height 10 > report.csv

Its mirrors spiral out over gentle hills. Add `rings` to plant.py's arguments for staggered rings on level ground. On four cores with AVX-512, and with the report written to a file, either layout takes about:

| Run | Time | Memory |
|-|-|-|
| The totals for the year | 1 s | 26 MB |
| `--each-sun --samples 16` for twelve days (144 suns, a report of 258 MB) | 0.2 s | 28 MB |
| The year with `--blocking` | 7 s (6 s for the rings) | 48 MB |
| The twelve days with `--blocking` | 0.7 s | 50 MB |

With only AVX2 it takes about a fifth longer, or a third with `--blocking`.

Mirrors that nearly collide take about three times as long, even though they're safe and get no warning. That's when their centers are from 1 to 1.01 diagonals apart: for 12 by 10 m mirrors in a 224 by 224 grid, a year takes 2 s at a spacing of 15.8 m, and 7 s at 15.7 m. Those that could collide are slower still. If they're all in one heap, the time grows with the square of their number, but the collision warning still comes at once.

Going above `--samples 31` takes ten or more times as long, since the quicker of the program's two methods stops there. The spiral's year takes 2.5 s with 31 and 25 s with 32, and both give 6.580%.

Blocking takes longer when more mirrors stand near each one's line to the tower: the spiral's year takes 14 s if the tower is only 120 m high. At worst it grows with the square of their number, and 50,000 in one line toward a level tower take 18 s for each sun.

With `--only`, the year with `--each-sun --blocking` takes about 0.1 s for ten mirrors anywhere in the field, and 1.4 s for a thousand scattered ones.
