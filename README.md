# shadows

Finds which tracking mirrors of a solar tower plant shade one another. For each sun direction it aims every mirror at the tower, hashes their outlines into a grid as the sun sees them, and tests sample points only between mirrors that share a cell.

    stet build -o tmp/shadows
    tmp/shadows demo/mirrors.csv demo/suns.csv --tower 0,0,120 --width 12 --height 10 --top 2

That prints a row for each mirror, with the neighbors that are most to blame:

    id,samples,shaded,neighbor_1,points_1,neighbor_2,points_2
    A1,192,4,A2,4,,
    A2,192,7,A1,7,,
    B1,192,41,A1,23,A2,12
    B2,192,57,A2,26,A1,24
    B3,192,48,A2,21,A1,20
    C1,192,92,B1,35,B3,35

The whole field's total, by which to compare layouts, goes to standard error:

    6 mirrors, 3 suns: 249 of 1152 points shaded (21.615%)

## Input
Both files are CSV with a header row. Lengths are in meters, with x east, y north and z up.

| Argument | What it is |
|-|-|
| `MIRRORS` | The columns `id`, `x`, `y` and `z`, for each mirror's center |
| `SUNS` | The columns `azimuth` (clockwise from north) and `elevation` (0 to 90), in degrees |
| `--tower X,Y,Z` | The point that the mirrors aim at |
| `--width`, `--height` | The size of every mirror. It's flat, and the edge along its width stays level |
| `--samples N` | Test N by N points on each mirror (8 by default) |
| `--top N` | List up to N neighbors (3 by default) |
| `--each-sun` | Print a row for each sun and mirror, in place of the totals over all suns |

It exits with 2 for bad input, before it prints any of the report, and with 3 if the report can't be written. NOTES.md has the finer rules.

## At full size
This makes a plant of 50,000 mirrors, with every daylight hour of a year (4,378 suns):

    cd tmp
    python3 ../demo/plant.py 50000 365
    ./shadows mirrors.csv suns.csv --tower 0,0,250 --width 12 --height 10 > report.csv

On four cores it takes about 25 seconds and 65 MB, or 5 ms a sun. Low suns take longer, as more outlines overlap: 0.2 seconds for one on the horizon. At worst, when all 50,000 stand in one line toward the sun, it takes half a minute.

## What's proved, and what's tested
Proved:
- The grid finds every box that overlaps a given box, and no other. It holds nothing from an earlier sun, even when its generation number starts again.
- When a shadow is added to a mirror, each point keeps the nearer of its casters, or in a tie the one that's listed first.
- Each shaded point is then counted exactly once, for the caster that it kept, and every point is reset for the next mirror.
- The ranking puts neighbors in order of blame, and leaves out none that's more to blame than one that it keeps.

Only tested:
- The geometry: aiming a mirror, where its shadow falls, and that its box holds all of that shadow.
- That the parts together give the counts from testing every pair, whatever suns came before. Generated fields are compared with a plain version that has no grid, and with a separate ray tracer. On 50,000 mirrors, test/full_size.py checks a sample of them against all the others.
- Reading the input and writing the report.

Indexes and sums that aren't proved safe are checked as the program runs.
