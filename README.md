# shadows

Finds which tracking mirrors of a solar tower plant shade one another. For each sun direction it aims every mirror at the tower, hashes their outlines into a grid as the sun sees them, and tests sample points only between mirrors that share a cell.

    stet build -o tmp/shadows
    tmp/shadows demo/mirrors.csv demo/suns.csv --tower 0,0,120 --width 12 --height 10 --top 2

That prints a row for each mirror, with the neighbors that are most to blame:

    id,samples,shaded,neighbor_1,points_1,neighbor_2,points_2
    A1,192,4,A2,4,,
    A2,192,7,A1,7,,
    B1,192,41,A1,23,A2,12
    B2,192,57,A2,26,A1,24
    B3,192,48,A2,21,A1,20
    C1,192,92,B1,35,B3,35

The whole field's total, by which to compare layouts, goes to standard error:

    6 mirrors, 3 suns: 249 of 1152 points shaded (21.615%)

## Input
Both files are CSV with a header row. Lengths are in meters, with x east, y north and z up.

| Argument | What it is |
|-|-|
| `MIRRORS` | The columns `id`, `x`, `y` and `z`, for each mirror's center |
| `SUNS` | The columns `azimuth` (clockwise from north) and `elevation` (0 to 90), in degrees |
| `--tower X,Y,Z` | The point that the mirrors aim at |
| `--width`, `--height` | The size of every mirror. It's flat, and the edge along its width stays level |
| `--samples N` | Test N by N points on each mirror (8 by default) |
| `--top N` | List up to N neighbors (3 by default) |
| `--each-sun` | Print a row for each sun and mirror, in place of the totals over all suns |

It exits with 2 for bad input, before it prints any of the report, and with 3 if the report can't be written. NOTES.md has the finer rules.

## At full size
This makes a plant of 50,000 mirrors, with every daylight hour of a year (4,378 suns):

    cd tmp
    python3 ../demo/plant.py 50000 365
    ./shadows mirrors.csv suns.csv --tower 0,0,250 --width 12 --height 10 > report.csv

Add `rings` to plant.py's arguments for staggered rings on level ground. On four cores with AVX-512, and with the report written to a file, either layout takes about:

| Run | Time | Memory |
|-|-|-|
| The totals for the year | 1.5 s | 24 MB |
| `--each-sun --samples 16` for twelve days (144 suns, a report of 258 MB) | 0.2 s | 27 MB |

With only AVX2 it takes about a fifth longer. It's slower for each mirror if they'd collide, or with more than 31 by 31 samples, since those need the exact test below. `python3 demo/timing.py tmp/shadows` times these runs, and with `--unusual` some that are unlike a real plant.

## How it works
1. The field is cut into tiles of up to 1,024 mirrors, and each core takes a tile at a time (job.stet, field.stet).
2. For each sun, the mirrors that could matter to the tile are projected (scene.stet). That leaves out those that aren't toward the sun from it, and those that are too far from any other to overlap it under so high a sun (horizon.stet).
3. Their boxes go into a hashed grid, which is cleared by advancing a generation number. It gives each mirror's possible casters, nearest first (slots.stet, grid.stet, pairs.stet).
4. The quick test draws each shadow as a set of bits, in single precision with a bound on its errors (cover.stet, light.stet).
5. What that can't be sure of gets the exact test, in double precision: a point on the very edge of a shadow, or mirrors whose order isn't clear from their centers (shadow.stet, samples.stet).

## What's proved, and what's tested
Proved:
- Adding points to a neighbor's share of the blame changes that share and the total by just that many, and no neighbor has two shares.
- The ranking puts neighbors in order of blame, and leaves out none that's more to blame than one that it keeps.
- Where the exact test compares casters, each point keeps the nearer, or in a tie the one that's listed first. Each shaded point is then counted exactly once, for the caster that it kept, and every point is reset for the next mirror. In a real plant, the quick test settles nearly every point, and that is only tested.

Only tested:
- The geometry: aiming a mirror, where its shadow falls, and that its box holds all of that shadow.
- That no mirror that matters is left out of the grid, that the grid finds every box that overlaps a given box, and that it holds nothing from an earlier sun, even when its generation number starts again.
- That the quick test counts a point once, blames the nearest caster, and passes on all that it can't be sure of.
- Adding up the counts over many suns, before they're ranked.
- That the parts together give the counts from testing every pair, whatever suns came before. Generated fields are compared with a plain version that has no grid, and with a separate ray tracer. On 50,000 mirrors, test/full_size.py checks a sample of them against all the others.
- Reading the input and writing the report.

Indexes and sums that aren't proved safe are checked as the program runs.
