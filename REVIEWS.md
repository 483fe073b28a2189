# Reviews

## 2027-01-07, of d7f4b7c (after `--only`)
**No bug was found.**

### What was tried
- **Counts and blame,** against a new all-pairs ray tracer that isn't committed: 1,500 generated fields of up to 20,000 mirrors, and about 1.5 million rows. They had grids, hills, lines, stacks, heaps, twins and far clusters, sides from 1 mm to 1 km, suns at 0 and 90 degrees, and 1 to 33 samples a side, with weights, `--blocking`, `--each-sun` and `--only`. All agreed, leaving out about 500 rows that rounding could decide. One field differed until the tracer took a mirror within a millionth of a radian of flat to be flat, as the program does.
- **The same tracer** on 300 of the demo's 50,000 mirrors under 43 suns, on three at `--samples 1000`, and on 300 fields of nearly edge-on echoes, which README.md names as a gap. All agreed.
- **`--only` for the demo's year,** with 0 to 50,000 mirrors: the rows are the whole report's, in order. Ten mirrors take 0.1 s with `--each-sun --blocking`. One core gives the same bytes as three.
- **Odd text:** byte order marks, line endings, ragged rows, repeated headers, and many spellings of numbers and weights. A report whose ids have quotes, commas, newlines or `\.` comes back the same when it's given to `--only`.
- **Files:** links, pipes, the program piped into itself, a folder, a missing file, a file cut short, a full disk and a closed output.

### For the owner to decide
None of these breaks a written rule.
1. **A heap is very slow.** The demo's 50,000 mirrors, given in degrees of longitude and latitude by mistake, take 33 s for one sun, so a year would take more than a day. The warning does come, and README.md names the gap. Should a field that's all in one heap be refused?
2. **One more sample can take 13 times as long.** The demo's year takes 3.7 s with `--samples 31`, and 49 s with `--samples 32`. README.md says that it's slower, but not by how much, and the help doesn't say so. Should they?
3. **A second `--only` replaces the first, with no warning.** `--only a.csv --only b.csv` reports on just b.csv's mirrors, and only the summary's count shows it. Should it be refused, or choose both?
4. **A file that's cut short in its last cell is accepted,** since the last line needs no newline. `m12345` cut to `m123` chooses another mirror, and a height of `15` cut to `1` moves one. Many sound CSV files end that way too. Is it worth a warning?

## 2027-01-08, of 55995e2 (a second look at the same code)
**One small bug was found.** It moves blame between two mirrors that could collide, and changes no mirror's count of shaded points.

### The bug: a tie in shade doesn't always go to the first listed
Run these two files with `--tower 0,0,50 --width 10 --height 10 --samples 3 --top 2 --each-sun`:

    id,x,y,z        azimuth,elevation
    A,-5,110,0      180,10
    B,5,110,0       -180,10
    C,0,115,0

- **The right answer** is `C,9,7,A,4,B,3` for both suns. A and B are each other's reflection in the plane x = 0, which holds the tower, the sun and C's middle column of points. So the ray from that column's one shaded point meets both at the same distance, and NOTES.md says, "A tie goes to the one that's listed first." It lets rounding decide a shadow's edge, and a near tie in blocking or collisions, but not this.
- **The program prints** `180,10,C,9,7,B,4,A,3` and `-180,10,C,9,7,A,4,B,3`, though those are the same direction. Listing B before A changes neither row.

About 300 of the 800 generated rows with such a tie differed from the tracer below, all in fields whose mirrors could collide.

### What was tried
- **Ties and edges,** which the last review left out: 3,000 small symmetric fields on round coordinates (60,240 rows), with `--blocking`, against a 60-digit tracer that isn't committed. Every row without a tie or a point on an edge agreed. Apart from the bug, the rest differed only where NOTES.md allows it.
- **A long run:** the demo's year listed 60 times (262,680 suns), on one core with `--top 1000`, gives the same bytes as the year with a weight of 60.
- **A build without AVX-512** gives the same bytes for the demo's twelve days, with `--each-sun --blocking` at 8, 13 and 31 samples.
- **Text:** 6,000 damaged layouts get the same report or refusal with or without a quote in the header, which picks the other reader. Ids of about 20 bytes to 8 KB change nothing else in a report. Refusals count lines properly after a cell of several lines.
- **The command line and output:** negative coordinates, options in any order, 17 odd file names, `..` after a link, a closed or full standard error, and a non-blocking pipe. The 11 GB report takes 60 MB of memory behind a stalled reader.
- **Size and time:** two million mirrors, square grids, a slope, a layout pasted twice under new ids, heights of -9999, and stray mirrors at 0,0,0 among map coordinates.

### For the owner to decide
Neither breaks a written rule.
1. **A tower in the wrong coordinates gets no warning.** Move the demo's 50,000 mirrors to map coordinates, by adding 700000,3430000,1250, and leave `--tower 0,0,250`. The tower is then 3,500 km away and below the field, but the year's shade is a believable 7.325%, where the intended tower gives 6.571%. With `--blocking` it takes 8.6 minutes in place of 10 s, and says 98% lost. README.md does say that blocking can be slow. Should a tower that's so far away, or below every mirror, get a warning?
2. **The tightest safe layouts take three times as long.** For 12 by 10 m mirrors, whose diagonal is 15.62 m, a year of a 224 by 224 grid takes 3 s at a spacing of 15.8 m, and 9 to 11 s at 15.7 or 15.63 m. README.md says that it's slower "if they'd collide", and these wouldn't. Should it say "or nearly"?
