# Reviews

## 2027-01-07, of d7f4b7c (after `--only`)
**No bug was found.**

### What was tried
- **Counts and blame,** against a new all-pairs ray tracer that isn't committed: 1,500 generated fields of up to 20,000 mirrors, and about 1.5 million rows. They had grids, hills, lines, stacks, heaps, twins and far clusters, sides from 1 mm to 1 km, suns at 0 and 90 degrees, and 1 to 33 samples a side, with weights, `--blocking`, `--each-sun` and `--only`. All agreed, leaving out about 500 rows that rounding could decide. One field differed until the tracer took a mirror within a millionth of a radian of flat to be flat, as the program does.
- **The same tracer** on 300 of the demo's 50,000 mirrors under 43 suns, on three at `--samples 1000`, and on 300 fields of nearly edge-on echoes, which README.md names as a gap. All agreed.
- **`--only` for the demo's year,** with 0 to 50,000 mirrors: the rows are the whole report's, in order. Ten mirrors take 0.1 s with `--each-sun --blocking`. One core gives the same bytes as three.
- **Odd text:** byte order marks, line endings, ragged rows, repeated headers, and many spellings of numbers and weights. A report whose ids have quotes, commas, newlines or `\.` comes back the same when it's given to `--only`.
- **Files:** links, pipes, the program piped into itself, a folder, a missing file, a file cut short, a full disk and a closed output.

### For the owner to decide
None of these breaks a written rule.
1. **A heap is very slow.** The demo's 50,000 mirrors, given in degrees of longitude and latitude by mistake, take 33 s for one sun, so a year would take more than a day. The warning does come, and README.md names the gap. Should a field that's all in one heap be refused?
2. **One more sample can take 13 times as long.** The demo's year takes 3.7 s with `--samples 31`, and 49 s with `--samples 32`. README.md says that it's slower, but not by how much, and the help doesn't say so. Should they?
3. **A second `--only` replaces the first, with no warning.** `--only a.csv --only b.csv` reports on just b.csv's mirrors, and only the summary's count shows it. Should it be refused, or choose both?
4. **A file that's cut short in its last cell is accepted,** since the last line needs no newline. `m12345` cut to `m123` chooses another mirror, and a height of `15` cut to `1` moves one. Many sound CSV files end that way too. Is it worth a warning?
