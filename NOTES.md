# Notes

## Open questions about the spec
None.

## Rules that must always hold
1. No shaded or blocked point is missed or made up. The counts are those from testing every pair of mirrors at the same sample points.
2. A point counts at most once, as shaded or else as blocked, and is never blamed on its own mirror. Among the mirrors that stop its ray, it's blamed on the first-listed one that the ray meets no more than a micrometer beyond the nearest.
3. Nothing from an earlier sun position affects a later one, even when the generation number runs out and starts again.
4. The neighbors and blockers that are listed are the ones most to blame.
5. Input that can't be understood is refused, and never turned into a report.
6. A sun of weight k adds to every total of points exactly what listing it k times would, however large the totals get.
7. `--blocking` changes no figure about shade, and a run without it spends no time on blocking.
8. With `--only`, the report has just the rows that the chosen mirrors have in the whole field's report, and the summary adds up just those. The other mirrors still shade, block and are blamed, but their own points aren't tested.
9. No warning is missed or made up. The collision warning counts every mirror that could collide once, and no other. The tower gets one warning exactly when there are mirrors, and it's more than 10 km from every one or below every one.

## Other rules
### Shade and blocking
- The sample points are the centers of N by N equal rectangles.
- The tower casts no shadow.
- A mirror stops a ray that meets it more than a micrometer away, on either face, however distant, and even if it's in shade. So two mirrors in one place neither shade nor block each other.
- A mirror's very edge stops a ray, though rounding can put the ray on either side. Rounding may only decide blame when a gap is within rounding of rule 2's micrometer.
- A mirror that lies flat has its width running east and west.
- A mirror that's exactly between the sun and the tower is edge-on to the sun, and casts no shadow. It faces as high as it can, and blocks and is blocked like any other.
- A mirror that's edge-on to a reflected ray, to within a millionth of a radian, doesn't block it.
- A mirror's reflected rays are parallel to the line from its center to the tower's point. Each starts at its sample point, and ends at the plane through the tower's point at right angles to it. Nothing at or past that plane blocks it, and what's within rounding of the plane is at it.
- A vertical stack of mirrors may take time that grows with the square of their number.

### The report and the summary
- Neighbors are ranked by weighted shaded points, and blockers by weighted blocked points, with ties in the order of the input. A mirror may be in both of a row's lists.
- Each of the summary's percentages is of all the points, and is rounded by itself. With no points to test, `--blocking` adds nothing to the summary.
- The summary counts a sun once in its number of suns, whatever its weight, unless that's 0.
- With `--only`, the summary gives both numbers even if every mirror is chosen, and each has commas, as in `1,200 of 50,000 mirrors`.

### Input
- MIRRORS is read first, then SUNS, then `--only`'s file, and the first fault is the one that's reported. All of MIRRORS is checked, whichever mirrors are chosen.
- Column names can be in any order or case, and so can the name given to `--weight`. A repeated name is refused even if it isn't used, as with `note` and `Note`. Any number of columns may have no name.
- ASCII spaces and tabs around a cell are dropped, and an empty line is skipped. A file with only its header is an empty list.
- An id that's empty or only white space of any kind is refused. In `--only`'s file, that includes a line of only spaces, or `""`. In MIRRORS, so is a repeated id, or a mirror within a millimeter of the tower's point.
- To keep rounding harmless, coordinates are limited to 100,000 km either way, and a mirror's sides to between 1 mm and 1 km. An azimuth is from -360 to 360, `--samples` from 1 to 1000, and `--top` from 0 to 1000.
- `--weight COLUMN` is refused if it's blank, missing from the header of SUNS, `azimuth` or `elevation`.
- A weight may be written in any way: `850.0` and `8.5e2` are 850. Even the tiniest fraction is refused, with its line. A row of weight 0 is still checked, but its elevation may be as low as -90.

### Warnings
- The warnings come once all the files are accepted and before any shading is worked out, even if there are no suns or no mirror is chosen. For 50,000 mirrors they take at most a second or two, even in one heap. They change neither the report, the summary nor the exit code.
- They measure between centers and the tower's point, in three dimensions. Exactly a diagonal is clear, exactly 10 km isn't more, and level isn't below, though rounding may decide a near miss.
- The collision warning names the first-listed mirror that could collide, and the first-listed one that it could collide with. It shows their ids as refusals do.
