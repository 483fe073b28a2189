# Notes

## Open questions about the spec
- **Does the tower cast a shadow?** The spec asks which mirrors shade one another, so it doesn't. The tower is only the point that the mirrors aim at. Light that's blocked between a mirror and the tower isn't counted either.
- **Which shading mirror is "the nearest"?** It's the first one that a ray meets on its way from the point to the sun, and not the one whose center is closest. If two are equally near, it's the one that's listed first.
- **Is the report for each sun direction, or for all of them?** It adds them all up, with equal weight, unless `--each-sun` asks for them one by one. So low suns, which bring little energy, dominate the total: in README.md's full-size year, those under 10 degrees are 14% of the suns and give 85% of the shaded points. The alternative is a weight for each sun.
- **Should mirrors that would collide be refused?** They aren't, and there's no warning. So a layout that's in kilometers by mistake is taken as one heap, and 50,000 mirrors then take about 20 s for each sun, to report nearly every point as shaded.
- **May a column that isn't used repeat a name?** It may not: a header with `note` and `Note` is refused, though any number of columns may have no name. The alternative is to refuse only a repeat of a column that's used.
- **What about a sun below the horizon?** It's refused, since skipping it would hide a mistake such as a wrong sign.
- **Does every mirror have to go into one grid?** The grid is rebuilt for each sun and each tile of the field, and a mirror is left out of it only if it can't shade or be shaded there. The counts are the same either way.
- **May the grid pair two mirrors that don't share a cell?** Now and then it does, since it keeps only 15 bits of an edge, and can't tell apart boxes that are a multiple of about 132 diagonals away. Such a pair is tested like any other, and casts no shadow.

## Rules that must always hold
1. No shadow is missed or made up: the counts are those from testing every pair of mirrors at the same sample points.
2. A point that several mirrors shade counts once.
3. A shaded point is blamed on the nearest mirror that shades it, and never on its own.
4. Nothing from an earlier sun position affects a later one, even when the generation number runs out and starts again.
5. The neighbors that are listed are the ones most to blame.
6. Input that can't be understood is refused, and never turned into a report.

## Other rules
- The sample points are the centers of N by N equal rectangles.
- A point on the very edge of a shadow is shaded, though rounding can put it on either side.
- A mirror shades a point only from more than a micrometer away, so two mirrors in one place don't shade each other.
- A mirror that lies flat has its width running east and west. One that's exactly between the sun and the tower is edge-on, and casts no shadow.
- Rows are in the order of the input. Neighbors with equal blame are too, and `shaded` includes the points of those that aren't listed.
- Column names can be in any order or case, other columns are ignored, and ASCII spaces and tabs around a cell are dropped. A file with only its header is an empty list.
- An id that's repeated, empty or only white space of any kind is refused, and so is a mirror within a millimeter of the tower's point.
- To keep rounding harmless, coordinates are limited to 100,000 km either way, and a mirror's sides to between 1 mm and 1 km. An azimuth is from -360 to 360, `--samples` from 1 to 1000, and `--top` from 0 to 1000.
