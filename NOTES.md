# Notes

## Open questions about the spec
None.

## Rules that must always hold
1. No shadow is missed or made up: the counts are those from testing every pair of mirrors at the same sample points.
2. A point that several mirrors shade counts once.
3. A shaded point is never blamed on its own mirror. Among the mirrors that stop its ray, it's blamed on the first-listed one that the ray meets no more than a micrometer beyond the nearest.
4. Nothing from an earlier sun position affects a later one, even when the generation number runs out and starts again.
5. The neighbors that are listed are the ones most to blame.
6. Input that can't be understood is refused, and never turned into a report.
7. A sun of weight k adds to every total of points exactly what listing it k times would, however large the totals get.
8. The collision warning misses no mirror that could collide, and counts none that couldn't.
9. Without `--weight`, every sun weighs 1, whatever columns its file has.
10. No blocked point is missed or made up: the counts and blame are those from testing every unshaded point's ray against every other mirror, whatever suns came before.
11. No point counts as both shaded and blocked. A blocked point counts once, and is blamed as in rule 3.
12. `--blocking` changes no figure about shade. Without it, neither the report nor the summary says anything of blocking, and no time goes to it.
13. With `--only`, each chosen mirror has exactly one row, or one for each sun with `--each-sun`, and no other mirror has any. The summary adds up just those rows.
14. A chosen mirror's row is the one that it has in the whole field's report. Mirrors that weren't chosen still shade it, block it and are blamed, but their own points aren't tested.
15. Without `--only`, every mirror has its rows, and neither the report nor the summary says anything of a choice.
16. The tower gets a warning exactly when there are mirrors, and it's more than 10 km from every one or below every one. If both are true, it only gets the first.

## Other rules
- The tower casts no shadow, and `shaded` doesn't include light that's blocked on its way to the tower.
- The nearest mirror is the first that a ray meets on its way from the point to the sun, or to the tower. Rounding may only decide blame when a gap is within rounding of rule 3's micrometer.
- There's a grid for each sun and each tile of the field. It may also pair two mirrors whose boxes are a multiple of about 132 diagonals apart. Such an echo casts no shadow, and keeps its spare allowance for errors.
- A vertical stack of mirrors may take time that grows with the square of their number.
- The sample points are the centers of N by N equal rectangles.
- A point on the very edge of a shadow is shaded, though rounding can put it on either side.
- A mirror shades a point only from more than a micrometer away, so two mirrors in one place don't shade each other.
- A mirror that lies flat has its width running east and west. One that's exactly between the sun and the tower is edge-on, and casts no shadow.
- A mirror's reflected rays are parallel to the line from its center to the tower's point. Each starts at its sample point, and ends at the plane through the tower's point at right angles to it. Nothing at or past that plane blocks it, and what's within rounding of the plane is at it.
- Any other mirror blocks a ray that meets it more than a micrometer away, on either face, however distant, and even if it's in shade. Its very edge blocks, though rounding can put a ray on either side.
- A mirror that's edge-on to a ray, to within a millionth of a radian, doesn't block it. One that's edge-on to the sun faces as high as it can, and blocks and is blocked like any other.
- Blockers are ranked by blocked points alone, with ties in the order of the input, and `blocked` includes the points of those that aren't listed. A mirror may be in both of a row's lists.
- Each of the summary's percentages is of all the points, and is rounded by itself. With no points to test, `--blocking` adds nothing to the summary.
- Rows are in the order of the input. Neighbors with equal blame are too, and `shaded` includes the points of those that aren't listed.
- Column names can be in any order or case, other columns are ignored, and ASCII spaces and tabs around a cell are dropped. A file with only its header is an empty list.
- A repeated column name is refused even if it isn't used, as with `note` and `Note`. Any number of columns may have no name.
- An id that's repeated, empty or only white space of any kind is refused, and so is a mirror within a millimeter of the tower's point.
- To keep rounding harmless, coordinates are limited to 100,000 km either way, and a mirror's sides to between 1 mm and 1 km. An azimuth is from -360 to 360, `--samples` from 1 to 1000, and `--top` from 0 to 1000.
- `--weight COLUMN` is matched like any other column name. It's refused if it's blank, missing from the header of SUNS, `azimuth` or `elevation`.
- A weight is a whole number from 0 to 100,000, however it's written: `850.0` and `8.5e2` are 850. Anything else is refused with its line, even the tiniest fraction.
- A weight multiplies its sun's samples, its shaded and blocked points, and each neighbor's and blocker's share of them. Both lists are ranked by weighted points. The summary counts each sun once in its number of suns.
- A row of weight 0 is checked, and then left out as if it weren't in the file. Its elevation may be as low as -90. Any other sun below the horizon is refused.
- Two mirrors could collide if their centers, in three dimensions, are less than a mirror's diagonal apart. Exactly a diagonal is clear, though rounding may decide a near tie.
- The collision warning counts each such mirror once. It names the first-listed one, and the first-listed mirror that it could collide with, and shows their ids as refusals do.
- The tower's point is compared with the mirrors' centers, in three dimensions. Exactly 10 km isn't more, though rounding may decide a near miss, and level isn't below.
- The warnings come once all the files are accepted and before any shading is worked out, even if there are no suns. The tower's is first. For 50,000 mirrors they take at most a second or two, even in one heap. They change neither the report, the summary nor the exit code.
- The warnings are about the whole field, whichever mirrors `--only` chooses, and even if it chooses none. All of MIRRORS is still checked, too.
- An empty line in `--only`'s file is skipped, as in the other files. A line of only spaces, or `""`, is a blank id. That file is read last, so a fault in MIRRORS or SUNS is the one that's reported.
- With `--only`, the summary gives both numbers even if every mirror is chosen, and each has commas, as in `1,200 of 50,000 mirrors`.
