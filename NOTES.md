# Notes

## Open questions about the spec
- **Does the tower cast a shadow?** The spec asks which mirrors shade one another, so it doesn't. The tower is only the point that the mirrors aim at. Light that's blocked between a mirror and the tower isn't counted either.
- **Which shading mirror is "the nearest"?** It's the first one that a ray meets on its way from the point to the sun, and not the one whose center is closest. If two are equally near, it's the one that's listed first.
- **Is the report for each sun direction, or for all of them?** It adds them all up, with equal weight, unless `--each-sun` asks for them one by one.
- **What about a sun below the horizon?** It's refused, since skipping it would hide a mistake such as a wrong sign.

## Rules that must always hold
1. No shadow is missed or made up: the counts are those from testing every pair of mirrors at the same sample points.
2. A point that several mirrors shade counts once.
3. A shaded point is blamed on the nearest mirror that shades it, and never on its own.
4. Nothing from an earlier sun position affects a later one, even when the generation number runs out and starts again.
5. The neighbors that are listed are the ones most to blame.
6. Input that can't be understood is refused, and never turned into a report.
