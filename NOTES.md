# Notes

## Open questions about the spec
None.

## Rules that must always hold
1. A segment that touches a blocked cube, or an occupied box as it was measured, is never called clear, even if it only touches one corner.
2. Space that nobody surveyed is blocked, and that includes everything outside the map.
3. Growing marks exactly the cubes within the margin along each axis, wherever the bricks' faces fall.
4. The obstruction that's reported is one that the drone would meet first, and a segment that touches nothing is called clear.
5. The order of the marks never changes the map, whether they're by points or by cubes. Recording a survey never erases an obstacle, and marking ground never turns one into a place to land.
6. An allowed descent ends on ground, and stays outside the margin of every obstacle and unsurveyed cube, except those under its pad's surfaces.
7. A search returns a landing column that's clear all the way down, or a touchdown that the descent check allows. No such column is nearer, and it returns none only if there is none.
8. On a map of 10,000 by 10,000 columns, a search for a touchdown answers in seconds, however steep the ground is.

## Other rules
- A box's two corners are both included, and may come in any order.
- Ground needn't be surveyed.
- A point on a face belongs to the higher cube for `cube_at`.
- A segment that starts outside the map is obstructed at its start, by the cube that holds that point.
- If a segment meets several blocked cubes at the same moment, it's always the same one that's reported.
- A cube's side is at least 2 units, so that a column has a middle that touches no neighbor. With an odd side, the middle rounds down.
- The distance to a landing column or a touchdown is measured over the ground, to its column's middle. One at exactly the reach is taken.
- If `down_to` is above the drone, the column is checked between the two heights all the same.
