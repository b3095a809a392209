# Notes

## Open questions about the spec
None.

## Rules that must always hold
1. A segment that touches a blocked cube, even at one corner, is never called clear.
2. Space that nobody surveyed is blocked, and that includes everything outside the map.
3. Growing marks exactly the cubes within the margin along each axis, wherever the bricks' faces fall.
4. The obstruction that's reported is one that the drone would meet first, and a segment that touches nothing is called clear.
5. A landing column is clear all the way down, no clear column is nearer, and none is reported only if there is none.
6. Recording a survey never erases an obstacle, in whatever order things are marked.
7. An allowed descent ends on ground, and stays outside the margin of every obstacle and unsurveyed cube, except those under its pad's surfaces.
8. The search for a touchdown returns one that the descent check allows, no allowed column is nearer, and it returns none only if there is none.
9. Marking ground never turns an obstacle into a place to land, in whatever order things are marked.
10. A segment that touches an occupied box, as it was measured, is never called clear.
11. Marks by points and marks by cubes can be mixed, and their order never changes the map.
12. On a map of 10,000 by 10,000 columns, a search for a touchdown answers in seconds, however steep the ground is.

## Other rules
- A box's two corners are both included, and may come in any order. They may be cubes or points, but ground's are always cubes.
- An occupied box that's given by points occupies every cube that it touches, even at a corner, or from outside the map. It may have no thickness. Its cubes aren't ground.
- A surveyed box that's given by points surveys just the cubes that are wholly inside it, so one that's thinner than a cube surveys nothing.
- The part of a box or a wire that's outside the map is left out. It's blocked anyway, as `:unsurveyed`.
- A cube that's near both an obstacle and unsurveyed space is reported as `:obstacle`.
- A segment that starts outside the map is obstructed at its start, by the cube that holds that point.
- If a segment meets several blocked cubes at the same moment, one of them is reported, and always the same one.
- A point on a face belongs to the higher cube for `cube_at`, but touches both.
- A cube's side is at least 2 units, so that a column has a middle that touches no neighbor. With an odd side, the middle rounds down.
- The distance to a landing column or a touchdown is measured over the ground, to its column's middle. One at exactly the reach is taken, and a tie goes to the lowest y and then the lowest x.
- If `down_to` is above the drone, the column is checked between the two heights all the same.
- Ground is occupied, with the cause `:obstacle`, for every call but a descent and the search for a touchdown. It needn't be surveyed, and recording a surveyed box never erases it.
- A cube that's marked as ground and also as occupied, or that a wire touches, isn't ground.
- A descent's pad is the columns that the drone's point touches, and those within the margin of them on x and y. A column's surface is its first cube that the survey blocks, looking down from the drone's layer plus the margin on z.
- A descent is refused for the first of these: a surface is an obstacle, is unsurveyed, or has its top above the drone, or two surfaces differ by more than the step. Otherwise it ends on the highest surface of the columns that the drone's point touches.
