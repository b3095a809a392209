# Notes

## Open questions about the spec
- **Does unsurveyed space get a margin too?** The spec says that it counts as blocked, and that obstacles are grown. An unsurveyed cube may hold a wire, so it's grown as well, and so is everything outside the map. The two causes are kept apart: `:obstacle` is exactly the grown obstacles, and `:unsurveyed` is the rest of what's blocked.
- **Where does a landing column end?** The spec has no notion of ground, and a map can't tell a lawn from a treetop. So the caller gives the height to descend to, and the column has to be clear all the way there from the drone's height. The ground has a margin like any obstacle, so that height has to be above the margin.
- **Should a map that won't fit in memory be refused?** The spec gives no largest map. `Survey.new` only refuses one that would take terabytes, so 500 km by 500 km by 150 m in one-meter cubes, which needs 78 GB, stops the program on a smaller machine. A limit that the caller passes in would turn that into a failure that it can catch.

## Rules that must always hold
1. A segment that touches a blocked cube, even at one corner, is never called clear.
2. Space that nobody surveyed is blocked, and that includes everything outside the map.
3. Growing marks exactly the cubes within the margin along each axis, wherever the bricks' faces fall.
4. The obstruction that's reported is one that the drone would meet first, and a segment that touches nothing is called clear.
5. A landing column is clear all the way down, no clear column is nearer, and none is reported only if there is none.
6. Recording a survey never erases an obstacle, in whatever order things are marked.

## Other rules
- A box's two corners are both included, and may come in any order.
- The part of a box or a wire that's outside the map is left out. It's blocked anyway, as `:unsurveyed`.
- A cube that's near both an obstacle and unsurveyed space is reported as `:obstacle`.
- A segment that starts outside the map is obstructed at its start, by the cube that holds that point.
- If a segment meets several blocked cubes at the same moment, one of them is reported, and always the same one.
- A point on a face belongs to the higher cube for `cube_at`, but touches both.
- A cube's side is at least 2 units, so that a column has a middle that touches no neighbor. With an odd side, the middle rounds down.
- A landing column's distance is measured over the ground, to its middle. One at exactly the reach is taken, and a tie goes to the lowest y and then the lowest x.
- If `down_to` is above the drone, the column is checked between the two heights all the same.
