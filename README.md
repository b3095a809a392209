# airspace
An obstacle map for checking a delivery drone's flight segments. Each four-by-four-by-four brick of cubes is one 64-bit word, and parent words say which bricks hold anything. You mark what a survey found, grow it by a safety margin, and then ask for a segment's first obstruction or the nearest clear landing column.

Add it to a program with `stet add PATH/TO/THIS/FOLDER drones/airspace`.

```stet
import drones/airspace { Cube, Extent, Margin, Point, Survey }

fn main() {
  // 200 m by 200 m by 60 m, in cubes of 1000 mm. It's all blocked until it's surveyed.
  var survey = Survey.new(Extent { x: 200, y: 200, z: 60 }, cube_side: 1000)
  survey.mark_surveyed(Cube { x: 0, y: 0, z: 0 }, Cube { x: 199, y: 199, z: 59 })
  survey.mark_occupied(Cube { x: 90, y: 40, z: 0 }, Cube { x: 110, y: 60, z: 25 })
  survey.mark_wire(Point { x: 50_500, y: 0, z: 9500 }, Point { x: 50_500, y: 200_000, z: 9500 })
  map = survey.grow(Margin.all(2))

  from = Point { x: 10_000, y: 50_500, z: 20_500 }
  if map.first_obstruction(from, Point { ..from, x: 190_000 }) is some(hit) {
    Console.print("{hit.cause} at x = {hit.cube.x}")  // obstacle at x = 88
  }

  // The floor's margin is 2 m deep, so the column has to stop above that.
  above_roof = Point { x: 105_500, y: 50_500, z: 40_000 }
  if map.nearest_landing(above_roof, down_to: 2500, reach: 100_000) is some(spot) {
    Console.print("land at x = {spot.x}")  // land at x = 113500
  }
}
```

demo/main.stet is a longer example, which also draws its map. Build it with `stet build demo/main.stet -o tmp/demo`, and run `tmp/demo`.

| Call | What it does |
|-|-|
| `Survey.new(extent, cube_side)` | Starts a map that's all unsurveyed. |
| `survey.mark_surveyed(corner, opposite)` | Records that a box of cubes was surveyed. It never erases an obstacle. |
| `survey.mark_occupied(corner, opposite)` | Records a box of occupied cubes. |
| `survey.mark_wire(from, to)` | Occupies every cube that a segment touches. |
| `survey.cube_at(point)` | Returns the cube that holds a point. |
| `survey.grow(margin)` | Returns an `Airspace`, which never changes. The margin is in cubes, and may differ on each axis. It uses all the cores for the first 16 cubes of that. |
| `map.first_obstruction(from, to)` | Returns the first blocked cube, its cause and how far along the segment it is, or none. |
| `map.is_clear(from, to)` | Says whether there's no obstruction. |
| `map.nearest_landing(from, down_to, reach)` | Returns the foot of the nearest column that's clear from the drone's height to `down_to`, or none. It doesn't check the way there. |
| `map.nearest_landing_where(from, down_to, reach, accept)` | Does the same among the columns that you accept, such as those that the drone can fly to. |
| `survey.blocked_by(cube)`, `map.blocked_by(cube)` | Returns `:obstacle`, `:unsurveyed` or none. |

- **Points are whole numbers** in a unit that you choose, so no rounding can turn a touch into a miss. The map's lowest corner is the origin, and z is up.
- **Touching counts.** A cube includes its faces, edges and corners, and a segment includes its ends.
- **Everything outside the map is unsurveyed,** and unsurveyed space gets the margin too. That includes the map's sides, floor and ceiling.
- **Coordinates go up to ±500,000,000,** which is 500 km in millimeters. A larger one panics, so pass numbers from outside through `Coordinate.of`. A map that reaches further fails with `TooLarge`.

## Speed and memory
bench/deliveries times a batch of deliveries over a generated town of 2 km by 2 km by 150 m, in half-meter cubes. Build it with `stet build bench/deliveries/main.stet -o tmp/deliveries`, and run `tmp/deliveries`. These are rough figures for a shared Xeon server, where runs differ by a fifth. Growing uses its four cores, and everything else uses one.

| Job | Time |
|-|-|
| Marking 41,600 boxes, 3,000 wires and 5 million single cubes | 0.2 s |
| Growing 4.8 billion cubes, twice | 0.15 s, or 0.4 s on one core |
| 5 million first obstructions | 1.5 s |
| 5 million checks | 1.4 s |
| 450,000 landing columns | 0.6 s |
| 50,000 landing columns in sight of the drone | 0.5 s |
| All of it | 4.3 s, and a peak of 58 MB |

bench/main.stet times single kinds of call on a simpler town. There a search of the whole map, when no column is clear, takes 0.2 ms, and it grows with the map's area, so give a `reach`.

- **Memory follows the surfaces in a map.** Empty and full space takes 8 bytes for each 4,096 cubes in a `Survey`, and about 2 in an `Airspace`. That town's survey takes about 25 MB, and each grown map 18 MB. A map that's larger than the machine's memory stops the program.
- **A margin of over 16 cubes costs more.** The rest of it is grown on one core, in unpacked copies of the whole map. On that town, growing then takes up to 0.5 s, and the peak is 140 to 230 MB.
- **Mark nearby cubes together,** as a scan gives them. Cubes that are scattered over the whole map take about ten times as long each.
- **Segments are quickest under one open sky.** For each 16 by 16 columns, the map keeps the tallest band of heights that's clear, and only reads bricks outside it. A segment that leaves the map doesn't use that, and nor does a map of over 32,766 cubes on a side or 4,094 high. Those get the same answers from the parent words alone.
- **`nearest_landing_where` may ask about every clear column in reach,** if it accepts none.

## What's proved and what's tested
The claims are on the calls in airspace.stet, and the longer arguments are in core/proofs/. These are proved for every map, margin and point, through all the shortcuts: the shared nodes, the packed records, the parent words, the band of open sky, the estimates in floats and the heights of columns.

- **Starting.** `Survey.new` refuses a map just if it reaches past 500,000,000, or if it has over 2^45 bricks, counting a layer of cubes around it. A new survey is all unsurveyed, and `cube_at` returns the cube that holds a point.
- **Marking.** Each mark changes just the cubes of the map that are in its box, or that its wire touches. Recording a surveyed box never erases an obstacle, and everything outside the map stays unsurveyed.
- **Growing.** A cube of the map is an obstacle just if an occupied cube is within the margin on all three axes. Otherwise it's unsurveyed just if an unsurveyed cube is, and that includes the space outside the map. Otherwise it's clear. `blocked_by` gives those answers.
- **Segments.** `is_clear` is true just if the segment touches no blocked cube, even at a corner. Otherwise `first_obstruction` reports a blocked cube that it touches, with its cause and where it first does, and no blocked cube is touched sooner.
- **Landings.** The point that's returned is in the middle of a column that's in reach, and clear between the two heights. No such column is nearer, a tie goes to the lowest y and then x, and none is returned only if there is none. `nearest_landing_where` does the same among the points that `accept` allows.
- **A query always answers.** `is_clear`, `first_obstruction` and `nearest_landing` always end, and they and an `Airspace`'s `blocked_by` never panic. The one exception is running out of stack, in a recursion that the first two take at most 15 calls deep. `stet add` still counts their guards and loops, since it doesn't use the claims.

The proofs stop here:
- **Marking and growing aren't proved to be free of panics.** Their indexes and sums are checked at run time, and their claims are about the calls that return. Each of their loops is proved to end.
- **`nearest_landing_where` is only proved for an `accept` that changes nothing and uses no ports,** and for the calls that return. An `accept` that keeps state is tested, and so is that it's only asked about clear columns in reach.
- **These are only tested:** which cube is reported when several are met at once, the speed, and that a survey's empty and full space is never stored.

The tests check the same promises by other means.
- Small generated maps, with wires, are compared with a model that tries every cube (tests/model.tests), on segments that often graze an edge or a corner.
- Towns with wide margins and wires, and very long or tall maps, are compared with a list of boxes that shares no code with the package (tests/boxes.tests). That includes landings far away, and points at the ends of their range.
- Segments through a single corner are tried on the longest and the tallest maps that the estimates are used for.
- Maps are built to fill the narrowest counters that growing uses (tests/limits.tests), and solids are marked in small pieces to check their memory (tests/memory.tests and airspace.tests).
- Towns are also compared with the package as it was before it was tuned (tests/plain.tests), down to which cube is reported in a tie. So is the whole batch of deliveries, by digests of its answers.
