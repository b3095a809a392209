# airspace
This Stet package checks a delivery drone's route against the trees, wires and buildings that a survey found. You mark those on a map of cubes, and grow them by a safety margin. Then you can ask whether a straight flight is clear, what it would hit first, and where the drone can land.

It's proved, for every map, that a flight that touches an obstacle or unsurveyed space, even at a corner, is never called clear. It's also proved that the margin is exact, and that a search finds the nearest place to land. Speed, memory and a few details are only tested, and [a section below](#whats-proved-and-whats-tested) says where the proofs stop.

## Checking a flight
Start a program, and add this package to it.

```sh
stet new flight tool empty
cd flight
stet add PATH/TO/THIS/FOLDER drones/airspace
```

Replace src/main.stet with this example. It maps a building and a wire, checks a flight that heads for the building, and finds a place to land beside it.

```stet
import drones/airspace { Airspace, Extent, Margin, Point, Survey }

// Returns the nearest landing column that the drone can fly straight to.
fn find_landing(map: Airspace, drone: Point) -> Point? {
  // The floor's margin is 2 m deep, so the column has to stop above that.
  map.nearest_landing_where(drone, down_to: 2500, reach: 100_000, spot => {
    // The search doesn't check the way to a column, so this does.
    map.is_clear(drone, Point { ..spot, z: drone.z })
  })
}

fn main() {
  // 200 m by 200 m by 60 m, in cubes of 1000 mm. It's all blocked until it's surveyed.
  var survey = Survey.new(Extent { x: 200, y: 200, z: 60 }, cube_side: 1000)
  origin = Point { x: 0, y: 0, z: 0 }
  survey.mark_surveyed_by_points(origin, Point { x: 200_000, y: 200_000, z: 60_000 })

  // The scan found a building and a wire.
  corner = Point { x: 90_200, y: 40_300, z: 0 }
  survey.mark_occupied_by_points(corner, Point { x: 110_800, y: 60_700, z: 25_400 })
  survey.mark_wire(Point { x: 50_500, y: 0, z: 9500 }, Point { x: 50_500, y: 200_000, z: 9500 })
  map = survey.grow(Margin.all(2))

  from = Point { x: 10_000, y: 50_500, z: 20_500 }
  if map.first_obstruction(from, Point { ..from, x: 190_000 }) is some(hit) {
    Console.print("{hit.cause} at x = {hit.cube.x}")  // obstacle at x = 88
  }

  above_roof = Point { x: 105_500, y: 50_500, z: 40_000 }
  if find_landing(map, above_roof) is some(spot) {
    Console.print("land at x = {spot.x}")  // land at x = 113500
  }
}
```

Run it with `stet run`, and it prints two lines.

```text
obstacle at x = 88
land at x = 113500
```

## Checking a delivery
If you mark the ground, you can check a whole delivery, from take-off to a touchdown on a hill. This example runs in the same way.

```stet
import drones/airspace { Airspace, Cube, Extent, Margin, Point, Survey }

// Returns where the parcel is set down, or none if the flight can't be made.
fn deliver(map: Airspace, depot: Point, door: Point) -> Point? {
  // A take-off is checked as a descent, which has to end where the drone is standing.
  above_depot = Point { ..depot, z: 40_000 }
  lift_off = map.check_descent(above_depot, step: 0) catch _ { return none }
  if lift_off != depot { return none }

  above_door = Point { ..door, z: 40_000 }
  if not map.is_clear(above_depot, above_door) { return none }

  // The search doesn't check the last leg, so this does.
  map.nearest_touchdown_where(above_door, step: 1, reach: 20_000, spot => {
    map.is_clear(above_door, Point { ..spot, z: above_door.z })
  })
}

fn main() {
  var survey = Survey.new(Extent { x: 200, y: 200, z: 60 }, cube_side: 1000)
  survey.mark_surveyed(Cube { x: 0, y: 0, z: 0 }, Cube { x: 199, y: 199, z: 59 })
  survey.mark_ground(Cube { x: 0, y: 0, z: 0 }, Cube { x: 199, y: 199, z: 0 })

  // A hill rises a meter in every five, and there's a tree by the door.
  for z in 1..=15 {
    survey.mark_ground(Cube { x: 100 + 5 * z, y: 0, z }, Cube { x: 199, y: 199, z })
  }

  survey.mark_occupied(Cube { x: 158, y: 95, z: 14 }, Cube { x: 166, y: 105, z: 22 })
  map = survey.grow(Margin.all(2))

  depot = Point { x: 20_500, y: 100_500, z: 1000 }
  door = Point { x: 160_500, y: 100_500, z: 13_000 }
  if deliver(map, depot, door) is some(spot) {
    Console.print("down at x = {spot.x}, z = {spot.z}")  // down at x = 155500, z = 12000
  }
}
```

demo/main.stet is a longer example, which also draws its map. Run it from this folder with `stet run demo/main.stet`.

## The calls
| Call | What it does |
|-|-|
| `Survey.new(extent, cube_side)` | Starts a map that's all unsurveyed. |
| `survey.mark_surveyed(corner, opposite)` | Records that a box of cubes was surveyed. It never erases an obstacle or ground. |
| `survey.mark_surveyed_by_points(corner, opposite)` | Does the same for the cubes that are wholly inside the box between two points. |
| `survey.mark_occupied(corner, opposite)` | Records a box of occupied cubes. |
| `survey.mark_occupied_by_points(corner, opposite)` | Occupies every cube that the box between two points touches. It may be flat, or a single point. |
| `survey.mark_ground(corner, opposite)` | Records a box of ground, in cubes, at any height. It's occupied like any obstacle, but a descent may end on it. |
| `survey.mark_wire(from, to)` | Occupies every cube that a segment touches. |
| `survey.cube_at(point)` | Returns the cube that holds a point. |
| `survey.grow(margin)` | Returns an `Airspace`, which never changes. The margin is in cubes, and may differ on each axis. It uses all the cores for the first 16 cubes of that. |
| `map.first_obstruction(from, to)` | Returns the first blocked cube, its cause and how far along the segment it is, or none. |
| `map.is_clear(from, to)` | Says whether there's no obstruction. |
| `map.nearest_landing(from, down_to, reach)` | Returns the foot of the nearest column that's clear from the drone's height to `down_to`, or none. It doesn't check the way there. |
| `map.nearest_landing_where(from, down_to, reach, accept)` | Does the same among the columns that you accept, such as those that the drone can fly to. |
| `map.check_descent(from, step)` | Returns the touchdown straight under a point, or fails with a `Refusal`. To check a take-off up to that point, also see that the touchdown is where the drone stands, and not on ground above it. |
| `map.nearest_touchdown(from, step, reach)` | Returns the touchdown of the nearest column whose middle allows a descent from the drone's height, or none. It doesn't check the way there. |
| `map.nearest_touchdown_where(from, step, reach, accept)` | Does the same among the touchdowns that you accept. |
| `survey.blocked_by(cube)`, `map.blocked_by(cube)` | Returns `:obstacle`, `:unsurveyed` or none. |

## Rules and limits
- **Points are whole numbers** in a unit that you choose, so no rounding can turn a touch into a miss. The map's lowest corner is the origin, and z is up.
- **Touching counts.** A cube includes its faces, edges and corners, and a segment includes its ends.
- **A cube that a scan only partly covers stays unsurveyed,** since anything might be in the rest of it. Parts from different scans don't add up, so have them meet on a cube's face, or overlap by a cube's side. Otherwise they may leave a blocked seam.
- **Everything outside the map is unsurveyed,** and unsurveyed space gets the margin too. That includes the map's sides, floor and ceiling. The part of a box or a wire that's outside the map is left out.
- **Coordinates go up to ±500,000,000,** which is 500 km in millimeters. A larger one panics, so pass numbers from outside through `Coordinate.of`. A map that reaches further fails with `TooLarge`.
- **A map that's too large for the machine's memory isn't refused,** and stops the program.

## Descents
The ground's own margin blocks the last meters of any segment, so a descent has a check of its own.

- **A cube that's also marked as occupied, or that a wire touches, isn't ground,** whichever came first.
- **The drone's pad** is the one, two or four columns that its point touches, and every column within the margin of them on x and y.
- **A column's surface** is the first cube that the survey blocks, looking down from the drone's layer plus the margin on z. What's under it doesn't count, and needn't be surveyed.
- **The step** is how many cubes of unevenness the drone can stand on.
- **A ledge can hide an obstacle.** With a step of 2 or more, a descent may pass right beside one that's under a ledge of ground, through open air.

A descent is refused for the first of these that applies. Otherwise it touches down on the highest surface of the columns that the point touches.

| Refusal | When |
|-|-|
| `:obstacle` | A surface is occupied, and isn't ground. |
| `:unsurveyed` | A surface is unsurveyed, or outside the map. |
| `:too_low` | A surface's top is above the drone. |
| `:uneven` | The highest and lowest surfaces differ by more than the step. |

## What's proved and what's tested
These rules are proved for every map, margin and point, about the code that really runs. The claims are on the calls in airspace.stet, and those about several calls are in core/proofs/laws.stet.

- **Starting.** `Survey.new` refuses a map that reaches past 500,000,000, or that has over 2^45 bricks, counting a layer of cubes around it. It refuses no other. A new survey is all unsurveyed, and `cube_at` returns the cube that holds a point.
- **Marking.** Each mark applies to the map's cubes that are in its box, or that its wire touches, and to no others. Recording a surveyed box never erases an obstacle or ground. A cube that's marked as occupied or touched by a wire becomes an obstacle, and marking ground never changes that. Everything outside the map stays unsurveyed.
- **Boxes by points.** A surveyed box applies to the cubes that are wholly inside it, so it clears no point outside it. An occupied box occupies every cube of the map that it touches. A segment that touches the occupied box, as it was measured, is never called clear, whatever is marked before or after.
- **Order.** The same marks in any order give a grown map whose every cube is the same, both for flights and for descents. They may mix points and cubes.
- **Growing.** A cube of the map is an obstacle if an occupied cube, which may be ground, is within the margin on all three axes. Otherwise it's unsurveyed if unsurveyed space, or the outside of the map, is that near. Otherwise it's clear. `blocked_by` gives those answers.
- **Segments.** `is_clear` is true exactly when the segment touches no blocked cube, even at a corner. If it does touch one, `first_obstruction` reports such a cube, with its cause and where the segment first meets it, and no blocked cube is met sooner.
- **Descents.** `check_descent` gives exactly the refusal or the touchdown that's described above, from the cubes as the survey had them. An allowed descent ends on top of a cube of ground, no higher than it started. It keeps the margin from every obstacle and unsurveyed cube, except those under its pad's surfaces. Those needn't be buried: with a step of 2 or more, it may pass right beside an obstacle that's under a ledge of ground.
- **Searches.** `nearest_landing` returns a point in the middle of a column that's in reach, and clear between the two heights. `nearest_touchdown` returns where an allowed descent ends, if it starts at the drone's height in the middle of a column in reach. For both, no such column is nearer, a tie goes to the lowest y and then x, and none is returned only if there is none. Their `_where` forms do the same among the points that `accept` allows.
- **A query always answers.** `is_clear`, `first_obstruction`, `nearest_landing`, `check_descent` and `nearest_touchdown` always end. They and `map.blocked_by` never panic, unless one of the first two runs out of stack.

The proofs stop here:
- **The other calls aren't proved to be free of panics.** Those are `Survey.new`, marking, growing, `survey.blocked_by` and the two `_where` searches. Their indexes and sums are checked at run time, and the rules above hold whenever they return.
- **A map that `Survey.new` doesn't refuse may still be too large for the machine's memory,** which stops the program.
- **The `_where` searches are only proved for an `accept` that changes nothing and does no input or output.**
- **These are only tested:**
  - A search with an `accept` that keeps state.
  - That `accept` is only asked about clear columns, or allowed touchdowns, in reach.
  - Which cube is reported when a segment meets several at once.
  - Speed and memory, including that a survey's empty and full space, and the inside of the ground, are never stored. So a search is proved to end, but that it takes seconds at most is only tested.

The tests check the same promises by other means.
- Small generated maps, with wires, are compared with a model that tries every cube (tests/model.tests), on segments that often graze an edge or a corner.
- Boxes by points are compared with that model, mixed with boxes by cubes in any order, and segments are tried against their measured faces (tests/measured.tests). Their time and memory are compared with those of the same boxes by cubes.
- On generated landscapes, descents and touchdowns are compared with that model, which looks down each column a cube at a time. With wide margins, the search is compared with checking a descent in every column.
- On steep, rough hills, every touchdown that a search offers is compared with a plain list of heights (tests/hills.tests). Searches are timed on the hillside at its full size (test/full_size_hillside.sh), and on generated hills of any direction, slope and margin (test/generated_hills.sh). slow/more_hills.sh tries more of both, and takes a few minutes.
- The two examples above are run on generated streets, where the drone has to be able to fly to what they choose (test/readme.sh).
- Towns with wide margins and wires, and very long or tall maps, are compared with a list of boxes that shares no code with the package (tests/boxes.tests). That includes landings far away, and points at the ends of their range.
- Segments through a single corner are tried on the longest and the tallest maps that the estimates are used for.
- Maps are built to fill the narrowest counters that growing uses (tests/limits.tests), and solids are marked in small pieces to check their memory (tests/memory.tests and airspace.tests).
- Towns are also compared with the package as it was before it was tuned (tests/plain.tests), down to which cube is reported in a tie. So is the whole batch of deliveries, by digests of its answers, apart from descents and touchdowns, whose digests only show a change.

## Speed and memory
The map keeps each four-by-four-by-four brick of cubes in one 64-bit word, and parent words say which bricks hold anything. So a check takes a few masks, and skips empty space.

bench/deliveries times a batch of deliveries over a generated town of 2 km by 2 km by 150 m, in half-meter cubes, with its terrain marked as ground. Build it with `stet build bench/deliveries/main.stet -o tmp/deliveries`, and run `tmp/deliveries`. These are rough figures for a shared Xeon server, where runs differ by a fifth. Growing uses its four cores, and everything else uses one.

| Job | Time |
|-|-|
| Marking 41,600 boxes, 3,000 wires and 5 million single cubes | 0.1 s |
| Growing 4.8 billion cubes, twice | 0.15 s, or 0.4 s on one core |
| 5 million first obstructions | 0.8 s |
| 5 million checks | 0.7 s |
| 450,000 landing columns | 0.3 s |
| 50,000 landing columns in sight of the drone | 0.3 s |
| 500,000 descents | 0.85 s, or 600,000 a second |
| 50,000 touchdowns within 100 m | 1.7 s, or 29,000 a second |
| 10,000 touchdowns within 100 m and in sight of the drone | 0.95 s, or 10,000 a second |
| All of it | 5.8 s, and a peak of 113 MB |

bench/main.stet times single kinds of call on a simpler town. There a search of the whole map, when no column is clear, takes 0.2 ms, and it grows with the map's area, so give a `reach`.

- **Memory follows the surfaces in a map.** Empty and full space takes 8 bytes for each 4,096 cubes in a `Survey`, and about 2 in an `Airspace`. Once a survey has ground, that's 12, and it keeps its obstacles twice. That town's survey takes about 37 MB, and each grown map 48 MB, of which 30 MB is for descents.
- **A margin of over 16 cubes costs more.** The rest of it is grown on one core, in unpacked copies of the whole map. On that town, growing then takes 0.2 to 1 s, and the peak is 150 to 320 MB. Wide, low margins take the most: 40, 40 and 10 cubes peak at about 300 MB, and 40 on every axis at 215 MB.
- **Mark nearby cubes together,** as a scan gives them. Cubes that are scattered over the whole map take about ten times as long each.
- **Long, thin strips are quicker to mark along x than along y.** The hillside below is 10,000 strips of ground. They take 4 to 10 s along x, and 12 to 70 s with x and y exchanged, depending on the machine.
- **A box takes the same memory by points as by cubes,** and 5 to 10 ns more to convert its corners, which is about what `cube_at` takes. That only shows on the smallest: one occupied cube takes 14 ns by points, and 7 ns by cubes.
- **Segments are quickest under one open sky.** For each 16 by 16 columns, the map keeps the tallest band of heights that's clear, and only reads bricks outside it. A segment that leaves the map doesn't use that, and nor does a map of over 32,766 cubes on a side or 4,094 high. Those get the same answers from the parent words alone.
- **`nearest_landing_where` may ask about every clear column in reach,** if it accepts none.
- **A descent reads every column of its pad,** so its time grows with the square of the margin. The town's pads are 13 and 21 columns wide.
- **A search for a touchdown takes longer the further it goes,** so give a `reach`. With 100 m, one in the town's wood that finds nothing takes 0.25 ms, and one whose `accept` refuses everything about 1 ms. With none, a drone that's under all of the ground takes 10 ms.

bench/hillside times searches for a touchdown over a hillside of 1 km by 1 km, in 10 cm cubes, with a slope of 60% and a margin of 10 m. The map takes about 4.5 GB. Finding its level field, 460 m away, takes about 1 s with or without a reach, and finding nothing within 100 m takes 0.06 s.

- **The time follows the number of columns that are nearer than the answer,** or in reach if there's none. That's about 10 ns a column on the hillside, and less for narrow pads on gentle ground.
- **Steep ground and wide margins add little.** Searching all of its 100 million columns takes under 2 s whichever way the hill faces, and 3.5 s on a slope of 240%. Margins of over 256 cubes add more: it takes 7 s with 1,000, and 10 s with 2,500.
- **Each touchdown that `accept` is asked about adds about 20 ns** to its own time, or 50 ns on that steeper slope. With a step that allows the whole hillside, refusing all of it takes 3.5 s.
- **A long search takes memory while it runs,** which is a few megabytes on the hillside, and up to about 100 MB with the widest margins.

## Working on the package
`stet test` runs the tests. A change has to pass `stet prove --thorough`, and then `stet test --thorough --scripts`, which needs about 4.5 GB. NOTES.md lists the rules that it has to keep.

| Where | What's there |
|-|-|
| airspace.stet | It has the public calls, with their claims. |
| core/ | It has the private modules, and each begins by saying what it's for. Their longer proofs are in core/proofs/, under the same names. |
| tests/ | It has the tests that are written in Stet, with a file for each topic. They share the maps in tests/maps/ and the helpers in tests/checks.tests. The few that look inside a survey are in airspace.tests. |
| tests/model.tests, tests/boxes.tests and tests/plain.tests | These are the three slow versions that the package is compared with. Keep them apart from its code and from each other, so that one slip can't change both sides of a test. |
| test/ | It has the shell scripts, since that's where `stet test --scripts` looks for them. They time optimized builds, run this page's examples and check the calls' comments. |
| slow/ | It has a script that takes too long to run on every change. |
| bench/ and demo/ | They have the benchmarks and the longer example. |
| proofs/found/ | `stet prove` keeps the proofs that took a long search here. |
