# Reviews

## 2027-01-07, after boxes by points (ab858e9)
**No bug was found.**

### What was tried
All of it ran in an optimized program that took the package by `stet add`.
- **22,000 small random maps, against a separate model in exact fractions.** They mixed all six kinds of mark, shuffled and repeated, with corners on a face, one unit off it and at ±500,000,000. Cubes' sides ran from 2 to the largest allowed, and margins up to 2^56. Every cube, segment, landing, descent and touchdown that was asked about agreed, and marking a survey never changed a copy of it.
- **The same boxes by points and by cubes,** on maps of up to 4,000 by 4,000 by 300: buildings, nets, crates, large and small scans, and a scan for each of 2 million columns. Time and memory were about the same.
- **The largest maps:** 32,766 by 32,766 by 4,094 cubes, and 250 million cubes long or high. None panicked. The worst took 47 s and 16 GB.
- **A search that finds nothing,** on a slope 1 km square, in 10 cm cubes with a margin of 10 m. `nearest_touchdown` took 0.75 s with a reach of 100 m, and 21 s with none. That's far over README.md's figures for its town.
- **An `accept` that keeps state, prints and refuses everything.** It was asked once about each good column in reach, and about no other. Growing one survey by 24 margins in parallel gave the same touchdowns as doing so in turn.

### For the owner to decide
These follow the rules as they're written, but could hurt a user. The first three are on a map of 20 by 20 by 20 cubes of side 1000.

1. **Should a descent keep its margin from an obstacle under a ledge?** Survey the whole map, and mark as ground layer 0 and a ledge from (11, 0, 2) to (19, 19, 2). Occupy the box between the points (11001, 10000, 1200) and (11800, 11000, 1800), and grow by 2. With a step of 2, a descent from (10999, 10500, 15000) is allowed, down to a z of 1000. It passes 2 mm from the box, through open air, though the margin is 2 m. What's under a surface doesn't count even if it isn't buried. A step of 1 refuses it as `:uneven`.
2. **Should a take-off have a check that takes the drone's own position?** Survey the whole map, mark as ground layer 0 and a deck from (5, 5, 8) to (15, 15, 8), and grow by 1. A drone stands under the deck at (10500, 10500, 1000). Checking its take-off by `check_descent` from (10500, 10500, 15000) succeeds, with a touchdown on the deck, at a z of 9000. A caller who doesn't compare the two heights flies into the deck. README.md's example compares them, but the call's own comment doesn't say to.
3. **Should scans that meet inside a cube clear it?** This is the open question in NOTES.md. Scans from an x of 0 to 10400 and from 10400 to 20000 cover the whole map between them. Yet with no margin, the segment from (2500, 5500, 5500) to (17500, 5500, 5500) is obstructed by (10, 5, 5), as unsurveyed. Likewise, a scan that starts 1 mm above level ground leaves no touchdown anywhere. Both err on the safe side.
4. **Should a map that doesn't fit in memory fail with `TooLarge`?** `Survey.new` with 500,000 by 500,000 by 150 cubes of side 1000 is within the limits, and on a machine of 24 GB it stops the caller's whole program.

## 2027-01-07, a second look (99d2c95)
**One bug was found, in speed.** No answer was wrong, and nothing panicked.

### Bug: a search for a touchdown over a steep hillside takes minutes
The map is 1 km square in 10 cm cubes, with a margin of 10 m. It has a level field 50 m wide, and then a hillside that rises 6 m in every 10. The drone is over the middle.

```stet
var survey = Survey.new(Extent { x: 10_000, y: 10_000, z: 6500 }, cube_side: 100)
survey.mark_surveyed(Cube { x: 0, y: 0, z: 0 }, Cube { x: 9999, y: 9999, z: 6499 })
for y in 0..10_000 {
  survey.mark_ground(Cube { x: 0, y, z: 0 }, Cube { x: 9999, y, z: max(y - 500, 0) * 60 / 100 })
}

map = survey.grow(Margin.all(100))
spot = map.nearest_touchdown(Point { x: 500_000, y: 500_000, z: 600_000 }, step: 3, reach: 500_000)
```

- **The right answer** is (499950, 40650, 100), in seconds. A caller gets it in 8 s with no search at all. It grows the survey by 0, asks `check_descent` for the surface of all 100 million columns, and takes the highest and lowest of each pad by a sliding window.
- **The program** gave that point after **143 s,** in an optimized build on an idle machine. The whole run needs about 4.5 GB.

README.md only warns that a search takes longer the further it goes, and says to give a reach. But the margin and the slope count too. The last review saw 21 s on a slope like this, with no reach. It takes fine cubes: 1 km in 25 cm cubes, with the same slope and margin and a step of 1, took 4.5 s.

| Slope | Margin, in cubes | Reach of 100 m, which finds none | Reach of 500 m | No reach |
|-|-|-|-|-|
| 60% | 20 | 0.4 s | 10 s | 12 s |
| 60% | 50 | 1.5 s | 39 s | 40 s |
| 30%, with the map 3,500 high and the drone at 300 m | 100 | 2.1 s | 51 s | 68 s |
| 60% | 100 | 6.5 s | 143 s | 149 s |

### What else was tried
All of it ran in programs that took the package by `stet add`.
- **2,400 random maps of 100,000 to 15 million cubes, against a plain array.** They had up to 70,000 cubes on an axis, up to 300,000 marks of a kind, corners at the ends of Int, and margins of up to 100. Every grown cube agreed.
- **Ties, on 3,000 segments in each of those,** many along faces and edges. The same cube was reported after the marks were shuffled and made twice, and `is_clear` agreed in the other direction. On 100 of the maps, a development build on one core gave the same obstructions.
- **An `accept` that queries the same map, and takes every seventh point.** It was never asked twice about a point, or about one out of reach, and the best that it took was returned.
- **Growing in several tasks at once, and stopping it midway** by limits on time and memory. The survey still gave the same answers. With a limit on memory, `tasks.isolated` also survives the map of question 4 above.
- **`stet release` of README.md's second example,** which passed and printed the right touchdown.
- **The benchmark's town, marked five times over, and with its ground marked a column at a time.** The survey took 39 and 44 MB, against 35 MB. With the columns in scattered order it took 95 MB.

Two smaller things showed up.
- **A margin that's wide but low takes more memory than README.md says.** It gives a peak of 160 to 215 MB on the town. bench/deliveries peaks at 213 MB with `Margin.all(40)`, but at 297 MB with 40, 40 and 10.
- **Marking depends on direction.** The hillside above is marked in 7 s. With x and y exchanged, it takes 50 to 60 s.

### For the owner to decide
5. **Should the plain searches check the way to the column?** README.md says that they don't, but its first example uses `nearest_landing` with no check. On 20 by 20 by 20 surveyed cubes of side 1000, mark layer 0 as ground, occupy (0, 0, 1) to (10, 19, 5), run a wire from (10500, 0, 10500) to (10500, 20000, 10500), and grow by 1. From (5500, 10500, 10500), both `nearest_touchdown` with a step of 0 and `nearest_landing` down to 2500 choose the column at (12500, 10500). A drone that flies straight there hits the wire.
