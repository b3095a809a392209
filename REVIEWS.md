# Reviews

## 2027-01-07, after boxes by points (ab858e9)
**No bug was found.**

### What was tried
All of it ran in an optimized program that took the package by `stet add`.
- **22,000 small random maps, against a separate model in exact fractions.** They mixed all six kinds of mark, shuffled and repeated, with corners on a face, one unit off it and at ±500,000,000. Cubes' sides ran from 2 to the largest allowed, and margins up to 2^56. Every cube, segment, landing, descent and touchdown that was asked about agreed, and marking a survey never changed a copy of it.
- **The same boxes by points and by cubes,** on maps of up to 4,000 by 4,000 by 300: buildings, nets, crates, large and small scans, and a scan for each of 2 million columns. Time and memory were about the same.
- **The largest maps:** 32,766 by 32,766 by 4,094 cubes, and 250 million cubes long or high. None panicked. The worst took 47 s and 16 GB.
- **A search that finds nothing,** on a slope 1 km square, in 10 cm cubes with a margin of 10 m. `nearest_touchdown` took 0.75 s with a reach of 100 m, and 21 s with none. That's far over README.md's figures for its town.
- **An `accept` that keeps state, prints and refuses everything.** It was asked once about each good column in reach, and about no other. Growing one survey by 24 margins in parallel gave the same touchdowns as doing so in turn.

### For the owner to decide
These follow the rules as they're written, but could hurt a user. The first three are on a map of 20 by 20 by 20 cubes of side 1000.

1. **Should a descent keep its margin from an obstacle under a ledge?** Survey the whole map, and mark as ground layer 0 and a ledge from (11, 0, 2) to (19, 19, 2). Occupy the box between the points (11001, 10000, 1200) and (11800, 11000, 1800), and grow by 2. With a step of 2, a descent from (10999, 10500, 15000) is allowed, down to a z of 1000. It passes 2 mm from the box, through open air, though the margin is 2 m. What's under a surface doesn't count even if it isn't buried. A step of 1 refuses it as `:uneven`.
2. **Should a take-off have a check that takes the drone's own position?** Survey the whole map, mark as ground layer 0 and a deck from (5, 5, 8) to (15, 15, 8), and grow by 1. A drone stands under the deck at (10500, 10500, 1000). Checking its take-off by `check_descent` from (10500, 10500, 15000) succeeds, with a touchdown on the deck, at a z of 9000. A caller who doesn't compare the two heights flies into the deck. README.md's example compares them, but the call's own comment doesn't say to.
3. **Should scans that meet inside a cube clear it?** This is the open question in NOTES.md. Scans from an x of 0 to 10400 and from 10400 to 20000 cover the whole map between them. Yet with no margin, the segment from (2500, 5500, 5500) to (17500, 5500, 5500) is obstructed by (10, 5, 5), as unsurveyed. Likewise, a scan that starts 1 mm above level ground leaves no touchdown anywhere. Both err on the safe side.
4. **Should a map that doesn't fit in memory fail with `TooLarge`?** `Survey.new` with 500,000 by 500,000 by 150 cubes of side 1000 is within the limits, and on a machine of 24 GB it stops the caller's whole program.
