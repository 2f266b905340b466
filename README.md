# Pit Wall Wedge Check

`wedgecheck` intersects every pair of measured rock fractures, to find wedges that could slide out
of the walls above a mine's haul roads. It shows how flatter walls change the count, suggests a
slope, and draws stereonets.

    stet build -o tmp/wedgecheck
    tmp/wedgecheck example/fractures.csv example/walls.csv --threshold 5% --plot tmp/pit.svg

For the first wall of that made-up survey, it prints:

    300 fractures make 44,850 pairs. Those under 2° apart are too nearly parallel to judge.

    North ramp: 65° slope, facing 180°
      able to slide        14,111  31.47%
      too nearly parallel     181   0.41%
      unable to slide      30,558  68.13%

      slope  able to slide   share
        65°         14,111  31.47%  ██████████████████████████████
        60°         12,380  27.61%  ███████████████████████████
        55°          9,855  21.98%  █████████████████████
        50°          6,804  15.18%  ███████████████
        45°          3,747   8.36%  ████████
        40°          1,341   2.99%  ███
        35°            174   0.39%  █
        30°              0   0.00%

      Over the threshold of 5%. Suggested slope: 41°.
      Checked pair by pair at 41°: 1,922 pairs able to slide or too nearly parallel (4.29%).

## Input and options
Both files are CSV with a header row. Columns may come in any order, and others are ignored. Angles
are in degrees, and directions run clockwise from north, from 0 to 360.

- **Fractures** have `dip`, `dip_direction` and `friction`, and may have an `id`.
- **Walls** have `name`, `slope` and `dip_direction`. That's the way the wall faces, so it's 180 for
  a wall on the north side of the pit.

| Option | What it does |
|-|-|
| `--threshold LIMIT` | Suggests the steepest whole degree that leaves at most this many pairs (`100`), or this share (`5%`), able to slide or too nearly parallel to judge. |
| `--ignore-parallel` | Holds only the pairs that are able to slide against the threshold. A share is then of the pairs that were judged. |
| `--parallel DEGREES` | Fractures that are less than this far apart aren't judged. It's 2 by default. |
| `--step DEGREES` | How far apart the listed slopes are. It's 5 by default, and doesn't affect the suggestion. |
| `--plot FILE` | Saves an SVG of the poles, the lines of intersection, and each wall's stereonet and count by slope. |
| `--wedges FILE` | Saves a CSV of each pair that's able to slide as the walls stand, with its trend, plunge and friction. It can have millions of rows. |

It exits with 1 if a wall is over the threshold, 2 for bad input, 3 if an output couldn't be
written, and otherwise 0.

## The rule
This is Markland's test. A pair is **able to slide** if its line of intersection comes out of the
wall, and plunges at least as steeply as the lower of its two friction angles. The test screens
orientations only. It knows nothing of where the fractures are, or of water, cohesion, toppling or
sliding on one fracture alone.

A pair within 0.005° of a limit is **borderline**. At the wall's slope or the friction angle, it
counts as able to slide. At the parallel angle, it counts as able to slide if it would slip, and
otherwise as too nearly parallel. That covers ties and rounding, and not errors of measurement. To
allow for those, give lower friction angles or steeper walls.

## Speed
These times are for four cores with AVX-512, and 12 walls. The survey is in whole degrees, with most
of its fractures in five sets.

| Run | Time | Memory |
|-|-|-|
| 20,000 fractures, counts alone | 0.06 s | 6.5 MB |
| The same, with a threshold and the plot | 0.23 s | 10 MB |
| 5,000 fractures, with the list of wedges (25 million rows, 880 MB) | 0.57 s | 11 MB |

The list goes about as fast as the disk takes it, unless its names or ids need quotes or are very
long. If no two fractures have the same orientation, the first two runs take 0.2 s and 0.8 s.

- Fractures with the same orientation share their lines of intersection, so each line is computed
  once for all of them (src/groups.stet).
- One pass, in 32-bit SIMD lanes on all cores, sorts each orientation's lines by where they lie in
  its plane. Every wall's count at every slope is read from that (src/fan.stet and src/sweep.stet).
  Any pair that rounding leaves in doubt goes to the plain 64-bit rule (src/wedge.stet).
- A threshold adds a recount, which runs the plain rule itself in lanes (src/recount.stet).

## How sure it is
**Proved**
- The rule never clears a pair that it has found to be steep enough and to come out of the wall, or
  to be even borderline parallel. The geometry that finds those things is only tested.
- Counts are compared with the threshold exactly, with no rounding.
- Going by the fast counts, it says that no slope will do only if none that it tried meets the
  threshold.
- The plain count (src/plain.stet) takes each unordered pair exactly once, under the verdict that
  the rule gives it. The program doesn't run that count. It's what the tests compare the others with.

**Checked on every run**
- Before a slope is suggested, or a wall is said to meet the threshold, the plain rule is applied
  again to every pair of orientations at that slope. If that recount differs from the fast count,
  the program stops with no report. The two share the grouping of fractures, so this wouldn't catch
  a mistake there.

**Only tested**
- The geometry agrees with the textbook's formulas, and exact ties fall on the cautious side.
- The fast counts, which are the ones in the tables and charts, equal the plain count at every
  slope, and so does the recount. So it's only tested that they take each pair once.
- The suggested slope is the steepest that will do.
- Flattening a wall never raises its count, and the order of the fractures doesn't change it.
- Reading the files, refusing bad measurements, the report, the list of wedges and the plots.
