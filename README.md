# Pit Wall Wedge Check

`wedgecheck` intersects every pair of measured rock fractures, to find wedges that could slide out
of the walls above a mine's haul roads. It shows how flatter walls change the count, suggests a
slope, and draws stereonets.

    stet build -o tmp/wedgecheck
    tmp/wedgecheck example/fractures.csv example/walls.csv --threshold 5% --plot tmp/pit.svg

For the first wall of that made-up survey, it prints:

    300 fractures make 44,850 pairs. Those under 2° apart are too nearly parallel to judge.

    North ramp: 65° slope, facing 180°
      able to slide        14,111  31.47%
      too nearly parallel     181   0.41%
      unable to slide      30,558  68.13%

      slope  able to slide   share
        65°         14,111  31.47%  ██████████████████████████████
        60°         12,380  27.61%  ███████████████████████████
        55°          9,855  21.98%  █████████████████████
        50°          6,804  15.18%  ███████████████
        45°          3,747   8.36%  ████████
        40°          1,341   2.99%  ███
        35°            174   0.39%  █
        30°              0   0.00%

      Over the threshold of 5%. Suggested slope: 41°.
      Checked pair by pair at 41°: 1,922 pairs able to slide or too nearly parallel (4.29%).

      Warning: 19 of 300 fractures could slide alone at 65°.
      At the suggested 41°, 0 could.
      None could at 47°.

## Input and options
The files are CSV with a header row, and columns may come in any order. Headings are trimmed of any
white space, and `Dip Direction` will do for `dip_direction`. Angles are in degrees, and directions
run clockwise from north, from 0 to 360.

- **Fractures** have `dip`, `dip_direction` and `friction`, and may have an `id`.
- **Walls** have `name`, `slope` and `dip_direction`. That's the way the wall faces, so it's 180 for
  a wall on the north side of the pit.
- **Sets,** if you give them, have `name`, `dip`, `dip_direction` and `radius`, which is above 0 and
  at most 90. There may be 1 to 20. Their names must differ, and can't be empty or `other`. They
  may also have a `friction`, from 0 to 90, whose cell is left empty for a set that has none, and a
  `note`, which is ignored.

Other columns are ignored in the fractures and walls files. In the sets file, where a mistyped
heading would lose a friction, any other column stops the run. One with no heading is ignored there
only if all its cells are empty too.

**One line is one row.** In all three files, a cell or heading that holds a line break, LF or CR,
stops the run, and the message names the line where its row starts. That includes a real note of
several lines, since it can't always be told from ditto marks (`"`) that have joined two rows. Blank
lines are skipped, and a cell may be quoted within its line.

A file that's cut off inside its last number can't be told from a whole one, so it's read as it
stands: a friction of `35` that has lost its last digit is taken as 3.

| Option | What it does |
|-|-|
| `--sets FILE` | Counts the pairs by fracture set, and holds each pair of sets to a threshold that's a share. A set may have a friction angle. |
| `--threshold LIMIT` | Suggests the steepest whole degree that leaves at most this many pairs (`100`), or this share (`5%`), able to slide or too nearly parallel to judge. |
| `--ignore-parallel` | Holds only the pairs that are able to slide against the threshold. A share is then of the pairs that were judged. The plot says that it was given. |
| `--parallel DEGREES` | Fractures that are less than this far apart aren't judged. It's 2 by default. |
| `--step DEGREES` | How far apart the listed slopes are. It's 5 by default, and doesn't affect the suggestion. |
| `--plot FILE` | Saves an SVG of the poles, the lines of intersection, and each wall's warning, stereonet and count by slope. |
| `--wedges FILE` | Saves a CSV of each pair that's able to slide as the walls stand, with its trend, plunge and friction. It can have millions of rows. |

An option with a value may be given only once, even with the same value.

The report goes to standard output. If `--plot` or `--wedges` is given as `/dev/stdout` or
`/dev/fd/1`, standard output holds that output alone, and the whole report goes to standard error.

An output that names the ordinary file that the report goes to, as in `--wedges out.csv > out.csv`,
is refused before anything is written. A system that can't say where /dev/stdout and /dev/stderr
lead can't catch that, and there the output replaces the report.

Each output is saved even if the report or the other output is lost. One that can't be saved is
named on standard error, and any file that's already there isn't this run's.

It exits with 1 if a wall is over the threshold, 2 for bad input, 3 if the report or an output
couldn't be written, 101 if one of its own checks fails, and otherwise 0. If the report's reader
leaves early, as with `| head`, and every output was saved, it exits with 141 and no message,
whatever the walls' counts. The threshold is a limit on pairs, so **exit code 0 doesn't mean that
there was no warning.** Read the report.

## The rule
This is Markland's test. A pair is **able to slide** if its line of intersection comes out of the
wall, and plunges at least as steeply as the lower of its two friction angles. The test screens
orientations only. It knows nothing of where the fractures are, or of water, cohesion or toppling.

A pair within 0.005° of a limit is **borderline**. At the wall's slope or the friction angle, it
counts as able to slide. At the parallel angle, it counts as able to slide if it would slip, and
otherwise as too nearly parallel. That covers ties and rounding, and not errors of measurement. To
allow for those, give lower friction angles or steeper walls.

A fracture **could slide alone** if the line straight down its dip passes the same test, with its
friction angle and the same margin. It may face any way, so long as that line comes out of the
wall. A wall that has any gets a warning, with or without a threshold. The warning counts them as the
wall stands and at any suggested slope, and gives the steepest whole degree at which none could. The
suggested slope goes by pairs only, so it may leave some. The plot has each warning too, in the
report's words but without its `By set` line.

## Sets
Harmless fractures dilute a share: 900 flat joints would bring the North ramp under 5%, with all its
wedges still there. Sets stop that, and show which fractures make the wedges.

    tmp/wedgecheck example/fractures.csv example/walls.csv --sets example/sets.csv --threshold 5%

A fracture belongs to the first set whose plane is at most `radius` plus 0.005° from its own, or else
to `other`. Planes are compared as for parallel pairs, so 88/090 and 88/270 are 4° apart. The report
gives the size of each set, and counts each warning by set. Each wall also gets a table, as it
stands, with a row for each two sets, or a set with itself, that make a pair:

      sets            able  parallel  unable  share of judged
      J1 + J2        7,566         0     402           94.96%
      J1 + J4        1,839         0     753           70.95%
      ...
      J3 + other         0         0   2,013            0.00%

      Over the threshold of 5%. Suggested slope: 38°.
      Checked pair by pair at 38°: 893 pairs able to slide or too nearly parallel (2.00%).
      Highest share at 38°: J1 + other, 149 of 3,168 judged (4.71%).

A row's share is its able pairs out of its able and unable ones. A slope meets a threshold that's a
share only if the whole wall does, and no row's share is above it. Parallel pairs count only against
the whole wall, and so does a threshold that's a number of pairs. Fractures in one set still dilute
each other's rows, so give harmless ones a set of their own, and don't leave them in `other`.

The list of wedges gains the columns `first_set` and `second_set`, and the plot of poles outlines and
names each set's cone.

### A set's friction
If clay turns up in J2 and tests at 22°, write it once, in the sets file:

    name,dip,dip_direction,radius,friction
    J1,62,125,22,
    J2,68,235,22,22

The report, the plot and the list of wedges all go by it, and the report's third line says so:

    Friction by set: 22° in J2.

**A set's friction only ever lowers a fracture's.** Each fracture has the lower of its own and its
set's, since giving sets must never steepen a suggestion or clear a wall. To raise a friction, edit
the fractures file, where every row still needs one. Fractures keep their own if they're in `other`,
or their set's cell is empty.

For the same reason, with `--ignore-parallel`, a wall that's over at every slope without sets stays
over if it's only a set's friction that lets any of its pairs be judged. The report says when that's
so.

## Speed
These times are for four cores with AVX-512, and 12 walls. The survey is in whole degrees, with most
of its fractures in five sets.

| Run | Time | Memory |
|-|-|-|
| 20,000 fractures, counts alone | 0.06 s | 6.5 MB |
| The same, with a threshold and the plot | 0.23 s | 10 MB |
| 20,000 fractures, with a threshold and five sets | 0.17 s | 12 MB |
| The same, with 20 sets | 0.30 s | 34 MB |
| 5,000 fractures, with the list of wedges (25 million rows, 880 MB) | 0.57 s | 11 MB |

The list goes about as fast as the disk takes it, unless its names or ids need quotes or are very
long. If no two fractures have the same orientation, the first two runs take 0.2 s and 0.8 s, and the
run with five sets takes 0.7 to 0.8 s. With 20 sets, each wall can take up to 2 MB. A set's
friction takes about as long as if it were written in its fractures' rows.

- Fractures with the same orientation share their lines of intersection, so each line is computed
  once for all of them (src/groups.stet).
- One pass, in 32-bit SIMD lanes on all cores, sorts each orientation's lines by where they lie in
  its plane. Every wall's count at every slope is read from that (src/fan.stet and src/sweep.stet).
  Any pair that rounding leaves in doubt goes to the plain 64-bit rule (src/wedge.stet).
- A recount runs the plain rule itself in lanes (src/recount.stet). It's made for a threshold, and
  for any survey that's small enough for it to take only a few hundredths of a second.
- With sets, each row is counted by itself in those two ways, and the wall's count is their total
  (src/breakdown.stet).

## How sure it is
The *plain count* judges every pair, one at a time (src/plain.stet). The *fast counts* are the ones
in the tables and charts. A *recount* checks a fast count at one slope, and the program stops with
no report if they differ. The proofs are about runs that finish, and their lemmas are in src/proofs.

The proofs start from the options, the walls and the sets as they were read, and from which set each
fracture is in. They don't cover the text that's printed, or the drawings. So **it's only tested
that a set's friction is read from its file, and that the right fractures are found for it.** If you
gave one, the `Friction by set` line shows what was read.

**Proved**
- **A slope that's suggested, or a wall that's said to meet the threshold, meets it by the plain
  count,** compared exactly. The fast counts only propose it, and it's recounted on every run.
- The recount equals the plain count, including how it groups fractures of one orientation and shares
  the work among cores.
- **With sets, a slope that's said to meet a share meets it for every row too,** by the plain count of
  that row's pairs, and no row is left out.
- **A wall's rows add up to its counts,** at every slope. Each fracture is in exactly one set, and
  wherever a slope is recounted, each pair is in its own sets' row and no other.
- Sets with no friction never steepen a suggestion or clear a wall, so long as the whole wall's fast
  counts are the same with sets as without. At slopes that aren't recounted, that's only tested.
- **Each fracture is counted with the lower of its own friction and its set's,** and is otherwise as
  it was measured. If no set has a friction, every fracture is as it was measured. The counts, the
  warnings, the plot and the list are all given those same fractures.
- In the plain count, a set's friction changes no verdict on a pair that has neither fracture in that
  set.
- With a threshold, the exit code is 0 only if every wall meets it by the plain count. If all the
  output was written, it's 1 just when a wall is told to flatten, or that no slope will do.
- Once the report has been begun, the plot is tried whatever else fails, and so is the list unless
  it's refused for overwriting another file. If the report or an output fails, the exit code isn't
  0 or 1.
- Going by the fast counts, the advice is the steepest that will do, of the wall's own slope and
  each whole degree below it, and it gives up only if none will. There's one exception, with
  `--ignore-parallel` and a set's friction: a wall may be kept over if no pair is unable to slide at
  the slope that would do.
- The plain count takes each unordered pair exactly once, under the verdict that the rule gives it.
  The order of the fractures never changes it.
- The plain count never calls a pair unable to slide if it slips by Markland's test with no margin,
  or is within rounding of doing so, or is at or under the parallel angle. This starts from the
  sines and cosines of the measured angles. That those make the right planes is only tested, and
  that the margins move them the cautious way is checked on every run.
- **A fracture that slips alone with no margin, or is within rounding of doing so, is never left out
  of a wall's warning,** and the warning's counts are exactly the rule's, over every row. As for
  pairs, this starts from the sines and cosines.
- **At the slope where none could slide alone, none could,** with the margin or without. It's the
  steepest such whole degree up to the wall's slope, and the warning gives up only if there's none.
- The search for the list of wedges finds just the pairs that the rule calls able to slide, each
  once, among those that it's given. Its 32-bit rough test never drops one.
- Rounding to 32 bits can't change the fast count's tests of one line: whether it's too nearly
  parallel, held by a friction, not level, or on one side of a wall's face. That the fast count
  applies those tests to the right lines, and adds up the answers, isn't proved.
- No row of any file is skipped. Each fracture has the three numbers that are written in its own
  row, in the columns with those names, and any row without three numbers in range stops the run.
  Rows are as CSV divides them. That each is one line is only tested.

**Checked on every run**

If one of the first four fails, the program stops with no report.
- What the proofs need of sines and cosines: that normals, axes and dip lines are unit vectors, and
  that each margin is on the cautious side.
- Each wall's count as it stands, and each of its rows, equals the plain count, in a survey of up to
  4,000 orientations and 12 walls, or of fewer orientations and more walls. In a larger one, only the
  slopes that are said to meet a threshold are recounted. An orientation counts again for each 255
  fractures after its first.
- The pairs that the fast count dealt with add up to the number of pairs, so one that it missed
  can't pass as unable to slide, unless it also took another twice.
- Flattening a wall never raises its count, among the slopes that were counted.
- The list of wedges has as many rows for each wall as were counted able to slide. This is known
  only at the list's end, so a pipe will have had the rows by then.

**Only tested**
- The fast counts and their rows equal the plain count at every slope that isn't recounted. That
  takes in most of a table of slopes. So for those figures, what's said above of the plain count is
  only tested.
- Which set a fracture is in, and that no friction affects that. The counts on the `By set` lines,
  and the order of a table's rows.
- A set's friction never steepens a suggestion or clears a wall. One step is proved: if no pair's
  verdict gets safer, a wall can newly meet a threshold only if none of its pairs was judged before.
- The advice's one exception is made only for a wall that's over at every slope without sets.
- The `Friction by set` line, and that a column of empty frictions changes nothing that's printed.
- The geometry agrees with the textbook's formulas, and so a pair or a fracture that's clearly safe
  is cleared.
- The list's search is given every pair once, and its rows have the right ids, angles, frictions and
  sets.
- Reading the options, the columns' headings, the walls' and sets' cells and the fractures' ids, and
  the messages for bad input. That takes in refusing a repeated option or an unknown column of sets.
- Keeping the report apart from the outputs, and that each output is either saved whole or named as
  not saved. test/streams.py tries those with real files and pipes.
- The report's text, including that each warning is printed. The plots, including their friction
  circle, which cells are red, and that they show the report's warnings with nothing overlapping.
