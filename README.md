# Pit Wall Wedge Check

Where two fractures cross behind a pit wall, the wedge of rock between them may slide out onto a
haul road. `wedgecheck` takes a survey of fractures and tests every pair against each wall. It
counts the pairs that could slide, shows how flatter walls would change that count, and can suggest
a slope. It also warns of fractures that could slide alone.

It uses Markland's test. A pair is **able to slide** if its line of intersection comes out of the
wall, and plunges at least as steeply as the lower of its two friction angles.

**It checks orientations and friction only.** It knows nothing of where the fractures are, so it
can't tell whether two of them really meet. It doesn't check water, cohesion or toppling. It doesn't
allow for errors of measurement either, so give lower friction angles or steeper walls to cover
those.

## Running it
From this folder, these commands build the program and run it on a made-up survey:

    stet build -o tmp/wedgecheck
    tmp/wedgecheck example/fractures.csv example/walls.csv --threshold 5% --plot tmp/pit.svg

The report has a section for each wall, and it begins like this:

    300 fractures make 44,850 pairs. Those under 2° apart are too nearly parallel to judge.

    North ramp: 65° slope, facing 180°
      able to slide        14,111  31.47%
      too nearly parallel     181   0.41%
      unable to slide      30,558  68.13%

      slope  able to slide   share
        65°         14,111  31.47%  ██████████████████████████████
        60°         12,380  27.61%  ███████████████████████████
        55°          9,855  21.98%  █████████████████████
        50°          6,804  15.18%  ███████████████
        45°          3,747   8.36%  ████████
        40°          1,341   2.99%  ███
        35°            174   0.39%  █
        30°              0   0.00%

      Over the threshold of 5%. Suggested slope: 41°.
      Checked pair by pair at 41°: 1,922 pairs able to slide or too nearly parallel (4.29%).

      Warning: 19 of 300 fractures could slide alone at 65°.
      At the suggested 41°, 0 could.
      None could at 47°.

### Reading the report
- **The three counts** are for the wall as it stands, and every pair is in one of them. Fractures
  that are too nearly parallel have no reliable line of intersection, so they aren't judged.
- **The table** shows how many pairs could slide if the wall were flatter.
- **The suggested slope** is the steepest whole degree that meets your threshold. Here, at most 5%
  of the pairs may be able to slide or too nearly parallel to judge.
- **The warning** counts the fractures that could slide alone, because the line straight down their
  dip passes the same test. Each one counts, whichever way it faces. The last line gives the
  steepest whole degree at which none could.

The threshold, the suggestion and the exit code go by pairs only. A wall can meet the threshold and
still have a warning, so **read the report even if the exit code is 0.**

| Exit code | Meaning |
|-|-|
| 0 | No wall is over the threshold, or no threshold was given. |
| 1 | A wall is over the threshold. |
| 2 | A file or an option was refused. |
| 3 | The report, the plot or the list couldn't be written. |
| 101 | One of the program's own checks failed. |

### Your files and options
The files are CSV with a header row, and their columns may come in any order. Angles are in degrees,
and directions run clockwise from north, from 0 to 360.

- **The fractures file** has `dip`, `dip_direction` and `friction`, and may have an `id`.
- **The walls file** has `name`, `slope` and `dip_direction`. That's the way the wall faces, so it's
  180 for a wall on the north side of the pit.

Other columns in these two files are ignored. A measurement that can't be read stops the run.

| Option | What it does |
|-|-|
| `--threshold LIMIT` | It holds each wall to at most this many pairs (`100`), or this share of them (`5%`). |
| `--ignore-parallel` | It holds only the pairs that are able to slide against the threshold. A share is then of the pairs that were judged. |
| `--parallel DEGREES` | Fractures that are less than this far apart aren't judged. It's 2 by default. |
| `--step DEGREES` | It sets how far apart the table's slopes are. It's 5 by default, and doesn't affect the suggestion. |
| `--sets FILE` | It counts the pairs by fracture set, as described below. |
| `--plot FILE` | It saves an SVG of the poles, the lines of intersection, and each wall's warning, stereonet and count by slope. |
| `--wedges FILE` | It saves a CSV list of the pairs that are able to slide as the walls stand, with their trend, plunge and friction. That can be millions of rows. |

### Fracture sets
Harmless fractures dilute a share: 900 flat joints would bring the North ramp under 5%, with all its
wedges still there. Sets guard against that, and show which fractures make the wedges.

    tmp/wedgecheck example/fractures.csv example/walls.csv --sets example/sets.csv --threshold 5%

The sets file has `name`, `dip`, `dip_direction` and `radius`. A fracture belongs to the first set
whose plane is within `radius` of its own, or else to `other`. The report then counts the fractures
and each warning by set. Each wall, as it stands, also gets a row for each two sets that make a
pair, including a set with itself:

      sets            able  parallel  unable  share of judged
      J1 + J2        7,566         0     402           94.96%
      J1 + J4        1,839         0     753           70.95%
      ...
      J3 + other         0         0   2,013            0.00%

      Over the threshold of 5%. Suggested slope: 38°.
      Checked pair by pair at 38°: 893 pairs able to slide or too nearly parallel (2.00%).
      Highest share at 38°: J1 + other, 149 of 3,168 judged (4.71%).

A threshold that's a share now holds for the whole wall, and for the judged pairs of every row. One
that's a number of pairs holds for the whole wall alone. Fractures in one set still dilute each
other, so give harmless ones a set of their own, and don't leave them in `other`. The plot outlines
and names each set, and the list gains the columns `first_set` and `second_set`.

A set may also have a friction angle. If clay turns up in J2 and tests at 22°, write it once:

    name,dip,dip_direction,radius,friction
    J1,62,125,22,
    J2,68,235,22,22

Each fracture in J2 then has the lower of its own friction and 22°, in the report, the plot and the
list. **A set's friction never raises a fracture's.** To raise one, edit the fractures file, where
every row still needs its own.

**Where two sets overlap, the earlier one takes the fracture, so the later set's friction doesn't
reach it.** That's so even at the very center of the later set, and the report still says
`Friction by set: 22° in J2.` If sets overlap, put the weaker first, and check their sizes on the
report's `By set` line.

## What's proved and what's only tested
What's *proved* has been shown by the compiler to hold for every survey, in any run that finishes.
What's *only tested* has been tried on many surveys, and could still be wrong for another.

The *plain count* is what you'd get by judging every pair, one at a time. The tables and charts come
from a *fast count*, which takes shortcuts. The program recounts some slopes by a method that's
proved to give the plain count, and it stops with no report if the fast count differs.

The proofs take the options, the walls, the sets and each fracture's set as given. They start from
the sines and cosines of your angles, and they end at the figures, before those are printed or
drawn.

### Proved
- **A suggested slope, or a wall that's said to meet the threshold, meets it by the plain count.**
  With sets and a share, so does every row, and no row is left out.
- With a threshold, the exit code is 0 only if every wall meets it by the plain count. If everything
  was written, it's 1 just when a wall is told to flatten, or that no slope will do.
- **The plain count never calls a pair unable to slide if it slips by Markland's test,** or is
  within rounding of doing so, or is at or under the parallel angle. It takes each pair exactly
  once, and the order of the fractures never changes it.
- **A fracture that could slide alone is never left out of a wall's warning,** even if rounding
  makes it a close call. At the slope where the warning says that none could, none could, and no
  steeper whole degree up to the wall's slope would do.
- Going by the fast count, the advice is the steepest that will do, of the wall's own slope and the
  whole degrees below it, and it gives up only if none will. The one exception can only keep a wall
  over. It takes `--ignore-parallel`, a set's friction, and a slope with no pair unable to slide.
- Each fracture is in exactly one set, and a wall's rows add up to its counts.
- Each fracture is counted with the lower of its own friction and its set's, and is otherwise as it
  was measured. The warnings, the plot and the list are given those same fractures. In the plain
  count, a set's friction changes nothing for a pair with neither fracture in that set.
- No row of a file is skipped. Each fracture has the three numbers in its own row, and a row without
  three numbers in range stops the run.
- Once the report has been begun, the plot is tried whatever else fails, and so is the list unless
  it's refused for overwriting another file. If any of them fails, the exit code isn't 0 or 1.

### Checked on every run
If one of these checks fails, the program stops. All but the last come before the report.
- Each wall's count as it stands, and each of its rows, equals the plain count, in a survey of up to
  4,000 orientations and 12 walls. In a larger one, only the slopes that are said to meet a
  threshold are sure to be recounted.
- The fast count dealt with as many pairs as there are, and flattening a wall never raised it.
- The directions that come from the sines and cosines have the right length, and each allowance for
  a close call is on the cautious side.
- The list has as many wedges for each wall as were counted.

### Only tested
- **The fast count equals the plain count at slopes that aren't recounted.** That's most of a table
  of slopes, so the proofs about the plain count don't cover those figures.
- The geometry agrees with the textbook's formulas. So your angles make the right planes, and a pair
  or a fracture that's clearly safe is cleared.
- **A set's friction is read from its file, and the right fractures are found for each set.**
- Giving sets never steepens a suggestion or clears a wall, and the advice's one exception is made
  only for a wall that's over at every slope without sets.
- The list has the right pairs, with the right ids, angles and sets.
- The options, headings, walls, sets and ids are read correctly, each line is one row, and bad input
  gets the right message.
- The report's text and the plot show what was found, including every warning and the `By set`
  counts.
- The report, the plot and the list are kept apart, and each file is saved whole or named as not
  saved.

## Rare cases
[NOTES.md](NOTES.md) has the smaller rules that aren't given here.

### Close calls
- A pair within 0.005° of the wall's slope or its friction angle counts as able to slide, and the
  same goes for a fracture alone. Within 0.005° of the parallel angle, a pair counts as able to
  slide if it would slip, and otherwise as too nearly parallel.
- A set takes a fracture that's at most its radius plus 0.005° away. For sets and for parallel
  pairs, it's the planes that are compared, so 88/090 and 88/270 are 4° apart.
- A share is compared with the threshold exactly, and not as it's printed.
- With `--ignore-parallel`, a wall that has no pair to judge meets no threshold. If it's over at
  every slope without sets, it stays over when only a set's friction lets a pair be judged. The
  report says when that's so.
- A survey with more than 12 walls is still recounted if it has few enough orientations. An
  orientation counts again for each 255 fractures after its first.

### Unusual input
- Headings are trimmed of any white space, and `Dip Direction` will do for `dip_direction`. Blank
  lines are skipped, and a cell may be quoted.
- A cell or heading that holds a line break stops the run, and the message names the line where its
  row starts. Even a real note of several lines is refused, since it can't always be told from ditto
  marks (`"`) that have joined two rows.
- A file that's cut off inside its last number is read as it stands, so a friction of `35` that has
  lost its last digit is taken as 3.
- There may be 1 to 20 sets. Their names must differ, and can't be empty or `other`. A radius is
  above 0 and at most 90, and a friction is from 0 to 90. An empty friction is the same as none.
- The sets file may have a `note` column, which is ignored. Any other column stops the run, since a
  mistyped heading would lose a friction. One with no heading is allowed only if it's empty.
- An option with a value may be given only once, even with the same value.

### Unusual output
- If `--plot` or `--wedges` is `/dev/stdout` or `/dev/fd/1`, standard output holds that alone, and
  the report goes to standard error.
- An output that would overwrite the report, as in `--wedges out.csv > out.csv`, is refused before
  anything is written. A system that can't say where /dev/stdout and /dev/stderr lead can't catch
  that, and there the output replaces the report.
- Each output is saved even if the report or the other output is lost. One that can't be saved is
  named on standard error, and any file that's already there isn't this run's.
- If the report's reader leaves early, as with `| head`, and every output was saved, the program
  exits with 141 and no message, whatever the walls' counts.
- The list's length is only checked at its end, so a pipe will have had its rows by then.
- The plot gives each warning in the report's words, but without its `By set` line.

## For programmers
`run` in src/main.stet goes through four stages, and the claims above it tie them together.

1. src/input reads the three files into the types in src/survey.stet.
2. src/rock_mass.stet applies the sets, and groups fractures of one orientation, so that their lines
   of intersection are computed only once.
3. src/advice.stet examines each wall, and src/alone.stet finds the warnings. The rule itself is in
   src/wedge.stet. The fast count is in src/sweep.stet and src/fan.stet, which work in 32-bit SIMD
   lanes and pass any doubtful pair to the rule. src/recount.stet checks it, and src/breakdown.stet
   runs both for each two sets.
4. src/results.stet writes the report, the plot and the list, to where src/output.stet sends them.

src/plain.stet, the spec functions and the tests' slow models repeat the code on purpose, and must
stay apart from it. Lemmas are in src/proofs. Tests of the whole command are in src/end_to_end, and
the scripts in test/ try the built program. To check a change, run `stet prove --thorough` and then
`stet test --thorough --scripts`.

These times are for four cores with AVX-512, 12 walls, and a survey in whole degrees that's mostly
in five sets. If no two fractures share an orientation, the first three runs take about four times
as long.

| Run | Time | Memory |
|-|-|-|
| 20,000 fractures, counts alone | 0.06 s | 6.5 MB |
| The same, with a threshold and the plot | 0.23 s | 10 MB |
| 20,000 fractures, with a threshold and five sets | 0.17 s | 12 MB |
| The same, with 20 sets | 0.30 s | 34 MB |
| 5,000 fractures, with the list of wedges (25 million rows, 880 MB) | 0.57 s | 11 MB |
