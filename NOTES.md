# Notes

## Open questions for the owner
None.

## Rules that must always hold
1. Every pair of my fractures is counted exactly once for each wall: as unable to slide, able to
   slide or too nearly parallel to judge. With sets, it's also in exactly one row of that wall's
   table, so the rows add up to the wall's counts.
2. A pair whose line comes out of the wall steeply enough to slip is never called unable to slide,
   however close the call is.
3. A slope that's suggested to me, or a wall that I'm told meets my threshold, meets it when every
   pair is checked plainly. With sets and a share, so does every row.
4. The fast count is exactly the plain count, at every slope.
5. Flattening a wall never raises its count, and the order of my fractures never changes it.
6. No row, measurement, set's friction or option that I give is dropped without a message. A
   measurement that can't be read stops the run, and is never guessed at.
7. A fracture that dips out of a wall steeply enough to slip is never left out of its warning,
   however close the call is. At the slope where I'm told that none could slide alone, none could.
8. Giving sets never steepens a suggestion, or clears a wall that was over.
9. A set's friction changes no verdict on a pair that has neither of its fractures in that set.
10. The report, the plot and the list agree. They all go by the same friction angles, and the plot
    warns of just the walls that the report does, with the same figures.
11. No output is lost silently. Neither the report nor an output replaces the other unannounced, and
    unless I interrupt it, a run that prints a report saves each output file, or names it as not
    saved.

## Other rules
These are the ones that neither SPEC.md nor README.md gives.

### Input
- Fewer than two fractures, or no walls, is an error. Repeated ids and wall names are allowed.
- Two columns with the same name stop the run, even if neither is used. So do two blank headings
  that hold the same white space, but not two with nothing in them.
- A set's friction, or a cell in a column of sets with no heading, is empty if it has only white
  space. White space of any kind means Unicode's, which leaves out the zero-width space.
- Sets' names are trimmed of any white space, and then compared exactly. So `j1` differs from `J1`,
  and `Other` is allowed.

### Counting
- A wall's slope is taken to the nearest millionth of a degree.
- A level line comes out of every wall, since either end could be the lower. It can slide only if
  its friction angle is 0.
- A threshold that's a share may have up to four decimal places.

### The report
- Printed shares are rounded up, except the share that's unable to slide, which is rounded down.
- A table of slopes stops at the first row after which flattening gains nothing.
- In a table of sets, the highest exact share comes first, and rows with none judged come last. Ties
  go by the first set's place, and then the second's.
- The `Friction by set` line gives each angle as the sets file has it, even if it lowers none.
- The line that gives the highest share comes before the hint about `--ignore-parallel`. That hint
  goes by the whole wall, so it may be there when it's a row that no slope clears.

### The plot and the list
- On the plot, a wall's warning is in a red box above its stereonet and chart, which move down to
  make room. With `--ignore-parallel`, every wall has a box that says so, even if no pair is
  parallel.
- An exactly level line is plotted at one of its two ends, by which fracture comes first in the file.
- A wall's stereonet is drawn in cells about 2° wide. A cell is red if it holds a line that's able
  to slide. It may also be red for a steep enough line that's up to 4° behind the face, so the
  counts have the last word.
- In the list of wedges, a fracture with no id is known by its line in the file, as in `line 3`. An
  id or a set's name that a spreadsheet could run as a formula gets a ' in front.

### Where output goes
- An output that would overwrite an input or the other output is refused. If both outputs name one
  new file, that's found only once the plot is saved, and the exit code is 2.
- An output that can't be reached, as in a locked folder, is one that couldn't be saved. So is one
  whose reader leaves early, as with `--wedges /dev/stdout | head`. Both exit with 3.
- Any other name for the pipe that standard output goes to, such as a link to /dev/stdout, also
  moves the report to standard error. If the report can't be written there, the exit code is 3.
- If the report has moved to standard error and an output goes there too, the run is refused if
  that's an ordinary file, as with `--wedges /dev/stdout > out.csv 2>&1`. A pipe or a terminal, as
  with `2>&1 | less`, gets the report and then the output.
- A run that's interrupted while saving leaves the old output as it was. What it had written stays
  in a hidden file beside it, which can be large, until that output is next saved.
