# Notes

## Open questions for the owner
None.

## Rules that must always hold
1. Every pair of my fractures is counted exactly once for each wall: as unable to slide, able to
   slide or too nearly parallel to judge.
2. A pair whose line comes out of the wall steeply enough to slip is never called unable to slide,
   however close the call is.
3. A slope that's suggested to me meets my threshold when every pair is checked plainly. So does a
   wall that I'm told meets it already.
4. The fast count is exactly the plain count, at every slope.
5. Flattening a wall never raises its count, and the order of my fractures never changes it.
6. A measurement that can't be read stops the run. It's never skipped or guessed at.
7. A fracture that dips out of a wall steeply enough to slip is never left out of its warning,
   however close the call is.
8. At the slope where I'm told that none could slide alone, none could.
9. Neither the report nor an output silently replaces the other.
10. With sets, every pair is in exactly one row, so a wall's rows add up to its counts.
11. A slope that I'm told meets my share meets it for the wall and every row, when every pair is
    checked plainly.
12. Giving sets never steepens a suggestion, or clears a wall that was over.
13. The report, the plot and the list all go by the same friction angles.
14. A set's friction changes no verdict on a pair that has neither of its fractures in that set.
15. A sets file that gives no friction gets exactly the answers that it would with no such column.
16. No row, set's friction or option that I give is dropped without a message.
17. The plot warns of just the walls that the report does, with the same figures.
18. Unless I interrupt it, a run that prints a report saves each output file, or names it as not
    saved.

## Other rules
- Pairs that are too nearly parallel to judge count against the threshold, unless
  `--ignore-parallel` is given. By default, those are the pairs under 2° apart.
- A fracture's friction angle is the lower of its own and its set's, if that has one. A pair has the
  lower of its two fractures' angles.
- The `Friction by set` line gives each angle as the sets file has it, even if it lowers none.
- A set's friction, or a cell in a column of sets with no heading, is empty if it has only white
  space. White space of any kind means Unicode's, which leaves out the zero-width space.
- Two columns with the same name stop the run, even if neither is used. So do two blank headings
  that hold the same white space, but not two with nothing in them.
- A survey of over 4,000 orientations needn't be recounted if there's no threshold. Tests are enough
  for the fast count at the slopes that aren't recounted.
- A fracture could slide alone if the line straight down its dip passes the test for a line of
  intersection, with its friction angle. It may face any way, and each row counts.
- A wall with such a fracture gets a warning. It gives their number as the wall stands and at any
  suggested slope, and the steepest whole degree at which there are none. It changes no count of
  pairs, advice, exit code or list.
- On the plot, a wall's warning is in a red box above its stereonet and chart, which move down to
  make room. With `--ignore-parallel`, every wall has a box that says so, even if no pair is
  parallel.
- A level line comes out of every wall, since either end could be the lower. It can slide only if
  its friction angle is 0.
- An exactly level line is plotted at one of its two ends, by which fracture comes first in the file.
- A wall's stereonet is drawn in cells about 2° wide. A cell is red if it holds a line that's able
  to slide. It may also be red for a steep enough line that's up to 4° behind the face, so the
  counts have the last word.
- A wall's slope is taken to the nearest millionth of a degree.
- Fewer than two fractures, or no walls, is an error. Repeated ids and wall names are allowed.
- Printed shares are rounded up, except the share that's unable to slide, which is rounded down.
- A table of slopes stops at the first row after which flattening gains nothing.
- A count that's exactly at the threshold meets it. A share is compared exactly, not as printed, and
  may have up to four decimal places.
- With `--ignore-parallel`, a wall none of whose pairs can be judged doesn't meet any threshold. If
  it's over at every slope without sets, it stays over when a set's friction makes a borderline
  parallel pair able to slide, and so judged. The report says why.
- An output that would overwrite an input, the other output or the report is refused. If both
  outputs name one new file, that's found only once the plot is saved, and the exit code is 2.
- An output that can't be reached, as in a locked folder, is one that couldn't be saved. So is one
  whose reader leaves early, as with `--wedges /dev/stdout | head`. Both exit with 3.
- Any other name for the pipe that standard output goes to, such as a link to /dev/stdout, also
  moves the report to standard error. If the report can't be written there, the exit code is 3.
- If the report has moved to standard error and an output goes there too, the run is refused if
  that's an ordinary file, as with `--wedges /dev/stdout > out.csv 2>&1`. A pipe or a terminal, as
  with `2>&1 | less`, gets the report and then the output.
- A run that's interrupted while saving leaves the old output as it was. What it had written stays
  in a hidden file beside it, which can be large, until that output is next saved.
- In the list of wedges, an id or a set's name that a spreadsheet could run as a formula gets a '
  in front.
- A fracture belongs to the first set whose plane is at most its radius plus 0.005° away, or else to
  `other`. One that's exactly that far away is in the set.
- Sets' names are trimmed of any white space, and then compared exactly. So `j1` differs from `J1`,
  and `Other` is allowed.
- A wall has a row for each two sets, or a set with itself, that make a pair. A row's share is its
  able pairs out of those judged. The highest exact share comes first, and rows with none judged
  last. Ties go by the first set's place, and then the second's.
- A threshold that's a share holds for the whole wall, and for each row that has a judged pair. One
  that's a number of pairs holds for the whole wall alone.
- The line that gives the highest share comes before the hint about `--ignore-parallel`. That hint
  goes by the whole wall, so it may be there when it's a row that no slope clears.
