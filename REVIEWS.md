# Reviews

## 2027-01-09, of d3f0548 (after "Let a set have a friction angle")

One bug was found, in reading the sets file. None was found in the counting.

### What was tried
- 4,500 random surveys of up to 70 fractures, rich in ties, level lines and vertical ones, with up to
  20 sets and their frictions, against a separate model. The counts, the tables, the suggestion, the
  warning, the list and the exit code all agreed. In 500 of them, each listed wedge was looked up on
  the plot, and was in a red cell. The plot was read as SVG, and not looked at.
- Seven kinds of survey of 24,000 fractures, with sets' frictions, against a plain count, at slopes
  that the program doesn't recount. They agreed, except where pairs were exactly 0.005° under the
  parallel angle. With that angle moved by 0.0003°, those agreed too.
- About 100 odd cells, headers, names and options, with ditto marks, other line endings, a file given
  twice over and files cut short.
- Outputs through links, pipes and a full disk, two runs saving one list at once, and a run killed
  while saving. A million fractures, and 360 walls with 20 sets.

Unless they say otherwise, the cases below are run as
`wedgecheck f.csv w.csv --sets s.csv --threshold 0`, with these files. As they stand, the wall is
rightly over, with a suggested slope of 29° and exit code 1.

    printf 'dip,dip_direction,friction\n45,125,35\n45,235,35\n' > f.csv
    printf 'name,slope,dip_direction\nRamp,60,180\n' > w.csv
    printf 'name,dip,dip_direction,radius,friction\nJ2,45,235,15,22\n' > s.csv

### Bugs
1. **A no-break space beside the `friction` heading loses every set's friction, and can clear a wall.**
   - Input: `printf 'name,dip,dip_direction,radius,friction\302\240\nJ2,45,235,15,22\n' > s.csv`.
     The heading looks just like `friction`. The friction is also lost if the space comes first.
   - Right answer: over the threshold, 29° and exit code 1, since the wedge plunges at 29.84° and
     J2 is at 22°. Refusing the file would also do, as happens when the fractures file has that
     heading. A plain space or a tab there is trimmed, and so is a no-break space around a set's
     name or in an empty friction cell.
   - What it did: "Meets the threshold of 0 pairs as it stands", with exit code 0, no wedge in the
     list and no message. The only sign is that the `Friction by set` line is missing.

### For the owner to decide
These were all seen. Each is deliberate, or could be. The first six can end in exit code 0 for a
wall that you might not want cleared.

1. **Any other heading for a set's friction is ignored, with no message.** `friction_angle`,
   `Friction (deg)` or a blank heading loses the friction, as in bug 1. Should an unknown column in
   the sets file be reported?
2. **An earlier set can take a clay set's fractures.** With `J1,45,200,30,` above J2's row, the
   fracture at J2's very center is in J1, and keeps its 35°. The wall meets the threshold, under
   "Friction by set: 22° in J2." The ticket asks for this, and only the `By set` line shows it.
3. **A file that's cut short in its last cell is read as whole.** A sets file that ends
   `J2,45,235,15,` has no friction, and a walls file that ends `Ramp,60,18` faces 18°. Each clears
   the wall. Should a last line with no line ending get a warning?
4. **If an option is given twice, the last wins, with no message.** `--sets s.csv --sets more.csv`
   ignores s.csv, so J2's friction is lost. `--threshold 0 --threshold 5` means 5.
5. **Harmless fractures in `other` still dilute a row.** Give 45/125 and 45/235 a friction of 25°,
   put only the first in a set, and add 20 flat joints. The wall meets 5%, with its wedge still there.
6. **A fracture that could slide alone doesn't change the exit code.** 50/180 and 85/200, at a
   friction of 30° and with no sets, get a warning and exit code 0. A script would miss it.
7. **A set's friction never raises a fracture's,** though the ticket says that it "applies" to them.
   With both fractures at 20° in a set at 40°, the report says "Friction by set: 40° in J." and then
   counts them at 20°. That's the cautious side, and it's the open question in NOTES.md. If it stays,
   should the report say how many fractures kept a lower angle?
8. **Two columns with one name stop the run, even if neither is used.** Two `note` columns, or `note`
   and `Note`, give "two columns have the same name" and exit code 2, in any of the files. README.md
   says that other columns are ignored.
9. **A set's friction of 0 makes `--plot` slow on a huge survey.** A million fractures, a fifth of
   them in a flat set at 0°, take 80 s. They take 10 s with that set at 1°, and 2 s with no plot.
   100,000 take 2 s with the plot.

## 2027-01-09, of 561f61e (a second look at the same code)

One new bug was found, in reading all three files. None was found in the counting or the plot. The
bug above is still there.

### What was tried
- All 4,095 ways to put ditto marks in four columns of notes, over three rows. 42 lost a row with no
  message, and the rest were refused.
- The plot, in 400 random surveys. Poles, cones, walls and friction circles were within 0.05° of
  where they belong, and the charts matched the tables. The top of the example's sheet was drawn by
  a rough script, with boxes for its text, and looked right. No browser was at hand.
- 6,000 surveys with angles on or very near a limit, down to 5e-324, with the extremes of
  `--parallel` and up to 511 fractures of one orientation. None panicked or put a NaN in the plot.
  Their counts were checked only by the program's own recount.
- 43 odd texts, each as an id, a wall's name and a set's name. The plots were valid XML, and the
  lists read back right. About 40 ways to write a slope or a threshold.
- Inputs from pipes, outputs to other descriptors and a terminal, closed streams, and an output
  that's also the input. The example's outputs were the same on one core, and under valgrind.
- Nine awkward shapes of survey, such as a fold and all vertical, with 20,000 fractures and 12 walls.
  The slowest took 13 s, with every fracture on one strike and a friction of 0.

The cases below are run as `wedgecheck f.csv w.csv --threshold 0`, with this wall:

    printf 'name,slope,dip_direction\nRamp,60,180\n' > w.csv

### Bugs
1. **Ditto marks in three columns hide every other row, and can clear a wall.**
   - Input, as f.csv:

         dip,dip_direction,friction,rock,infill,logger
         45,125,25,granite,clay,JB
         10,0,25,",","
         45,235,25,",","

   - Right answer: exit code 2, with "a quote mark has made several rows into one", as for ditto
     marks in one column. Reading three fractures would also do. The first and last make a wedge
     that plunges at 29.84°, so that's over the threshold, with 29° and exit code 1, as it is with
     words in place of the marks. NOTES.md's rule 6 says that a measurement is never skipped.
     Its line on quoted cells doesn't catch this file, so that line falls short of rule 6 too.
   - What it did: "2 fractures make 1 pair" and "Meets the threshold of 0 pairs as it stands", with
     exit code 0 and no message.
   - It takes a file that's typed by hand, or written without CSV's quoting. A mark that's saved as
     `""""`, as a spreadsheet would, is read correctly.
   - The same was seen in these forms, each with no message:
     - **A whole survey.** With three such columns on the last 298 rows of example/fractures.csv,
       it reports 151 fractures and not 300.
     - **A wall is lost.** Under `name,slope,dip_direction,bench,road,logger`, give the rows
       `South,60,0,B1,H1,JB`, `East,20,270,",","` and `Ramp,60,180,",","`, with the three fractures
       above and no marks in them. Ramp, the one wall that's over, is left out, and it exits with 0.
     - **A set and its friction are lost.** Under
       `name,dip,dip_direction,radius,friction,rock,lab,logger`, give `B,10,0,15,,granite,L1,JB`,
       `J1,45,125,15,,",","` and `J2,45,235,15,22,",","`. With 45/125 and 45/235 at 35°, it exits
       with 0, where 29° is right.
     - **A fracture gets the next row's friction.** Under
       `dip,dip_direction,rock,infill,logger,friction`, give `45,125,granite,clay,JB,35`,
       `45,235,",",",22` and `10,0,",",",40`. The 22° is lost and the wall meets the threshold, where
       29° is right.
     - **Other patterns of marks.** A row with three next to a row with one can do it. So can one
       mark in each row, if a row is also a cell short: `10,0,25,x,"` and then `45,235,25,"`, under
       five headings.

### For the owner to decide
These were all seen, and none is in the list above. Each is deliberate, or could be.

1. **The plot can clear a wall without the report's warning.** Give 45/180, 45/181 and 10/000 a
   friction of 25°, and add `--ignore-parallel --plot p.svg`. The report warns that two could slide
   alone. The plot says "Meets the threshold of 0 pairs as it stands", with no word of them, or that
   a parallel pair was ignored. NOTES.md says that the warning changes no plot, but someone who's
   handed only the plot would miss it.
2. **A new file that's named for both outputs is refused late.** `--plot out --wedges out` exits
   with 2, but only after it has printed the report and saved the plot as `out`. Nothing is lost.
3. **A failed plot leaves the last run's list in place.** With `--plot missing/p.svg --wedges old.csv`,
   it prints the new report and exits with 3. The message names only the plot, and old.csv is stale.
4. **Some ordinary spreadsheet exports stop the run.** All exit with 2, so no answer is wrong:
   - A last row of only commas, such as `,,`.
   - A degree sign in an unused column, in a file that's saved as Windows-1252. The message is "it
     isn't UTF-8 text", with no line.
   - A heading of two lines, such as `Depth` over `2026`. It's reported as a stray quote mark, as
     NOTES.md says.
