# Reviews

## 2027-01-09, of d3f0548 (after "Let a set have a friction angle")

One bug was found, in reading the sets file. None was found in the counting.

### What was tried
- 4,500 random surveys of up to 70 fractures, rich in ties, level lines and vertical ones, with up to
  20 sets and their frictions, against a separate model. The counts, the tables, the suggestion, the
  warning, the list and the exit code all agreed. In 500 of them, each listed wedge was looked up on
  the plot, and was in a red cell. The plot was read as SVG, and not looked at.
- Seven kinds of survey of 24,000 fractures, with sets' frictions, against a plain count, at slopes
  that the program doesn't recount. They agreed, except where pairs were exactly 0.005° under the
  parallel angle. With that angle moved by 0.0003°, those agreed too.
- About 100 odd cells, headers, names and options, with ditto marks, other line endings, a file given
  twice over and files cut short.
- Outputs through links, pipes and a full disk, two runs saving one list at once, and a run killed
  while saving. A million fractures, and 360 walls with 20 sets.

Unless they say otherwise, the cases below are run as
`wedgecheck f.csv w.csv --sets s.csv --threshold 0`, with these files. As they stand, the wall is
rightly over, with a suggested slope of 29° and exit code 1.

    printf 'dip,dip_direction,friction\n45,125,35\n45,235,35\n' > f.csv
    printf 'name,slope,dip_direction\nRamp,60,180\n' > w.csv
    printf 'name,dip,dip_direction,radius,friction\nJ2,45,235,15,22\n' > s.csv

### Bugs
1. **A no-break space beside the `friction` heading loses every set's friction, and can clear a wall.**
   - Input: `printf 'name,dip,dip_direction,radius,friction\302\240\nJ2,45,235,15,22\n' > s.csv`.
     The heading looks just like `friction`. The friction is also lost if the space comes first.
   - Right answer: over the threshold, 29° and exit code 1, since the wedge plunges at 29.84° and
     J2 is at 22°. Refusing the file would also do, as happens when the fractures file has that
     heading. A plain space or a tab there is trimmed, and so is a no-break space around a set's
     name or in an empty friction cell.
   - What it did: "Meets the threshold of 0 pairs as it stands", with exit code 0, no wedge in the
     list and no message. The only sign is that the `Friction by set` line is missing.

### For the owner to decide
These were all seen. Each is deliberate, or could be. The first six can end in exit code 0 for a
wall that you might not want cleared.

1. **Any other heading for a set's friction is ignored, with no message.** `friction_angle`,
   `Friction (deg)` or a blank heading loses the friction, as in bug 1. Should an unknown column in
   the sets file be reported?
2. **An earlier set can take a clay set's fractures.** With `J1,45,200,30,` above J2's row, the
   fracture at J2's very center is in J1, and keeps its 35°. The wall meets the threshold, under
   "Friction by set: 22° in J2." The ticket asks for this, and only the `By set` line shows it.
3. **A file that's cut short in its last cell is read as whole.** A sets file that ends
   `J2,45,235,15,` has no friction, and a walls file that ends `Ramp,60,18` faces 18°. Each clears
   the wall. Should a last line with no line ending get a warning?
4. **If an option is given twice, the last wins, with no message.** `--sets s.csv --sets more.csv`
   ignores s.csv, so J2's friction is lost. `--threshold 0 --threshold 5` means 5.
5. **Harmless fractures in `other` still dilute a row.** Give 45/125 and 45/235 a friction of 25°,
   put only the first in a set, and add 20 flat joints. The wall meets 5%, with its wedge still there.
6. **A fracture that could slide alone doesn't change the exit code.** 50/180 and 85/200, at a
   friction of 30° and with no sets, get a warning and exit code 0. A script would miss it.
7. **A set's friction never raises a fracture's,** though the ticket says that it "applies" to them.
   With both fractures at 20° in a set at 40°, the report says "Friction by set: 40° in J." and then
   counts them at 20°. That's the cautious side, and it's the open question in NOTES.md. If it stays,
   should the report say how many fractures kept a lower angle?
8. **Two columns with one name stop the run, even if neither is used.** Two `note` columns, or `note`
   and `Note`, give "two columns have the same name" and exit code 2, in any of the files. README.md
   says that other columns are ignored.
9. **A set's friction of 0 makes `--plot` slow on a huge survey.** A million fractures, a fifth of
   them in a flat set at 0°, take 80 s. They take 10 s with that set at 1°, and 2 s with no plot.
   100,000 take 2 s with the plot.
