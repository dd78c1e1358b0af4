# Reviews

## 2027-01-06, at c97f626
**No bug found.**

### What was tried
- A separate Python model, with dateutil for the series, on 1,000 drawn pairs of editions and 40,000
  rows near their transitions. The rows had both pins, every part of a rule and every kind of end,
  with none to all of their dates cancelled. The stretches, rows, places, summaries, exit codes, last
  listed years and refused lines all agreed.
- Odd `except` cells, times, rules, headings and ids, a skipped day, offsets with seconds, changes that
  meet, the years 0000 and 9999, and a horizon before the first date.
- Files that were empty, cut short, doubled, linked, piped or replaced during runs, a full disk, and
  `--csv` read back in.
- 600 changed zones with 200,000 singles (2.5 s, 530 MB), as many weekly series (4 s, 940 MB) or monthly
  ones (6 s), and 20,000 open daily series through 2030 (7 s, 1.8 GB).

### Gaps for the owner to decide
Each follows a ticket, README.md or NOTES.md, but could hurt a user. The cases use the rules in
examples/ and New York, unless they say otherwise.

**These can give *unchanged* and exit 0, though a visit is or may be affected:**
1. **A heading that's nearly `repeat` is ignored without a word.** Under `rrule`, or `repeat` with a
   no-break space after it, wall `2028-03-07 09:00` with `FREQ=WEEKLY;COUNT=3` is one unchanged
   appointment, though March 14 and 21 move. Likewise, a day under `exdate` isn't cancelled. Should the
   report name the columns that it ignored?
2. **A horizon before the first date checks only that date.** With `--csv --horizon 30`, meant as 2030,
   wall `2028-01-04 09:00` with `FREQ=WEEKLY` is `1 of 1+`, unchanged. Should a year need four digits,
   as it does in the rules?
3. **An instant `UNTIL` in a repeated hour can drop a date that comes before it.** Wall
   `2028-10-22 01:30` with `FREQ=WEEKLY;INTERVAL=2;UNTIL=20281105T060000Z` is `1 of 1`, unchanged, though
   the new edition first shows November 5's 01:30 at 05:30Z. With an `UNTIL` one second *earlier*, that
   date is kept, and is newly ambiguous. Should a date be kept if any of its instants is in time?
4. **Rules that start after an appointment aren't always noticed.** If both editions of a northern zone
   are written `from 2028`, every 2027 appointment is unchanged. README.md's gap at New Year is also
   there as described. Tickets have accepted both.
5. **A file that's cut short may pass for a whole one.** If `COUNT=52` is cut to `COUNT=5` at the file's
   end, a weekly series from January 4 is unchanged. Should a missing last line break get a warning?

**The rest:**

6. **An instant series' row can show a different day from the one that cancels it.** A weekly series from
   `2028-03-07T21:00-05:00` gets the `time` `2028-03-15T02:00:00Z`. Copying `2028-03-15` into `except`
   does nothing, and the date is still said to move. It takes `2028-03-14`.
7. **One long series buries the report in stretches.** One row with `FREQ=YEARLY;COUNT=9999` makes it
   15,951 lines, or 311 MB (and 2 GB of memory) with 600 changed zones. A rule that says `through 9999`
   lengthens it as much. `--through` cuts it short.
8. **`--horizon 9999` is slow to be refused.** It took 65 s to say that 20,000 open `FREQ=MONTHLY;BYDAY=1TU`
   series each have more than 10,000 dates.
9. **A wholly cancelled series has an empty `time` in `--csv`.** That's the open question in NOTES.md.
   zonediff itself refuses that row if it's given its own output.
10. **`--csv` writes the id `=1+1` as it came,** and a spreadsheet would run it. A ticket has accepted that.
