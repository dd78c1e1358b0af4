# Reviews

The owner has since settled gaps 1, 2, 3, 9, 11 and 12, and README.md has their rules and limits. The
others stay as they are.

## 2027-01-06, at c97f626
**No bug found.**

### What was tried
- A separate Python model, with dateutil for the series, on 1,000 drawn pairs of editions and 40,000
  rows near their transitions. The rows had both pins, every part of a rule and every kind of end,
  with none to all of their dates cancelled. The stretches, rows, places, summaries, exit codes, last
  listed years and refused lines all agreed.
- Odd `except` cells, times, rules, headings and ids, a skipped day, offsets with seconds, changes that
  meet, the years 0000 and 9999, and a horizon before the first date.
- Files that were empty, cut short, doubled, linked, piped or replaced during runs, a full disk, and
  `--csv` read back in.
- 600 changed zones with 200,000 singles (2.5 s, 530 MB), as many weekly series (4 s, 940 MB) or monthly
  ones (6 s), and 20,000 open daily series through 2030 (7 s, 1.8 GB).

### Gaps for the owner to decide
Each follows a ticket, README.md or NOTES.md, but could hurt a user. The cases use the rules in
examples/ and New York, unless they say otherwise.

**These can give *unchanged* and exit 0, though a visit is or may be affected:**
1. **A heading that's nearly `repeat` is ignored without a word.** Under `rrule`, or `repeat` with a
   no-break space after it, wall `2028-03-07 09:00` with `FREQ=WEEKLY;COUNT=3` is one unchanged
   appointment, though March 14 and 21 move. Likewise, a day under `exdate` isn't cancelled. Should the
   report name the columns that it ignored?
2. **A horizon before the first date checks only that date.** With `--csv --horizon 30`, meant as 2030,
   wall `2028-01-04 09:00` with `FREQ=WEEKLY` is `1 of 1+`, unchanged. Should a year need four digits,
   as it does in the rules?
3. **An instant `UNTIL` in a repeated hour can drop a date that comes before it.** Wall
   `2028-10-22 01:30` with `FREQ=WEEKLY;INTERVAL=2;UNTIL=20281105T060000Z` is `1 of 1`, unchanged, though
   the new edition first shows November 5's 01:30 at 05:30Z. With an `UNTIL` one second *earlier*, that
   date is kept, and is newly ambiguous. Should a date be kept if any of its instants is in time?
4. **Rules that start after an appointment aren't always noticed.** If both editions of a northern zone
   are written `from 2028`, every 2027 appointment is unchanged. README.md's gap at New Year is also
   there as described. Tickets have accepted both.
5. **A file that's cut short may pass for a whole one.** If `COUNT=52` is cut to `COUNT=5` at the file's
   end, a weekly series from January 4 is unchanged. Should a missing last line break get a warning?

**The rest:**

6. **An instant series' row can show a different day from the one that cancels it.** A weekly series from
   `2028-03-07T21:00-05:00` gets the `time` `2028-03-15T02:00:00Z`. Copying `2028-03-15` into `except`
   does nothing, and the date is still said to move. It takes `2028-03-14`.
7. **One long series buries the report in stretches.** One row with `FREQ=YEARLY;COUNT=9999` makes it
   15,951 lines, or 311 MB (and 2 GB of memory) with 600 changed zones. A rule that says `through 9999`
   lengthens it as much. `--through` cuts it short.
8. **`--horizon 9999` is slow to be refused.** It took 65 s to say that 20,000 open `FREQ=MONTHLY;BYDAY=1TU`
   series each have more than 10,000 dates.
9. **A wholly cancelled series has an empty `time` in `--csv`.** That's the open question in NOTES.md.
   zonediff itself refuses that row if it's given its own output.
10. **`--csv` writes the id `=1+1` as it came,** and a spreadsheet would run it. A ticket has accepted that.

## 2027-01-06, at 93b7c63
**No bug found.** The code is the same as above. This review looked at the rule files, the options,
`--tables`, the notes and the error messages.

### What was tried
- `--tables` against zic, the tz database's compiler, on 1,500 drawn pairs of editions with drawn
  `--from` and `--through`. Their `save` lines had every form of day, time and years, in any order, case
  and spacing, with comments, CR LF and byte order marks. All 14,250 transitions agreed, and so did the
  notes of 63,558 appointments at their edges. Changes of `base` were tried only by hand.
- The same on the whole history of the database's 138 sets of saving rules, each on one base. 137 agreed.
  Japan's was refused for its 25:00, which README.md doesn't allow.
- The lines that a refusal names, in 4,000 drawn CSV files with blank rows, cells of several lines, a
  header inside a cell, rows of the wrong width, and stray or unclosed quotes. All were right.
- 10,000 damaged rule and appointment files. None gave a panic, a report along with a refusal, or a raw
  terminal escape.
- Bad, repeated and clashing options, files in the wrong order, and ids with wide or control characters.
- 200,000 rows, and as many error messages, into a stalled pipe and a nonblocking one. None was lost.
- 20,000 rules in one zone, 1,000 that never end, 100,000 zones, 16,000 columns, a million blank rows, and
  500 series with 9,999 cancelled days each. None took 2 s.

### More gaps for the owner to decide
As above, each follows README.md or NOTES.md, but could hurt a user.

**These can give exit 0, though a visit is affected:**

11. **An old rule that's left running silences the one that replaces it.** Take `through 2027` out of
    examples/new.rules, as if the new dates had just been added below the old. October's line then still
    ends summer time, and November's does nothing. Wall `2028-11-01 09:00` and `2028-11-05 01:30` are
    unchanged, where the intended rules give shifted and newly ambiguous. The March stretches are right,
    so the report looks sound. Should a line that never changes the clocks get a warning?
12. **Two ditto marks in an ignored column swallow a row.** This is valid CSV, with `c` inside `b`'s last
    cell. So the report has two appointments, both unchanged, and never mentions `c`, which moves. It takes
    a file that's typed by hand or written without quoting. Should a cell that holds what looks like a
    whole row get a warning?

        id,zone,pin,time,room
        a,America/New_York,wall,2028-01-10 09:00,Room 4
        b,America/New_York,wall,2028-02-10 09:00,"
        c,America/New_York,wall,2028-03-20 09:00,"

**The rest:**

13. **An instant's written offset is never compared with its zone's.** `2028-03-20T09:00-04:00` was booked
    for 09:00 under the new rules, but is said to move from 08:00 to 09:00, so that customer would be
    written to for nothing. `2028-07-04T09:00-05:00` is unchanged with no note, though both editions put it
    at 10:00. Should a note say when the offset isn't the old edition's?
14. **Only 9999 is taken for "no date yet".** One row at `2999-12-31 00:00` makes the report 1,954 lines.
15. **One long id pads every row of the table.** An id of 30,000 characters among 20,000 rows takes the
    report from 2.5 MB to 602 MB, and memory to 1.2 GB. `--csv` isn't affected.
