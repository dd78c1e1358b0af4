# Notes

## Open questions about the spec
None.

## Rules that must always hold
1. The stretches cover exactly the seconds at which the two editions' offsets differ.
2. An appointment that's pinned to the wall clock keeps its local time.
3. An appointment that's pinned to an instant keeps that instant.
4. An impossible time is never repaired, and nobody picks one reading of an ambiguous time for me.
5. If I'm told that an appointment is unchanged, neither its instant nor its local time has moved.
6. Every single appointment is reported once, and every series is reported, or else the run is
   refused and I'm told which row is wrong. A series whose dates are all cancelled keeps one row,
   with no time.
7. The clocks change on the day and at the time that the rules say.
8. An appointment in 9999 never lengthens the list of stretches, and its verdict is as true as any
   other's.
9. An appointment gets no verdict if either edition of its zone starts late in its year or after, and
   no other is refused for starting late.
10. A series has exactly the dates that its rule gives. If it's open, they end with `--horizon`, and
    the report marks it as open. I'm never told that a cancelled date moves. Every other date keeps
    its time and place, gets the verdict that it would get alone, and is reported once unless it's
    unchanged. The series is called unchanged only if all of those are.
11. I get no report from rules with an idle line, and no other line is called idle.
12. A row whose ignored cell holds a repeat rule is never judged as a single appointment.
13. Making an instant `UNTIL` later, short of 9999, never takes a date from a series.

## Other rules that a user would notice

### Reading the rules
- Zone names are single words, and are matched exactly. Keywords, pins and column names may be in
  either case.
- A line ends with LF or CR LF. Any other line break in the middle of one, such as a lone CR, is
  refused, even in a comment.
- The order of a zone's lines doesn't matter. Changes that are due at one moment make one
  transition, and are refused if they set the same part to different amounts.
- A change is refused if another change makes its clock jump to its time or past it.
- A rule is refused if one of its years lacks its date, as with February 29. So is a rule file with
  no zones, or with two of one name.
- Only one mistake in the rules is named. It's an idle line only if the edition has no other mistake,
  in any zone.
- Two lines that make the same change at one moment aren't idle. A line's change counts in the year
  that it's for, even if its day falls in the year before or after.

### Reading the appointments
- If a file of either kind isn't all UTF-8, only the first line that isn't is named. No other encoding
  is guessed at, even in a column that's ignored.
- A bad row is named by the line on which it starts. But a stray quote or CR, like a byte that isn't
  UTF-8, is named by its own line.
- Ids may repeat, and so may the headings of ignored columns. Blank rows may stand above the header.
- A time may have seconds, and after them `.000`. Any other fraction, 24:00 and a leap second are
  refused, and not rounded.
- A `repeat` cell is trimmed only at its ends, so a space inside it is refused, as is a `;` at its
  end. `COUNT` and `INTERVAL` may have leading zeros, but no sign. `UNTIL` can't have the hour 24 or
  a leap second. `WKST` is allowed with any `FREQ`.
- An `UNTIL` in 9999 still ends its open series if it comes before the end of the `--horizon` year.
  The limit of 10,000 dates counts an open series' dates through `--horizon`.
- Cancelling a first date doesn't mend it: it still has to fit `BYDAY` and `UNTIL`, and its zone has to
  start in time.
- Only the first bad item of an `except` cell is named.
- The message for a late start names the old edition if that starts too late for the row, and
  otherwise the new one, with the year of that edition's late start.
- A line break in a cell is LF, CR LF or a lone CR. One at the very end still makes it a cell of
  several lines.

### The report
- A stretch ends wherever either offset changes, so two stretches may touch. One that's partly in the
  listed years is listed whole.
- The stretches stop at the end of 9999 in UTC. An appointment that falls after that still gets its
  verdict, so it can be shifted though the editions are said to agree.
- A rule that names 9999 lengthens the list of stretches, though an appointment in 9999 doesn't.
- A note says if a time was already impossible or ambiguous. One that's impossible in both editions is
  *now impossible*. One that was impossible or ambiguous, and now happens once, is *shifted*. One
  that's ambiguous in both is *unchanged* if it has the same instants in both, and otherwise *shifted*.
- An instant is never ambiguous or impossible, even if its new local time is one that's repeated.
- `--csv` has no summary and no line about open series, so there only the `+` marks one.
