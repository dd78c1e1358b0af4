# Notes

## Open questions about the spec
- **A time that's impossible in both editions.** The spec's four verdicts have no "still
  impossible". It's reported as *now impossible*, with a note, since *unchanged* would hide it.
- **A time that was impossible or ambiguous, and now happens once.** It's reported as *shifted*,
  with a note, since somebody must have guessed at its instant before.
- **A time that's ambiguous in both editions.** It's *unchanged* if it has the same instants in
  both, and otherwise *shifted*. A note says that it's still ambiguous.
- **Yearly rules may disagree forever.** The editions are compared through the year 9999, but only
  the stretches in a range of years are listed. The report says how many it left out.
- **The spec gives no file formats.** The rules are lines of plain English, and the appointments
  are CSV. The tz database's own source format isn't read.

## Rules that must always hold
1. The stretches cover exactly the seconds at which the two editions' offsets differ.
2. An appointment that's pinned to the wall clock keeps its local time.
3. An appointment that's pinned to an instant keeps that instant.
4. An impossible time is never repaired, and nobody picks one reading of an ambiguous time for me.
5. If I'm told that an appointment is unchanged, neither its instant nor its local time has moved.
6. Every appointment is reported once, or else the run is refused and I'm told which row is wrong.
7. The clocks change on the day and at the time that the rules say.
