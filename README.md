# zonediff

Compiles two editions of time zone rules into transitions, lists the stretches where they disagree,
and shows which appointments the new edition moves. It only reads the files that it's given,
which have to be UTF-8.

    stet build -o tmp/zonediff
    tmp/zonediff examples/old.rules examples/new.rules examples/appointments.csv

That prints this, with three more columns for each appointment: `old`, `new` and a `note` such as
"happens 1h earlier".

    Stretches where the editions disagree
    zone              from                  until                 old     new
    America/New_York  2028-03-12T07:00:00Z  2028-04-02T07:00:00Z  -05:00  -04:00
    America/New_York  2028-10-29T06:00:00Z  2028-11-05T06:00:00Z  -05:00  -04:00
    America/New_York  2029-03-11T07:00:00Z  2029-04-01T07:00:00Z  -05:00  -04:00
    America/New_York  2029-10-28T06:00:00Z  2029-11-04T06:00:00Z  -05:00  -04:00
    America/New_York has 15,940 more stretches after 2029, from 2030-03-10T07:00:00Z.

    Appointments
    id        zone              pin      time                  verdict
    dentist   America/New_York  wall     2028-03-20T09:00:00   shifted
    webinar   America/New_York  instant  2028-03-20T14:00:00Z  shifted
    backup    America/New_York  wall     2028-03-12T02:30:00   now impossible
    handover  America/New_York  wall     2028-11-05T01:30:00   newly ambiguous
    picnic    America/New_York  wall     2028-07-04T12:00:00   unchanged
    standup   Asia/Tokyo        instant  2028-03-20T00:00:00Z  unchanged
    6 appointments: 2 unchanged, 2 shifted, 1 newly ambiguous, 1 now impossible

A stretch includes its `from` second and not its `until` second. The editions are always compared
from the year 0000 through 9999. Leave out the appointments to see just the stretches.

| Option | What it does |
|-|-|
| `--from YEAR`, `--through YEAR` | Choose the years to list, in UTC. By default the list ends one year after the last that the files name, leaving out any appointment in 9999 or later. Stretches outside it are counted, and no verdict depends on it |
| `--horizon YEAR` | Checks open series through that year. It's needed if any series is open |
| `--tables` | Also lists both transition tables |
| `--csv` | Prints only the appointments, as CSV for another program. Ids are written as they came, even one that a spreadsheet would take for a formula |

A `YEAR` is exactly four digits with no sign, as in the rules, or else the run is refused. A wrong year
of four digits isn't noticed: `--horizon 2003` checks only the first date of a series in 2028.

The exit code is 0 if every appointment is unchanged, 1 if any isn't, 2 for bad input, in which case
there's no report, and 3 if the report couldn't be written.

## Rules

A zone's offset is its *base* plus its *saving*. It starts with the base on its plain `base` line and
no saving, and each other line sets one of the two, once a year. `#` begins a comment.

    zone Example/City
      base +01:00
      save +01:00 on the last Sunday in March at 01:00 utc from 2020 through 2029
      save +00:00 on the last Sunday in October at 03:00 from 2020 through 2029
      base +02:00 on October 28 at 03:00 in 2029  # Summer time becomes permanent.

| Part of a line | How to write it |
|-|-|
| Amount | `+01:00` or `-00:44:30`, with its sign, and under a day |
| Day | `the first Sunday in April` (or `second`, `third`, `fourth`, `last`), `April 1`, `the Friday on or after March 23` or `the Saturday on or before March 30` |
| Time | `00:00` to `24:00`, as the wall clock shows it just before the change. Add `standard` to read it without the saving, or `utc` |
| Years | `in 2028`, `from 2028 through 2030`, or `from 2028` for ever after |

Start the rules a year before the first appointment, so that a saving which runs over New Year is
in force.

A zone *starts late* in an edition if its earliest `save` change sets the saving to zero, and so ends
a saving that no line began. Earliest means in time, whatever the order of the lines. An appointment
is a bad row if its zone starts late in either edition, and its year is that change's year or
earlier. The change's year and an instant's are taken in UTC, and a wall time's as written. Start the
rules earlier or, if there really was no saving to end, start that line later.

That leaves a gap at New Year. At +10:00, a late start on January 1, 2028 at 03:00 is in 2027 in UTC.
So a wall appointment at 01:00 that night gets a verdict, though the rules can't say what saving was
in force.

No other missing rule is noticed, and the stretches follow the rules as written, even in a zone that
starts late.

A line with a day is *idle* if, in each of its years through 9999, it sets the base or the saving to
what it was just before that moment. A line that makes a late start is never idle. An edition with an
idle line is refused, even without appointments, and a zone's first idle line is named. Usually an
old line has been left running, and gets there first. End that one with `through`, or remove the idle
one.

That only finds a line that never does anything. If an old line is left running, and the new one
still gets there first in even one year, the rules are followed as written.

## Appointments

A CSV file with the columns `id`, `zone`, `pin` and `time`, and perhaps `repeat` and `except`. Other
columns are ignored.

| `pin` | `time` | It keeps | `old` and `new` show |
|-|-|-|-|
| `wall` | `2028-03-20 09:00` | its local time | every instant at which the clock shows that time, or `none` |
| `instant` | `2028-03-20T14:00Z` or `2028-03-20T09:00-05:00` | its instant | its local time |

| Verdict | Meaning |
|-|-|
| unchanged | It has the same instant and local time in both editions |
| newly ambiguous | The new edition shows its local time more than once, and the old one didn't |
| now impossible | The new edition skips its local time. No other time is put in its place |
| shifted | Any other change |

Booking systems write 9999-12-31 for "no date yet". So an appointment whose year, taken as above, is
9999 or later doesn't lengthen the list of stretches. It keeps its row and its verdict, and counts in
the summary and the exit code.

A single appointment is a bad row if an ignored cell contains `FREQ=`, in any mix of cases, since it's
probably a series under a heading such as `rrule`. The first such column is named. Remove it or head it
`repeat`, with any cancelled days under `except`. Nothing else about a series is noticed there: not
"every Tuesday", nor cancelled days under `exdate`, nor `FREQ=` in a row that's a series already.

CSV reads two stray quotes, such as ditto marks, as one cell that swallows the rows between them. So any
cell of several lines is split at its commas and line breaks, and the pieces are trimmed. Its row is bad
if one piece is a pin, in either case, and one is a zone that both editions have. That goes for the
header too. A swallowed row isn't noticed if the cell lacks either piece, as it may if a zone is
misspelled. A real note that has both is refused, unless it's put on one line.

A bad row gets one message. A swallowed row is only blamed if nothing else is wrong, and `FREQ=` last.

## Series

A row whose `repeat` cell isn't blank is a *series*, and its `time` is its first date. The cell holds
an iCalendar rule such as `FREQ=WEEKLY;INTERVAL=2;BYDAY=MO,TH;COUNT=20`, in either case, with its
parts in any order, and perhaps `RRULE:` before them. Quote the cell if it has a comma.

| Part | How to write it |
|-|-|
| `FREQ` | `DAILY`, `WEEKLY`, `MONTHLY` or `YEARLY`. It's required |
| `INTERVAL` | Every 1 (the default) to 10000 days, weeks, months or years, counted from the first date's |
| `WKST` | The day on which weeks begin, by default `MO` |
| `BYDAY` | `MO,TH` if weekly, or `2TU,-1FR` if monthly (1 to 5, with or without `+`, or -1 for the last). Without it, the first date's weekday, day of the month, or month and day repeats |
| `COUNT` | 1 to 10000 dates, including the first |
| `UNTIL` | Instead of `COUNT`, and inclusive: `20281231` (that whole day) or `20281231T090000` on the series' clock, or the instant `20281231T140000Z` |

A wall series repeats on its zone's clock, and an instant series on the fixed offset that its `time`
is written with. A day that the calendar lacks, such as April 31, is passed over and not counted. A
date that's named twice counts once, and so does a time that the clock skips or repeats. Dates stop
with 9999 on the series' clock.

A wall series' date, even its first, is within an instant `UNTIL` exactly if either edition's clock has
shown its time, or a later one, at or before that instant. So a date may be kept though the other
edition puts it after `UNTIL`. Making that instant later never takes a date away, until it reaches 9999.

A series with no end, or with `UNTIL` written in 9999, is *open*. `--horizon YEAR` ends open series,
and no others, with that year on their clocks. A first date after that year is still kept.

A series is a bad row if:
- Its rule has any other part or value, or an empty or repeated part.
- Its first date doesn't fit `BYDAY`, or is after `UNTIL`.
- Its id, zone, pin or time would make a single appointment bad.
- It has more than 10,000 dates.
- It's open, and there's no `--horizon`.

Each date is judged as a single appointment would be, and counts likewise toward the exit code and the
years to list. A series gets a row for each date that isn't unchanged, earliest first, or else just
its first date's row. If the file has a `repeat` column, the table and `--csv` have a column `series`
after `time`, with the date's place: `11 of 52`, or `11 of 52+` if the series is open.

The summary counts a series once, under its worst verdict: now impossible, then newly ambiguous, then
shifted. If any series is open, a last line says `Open series were checked only through 2030.`

## Cancelled dates

A series' `except` cell lists days on its own clock, in any order, as in `"2028-03-14, 2028-03-21"`. A
date that falls on one of them is *cancelled*. A blank cell cancels nothing, and nor does a day on
which the series has no date. A day may be listed twice.

A cancelled date gets no row, and doesn't count toward its series' verdict, the exit code or the years
to list. It still uses up one of `COUNT` and of the 10,000, and keeps its place: with `11 of 52`
cancelled, the next is still `12 of 52`. An unchanged series gets the row of its first date that's left.

If no date is left, the series gets one row with no `time`, `old` or `new`, the place `0 of 52` and
the note "every date checked is cancelled". It counts as unchanged.

A row is bad if an item is empty or isn't a real day written as above, or if it's a single appointment
and its `except` cell isn't blank.

## What's proved, and what's tested

The proofs are about runs that finish. They rely on what Stet's own libraries claim, as for CSV.

Three jobs are only tested, and the rules below depend on them:
- **Reading what you wrote:** the options, the lines of the rules (that "the second Sunday" means the
  one on or after the 8th, say), and the `time` and `repeat` cells. The proofs start from what was read.
- **Opening the files.** A file that can't be read or isn't UTF-8 is refused. It's only tested that every
  other file gets as far as the checks below.
- **Putting the answers into words:** the column headings, the name of each verdict, how a time or an
  offset is written, the numbers and `+` in the `series` cell, the notes, the lines under each table
  with their counts, and the error messages: their line and column numbers, and which of a row's
  faults is named.

**The clocks.** `src/rule_meaning.stet` spells out what the rules mean. It's proved that:
- A zone that's accepted follows its own rules through 9999. Each change is made on the day that its
  rule names, when its clock first ticks to its time, and the offset changes at no other second.
- A zone is found to start late exactly if it does, and at the right second.
- No edition with an idle line is accepted. The line that's found in a zone is its first idle one,
  and none is found if it has none.
- An edition is accepted if it has zones, and each has a name of its own, a base, and rules that
  compile with no idle line. That valid rules do compile is only tested, against a model whose clocks
  tick.

**The stretches.** It's proved that:
- They cover exactly the seconds where the offsets differ. They're in order, don't overlap, and have
  the right offsets throughout.
- Every zone that both editions have is compared. A zone that only one has gets a line of its own.
- Each stretch that reaches into the listed years gets one row. The rest are counted as earlier or later.
- The report says that the editions agree exactly if they have the same zones, with the same offsets
  at every second from 0000 through 9999.
- By default, the list ends one year after the last year in the rules or the appointments, but not
  before `--from` or after 9999. An appointment's date doesn't count if it's cancelled, or in 9999 or
  later.

That a stretch isn't split for no reason is only tested.

**The appointments.** It's proved that:
- Unless the run is refused, every row that isn't all blank becomes one appointment, in the file's
  order, and is judged by its own zone's rules. No cell of several lines, even in the header, then has
  both a pin and a zone as described above.
- A refusal names each bad row and no good one. If the CSV itself has a mistake, it's only tested that
  all the rows above the mistake are checked.
- A single appointment with an id, a pin and its time, and a zone that both editions have is bad
  exactly if its `except` cell isn't blank, an ignored cell contains `FREQ=`, a cell may have swallowed
  a row, or either edition of that zone starts late in its year or after. So no instant at or before a
  late start gets a row, alone or in a series.
- A text with no bad row is refused only if it isn't CSV, if its header lacks one of the four columns,
  repeats one that's used or may have swallowed a row, or if a row that isn't all blank has more or
  fewer cells than the header.
- A wall appointment gets every instant at which the clock shows its time, and no other. It's called
  impossible exactly if the new edition has none, and newly ambiguous as defined above.
- An instant appointment keeps its instant, and is shifted exactly if the offsets differ there.
- A single appointment, or a date of a series, that's called unchanged has the same instants and local
  times in both editions.
- A single appointment gets one row. That row, like that of a series' date, has its id, zone, pin, time
  and verdict. `old` and `new` show every time at which it happens, or else `none`.
- The output of `--csv` reads back as just the header and the report's rows.

**The series.** `gives` in `src/series_days.stet` and `Series.days` in `src/series.stet` spell out what
a repeat rule means. It's proved that:
- A series has exactly the dates that its rule gives, on its own clock and up to its end or the
  horizon. They begin with its first date, and are in order, with none twice.
- A wall time is within an instant `UNTIL` exactly if either clock has reached it by then. Making an
  instant `UNTIL` later, short of 9999, keeps every date in its place, unless the series then has too
  many and is refused.
- A series whose rule is read, and whose id, zone, pin and time are good, is refused exactly if its
  first date doesn't fit `BYDAY` or is after `UNTIL`, if it has more than 10,000 dates, if it's open
  with no horizon, if an item in `except` isn't a day, or if a cell may have swallowed a row.
- A date is cancelled exactly if `except` lists its day on the series' clock. It then gets no row, and
  changes no other date's time, place or verdict.
- Each date that's left gets the verdict that it would get alone. Each of those that isn't unchanged
  gets one row, and if there's none, the first does. If no date is left, the series gets one row, which
  names no time and says unchanged.
- A series' verdict is the worst of the dates that are left, so it's unchanged only if they all are.

A series' dates are also tested against a model that turns the calendar a day at a time.

**The run.** It's proved that the report is made from the files that were named, with old and new
the right way round, and has the parts above. Once the report is written, the exit code is 0 if
every appointment is unchanged, and 1 if not. A refused file gives 2 and no report, and a failed
write gives 3.

**Also only tested:** lining up the columns, and `--tables`. Ten real zones are checked against saved
transitions. Where the tz database's source is installed, the whole program is also compared with
Python's zoneinfo on the world's rules. A run with 600 changed zones and 200,000 appointments takes
about 2 seconds and 500 MB. If each is a series of 52 weeks, it takes about 5 seconds and 1 GB. Time
grows with the dates, and memory with the rows that are reported.

**Checked at run time:** that arithmetic doesn't overflow and indexes are in range, wherever that
isn't proved.
