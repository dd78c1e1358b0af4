# zonediff

When a government changes its daylight saving dates, some of the appointments that you have on file
will move. zonediff tells you which. You give it the old and the new edition of the time zone rules,
and a CSV file of appointments. It lists the stretches of time in which the editions disagree, and
says what happens to each appointment. It never changes your files.

## Checking your appointments

Build the program, and run it on the examples. In their new edition, New York's summer time starts
earlier and ends later from 2028 on.

    stet build -o tmp/zonediff
    tmp/zonediff examples/old.rules examples/new.rules examples/appointments.csv

The second command prints this:

    Stretches where the editions disagree
    zone              from                  until                 old     new
    America/New_York  2028-03-12T07:00:00Z  2028-04-02T07:00:00Z  -05:00  -04:00
    America/New_York  2028-10-29T06:00:00Z  2028-11-05T06:00:00Z  -05:00  -04:00
    America/New_York  2029-03-11T07:00:00Z  2029-04-01T07:00:00Z  -05:00  -04:00
    America/New_York  2029-10-28T06:00:00Z  2029-11-04T06:00:00Z  -05:00  -04:00
    America/New_York has 15,940 more stretches after 2029, from 2030-03-10T07:00:00Z.

    Appointments
    id        zone              pin      time                  verdict          old                        new                                           note
    dentist   America/New_York  wall     2028-03-20T09:00:00   shifted          2028-03-20T14:00:00Z       2028-03-20T13:00:00Z                          happens 1h earlier
    webinar   America/New_York  instant  2028-03-20T14:00:00Z  shifted          2028-03-20T09:00:00-05:00  2028-03-20T10:00:00-04:00                     1h later on the clock
    backup    America/New_York  wall     2028-03-12T02:30:00   now impossible   2028-03-12T07:30:00Z       none                                          the clock skips this time
    handover  America/New_York  wall     2028-11-05T01:30:00   newly ambiguous  2028-11-05T06:30:00Z       2028-11-05T05:30:00Z or 2028-11-05T06:30:00Z  the clock repeats this time
    picnic    America/New_York  wall     2028-07-04T12:00:00   unchanged        2028-07-04T16:00:00Z       2028-07-04T16:00:00Z
    standup   Asia/Tokyo        instant  2028-03-20T00:00:00Z  unchanged        2028-03-20T09:00:00+09:00  2028-03-20T09:00:00+09:00
    6 appointments: 2 unchanged, 2 shifted, 1 newly ambiguous, 1 now impossible

A stretch includes its `from` second and not its `until` second. To see just the stretches, leave out
the file of appointments.

Each appointment has a *pin*, which says what it keeps when the rules change. A `wall` appointment
keeps its local time, so `old` and `new` show every instant at which the clock shows that time, or
else `none`. An `instant` appointment keeps its instant, so they show its local time.

| Verdict | Meaning |
|-|-|
| unchanged | It has the same instant and local time in both editions. |
| newly ambiguous | The new edition shows its local time more than once, and the old one didn't. |
| now impossible | The new edition skips its local time. No other time is put in its place. |
| shifted | It changes in any other way. |

The exit code is 0 if every appointment is unchanged, and 1 if any isn't. It's 2 if the input is
[refused](#whats-refused), and 3 if the report couldn't be written.

| Option | What it does |
|-|-|
| `--from YEAR`, `--through YEAR` | These choose the years whose stretches are listed, in UTC. |
| `--horizon YEAR` | This says how far to check a [series](#series) that has no end. |
| `--tables` | This also lists each edition's transitions, which are the moments when its offset changes. |
| `--csv` | This prints only the appointments, as CSV for another program. |

The editions are always compared from the year 0000 through 9999. Stretches outside the listed years
are counted, and no verdict depends on which years are listed. By default, the list ends one year
after the last year that the files name.

Booking systems write 9999-12-31 for "no date yet", so an appointment in 9999 or later doesn't
lengthen the list. It still gets its row and its verdict, and counts in the summary and the exit
code. Here and below, a wall appointment's year is taken as it's written, and an instant's in UTC.

## Writing the rules

A zone's offset from UTC is its *base* plus its *saving*. It starts with the base on its plain `base`
line, and with no saving. Each other line sets one of the two, once a year. A `#` begins a comment.
The rules are lines of plain English, and the tz database's own format isn't read.

    zone Example/City
      base +01:00
      save +01:00 on the last Sunday in March at 01:00 utc from 2020 through 2029
      save +00:00 on the last Sunday in October at 03:00 from 2020 through 2029
      base +02:00 on October 28 at 03:00 in 2029  # Summer time becomes permanent.

| Part of a line | How to write it |
|-|-|
| Amount | Write `+01:00` or `-00:44:30`. It needs its sign, and has to be under a day. |
| Day | Write `the first Sunday in April` (or `second`, `third`, `fourth` or `last`), `April 1`, `the Friday on or after March 23` or `the Saturday on or before March 30`. |
| Time | Write `00:00` to `24:00`, as the wall clock shows it just before the change. Add `standard` to read it without the saving, or `utc` to read it in UTC. |
| Years | Write `in 2028`, `from 2028 through 2030`, or `from 2028` for a rule with no end. |

Start the rules a year before the first appointment, so that a saving which runs over New Year is
in force. When a new line replaces an old one, end the old one with `through`.

## Writing the appointments

The appointments are a CSV file with the columns `id`, `zone`, `pin` and `time`. It may also have
`repeat` and `except`. Other columns are ignored.

    id,zone,pin,time,repeat,except
    dentist,America/New_York,wall,2028-03-20 09:00,,
    webinar,America/New_York,instant,2028-03-20T14:00Z,,
    physio,America/New_York,wall,2028-01-04 09:00,FREQ=WEEKLY;COUNT=52,2028-03-14

A wall time has no offset. An instant ends in `Z` or in an offset, as in `2028-03-20T09:00-05:00`.

### Series

A row whose `repeat` cell isn't blank is a *series*, and its `time` is its first date. The cell holds
an iCalendar rule such as `FREQ=WEEKLY;INTERVAL=2;BYDAY=MO,TH;COUNT=20`. The rule may be in upper or
lower case, may have its parts in any order, and may begin with `RRULE:`. Quote the cell if it has
a comma.

| Part | How to write it |
|-|-|
| `FREQ` | This is required, and is `DAILY`, `WEEKLY`, `MONTHLY` or `YEARLY`. |
| `INTERVAL` | The series repeats every 1 to 10000 days, weeks, months or years, counted from the first date's. The default is 1. |
| `WKST` | This is the day on which weeks begin. The default is `MO`. |
| `BYDAY` | A weekly rule names days as in `MO,TH`. A monthly rule numbers them as in `2TU,-1FR`, from 1 to 5 (with or without `+`), or -1 for the last. Without `BYDAY`, the first date's weekday, day of the month, or month and day repeats. |
| `COUNT` | The series has 1 to 10000 dates, including the first. |
| `UNTIL` | This can take the place of `COUNT`, and is inclusive. Write `20281231` for that whole day or `20281231T090000` for a time, both on the series' clock, or `20281231T140000Z` for an instant. |

A wall series repeats on its zone's clock. An instant series repeats on the fixed offset that its
`time` is written with. A day that the calendar lacks, such as April 31, is passed over and not
counted. A date that's named twice counts once, and so does a time that the clock skips or repeats.
Dates stop at the end of 9999 on the series' clock.

If a wall series' `UNTIL` is an instant, a date is in time when either edition's clock has shown its
time, or a later one, by that instant. That goes for the first date too. So a date may be kept though
the other edition puts it after `UNTIL`. Making the instant later never takes a date away, until it
reaches 9999.

A series is *open* if it has no end, or if its `UNTIL` is written in 9999. `--horizon YEAR` ends each
open series with that year on its own clock, and ends no other series. A first date after that year
is still checked.

Each date is judged as a single appointment would be, and counts in the same way toward the exit code
and the years to list. A series gets a row for each date that isn't unchanged, earliest first. If they
are all unchanged, it gets just its first date's row. When the file has a `repeat` column, the report
and `--csv` have a column `series` after `time`. That gives the date's place, such as `11 of 52`, or
`11 of 52+` if the series is open.

The summary counts a series once, under its worst verdict. The worst is now impossible, then newly
ambiguous, and then shifted. If any series is open, a last line says, for example,
`Open series were checked only through 2030.`

### Cancelled dates

A series' `except` cell lists days on its own clock, in any order, as in `"2028-03-14, 2028-03-21"`. A
date that falls on one of them is *cancelled*. A blank cell cancels nothing, and nor does a day on
which the series has no date. A day may be listed twice.

A cancelled date gets no row, and doesn't count toward its series' verdict, the exit code or the years
to list. It still counts toward `COUNT` and the limit of 10,000 dates, and it keeps its place. So if
`11 of 52` is cancelled, the next date is still `12 of 52`. An unchanged series gets the row of its
first date that's left.

If no date is left, the series gets one row, and counts as unchanged. That row has no `time`, `old` or
`new`. Its place is `0 of 52`, say, and its note is "every date checked is cancelled".

## What's refused

A report that left something out could pass for a whole one. So if any input is bad, zonediff prints
no report, says what's wrong and exits with 2. Every file has to be UTF-8. A year has to be exactly
four digits with no sign, both in the rules and in an option.

### Bad rules

An edition is refused if a line can't be read or its lines contradict each other. It's also refused if
it has an *idle* line, even when there are no appointments. A line with a day is idle if, in each of its
years through 9999, it sets the base or the saving to what it was just before that moment. A line that
makes a late start (see below) is never idle.

The message names a zone's first idle line. Usually an old line has been left running, and makes the
same change sooner. End the old line with `through`, or remove the idle one.

### Bad rows

The file of appointments has to be CSV. Its header needs each of the four columns once, and `repeat`
and `except` once at most. A row with only blank cells is skipped, and every other row has to be as
wide as the header. Nothing is read past a mistake of these kinds.

Every bad row that's read gets one message. If it has several faults, the message is about the first
of them in this list.

1. **Its id is blank.**
2. **Its pin or its time can't be read.**
3. **One of the editions lacks its zone.**
4. **Its zone starts late.** A zone starts late in an edition if its earliest `save` change sets the
   saving to zero, and so ends a saving that no line began. That's the earliest in time, whatever the
   order of the lines. If either edition does this, an appointment in that change's year (in UTC) or
   earlier is bad. Start the rules earlier or, if there really was no saving to end, start that line
   later.
5. **It's a series that can't be followed.** Its rule is bad if it has a part or a value that isn't
   described above, or an empty or repeated part. The series is also bad if its first date doesn't fit
   `BYDAY` or is after `UNTIL`, if it's open and there's no `--horizon`, or if it has more than 10,000
   dates.
6. **Its `except` cell is wrong.** In a series, each item has to be a real day, written as above, and
   none can be empty. In a single appointment, the cell has to be blank.
7. **It may have swallowed another row.** CSV reads two stray quotes, such as ditto marks, as one cell
   that holds the rows between them. So zonediff splits each cell of several lines at its commas and
   line breaks, and trims the pieces. The row is bad if one piece is a pin, in upper or lower case, and
   one is a zone that both editions have. The header is checked in the same way. If a real note
   has both, put it on one line.
8. **It's a single appointment with `FREQ=` in an ignored cell,** in any mix of cases. It's probably a
   series, under a heading such as `rrule`. The message names the first such column. Remove that column
   or head it `repeat`, and put any cancelled days under `except`.

## Limits

zonediff can't notice every mistake. These are the ones to watch for.

**In the rules**
- A late start is the only kind of missing rule that's noticed. The stretches follow the rules as
  they're written, even in a zone that starts late.
- A late start just after New Year can fall in the year before in UTC, as January 1, 2028 at 03:00 does
  at +10:00. A wall appointment at 01:00 that night then gets a verdict, though the rules can't say
  what saving was in force.
- An old line that's left running is only noticed if the new line never does anything. If the new line
  comes first in even one year, the rules are followed as they're written.

**In the appointments**
- A file that's cut short may pass for a whole one, as when `COUNT=52` at its very end is cut to
  `COUNT=5`, and the dates that were lost aren't checked.
- An instant's written offset is never compared with its zone's, so `2028-03-20T09:00-04:00`, which was
  booked for 09:00 under the example's new rules, is still said to move from 08:00 to 09:00.
- An instant series' row shows its `time` in UTC, but `except` takes the day on the series' own clock,
  so in a series at `21:00-05:00`, the date shown as `2028-03-15T02:00:00Z` is cancelled by `2028-03-14`.
- A series in an ignored column is only noticed by its `FREQ=`. Nothing is said about "every Tuesday",
  about cancelled days under `exdate`, or about `FREQ=` in a row that's already a series.
- A swallowed row isn't noticed unless the cell has both a pin and a zone, so a misspelled zone can
  hide one.

**In the options**
- A wrong year isn't noticed if it has four digits. With `--horizon 2003`, only the first date of an
  open series in 2028 is checked.
- `--csv` writes each id as it came, even one such as `=1+1` that a spreadsheet would take for a formula.

**In size**

A run with 600 changed zones and 200,000 appointments takes about 2 seconds and 500 MB. If each is a
series of 52 weeks, it takes about 5 seconds and 1 GB. The time grows with the number of dates, and
the memory with the number of rows that are reported.

## What's proved, and what's tested

What's proved holds for every input, in any run that finishes. The proofs rely on what Stet's own
libraries claim, such as how CSV is read. To check it all, run `stet prove --thorough`, and then
`stet test --thorough --scripts`.

In short, it's proved that the stretches and the verdicts are right for what was read from your files,
and that no appointment is left out. Three jobs are only tested, and all that's proved depends on them:
- **Reading what you wrote is only tested.** That covers the options, the lines of the rules, and the
  `time` and `repeat` cells. For example, it's only tested that "the second Sunday" is read as the one
  on or after the 8th.
- **Opening the files is only tested.** That covers refusing a file that can't be read or isn't UTF-8,
  and passing every other file on to the checks below.
- **Putting the answers into words is only tested.** That covers the column headings, the verdicts'
  names, how times and offsets are written, the `series` cell, the notes, and the lines and counts under
  each table. It also covers the error messages, with their line and column numbers, and which of a
  row's faults is named.

**The clocks.** `src/rule_meaning.stet` spells out what the rules mean. It's proved that:
- A zone that's accepted follows its own rules through 9999. Each change is made on the day that its
  rule names, when its clock first ticks to its time, and the offset changes at no other second.
- A zone is found to start late exactly if it does, and at the right second.
- No edition with an idle line is accepted. If a zone has idle lines, the first of them is found, and
  otherwise none is.
- An edition is accepted if it has zones, and each has a name of its own, a base, and rules that
  compile with no idle line.

It's only tested that valid rules do compile. The tests compare them with a model whose clocks tick.

**The stretches.** It's proved that:
- They cover exactly the seconds where the offsets differ. They're in order, don't overlap, and have
  the right offsets throughout.
- Every zone that both editions have is compared. A zone that only one has gets a line of its own.
- Each stretch that reaches into the listed years gets one row. The rest are counted as earlier or later.
- The report says that the editions agree exactly if they have the same zones, with the same offsets
  at every second from 0000 through 9999.
- By default, the list ends one year after the last year in the rules or the appointments, but not
  before `--from` or after 9999. An appointment's date doesn't count if it's cancelled, or in 9999 or
  later.

It's only tested that a stretch is never split for no reason.

**The appointments.** It's proved that:
- Unless the run is refused, every row that isn't all blank becomes one appointment, in the file's
  order, and is judged by its own zone's rules.
- In a file that's accepted, no cell of several lines has both a pin and a zone, even in the header.
- A refusal names each bad row and no good one. If the CSV itself has a mistake, it's only tested that
  all the rows above the mistake are checked.
- A row is bad exactly if it has one of the eight faults under [Bad rows](#bad-rows). Whether
  its `time` or `repeat` cell can be read is only tested.
- No instant at or before a late start gets a row, alone or in a series.
- A file with no bad row is refused only if it isn't CSV, if its header is wrong, or if a row that isn't
  all blank has more or fewer cells than the header. A header is wrong if it lacks one of the four
  columns, repeats one that's used, or may have swallowed a row.
- A wall appointment gets every instant at which the clock shows its time, and no other. It's called
  impossible exactly if the new edition has none, and newly ambiguous as defined above.
- An instant appointment keeps its instant, and is shifted exactly if the offsets differ there.
- A single appointment, or a date of a series, that's called unchanged has the same instants and local
  times in both editions.
- A single appointment gets one row. That row, like that of a series' date, has its id, zone, pin, time
  and verdict. `old` and `new` show every time at which it happens, or else `none`.
- The output of `--csv` reads back as just the header and the report's rows.

**The series.** `gives` in `src/series_days.stet` and `Series.days` in `src/series.stet` spell out what
a repeat rule means. It's proved that:
- A series has exactly the dates that its rule gives, on its own clock and up to its end or the
  horizon. They begin with its first date and are in order, and none comes twice.
- A wall time is within an instant `UNTIL` exactly if either clock has reached it by then. Making an
  instant `UNTIL` later, short of 9999, keeps every date in its place, unless the series then has too
  many and is refused.
- A date is cancelled exactly if `except` lists its day on the series' clock. It then gets no row, and
  changes no other date's time, place or verdict.
- Each date that's left gets the verdict that it would get alone. Each of those that isn't unchanged
  gets one row. If they're all unchanged, only the first gets a row.
- If no date is left, the series gets one row, which names no time and says unchanged.
- A series' verdict is the worst of the dates that are left, so it's unchanged only if they all are.

A series' dates are also tested against a model that turns the calendar a day at a time.

**The run.** It's proved that the report is made from the files that were named, with old and new
the right way round, and has the parts above. Once the report is written, the exit code is 0 if
every appointment is unchanged, and 1 if not. A refused file gives 2 and no report, and a failed
write gives 3.

Lining up the columns and `--tables` are only tested too. Ten real zones are checked against saved
transitions. Where the tz database's source is installed, the whole program is also compared with
Python's zoneinfo on the world's rules.

Wherever it isn't proved that arithmetic can't overflow, or that an index is in range, the program
checks that as it runs.

## Finding your way in the code

`src/main.stet` reads the files and prints the report. The other modules in `src/` do these jobs:

| Job | Modules |
|-|-|
| Reading the rules | `editions` reads them, and `compiler` turns each zone into a `timeline`. |
| Comparing the editions | `stretches` finds where timelines differ, and `comparison` chooses what to list. |
| Reading the appointments | `sheets` reads the CSV, and `appointments` checks each row, in the order given above. |
| Finding a series' dates | `repeats` and `cancellations` read the cells, and `series` lists the dates. |
| Judging | `verdicts` judges one date, and `findings` keeps those that get a row. |
| Writing the report | `zone_report` and `appointment_report` each write their part. |

A module's tests are beside it. Tests of the whole command are in `src/main.tests` and, by subject, in
`src/end_to_end/`. The scripts in `test/` run the built program. NOTES.md has the rules that must always
hold, and some finer points of behavior.
