// The dates that a series has, and the rows that they get.
import server/scenarios { CommandResult, run_command, write_file }
import /src/calendar
import /src/main { example_stretches, refused, with_examples }

type DayOfYear = Int where 0 <= it < 366
type NightHour = Int where 0 <= it <= 3
type Few = Int where 1 <= it <= 30

test "a series gets a row for each date that moves, and its last date lengthens the list"
    with scenarios {
  booked = """
    id,zone,pin,time,repeat
    physio,America/New_York,wall,2028-01-04 09:00,FREQ=WEEKLY;COUNT=52
    picnic,America/New_York,wall,2028-07-04 12:00,
    review,Asia/Tokyo,wall,2028-06-01 10:00,FREQ=YEARLY;COUNT=3

    """
  expected = """
    Stretches where the editions disagree
    zone              from                  until                 old     new
    America/New_York  2028-03-12T07:00:00Z  2028-04-02T07:00:00Z  -05:00  -04:00
    America/New_York  2028-10-29T06:00:00Z  2028-11-05T06:00:00Z  -05:00  -04:00
    America/New_York  2029-03-11T07:00:00Z  2029-04-01T07:00:00Z  -05:00  -04:00
    America/New_York  2029-10-28T06:00:00Z  2029-11-04T06:00:00Z  -05:00  -04:00
    America/New_York  2030-03-10T07:00:00Z  2030-04-07T07:00:00Z  -05:00  -04:00
    America/New_York  2030-10-27T06:00:00Z  2030-11-03T06:00:00Z  -05:00  -04:00
    America/New_York  2031-03-09T07:00:00Z  2031-04-06T07:00:00Z  -05:00  -04:00
    America/New_York  2031-10-26T06:00:00Z  2031-11-02T06:00:00Z  -05:00  -04:00
    America/New_York has 15,936 more stretches after 2031, from 2032-03-14T07:00:00Z.

    Appointments
    id      zone              pin   time                 series    verdict    old                   new                   note
    physio  America/New_York  wall  2028-03-14T09:00:00  11 of 52  shifted    2028-03-14T14:00:00Z  2028-03-14T13:00:00Z  happens 1h earlier
    physio  America/New_York  wall  2028-03-21T09:00:00  12 of 52  shifted    2028-03-21T14:00:00Z  2028-03-21T13:00:00Z  happens 1h earlier
    physio  America/New_York  wall  2028-03-28T09:00:00  13 of 52  shifted    2028-03-28T14:00:00Z  2028-03-28T13:00:00Z  happens 1h earlier
    physio  America/New_York  wall  2028-10-31T09:00:00  44 of 52  shifted    2028-10-31T14:00:00Z  2028-10-31T13:00:00Z  happens 1h earlier
    picnic  America/New_York  wall  2028-07-04T12:00:00            unchanged  2028-07-04T16:00:00Z  2028-07-04T16:00:00Z
    review  Asia/Tokyo        wall  2028-06-01T10:00:00  1 of 3    unchanged  2028-06-01T01:00:00Z  2028-06-01T01:00:00Z
    3 appointments: 2 unchanged, 1 shifted, 0 newly ambiguous, 0 now impossible

    """
  with_examples(() => {
    write_file("booked", booked)
    expect run_command("old new booked") == CommandResult { exit_code: 1, stdout: expected }
  })
}

test "the summary counts a series once, under its worst verdict" with scenarios {
  booked = """
    id,zone,pin,time,repeat
    backup,America/New_York,wall,2028-03-05 02:30,FREQ=WEEKLY;COUNT=6
    handover,America/New_York,wall,2028-11-03 01:30,FREQ=DAILY;UNTIL=20281106

    """
  expected = """
    Appointments
    id        zone              pin   time                 series  verdict          old                   new                                           note
    backup    America/New_York  wall  2028-03-12T02:30:00  2 of 6  now impossible   2028-03-12T07:30:00Z  none                                          the clock skips this time
    backup    America/New_York  wall  2028-03-19T02:30:00  3 of 6  shifted          2028-03-19T07:30:00Z  2028-03-19T06:30:00Z                          happens 1h earlier
    backup    America/New_York  wall  2028-03-26T02:30:00  4 of 6  shifted          2028-03-26T07:30:00Z  2028-03-26T06:30:00Z                          happens 1h earlier
    backup    America/New_York  wall  2028-04-02T02:30:00  5 of 6  shifted          none                  2028-04-02T06:30:00Z                          was impossible
    handover  America/New_York  wall  2028-11-03T01:30:00  1 of 4  shifted          2028-11-03T06:30:00Z  2028-11-03T05:30:00Z                          happens 1h earlier
    handover  America/New_York  wall  2028-11-04T01:30:00  2 of 4  shifted          2028-11-04T06:30:00Z  2028-11-04T05:30:00Z                          happens 1h earlier
    handover  America/New_York  wall  2028-11-05T01:30:00  3 of 4  newly ambiguous  2028-11-05T06:30:00Z  2028-11-05T05:30:00Z or 2028-11-05T06:30:00Z  the clock repeats this time
    2 appointments: 0 unchanged, 0 shifted, 1 newly ambiguous, 1 now impossible

    """
  with_examples(() => {
    write_file("booked", booked)
    expect run_command("old new booked")
      == CommandResult { exit_code: 1, stdout: "{example_stretches}\n{expected}" }
  })
}

test "a repeat column adds the series column, even if no row is a series" with scenarios {
  rows = each("", "a,Asia/Tokyo,wall,2028-01-01 10:00, \n")
  with_examples(() => {
    write_file("booked", "id,zone,pin,time,repeat\n{rows}")
    lines = run_command("old new booked --csv").stdout
    expect lines.starts_with("id,zone,pin,time,series,verdict,old,new,note\n")
    expect lines.contains("T10:00:00,,unchanged,") == (rows != "")

    table = run_command("old new booked").stdout
    expect table.contains("  series  ")
    expect run_command("old new booked --horizon 2050").stdout == table
  })
}

test "a series is reported as its dates would be, were each a row of its own" (
  first_day: DayOfYear,
  hour: NightHour,
  interval: Few,
  count: Few,
  is_wall: Bool,
) with scenarios {
  rows = List.filled_by(count, index => {
    seconds = calendar.start_of_year(2028) + ((first_day + index * interval) * 24 + hour) * 3600
    shown = calendar.WallTime { seconds }.text()
    "a,America/New_York,{if is_wall { "wall,{shown}" } else { "instant,{shown}-05:00" }}"
  })

  rule = "FREQ=DAILY;INTERVAL={interval};COUNT={count}"
  with_examples(() => {
    write_file("singles", "id,zone,pin,time,repeat\n{rows.join(",\n")},\n")
    write_file("series", "id,zone,pin,time,repeat\n{rows[0]},{rule}\n")
    alone = run_command("old new singles --csv")
    lines = alone.stdout.lines()
    placed =
      List.filled_by(count, index => lines[index + 1].replace(",,", ",{index + 1} of {count},"))
    affected = placed.filter(line => not line.contains(",unchanged,"))
    expected = if affected.is_empty() { placed[0] } else { affected.join("\n") }
    expect run_command("old new series --csv")
      == CommandResult { exit_code: alone.exit_code, stdout: "{lines[0]}\n{expected}\n" }
  })
}

test "weeks are counted from WKST, on the series' own clock" with scenarios {
  booked = """
    id,zone,pin,time,repeat
    webinar,America/New_York,instant,2028-03-06T20:00-05:00,"RRULE:FREQ=WEEKLY;INTERVAL=2;BYDAY=TH,MO;UNTIL=20280323"
    swim,America/New_York,wall,2028-03-05 09:00,"FREQ=WEEKLY;INTERVAL=2;BYDAY=SU,TU;COUNT=4"
    run,America/New_York,wall,2028-03-05 09:00," count=4;wkst=su;byday=su,tu;interval=2;freq=weekly "

    """
  expected = """
    id,zone,pin,time,series,verdict,old,new,note
    webinar,America/New_York,instant,2028-03-21T01:00:00Z,3 of 4,shifted,2028-03-20T20:00:00-05:00,2028-03-20T21:00:00-04:00,1h later on the clock
    webinar,America/New_York,instant,2028-03-24T01:00:00Z,4 of 4,shifted,2028-03-23T20:00:00-05:00,2028-03-23T21:00:00-04:00,1h later on the clock
    swim,America/New_York,wall,2028-03-14T09:00:00,2 of 4,shifted,2028-03-14T14:00:00Z,2028-03-14T13:00:00Z,happens 1h earlier
    swim,America/New_York,wall,2028-03-19T09:00:00,3 of 4,shifted,2028-03-19T14:00:00Z,2028-03-19T13:00:00Z,happens 1h earlier
    swim,America/New_York,wall,2028-03-28T09:00:00,4 of 4,shifted,2028-03-28T14:00:00Z,2028-03-28T13:00:00Z,happens 1h earlier
    run,America/New_York,wall,2028-03-19T09:00:00,3 of 4,shifted,2028-03-19T14:00:00Z,2028-03-19T13:00:00Z,happens 1h earlier
    run,America/New_York,wall,2028-03-21T09:00:00,4 of 4,shifted,2028-03-21T14:00:00Z,2028-03-21T13:00:00Z,happens 1h earlier

    """
  with_examples(() => {
    write_file("booked", booked)
    expect run_command("old new booked --csv") == CommandResult { exit_code: 1, stdout: expected }
  })
}

test "a day that the calendar lacks isn't counted, and one that's named twice counts once"
    with scenarios {
  booked = """
    id,zone,pin,time,repeat
    rent,America/New_York,wall,2028-01-31 09:00,FREQ=MONTHLY;COUNT=7
    board,America/New_York,wall,2028-01-28 09:00,"FREQ=MONTHLY;BYDAY=-1FR,4FR;COUNT=5"
    leap,Asia/Tokyo,wall,2028-02-29 09:00,FREQ=YEARLY;UNTIL=20360229T085959
    undated,America/New_York,wall,9999-12-31 00:00,FREQ=WEEKLY;COUNT=10

    """
  expected = """
    id,zone,pin,time,series,verdict,old,new,note
    rent,America/New_York,wall,2028-03-31T09:00:00,2 of 7,shifted,2028-03-31T14:00:00Z,2028-03-31T13:00:00Z,happens 1h earlier
    rent,America/New_York,wall,2028-10-31T09:00:00,6 of 7,shifted,2028-10-31T14:00:00Z,2028-10-31T13:00:00Z,happens 1h earlier
    board,America/New_York,wall,2028-03-24T09:00:00,3 of 5,shifted,2028-03-24T14:00:00Z,2028-03-24T13:00:00Z,happens 1h earlier
    board,America/New_York,wall,2028-03-31T09:00:00,4 of 5,shifted,2028-03-31T14:00:00Z,2028-03-31T13:00:00Z,happens 1h earlier
    leap,Asia/Tokyo,wall,2028-02-29T09:00:00,1 of 2,unchanged,2028-02-29T00:00:00Z,2028-02-29T00:00:00Z,
    undated,America/New_York,wall,9999-12-31T00:00:00,1 of 1,unchanged,9999-12-31T05:00:00Z,9999-12-31T05:00:00Z,

    """
  with_examples(() => {
    write_file("booked", booked)
    expect run_command("old new booked --csv") == CommandResult { exit_code: 1, stdout: expected }
  })
}

test "a first date that doesn't fit BYDAY is refused" with scenarios {
  booked = """
    id,zone,pin,time,repeat
    pills,Asia/Tokyo,wall,2028-01-04 09:00,FREQ=DAILY;COUNT=10000
    physio,America/New_York,wall,2028-01-04 09:00,FREQ=WEEKLY;BYDAY=WE;COUNT=5

    """
  with_examples(() => {
    write_file("booked", booked)
    expect run_command("old new booked") == refused("booked:3: the first date doesn't fit BYDAY")
  })
}
