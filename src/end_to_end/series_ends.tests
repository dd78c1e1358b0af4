// Where a series ends: at an instant UNTIL, or at `--horizon`.
import server/scenarios { CommandResult, run_command, write_file }
import /src/main { refused, with_examples }

test "a wall date is within an instant UNTIL if either edition's clock has reached it"
    with scenarios {
  booked = """
    id,zone,pin,time,repeat
    course,America/New_York,wall,2028-03-07 09:00,FREQ=WEEKLY;UNTIL=20280321T130000Z
    short,America/New_York,wall,2028-03-07 09:00,FREQ=WEEKLY;UNTIL=20280321T125959Z
    feed,America/New_York,instant,2028-03-07T09:00-05:00,FREQ=WEEKLY;UNTIL=20280321T130000Z

    """
  expected = """
    id,zone,pin,time,series,verdict,old,new,note
    course,America/New_York,wall,2028-03-14T09:00:00,2 of 3,shifted,2028-03-14T13:00:00Z,2028-03-14T14:00:00Z,happens 1h later
    course,America/New_York,wall,2028-03-21T09:00:00,3 of 3,shifted,2028-03-21T13:00:00Z,2028-03-21T14:00:00Z,happens 1h later
    short,America/New_York,wall,2028-03-14T09:00:00,2 of 2,shifted,2028-03-14T13:00:00Z,2028-03-14T14:00:00Z,happens 1h later
    feed,America/New_York,instant,2028-03-14T14:00:00Z,2 of 2,shifted,2028-03-14T10:00:00-04:00,2028-03-14T09:00:00-05:00,1h earlier on the clock

    """
  with_examples(() => {
    write_file("booked", booked)
    expect run_command("new old booked --csv") == CommandResult { exit_code: 1, stdout: expected }
  })
}

test "an instant UNTIL keeps a date that either clock has reached, even if it's then put back"
    with scenarios {
  booked = """
    id,zone,pin,time,repeat
    a,America/New_York,wall,2028-10-22 01:30,FREQ=WEEKLY;INTERVAL=2;UNTIL=20281105T052959Z
    b,America/New_York,wall,2028-10-22 01:30,FREQ=WEEKLY;INTERVAL=2;UNTIL=20281105T053000Z
    c,America/New_York,wall,2028-10-22 01:30,FREQ=WEEKLY;INTERVAL=2;UNTIL=20281105T055959Z
    d,America/New_York,wall,2028-10-22 01:30,FREQ=WEEKLY;INTERVAL=2;UNTIL=20281105T060000Z
    e,America/New_York,wall,2028-11-05 01:30,FREQ=WEEKLY;INTERVAL=2;UNTIL=20281105T060000Z
    f,America/New_York,wall,2028-03-05 02:30,FREQ=WEEKLY;UNTIL=20280312T065959Z
    g,America/New_York,wall,2028-03-05 02:30,FREQ=WEEKLY;UNTIL=20280312T070000Z

    """
  repeated = "newly ambiguous,2028-11-05T06:30:00Z,2028-11-05T05:30:00Z or 2028-11-05T06:30:00Z,"
    + "the clock repeats this time"
  expected = """
    id,zone,pin,time,series,verdict,old,new,note
    a,America/New_York,wall,2028-10-22T01:30:00,1 of 1,unchanged,2028-10-22T05:30:00Z,2028-10-22T05:30:00Z,
    b,America/New_York,wall,2028-11-05T01:30:00,2 of 2,{repeated}
    c,America/New_York,wall,2028-11-05T01:30:00,2 of 2,{repeated}
    d,America/New_York,wall,2028-11-05T01:30:00,2 of 2,{repeated}
    e,America/New_York,wall,2028-11-05T01:30:00,1 of 1,{repeated}
    f,America/New_York,wall,2028-03-05T02:30:00,1 of 1,unchanged,2028-03-05T07:30:00Z,2028-03-05T07:30:00Z,
    g,America/New_York,wall,2028-03-12T02:30:00,2 of 2,now impossible,2028-03-12T07:30:00Z,none,the clock skips this time

    """
  with_examples(() => {
    write_file("booked", booked)
    expect run_command("old new booked --csv") == CommandResult { exit_code: 1, stdout: expected }
  })
}

test "--horizon ends just the open series, and the report says so" with scenarios {
  booked = """
    id,zone,pin,time,repeat
    checkup,America/New_York,wall,2027-03-20 09:00,FREQ=YEARLY
    standup,Asia/Tokyo,instant,2027-01-01T08:00+09:00,FREQ=DAILY;UNTIL=99991231T235959Z
    later,America/New_York,wall,2031-07-01 09:00,FREQ=MONTHLY
    audit,America/New_York,wall,2029-03-20 09:00,FREQ=YEARLY;COUNT=2

    """
  expected = """
    Stretches where the editions disagree
    zone              from                  until                 old     new
    America/New_York  2028-03-12T07:00:00Z  2028-04-02T07:00:00Z  -05:00  -04:00
    America/New_York  2028-10-29T06:00:00Z  2028-11-05T06:00:00Z  -05:00  -04:00
    America/New_York has 15,942 more stretches after 2028, from 2029-03-11T07:00:00Z.

    Appointments
    id       zone              pin      time                  series      verdict    old                        new                        note
    checkup  America/New_York  wall     2028-03-20T09:00:00   2 of 3+     shifted    2028-03-20T14:00:00Z       2028-03-20T13:00:00Z       happens 1h earlier
    checkup  America/New_York  wall     2029-03-20T09:00:00   3 of 3+     shifted    2029-03-20T14:00:00Z       2029-03-20T13:00:00Z       happens 1h earlier
    standup  Asia/Tokyo        instant  2026-12-31T23:00:00Z  1 of 1096+  unchanged  2027-01-01T08:00:00+09:00  2027-01-01T08:00:00+09:00
    later    America/New_York  wall     2031-07-01T09:00:00   1 of 1+     unchanged  2031-07-01T13:00:00Z       2031-07-01T13:00:00Z
    audit    America/New_York  wall     2029-03-20T09:00:00   1 of 2      shifted    2029-03-20T14:00:00Z       2029-03-20T13:00:00Z       happens 1h earlier
    audit    America/New_York  wall     2030-03-20T09:00:00   2 of 2      shifted    2030-03-20T14:00:00Z       2030-03-20T13:00:00Z       happens 1h earlier
    4 appointments: 2 unchanged, 2 shifted, 0 newly ambiguous, 0 now impossible
    Open series were checked only through 2029.

    """
  with_examples(() => {
    write_file("booked", booked)
    expect run_command("old new booked --horizon 2029 --through 2028")
      == CommandResult { exit_code: 1, stdout: expected }
  })
}

test "an open series needs --horizon" with scenarios {
  booked = """
    id,zone,pin,time,repeat
    picnic,America/New_York,wall,2028-07-04 12:00,
    physio,America/New_York,wall,2028-01-04 09:00,FREQ=WEEKLY

    """
  with_examples(() => {
    write_file("booked", booked)
    expect run_command("old new booked")
      == refused("booked:3: the series is open, so give --horizon YEAR to say how far to check it")
  })
}

test "unchanged series exit with 0, and only an open one brings up the horizon" with scenarios {
  (rule, place, ending) = each(
    ("FREQ=DAILY;COUNT=10000", "1 of 10000", ""),
    ("FREQ=DAILY", "1 of 1096+", "Open series were checked only through 2030.\n"),
  )
  with_examples(() => {
    write_file("booked", "id,zone,pin,time,repeat\na,Asia/Tokyo,wall,2028-01-01 10:00,{rule}\n")
    outcome = run_command("old new booked --horizon 2030")
    expect outcome.exit_code == 0 and outcome.stdout.contains("  {place}  unchanged  ")
    expect outcome.stdout.ends_with(
      "\n1 appointment: 1 unchanged, 0 shifted, 0 newly ambiguous, 0 now impossible\n{ending}"
    )
  })
}
