// The days that an `except` cell cancels.
import server/scenarios { CommandResult, run_command, write_file }
import /src/calendar
import /src/main { example_stretches, new_rules, old_rules, refused, with_examples, with_no_files }

type Hour = Int where 0 <= it < 24
type Interval = Int where 1 <= it <= 30
type Choices = List<Bool> where 1 <= it.size <= 12

fn affected_lines(csv_report: Str) -> List<Text> {
  csv_report.lines()[1..].filter(line => not line.contains(",unchanged,")).map(line => "{line}")
}

test "a cancelled date gets no row, and the others keep their places" with scenarios {
  booked = """
    id,zone,pin,time,repeat,except
    physio,America/New_York,wall,2028-01-04 09:00,FREQ=WEEKLY;COUNT=52,2028-03-14
    picnic,America/New_York,wall,2028-07-04 12:00,,

    """
  expected = """
    Appointments
    id      zone              pin   time                 series    verdict    old                   new                   note
    physio  America/New_York  wall  2028-03-21T09:00:00  12 of 52  shifted    2028-03-21T14:00:00Z  2028-03-21T13:00:00Z  happens 1h earlier
    physio  America/New_York  wall  2028-03-28T09:00:00  13 of 52  shifted    2028-03-28T14:00:00Z  2028-03-28T13:00:00Z  happens 1h earlier
    physio  America/New_York  wall  2028-10-31T09:00:00  44 of 52  shifted    2028-10-31T14:00:00Z  2028-10-31T13:00:00Z  happens 1h earlier
    picnic  America/New_York  wall  2028-07-04T12:00:00            unchanged  2028-07-04T16:00:00Z  2028-07-04T16:00:00Z
    2 appointments: 1 unchanged, 1 shifted, 0 newly ambiguous, 0 now impossible

    """
  with_examples(() => {
    write_file("booked", booked)
    expect run_command("old new booked")
      == CommandResult { exit_code: 1, stdout: "{example_stretches}\n{expected}" }
  })
}

test "a cancelled date counts toward neither the verdict nor the years to list" with scenarios {
  booked = """
    Except,id,zone,pin,time,repeat
    2028-03-12,backup,America/New_York,wall,2028-03-11 02:30,FREQ=DAILY;COUNT=3
    2030-06-01,review,Asia/Tokyo,wall,2028-06-01 10:00,FREQ=YEARLY;COUNT=3

    """
  expected = """
    Stretches where the editions disagree
    zone              from                  until                 old     new
    America/New_York  2028-03-12T07:00:00Z  2028-04-02T07:00:00Z  -05:00  -04:00
    America/New_York  2028-10-29T06:00:00Z  2028-11-05T06:00:00Z  -05:00  -04:00
    America/New_York  2029-03-11T07:00:00Z  2029-04-01T07:00:00Z  -05:00  -04:00
    America/New_York  2029-10-28T06:00:00Z  2029-11-04T06:00:00Z  -05:00  -04:00
    America/New_York  2030-03-10T07:00:00Z  2030-04-07T07:00:00Z  -05:00  -04:00
    America/New_York  2030-10-27T06:00:00Z  2030-11-03T06:00:00Z  -05:00  -04:00
    America/New_York has 15,938 more stretches after 2030, from 2031-03-09T07:00:00Z.

    Appointments
    id      zone              pin   time                 series  verdict    old                   new                   note
    backup  America/New_York  wall  2028-03-13T02:30:00  3 of 3  shifted    2028-03-13T07:30:00Z  2028-03-13T06:30:00Z  happens 1h earlier
    review  Asia/Tokyo        wall  2028-06-01T10:00:00  1 of 3  unchanged  2028-06-01T01:00:00Z  2028-06-01T01:00:00Z
    2 appointments: 1 unchanged, 1 shifted, 0 newly ambiguous, 0 now impossible

    """
  with_examples(() => {
    write_file("booked", booked)
    expect run_command("old new booked") == CommandResult { exit_code: 1, stdout: expected }
  })
}

test "an open series on +2TU still counts its cancelled date" with scenarios {
  booked = """
    id,zone,pin,time,repeat,except
    board,America/New_York,wall,2028-01-11 18:00,FREQ=MONTHLY;BYDAY=+2TU,2028-03-14

    """
  expected = """
    id,zone,pin,time,series,verdict,old,new,note
    board,America/New_York,wall,2029-03-13T18:00:00,15 of 24+,shifted,2029-03-13T23:00:00Z,2029-03-13T22:00:00Z,happens 1h earlier

    """
  with_examples(() => {
    write_file("booked", booked)
    expect run_command("old new booked --csv --horizon 2029")
      == CommandResult { exit_code: 1, stdout: expected }
  })
}

test "cancelling dates takes out their rows, and changes no other date that moves" (
  hour: Hour,
  interval: Interval,
  is_cancelled: Choices,
) with scenarios {
  // The second start is before 1970, where days are counted below zero.
  start = calendar.start_of_year(each(2028, 1969)) + (70 * 24 + hour) * 3600
  times = List.filled_by(is_cancelled.size, index => {
    calendar.WallTime { seconds: start + index * interval * 86_400 }.text()
  })

  var days = List<Text>(), places = List<Text>()
  for index, shown in times {
    if not is_cancelled[index] { continue }
    days.push(shown[..10])
    places.push(",{index + 1} of {times.size},")
  }

  header = "id,zone,pin,time,repeat,except\n"
  rows = ["wall,{times[0]}", "instant,{times[0]}-11:00", "instant,{times[0]}+13:45"].map(
    pinned => "a,America/New_York,{pinned},FREQ=DAILY;INTERVAL={interval};COUNT={times.size},"
  )
  with_no_files(() => {
    write_file("old", old_rules.replace("2020", "1960"))
    write_file("new", new_rules.replace("2020 through", "1970 through"))
    write_file("whole", header + rows.join("\n"))
    write_file("thinned", header + rows.map(row => "{row}\"{days.join(",")}\"").join("\n"))
    expected = affected_lines(run_command("old new whole --csv").stdout)
      .filter(line => not places.any(place => line.contains(place)))
    thinned = run_command("old new thinned --csv")
    expect affected_lines(thinned.stdout) == expected
    expect thinned.exit_code == if expected.is_empty() { 0 } else { 1 }
  })
}

test "cancelled days may be stale, repeated or in any order, and leave the exit code at 0"
    with scenarios {
  booked = """
    id,zone,pin,time,repeat,except
    physio,America/New_York,wall,2028-02-29 09:00,FREQ=WEEKLY;COUNT=6,"2028-03-28, 2028-03-14,2028-03-21 ,2028-03-14,2028-03-15,2027-12-28"
    lesson,America/New_York,wall,2028-03-01 16:00,FREQ=WEEKLY;COUNT=2,2028-03-08

    """
  expected = """
    Appointments
    id      zone              pin   time                 series  verdict    old                   new                   note
    physio  America/New_York  wall  2028-02-29T09:00:00  1 of 6  unchanged  2028-02-29T14:00:00Z  2028-02-29T14:00:00Z
    lesson  America/New_York  wall  2028-03-01T16:00:00  1 of 2  unchanged  2028-03-01T21:00:00Z  2028-03-01T21:00:00Z
    2 appointments: 2 unchanged, 0 shifted, 0 newly ambiguous, 0 now impossible

    """
  with_examples(() => {
    write_file("booked", booked)
    expect run_command("old new booked")
      == CommandResult { exit_code: 0, stdout: "{example_stretches}\n{expected}" }
  })
}

test "cancelled days are read on the series' own clock" with scenarios {
  booked = """
    id,zone,pin,time,repeat,except
    call,America/New_York,instant,2028-03-11T21:00-05:00,FREQ=DAILY;COUNT=4,2028-03-13

    """
  expected = """
    id,zone,pin,time,series,verdict,old,new,note
    call,America/New_York,instant,2028-03-13T02:00:00Z,2 of 4,shifted,2028-03-12T21:00:00-05:00,2028-03-12T22:00:00-04:00,1h later on the clock
    call,America/New_York,instant,2028-03-15T02:00:00Z,4 of 4,shifted,2028-03-14T21:00:00-05:00,2028-03-14T22:00:00-04:00,1h later on the clock

    """
  with_examples(() => {
    write_file("booked", booked)
    expect run_command("old new booked --csv") == CommandResult { exit_code: 1, stdout: expected }
  })
}

test "if the first date is cancelled, the first that's left stands for an unchanged series"
    with scenarios {
  booked = """
    id,zone,pin,time,repeat,except
    physio,America/New_York,wall,2028-03-28 09:00,FREQ=WEEKLY;COUNT=3,2028-03-28

    """
  expected = """
    id,zone,pin,time,series,verdict,old,new,note
    physio,America/New_York,wall,2028-04-04T09:00:00,2 of 3,unchanged,2028-04-04T13:00:00Z,2028-04-04T13:00:00Z,

    """
  with_examples(() => {
    write_file("booked", booked)
    expect run_command("old new booked --csv") == CommandResult { stdout: expected }
  })
}

test "a series whose dates are all cancelled is still reported, with no date" with scenarios {
  booked = """
    id,zone,pin,time,repeat,except
    physio,America/New_York,wall,2028-03-14 09:00,FREQ=WEEKLY;COUNT=2,"2028-03-14,2028-03-21"
    later,America/New_York,instant,2040-03-20T09:00Z,FREQ=YEARLY,2040-03-20

    """
  expected = """
    Appointments
    id      zone              pin      time  series   verdict    old  new  note
    physio  America/New_York  wall           0 of 2   unchanged            every date checked is cancelled
    later   America/New_York  instant        0 of 1+  unchanged            every date checked is cancelled
    2 appointments: 2 unchanged, 0 shifted, 0 newly ambiguous, 0 now impossible
    Open series were checked only through 2028.

    """
  with_examples(() => {
    write_file("booked", booked)
    expect run_command("old new booked --horizon 2028")
      == CommandResult { stdout: "{example_stretches}\n{expected}" }
  })
}

test "rows with no date line up with one that has a date" with scenarios {
  booked = """
    id,zone,pin,time,repeat,except
    physio,America/New_York,wall,2028-03-14 09:00,FREQ=WEEKLY;COUNT=2,"2028-03-14,2028-03-21"
    swim,America/New_York,wall,2028-03-28 09:00,FREQ=WEEKLY;COUNT=3,2028-03-28
    later,America/New_York,instant,2040-03-20T09:00Z,FREQ=YEARLY,2040-03-20

    """
  expected = """
    Appointments
    id      zone              pin      time                 series   verdict    old                   new                   note
    physio  America/New_York  wall                          0 of 2   unchanged                                              every date checked is cancelled
    swim    America/New_York  wall     2028-04-04T09:00:00  2 of 3   unchanged  2028-04-04T13:00:00Z  2028-04-04T13:00:00Z
    later   America/New_York  instant                       0 of 1+  unchanged                                              every date checked is cancelled
    3 appointments: 3 unchanged, 0 shifted, 0 newly ambiguous, 0 now impossible
    Open series were checked only through 2028.

    """
  with_examples(() => {
    write_file("booked", booked)
    expect run_command("old new booked --horizon 2028")
      == CommandResult { stdout: "{example_stretches}\n{expected}" }
  })
}

test "a cancelled day that the calendar lacks is refused" with scenarios {
  booked = """
    id,zone,pin,time,repeat,except
    physio,America/New_York,wall,2028-01-04 09:00,FREQ=WEEKLY;COUNT=52,2028-03-14
    lesson,America/New_York,wall,2028-01-05 16:00,FREQ=WEEKLY;COUNT=52,"2028-03-15,2028-02-30"

    """
  with_examples(() => {
    write_file("booked", booked)
    expect run_command("old new booked")
      == refused(`booked:3: expected a day such as 2028-03-14 in "except", but found "2028-02-30"`)
  })
}

test "a single appointment can't have a cancelled day" with scenarios {
  booked = """
    id,zone,pin,time,repeat,except
    dentist,America/New_York,wall,2028-03-20 09:00,,2028-03-27

    """
  with_examples(() => {
    write_file("booked", booked)
    expect run_command("old new booked")
      == refused(`booked:2: "except" has to be blank for a single appointment`)
  })
}
