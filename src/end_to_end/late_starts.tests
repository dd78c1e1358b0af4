// Zones whose rules end a saving that no line began.
import server/scenarios { CommandResult, run_command, write_file }
import /src/main { refused, with_no_files }
import /src/messages { starts_too_late }

// Sydney's rules from one year on, with a summer that ends in this month.
fn sydney(first_year: Int, month: Str) -> Text {
  """
    zone Australia/Sydney
      base +10:00
      save +01:00 on the first Sunday in October at 02:00 from {first_year}
      save +00:00 on the first Sunday in {month} at 03:00 from {first_year}

    """
}

const scan = "id,zone,pin,time\nscan,Australia/Sydney,wall,2028-03-20 09:00\n"

test "an appointment in a summer that no line began is refused" with scenarios {
  with_no_files(() => {
    write_file("old", sydney(2028, "April"))
    write_file("new", sydney(2028, "March"))
    write_file("booked", scan)
    expect run_command("old new booked")
      == refused("booked:2: {starts_too_late("old", "Australia/Sydney", 2028)}")
  })
}

test "rules that start a year earlier give verdicts, and another zone isn't held up"
    with scenarios {
  tokyo = "zone Asia/Tokyo\n  base +09:00\n"
  others = """
    first,Australia/Sydney,wall,2028-01-01 00:00
    feed,Australia/Sydney,instant,2028-01-01T00:00Z
    tea,Asia/Tokyo,wall,2027-03-20 09:00

    """
  expected = """
    Stretches where the editions disagree
    zone              from                  until                 old     new
    Australia/Sydney  2028-03-04T16:00:00Z  2028-04-01T16:00:00Z  +11:00  +10:00
    Australia/Sydney  2029-03-03T16:00:00Z  2029-03-31T16:00:00Z  +11:00  +10:00
    Australia/Sydney has 7,970 more stretches after 2029, from 2030-03-02T16:00:00Z.

    Appointments
    id     zone              pin      time                  verdict    old                        new                        note
    scan   Australia/Sydney  wall     2028-03-20T09:00:00   shifted    2028-03-19T22:00:00Z       2028-03-19T23:00:00Z       happens 1h later
    first  Australia/Sydney  wall     2028-01-01T00:00:00   unchanged  2027-12-31T13:00:00Z       2027-12-31T13:00:00Z
    feed   Australia/Sydney  instant  2028-01-01T00:00:00Z  unchanged  2028-01-01T11:00:00+11:00  2028-01-01T11:00:00+11:00
    tea    Asia/Tokyo        wall     2027-03-20T09:00:00   unchanged  2027-03-20T00:00:00Z       2027-03-20T00:00:00Z
    4 appointments: 3 unchanged, 1 shifted, 0 newly ambiguous, 0 now impossible

    """
  with_no_files(() => {
    write_file("old", sydney(2027, "April") + tokyo)
    write_file("new", sydney(2027, "March") + tokyo)
    write_file("booked", scan + others)
    expect run_command("old new booked") == CommandResult { exit_code: 1, stdout: expected }
  })
}

test "the edition that's named is the one that starts too late for the row" with scenarios {
  booked = """
    id,zone,pin,time
    good,Australia/Sydney,wall,2029-01-01 10:59:59
    early,Australia/Sydney,instant,2029-01-01T10:59:59+11:00

    """
  with_no_files(() => {
    write_file("old", sydney(2020, "April"))
    write_file("new", sydney(2028, "March"))
    write_file("booked", booked)
    expect run_command("old new booked --csv")
      == refused("booked:3: {starts_too_late("new", "Australia/Sydney", 2028)}")
  })
}

test "a zone whose first summer really begins in 2028 doesn't start late" with scenarios {
  first_summer = """
    zone Australia/Sydney
      base +10:00
      save +01:00 on the first Sunday in October at 02:00 from 2028
      save +00:00 on the first Sunday in April at 03:00 from 2029

    """
  expected = """
    id,zone,pin,time,verdict,old,new,note
    scan,Australia/Sydney,wall,2028-03-20T09:00:00,unchanged,2028-03-19T23:00:00Z,2028-03-19T23:00:00Z,
    party,Australia/Sydney,wall,2028-12-20T19:00:00,shifted,2028-12-20T09:00:00Z,2028-12-20T08:00:00Z,happens 1h earlier

    """
  with_no_files(() => {
    write_file("old", "zone Australia/Sydney\n  base +10:00\n")
    write_file("new", first_summer)
    write_file("booked", scan + "party,Australia/Sydney,wall,2028-12-20 19:00\n")
    expect run_command("old new booked --csv") == CommandResult { exit_code: 1, stdout: expected }
  })
}

test "the stretches of a zone that starts late follow its rules as written" with scenarios {
  expected = """
    Stretches where the editions disagree
    zone              from                  until                 old     new
    Australia/Sydney  2029-03-03T16:00:00Z  2029-03-31T16:00:00Z  +11:00  +10:00
    Australia/Sydney has 7,970 more stretches after 2029, from 2030-03-02T16:00:00Z.

    """
  with_no_files(() => {
    write_file("old", sydney(2028, "April"))
    write_file("new", sydney(2028, "March"))
    expect run_command("old new") == CommandResult { stdout: expected }
  })
}
