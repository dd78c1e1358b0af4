// Rows that a quote may have swallowed, and repeat rules in a column that's ignored.
import server/scenarios { CommandResult, run_command, write_file }
import /src/main { refused, with_examples }
import /src/messages { swallowed }

test "two ditto marks don't hide the row between them" with scenarios {
  in_last_column = """
    id,zone,pin,time,room
    a,America/New_York,wall,2028-01-10 09:00,Room 4
    b,America/New_York,wall,2028-02-10 09:00,"
    c,America/New_York,wall,2028-03-20 09:00,"

    """
  in_id = """
    id,zone,pin,time
    Lee,America/New_York,wall,2028-01-10 09:00
    ",America/New_York,Wall,2028-03-20 09:00
    ",America/New_York,wall,2028-07-10 09:00

    """
  with_examples(() => {
    write_file("booked", each(in_last_column, in_id))
    expect run_command("old new booked") == refused("booked:3: {swallowed}")
  })
}

test "a quote in the header doesn't hide the first row" with scenarios {
  booked = """
    id,zone,pin,time,"room
    a,America/New_York,wall,2028-03-20 09:00,"
    b,America/New_York,wall,2028-07-04 12:00,Room 4

    """
  with_examples(() => {
    write_file("booked", booked)
    expect run_command("old new booked") == refused("booked:1: {swallowed}")
  })
}

test "a repeat rule under another heading is refused" with scenarios {
  booked = """
    id,zone,pin,time,rrule
    physio,America/New_York,wall,2028-03-07 09:00,FREQ=WEEKLY;COUNT=3

    """
  with_examples(() => {
    write_file("booked", booked)
    expect run_command("old new booked") == refused(
      `booked:2: column 5 ("rrule") is ignored, but has a repeat rule, so remove it or head it `
        + `"repeat", with any cancelled days under "except"`
    )
  })
}

test "a swallowed row is named before a repeat rule under another heading" with scenarios {
  booked = """
    id,zone,pin,time,rrule,room
    a,America/New_York,wall,2028-01-10 09:00,FREQ=WEEKLY,"
    b,America/New_York,wall,2028-03-20 09:00,,"

    """
  with_examples(() => {
    write_file("booked", booked)
    expect run_command("old new booked") == refused("booked:2: {swallowed}")
  })
}

test "notes that only look a little like a row or a series are still ignored" with scenarios {
  booked = """
    id,zone,pin,time,repeat,notes
    painter,America/New_York,wall,2028-03-20 09:00,,"To paint:
    ceiling, wall, door"
    call,America/New_York,wall,2028-01-10 09:00,,"wall, America/New_York"
    physio,America/New_York,wall,2028-03-07 09:00,FREQ=WEEKLY;COUNT=2,was FREQ=DAILY

    """
  expected = """
    id,zone,pin,time,series,verdict,old,new,note
    painter,America/New_York,wall,2028-03-20T09:00:00,,shifted,2028-03-20T14:00:00Z,2028-03-20T13:00:00Z,happens 1h earlier
    call,America/New_York,wall,2028-01-10T09:00:00,,unchanged,2028-01-10T14:00:00Z,2028-01-10T14:00:00Z,
    physio,America/New_York,wall,2028-03-14T09:00:00,2 of 2,shifted,2028-03-14T14:00:00Z,2028-03-14T13:00:00Z,happens 1h earlier

    """
  with_examples(() => {
    write_file("booked", booked)
    expect run_command("old new booked --csv") == CommandResult { exit_code: 1, stdout: expected }
  })
}
