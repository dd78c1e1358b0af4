// The rows of single appointments, in the table and in `--csv`.
import server/scenarios { CommandResult, run_command, write_file }
import /src/main { refused, with_examples, with_no_files }

test "--csv prints only the appointments, with their ids intact" with scenarios {
  with_examples(() => {
    write_file("one", "id,zone,pin,time\n\"Ann, 007\",America/New_York,wall,2028-03-12 02:00\n")
    expected = """
      id,zone,pin,time,verdict,old,new,note
      "Ann, 007",America/New_York,wall,2028-03-12T02:00:00,now impossible,2028-03-12T07:00:00Z,none,the clock skips this time

      """
    expect run_command("old new one --csv") == CommandResult { exit_code: 1, stdout: expected }
    expect run_command("old new --csv") == refused("--csv needs APPOINTMENTS (see --help)")
  })
}

test "a spreadsheet's export is read, and its ids are written as they came" with scenarios {
  booked = "\u{feff},,,,\r\n"
    + "Time, Who ,PIN, Zone,ID\r\n"
    + "2028-03-20T09:00:00.000,Ann,Wall,America/New_York,\"Lee, 007\"\r\n"
    + ",,,,\r\n"
    + " 2028-07-04T09:00-05:00 ,Bo,INSTANT, America/New_York,=1+1\r\n"
  expected = """
    id,zone,pin,time,verdict,old,new,note
    "Lee, 007",America/New_York,wall,2028-03-20T09:00:00,shifted,2028-03-20T14:00:00Z,2028-03-20T13:00:00Z,happens 1h earlier
    =1+1,America/New_York,instant,2028-07-04T14:00:00Z,unchanged,2028-07-04T10:00:00-04:00,2028-07-04T10:00:00-04:00,

    """
  with_examples(() => {
    write_file("booked", booked)
    expect run_command("old new booked --csv") == CommandResult { exit_code: 1, stdout: expected }
  })
}

test "a time that the new rules repeat twice is reported with all three instants" with scenarios {
  with_no_files(() => {
    write_file("old", "zone A\nbase +02:00")
    write_file(
      "new",
      """
        zone A
          base +02:00
          base +01:00 on May 1 at 01:00 utc in 2028
          base +00:00 on May 1 at 02:00 utc in 2028
        """,
    )
    write_file("one", "id,zone,pin,time\na,A,wall,2028-05-01 02:30\n")
    instants = "2028-05-01T00:30:00Z or 2028-05-01T01:30:00Z or 2028-05-01T02:30:00Z"
    expect run_command("old new one").stdout.contains("  {instants}  ")
    expect run_command("old new one --csv").stdout
      .contains(",newly ambiguous,2028-05-01T00:30:00Z,{instants},")
  })
}

test "a note says if a time was already impossible or ambiguous" with scenarios {
  isle = """
    zone Isle
      base +00:00
      save +01:00 on March 26 at 02:00 in 2028
      save +00:00 on October 29 at 02:00 in 2028

    """
  booked = """
    id,zone,pin,time
    a,Isle,wall,2028-03-26 02:15
    b,Isle,wall,2028-03-26 02:30
    c,Isle,wall,2028-10-29 01:15
    d,Isle,wall,2028-10-29 01:30
    e,Isle,instant,2028-10-29T01:15Z

    """
  expected = """
    id,zone,pin,time,verdict,old,new,note
    a,Isle,wall,2028-03-26T02:15:00,now impossible,none,none,was already impossible
    b,Isle,wall,2028-03-26T02:30:00,shifted,none,2028-03-26T02:00:00Z,was impossible
    c,Isle,wall,2028-10-29T01:15:00,shifted,2028-10-29T00:15:00Z or 2028-10-29T01:15:00Z,2028-10-29T00:45:00Z,was ambiguous
    d,Isle,wall,2028-10-29T01:30:00,shifted,2028-10-29T00:30:00Z or 2028-10-29T01:30:00Z,2028-10-29T01:00:00Z or 2028-10-29T01:30:00Z,still ambiguous
    e,Isle,instant,2028-10-29T01:15:00Z,shifted,2028-10-29T01:15:00+00:00,2028-10-29T01:45:00+00:30,30m later on the clock

    """
  with_no_files(() => {
    write_file("old", isle)
    write_file("new", isle.replace("+01:00", "+00:30"))
    write_file("booked", booked)
    expect run_command("old new booked --csv") == CommandResult { exit_code: 1, stdout: expected }
  })
}
