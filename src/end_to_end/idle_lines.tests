// Lines of the rules that never change anything.
import server/scenarios { CommandResult, run_command, write_file }
import /src/main { refused, with_examples, with_no_files }

test "an old rule that's left running is refused, even without appointments" with scenarios {
  forgotten = """
    zone America/New_York
      base -05:00
      save +01:00 on the first Sunday in April at 02:00 from 2020
      save +00:00 on the last Sunday in October at 02:00 from 2020
      save +01:00 on the second Sunday in March at 02:00 from 2028
      save +00:00 on the first Sunday in November at 02:00 from 2028

    """
  with_examples(() => {
    write_file("forgotten", forgotten)
    write_file("booked", "id,zone,pin,time\nvisit,America/New_York,wall,2028-11-01 09:00\n")
    expect run_command(each("old forgotten booked", "old forgotten", "forgotten new")) == refused(
      "forgotten:6: this line is idle: it never changes the saving, so end the line that gets "
        + "there before it, or remove it"
    )
  })
}

test "lines that make one change together, or a late start, aren't idle" with scenarios {
  paris = """
    zone Europe/Paris
      base +01:00
      save +01:00 on the last Sunday in March at 01:00 utc from 1981
      save +00:00 on the last Sunday in October at 01:00 utc from 1996

    """
  paris_until_2028 = """
    zone Europe/Paris
      base +01:00
      save +01:00 on the last Sunday in March at 01:00 utc from 1981 through 2028
      save +00:00 on the last Sunday in October at 01:00 utc from 1996 through 2028
      save +00:00 on October 29 at 01:00 utc in 2028

    """
  sao_paulo = """
    zone America/Sao_Paulo
      base -03:00
      save +00:00 on the third Sunday in February at 00:00 in 2019

    """
  booked = """
    id,zone,pin,time
    paris,Europe/Paris,wall,2029-07-02 09:00
    sao,America/Sao_Paulo,wall,2029-07-02 09:00

    """
  expected = """
    id,zone,pin,time,verdict,old,new,note
    paris,Europe/Paris,wall,2029-07-02T09:00:00,shifted,2029-07-02T07:00:00Z,2029-07-02T08:00:00Z,happens 1h later
    sao,America/Sao_Paulo,wall,2029-07-02T09:00:00,unchanged,2029-07-02T12:00:00Z,2029-07-02T12:00:00Z,

    """
  with_no_files(() => {
    write_file("old", paris + sao_paulo)
    write_file("new", paris_until_2028 + sao_paulo)
    write_file("booked", booked)
    expect run_command("old new booked --csv") == CommandResult { exit_code: 1, stdout: expected }
  })
}

test "a mistake in a later zone is named before an idle line" with scenarios {
  mistaken = """
    zone Asia/Tokyo
      base +09:00
      base +09:00 on May 1 at 00:00 in 2028
    zone Isle
      base +00:00
      save +01:00 on February 29 at 02:00 from 2028

    """
  with_examples(() => {
    write_file("new", mistaken)
    expect run_command("old new") == refused("new:6: there is no such date in 2029")
  })
}
