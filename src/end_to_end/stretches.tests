// The part of the report that's about zones: the stretches, and `--tables`.
import server/scenarios { CommandResult, run_command, write_file }
import /src/main { example_stretches, new_rules, old_rules, refused, with_examples, with_no_files }

test "a range of one year is the same as that year" with scenarios {
  one_summer = """
    zone America/New_York
      base -05:00
      save +01:00 on the first Sunday in April at 02:00 in 2028
      save +00:00 on the last Sunday in October at 02:00 in 2028

    """
  with_no_files(() => {
    write_file("old", one_summer)
    write_file("new", one_summer.replace("in 2028", "from 2028 through 2028"))
    expect run_command("old new")
      == CommandResult { stdout: "The editions agree at every second.\n" }
  })
}

test "zones come in the old edition's order, and those that one edition lacks are named"
    with scenarios {
  expected = """
    Stretches where the editions disagree
    zone              from                  until                 old        new
    Africa/Monrovia   the start of 0000     the end of 9999       -00:44:30  +00:00
    America/New_York  2029-03-11T07:00:00Z  2029-04-01T07:00:00Z  -05:00     -04:00
    America/New_York  2029-10-28T06:00:00Z  2029-11-04T06:00:00Z  -05:00     -04:00
    Gone is only in the old edition, so it wasn't compared.
    America/New_York has 2 more stretches before 2029.
    America/New_York has 15,940 more stretches after 2029, from 2030-03-10T07:00:00Z.
    Added is only in the new edition, so it wasn't compared.

    """
  with_no_files(() => {
    write_file("old", concat([
      "zone Gone\n  base +00:00\nzone Africa/Monrovia\n  base -00:44:30\n",
      old_rules,
    ]))
    write_file("new", concat([
      new_rules,
      "zone Added\n  base +00:00\nzone Africa/Monrovia\n  base +00:00\n",
    ]))
    expect run_command("old new --from 2029") == CommandResult { stdout: expected }
  })
}

test "--tables puts both tables before the stretches" with scenarios {
  with_examples(() => {
    sections = run_command("old new --tables").stdout.split_text("\n\n").list()
    expect sections.size == 3 and sections[2] == example_stretches
    expect sections[0].contains("2028-04-02T07:00:00Z  -04:00")
    expect sections[1].contains("2028-03-12T07:00:00Z  -04:00")
    expect run_command("old new booked --tables --csv")
      == refused("--csv can't be used with --tables (see --help)")
  })
}

test "--tables lists just the chosen years, with no transition where summer time becomes the base"
    with scenarios {
  yearly = """
    zone Example/City
      base +01:00
      save +01:00 on the last Sunday in March at 01:00 utc from 2020
      save +00:00 on the last Sunday in October at 02:00 standard from 2020

    """
  permanent = """
    zone Example/City
      base +01:00
      save +01:00 on the last Sunday in March at 01:00 utc from 2020 through 2029
      save +00:00 on the last Sunday in October at 03:00 from 2020 through 2029
      base +02:00 on October 28 at 03:00 in 2029

    """
  expected = """
    Transitions in the old edition, through 2030
    zone          from                  offset  clock before         clock after
    Example/City  at first              +01:00
    Example/City  2029-03-25T01:00:00Z  +02:00  2029-03-25T02:00:00  2029-03-25T03:00:00
    Example/City  2029-10-28T01:00:00Z  +01:00  2029-10-28T03:00:00  2029-10-28T02:00:00
    Example/City  2030-03-31T01:00:00Z  +02:00  2030-03-31T02:00:00  2030-03-31T03:00:00
    Example/City  2030-10-27T01:00:00Z  +01:00  2030-10-27T03:00:00  2030-10-27T02:00:00

    Transitions in the new edition, through 2030
    zone          from                  offset  clock before         clock after
    Example/City  at first              +01:00
    Example/City  2029-03-25T01:00:00Z  +02:00  2029-03-25T02:00:00  2029-03-25T03:00:00

    Stretches where the editions disagree
    zone          from                  until                 old     new
    Example/City  2029-10-28T01:00:00Z  2030-03-31T01:00:00Z  +01:00  +02:00
    Example/City  2030-10-27T01:00:00Z  2031-03-30T01:00:00Z  +01:00  +02:00
    Example/City has 7,969 more stretches after 2030, from 2031-10-26T01:00:00Z.

    """
  with_no_files(() => {
    write_file("old", yearly)
    write_file("new", permanent)
    expect run_command("old new --tables --from 2029 --through 2030")
      == CommandResult { stdout: expected }
  })
}
