// Which years are listed, and how an option's year is written.
import server/scenarios { CommandResult, run_command, write_file }
import /src/main { example_stretches, refused, with_examples, with_no_files }

// The last year to list for one appointment, in a zone at +11:00 whose rules name these years.
fn last_listed(pinned: Str, rule_years: Str, flags: Str) -> Text {
  write_file("rules", "zone A\nbase +10:00\nbase +11:00 on May 1 at 00:00 {rule_years}")
  write_file("one", "id,zone,pin,time\na,A,{pinned}\n")
  title = copy run_command("rules rules one --tables{flags}").stdout.lines()[0]
  title.trim_prefix("Transitions in the old edition, through ")
}

table YearSign | written: Str {
  absent       | ""
  plus         | "+"
  minus        | "-"
}

type Digit = Int where 0 <= it <= 9
type Digits = List<Digit> where 1 <= it.size <= 5

test "--from and --through choose the years" with scenarios {
  with_examples(() => {
    expect run_command("old new --from 9999").stdout.lines()[2..] == [
      "America/New_York  9999-03-14T07:00:00Z  9999-04-04T07:00:00Z  -05:00  -04:00",
      "America/New_York  9999-10-31T06:00:00Z  9999-11-07T06:00:00Z  -05:00  -04:00",
      "America/New_York has 15,942 more stretches before 9999.",
    ]
    expect run_command("old new --through 2027").stdout.lines()[1..]
      == ["America/New_York has 15,944 more stretches after 2027, from 2028-03-12T07:00:00Z."]

    backward = run_command("old new --from 2030 --through 2029")
    expect backward.exit_code == 2 and backward.stderr.contains("--from is after --through")
  })
}

test "by default the list ends a year after the latest that any file names" with scenarios {
  // Each of these names the year 2040 in turn, and the rest name 2030.
  latest = each(0..5)
  years = List.filled_by(5, index => if index == latest { 2040 } else { 2030 })
  summer = "save +01:00 on May 1 at 00:00 from 2020\nsave +00:00 on June 1 at 00:00 from 2020"
  ending = "save +00:00 on June 1 at 00:00"
  with_no_files(() => {
    write_file(
      "old",
      "zone B\nbase +00:00\n{ending} from 2020 through {years[0]}\nzone A\nbase +00:00",
    )
    write_file(
      "new",
      "zone A\nbase +00:00\n{ending} from {years[1]}\n{ending} in {years[2]}\n{summer}",
    )
    write_file(
      "some",
      "id,zone,pin,time\na,A,wall,{years[3]}-12-31 23:59\nb,A,instant,{years[4]}-01-01T00:00Z\nc,A,wall,2025-01-01 00:00\n",
    )
    expect run_command("old new some").stdout.contains("A has 7,958 more stretches after 2041,")
  })
}

test "a late appointment extends the list, and no verdict depends on the list" with scenarios {
  with_examples(() => {
    write_file("late", "id,zone,pin,time\na,America/New_York,wall,2100-03-14 02:00\n")
    expect run_command("old new late").stdout.contains("2100-03-14T07:00:00Z  2100-04-04T07:00:00Z")
    expect run_command("old new late --through 2000").stdout.contains("1 now impossible")
  })
}

test "only an appointment in 9999 or later is left out of the years to list" with scenarios {
  (pinned, rule_years, flags, last) = each(
    ("wall,9998-12-31 23:59:59", "in 2028", "", "9999"),
    ("wall,9999-01-01 00:00", "in 2028", "", "2029"),
    ("instant,9999-01-01T10:59:59+11:00", "in 2028", "", "9999"),
    ("instant,9998-12-31T19:00-05:00", "in 2028", "", "2029"),
    ("instant,9999-12-31T23:59-05:00", "in 2028", "", "2029"),
    ("wall,9999-12-31 00:00", "from 2028 through 9999", "", "9999"),
    ("wall,9999-12-31 00:00", "in 2028", " --through 9999", "9999"),
    ("wall,9999-12-31 00:00", "in 2028", " --from 3000", "3000"),
  )
  with_no_files(() => { expect last_listed(pinned, rule_years, flags) == last })
}

test "a placeholder date keeps its row and its verdict, and counts in the exit code"
    with scenarios {
  april_to_october = """
    zone America/New_York
      base -05:00
      save +01:00 on the first Sunday in April at 02:00 from 2028
      save +00:00 on the last Sunday in October at 02:00 from 2028

    """
  march_to_november = """
    zone America/New_York
      base -05:00
      save +01:00 on the second Sunday in March at 02:00 from 2028
      save +00:00 on the first Sunday in November at 02:00 from 2028

    """
  booked = """
    id,zone,pin,time
    picnic,America/New_York,wall,2028-07-04 12:00
    undated,America/New_York,wall,9999-12-31 00:00
    last,America/New_York,instant,9999-12-31T23:59-05:00
    far,America/New_York,wall,9999-03-20 09:00

    """
  expected = """
    Appointments
    id       zone              pin      time                   verdict    old                        new                        note
    picnic   America/New_York  wall     2028-07-04T12:00:00    unchanged  2028-07-04T16:00:00Z       2028-07-04T16:00:00Z
    undated  America/New_York  wall     9999-12-31T00:00:00    unchanged  9999-12-31T05:00:00Z       9999-12-31T05:00:00Z
    last     America/New_York  instant  10000-01-01T04:59:00Z  unchanged  9999-12-31T23:59:00-05:00  9999-12-31T23:59:00-05:00
    far      America/New_York  wall     9999-03-20T09:00:00    shifted    9999-03-20T14:00:00Z       9999-03-20T13:00:00Z       happens 1h earlier
    4 appointments: 3 unchanged, 1 shifted, 0 newly ambiguous, 0 now impossible

    """
  with_no_files(() => {
    write_file("old", april_to_october)
    write_file("new", march_to_november)
    write_file("booked", booked)
    expect run_command("old new booked")
      == CommandResult { exit_code: 1, stdout: "{example_stretches}\n{expected}" }
  })
}

test "a series' dates lengthen the list, but for those in 9999" with scenarios {
  with_examples(() => {
    row = "a,Asia/Tokyo,wall,3999-06-01 10:00,FREQ=YEARLY;INTERVAL=3000;COUNT=3"
    write_file("booked", "id,zone,pin,time,repeat\n{row}\n")
    table = run_command("old new booked --from 6990").stdout
    expect table.contains("more stretches after 7000,") and table.contains("1 of 3")
  })
}

test "an option takes just the years that the rules do" (sign: YearSign, digits: Digits)
    with scenarios {
  year = sign.written + digits.map(digit => "{digit}").join("")
  with_no_files(() => {
    write_file("rules", "zone A\nbase +00:00\nbase +01:00 on May 1 at 00:00 in {year}")
    write_file("plain", "zone A\nbase +00:00")
    is_year = sign is :absent and digits.size == 4
    expect run_command("rules rules").exit_code == if is_year { 0 } else { 2 }
    for option in ["--from", "--through", "--horizon"] {
      expect run_command("plain plain {option} {year}")
        == if is_year {
          CommandResult { stdout: "The editions agree at every second.\n" }
        } else {
          refused("{option} must be a year of four digits (see --help)")
        }
    }
  })
}

test "a short year doesn't cut an open series down to its first date" with scenarios {
  booked = """
    id,zone,pin,time,repeat
    physio,America/New_York,wall,2028-01-04 09:00,FREQ=WEEKLY

    """
  with_examples(() => {
    write_file("booked", booked)
    expect run_command("old new booked --csv --horizon 30")
      == refused("--horizon must be a year of four digits (see --help)")
  })
}
