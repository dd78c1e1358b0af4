// Files that are refused, and how the mistake is pointed out.
import server/scenarios { run_command, write_file }
import /src/main { example_appointments, old_rules, refused, with_examples, with_no_files }

type Position = Int where 0 <= it <= 500

test "rules that can't be read are refused, with the file and the line" with scenarios {
  with_examples(() => {
    write_file("bad", "zone A\nbase")
    expect run_command("old missing") == refused("missing: no such file or folder")
    expect run_command("bad new") == refused(
      "bad:2: expected a signed amount under a day, such as +01:00, but found the end of the line"
    )
  })
}

test "bad rows are all named, and nothing else is printed" with scenarios {
  with_examples(() => {
    write_file("bad", "id,zone,pin,time\n,,,x\na,Mars,wall,2028-01-01 00:00\n")
    expect run_command("old new bad")
      == refused("bad:2: the id is blank\nzonediff: bad:3: the old edition has no zone \"Mars\"")
  })
}

test "a row of the wrong width is named by its line, and not by its place" with scenarios {
  booked = """
    id,zone,pin,time,note

    a,Asia/Tokyo,wall,2028-03-20 09:00,"two
    lines"
    b,Asia/Tokyo,wall,2028-03-20 10:00,room 2, upstairs

    """
  with_no_files(() => {
    write_file("tokyo", "zone Asia/Tokyo\n  base +09:00\n")
    write_file("booked", booked)
    expect run_command("tokyo tokyo booked")
      == refused("booked:5: a row has a different number of cells than the header")
  })
}

test "a row that isn't UTF-8 is named" with scenarios {
  with_examples(() => {
    row = "a,Asia/Tokyo,wall,2028-01-01 10:00"
    write_file("bad", concat([
      "id,zone,pin,time,who\n{row},Ann\n{row},Jos",
      [0xe9],
      "\n{row},Bo\n",
    ]))
    expect run_command("old new bad") == refused("bad:3: this line isn't UTF-8 text")
  })
}

test "whichever byte of a file is damaged, a refusal says where to look" (
  is_rules: Bool,
  position: Position,
  byte: u8,
) with scenarios {
  var bytes = if is_rules { copy old_rules } else { copy example_appointments }
  at = position % bytes.size
  bytes[at] = byte
  with_examples(() => {
    write_file("bad", bytes)
    outcome = run_command(if is_rules { "bad new" } else { "old new bad" })
    expect outcome.exit_code <= 2 and (outcome.exit_code == 2) == (outcome.stderr != "")
    for message in outcome.stderr.lines() {
      expect message.strip_prefix("zonediff: bad:") is some(rest)
        and rest.cut(':').0.to_int() is not none
    }

    // The examples are ASCII, so such a byte is never part of a character.
    if byte >= 0x80 {
      line = 1 + bytes[..at].count(one => one == '\n')
      expect outcome == refused("bad:{line}: this line isn't UTF-8 text")
    }
  })
}
