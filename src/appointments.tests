import csv
import ./calendar { WallTime }

fn read(text: Str) -> List<Appointment> {
  assess_all(
    text,
    editions.read("zone A\nbase +00:00\nzone Gone\nbase +00:00"),
    editions.read("zone A\nbase +01:00\nzone Added\nbase +00:00"),
  )
}

fn refusals(text: Str) -> List<Text> {
  _ = read(text) catch BadRows(bad) {
    return bad.problems.map(problem => "{problem.line}: {problem.message}")
  }

  []
}

test "a spreadsheet's export is read, whatever its other columns and their order" {
  found = read(
    "\u{feff}Time, Who ,PIN, Zone,ID\r\n"
      + "1970-01-01 00:01,Ann,Wall,A,\"a,1\"\r\n"
      + ",,,,\r\n"
      + " 1970-01-01T01:02+01:00 ,Bo,instant, A,b\r\n"
  )
  expect found.map(one => (one.id, one.pin))
    == [("a,1", :wall(WallTime { seconds: 60 })), ("b", :instant(120))]
  expect found[0].outcome.before[0].instant == 60
  expect found[0].outcome.after[0].instant == 60 - 3600
}

test "other columns are ignored even if they share a name" {
  others = each("name,name", "Notes,notes", " , ")
  expect refusals("id,zone,pin,time,{others}\na,A,wall,2028-01-01 10:00,x,y\n").is_empty()
}

test "a row of blank cells is skipped, however many it has and wherever it stands" {
  var lines: List<Text> = ["id,zone,pin,time", "a,A,wall,2028-01-01 10:00"]
  lines.insert(each(0..3), each(" ", ",", ",,,", ",,,,,"))
  expect read(lines.join("\n")).map(one => one.id) == ["a"]
}

test "rows that share an id are each kept" {
  row = "a,A,wall,2028-01-01 10:00\n"
  expect read("id,zone,pin,time\n{row}{row}").size == 2
}

test "a header with no rows is no appointments" { expect read("id,zone,pin,time\n").is_empty() }

test "a file without its header is refused" {
  expect refusals("") == [`1: the header has no column "id"`]
  expect refusals("id,zone,time\n") == [`1: the header has no column "pin"`]
  expect refusals("id,zone,pin,time,Time\n") == [`1: the header has more than one column "time"`]
}

test "every bad row is named" {
  expect refusals("""
    id,zone,pin,time
    ,A,wall,2028-01-01 10:00
    b,Gone,wall,2028-01-01 10:00
    c,Added,wall,2028-01-01 10:00
    good,A,wall,2028-01-01 10:00
    d,A,,2028-01-01 10:00
    e,A,wall,2028-01-01T10:00Z
    f,A,wall,2027-02-29 10:00
    g,A,instant,2028-01-01 10:00
    h,A,wall
    """)
    == [
      "2: the id is blank",
      `3: the new edition has no zone "Gone"`,
      `4: the old edition has no zone "Added"`,
      `6: expected the pin "wall" or "instant", but found ""`,
      `7: expected a wall time such as 2028-03-12 09:30, with no offset, but found "2028-01-01T10:00Z"`,
      `8: expected a wall time such as 2028-03-12 09:30, with no offset, but found "2027-02-29 10:00"`,
      `9: expected an instant such as 2028-03-12T14:30Z or 2028-03-12T09:30-05:00, but found "2028-01-01 10:00"`,
      "10: {csv.ErrorKind.wrong_cell_count.message()}",
    ]
}

test "a row with some blank cells is named, and one with only blank cells is skipped" {
  blank = each("", " ")
  id = each("a", blank)
  zone = each("A", blank)
  pin = each("wall", "instant", blank)
  time = each(if pin == "instant" { "2028-01-01T10:00Z" } else { "2028-01-01 10:00" }, blank)
  other = each("Ann", blank)
  text = "id,zone,pin,time,who\n{id},{zone},{pin},{time},{other}\n"
  if [id, zone, pin, time].all(value => value != blank) {
    expect read(text).size == 1
  } else if [id, zone, pin, time, other].all(value => value == blank) {
    expect read(text).is_empty()
  } else {
    expect refusals(text) is [only] and only.starts_with("2: ")
  }
}

test "a bad row's line counts blank lines, skipped rows and line breaks inside cells" {
  text = "\nid,zone,pin,time\n\n,,,\n\"a\nb\",A,wall,2028-01-01 10:00\n\"c\nd\",B,wall,2028-01-01 10:00\n"
  expect refusals(text) == [`7: the old edition has no zone "B"`]
}

test "a mistake in the CSV refuses the good rows before it too" {
  row = "a,A,wall,2028-01-01 10:00\n"
  expect refusals("id,zone,pin,time\n{row}\"{row}{row}")
    == ["3: {csv.ErrorKind.unclosed_quote.message()}"]
}
