import csv
import ./calendar { WallTime }
import ./messages { starts_too_late, swallowed }
import ./stories { Story }

const plain_old = "zone A\nbase +00:00\nzone Gone\nbase +00:00"
const plain_new = "zone A\nbase +01:00\nzone Added\nbase +00:00"
const late_zone = "\nzone Late\nbase +00:00\nsave +00:00 on May 1 at 00:00 in 2028"

fn read(text: Str, old_rules: Str = plain_old, new_rules: Str = plain_new) -> List<Appointment> {
  assess_all(text, editions.read(old_rules), editions.read(new_rules), horizon: none).appointments
}

fn refusals(text: Str, old_rules: Str = plain_old, new_rules: Str = plain_new) -> List<Text> {
  _ = read(text, old_rules, new_rules) catch BadRows(bad) {
    return bad.problems.map(problem => "{problem.line}: {problem.message}")
  }

  []
}

fn refusals_with_late_zone(text: Str) -> List<Text> {
  refusals(text, plain_old + late_zone, plain_new + late_zone)
}

test "a spreadsheet's export is read, whatever its other columns and their order" {
  found = read(
    "\u{feff}Time, Who ,PIN, Zone,ID\r\n"
      + "1970-01-01 00:01,Ann,Wall,A,\"a,1\"\r\n"
      + ",,,,\r\n"
      + " 1970-01-01T01:02+01:00 ,Bo,instant, A,b\r\n"
  )
  expect found.map(one => (one.id, one.findings.listed[0].pin))
    == [("a,1", :wall(WallTime { seconds: 60 })), ("b", :instant(120))]
  expect found[0].findings.listed[0].outcome.before[0].instant == 60
  expect found[0].findings.listed[0].outcome.after[0].instant == 60 - 3600
}

test "other columns are ignored even if they share a name" {
  others = each("name,name", "Notes,notes", " , ")
  expect refusals("id,zone,pin,time,{others}\na,A,wall,2028-01-01 10:00,x,y\n").is_empty()
}

test "a row of blank cells is skipped, however many it has and wherever it stands" {
  var lines: List<Text> = ["id,zone,pin,time", "a,A,wall,2028-01-01 10:00"]
  lines.insert(each(0..3), each(" ", ",", ",,,", ",,,,,"))
  expect read(lines.join("\n")).map(one => one.id) == ["a"]
}

test "rows that share an id are each kept" {
  row = "a,A,wall,2028-01-01 10:00\n"
  expect read("id,zone,pin,time\n{row}{row}").size == 2
}

test "a header with no rows is no appointments" { expect read("id,zone,pin,time\n").is_empty() }

test "a file without its header is refused" {
  expect refusals("") == [`1: the header has no column "id"`]
  expect refusals("id,zone,time\n") == [`1: the header has no column "pin"`]
  expect refusals("id,zone,pin,time,Time\n") == [`1: the header has more than one column "time"`]
}

test "every bad row is named" {
  expect refusals("""
    id,zone,pin,time
    ,A,wall,2028-01-01 10:00
    b,Gone,wall,2028-01-01 10:00
    c,Added,wall,2028-01-01 10:00
    good,A,wall,2028-01-01 10:00
    d,A,,2028-01-01 10:00
    e,A,wall,2028-01-01T10:00Z
    f,A,wall,2027-02-29 10:00
    g,A,instant,2028-01-01 10:00
    h,A,wall
    """)
    == [
      "2: the id is blank",
      `3: the new edition has no zone "Gone"`,
      `4: the old edition has no zone "Added"`,
      `6: expected the pin "wall" or "instant", but found ""`,
      `7: expected a wall time such as 2028-03-12 09:30, with no offset, but found "2028-01-01T10:00Z"`,
      `8: expected a wall time such as 2028-03-12 09:30, with no offset, but found "2027-02-29 10:00"`,
      `9: expected an instant such as 2028-03-12T14:30Z or 2028-03-12T09:30-05:00, but found "2028-01-01 10:00"`,
      "10: {csv.ErrorKind.wrong_cell_count.message()}",
    ]
}

test "a row with some blank cells is named, and one with only blank cells is skipped" {
  blank = each("", " ")
  id = each("a", blank)
  zone = each("A", blank)
  pin = each("wall", "instant", blank)
  time = each(if pin == "instant" { "2028-01-01T10:00Z" } else { "2028-01-01 10:00" }, blank)
  other = each("Ann", blank)
  text = "id,zone,pin,time,who\n{id},{zone},{pin},{time},{other}\n"
  if [id, zone, pin, time].all(value => value != blank) {
    expect read(text).size == 1
  } else if [id, zone, pin, time, other].all(value => value == blank) {
    expect read(text).is_empty()
  } else {
    expect refusals(text) is [only] and only.starts_with("2: ")
  }
}

test "a bad row's line counts blank lines, skipped rows and line breaks inside cells" {
  text = "\nid,zone,pin,time\n\n,,,\n\"a\nb\",A,wall,2028-01-01 10:00\n\"c\nd\",B,wall,2028-01-01 10:00\n"
  expect refusals(text) == [`7: the old edition has no zone "B"`]
}

test "a mistake in the CSV refuses the good rows before it too" {
  row = "a,A,wall,2028-01-01 10:00\n"
  expect refusals("id,zone,pin,time\n{row}\"{row}{row}")
    == ["3: {csv.ErrorKind.unclosed_quote.message()}"]
}

test "a file may have one repeat column, wherever it stands, and no more" {
  found = read(" Repeat ,id,zone,pin,time\nFREQ=DAILY;COUNT=3,a,A,wall,2028-01-01 10:00\n")
  expect found.map(one => one.findings.date_count) == [3]
  expect refusals("repeat,id,zone,pin,time,REPEAT\n")
    == [`1: the header has more than one column "repeat"`]
}

test "every bad series is named, with one message" {
  text = """
    id,zone,pin,time,repeat
    a,A,wall,2028-01-01 10:00,FREQ=DAILY;;COUNT=0
    good,Late,wall,2029-01-01 10:00,FREQ=DAILY;COUNT=2
    b,Late,wall,2028-12-31 10:00,FREQ=DAILY;COUNT=2
    c,Gone,wall,2028-01-01 10:00,FREQ=HOURLY
    d,A,instant,2028-01-03T20:00-05:00,FREQ=WEEKLY;BYDAY=TU
    e,A,wall,2028-01-04 10:00,FREQ=MONTHLY;BYDAY=2TU;COUNT=2
    f,A,wall,2028-01-01 10:00,FREQ=DAILY;UNTIL=20271231
    g,A,wall,0000-01-01 10:00,FREQ=DAILY;UNTIL=99981231
    h,A,wall,9999-12-31 10:00,FREQ=DAILY;UNTIL=99991231
    ,,,,FREQ=DAILY;COUNT=2
    """
  expect refusals_with_late_zone(text) == [
    "2: the repeat rule has an empty part",
    "4: {starts_too_late("old", "Late", 2028)}",
    `5: the new edition has no zone "Gone"`,
    "6: the first date doesn't fit BYDAY",
    "7: the first date doesn't fit BYDAY",
    "8: the first date is after UNTIL",
    "9: the series has more than 10,000 dates",
    "10: the series is open, so give --horizon YEAR to say how far to check it",
    "11: the id is blank",
  ]
}

test "a file may have one except column, even with no repeat column, and no more" {
  header = "id,zone,pin,time, EXCEPT "
  expect read("{header}\na,A,wall,2028-01-01 10:00, \n").size == 1
  expect refusals("{header}\na,A,wall,2028-01-01 10:00,2028-01-01\n")
    == [`2: "except" has to be blank for a single appointment`]
  expect refusals("{header},except\n") == [`1: the header has more than one column "except"`]
}

test "a bad except cell gets one message, and cancelling a date mends no bad series" {
  text = """
    id,zone,pin,time,repeat,except
    a,A,wall,2028-01-01 10:00,FREQ=DAILY;COUNT=2,"2028-01-01,,x"
    b,A,wall,2028-01-01 10:00, ,","
    c,A,wall,2028-01-01 10:00,FREQ=DAILY;UNTIL=20271231,x
    d,A,wall,2028-01-04 10:00,FREQ=MONTHLY;BYDAY=2TU;COUNT=2,2028-01-04
    good,A,wall,2028-01-01 10:00,FREQ=DAILY;UNTIL=20550518,2028-01-02
    e,A,wall,2028-01-01 10:00,FREQ=DAILY;UNTIL=20550519,2028-01-02
    f,Late,wall,2028-12-31 10:00,FREQ=DAILY;COUNT=2,2028-12-31
    ,,,,,2028-01-01
    """
  expect refusals_with_late_zone(text) == [
    `2: expected a day such as 2028-03-14 in "except", but found ""`,
    `3: "except" has to be blank for a single appointment`,
    "4: the first date is after UNTIL",
    "5: the first date doesn't fit BYDAY",
    "7: the series has more than 10,000 dates",
    "8: {starts_too_late("old", "Late", 2028)}",
    "9: the id is blank",
  ]
}

// The pin and the time of each kind of appointment, at a year's first second and at its last.
fn ends_of_year(year: Int) -> List<Text> {
  [
    "wall,{year}-01-01 00:00",
    "wall,{year}-12-31 23:59:59",
    "instant,{year - 1}-12-31T19:00-05:00",
    "instant,{year + 1}-01-01T10:59:59+11:00",
  ]
}

test "a row is refused just if an edition starts its zone late, in its year or after" (
  old_story: Story,
  new_story: Story,
) {
  late_years = [("old", old_story.late_year()), ("new", new_story.late_year())]
  var rows: List<Text> = ["id,zone,pin,time"], expected = List<Text>()
  for year in 2026..=2031 {
    blamed = late_years.first_where(one => one.1 is some(late) and year <= late)
    for pinned in ends_of_year(year) {
      rows.append(["b,B,{pinned}", "a,A,{pinned}"])
      if blamed is some((edition, some(late))) {
        expected.push("{rows.size}: {starts_too_late(edition, "A", late)}")
      }
    }
  }

  found = refusals(
    rows.join("\n"),
    "zone A\n{old_story.rules()}zone B\nbase +00:00",
    "zone B\nbase +00:00\nzone A\n{new_story.rules()}",
  )
  expect found == expected
}

// A file is drawn a row at a time, and its lines are counted as it's written.
table Filler   | cells: Str {
  empty        | ""
  space        | " "
  commas       | ",,,,"
  quoted_break | "\"\n\","
}

// Each row begins with a quoted note, which may run over several lines. These are the other cells.
table Header | cells: Str {
  sound      | "id,zone,pin,time"
  no_id      | "x,zone,pin,time"
  no_zone    | "id,x,pin,time"
  no_pin     | "id,zone,x,time"
  no_time    | "id,zone,pin,x"
  two_times  | "id,zone,pin,time,time"
}

table Booking   | cells: Str                      | stops_reading: Bool {
  good          | "a,A,wall,2028-01-01 10:00"     | false
  blank_id      | ",A,wall,2028-01-01 10:00"      | false
  only_old      | "a,Gone,wall,2028-01-01 10:00"  | false
  only_new      | "a,Added,wall,2028-01-01 10:00" | false
  starts_late   | "a,Late,wall,2028-01-01 10:00"  | false
  bad_pin       | "a,A,x,2028-01-01 10:00"        | false
  bad_wall_time | "a,A,wall,x"                    | false
  bad_instant   | "a,A,instant,x"                 | false
  too_narrow    | "a,A,wall"                      | true
  too_wide      | "a,A,wall,2028-01-01 10:00,x"   | true
}

type Fillers = List<Filler> where it.size <= 3
type BreakCount = Int where 0 <= it <= 2
data Layout { fillers: Fillers, note_breaks: BreakCount, is_cr_lf: Bool }
type DrawnRows = List<(Layout, Booking)> where it.size <= 6

// Adds the blank rows and then the row itself, and returns the line on which that starts.
fn add_row(edit text: Text, layout: Layout, cells: Str) -> Int {
  ending = if layout.is_cr_lf { "\r\n" } else { "\n" }
  for filler in layout.fillers { text.add(filler.cells + ending) }
  line = 1 + text.count("\n")
  text.add("\"note{ending.repeat(layout.note_breaks)}\",{cells}{ending}")
  line
}

fn refused_lines(text: Str) -> List<Int> {
  refusals_with_late_zone(text)
    .map(message => message.cut(':').0.to_int() else panic("a refusal begins with its line"))
}

test "whatever is wrong with a row's cells, the line on which it starts is named" (
  header_layout: Layout,
  bookings: DrawnRows,
) {
  var text = "", expected = List<Int>(), is_reading = true
  _ = add_row(edit text, header_layout, Header.sound.cells)
  for (layout, booking) in bookings {
    line = add_row(edit text, layout, booking.cells)
    if is_reading and booking is not :good { expected.push(line) }
    if booking.stops_reading { is_reading = false }
  }

  expect refused_lines(text) == expected
}

test "a wrong header is named by the line on which it starts" (layout: Layout, header: Header) {
  var text = ""
  line = add_row(edit text, layout, header.cells)
  _ = add_row(edit text, layout, Booking.good.cells)
  expect refused_lines(text) == if header is :sound { [] } else { [line] }
}

test "a stray quote or CR is named by its own line" (above: Layout, layout: Layout) {
  var text = ""
  _ = add_row(edit text, above, Header.sound.cells)
  _ = add_row(edit text, above, Booking.good.cells)
  for id in [`a"b`, `"a"b`, `"a`, "a\rb"] {
    var damaged = copy text
    line = add_row(edit damaged, layout, "{id},A,wall,2028-01-01 10:00")
    expect refused_lines(damaged) == [line + layout.note_breaks]
  }
}

table Heading    | written: Str {
  rrule          | "rrule"
  padded         | " RRULE "
  blank          | ""
  no_break_space | "repeat\u{a0}"
}

table Remark | written: Str                    | has_rule: Bool {
  empty      | ""                              | false
  near_miss  | "FREQ, frequency=2"             | false
  bare       | "FREQ=WEEKLY"                   | true
  prefixed   | "RRULE:COUNT=3;Freq=Daily"      | true
  unreadable | "été\nsee freq=fortnightly too" | true
}

data Extra { position: u8, heading: Heading, remark: Remark }
type Extras = List<Extra> where it.size <= 4

test "a single appointment is refused just for the first ignored cell with a rule" (
  extras: Extras,
  repeat: Bool?,
) {
  // Each column has a heading, a cell, and whether that's a rule which would be ignored.
  var columns: List<(Text, Text, Bool)> = [
    ("ID", "FREQ=1", false),
    ("zone", "A", false),
    ("pin", "wall", false),
    ("time", "2028-01-01 10:00", false),
  ]
  if repeat is some(is_series) {
    columns.push((" Repeat", if is_series { "FREQ=DAILY;COUNT=2" } else { " " }, false))
  }

  for extra in extras {
    column = ("{extra.heading.written}", "\"{extra.remark.written}\"", extra.remark.has_rule)
    columns.insert(Int(extra.position) % (columns.size + 1), column)
  }

  found = refusals("{columns.map(one => one.0).join(",")}\n{columns.map(one => one.1).join(",")}")
  if repeat != true and columns.find_where(one => one.2) is some(index) {
    expect found is [only]
      and only.starts_with("2: column {index + 1} (\"{columns[index].0.trim()}\") is ignored")
  } else {
    expect found.is_empty()
  }
}

type Field = id | zone | pin | time | repeat | room
type Ranks = [u8; 6]
type LineIndex = Int where 0 <= it <= 2
type Distance = Int where 1 <= it <= 2

// Ditto marks join the start of one line to the end of another, which may spoil it in other ways.
// A header is spared if the mark replaces "room", and comes after each heading that's needed.
fn spares_header(marked: Field, before_mark: [Field], is_series: Bool) -> Bool {
  marked is :room
    and [Field.id, :zone, :pin, :time].all(field => before_mark.has(field))
    and (before_mark.has(:repeat) or not is_series)
}

// A row is spared if the marked cell may hold any text, and its pin still suits its time.
fn spares_row(marked: Field, before_mark: [Field], lines_share_pin: Bool) -> Bool {
  time_stays_with_pin = before_mark.has(:pin) == before_mark.has(:time)
  marked is :id | :room and (lines_share_pin or time_stays_with_pin)
}

test "a pair of ditto marks is refused at the first, in any column and any order of columns" (
  ranks: Ranks,
  marked: Field,
  first: LineIndex,
  distance: Distance,
  is_series: Bool,
  is_cr_lf: Bool,
) {
  repeat = if is_series { "FREQ=DAILY;COUNT=2" } else { "" }
  header: List<Text> = Field.all.map(field => "{field.name}")
  wall: List<Text> = ["a", "A", "Wall", "2028-01-01 10:00", repeat, "Room 4"]
  instant: List<Text> = ["b", " A ", " instant", "2028-01-01T10:00Z", repeat, ""]
  var rows: List<List<Text>> = [header, wall, instant, wall, instant]
  rows[first][Int(marked)] = "\""
  rows[first + distance][Int(marked)] = "\""

  order = Field.all.sorted_by(field => ranks[Int(field)])
  lines = rows.map(row => order.map(field => row[Int(field)]).join(","))
  found = refusals(lines.join(if is_cr_lf { "\r\n" } else { "\n" }))
  expect found.size > 0 and found[0].starts_with("{first + 1}: ")

  before_mark = order[..order.find(marked) else panic("every field is in the order")]
  is_otherwise_good = if first == 0 {
    spares_header(marked, before_mark, is_series)
  } else {
    spares_row(marked, before_mark, lines_share_pin: distance == 2)
  }

  if is_otherwise_good { expect found == ["{first + 1}: {swallowed}"] }
}

table Piece | written: Str | is_pin: Bool = false {
  wall      | " wall"      | true
  instant   | "INSTANT\t"  | true
  prose     | "wall A"
  zone      | " A "
  lowercase | "a"
  only_old  | "Gone"
  only_new  | "Added"
}

table Separator | written: Str {
  comma         | ","
  lf            | "\n"
  cr_lf         | "\r\n"
  cr            | "\r"
}

type Pieces = List<(Piece, Separator)> where it.size <= 5

test "a cell is taken for a row just if it has several lines, a pin and a shared zone" (
  pieces: Pieces,
) {
  cell = pieces.map(((piece, separator)) => piece.written + separator.written).join("")
  is_bad = pieces.any(one => one.1 is not :comma)
    and pieces.any(one => one.0.is_pin)
    and pieces.any(one => one.0 is :zone)
  expect refusals("id,zone,pin,time,notes\na,A,wall,2028-01-01 10:00,\"{cell}\"\n")
    == if is_bad { ["2: {swallowed}"] } else { [] }
}

test "a row gets the message that it would anyway, or else a swallowed row's, or else a rule's" {
  both = "\"wall\nA\",FREQ=DAILY"
  text = """
    id,zone,pin,time,repeat,except,notes,rrule
    ,A,wall,2028-01-01 10:00,,,{both}
    a,A,wall,2028-01-01 10:00,,2028-01-01,{both}
    b,A,wall,2028-01-01 10:00,FREQ=DAILY;COUNT=2,x,{both}
    c,A,wall,2028-01-01 10:00,,,{both}
    d,A,wall,2028-01-01 10:00,FREQ=DAILY;COUNT=2,,{both}
    e,A,wall,2028-01-01 10:00,,2028-01-01,,FREQ=DAILY
    good,A,wall,2028-01-01 10:00,,,"wall\nB","A\nfloor"
    f,A,wall,2028-01-01 10:00,,,{both},x
    """
  expect refusals(text) == [
    "2: the id is blank",
    `4: "except" has to be blank for a single appointment`,
    `6: expected a day such as 2028-03-14 in "except", but found "x"`,
    "8: {swallowed}",
    "10: {swallowed}",
    `12: "except" has to be blank for a single appointment`,
    "16: {csv.ErrorKind.wrong_cell_count.message()}",
  ]
}

test "a header that swallows a row is named, and so are the bad rows under it" {
  text = """

    id,zone,pin,time,"room
    a,A,wall,2028-01-01 10:00,"
    ,A,wall,2028-01-01 10:00,
    """
  expect refusals(text) == ["2: {swallowed}", "4: the id is blank"]
}
