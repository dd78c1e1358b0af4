// Reads the rows of the appointments file, without judging their cells.
import csv
import system
import ./problems { Problem }

// Columns are numbered from 1, since a heading may be blank or shared.
pub data Column { number: Int, heading: Text }

// The cells that an appointment needs, as they were written, and the line on which they start.
// `repeat` and `except` are empty if the file has no such column.
pub data Row {
  line: Int,
  id: Text,
  zone: Text,
  pin: Text,
  time: Text,
  repeat: Text,
  except: Text,
  hidden_rule: Column?,         // the first other column whose cell has "FREQ=" in it
  multiline_cells: List<Text>,  // from any column
}

pub data Header { line: Int = 1, multiline_cells: List<Text> = [] }

// Nothing is read past a mistake in the header or in the CSV itself, such as a stray quote.
pub data Sheet { header: Header, rows: List<Row>, has_repeats: Bool, mistake: Problem? }

spec fn is_filled(record: [List<u8>]) -> Bool {
  any value in record {
    any char in utf8_chars(value) { not is_blank_char(char) }
  }
}

// The records of `text` as RFC 4180 reads it, apart from those that are all blank.
spec fn filled_records(text: [u8]) -> List<List<List<u8>>> {
  csv.table_of(text, ',').filter(record => is_filled(record))
}

// True if `text` has this cell anywhere, even in its header.
pub spec fn has_cell(text: [u8], cell: [u8]) -> Bool {
  any record in filled_records(csv.without_bom(text, true)) {
    any value in record { value == cell }
  }
}

pub spec fn has_several_lines(cell: [u8]) -> Bool { cell.has('\n') or cell.has('\r') }

spec fn is_csv(text: [u8]) -> Bool { csv.is_table(text, ',', system.no_limit) }

// True if the heading at `index` reads as `column`, and no other does.
spec fn is_only_place(index: Int, column: [u8], headings: [List<u8>]) -> Bool {
  0 <= index < headings.size
    and every i in 0..headings.size { (headings[i].trim().lower_ascii() == column) == (i == index) }
}

spec fn has_once(headings: [List<u8>], column: [u8]) -> Bool {
  any index: Int { is_only_place(index, column, headings) }
}

spec fn lacks(headings: [List<u8>], column: [u8]) -> Bool {
  every heading in headings { heading.trim().lower_ascii() != column }
}

spec fn has_its_columns(headings: [List<u8>]) -> Bool {
  has_once(headings, "id")
    and has_once(headings, "zone")
    and has_once(headings, "pin")
    and has_once(headings, "time")
    and (has_once(headings, "repeat") or lacks(headings, "repeat"))
    and (has_once(headings, "except") or lacks(headings, "except"))
}

pub spec fn has_repeat_column(text: [u8]) -> Bool {
  records = filled_records(csv.without_bom(text, true))
  records.size > 0 and not lacks(records[0], "repeat")
}

// True if `text` is CSV, and leaves no doubt about which cell of a row is which.
spec fn is_sound(text: [u8]) -> Bool {
  records = filled_records(text)
  is_csv(text)
    and records.size > 0
    and has_its_columns(records[0])
    and every record in records { record.size == records[0].size }
}

// True if `value` is what the record has under a heading that reads as `column`.
spec fn is_under(value: [u8], column: [u8], headings: [List<u8>], record: [List<u8>]) -> Bool {
  any i in 0..min(headings.size, record.size) {
    headings[i].trim().lower_ascii() == column and record[i] == value
  }
}

spec fn is_under_optional(
  value: [u8],
  column: [u8],
  headings: [List<u8>],
  record: [List<u8>],
) -> Bool {
  if lacks(headings, column) { value == "" } else { is_under(value, column, headings, record) }
}

spec fn is_ignored(heading: [u8]) -> Bool {
  name = heading.trim().lower_ascii()
  name != "id"
    and name != "zone"
    and name != "pin"
    and name != "time"
    and name != "repeat"
    and name != "except"
}

spec fn hides_rule(headings: [List<u8>], record: [List<u8>]) -> Bool {
  any i in 0..min(headings.size, record.size) {
    is_ignored(headings[i]) and record[i].lower_ascii().contains("freq=")
  }
}

// True if an ignored cell has "FREQ=" in it, in this row of those under the header of `text`.
pub spec fn hides_rule_in_row(text: [u8], index: Int) -> Bool {
  records = filled_records(csv.without_bom(text, true))
  0 <= index < records.size - 1 and hides_rule(records[0], records[index + 1])
}

// True if `kept` has just those cells of the record that have several lines.
spec fn are_multiline(kept: [Text], record: [List<u8>]) -> Bool {
  opaque
  (every cell in record {
    if has_several_lines(cell) {
      any one in kept { one == cell }
    }
  })
    and every one in kept {
      has_several_lines(one) and any cell in record { one == cell }
    }
}

spec fn is_copy(row: Row, headings: [List<u8>], record: [List<u8>]) -> Bool {
  is_under(row.id, "id", headings, record)
    and is_under(row.zone, "zone", headings, record)
    and is_under(row.pin, "pin", headings, record)
    and is_under(row.time, "time", headings, record)
    and is_under_optional(row.repeat, "repeat", headings, record)
    and is_under_optional(row.except, "except", headings, record)
    and (row.hidden_rule is not none) == hides_rule(headings, record)
    and are_multiline(row.multiline_cells, record)
}

// True if `rows` leaves out nothing that's under the header of `text`, and keeps its order.
pub spec fn has_every_row(rows: [Row], text: [u8]) -> Bool {
  records = filled_records(csv.without_bom(text, true))
  records.size == rows.size + 1
    and every i in 0..rows.size { is_copy(rows[i], records[0], records[i + 1]) }
}

pub spec fn has_header(header: Header, text: [u8]) -> Bool {
  records = filled_records(csv.without_bom(text, true))
  records.size > 0 and are_multiline(header.multiline_cells, records[0])
}

// Wherever a cell of several lines stands, the sheet has it.
pub proof fn keeps_multiline_cell(sheet: Sheet, text: [u8], cell: [u8]) {
  require has_header(sheet.header, text) and has_every_row(sheet.rows, text)
  require has_cell(text, cell) and has_several_lines(cell)

  claim (any kept in sheet.header.multiline_cells { kept == cell }) or any row in sheet.rows {
    any kept in row.multiline_cells { kept == cell }
  }
}

// Moves to the next row that isn't all blank, such as the rows of commas that spreadsheets leave.
fn next_filled(edit reader: csv.Reader) -> Bool {
  proved require is_plain(reader)
  spec before = (old reader).remaining()
  claim if succeeds {
    is_plain(reader) and is_csv(reader.remaining()) == is_csv(before)
  }

  claim if fails { not is_csv(before) }
  claim if succeeds and not result { is_csv(before) and filled_records(before).is_empty() }
  claim if succeeds and result {
    filled_records(before) == [reader.row] + filled_records(reader.remaining())
  }

  loop {
    invariant is_plain(reader) and is_csv(reader.remaining()) == is_csv(before)
    invariant filled_records(reader.remaining()) == filled_records(before)

    has_row = reader.next() catch error {
      fail Problem { line: error.line, message: "{error.kind.message()}" }
    }

    if not has_row { return false }
    if not reader.row.all(value => value.is_blank()) { return true }
  }
}

// True if the reader takes any CSV, with rows of any width.
spec fn is_plain(reader: csv.Reader) -> Bool {
  reader.separator_byte() == ','
    and not reader.is_exact()
    and not reader.has_failed()
    and reader.names.size == 0
    and reader.max_cells == system.no_limit
}

fn find_column(headings: [Text], column: Str, line: Int) -> Int {
  claim succeeds == has_once(headings, column)
  claim if succeeds { is_only_place(result, column, headings) }

  names = headings.map(heading => heading.trim().lower_ascii())
  index = names.find_where(name => name == column)
    else fail Problem { line, message: "the header has no column \"{column}\"" }
  if names[index + 1..].has(column) {
    fail Problem { line, message: "the header has more than one column \"{column}\"" }
  }

  index
}

fn find_optional_column(headings: [Text], column: Str, line: Int) -> Int? {
  claim succeeds == (has_once(headings, column) or lacks(headings, column))
  claim if succeeds { (result is none) == lacks(headings, column) }
  claim if succeeds and result is some(index) { is_only_place(index, column, headings) }

  if headings.all(heading => heading.trim().lower_ascii() != column) { return none }
  find_column(headings, column, line)
}

// The indexes below `count` that aren't in `used`, in order.
fn ignored_columns(count: Size, used: [Int?]) -> List<Int> {
  claim every i: Int { result.has(i) == (0 <= i < count and not used.has(i)) }

  var ignored = List<Int>()
  for index in 0..count {
    if not used.has(index) { ignored.push(index) }
  }

  ignored
}

// The index of each column in a row.
type Layout {
  id: Int,
  zone: Int,
  pin: Int,
  time: Int,
  repeat: Int?,
  except: Int?,
  ignored: List<Int>,
}

spec fn is_optional_place(index: Int?, column: [u8], headings: [List<u8>]) -> Bool {
  if index is some(found) {
    is_only_place(found, column, headings)
  } else {
    lacks(headings, column)
  }
}

spec fn Layout.fits(self, headings: [List<u8>]) -> Bool {
  is_only_place(@id, "id", headings)
    and is_only_place(@zone, "zone", headings)
    and is_only_place(@pin, "pin", headings)
    and is_only_place(@time, "time", headings)
    and is_optional_place(@repeat, "repeat", headings)
    and is_optional_place(@except, "except", headings)
    and every i: Int {
      @ignored.has(i) == (0 <= i < headings.size and is_ignored(headings[i]))
    }
}

fn read_layout(headings: [Text], line: Int) -> Layout {
  claim succeeds == has_its_columns(headings)
  claim if succeeds { result.fits(headings) }

  id = find_column(headings, "id", line)
  zone = find_column(headings, "zone", line)
  pin = find_column(headings, "pin", line)
  time = find_column(headings, "time", line)
  repeat = find_optional_column(headings, "repeat", line)
  except = find_optional_column(headings, "except", line)
  ignored = ignored_columns(headings.size, [id, zone, pin, time, repeat, except])
  Layout { id, zone, pin, time, repeat, except, ignored }
}

fn find_hidden_rule(headings: [Text], ignored: [Int], cells: [Text]) -> Column? {
  proved require cells.size == headings.size
  proved require every i: Int {
    ignored.has(i) == (0 <= i < headings.size and is_ignored(headings[i]))
  }

  claim (result is not none) == hides_rule(headings, cells)

  index = try ignored.first_where(at => cells[at].lower_ascii().contains("freq="))
  Column { number: index + 1, heading: headings[index].trim() }
}

fn multiline(cells: [Text]) -> List<Text> {
  claim are_multiline(result, cells)

  cells.filter(cell => cell.has('\n') or cell.has('\r'))
}

fn read_row(layout: Layout, headings: [Text], cells: [Text], line: Int) -> Row {
  proved require layout.fits(headings) and cells.size == headings.size
  claim is_copy(result, headings, cells)

  Row {
    line,
    id: cells[layout.id],
    zone: cells[layout.zone],
    pin: cells[layout.pin],
    time: cells[layout.time],
    repeat: if layout.repeat is some(index) { cells[index] } else { "" },
    except: if layout.except is some(index) { cells[index] } else { "" },
    hidden_rule: find_hidden_rule(headings, layout.ignored, cells),
    multiline_cells: multiline(cells),
  }
}

pub fn read(text: Str) -> Sheet {
  claim (result.mistake is none) == is_sound(csv.without_bom(text, true))
  claim if result.mistake is none { has_every_row(result.rows, text) }
  claim if result.mistake is none { result.has_repeats == has_repeat_column(text) }
  claim if result.mistake is none { has_header(result.header, text) }

  // A named reader won't do, since it judges the columns and the rows that are to be ignored.
  var reader = csv.reader(text, ','), rows = List<Row>(), has_repeats = false
  var header = Header {}
  {
    headings: List<Text> = if next_filled(edit reader) { copy reader.row } else { [] }
    layout = read_layout(headings, reader.line)
    has_repeats = layout.repeat is not none
    header = Header { line: reader.line, multiline_cells: multiline(headings) }

    spec records = filled_records(csv.without_bom(text, true))
    while next_filled(edit reader) {
      invariant rows.size < records.size
        and records[rows.size + 1..] == filled_records(reader.remaining())
      invariant every i in 0..=rows.size { records[i].size == headings.size }
      invariant every i in 0..rows.size { is_copy(rows[i], records[0], records[i + 1]) }

      cells = reader.row
      if cells.size != headings.size {
        fail Problem { line: reader.line, message: "{csv.ErrorKind.wrong_cell_count.message()}" }
      }

      rows.push(read_row(layout, headings, cells, reader.line))
    }
  } catch mistake {
    return Sheet { header, rows, has_repeats, mistake }
  }

  Sheet { header, rows, has_repeats, mistake: none }
}
