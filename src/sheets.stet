// Reads the rows of the appointments file, without looking at what their cells mean.
import csv
import system
import ./problems { Problem }

// The cells that an appointment needs, as they were written, and the line on which they start.
pub data Row { line: Int, id: Text, zone: Text, pin: Text, time: Text }

// Nothing is read past a mistake in the header or in the CSV itself, such as a stray quote.
pub data Sheet { rows: List<Row>, mistake: Problem? }

const columns: List<Text> = ["id", "zone", "pin", "time"]

spec fn is_filled(record: [List<u8>]) -> Bool {
  any value in record {
    any char in utf8_chars(value) { not is_blank_char(char) }
  }
}

// True if `value` is what the record has under a heading that reads as `column`.
spec fn is_under(value: [u8], column: [u8], header: [List<u8>], record: [List<u8>]) -> Bool {
  any i in 0..min(header.size, record.size) {
    header[i].trim().lower_ascii() == column and record[i] == value
  }
}

spec fn is_copy(row: Row, header: [List<u8>], record: [List<u8>]) -> Bool {
  is_under(row.id, "id", header, record)
    and is_under(row.zone, "zone", header, record)
    and is_under(row.pin, "pin", header, record)
    and is_under(row.time, "time", header, record)
}

// True if `rows` has one row for each of these records that isn't all blank, in their order.
spec fn are_copies(rows: [Row], header: [List<u8>], records: [List<List<u8>>]) -> Bool {
  filled = records.filter(record => is_filled(record))
  rows.size == filled.size and every i in 0..rows.size { is_copy(rows[i], header, filled[i]) }
}

// True if `rows` leaves out nothing that's under the header of `text`, as RFC 4180 reads it.
pub spec fn has_every_row(rows: [Row], text: [u8]) -> Bool {
  table = csv.table_of(csv.without_bom(text, true), ',')
  table.size > 0 and are_copies(rows, table[0], table[1..])
}

// The records of `text` as RFC 4180 reads it, apart from those that are all blank.
spec fn filled_records(text: [u8]) -> List<List<List<u8>>> {
  csv.table_of(csv.without_bom(text, true), ',').filter(record => is_filled(record))
}

// True if the heading at `index` reads as `column`, and no other does.
spec fn is_only_place(index: Int, column: [u8], header: [List<u8>]) -> Bool {
  0 <= index < header.size
    and every i in 0..header.size { (header[i].trim().lower_ascii() == column) == (i == index) }
}

spec fn has_once(header: [List<u8>], column: [u8]) -> Bool {
  any index: Int { is_only_place(index, column, header) }
}

// True if `text` is CSV, and leaves no doubt about which cell of a row is which.
spec fn is_sound(text: [u8]) -> Bool {
  records = filled_records(text)
  csv.is_table(csv.without_bom(text, true), ',', system.no_limit)
    and records.size > 0
    and has_once(records[0], "id")
    and has_once(records[0], "zone")
    and has_once(records[0], "pin")
    and has_once(records[0], "time")
    and every record in records { record.size == records[0].size }
}

fn cell(reader: csv.Reader, column: Str) -> Text {
  reader.get(column) else panic("the header was checked")
}

pub fn read(text: Str) -> Sheet {
  claim (result.mistake is none) == is_sound(text)
  claim if result.mistake is none { has_every_row(result.rows, text) }

  var rows = List<Row>()
  {
    var reader = csv.named_reader(text, ',')
    reader.rename_columns(name => name.trim().lower_ascii())
    if columns.first_where(column => not reader.names.has(column)) is some(missing) {
      message = "the header has no column \"{missing}\""
      return Sheet { rows, mistake: Problem { line: reader.line, message } }
    }

    // The file's records, and how many have been read, counting the header.
    spec table = csv.table_of(csv.without_bom(text, true), ',')
    spec var done = 1
    prove table.size > 0 and table[1..] == csv.table_of(reader.remaining(), ',')
    prove reader.names.size == table[0].size
      and every i in 0..reader.names.size { reader.names[i] == table[0][i].trim().lower_ascii() }
    while reader.next() {
      invariant 1 <= done <= table.size and table[done..] == csv.table_of(reader.remaining(), ',')
      invariant not reader.is_exact() and reader.separator_byte() == ','
      invariant reader.names.size == table[0].size
        and every i in 0..reader.names.size { reader.names[i] == table[0][i].trim().lower_ascii() }
      invariant are_copies(rows, table[0], table[1..done])

      spec record = table[done]
      prove reader.row.size == record.size
        and every i in 0..record.size { reader.row[i] == record[i] }
      prove table[1..done + 1] == table[1..done] + [record]
      spec done += 1

      // Spreadsheets leave rows of nothing but commas.
      if reader.row.all(value => value.is_blank()) { continue }
      row = Row {
        line: reader.line,
        id: cell(reader, "id"),
        zone: cell(reader, "zone"),
        pin: cell(reader, "pin"),
        time: cell(reader, "time"),
      }

      prove is_filled(record)
      prove is_copy(row, table[0], record)
      rows.push(row)
    }
  } catch csv.ParseError(error) {
    return Sheet { rows, mistake: Problem { line: error.line, message: "{error.kind.message()}" } }
  }

  Sheet { rows, mistake: none }
}
