// Reads the appointments from CSV, and assesses each under both editions.
import csv
import ./calendar
import ./editions { Edition }
import ./problems { Problem }
import ./verdicts { Outcome, Pin }

pub data Appointment { id: Text, zone: Text, pin: Pin, outcome: Outcome }

// A report that left rows out could pass for a whole one, so one bad row refuses the file.
pub data BadRows { problems: List<Problem> }

const columns: List<Text> = ["id", "zone", "pin", "time"]

fn problem_at(reader: csv.Reader, message: Str) -> Problem {
  Problem { line: reader.line, message }
}

fn cell(reader: csv.Reader, column: Str) -> Str {
  reader.get(column) else panic("the header was checked")
}

// The pin is never guessed from how the time is written, and the two have to match.
fn read_pin(reader: csv.Reader) -> Pin {
  kind = cell(reader, "pin").trim()
  time = cell(reader, "time").trim()
  if kind.equals_no_case_ascii("wall") {
    wall = calendar.parse_wall_time(time) else fail problem_at(
      reader,
      "expected a wall time such as 2028-03-12 09:30, with no offset, but found \"{time}\"",
    )
    return :wall(wall)
  }

  if kind.equals_no_case_ascii("instant") {
    instant = calendar.parse_instant(time) else fail problem_at(
      reader,
      "expected an instant such as 2028-03-12T14:30Z or 2028-03-12T09:30-05:00, but found \"{time}\"",
    )
    return :instant(instant)
  }

  fail problem_at(reader, "expected the pin \"wall\" or \"instant\", but found \"{kind}\"")
}

fn assess_row(reader: csv.Reader, old_edition: Edition, new_edition: Edition) -> Appointment {
  id = cell(reader, "id")
  if id.is_blank() { fail problem_at(reader, "the id is blank") }
  pin = read_pin(reader)
  zone = cell(reader, "zone").trim()
  old_table = old_edition.zones.get(zone)
    else fail problem_at(reader, "the old edition has no zone \"{zone}\"")
  new_table = new_edition.zones.get(zone)
    else fail problem_at(reader, "the new edition has no zone \"{zone}\"")
  Appointment { id, zone, pin, outcome: verdicts.assess(pin, old_table, new_table) }
}

// Returns the appointments in the file's order, or fails with every bad row. Nothing is read past
// a mistake in the CSV itself, such as a stray quote.
pub fn assess_all(text: Str, old_edition: Edition, new_edition: Edition) -> List<Appointment> {
  var appointments = List<Appointment>(), problems = List<Problem>()
  {
    var reader = csv.named_reader(text, ',')
    reader.rename_columns(name => name.trim().lower_ascii())
    if columns.first_where(column => not reader.names.has(column)) is some(missing) {
      fail BadRows { problems: [problem_at(reader, "the header has no column \"{missing}\"")] }
    }

    while reader.next() {
      // Spreadsheets leave rows of nothing but commas.
      if reader.row.all(value => value.is_blank()) { continue }
      appointment = assess_row(reader, old_edition, new_edition) catch problem {
        problems.push(problem)
        continue
      }

      appointments.push(appointment)
    }
  } catch csv.ParseError(error) {
    problems.push(Problem { line: error.line, message: "{error.kind.message()}" })
  }

  if not problems.is_empty() { fail BadRows { problems } }
  appointments
}
