// zonediff OLD NEW [APPOINTMENTS]
//
// Only this module reads or prints. The others take text and return text.
import cli
import io
import system
import time
import ./appointment_report
import ./appointments { Bookings }
import ./calendar
import ./comparison { Years }
import ./editions { Edition }
import ./problems { Problem }
import ./zone_report

// A year on the command line, which is written as in the rules.
data WrittenYear { year: time.Year }

WrittenYear is Shown {
  fn text(self) -> Text { @year.zero_pad(4) }
}

WrittenYear is FromText {
  misfit = "must be a year of four digits"
  fn read(text: Str) -> WrittenYear? { WrittenYear { year: try calendar.parse_year(text) } }
}

// Compares two editions of time zone rules, and shows which appointments the new one moves.
data Options {
  old_rules: cli.File,  // the old edition of the rules
  new_rules: cli.File,  // the new edition
  appointments: cli.File?,  // a CSV file of id, zone, pin, time and maybe repeat and except
  first: WrittenYear = WrittenYear { year: 0 },  // the first year to list
  last: WrittenYear?,  // the last year to list, by default the one after those in the files
  horizon: WrittenYear?,  // the last year to check of a series that has no end
  tables: Bool,  // also list both transition tables
  csv: Bool,  // print only the appointments, as CSV
}
  where first.year <= (last else first).year, "--from is after --through",
    not csv or appointments is not none, "--csv needs APPOINTMENTS",
    not (csv and tables), "--csv can't be used with --tables"

Options is cli.Cli {
  old_rules as "OLD",
  new_rules as "NEW",
  appointments as "APPOINTMENTS",
  first as "--from YEAR",
  last as "--through YEAR",
  horizon as "--horizon YEAR"
}

const exit_affected: u8 = 1
const exit_bad_input: u8 = 2
const exit_lost_output: u8 = 3

// Stops the run before any of the report is printed.
type BadInput { messages: List<Text> }

fn bad_lines(file: cli.File, problems: [Problem]) -> BadInput {
  BadInput { messages: problems.map(problem => "{file.text()}:{problem.line}: {problem.message}") }
}

fn read_text(file: cli.File) -> Text {
  claim if succeeds {
    any io.read(path, _) returned bytes { path == file.path() and bytes == result.bytes }
  }

  bytes = io.read(file.path()) catch e { fail BadInput { messages: ["{e.unquoted()}"] } }
  if bytes.find_invalid_utf8() is some(at) {
    line = 1 + bytes[..at].count(byte => byte == '\n')
    fail bad_lines(file, [Problem { line, message: "this line isn't UTF-8 text" }])
  }

  bytes.into_text() else panic("it's all UTF-8")
}

spec fn is_read_from(edition: Edition, file: cli.File) -> Bool {
  any read_text(named) returned text {
    named == file and editions.read(text) returns found and identical(found, edition)
  }
}

fn read_edition(file: cli.File) -> Edition {
  claim if succeeds { is_read_from(result, file) }

  text = read_text(file)
  editions.read(text) catch problem { fail bad_lines(file, [problem]) }
}

// All that the files say.
type Inputs { old_edition: Edition, new_edition: Edition, bookings: Bookings }

fn read_inputs(options: Options) -> Inputs {
  // The files aren't mixed up, and every appointment is kept.
  claim if succeeds {
    is_read_from(result.old_edition, options.old_rules)
      and is_read_from(result.new_edition, options.new_rules)
  }

  claim if succeeds {
    match options.appointments {
      some(file) => any read_text(named) returned text {
        named == file
          and appointments.assess_all(
            text,
            result.old_edition,
            result.new_edition,
            options.horizon?.year,
          ) returns all
          and result.bookings == all
      }
      none => result.bookings.appointments.is_empty()
    }
  }

  old_edition = read_edition(options.old_rules)
  new_edition = read_edition(options.new_rules)
  file = options.appointments else return Inputs { old_edition, new_edition, bookings: Bookings {} }
  text = read_text(file)
  bookings = appointments.assess_all(
    text,
    old_edition,
    new_edition,
    options.horizon?.year,
  ) catch bad {
    fail bad_lines(file, bad.problems)
  }

  Inputs { old_edition, new_edition, bookings }
}

// True if neither edition names a later year, and no appointment's date before 9999 is in one.
spec fn Inputs.end_by(self, year: Int) -> Bool {
  @old_edition.last_named_year <= year
    and @new_edition.last_named_year <= year
    and every appointment in @bookings.appointments {
      if appointment.findings.last_year is some(last) { last <= year }
    }
}

fn Inputs.last_named_year(self) -> Int {
  claim @end_by(result) and not @end_by(result - 1)

  var last: Int = max(@old_edition.last_named_year, @new_edition.last_named_year)
  for appointment in @bookings.appointments {
    if appointment.findings.last_year is some(year) { last = max(last, year) }
  }

  last
}

// By default, the list goes one year past the files, to show the pattern that then repeats.
fn listed_years(options: Options, inputs: Inputs) -> Years {
  claim result.first == options.first.year
  claim if options.last?.year is some(last) {
    result.last == last
  } else {
    (result.last == 9999 or inputs.end_by(result.last - 1))
      and (result.last == options.first.year or not inputs.end_by(result.last - 2))
  }

  last = options.last?.year
    else (inputs.last_named_year() + 1).clamp(options.first.year, calendar.max_year)
  Years { first: options.first.year, last }
}

fn report(options: Options, inputs: Inputs) -> Text {
  claim if options.csv {
    result == appointment_report.as_csv(inputs.bookings)
  } else {
    range = listed_years(options, inputs)
    compared = comparison.compare(inputs.old_edition, inputs.new_edition, range)
    result.contains(zone_report.stretches_section(compared, range))
  }

  claim if not options.csv and options.appointments is not none {
    result.ends_with(appointment_report.section(inputs.bookings))
  }

  if options.csv { return appointment_report.as_csv(inputs.bookings) }
  years = listed_years(options, inputs)
  var sections = List<Text>()
  if options.tables {
    sections.push(zone_report.tables_section("old", inputs.old_edition, years))
    sections.push(zone_report.tables_section("new", inputs.new_edition, years))
  }

  zones = comparison.compare(inputs.old_edition, inputs.new_edition, years)
  sections.push(zone_report.stretches_section(zones, years))
  if options.appointments is not none { sections.push(appointment_report.section(inputs.bookings)) }

  sections.join("\n")
}

fn main() -> u8 {
  // What's printed is the report on the files that the command line names.
  claim before io.write_stdout(bytes) {
    any read_inputs(options) returned inputs { bytes == report(options, inputs) }
  }

  claim before read_inputs(given) {
    any cli.read<Options>(_, _, _, _, _) returned options { given == options }
  }

  claim io.write_stdout.calls.size <= 1

  // Once the files are read, 0 means that nothing moved, and 0 or 1 that the report was written.
  claim every read_inputs(_) returned inputs {
    if io.write_stdout returned _ {
      result
        == if every one in inputs.bookings.appointments { one.findings.worst() is :unchanged } {
          0
        } else {
          1
        }
    } else {
      result == 3
    }
  }

  claim cli.read failed _ or read_inputs called
  claim if read_inputs failed _ { result == 2 and io.write_stdout never called }

  options = cli.read<Options>("zonediff") catch e { return cli.report(e) }
  inputs = read_inputs(options) catch bad {
    for message in bad.messages { Log.line("zonediff: {system.unquoted_line(message)}") }
    return exit_bad_input
  }

  io.write_stdout(report(options, inputs)) catch e {
    return io.report(exit_lost_output, "zonediff: the output is incomplete: {e}")
  }

  is_affected = inputs.bookings.appointments.any(one => one.findings.worst() is not :unchanged)
  if is_affected { exit_affected } else { 0 }
}
