// Reads the appointments from CSV, and assesses each under both editions.
import time { Year }
import ./calendar
import ./cancellations
import ./compiler { CompiledZone }
import ./editions { Edition }
import ./findings { Findings }
import ./late_starts { is_in_doubt, starts_in_time }
import ./problems { Fault, Problem }
import ./repeats
import ./series { Series }
import ./sheets { Row }
import ./swallowed_rows { looks_like_row, swallows_row }
import ./timeline { Timeline }
import ./verdicts { Pin }

// An open series was checked only through the horizon.
pub type Kind = single | closed_series | open_series(horizon: Year)

// A series' `pin` is its first date, even if that's cancelled.
pub data Appointment { id: Text, zone: Text, pin: Pin, kind: Kind, findings: Findings }

// `has_repeats` is true if the file has a `repeat` column, even one that's all blank.
pub data Bookings { appointments: List<Appointment> = [], has_repeats: Bool = false }

// A report that left rows out could pass for a whole one, so one bad row refuses the file.
pub data BadRows { problems: List<Problem> }

// The pin that a row states, if its time is written as that kind of pin needs.
spec fn stated_pin(row: Row) -> Pin? {
  if row.pin.trim().equals_no_case_ascii("wall") {
    Pin.wall(try calendar.parse_wall_time(row.time.trim()))
  } else if row.pin.trim().equals_no_case_ascii("instant") {
    Pin.instant(try calendar.parse_instant(row.time.trim()))
  } else {
    none
  }
}

// The series that a row with this pin states, if its rule can be read.
spec fn stated_series(row: Row, pin: Pin) -> Series? {
  if repeats.read(row.repeat) returns repeat {
    match pin {
      :wall(first) => Series { repeat, first, fixed_offset: none }
      :instant(_) => {
        (first, offset) = try calendar.parse_time_and_offset(row.time.trim())
        Series { repeat, first, fixed_offset: offset }
      }
    }
  } else {
    none
  }
}

spec fn is_good(row: Row, old_edition: Edition, new_edition: Edition, horizon: Year?) -> Bool {
  not row.id.is_blank()
    and stated_pin(row) is some(pin)
    and old_edition.zones.get(row.zone.trim()) is some(old_zone)
    and new_edition.zones.get(row.zone.trim()) is some(new_zone)
    and starts_in_time(old_zone, pin)
    and starts_in_time(new_zone, pin)
    and not swallows_row(row.multiline_cells, old_edition, new_edition)
    and if row.repeat.is_blank() {
      row.except.is_blank() and row.hidden_rule is none
    } else {
      stated_series(row, pin) is some(stated)
        and stated.is_sound(old_zone.timeline, new_zone.timeline, horizon)
        and cancellations.is_sound(row.except)
    }
}

// True if the appointment is this row's, and was assessed under its own zone's two tables.
spec fn Appointment.is_from(
  self,
  row: Row,
  old_edition: Edition,
  new_edition: Edition,
  horizon: Year?,
) -> Bool {
  @id == row.id
    and @zone == row.zone.trim()
    and stated_pin(row) == @pin
    and old_edition.zones.get(@zone) is some(old_zone)
    and new_edition.zones.get(@zone) is some(new_zone)
    and if row.repeat.is_blank() {
      @kind is :single
        and @findings == findings.judge([@pin], Set(), old_zone.timeline, new_zone.timeline)
    } else {
      stated_series(row, @pin) is some(stated)
        and stated.dates(old_zone.timeline, new_zone.timeline, horizon) returns dates
        and cancellations.read(row.except) returns days
        and @findings
          == findings.judge(dates, stated.dates_on(days), old_zone.timeline, new_zone.timeline)
        and if stated.has_no_real_end() {
          @kind is :open_series(year) and horizon == year
        } else {
          @kind is :closed_series
        }
    }
}

// The pin is never guessed from how the time is written, and the two have to match.
fn read_pin(row: Row) -> Pin {
  claim if succeeds { stated_pin(row) == result } else { stated_pin(row) is none }

  kind = row.pin.trim()
  time = row.time.trim()
  if kind.equals_no_case_ascii("wall") {
    wall = calendar.parse_wall_time(time) else fail Fault {
      message: "expected a wall time such as 2028-03-12 09:30, with no offset, but found "
        + "\"{time}\"",
    }

    return :wall(wall)
  }

  if kind.equals_no_case_ascii("instant") {
    instant = calendar.parse_instant(time) else fail Fault {
      message: "expected an instant such as 2028-03-12T14:30Z or 2028-03-12T09:30-05:00, but "
        + "found \"{time}\"",
    }

    return :instant(instant)
  }

  fail Fault { message: "expected the pin \"wall\" or \"instant\", but found \"{kind}\"" }
}

fn find_zone(edition: Edition, name: Str, edition_name: Str) -> read CompiledZone {
  edition.zones.get(name)
    else fail Fault { message: "the {edition_name} edition has no zone \"{name}\"" }
}

// When an appointment happens, according to its row.
type Schedule { kind: Kind, dates: List<Pin>, cancelled: Set<Pin> }

fn single_schedule(row: Row, pin: Pin) -> Schedule {
  if not row.except.is_blank() {
    fail Fault { message: `"except" has to be blank for a single appointment` }
  }

  Schedule { kind: :single, dates: [pin], cancelled: Set() }
}

// An instant series repeats on the offset that its time is written with, which a Pin doesn't keep.
fn read_series(row: Row, pin: Pin) -> Series {
  claim if succeeds { stated_series(row, pin) == result } else { stated_series(row, pin) is none }

  repeat = repeats.read(row.repeat)
  if pin is :wall(first) { return Series { repeat, first, fixed_offset: none } }
  (first, offset) =
    calendar.parse_time_and_offset(row.time.trim()) else panic("the pin was read from it")
  Series { repeat, first, fixed_offset: offset }
}

// A fault in the rule or its dates is named before one in `except`.
fn series_schedule(
  row: Row,
  pin: Pin,
  old_zone: Timeline,
  new_zone: Timeline,
  horizon: Year?,
) -> Schedule {
  stated = read_series(row, pin)
  dates = stated.dates(old_zone, new_zone, horizon)
  cancelled = stated.dates_on(cancellations.read(row.except))
  kind: Kind = if stated.is_open() and horizon is some(year) {
    :open_series(year)
  } else {
    :closed_series
  }

  Schedule { kind, dates, cancelled }
}

// A repeat rule in an ignored column probably means a series, under a heading such as "rrule".
fn check_hidden_rule(row: Row) {
  column = row.hidden_rule else return
  fail Fault {
    message: "column {column.number} (\"{column.heading}\") is ignored, but has a repeat rule, so "
      + `remove it or head it "repeat", with any cancelled days under "except"`,
  }
}

fn assess_row(row: Row, old_edition: Edition, new_edition: Edition, horizon: Year?) -> Appointment {
  claim succeeds == is_good(row, old_edition, new_edition, horizon)
  claim if succeeds { result.is_from(row, old_edition, new_edition, horizon) }

  // No date of a series gets a row if it would be refused alone.
  claim if succeeds
      and old_edition.zones.get(result.zone) is some(old_zone)
      and new_edition.zones.get(result.zone) is some(new_zone) {
    every one in result.findings.listed {
      starts_in_time(old_zone, one.pin) and starts_in_time(new_zone, one.pin)
    }
  }

  // No instant gets a verdict while a saving that the rules leave out may be in force.
  claim if succeeds {
    every one in result.findings.listed {
      if one.pin is :instant(instant) {
        not is_in_doubt(old_edition.zones.get(result.zone), instant)
          and not is_in_doubt(new_edition.zones.get(result.zone), instant)
      }
    }
  }

  // Nobody is told about a date on a day that the row cancels.
  claim if succeeds and stated_series(row, result.pin) is some(stated) {
    every one in result.findings.listed {
      every day: Int {
        if stated.is_on(one.pin, day) { not cancellations.lists(row.except, day) }
      }
    }
  }

  // A bad row gets one message, from the first of these steps that fails.
  if row.id.is_blank() { fail Fault { message: "the id is blank" } }
  pin = read_pin(row)
  zone = row.zone.trim()
  old_zone = find_zone(old_edition, zone, "old")
  new_zone = find_zone(new_edition, zone, "new")
  late_starts.check(pin, old_zone, zone, "old")
  late_starts.check(pin, new_zone, zone, "new")
  schedule = if row.repeat.is_blank() {
    single_schedule(row, pin)
  } else {
    series_schedule(row, pin, old_zone.timeline, new_zone.timeline, horizon)
  }

  swallowed_rows.check(row.multiline_cells, old_edition, new_edition)
  if schedule.kind is :single { check_hidden_rule(row) }

  // If the rules start in time for a series' first date, they do for the rest.
  prove every date in schedule.dates {
    starts_in_time(old_zone, date) and starts_in_time(new_zone, date)
  }

  found = findings.judge(schedule.dates, schedule.cancelled, old_zone.timeline, new_zone.timeline)
  Appointment { id: row.id, zone, pin, kind: schedule.kind, findings: found }
}

// Returns the appointments in the file's order, or fails with every bad row. Nothing is read past
// a mistake in the CSV itself, such as a stray quote.
pub fn assess_all(
  text: Str,
  old_edition: Edition,
  new_edition: Edition,
  horizon: Year?,
) -> Bookings {
  spec file = sheets.read(text)
  spec bad_rows = file.rows.filter(row => not is_good(row, old_edition, new_edition, horizon))
  spec bad_header = if swallows_row(file.header.multiline_cells, old_edition, new_edition) {
    [file.header.line]
  } else {
    []
  }

  claim succeeds == (file.mistake is none and bad_header.is_empty() and bad_rows.is_empty())

  // Every row of the file is one appointment.
  claim if succeeds {
    sheets.has_every_row(file.rows, text)
      and result.has_repeats == sheets.has_repeat_column(text)
      and result.appointments.size == file.rows.size
      and every i, row in file.rows {
        result.appointments[i].is_from(row, old_edition, new_edition, horizon)
      }
  }

  // No series is taken for one visit because its rule is in a column that's ignored.
  claim if succeeds {
    every i, appointment in result.appointments {
      if appointment.kind is :single { not sheets.hides_rule_in_row(text, i) }
    }
  }

  // No row is lost inside another's quotes, or the header's.
  claim if succeeds {
    every cell: List<u8> {
      if sheets.has_cell(text, cell) and sheets.has_several_lines(cell) {
        not looks_like_row(cell, old_edition, new_edition)
      }
    }
  } by {
    sheets.keeps_multiline_cell(file, text, cell)
  }

  // A refusal names each bad row and no good one, and then any mistake in the CSV.
  claim if fails refusal {
    refusal.problems.map(problem => problem.line)
      == bad_header
        + bad_rows.map(row => row.line)
        + if file.mistake is some(mistake) { [mistake.line] } else { [] }
  }

  sheet = sheets.read(text)
  var appointments = List<Appointment>(), problems = List<Problem>()

  // Reading the sheet checks the header's columns, but knows no zones to look for in its cells.
  swallowed_rows.check(sheet.header.multiline_cells, old_edition, new_edition) catch fault {
    problems.push(fault.at(sheet.header.line))
  }

  for done, row in sheet.rows {
    invariant problems.map(problem => problem.line)
      == bad_header
        + sheet.rows[..done]
          .filter(one => not is_good(one, old_edition, new_edition, horizon))
          .map(one => one.line)
    invariant if problems.is_empty() {
      appointments.size == done and every i in 0..done {
        appointments[i].is_from(sheet.rows[i], old_edition, new_edition, horizon)
      }
    }

    appointment = assess_row(row, old_edition, new_edition, horizon) catch fault {
      problems.push(fault.at(row.line))
      continue
    }

    appointments.push(appointment)
  }

  if sheet.mistake is some(mistake) { problems.push(mistake) }
  if not problems.is_empty() { fail BadRows { problems } }
  Bookings { appointments, has_repeats: sheet.has_repeats }
}
