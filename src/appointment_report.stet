// Writes the part of the report that's about appointments.
import csv
import unicode
import ./appointments { Appointment, Bookings }
import ./calendar { instant_text, local_text }
import ./findings { ListedDate }
import ./timeline { Occurrence }
import ./verdicts { Outcome, Pin, Verdict }

// Writes the side of an appointment that can move: a wall pin's instant, or an instant pin's local
// time.
fn reading(pin: Pin, one: Occurrence) -> Text {
  claim if pin is :wall(_) { result == instant_text(one.instant) }
  claim if pin is :instant(_) { result == local_text(one.instant, one.offset) }

  match pin {
    :wall(_) => instant_text(one.instant)
    :instant(_) => local_text(one.instant, one.offset)
  }
}

// An impossible time gets nothing that could be taken for a suggestion, and an ambiguous one gets
// all of its readings.
fn moving_side(pin: Pin, occurrences: [Occurrence]) -> Text {
  claim if occurrences.is_empty() {
    result == "none"
  } else {
    result == occurrences.map(one => reading(pin, one)).join(" or ")
  }

  // Nobody picks one reading for me, however many there are.
  claim every one in occurrences { result.contains(reading(pin, one)) }

  if occurrences.is_empty() { return "none" }
  if occurrences is [only] { return reading(pin, only) }  // Nearly all times happen once.
  readings = occurrences.map(one => reading(pin, one))
  readings.join(" or ")
}

// Writes a move as in "1h30m later".
fn distance(seconds: Int) -> Text {
  size = seconds.abs()
  var text = ""
  for (count, unit) in [(size / 3600, "h"), (size / 60 % 60, "m"), (size % 60, "s")] {
    if count > 0 { text.add("{count}{unit}") }
  }

  text + if seconds < 0 { " earlier" } else { " later" }
}

// Says what the verdict alone doesn't.
fn note(pin: Pin, outcome: Outcome) -> Text {
  match (outcome.before[..], outcome.after[..]) {
    ([], []) => "was already impossible"
    ([], _) => "was impossible"
    (_, []) => "the clock skips this time"
    ([was], [now]) => match pin {
      _ if was == now => ""
      :wall(_) => "happens {distance(now.instant - was.instant)}"
      :instant(_) => "{distance(now.offset - was.offset)} on the clock"
    }
    ([_], _) => "the clock repeats this time"
    (_, [_]) => "was ambiguous"
    else => "still ambiguous"
  }
}

// What one row of the report is about. Every series is reported, so one whose dates are all
// cancelled gets a row with no date.
data Entry { appointment: read Appointment, date: read ListedDate? }

spec fn row_count(appointments: [Appointment]) -> Int {
  appointments.sum(appointment => max(appointment.findings.listed.size, 1))
}

fn entries_of(appointments: [Appointment]) -> List<Entry> {
  // Each listed date comes once, in the file's order and then in its series' own.
  claim result.size == row_count(appointments)
  claim every i, appointment in appointments {
    every k, date in appointment.findings.listed {
      result.get(row_count(appointments[..i]) + k) is some(entry)
        and entry.appointment == appointment
        and entry.date == date
    }
  }

  // No appointment drops out of the report for want of a date.
  claim every i, appointment in appointments {
    if appointment.findings.listed.is_empty() {
      result.get(row_count(appointments[..i])) is some(entry)
        and entry.appointment == appointment
        and entry.date is none
    }
  }

  var entries = List<Entry>()
  for appointment in appointments {
    if appointment.findings.listed.is_empty() { entries.push(Entry { appointment, date: none }) }
    for date in appointment.findings.listed { entries.push(Entry { appointment, date }) }
  }

  entries
}

fn place(entry: Entry) -> Text {
  number = entry.date?.place else 0
  count = entry.appointment.findings.date_count
  match entry.appointment.kind {
    :single => ""
    :closed_series => "{number} of {count}"
    :open_series(_) => "{number} of {count}+"
  }
}

// One row of the report, or its header.
data Cells {
  id: Text,
  zone: Text,
  pin: Text,
  time: Text = "",
  series: Text,
  verdict: Text = "",
  before: Text = "",
  after: Text = "",
  note: Text = "",
}

// Only a file with a `repeat` column gets the column `series`.
fn Cells.in_order(take self, has_repeats: Bool) -> List<Text> {
  var ordered = List<Text>()
  ordered.reserve(8 + Int(has_repeats))
  ordered.append([@id, @zone, @pin, @time])
  if has_repeats { ordered.push(@series) }
  ordered.append([@verdict, @before, @after, @note])
  ordered
}

fn header(has_repeats: Bool) -> List<Text> {
  headings = Cells {
    id: "id",
    zone: "zone",
    pin: "pin",
    time: "time",
    series: "series",
    verdict: "verdict",
    before: "old",
    after: "new",
    note: "note",
  }

  headings.in_order(has_repeats)
}

fn pin_name(pin: Pin) -> Str {
  if pin is :wall(_) { "wall" } else { "instant" }
}

fn pinned_time(pin: Pin) -> Text {
  match pin {
    :wall(wall) => wall.text()
    :instant(instant) => instant_text(instant)
  }
}

fn row(entry: Entry, has_repeats: Bool) -> List<Text> {
  spec verdict_at = 4 + Int(has_repeats)
  claim result.size == header(has_repeats).size
  claim result[0] == entry.appointment.id and result[1] == entry.appointment.zone
  claim if has_repeats { result[4] == place(entry) }
  claim if entry.date is some(date) {
    match date.pin {
      :wall(wall) => result[2] == "wall" and result[3] == wall.text()
      :instant(instant) => result[2] == "instant" and result[3] == instant_text(instant)
    }
  }

  claim if entry.date is some(date) {
    result[verdict_at] == date.outcome.verdict.label
      and result[verdict_at + 1] == moving_side(date.pin, date.outcome.before)
      and result[verdict_at + 2] == moving_side(date.pin, date.outcome.after)
  }

  // A row with no date names no time, and doesn't say that anything moves.
  claim if entry.date is none {
    result[2] == (if entry.appointment.pin is :wall(_) { "wall" } else { "instant" })
      and result[3] == ""
      and result[verdict_at] == "unchanged"
      and result[verdict_at + 1] == ""
      and result[verdict_at + 2] == ""
  }

  var cells = Cells {
    id: entry.appointment.id,
    zone: entry.appointment.zone,
    pin: pin_name(entry.date?.pin else entry.appointment.pin),
    series: place(entry),
  }

  if entry.date is some(date) {
    cells.time = pinned_time(date.pin)
    cells.verdict = date.outcome.verdict.label
    cells.before = moving_side(date.pin, date.outcome.before)
    cells.after = moving_side(date.pin, date.outcome.after)
    cells.note = note(date.pin, date.outcome)
  } else {
    cells.verdict = Verdict.unchanged.label
    cells.note = "every date checked is cancelled"
  }

  cells.in_order(has_repeats)
}

fn summary(appointments: [Appointment]) -> Text {
  counts = Verdict.all.map(verdict => {
    count = appointments.count(appointment => appointment.findings.worst() == verdict)
    "{count.with_commas()} {verdict.label}"
  })

  "{appointments.size.with_noun("appointment", "appointments")}: {counts.join(", ")}"
}

fn horizon_line(appointments: [Appointment]) -> Text {
  for appointment in appointments {
    if appointment.kind is :open_series(horizon) {
      return "Open series were checked only through {horizon}.\n"
    }
  }

  ""
}

fn table_rows(bookings: Bookings) -> List<List<Text>> {
  spec entries = entries_of(bookings.appointments)
  claim result.size == entries.size + 1 and result[0] == header(bookings.has_repeats)
  claim every i, entry in entries { result[i + 1] == row(entry, bookings.has_repeats) }

  var rows: List<List<Text>> = [header(bookings.has_repeats)]
  for entry in entries_of(bookings.appointments) { rows.push(row(entry, bookings.has_repeats)) }
  rows
}

pub fn section(bookings: Bookings) -> Text {
  claim result.contains(unicode.format_table(table_rows(bookings), []))

  ending = "{summary(bookings.appointments)}\n{horizon_line(bookings.appointments)}"
  "Appointments\n{unicode.format_table(table_rows(bookings), [])}{ending}"
}

// Ids are written exactly as they came, so that a program can match them to its records.
pub fn as_csv(bookings: Bookings) -> Text {
  // A program that reads the CSV finds the header, and then each listed date's row once.
  spec table = csv.table_of(result, ',')
  claim table.size == entries_of(bookings.appointments).size + 1
  claim table[0] == header(bookings.has_repeats)
  claim every i, entry in entries_of(bookings.appointments) {
    table[i + 1] == row(entry, bookings.has_repeats)
  }

  names = header(bookings.has_repeats)
  entries = entries_of(bookings.appointments)
  var writer = csv.Writer.for_programs(',', line_ending: :lf)
  spec var written: List<List<Text>> = [names]
  writer.write_row(names)
  proof csv.written_table_grows(writer.pending_text(), "", written, 0, writer)
  for done, entry in entries {
    invariant written.size == done + 1 and written[0] == names
    invariant every i in 0..done { written[i + 1] == row(entries[i], bookings.has_repeats) }

    // The text so far reads back as the rows so far.
    invariant csv.is_written_table(writer.pending_text(), written, ',', false)

    spec before = writer.pending_text()
    cells = row(entry, bookings.has_repeats)
    writer.write_row(cells)
    spec written = written + [cells]
    proof csv.written_table_grows(writer.pending_text(), before, written, done + 1, writer)
  }

  proof csv.written_table_reads_back(writer.pending_text(), written, ',', false)
  writer.take_text()
}
