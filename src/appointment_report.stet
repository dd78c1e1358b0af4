// Writes the part of the report that's about appointments.
import csv
import unicode
import ./appointments { Appointment }
import ./calendar { instant_text, local_text }
import ./timeline { Occurrence }
import ./verdicts { Outcome, Pin, Verdict }

// Writes the side of an appointment that can move: a wall pin's instants, or an instant pin's local
// time. An impossible time gets nothing that could be taken for a suggestion.
fn moving_side(pin: Pin, occurrences: [Occurrence]) -> Text {
  if occurrences.is_empty() { return "none" }
  texts = occurrences.map(one => match pin {
    :wall(_) => instant_text(one.instant)
    :instant(_) => local_text(one.instant, one.offset)
  })

  texts.join(" or ")
}

// Writes a move as in "1h30m later".
fn distance(seconds: Int) -> Text {
  size = seconds.abs()
  var text = ""
  for (count, unit) in [(size / 3600, "h"), (size / 60 % 60, "m"), (size % 60, "s")] {
    if count > 0 { text.add("{count}{unit}") }
  }

  text + if seconds < 0 { " earlier" } else { " later" }
}

// Says what the verdict alone doesn't.
fn note(pin: Pin, outcome: Outcome) -> Text {
  match (outcome.before[..], outcome.after[..]) {
    ([], []) => "was already impossible"
    ([], _) => "was impossible"
    (_, []) => "the clock skips this time"
    ([was], [now]) => match pin {
      _ if was == now => ""
      :wall(_) => "happens {distance(now.instant - was.instant)}"
      :instant(_) => "{distance(now.offset - was.offset)} on the clock"
    }
    ([_], _) => "the clock repeats this time"
    (_, [_]) => "was ambiguous"
    else => "still ambiguous"
  }
}

fn row(appointment: Appointment) -> List<Text> {
  pin = appointment.pin
  outcome = appointment.outcome
  (kind, time) = match pin {
    :wall(wall) => ("wall", wall.text())
    :instant(instant) => ("instant", instant_text(instant))
  }

  [
    appointment.id,
    appointment.zone,
    kind,
    time,
    outcome.verdict.label,
    moving_side(pin, outcome.before),
    moving_side(pin, outcome.after),
    note(pin, outcome),
  ]
}

const header: List<Text> = ["id", "zone", "pin", "time", "verdict", "old", "new", "note"]

fn summary(appointments: [Appointment]) -> Text {
  counts = Verdict.all.map(verdict => {
    count = appointments.count(appointment => appointment.outcome.verdict == verdict)
    "{count.with_commas()} {verdict.label}"
  })

  "{appointments.size.with_noun("appointment", "appointments")}: {counts.join(", ")}"
}

pub fn section(appointments: [Appointment]) -> Text {
  var rows: List<List<Text>> = [header]
  for appointment in appointments { rows.push(row(appointment)) }
  "Appointments\n{unicode.format_table(rows, [])}{summary(appointments)}\n"
}

// Ids are written exactly as they came, so that a program can match them to its records.
pub fn as_csv(appointments: [Appointment]) -> Text {
  var writer = csv.Writer.for_programs(',', line_ending: :lf)
  writer.write_row(header)
  for appointment in appointments { writer.write_row(row(appointment)) }
  writer.take_text()
}
