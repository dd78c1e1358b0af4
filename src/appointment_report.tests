import ./calendar { WallTime }
import ./findings { Findings }

fn single(pin: Pin, outcome: Outcome) -> Appointment {
  listed: List<ListedDate> = [ListedDate { place: 1, pin, outcome }]
  Appointment {
    id: "a",
    zone: "A",
    pin,
    kind: :single,
    findings: Findings { listed, date_count: 1, last_year: 1970 },
  }
}

// The cells from "old" on, for an appointment at the wall time 0 that happens at these instants.
fn wall_cells(before: List<Int>, after: List<Int>) -> Text {
  outcome = Outcome {
    verdict: :shifted,
    before: before.map(instant => Occurrence { instant, offset: -instant }),
    after: after.map(instant => Occurrence { instant, offset: -instant }),
  }

  appointment = single(:wall(WallTime { seconds: 0 }), outcome)
  row(Entry { appointment, date: appointment.findings.listed[0] }, has_repeats: false)[5..]
    .join("|")
    .replace("1970-01-01T", "")
}

test wall_cells {
  [0], [0]         => "00:00:00Z|00:00:00Z|"
  [0], [5400]      => "00:00:00Z|01:30:00Z|happens 1h30m later"
  [1], [0]         => "00:00:01Z|00:00:00Z|happens 1s earlier"
  [0], []          => "00:00:00Z|none|the clock skips this time"
  [0], [0, 60]     => "00:00:00Z|00:00:00Z or 00:01:00Z|the clock repeats this time"
  [], []           => "none|none|was already impossible"
  [], [0]          => "none|00:00:00Z|was impossible"
  [0, 60], [0]     => "00:00:00Z or 00:01:00Z|00:00:00Z|was ambiguous"
  [0, 60], [0, 60] => "00:00:00Z or 00:01:00Z|00:00:00Z or 00:01:00Z|still ambiguous"
}

test "a time that happens three or four times is written with all of its instants" {
  expect wall_cells([0, 60, 120], [0, 60, 120, 180]).split('|').list() == [
    "00:00:00Z or 00:01:00Z or 00:02:00Z",
    "00:00:00Z or 00:01:00Z or 00:02:00Z or 00:03:00Z",
    "still ambiguous",
  ]
  expect wall_cells([0], [0, 60, 120])
    == "00:00:00Z|00:00:00Z or 00:01:00Z or 00:02:00Z|the clock repeats this time"
  expect wall_cells([0, 60, 120], [])
    == "00:00:00Z or 00:01:00Z or 00:02:00Z|none|the clock skips this time"
}

test "the summary counts each verdict under its own name" {
  var appointments = List<Appointment>()
  for (verdict, count) in [
    (Verdict.unchanged, 4),
    (:shifted, 3),
    (:newly_ambiguous, 2),
    (:now_impossible, 1),
  ] {
    outcome = Outcome { verdict, before: [], after: [] }
    appointments.grow_by(count, single(:instant(0), outcome))
  }

  expect summary(appointments)
    == "10 appointments: 4 unchanged, 3 shifted, 2 newly ambiguous, 1 now impossible"
}

test "a series with no date to list keeps its place in the report, and counts as unchanged" {
  moved = single(:instant(0), Outcome { verdict: :shifted, before: [], after: [] })
  (kind, place_cell) = each(
    (appointments.Kind.closed_series, "0 of 3"),
    (appointments.Kind.open_series(1970), "0 of 3+"),
  )
  nothing = Findings { listed: [], date_count: 3, last_year: none }
  emptied = Appointment { ..moved, id: "b", kind, findings: nothing }
  bookings = Bookings { appointments: [moved, emptied, moved], has_repeats: true }
  expect as_csv(bookings).lines() is [_, _, line, _]
    and line == "b,A,instant,,{place_cell},unchanged,,,every date checked is cancelled"
  expect summary(bookings.appointments).starts_with("3 appointments: 1 unchanged, 2 shifted,")
}
