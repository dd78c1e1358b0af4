import ./calendar { WallTime }

// The cells from "old" on, for an appointment at the wall time 0 that happens at these instants.
fn wall_cells(before: List<Int>, after: List<Int>) -> Text {
  outcome = Outcome {
    verdict: :shifted,
    before: before.map(instant => Occurrence { instant, offset: -instant }),
    after: after.map(instant => Occurrence { instant, offset: -instant }),
  }

  pin = Pin.wall(WallTime { seconds: 0 })
  row(Appointment { id: "a", zone: "A", pin, outcome })[5..].join("|").replace("1970-01-01T", "")
}

test wall_cells {
  [0], [0]         => "00:00:00Z|00:00:00Z|"
  [0], [5400]      => "00:00:00Z|01:30:00Z|happens 1h30m later"
  [1], [0]         => "00:00:01Z|00:00:00Z|happens 1s earlier"
  [0], []          => "00:00:00Z|none|the clock skips this time"
  [0], [0, 60]     => "00:00:00Z|00:00:00Z or 00:01:00Z|the clock repeats this time"
  [], []           => "none|none|was already impossible"
  [], [0]          => "none|00:00:00Z|was impossible"
  [0, 60], [0]     => "00:00:00Z or 00:01:00Z|00:00:00Z|was ambiguous"
  [0, 60], [0, 60] => "00:00:00Z or 00:01:00Z|00:00:00Z or 00:01:00Z|still ambiguous"
}
