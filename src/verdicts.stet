// Decides what a new edition does to one appointment.
import ./calendar { Instant, WallTime }
import ./timeline { Occurrence, Timeline }

// The side of an appointment that's kept when the rules change.
pub type Pin = wall(WallTime) | instant(Instant)

// A wall time's year is that of its own clock, and an instant's is in UTC.
pub spec fn Pin.is_dated_by(self, year: Int) -> Bool {
  next_year = calendar.days_since_1970(year + 1, 1, 1) * 86_400
  match self {
    :wall(wall) => wall.seconds < next_year
    :instant(instant) => instant < next_year
  }
}

pub fn Pin.year(self) -> Int {
  claim @is_dated_by(result) and not @is_dated_by(result - 1)

  calendar.year_of(match self {
    :wall(wall) => wall.seconds
    :instant(instant) => instant
  })
}

// From the mildest to the worst.
pub table Verdict | label: Str {
  unchanged       | "unchanged"
  shifted         | "shifted"
  newly_ambiguous | "newly ambiguous"
  now_impossible  | "now impossible"
}

// An appointment happens at an instant if that keeps its pin.
spec fn happens_at(pin: Pin, zone: Timeline, instant: Int) -> Bool {
  match pin {
    :wall(wall) => zone.shows(wall, instant)
    :instant(pinned) => instant == pinned
  }
}

// True if `found` has just the instants at which it happens, in order and with their offsets.
spec fn lists_occurrences(found: [Occurrence], pin: Pin, zone: Timeline) -> Bool {
  (every one in found {
    happens_at(pin, zone, one.instant) and one.offset == zone.offset_at(one.instant)
  })
    and (every instant: Instant {
      if happens_at(pin, zone, instant) {
        any one in found { one.instant == instant }
      }
    })
    and (every j in 0..found.size {
      every i in 0..j { found[i].instant < found[j].instant }
    })
}

fn occurrences(pin: Pin, zone: Timeline) -> List<Occurrence> {
  claim lists_occurrences(result, pin, zone)

  match pin {
    :wall(wall) => zone.at_wall_time(wall)
    :instant(instant) => [zone.at_instant(instant)]
  }
}

// When the appointment happens under each edition.
pub data Outcome { verdict: Verdict, before: List<Occurrence>, after: List<Occurrence> }

pub fn assess(pin: Pin, old_zone: Timeline, new_zone: Timeline) -> Outcome {
  claim lists_occurrences(result.before, pin, old_zone)
  claim lists_occurrences(result.after, pin, new_zone)

  // The verdicts. Whatever is none of these three is shifted.
  claim (result.verdict is :now_impossible) == result.after.is_empty()
  claim (result.verdict is :newly_ambiguous) == (result.before.size <= 1 < result.after.size)
  claim (result.verdict is :unchanged) == (result.after.size > 0 and result.after == result.before)

  // A wall pin keeps its local time, and is called impossible only if the clock never shows it.
  claim if pin is :wall(wall) {
    (every one in result.after {
      one.instant + new_zone.offset_at(one.instant) == wall.seconds
    })
      and (result.verdict is :now_impossible)
        == not (any instant: Instant { new_zone.shows(wall, instant) })
  }

  // An instant pin keeps its instant, and is shifted exactly if the offsets differ there.
  claim if pin is :instant(instant) {
    result.after.size == 1
      and result.after[0].instant == instant
      and result.verdict
        == if old_zone.offset_at(instant) == new_zone.offset_at(instant) {
          Verdict.unchanged
        } else {
          Verdict.shifted
        }
  }

  // Nobody who is told "unchanged" turns up at the wrong time.
  claim if result.verdict is :unchanged {
    every instant: Instant {
      if happens_at(pin, old_zone, instant) or happens_at(pin, new_zone, instant) {
        happens_at(pin, old_zone, instant)
          and happens_at(pin, new_zone, instant)
          and old_zone.offset_at(instant) == new_zone.offset_at(instant)
      }
    }
  }

  before = occurrences(pin, old_zone)
  after = occurrences(pin, new_zone)
  verdict: Verdict = if after.is_empty() {
    :now_impossible
  } else if before.size <= 1 < after.size {
    :newly_ambiguous
  } else if after == before {
    :unchanged
  } else {
    :shifted
  }

  Outcome { verdict, before, after }
}
