// One zone's transition table, and the two questions that it answers: what the offset is at an
// instant, and at which instants the clock shows a time.
import ./calendar { Instant, Offset, WallTime, max_offset }

// The offset that's in force from the instant `at` on.
pub data Transition { at: Instant, offset: Offset }

pub type Timeline { pub readonly initial: Offset, pub readonly transitions: List<Transition> = [] }
  claim every j in 0..@transitions.size {
    every i in 0..j { @transitions[i].at < @transitions[j].at }
  }

pub fn Timeline.new(initial: Offset) -> Timeline { Timeline { initial } }

// What a table means: the offset is that of the latest transition so far.
pub spec fn Timeline.offset_at(self, instant: Int) -> Int {
  match @transitions.find_last_where(transition => transition.at <= instant) {
    some(index) => @transitions[index].offset
    none => @initial
  }
}

// Sets the offset from `at` on. That adds no transition if it's the offset already.
pub fn Timeline.change(edit self, at: Instant, offset: Offset) {
  require @transitions.is_empty() or @transitions[@transitions.size - 1].at < at
  claim every instant: Instant {
    @offset_at(instant) == if instant < at { (old self).offset_at(instant) } else { offset }
  }

  if offset != (@transitions.last()?.offset else @initial) {
    @transitions.push(Transition { at, offset })
  }
}

// An offset, and the instant before which it's sure to stay in force.
pub data Span { offset: Offset, end: Instant }

// Returns the offset at `start`, and its end, which is the next transition or else `limit`.
pub fn Timeline.span(self, start: Instant, limit: Instant) -> Span {
  require start < limit
  claim start < result.end <= limit
  claim result.offset == @offset_at(start)
  claim every instant in start..result.end { @offset_at(instant) == result.offset }

  next = @transitions.partition_point(transition => transition.at <= start)
  Span {
    offset: if next == 0 { @initial } else { @transitions[next - 1].offset },
    end: if next == @transitions.size { limit } else { min(@transitions[next].at, limit) },
  }
}

// An instant and the offset in force at it, which together give the local time.
pub data Occurrence { instant: Instant, offset: Offset }

pub fn Timeline.at_instant(self, instant: Instant) -> Occurrence {
  claim result.instant == instant and result.offset == @offset_at(instant)

  Occurrence { instant, offset: @span(instant, instant + 1).offset }
}

pub spec fn Timeline.shows(self, wall: WallTime, instant: Int) -> Bool {
  instant + @offset_at(instant) == wall.seconds
}

// True if the clock has shown this time, or a later one, at or before `instant`.
pub spec fn Timeline.has_reached(self, seconds: Int, instant: Int) -> Bool {
  any earlier: Instant {
    earlier <= instant and earlier + @offset_at(earlier) >= seconds
  }
}

// The latest time that the clock has shown at or before `instant`. That's later than what it shows
// then, if it has just been put back.
pub fn Timeline.latest_shown(self, instant: Instant) -> Int {
  claim every seconds: Int { (seconds <= result) == @has_reached(seconds, instant) }

  // No two offsets are far enough apart for an earlier second to matter.
  var start = instant - 2 * max_offset
  var latest = instant + @at_instant(instant).offset
  while start < instant {
    invariant @has_reached(latest, instant) and latest >= instant + @offset_at(instant)
    invariant every earlier: Instant {
      if earlier < start { earlier + @offset_at(earlier) <= latest }
    }

    span = @span(start, instant)
    latest = max(latest, span.end - 1 + span.offset)
    start = span.end
  }

  latest
}

// Lists every time that the clock shows `wall`, earliest first. There's none if the clock skips
// it, and more than one if the clock is put back over it.
pub fn Timeline.at_wall_time(self, wall: WallTime) -> List<Occurrence> {
  claim every found in result {
    @shows(wall, found.instant) and found.offset == @offset_at(found.instant)
  }

  claim every instant: Instant {
    if @shows(wall, instant) {
      any found in result { found.instant == instant }
    }
  }

  claim every j in 0..result.size {
    every i in 0..j { result[i].instant < result[j].instant }
  }

  var occurrences = List<Occurrence>(), start = wall.seconds - max_offset
  limit = wall.seconds + max_offset + 1
  while start < limit {
    invariant every found in occurrences { found.instant < start }

    span = @span(start, limit)
    instant = wall.seconds - span.offset
    if start <= instant < span.end {
      occurrences.push(Occurrence { instant, offset: span.offset })
    }

    start = span.end
  }

  occurrences
}
