// The proof of `compile` adds an era at each step, and shows that this leaves the past alone.
part of compiler

// True if the change is made at `limit` or before it.
spec fn History.is_made(self, change: Change, limit: Int) -> Bool {
  any instant: Instant { instant <= limit and @makes(change, instant) }
}

spec fn History.then(self, start: Int, clocks: Clocks) -> History {
  opaque

  claim result.first == @first

  History { first: @first, eras: @eras + [Era { start, clocks }] }
}

proof fn new_era(history: History, start: Int, clocks: Clocks, instant: Int) {
  about history.then(start, clocks).at(instant)
  claim history.then(start, clocks).at(instant)
    == if instant < start { history.at(instant) } else { clocks }
}

// True if `lines` has just the rules' lines that have had no effect, up to and including `now`.
spec fn History.leaves_idle(
  self,
  lines: Set<Int>,
  rules: [Rule],
  late_start: Instant?,
  now: Int,
) -> Bool {
  opaque
  every rule in rules {
    lines.has(rule.line) == every change: Change {
      every instant: Instant {
        if change.line == rule.line and is_called_for(change, rules) and instant <= now {
          not @has_effect(change, instant, late_start)
        }
      }
    }
  }
}

// A step leaves the past alone, so the only new effects are those of its own changes.
proof fn idle_after_step(
  history: History,
  now: Int,
  lines: Set<Int>,
  late_start: Instant?,
  step: Step,
  before: Clocks,
  after: Clocks,
  rules: [Rule],
  next_lines: Set<Int>,
  next_late_start: Instant?,
) {
  spec next = history.then(step.at, after)

  require now < step.at and history.leaves_idle(lines, rules, late_start, now)
  require every instant: Instant {
    if instant >= now { history.at(instant) == before }
  }

  require next_late_start == late_start or late_start is none and next_late_start == step.at
  require every change in step.changes {
    is_called_for(change, rules)
      and next.makes(change, step.at)
      and not history.is_made(change, now)
  }

  require every change: Change {
    if is_called_for(change, rules) {
      history.is_made(change, now) or step.changes.has(change) or change.due(before) > step.at
    }
  }

  require every line: Int {
    next_lines.has(line)
      == (lines.has(line) and not any change in step.changes {
        change.line == line and change.matters(step.at, before, next_late_start)
      })
  }

  claim next.leaves_idle(next_lines, rules, next_late_start, step.at)

  prove every change: Change {
    every instant: Instant {
      if instant <= now {
        next.makes(change, instant) == history.makes(change, instant)
      }
    }
  }

  prove every change: Change {
    every instant: Instant {
      if instant <= now {
        next.has_effect(change, instant, next_late_start)
          == history.has_effect(change, instant, late_start)
      }
    }
  }

  prove every change: Change {
    every instant: Instant {
      if now < instant <= step.at and is_called_for(change, rules) {
        next.first_makes(change, instant) == (instant == step.at and step.changes.has(change))
      }
    }
  }
}

// Once every change has been made, none can have an effect later.
proof fn idle_at_end(
  history: History,
  now: Int,
  lines: Set<Int>,
  rules: [Rule],
  late_start: Instant?,
) {
  require history.leaves_idle(lines, rules, late_start, now)
  require every change: Change {
    if is_called_for(change, rules) { history.is_made(change, now) }
  }

  claim every rule in rules {
    lines.has(rule.line) == history.is_idle(rule.line, rules, late_start)
  }
}
