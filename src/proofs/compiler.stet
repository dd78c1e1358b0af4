// The proof of `compile` adds an era at each step, and shows that this leaves the past alone.
part of compiler

// True if the change is made at `limit` or before it.
spec fn History.is_made(self, change: Change, limit: Int) -> Bool {
  any instant: Instant { instant <= limit and @makes(change, instant) }
}

spec fn History.then(self, start: Int, clocks: Clocks) -> History {
  opaque

  claim result.first == @first

  History { first: @first, eras: @eras + [Era { start, clocks }] }
}

proof fn new_era(history: History, start: Int, clocks: Clocks, instant: Int) {
  about history.then(start, clocks).at(instant)
  claim history.then(start, clocks).at(instant)
    == if instant < start { history.at(instant) } else { clocks }
}

// True if `lines` has just the rules' lines that have had no effect, up to and including `now`.
spec fn History.leaves_idle(
  self,
  lines: Set<Int>,
  rules: [Rule],
  late_start: Instant?,
  now: Int,
) -> Bool {
  opaque
  every rule in rules {
    lines.has(rule.line) == every change: Change {
      every instant: Instant {
        if change.line == rule.line and is_called_for(change, rules) and instant <= now {
          not @has_effect(change, instant, late_start)
        }
      }
    }
  }
}

// True if `first_save` is the first time that the saving is set, up to and including `now`.
spec fn History.has_first_save(self, first_save: FirstSave?, rules: [Rule], now: Int) -> Bool {
  opaque
  (if first_save is some(first) {
    first.at <= now and @sets_save(rules, first.at) and @at(first.at).save == first.amount
  })
    and every instant: Instant {
      if instant < (first_save?.at else now + 1) { not @sets_save(rules, instant) }
    }
}

// How far `compile` has got: the history so far, the instant of its latest step, and the survey.
spec data Progress { history: History, now: Int, survey: Survey }

// True if `step` has just the changes that come next, and they leave the clocks as `after`.
spec fn Progress.leads_to(self, step: Step, after: Clocks, rules: [Rule]) -> Bool {
  @now < step.at
    and (every instant: Instant {
      if instant >= @now { @history.at(instant) == step.before }
    })
    and (every change in step.changes {
      is_called_for(change, rules)
        and @history.then(step.at, after).makes(change, step.at)
        and not @history.is_made(change, @now)
    })
    and every change: Change {
      if is_called_for(change, rules) {
        @history.is_made(change, @now)
          or step.changes.has(change)
          or change.due(step.before) > step.at
      }
    }
}

proof fn first_save_after_step(
  earlier: Progress,
  step: Step,
  after: Clocks,
  survey: Survey,
  rules: [Rule],
) {
  spec history = earlier.history
  spec now = earlier.now
  spec next = history.then(step.at, after)

  require earlier.leads_to(step, after, rules)
  require history.has_first_save(earlier.survey.first_save, rules, now)
  require survey.first_save == (earlier.survey.first_save else step.save_made())

  claim next.has_first_save(survey.first_save, rules, step.at)

  prove every change: Change {
    every instant: Instant {
      if instant <= now {
        next.makes(change, instant) == history.makes(change, instant)
      }
    }
  }
}

// A step leaves the past alone, so the only new effects are those of its own changes.
proof fn idle_after_step(
  earlier: Progress,
  step: Step,
  after: Clocks,
  survey: Survey,
  rules: [Rule],
) {
  spec history = earlier.history
  spec now = earlier.now
  spec next = history.then(step.at, after)
  spec late_start = earlier.survey.late_start()
  spec next_late_start = survey.late_start()

  require earlier.leads_to(step, after, rules)
  require history.leaves_idle(earlier.survey.idle_lines, rules, late_start, now)
  require next_late_start == late_start or late_start is none and next_late_start == step.at
  require every line: Int {
    survey.idle_lines.has(line)
      == (earlier.survey.idle_lines.has(line) and not any change in step.changes {
        change.line == line and change.matters(step.at, step.before, next_late_start)
      })
  }

  claim next.leaves_idle(survey.idle_lines, rules, next_late_start, step.at)

  prove every change: Change {
    every instant: Instant {
      if instant <= now {
        next.makes(change, instant) == history.makes(change, instant)
      }
    }
  }

  prove every change: Change {
    every instant: Instant {
      if instant <= now {
        next.has_effect(change, instant, next_late_start)
          == history.has_effect(change, instant, late_start)
      }
    }
  }

  prove every change: Change {
    every instant: Instant {
      if now < instant <= step.at and is_called_for(change, rules) {
        next.first_makes(change, instant) == (instant == step.at and step.changes.has(change))
      }
    }
  }
}

// Once every change has been made, none can set the saving first or have an effect later.
proof fn survey_at_end(done: Progress, rules: [Rule]) {
  spec history = done.history
  spec late_start = done.survey.late_start()

  require history.has_first_save(done.survey.first_save, rules, done.now)
  require history.leaves_idle(done.survey.idle_lines, rules, late_start, done.now)
  require every change: Change {
    if is_called_for(change, rules) { history.is_made(change, done.now) }
  }

  claim every instant: Instant {
    (late_start == instant) == history.starts_late(rules, instant)
  }

  claim every rule in rules {
    done.survey.idle_lines.has(rule.line) == history.is_idle(rule.line, rules, late_start)
  }
}
