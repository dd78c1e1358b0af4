// What a zone's rules mean, second by second. `compile` is proved against this, so it calls none
// of the compiler's code.
part of compiler

// True if `change` is what this rule says to do in that year.
spec fn Rule.calls_for(self, year: Int, change: Change) -> Bool {
  midnight = change.reading - @time_of_day
  midnight.floor_mod(seconds_per_day) == 0
    and @day.names(year, midnight.floor_div(seconds_per_day))
    and change.reference == @reference
    and change.line == @line
    and change.year == year
    and change.part == @part
    and change.amount == @amount
}

// A rule with no last year is followed through 10000, which covers 9999 on every clock.
spec fn Rule.applies_in(self, year: Int) -> Bool { @first_year <= year <= (@last_year else 10_000) }

spec fn Rule.has_all_its_days(self) -> Bool {
  every year: Int {
    if @applies_in(year) {
      any day: Int { @day.names(year, day) }
    }
  }
}

spec fn is_called_for(change: Change, rules: [Rule]) -> Bool {
  opaque
  any rule in rules {
    any year: Int { rule.applies_in(year) and rule.calls_for(year, change) }
  }
}

spec fn Clocks.amount_of(self, part: Part) -> Int {
  if part is :base { @base } else { @save }
}

spec fn Clocks.ahead_by(self, reference: Reference) -> Int {
  (if reference is :utc { 0 } else { @base }) + if reference is :wall { @save } else { 0 }
}

// When a change's clock reaches its time, if the clocks stay as they are until then.
spec fn Change.due(self, clocks: Clocks) -> Int { @reading - clocks.ahead_by(@reference) }

// How the clocks are set at each second: as `first`, and then as in the latest era to start.
spec data Era { start: Int, clocks: Clocks }
spec data History { first: Clocks, eras: List<Era> }

spec fn History.at(self, instant: Int) -> Clocks {
  match @eras.find_last_where(era => era.start <= instant) {
    some(index) => @eras[index].clocks
    none => @first
  }
}

// True if the change's clock has never shown its time, or a later one, before this instant.
spec fn History.is_short_of(self, change: Change, instant: Int) -> Bool {
  every earlier: Instant {
    if earlier < instant { earlier < change.due(@at(earlier)) }
  }
}

// True if the change's clock first ticks to its time at this instant, and the change is made then.
spec fn History.makes(self, change: Change, instant: Int) -> Bool {
  @is_short_of(change, instant)
    and change.due(@at(instant - 1)) == instant
    and @at(instant).amount_of(change.part) == change.amount
}

// True if the base and the saving never change except as a rule says.
spec fn History.has_only_changes_of(self, rules: [Rule]) -> Bool {
  every instant: Instant {
    every part: Part {
      if @at(instant).amount_of(part) != @at(instant - 1).amount_of(part) {
        any change: Change {
          change.part == part and is_called_for(change, rules) and @makes(change, instant)
        }
      }
    }
  }
}

// True if the clocks start as the zone says, and make all of its changes and no other.
spec fn History.follows(self, base: Amount, rules: [Rule]) -> Bool {
  @first == Clocks { base, save: 0 }
    and (every change: Change {
      if is_called_for(change, rules) {
        any instant: Instant { @makes(change, instant) }
      }
    })
    and @has_only_changes_of(rules)
}

spec fn History.is_shown_by(self, timeline: Timeline) -> Bool {
  every instant: Instant { timeline.offset_at(instant) == @at(instant).ahead_by(:wall) }
}

// True if a rule sets the saving at this instant, even to what it was already.
spec fn History.sets_save(self, rules: [Rule], instant: Int) -> Bool {
  any change: Change {
    change.part is :save and is_called_for(change, rules) and @makes(change, instant)
  }
}

// True if the saving is set for the first time at this instant, and is set to zero.
spec fn History.starts_late(self, rules: [Rule], instant: Int) -> Bool {
  @sets_save(rules, instant) and @at(instant).save == 0 and every earlier: Instant {
    if earlier < instant { not @sets_save(rules, earlier) }
  }
}

// A clock that's put back ticks to a change's time again, but only the first time counts.
spec fn History.first_makes(self, change: Change, instant: Int) -> Bool {
  @makes(change, instant) and every earlier: Instant {
    if earlier < instant { not @makes(change, earlier) }
  }
}

// True if a change at this instant makes the late start or, in a year through 9999, sets its part
// to something that it wasn't just before.
spec fn Change.matters(self, instant: Int, before: Clocks, late_start: Instant?) -> Bool {
  @part is :save and late_start == instant or @year <= 9999 and @amount != before.amount_of(@part)
}

spec fn History.has_effect(self, change: Change, instant: Int, late_start: Instant?) -> Bool {
  @first_makes(change, instant) and change.matters(instant, @at(instant - 1), late_start)
}

spec fn History.is_idle(self, line: Int, rules: [Rule], late_start: Instant?) -> Bool {
  opaque
  every change: Change {
    every instant: Instant {
      if change.line == line and is_called_for(change, rules) {
        not @has_effect(change, instant, late_start)
      }
    }
  }
}

// True if the zone has the offsets, any late start and any first idle rule of clocks that change
// when the rules say and at no other time, and no year is passed over for lack of its date.
pub spec fn follows_rules(zone: CompiledZone, base: Amount, rules: [Rule]) -> Bool {
  opaque
  (any history: History {
    history.follows(base, rules)
      and history.is_shown_by(zone.timeline)
      and zone.first_idle
        == rules.first_where(rule => history.is_idle(rule.line, rules, zone.late_start))
      and every instant: Instant {
        (zone.late_start == instant) == history.starts_late(rules, instant)
      }
  }) and every rule in rules { rule.has_all_its_days() }
}
