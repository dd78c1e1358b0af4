// Turns a zone's base offset and yearly changes into a transition table.
part rule_meaning, survey, proofs/compiler

import time
import ./calendar { Amount, Instant, Offset, TimeOfDay, max_year, seconds_per_day }
import ./days { YearlyDay }
import ./problems { Problem }
import ./timeline { Timeline }

// The two parts that add up to a zone's offset.
pub type Part = base | save

// The clock on which a rule's time is read. Standard time is the base without the saving.
pub type Reference = wall | standard | utc

// Sets one part of the offset, once in each of some years.
pub data Rule {
  line: Int,
  part: Part,
  amount: Amount,
  day: YearlyDay,
  time_of_day: TimeOfDay,
  reference: Reference,
  first_year: time.Year,
  last_year: time.Year?,  // A rule with no last year goes on forever.
}

// Before its first change, a zone has this base and no saving.
pub data ZoneRules { base: Amount, rules: List<Rule> }

// A zone starts late if its earliest `save` change sets the saving to zero, and so ends a saving
// that no line began. `late_start` is then the instant of that change.
//
// A rule is idle if it makes no late start and, in each of its years through 9999, sets its part
// to what it was just before.
pub data CompiledZone { timeline: Timeline, late_start: Instant?, first_idle: Rule? }

// Nothing can be dated after 9999, but its last hours are in the next year on another clock.
const last_compiled_year = max_year + 1

// One year's use of a rule. `reading` is what the rule's clock shows as it's due.
//
// A rule with no last year has thousands of these, so `year` is a u16, which makes each a fifth
// smaller than an Int would. It can't be a time.Year, since it may be `last_compiled_year`.
type Change { reference: Reference, reading: Int, line: Int, year: u16, part: Part, amount: Amount }

type Clocks { base: Amount, save: Amount }

fn Clocks.offset(self, reference: Reference) -> Offset {
  claim result == @ahead_by(reference)

  match reference {
    :wall => @base + @save
    :standard => @base
    :utc => 0
  }
}

// The changes still to come on one clock, with the next one last. Changes on different clocks
// can't be sorted in advance, since their order depends on the offset at the time.
type Pending { reference: Reference, changes: List<Change> }
  claim every change in @changes { change.reference == @reference }
  claim every j in 0..@changes.size {
    every i in 0..j { @changes[i].reading >= @changes[j].reading }
  }

fn Pending.new(rules: [Rule], reference: Reference) -> Pending {
  claim succeeds == every rule in rules { rule.reference != reference or rule.has_all_its_days() }
  claim if succeeds {
    every change: Change {
      result.changes.has(change) == (change.reference == reference and is_called_for(change, rules))
    }
  }

  var changes = List<Change>()
  for done, rule in rules {
    if rule.reference != reference { continue }
    for year in rule.first_year..=(rule.last_year else last_compiled_year) {
      invariant every change: Change {
        changes.has(change)
          == (change.reference == reference
            and (is_called_for(change, rules[..done])
              or any earlier in rule.first_year..year { rule.calls_for(earlier, change) }))
      }

      day = rule.day.in_year(year)
        else fail Problem { line: rule.line, message: "there is no such date in {year}" }
      reading = day * seconds_per_day + rule.time_of_day
      changes.push(Change {
        reference,
        reading,
        line: rule.line,
        year: u16(year),
        part: rule.part,
        amount: rule.amount,
      })
    }
  }

  changes.sort_by_int(change => change.reading)
  changes.reverse()
  Pending { reference, changes }
}

// When the next change is due, if the clocks stay as they are until then.
fn Pending.next_instant(self, clocks: Clocks) -> Instant? {
  (try @changes.last()).reading - clocks.offset(@reference)
}

// Moves the changes that are due at `at` to the end of `taken`.
fn Pending.move_due(edit self, at: Instant, clocks: Clocks, edit taken: List<Change>) {
  proved require every change in @changes { change.due(clocks) >= at }
  claim every change: Change {
    was_here = (old @changes).has(change)
    @changes.has(change) == (was_here and change.due(clocks) > at)
      and taken.has(change) == ((old taken).has(change) or was_here and change.due(clocks) == at)
  }

  while @next_instant(clocks) == at {
    invariant @changes.size <= (old @changes).size and @changes == (old @changes)[..@changes.size]

    taken.push(@changes.pop() else panic("a change is due"))
  }
}

// The changes that are due at one instant. They make one transition, so that a zone can raise its
// base and end its saving with no moment in between. `before` is the clocks just before them.
type Step { at: Instant, changes: List<Change>, before: Clocks }

spec fn is_pending(change: Change, queues: [Pending]) -> Bool {
  any queue in queues { queue.changes.has(change) }
}

fn take_next_step(edit queues: [Pending], clocks: Clocks) -> Step? {
  claim if result is none {
    every change: Change { not is_pending(change, old queues) }
  }

  claim if result is some(step) { step.before == clocks }
  claim if result is some(step) {
    every change: Change {
      due = change.due(clocks)
      was_pending = is_pending(change, old queues)
      (if was_pending { due >= step.at })
        and step.changes.has(change) == (was_pending and due == step.at)
        and is_pending(change, queues) == (was_pending and due > step.at)
    }
  }

  at = try queues.filter_map(queue => queue.next_instant(clocks)).min()
  var changes = List<Change>()
  prove every queue in queues {
    queue.changes.is_empty() or queue.changes[queue.changes.size - 1].due(clocks) >= at
  }

  for done, edit queue in queues {
    invariant every change: Change {
      changes.has(change)
        == (change.due(clocks) == at and any i in 0..done { (old queues)[i].changes.has(change) })
    }

    queue.move_due(at, clocks, edit changes)
  }

  Step { at, changes, before: clocks }
}

fn clash(change: Change, reason: Str) -> Problem {
  Problem { line: change.line, message: "in {calendar.year_of(change.reading)}, {reason}" }
}

// A step's changes are made together, so all of their lines are named.
fn Step.overtaking_reason(self) -> Text {
  lines = @changes.map(change => change.line).sorted().map(line => "{line}")
  subject = if lines is [only] { "line {only} makes" } else { "lines {lines.join(" and ")} make" }
  "{subject} the clock jump to or past this time"
}

fn Clocks.apply(edit self, step: Step) {
  claim if succeeds {
    every change in step.changes { @amount_of(change.part) == change.amount }
  }

  claim every part: Part {
    @amount_of(part) == (old self).amount_of(part)
      or any change in step.changes { change.part == part }
  }

  for change in step.changes {
    rival = step.changes.first_where(other => other.part == change.part)
    if rival is some(other) and other.amount != change.amount {
      fail clash(change, "line {other.line} sets a different {change.part.name} at the same moment")
    }

    match change.part {
      :base => @base = change.amount
      :save => @save = change.amount
    }
  }
}

// Each change is made when its clock first ticks to its time. If an earlier change makes that clock
// jump to the time or past it, the rules are refused, and not repaired by moving the change.
pub fn compile(zone: ZoneRules) -> CompiledZone {
  claim if succeeds { follows_rules(result, zone.base, zone.rules) }

  var queues = Reference.all.map(reference => Pending(zone.rules, reference))
  var clocks = Clocks { base: zone.base, save: 0 }
  var timeline = Timeline(zone.base)
  var previous: Step? = none
  var survey = Survey(zone.rules)

  // The history so far, and the instant of its latest step.
  spec var history = History { first: clocks, eras: [] }
  spec var now = Int.min_value() - 1
  while take_next_step(edit queues, clocks) is some(step) {
    invariant now == if previous is some(jump) { jump.at } else { Int.min_value() - 1 }
    invariant history.first == Clocks { base: zone.base, save: 0 }
    invariant history.is_shown_by(timeline)
    invariant history.has_only_changes_of(zone.rules)
    invariant every instant: Instant {
      if instant >= now { history.at(instant) == clocks }
    }

    invariant if previous is none { history.eras.is_empty() and history.first == clocks }

    // No clock has reached the time of a change that's still to come.
    invariant every change: Change {
      if is_pending(change, queues) {
        is_called_for(change, zone.rules) and history.is_short_of(change, now)
      }
    }

    // No change is lost.
    invariant every change: Change {
      if is_called_for(change, zone.rules) {
        is_pending(change, queues) or history.is_made(change, now)
      }
    }

    // Each change is taken the first time that it's made.
    invariant every change: Change {
      if is_pending(change, queues) { not history.is_made(change, now) }
    }

    // The survey has the first saving, once one has been set.
    invariant history.has_first_save(survey.first_save, zone.rules, now)

    // The survey has just the lines that have had no effect so far.
    invariant history.leaves_idle(survey.idle_lines, zone.rules, survey.late_start(), now)

    if previous is some(jump) and step.at <= jump.at {
      fail clash(step.changes[0], jump.overtaking_reason())
    }

    spec earlier = Progress { history, now, survey }
    clocks.apply(step)
    timeline.change(step.at, clocks.offset(:wall))
    survey.add(step)

    spec history = history.then(step.at, clocks)
    spec now = step.at
    prove every change in step.changes { history.makes(change, step.at) }
    proof first_save_after_step(earlier, step, clocks, survey, zone.rules)
    proof idle_after_step(earlier, step, clocks, survey, zone.rules)
    previous = step
  }

  proof survey_at_end(Progress { history, now, survey }, zone.rules)
  CompiledZone {
    timeline,
    late_start: survey.late_start(),
    first_idle: survey.first_idle(zone.rules),
  }
}
