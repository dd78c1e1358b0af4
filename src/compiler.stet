// Turns a zone's base offset and yearly changes into a transition table.
import time
import ./calendar { Amount, Instant, Offset, TimeOfDay, seconds_per_day }
import ./days { YearlyDay }
import ./problems { Problem }
import ./timeline { Timeline }

// The two parts that add up to a zone's offset.
pub type Part = base | save

// The clock on which a rule's time is read. Standard time is the base without the saving.
pub type Reference = wall | standard | utc

// Sets one part of the offset, once in each of some years.
pub data Rule {
  line: Int,
  part: Part,
  amount: Amount,
  day: YearlyDay,
  time_of_day: TimeOfDay,
  reference: Reference,
  first_year: time.Year,
  last_year: time.Year?,  // A rule with no last year goes on forever.
}

// Before its first change, a zone has this base and no saving.
pub data ZoneRules { base: Amount, rules: List<Rule> }

// Nothing can be dated after 9999, but its last hours are in the next year on another clock.
const last_compiled_year = 10_000

// One year's use of a rule. `reading` is what the rule's clock shows as it's due.
type Change { reading: Int, line: Int, part: Part, amount: Amount }

type Clocks { base: Amount, save: Amount }

fn Clocks.offset(self, reference: Reference) -> Offset {
  match reference {
    :wall => @base + @save
    :standard => @base
    :utc => 0
  }
}

// The changes still to come on one clock, with the next one last. Changes on different clocks
// can't be sorted in advance, since their order depends on the offset at the time.
type Pending { reference: Reference, changes: List<Change> }

fn Pending.new(rules: [Rule], reference: Reference) -> Pending {
  var changes = List<Change>()
  for rule in rules {
    if rule.reference != reference { continue }
    for year in rule.first_year..=(rule.last_year else last_compiled_year) {
      day = rule.day.in_year(year)
        else fail Problem { line: rule.line, message: "there is no such date in {year}" }
      reading = day * seconds_per_day + rule.time_of_day
      changes.push(Change { reading, line: rule.line, part: rule.part, amount: rule.amount })
    }
  }

  changes.sort_by_int(change => change.reading)
  changes.reverse()
  Pending { reference, changes }
}

// When the next change is due, if the clocks stay as they are until then.
fn Pending.next_instant(self, clocks: Clocks) -> Instant? {
  (try @changes.last()).reading - clocks.offset(@reference)
}

// The changes that are due at one instant. They make one transition, so that a zone can raise its
// base and end its saving with no moment in between.
type Step { at: Instant, changes: List<Change> }

fn take_next_step(edit queues: [Pending], clocks: Clocks) -> Step? {
  at = try queues.filter_map(queue => queue.next_instant(clocks)).min()
  var changes = List<Change>()
  for edit queue in queues {
    while queue.next_instant(clocks) == at {
      changes.push(queue.changes.pop() else panic("a change is due"))
    }
  }

  Step { at, changes }
}

fn clash(change: Change, reason: Str) -> Problem {
  Problem { line: change.line, message: "in {calendar.year_of(change.reading)}, {reason}" }
}

fn Clocks.apply(edit self, step: Step) {
  for change in step.changes {
    rival = step.changes.first_where(other => other.part == change.part)
    if rival is some(other) and other.amount != change.amount {
      fail clash(change, "line {other.line} sets a different {change.part.name} at the same moment")
    }

    match change.part {
      :base => @base = change.amount
      :save => @save = change.amount
    }
  }
}

// Each change is made when its clock first ticks to its time. If an earlier change makes that clock
// jump to the time or past it, the rules are refused, and not repaired by moving the change.
pub fn compile(zone: ZoneRules) -> Timeline {
  var queues = Reference.all.map(reference => Pending(zone.rules, reference))
  var clocks = Clocks { base: zone.base, save: 0 }
  var timeline = Timeline(zone.base)
  var previous: Step? = none
  while take_next_step(edit queues, clocks) is some(step) {
    if previous is some(jump) and step.at <= jump.at {
      fail clash(
        step.changes[0],
        "line {jump.changes[0].line} makes the clock jump to or past this time",
      )
    }

    clocks.apply(step)
    timeline.change(step.at, clocks.offset(:wall))
    previous = step
  }

  timeline
}
