import ./days

const hour = 3600

// A change on March 1, 2027. Other tests vary it.
const spring = Rule {
  line: 1,
  part: :save,
  amount: hour,
  day: YearlyDay { month: 3, choice: :fixed(1) },
  time_of_day: 2 * hour,
  reference: :wall,
  first_year: 2027,
  last_year: 2027,
}

const autumn = Rule {
  ..spring,
  line: 2,
  amount: 0,
  day: YearlyDay { month: 10, choice: :fixed(1) },
}

// The transitions of a zone whose base is -05:00.
fn transitions(take rules: List<Rule>) -> List<Text> {
  compile(ZoneRules { base: -5 * hour, rules }).timeline.transitions
    .map(change => "{calendar.instant_text(change.at)} {calendar.offset_text(change.offset)}")
}

test "a rule's time is read on its own clock, as it stands before the change" {
  (reference, utc) = each((Reference.wall, "06"), (Reference.standard, "07"), (Reference.utc, "02"))
  expect transitions([Rule { ..autumn, reference }, spring])
    == ["2027-03-01T07:00:00Z -04:00", "2027-10-01T{utc}:00:00Z -05:00"]
}

test "a new base and the end of a saving at one moment leave the clocks alone" {
  new_base = Rule { ..autumn, part: :base, amount: -4 * hour }
  new_base_in_utc = Rule { ..new_base, reference: :utc, time_of_day: 6 * hour }
  expect transitions([spring, autumn, each(new_base, new_base_in_utc)])
    == ["2027-03-01T07:00:00Z -04:00"]
}

test "a rule with no last year goes on past 9999" {
  rules = [spring, autumn].map(rule => Rule { ..rule, first_year: 9999, last_year: none })
  expect transitions(rules).last() == "10000-10-01T06:00:00Z -05:00"
}

test "two savings at one moment are refused, unless they agree" {
  expect transitions([spring, Rule { ..spring, line: 2, amount: 0 }]) fails Problem {
    line: 2,
    message: "in 2027, line 1 sets a different save at the same moment",
  }

  expect transitions([spring, spring]) == transitions([spring])
}

test "a change at a time that the clock never reaches is refused" {
  skipped = Rule { ..spring, line: 2, amount: 0, time_of_day: each(2 * hour + 1, 3 * hour) }
  expect transitions([spring, skipped]) fails Problem {
    line: 2,
    message: "in 2027, line 1 makes the clock jump to or past this time",
  }
}

test "a jump isn't blamed only on a line that moves nothing" {
  same_base = Rule { ..spring, part: :base, amount: -5 * hour }
  skipped = Rule { ..spring, line: 3, amount: 0, time_of_day: 3 * hour }
  expect transitions([same_base, Rule { ..spring, line: 2 }, skipped]) fails Problem {
    line: 3,
    message: "in 2027, lines 1 and 2 make the clock jump to or past this time",
  }
}

type References = List<Reference> where 1 <= it.size <= 5

test "the line that makes a jump is named, whatever else is due at that moment" (
  references: References,
  position: u8,
  moved: Part,
) {
  // Each rule is due at 07:00 in UTC, and all but one leave their part as it is.
  mover = Int(position) % references.size
  var rules = List<Rule>()
  for index, reference in references {
    part = if index == mover { moved } else if moved is :base { Part.save } else { Part.base }
    amount = (if part is :base { -5 * hour } else { 0 }) + if index == mover { hour } else { 0 }
    time_of_day = if reference is :utc { 7 * hour } else { 2 * hour }
    rules.push(Rule { ..spring, line: index + 1, part, amount, reference, time_of_day })
  }

  rules.push(Rule { ..spring, line: 9, time_of_day: 3 * hour })
  expect transitions(rules) fails Problem { line: 9, .. }
  _ = transitions(rules) catch problem { expect problem.message.words().has("{mover + 1}") }
}

test "it's refused even if the clock is later put back over that time" {
  skipped = Rule { ..spring, line: 2, time_of_day: 2 * hour + 60 }
  put_back = Rule { ..spring, line: 3, amount: -hour, time_of_day: 3 * hour + 60 }
  expect transitions([spring, skipped, put_back]) fails Problem { line: 2, .. }
}

test "February 29 is refused in a year that lacks it" {
  day = YearlyDay { month: 2, choice: :fixed(29) }
  expect transitions([Rule { ..spring, day, first_year: 2028, last_year: 2029 }]) fails Problem {
    line: 1,
    message: "there is no such date in 2029",
  }
}

type SmallAmount = Int where -3 <= it <= 3
type SmallTime = Int where 0 <= it <= 20
data SmallRule { part: Part, amount: SmallAmount, second: SmallTime, reference: Reference }
type SmallRules = List<SmallRule> where it.size <= 5

// A change that's made when its clock shows this tick.
data Alarm { line: Int, part: Part, amount: Int, tick: Int, reference: Reference }

// The offset at each tick, the tick of any late start, and the first idle line.
data Ticks { offsets: List<Int>, late_start: Int?, idle_line: Int? }

// Lets three clocks tick from `start` up to `end`. Returns none if the rules contradict each other,
// or if a clock jumps to or past a rule's time.
fn by_ticking(first_base: Int, alarms: [Alarm], start: Int, end: Int) -> Ticks? {
  var base = first_base, save = 0, waiting = copy alarms, offsets = List<Int>()
  var savings = List<(Int, Int)>(), idle_lines = alarms.map(rule => rule.line)
  for now in start..end {
    shown = [now + base + save, now + base, now]
    due = waiting.filter(rule => rule.tick == shown[Int(rule.reference)])
    waiting.retain(rule => rule.tick != shown[Int(rule.reference)])
    for rule in due {
      is_late_start = rule.part is :save and rule.amount == 0 and savings.is_empty()
      if is_late_start or rule.amount != if rule.part is :base { base } else { save } {
        idle_lines.retain(line => line != rule.line)
      }
    }

    for rule in due {
      if due.any(other => other.part == rule.part and other.amount != rule.amount) { return none }
      if rule.part is :base { base = rule.amount } else { save = rule.amount }
      if rule.part is :save { savings.push((now, rule.amount)) }
    }

    shown_after = [now + base + save, now + base, now]
    if waiting.any(rule => rule.tick <= shown_after[Int(rule.reference)]) { return none }
    offsets.push(base + save)
  }

  Ticks {
    offsets,
    late_start: if savings.first() is some((at, 0)) { at } else { none },
    idle_line: idle_lines.min(),
  }
}

fn by_compiling(base: SmallAmount, small_rules: [SmallRule]) -> Ticks? {
  var rules = List<Rule>()
  for index, rule in small_rules {
    rules.push(Rule {
      line: index + 1,
      part: rule.part,
      amount: rule.amount,
      day: YearlyDay { month: 1, choice: :fixed(1) },
      time_of_day: rule.second,
      reference: rule.reference,
      first_year: 1970,
      last_year: 1970,
    })
  }

  zone = compile(ZoneRules { base, rules }) catch _ { return none }
  offsets = List.filled_by(50, index => Int(zone.timeline.at_instant(index - 10).offset))
  Ticks { offsets, late_start: zone.late_start, idle_line: zone.first_idle?.line }
}

test "the table agrees with clocks that tick a second at a time" (
  base: SmallAmount,
  rules: SmallRules,
) {
  var alarms = List<Alarm>()
  for index, rule in rules {
    alarms.push(Alarm {
      line: index + 1,
      part: rule.part,
      amount: rule.amount,
      tick: rule.second,
      reference: rule.reference,
    })
  }

  expect by_compiling(base, rules) == by_ticking(base, alarms, -10, 40)
}

// The same model, over whole years. Its ticks are six hours long, and its rules crowd around New
// Year and the leap day, where they can meet each other and spill into another month or year.
const ticks_per_day = 4
const tick = 6 * hour

table Anchor  | month: time.Month | day: days.DayOfMonth {
  january_1   | 1                 | 1
  february_29 | 2                 | 29
  march_1     | 3                 | 1
  july_15     | 7                 | 15
  december_31 | 12                | 31
}

table FirstYear | year: time.Year {
  earliest      | 1
  around_1970   | 1969
  around_2000   | 1999
  around_2028   | 2027
  around_2100   | 2099
  latest        | 9996
}

type Search = fixed | forward | backward | last
type TickOfDay = Int where 0 <= it <= ticks_per_day
type YearIndex = Int where 0 <= it <= 2

data YearlyRule {
  part: Part,
  amount: SmallAmount,
  anchor: Anchor,
  search: Search,
  weekday: days.Weekday,
  tick_of_day: TickOfDay,
  reference: Reference,
  years: (YearIndex, YearIndex),
}

type YearlyRules = List<YearlyRule> where it.size <= 5

fn YearlyRule.year_range(self, first: FirstYear) -> (time.Year, time.Year) {
  (first.year + min(@years.0, @years.1), first.year + max(@years.0, @years.1))
}

fn YearlyRule.rule(self, first: FirstYear, line: Int) -> Rule {
  choice: days.Choice = match @search {
    :fixed => :fixed(@anchor.day)
    :forward => :on_or_after(@weekday, @anchor.day)
    :backward => :on_or_before(@weekday, @anchor.day)
    :last => :last(@weekday)
  }

  (first_year, last_year) = @year_range(first)
  Rule {
    line,
    part: @part,
    amount: @amount * tick,
    day: YearlyDay { month: @anchor.month, choice },
    time_of_day: @tick_of_day * tick,
    reference: @reference,
    first_year,
    last_year,
  }
}

// Finds the day by turning the pages of std's calendar.
fn YearlyRule.date_in(self, year: Int) -> time.Date? {
  day = if @search is :last { time.days_in_month(year, @anchor.month) } else { @anchor.day }
  var date = try time.Date.of(year, @anchor.month, day)
  while @search is not :fixed and date.weekday() != Int(@weekday) + 1 {
    date =
      date.plus_days(if @search is :forward { 1 } else { -1 }) else panic("it's near the anchor")
  }

  date
}

fn yearly_alarms(rules: [YearlyRule], first: FirstYear) -> List<Alarm>? {
  var alarms = List<Alarm>()
  for index, rule in rules {
    (first_year, last_year) = rule.year_range(first)
    for year in first_year..=last_year {
      due = (try rule.date_in(year)).day_number() * ticks_per_day + rule.tick_of_day
      alarms.push(Alarm {
        line: index + 1,
        part: rule.part,
        amount: rule.amount,
        tick: due,
        reference: rule.reference,
      })
    }
  }

  alarms
}

test "the table and the refusals agree with clocks that tick through three years" (
  first: FirstYear,
  base: SmallAmount,
  rules: YearlyRules,
) {
  new_year = time.Date.of(first.year, 1, 1) else panic("every year has a January 1")
  start = (new_year.day_number() - 10) * ticks_per_day
  tick_count = (3 * 366 + 20) * ticks_per_day
  expected = if yearly_alarms(rules, first) is some(alarms) {
    by_ticking(base, alarms, start, start + tick_count)
  } else {
    none
  }

  zone = compile(ZoneRules {
    base: base * tick,
    rules: List.filled_by(rules.size, index => rules[index].rule(first, index + 1)),
  }) catch _ {
    expect expected is none
    return
  }

  expect List.filled_by(
    tick_count,
    index => Int(zone.timeline.at_instant((start + index) * tick).offset),
  ) == expected.map(ticks => ticks.offsets.map(offset => offset * tick))
  expect zone.late_start == (expected?.late_start).map(at => at * tick)
  expect zone.first_idle?.line == expected?.idle_line
}
