// Lists the days on which a rule repeats, whatever ends it. Days are counted from 1970-01-01.
import ./calendar { month_holding, month_start }
import ./days { Weekday }
import ./repeats { NamedDay, Repeat }

spec fn day_of_month(day: Int) -> Int { day - month_start(month_holding(day)) + 1 }

spec fn is_named(day: Int, named: NamedDay) -> Bool {
  days.falls_on(day, named.weekday) and match named.which {
    :plain => true
    :nth(ordinal) => 7 * (ordinal - 1) < day_of_month(day) <= 7 * ordinal
    :last => month_holding(day + 7) != month_holding(day)
  }
}

// A period is a day, a week or a month. A yearly rule repeats in every twelfth month.
spec fn period_holding(repeat: Repeat, day: Int) -> Int {
  match repeat.frequency {
    :daily => day
    :weekly => (Int(Weekday.thursday) + day - Int(repeat.week_start)).floor_div(7)
    :monthly | :yearly => month_holding(day)
  }
}

spec fn periods_apart(repeat: Repeat) -> Int {
  if repeat.frequency is :yearly { 12 * repeat.interval } else { repeat.interval }
}

// True if the rule would have this day, were its period one of the rule's.
spec fn fits(repeat: Repeat, first: Int, day: Int) -> Bool {
  if not repeat.by_day.is_empty() {
    return any named in repeat.by_day { is_named(day, named) }
  }

  match repeat.frequency {
    :daily => true
    :weekly => (day - first).floor_mod(7) == 0
    :monthly | :yearly => day_of_month(day) == day_of_month(first)
  }
}

// What a rule means: true if it repeats on `day`, when it starts on `first`.
pub spec fn gives(repeat: Repeat, first: Int, day: Int) -> Bool {
  (period_holding(repeat, day) - period_holding(repeat, first)).floor_mod(periods_apart(repeat))
      == 0
    and fits(repeat, first, day)
}

// Every day that the rule gives, from `first` up to but not including `end`.
pub spec fn given_before(repeat: Repeat, first: Int, end: Int) -> [Int] {
  claim every day in result { first <= day < end and gives(repeat, first, day) }
  claim every j in 0..result.size {
    every i in 0..j { result[i] < result[j] }
  }

  decreases end - first

  if end <= first { return [] }
  given_before(repeat, first, end - 1) + if gives(repeat, first, end - 1) { [end - 1] } else { [] }
}

proof fn later_days_come_after(repeat: Repeat, first: Int, early: Int, late: Int) {
  require early <= late

  spec before = given_before(repeat, first, early)
  spec after = given_before(repeat, first, late)
  claim before.size <= after.size and after[..before.size] == before
  claim every i in before.size..after.size { after[i] >= early }

  decreases late - early

  if early < late { later_days_come_after(repeat, first, early, late - 1) }
}

// Two rules that differ only in how they end give the same days, as far as the shorter goes.
pub proof fn end_only_cuts_short(short: Repeat, long: Repeat, first: Int, early: Int, late: Int) {
  require long == Repeat { ..short, end: long.end } and early <= late

  claim given_before(short, first, early).is_prefix_of(given_before(long, first, late))
  claim if early == late {
    given_before(short, first, early) == given_before(long, first, late)
  }

  decreases late - first

  if first < late {
    end_only_cuts_short(short, long, first, min(early, late - 1), late - 1)
  }
}

// Nothing is lost by jumping from the end of one of the rule's periods to the start of its next.
proof fn skips_nothing(repeat: Repeat, first: Int, period: Int, end: Int, next: Int) {
  spec passed = period - period_holding(repeat, first)
  spec step = periods_apart(repeat)

  require passed.floor_mod(step) == 0 and end <= next
  require every day in end..next { period < period_holding(repeat, day) < period + step }

  claim (passed + step).floor_mod(step) == 0
  claim given_before(repeat, first, next) == given_before(repeat, first, end)

  decreases next - end

  if end < next { skips_nothing(repeat, first, period, end, next - 1) }
}

// A list that's full, or has gone past the last day, is the whole answer.
proof fn can_stop(repeat: Repeat, first: Int, last: Int, most: Int, day: Int) {
  spec found = given_before(repeat, first, day)
  spec all = given_before(repeat, first, last + 1)

  require found.size <= most and every one in found { one <= last }
  require day > last or found.size == most

  claim found == all[..min(most, all.size)]

  if day <= last { later_days_come_after(repeat, first, day, last + 1) }
}

fn names(named: NamedDay, day: Int) -> Bool {
  claim result == is_named(day, named)

  if days.last_on_or_before(named.weekday, day) != day { return false }
  match named.which {
    :plain => true
    :nth(ordinal) => (day - calendar.first_of_month(calendar.month_of(day))) / 7 + 1 == ordinal
    :last => day + 7 >= calendar.first_of_month(calendar.month_of(day) + 1)
  }
}

pub fn can_start_on(repeat: Repeat, day: Int) -> Bool {
  claim result == gives(repeat, day, day)

  repeat.by_day.is_empty() or repeat.by_day.any(named => names(named, day))
}

fn period_of(repeat: Repeat, day: Int) -> Int {
  claim result == period_holding(repeat, day)

  match repeat.frequency {
    :daily => day
    :weekly => (day - start_of(repeat, 0)).floor_div(7)
    :monthly | :yearly => calendar.month_of(day)
  }
}

fn start_of(repeat: Repeat, period: Int) -> Int {
  claim every day: Int { (result <= day) == (period <= period_holding(repeat, day)) }

  match repeat.frequency {
    :daily => period
    :weekly => 7 * period + Int(repeat.week_start) - Int(Weekday.thursday)
    :monthly | :yearly => calendar.first_of_month(period)
  }
}

// Returns the rule's days from `first` through `last`, but no more than the earliest `most`.
pub fn list(repeat: Repeat, first: Int, last: Int, most: Size) -> List<Int> {
  spec all = given_before(repeat, first, last + 1)
  claim result == all[..min(most, all.size)]

  step = repeat.interval * if repeat.frequency is :yearly { 12 } else { 1 }
  var found = List<Int>(), period = period_of(repeat, first), start = start_of(repeat, period)
  days_into_period = first - start
  loop {
    invariant period >= period_holding(repeat, first) and start == start_of(repeat, period)
    invariant (period - period_holding(repeat, first)).floor_mod(periods_apart(repeat)) == 0
    invariant found == given_before(repeat, first, max(start, first))
    invariant found.size <= most and every one in found { one <= last }

    end = start_of(repeat, period + 1)
    for day in max(start, first)..end {
      invariant found == given_before(repeat, first, day)
      invariant found.size <= most and every one in found { one <= last }

      if day > last or found.size == most {
        proof can_stop(repeat, first, last, most, day)
        return found
      }

      is_given = if repeat.by_day.is_empty() {
        day - start == days_into_period
      } else {
        repeat.by_day.any(named => names(named, day))
      }

      prove period_holding(repeat, day) == period
      prove is_given == fits(repeat, first, day)
      prove is_given == gives(repeat, first, day)
      if is_given { found.push(day) }
    }

    start = start_of(repeat, period + step)
    proof skips_nothing(repeat, first, period, end, start)
    period += step
  }
}
