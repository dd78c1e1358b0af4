// Lists the days on which a rule repeats, whatever ends it. Days are counted from 1970-01-01.
import ./calendar { month_holding, month_start }
import ./days { Weekday }
import ./repeats { NamedDay, Repeat }

spec fn day_of_month(day: Int) -> Int { day - month_start(month_holding(day)) + 1 }

spec fn is_named(day: Int, named: NamedDay) -> Bool {
  days.falls_on(day, named.weekday) and match named.which {
    :plain => true
    :nth(ordinal) => 7 * (ordinal - 1) < day_of_month(day) <= 7 * ordinal
    :last => month_holding(day + 7) != month_holding(day)
  }
}

// A period is a day, a week or a month. A yearly rule repeats in every twelfth month.
spec fn period_holding(repeat: Repeat, day: Int) -> Int {
  match repeat.frequency {
    :daily => day
    :weekly => (Int(Weekday.thursday) + day - Int(repeat.week_start)).floor_div(7)
    :monthly | :yearly => month_holding(day)
  }
}

spec fn periods_apart(repeat: Repeat) -> Int {
  if repeat.frequency is :yearly { 12 * repeat.interval } else { repeat.interval }
}

// True if the rule would have this day, were its period one of the rule's.
spec fn fits(repeat: Repeat, first: Int, day: Int) -> Bool {
  if not repeat.by_day.is_empty() {
    return any named in repeat.by_day { is_named(day, named) }
  }

  match repeat.frequency {
    :daily => true
    :weekly => (day - first).floor_mod(7) == 0
    :monthly | :yearly => day_of_month(day) == day_of_month(first)
  }
}

// What a rule means: true if it repeats on `day`, when it starts on `first`.
pub spec fn gives(repeat: Repeat, first: Int, day: Int) -> Bool {
  (period_holding(repeat, day) - period_holding(repeat, first)).floor_mod(periods_apart(repeat))
      == 0
    and fits(repeat, first, day)
}

// Every day that the rule gives, from `first` up to but not including `end`.
pub spec fn given_before(repeat: Repeat, first: Int, end: Int) -> [Int] {
  decreases end - first

  if end <= first { return [] }
  given_before(repeat, first, end - 1) + if gives(repeat, first, end - 1) { [end - 1] } else { [] }
}

fn names(named: NamedDay, day: Int) -> Bool {
  claim result == is_named(day, named)

  if days.last_on_or_before(named.weekday, day) != day { return false }
  match named.which {
    :plain => true
    :nth(ordinal) => (day - calendar.first_of_month(calendar.month_of(day))) / 7 + 1 == ordinal
    :last => day + 7 >= calendar.first_of_month(calendar.month_of(day) + 1)
  }
}

pub fn can_start_on(repeat: Repeat, day: Int) -> Bool {
  claim result == gives(repeat, day, day)

  repeat.by_day.is_empty() or repeat.by_day.any(named => names(named, day))
}

fn period_of(repeat: Repeat, day: Int) -> Int {
  claim result == period_holding(repeat, day)

  match repeat.frequency {
    :daily => day
    :weekly => (day - start_of(repeat, 0)).floor_div(7)
    :monthly | :yearly => calendar.month_of(day)
  }
}

fn start_of(repeat: Repeat, period: Int) -> Int {
  claim every day: Int { (result <= day) == (period <= period_holding(repeat, day)) }

  match repeat.frequency {
    :daily => period
    :weekly => 7 * period + Int(repeat.week_start) - Int(Weekday.thursday)
    :monthly | :yearly => calendar.first_of_month(period)
  }
}

// Returns the rule's days from `first` through `last`, but no more than the earliest `most`.
pub fn list(repeat: Repeat, first: Int, last: Int, most: Size) -> List<Int> {
  spec all = given_before(repeat, first, last + 1)
  claim result == all[..min(most, all.size)]

  step = repeat.interval * if repeat.frequency is :yearly { 12 } else { 1 }
  var found = List<Int>(), period = period_of(repeat, first)
  days_into_period = first - start_of(repeat, period)
  loop {
    start = start_of(repeat, period)
    for day in max(start, first)..start_of(repeat, period + 1) {
      if day > last or found.size == most { return found }
      is_given = if repeat.by_day.is_empty() {
        day - start == days_into_period
      } else {
        repeat.by_day.any(named => names(named, day))
      }

      if is_given { found.push(day) }
    }

    period += step
  }
}
