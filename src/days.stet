// Days that come once a year, such as the first Sunday in April.
import time
import ./calendar { days_since_1970, is_date }

pub type Weekday = monday | tuesday | wednesday | thursday | friday | saturday | sunday
pub type DayOfMonth = Int where 1 <= it <= 31

// The second Sunday is the Sunday on or after the 8th, and so on. A search for a weekday may cross
// into another month or year.
pub type Choice =
  | fixed(DayOfMonth)
  | on_or_after(Weekday, DayOfMonth)
  | on_or_before(Weekday, DayOfMonth)
  | last(Weekday)

pub data YearlyDay { month: time.Month, choice: Choice }

// Days are counted from 1970-01-01, which was a Thursday.
pub spec fn falls_on(day: Int, weekday: Weekday) -> Bool {
  (Int(Weekday.thursday) + day).floor_mod(7) == Int(weekday)
}

// True if `day` is the one that this names in that year.
pub spec fn YearlyDay.names(self, year: Int, day: Int) -> Bool {
  match @choice {
    :fixed(date) => is_date(year, @month, date) and day == days_since_1970(year, @month, date)
    :on_or_after(weekday, date) => is_date(year, @month, date)
      and falls_on(day, weekday)
      and 0 <= day - days_since_1970(year, @month, date) < 7
    :on_or_before(weekday, date) => is_date(year, @month, date)
      and falls_on(day, weekday)
      and 0 <= days_since_1970(year, @month, date) - day < 7
    :last(weekday) => {
      date = day - days_since_1970(year, @month, 1) + 1
      falls_on(day, weekday) and is_date(year, @month, date) and not is_date(year, @month, date + 7)
    }
  }
}

fn first_on_or_after(weekday: Weekday, day: Int) -> Int {
  claim falls_on(result, weekday) and day <= result < day + 7

  day + (Int(weekday) - Int(Weekday.thursday) - day).floor_mod(7)
}

pub fn last_on_or_before(weekday: Weekday, day: Int) -> Int {
  claim falls_on(result, weekday) and day - 7 < result <= day

  first_on_or_after(weekday, day - 6)
}

// Returns the day's number, or none if it names a date that the year lacks, such as February 29.
pub fn YearlyDay.in_year(self, year: Int) -> Int? {
  claim if result is some(day) { @names(year, day) }
  claim every day: Int {
    if @names(year, day) { result == day }
  }

  day_of_month = match @choice {
    :fixed(day) | :on_or_after(_, day) | :on_or_before(_, day) => day
    :last(_) => time.days_in_month(year, @month)
  }

  anchor = try calendar.day_number(year, @month, day_of_month)
  match @choice {
    :fixed(_) => anchor
    :on_or_after(weekday, _) => first_on_or_after(weekday, anchor)
    :on_or_before(weekday, _) | :last(weekday) => last_on_or_before(weekday, anchor)
  }
}
