import time
import ./repeats

fn first_days(rule: Str, first: Str, most: Size) -> Text {
  start = time.Date.parse(first) else panic("it's a date")
  last = calendar.first_of_month(12 * 10_000) - 1
  list(repeats.read(rule), start.day_number(), last, most)
    .map(day => "{time.Date.from_day_number(day)}")
    .join(" ")
}

// The two with WKST are RFC 5545's own examples.
test first_days {
  "FREQ=DAILY;INTERVAL=10", "1969-12-20", 3                     => "1969-12-20 1969-12-30 1970-01-09"
  "FREQ=WEEKLY;INTERVAL=2;BYDAY=TU,SU;WKST=MO", "1997-08-05", 4 => "1997-08-05 1997-08-10 1997-08-19 1997-08-24"
  "FREQ=WEEKLY;INTERVAL=2;BYDAY=TU,SU;WKST=SU", "1997-08-05", 4 => "1997-08-05 1997-08-17 1997-08-19 1997-08-31"
  "FREQ=WEEKLY", "0000-01-01", 2                                => "0000-01-01 0000-01-08"
  "FREQ=MONTHLY", "2028-01-31", 3                               => "2028-01-31 2028-03-31 2028-05-31"
  "FREQ=MONTHLY;BYDAY=5TU", "2028-02-29", 3                     => "2028-02-29 2028-05-30 2028-08-29"
  "FREQ=MONTHLY;BYDAY=-1FR,4FR", "2028-02-25", 3                => "2028-02-25 2028-03-24 2028-03-31"
  "FREQ=MONTHLY;INTERVAL=2;BYDAY=2TU,-1FR", "2028-01-28", 3     => "2028-01-28 2028-03-14 2028-03-31"
  "FREQ=YEARLY", "2096-02-29", 2                                => "2096-02-29 2104-02-29"
  "FREQ=YEARLY;INTERVAL=100", "2000-02-29", 2                   => "2000-02-29 2400-02-29"
  "FREQ=YEARLY;INTERVAL=9999", "0000-12-31", 3                  => "0000-12-31 9999-12-31"
  "FREQ=YEARLY;INTERVAL=10000", "9999-12-31", 3                 => "9999-12-31"
}

// The model turns std's calendar a page at a time, and counts the days, weeks, months or years.
fn model(repeat: Repeat, first: time.Date, last: Int) -> List<Int> {
  var found = List<Int>(), periods = 0
  for day in first.day_number()..=last {
    date = time.Date.from_day_number(day)
    (begins_period, is_like_first) = match repeat.frequency {
      :daily => (true, true)
      :weekly => (date.weekday() == Int(repeat.week_start) + 1, date.weekday() == first.weekday())
      :monthly => (date.day == 1, date.day == first.day)
      :yearly => (date.day_of_year() == 1, date.day == first.day and date.month == first.month)
    }

    if begins_period and date != first { periods += 1 }
    is_listed = repeat.by_day.any(named => {
      date.weekday() == Int(named.weekday) + 1 and match named.which {
        :plain => true
        :nth(ordinal) => date.day.ceil_div(7) == ordinal
        :last => date.day + 7 > time.days_in_month(date.year, date.month)
      }
    })

    if periods % repeat.interval == 0
        and (is_listed or (repeat.by_day.is_empty() and is_like_first)) {
      found.push(day)
    }
  }

  found
}

type ShortInterval = Int where 1 <= it <= 5
type EarlyYear = Int where 0 <= it <= 9980

test "the days are those that turning the calendar finds" (
  drawn: Repeat,
  interval: ShortInterval,
  year: EarlyYear,
  month: time.Month,
  day: time.Day,
  most: u8,
) {
  first = time.Date { year, month, day: 1 }.with_day(day)
  last = first.day_number() + 2000
  var rules: List<Repeat> = [
    Repeat { ..drawn, by_day: [] },
    Repeat { ..drawn, interval, by_day: [] },
  ]
  if drawn.frequency is :weekly | :monthly { rules.push(Repeat { ..drawn, interval }) }
  for repeat in rules {
    expected = model(repeat, first, last)
    expect list(repeat, first.day_number(), last, 10_000) == expected
    expect list(repeat, first.day_number(), last, most) == expected.first_items(most)
    expect can_start_on(repeat, first.day_number()) == expected.has(first.day_number())
  }
}
