// Turns a series into its dates: ends it where its rule or the horizon says, on its own clock.
import time
import ./calendar { Amount, WallTime, days_since_1970, max_year, placeholder_year, seconds_per_day }
import ./problems { Fault }
import ./repeats { Repeat, max_dates }
import ./series_days
import ./timeline { Timeline }
import ./verdicts { Pin }

// `first` is on the series' own clock. That's a fixed offset for an instant series, and otherwise
// its zone's clock.
pub data Series { repeat: Repeat, first: WallTime, fixed_offset: Amount? }

spec fn last_second_of(year: Int) -> Int { days_since_1970(year + 1, 1, 1) * 86_400 - 1 }

pub spec fn Series.has_no_real_end(self) -> Bool {
  match @repeat.end {
    :endless => true
    :count(_) => false
    :until(written) | :until_utc(written) => written.seconds > last_second_of(9998)
  }
}

// The latest time on the series' clock that UNTIL and the calendar allow. `compute_deadline` claims
// what that comes to for a wall series with an instant UNTIL.
spec fn Series.deadline(self, old_zone: Timeline, new_zone: Timeline) -> Int {
  until = match @repeat.end {
    :endless | :count(_) => last_second_of(9999)
    :until(written) => written.seconds
    :until_utc(utc) => match @fixed_offset {
      some(offset) => utc.seconds + offset
      none => max(old_zone.latest_shown(utc.seconds), new_zone.latest_shown(utc.seconds))
    }
  }

  min(until, last_second_of(9999))
}

// What a series means: the days of all its dates, on its own clock.
spec fn Series.days(self, old_zone: Timeline, new_zone: Timeline, horizon: time.Year?) -> [Int] {
  deadline = @deadline(old_zone, new_zone)
  end = if @has_no_real_end() and horizon is some(year) {
    min(deadline, last_second_of(year))
  } else {
    deadline
  }

  first = @first.seconds.floor_div(86_400)
  last = first + max(end - @first.seconds, 0) / 86_400
  all = series_days.given_before(@repeat, first, last + 1)
  if @repeat.end is :count(count) { all[..min(count, all.size)] } else { all }
}

// True if `pin` has the first date's kind and time of day, on this day of the series' clock.
pub spec fn Series.is_on(self, pin: Pin, day: Int) -> Bool {
  shown = day * 86_400 + @first.seconds.floor_mod(86_400)
  match pin {
    :wall(wall) => @fixed_offset is none and wall.seconds == shown
    :instant(instant) => @fixed_offset is some(offset) and instant + offset == shown
  }
}

spec fn is_before(early: Pin, late: Pin) -> Bool {
  match early {
    :wall(wall) => late is :wall(other) and wall.seconds < other.seconds
    :instant(instant) => late is :instant(other) and instant < other
  }
}

spec fn Series.has_dates(
  self,
  dates: [Pin],
  old_zone: Timeline,
  new_zone: Timeline,
  horizon: time.Year?,
) -> Bool {
  days = @days(old_zone, new_zone, horizon)
  dates.size == days.size and every i in 0..dates.size { @is_on(dates[i], days[i]) }
}

pub spec fn Series.is_sound(
  self,
  old_zone: Timeline,
  new_zone: Timeline,
  horizon: time.Year?,
) -> Bool {
  first = @first.seconds.floor_div(86_400)
  series_days.gives(@repeat, first, first)
    and @first.seconds <= @deadline(old_zone, new_zone)
    and (horizon is not none or not @has_no_real_end())
    and @days(old_zone, new_zone, horizon).size <= 10_000
}

pub fn Series.is_open(self) -> Bool {
  claim result == @has_no_real_end()

  match @repeat.end {
    :endless => true
    :count(_) => false
    :until(written) | :until_utc(written) =>
      written.seconds >= calendar.start_of_year(placeholder_year)
  }
}

fn end_of_year(year: time.Year) -> Int {
  claim result == last_second_of(year)

  calendar.start_of_year(year + 1) - 1
}

fn Series.compute_deadline(self, old_zone: Timeline, new_zone: Timeline) -> Int {
  claim result == @deadline(old_zone, new_zone)

  // A wall time is within an instant UNTIL exactly if either clock has reached it by then.
  claim if @fixed_offset is none and @repeat.end is :until_utc(utc) {
    every shown: Int {
      (shown <= result)
        == (shown <= last_second_of(9999)
          and (old_zone.has_reached(shown, utc.seconds)
            or new_zone.has_reached(shown, utc.seconds)))
    }
  }

  until = match @repeat.end {
    :endless | :count(_) => return end_of_year(max_year)
    :until(written) => written.seconds
    :until_utc(WallTime { seconds: instant }) => match @fixed_offset {
      some(offset) => instant + offset
      none => max(old_zone.latest_shown(instant), new_zone.latest_shown(instant))
    }
  }

  min(until, end_of_year(max_year))
}

fn Series.date_on(self, day: Int) -> Pin {
  claim @is_on(result, day)

  seconds = day * seconds_per_day + @first.seconds.floor_mod(seconds_per_day)
  if @fixed_offset is some(offset) {
    :instant(seconds - offset)
  } else {
    :wall(WallTime { seconds })
  }
}

// Returns the date that the series would have on each of these days, whether or not it has one.
pub fn Series.dates_on(self, days: [Int]) -> Set<Pin> {
  claim every pin: Pin {
    result.has(pin) == any day in days { @is_on(pin, day) }
  }

  Set.of(days.map(day => @date_on(day)))
}

// Returns every date, earliest first.
pub fn Series.dates(
  self,
  old_zone: Timeline,
  new_zone: Timeline,
  horizon: time.Year?,
) -> List<Pin> {
  claim succeeds == @is_sound(old_zone, new_zone, horizon)
  claim if succeeds { @has_dates(result, old_zone, new_zone, horizon) }

  // No date comes twice, or before the first.
  claim if succeeds {
    every j in 0..result.size {
      every i in 0..j { is_before(result[i], result[j]) }
    }
  }

  // Whatever ends a series, the date that's on file is checked.
  claim if succeeds {
    result.size > 0 and @is_on(result[0], @first.seconds.floor_div(86_400))
  }

  first = @first.seconds.floor_div(seconds_per_day)
  if not series_days.can_start_on(@repeat, first) {
    fail Fault { message: "the first date doesn't fit BYDAY" }
  }

  var end = @compute_deadline(old_zone, new_zone)
  if @first.seconds > end { fail Fault { message: "the first date is after UNTIL" } }
  if @is_open() {
    year = horizon else fail Fault {
      message: "the series is open, so give --horizon YEAR to say how far to check it",
    }

    end = min(end, max(end_of_year(year), @first.seconds))
  }

  last = first + (end - @first.seconds) / seconds_per_day
  most = if @repeat.end is :count(count) { count } else { max_dates + 1 }
  days = series_days.list(@repeat, first, last, most)
  if days.size > max_dates {
    fail Fault { message: "the series has more than {max_dates.with_commas()} dates" }
  }

  days.map(day => @date_on(day))
}

// Making an instant UNTIL later, short of 9999, never takes a date from a series. It can only get
// the series refused by giving it too many.
pub proof fn later_until_takes_no_date(
  series: Series,
  later: WallTime,
  old_zone: Timeline,
  new_zone: Timeline,
  horizon: time.Year?,
) {
  spec longer = Series { ..series, repeat: Repeat { ..series.repeat, end: :until_utc(later) } }

  require series.repeat.end is :until_utc(utc)
    and utc.seconds <= later.seconds <= last_second_of(9998)

  claim if series.dates(old_zone, new_zone, horizon) returns dates {
    if longer.dates(old_zone, new_zone, horizon) returns more {
      dates.is_prefix_of(more)
    } else {
      longer.days(old_zone, new_zone, horizon).size > 10_000
    }
  }

  if series.dates(old_zone, new_zone, horizon) returns _ {
    early = series.deadline(old_zone, new_zone)
    late = longer.deadline(old_zone, new_zone)
    prove early <= late
    first = series.first.seconds.floor_div(86_400)
    series_days.end_only_cuts_short(
      series.repeat,
      longer.repeat,
      first,
      first + (early - series.first.seconds) / 86_400 + 1,
      first + (late - series.first.seconds) / 86_400 + 1,
    )
  }
}
