// Instants, wall-clock times and offsets, all in whole seconds, and how they're read and written.
import time

pub const seconds_per_day = 86_400

// The last year that can be written.
pub const max_year = 9999

// Booking systems write this year for "no date yet", and in an UNTIL for "no end".
pub const placeholder_year = 9999

// An offset is a base plus a saving, and each of those is under a day.
pub const max_offset = 2 * seconds_per_day

// Seconds ahead of UTC.
pub type Offset = Int where -max_offset <= it <= max_offset

// A base offset or a saving, as people write it.
pub type Amount = Int where -seconds_per_day < it < seconds_per_day

// Seconds since midnight. A rule may say 24:00, for the end of its day.
pub type TimeOfDay = Int where 0 <= it <= seconds_per_day

// Seconds since 1970 began in UTC, without leap seconds.
pub type Instant = Int

// What a clock on the wall shows, as seconds since it showed 1970-01-01 00:00.
pub data WallTime { seconds: Int }

pub spec fn is_date(year: Int, month: Int, day: Int) -> Bool {
  1 <= month <= 12 and 1 <= day <= time.month_length(year, month)
}

// The leap years from the year 1 up to but not including `year`.
spec fn leap_years_before(year: Int) -> Int {
  (year - 1).floor_div(4) - (year - 1).floor_div(100) + (year - 1).floor_div(400)
}

spec fn days_before_month(year: Int, month: Int) -> Int {
  in_common_year = [0, 31, 59, 90, 120, 151, 181, 212, 243, 273, 304, 334].get(month - 1) else 0
  in_common_year + Int(month > 2 and time.is_leap_year(year))
}

pub spec fn days_since_1970(year: Int, month: Int, day: Int) -> Int {
  leap_days = leap_years_before(year) - leap_years_before(1970)
  365 * (year - 1970) + leap_days + days_before_month(year, month) + day - 1
}

// That formula counts as a person would: from 0, and up by one across the end of a month or a year.
pub proof fn days_are_counted_in_order(year: Int, month: time.Month) {
  spec last_day = days_since_1970(year, month, time.month_length(year, month))
  claim days_since_1970(1970, 1, 1) == 0
  claim if month < 12 { days_since_1970(year, month + 1, 1) == last_day + 1 }
  claim if month == 12 { days_since_1970(year + 1, 1, 1) == last_day + 1 }
}

// The Gregorian calendar repeats every 400 years, weekdays included. That lets these functions go
// just past the years 0 to 9999 that std has, as a time near either end does in another zone.
const years_per_cycle = 400
const days_per_cycle = 146_097

proof fn repeats_each_cycle(year: Int, month: Int, day: Int, cycles: Int) {
  spec later = year + cycles * years_per_cycle
  claim time.is_leap_year(later) == time.is_leap_year(year)
  claim days_since_1970(later, month, day)
    == days_since_1970(year, month, day) + cycles * days_per_cycle
}

proof fn agrees_with_std(date: time.Date) {
  claim time.epoch_day(date) == days_since_1970(date.year, date.month, date.day)
}

// Returns the number of days since 1970-01-01, or none if there's no such date.
pub fn day_number(year: Int, month: Int, day: Int) -> Int? {
  claim (result is not none) == is_date(year, month, day)
  claim if result is some(number) { number == days_since_1970(year, month, day) }

  date = try time.Date.of(year.floor_mod(years_per_cycle), month, day)
  proof agrees_with_std(date)
  date.day_number() + year.floor_div(years_per_cycle) * days_per_cycle
}

pub fn start_of_year(year: Int) -> Instant {
  claim result == days_since_1970(year, 1, 1) * seconds_per_day

  (day_number(year, 1, 1) else panic("every year has a January 1")) * seconds_per_day
}

// Returns the year, the month and the day.
fn date_of(seconds: Int) -> (Int, Int, Int) {
  claim is_date(result.0, result.1, result.2)
  claim days_since_1970(result.0, result.1, result.2) == seconds.floor_div(seconds_per_day)

  days = seconds.floor_div(seconds_per_day)
  date = time.Date.from_day_number(days.floor_mod(days_per_cycle))
  proof agrees_with_std(date)
  proof repeats_each_cycle(date.year, date.month, date.day, days.floor_div(days_per_cycle))
  (date.year + days.floor_div(days_per_cycle) * years_per_cycle, date.month, date.day)
}

pub fn year_of(seconds: Int) -> Int {
  claim days_since_1970(result, 1, 1)
    <= seconds.floor_div(seconds_per_day)
    < days_since_1970(result + 1, 1, 1)

  date_of(seconds).0
}

// Months are numbered without a break, from 0 for January 0000.
pub spec fn month_start(month: Int) -> Int {
  days_since_1970(month.floor_div(12), month.floor_mod(12) + 1, 1)
}

pub spec fn month_holding(day: Int) -> Int {
  claim month_start(result) <= day < month_start(result + 1)

  // Going by the average month is out by one at most.
  near = 12 * 1970 + (day * 12 * years_per_cycle).floor_div(days_per_cycle)
  if day < month_start(near) {
    near - 1
  } else if day < month_start(near + 1) {
    near
  } else {
    near + 1
  }
}

pub fn month_of(day: Int) -> Int {
  claim result == month_holding(day)

  (year, month, _) = date_of(day * seconds_per_day)
  12 * year + month - 1
}

pub fn first_of_month(month: Int) -> Int {
  claim result == month_start(month)
  claim every day: Int { (result <= day) == (month <= month_holding(day)) }

  day_number(month.floor_div(12), month.floor_mod(12) + 1, 1) else panic("every month has a 1st")
}

// Reads exactly four digits, so that 30 isn't taken for the year 0030 when 2030 was meant.
pub fn parse_year(text: Str) -> time.Year? {
  if text.size == 4 { time.Year.of(try text.parse_digits(10)) } else { none }
}

fn parse_sixtieths(text: Str) -> Int? {
  number = try text.parse_digits(10)
  if text.size == 2 and number < 60 { number } else { none }
}

// Reads H:MM or H:MM:SS, from 0:00 to 24:00.
pub fn parse_time_of_day(text: Str) -> TimeOfDay? {
  (hour_digits, some(rest)) = text.cut(':') else return none
  if hour_digits.size > 2 { return none }
  (minute_digits, second_digits) = rest.cut(':')
  hours = try hour_digits.parse_digits(10)
  minutes = try parse_sixtieths(minute_digits)
  seconds = try parse_sixtieths(second_digits else "00")
  TimeOfDay.of(hours * 3600 + minutes * 60 + seconds)
}

// Reads an amount such as -05:00. The sign is required, so that a lost minus is noticed.
pub fn parse_amount(text: Str) -> Amount? {
  if text.strip_prefix("-") is some(digits) { return Amount.of(-(try parse_time_of_day(digits))) }
  Amount.of(try parse_time_of_day(try text.strip_prefix("+")))
}

// Reads a time such as 2027-03-14 02:30 or 2027-03-14T02:30:00.
pub fn parse_wall_time(text: Str) -> WallTime? {
  (date_text, some(time_text)) = text.cut(if text.has('T') { 'T' } else { ' ' }) else return none
  date = try time.Date.parse(date_text)

  // Many programs write .000 after whole seconds. Any other fraction would be lost.
  (whole, fraction) = time_text.cut('.')
  if fraction is some(digits) and (whole.count(":") != 2 or digits.parse_digits(10) != 0) {
    return none
  }

  seconds = try parse_time_of_day(whole)
  if seconds == seconds_per_day { return none }
  WallTime { seconds: date.day_number() * seconds_per_day + seconds }
}

// Reads a wall time that's followed by Z or by an offset.
pub fn parse_time_and_offset(text: Str) -> (WallTime, Amount)? {
  if text.strip_suffix("Z") is some(utc) { return (try parse_wall_time(utc), 0) }
  sign_at = try text.bytes.find_last_where(byte => byte is '+' | '-')
  (try parse_wall_time(text[..sign_at]), try parse_amount(text[sign_at..]))
}

pub fn parse_instant(text: Str) -> Instant? {
  (wall, offset) = try parse_time_and_offset(text)
  wall.seconds - offset
}

// Reads a time as iCalendar writes it, such as 20270314T023000.
pub fn parse_compact_time(text: Str) -> WallTime? {
  (date, some(clock)) = text.cut('T') else return none
  if date.size != 8 or clock.size != 6 or not text.is_ascii() { return none }
  parse_wall_time("{date[..4]}-{date[4..6]}-{date[6..]}T{clock[..2]}:{clock[2..4]}:{clock[4..]}")
}

fn hours_and_minutes(seconds: Int) -> Text {
  "{(seconds / 3600).zero_pad(2)}:{(seconds / 60 % 60).zero_pad(2)}"
}

// Writes an offset as -05:00, with seconds only if it has any.
pub fn offset_text(offset: Offset) -> Text {
  sign = if offset < 0 { "-" } else { "+" }
  size = offset.abs()
  seconds = if size % 60 == 0 { "" } else { ":{(size % 60).zero_pad(2)}" }
  "{sign}{hours_and_minutes(size)}{seconds}"
}

pub fn WallTime.text(self) -> Text {
  (year, month, day) = date_of(@seconds)
  sign = if year < 0 { "-" } else { "" }
  date = "{sign}{year.abs().zero_pad(4)}-{month.zero_pad(2)}-{day.zero_pad(2)}"
  seconds = @seconds.floor_mod(seconds_per_day)
  "{date}T{hours_and_minutes(seconds)}:{(seconds % 60).zero_pad(2)}"
}

pub fn instant_text(instant: Instant) -> Text { "{WallTime { seconds: instant }.text()}Z" }

// Writes what the clock shows at an instant, and then the offset.
pub fn local_text(instant: Instant, offset: Offset) -> Text {
  "{WallTime { seconds: instant + offset }.text()}{offset_text(offset)}"
}
