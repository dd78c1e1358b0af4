// Instants, wall-clock times and offsets, all in whole seconds, and how they're read and written.
import time

pub const seconds_per_day = 86_400

// An offset is a base plus a saving, and each of those is under a day.
pub const max_offset = 2 * seconds_per_day

// Seconds ahead of UTC.
pub type Offset = Int where -max_offset <= it <= max_offset

// A base offset or a saving, as people write it.
pub type Amount = Int where -seconds_per_day < it < seconds_per_day

// Seconds since midnight. A rule may say 24:00, for the end of its day.
pub type TimeOfDay = Int where 0 <= it <= seconds_per_day

// Seconds since 1970 began in UTC, without leap seconds.
pub type Instant = Int

// What a clock on the wall shows, as seconds since it showed 1970-01-01 00:00.
pub data WallTime { seconds: Int }

// The Gregorian calendar repeats every 400 years, weekdays included. That lets these functions go
// just past the years 0 to 9999 that std has, as a time near either end does in another zone.
const years_per_cycle = 400
const days_per_cycle = 146_097

// Returns the number of days since 1970-01-01, or none if there's no such date.
pub fn day_number(year: Int, month: Int, day: Int) -> Int? {
  date = try time.Date.of(year.floor_mod(years_per_cycle), month, day)
  date.day_number() + year.floor_div(years_per_cycle) * days_per_cycle
}

pub fn start_of_year(year: Int) -> Instant {
  (day_number(year, 1, 1) else panic("every year has a January 1")) * seconds_per_day
}

// Returns the year, the month and the day.
fn date_of(seconds: Int) -> (Int, Int, Int) {
  days = seconds.floor_div(seconds_per_day)
  date = time.Date.from_day_number(days.floor_mod(days_per_cycle))
  (date.year + days.floor_div(days_per_cycle) * years_per_cycle, date.month, date.day)
}

pub fn year_of(seconds: Int) -> Int { date_of(seconds).0 }

fn parse_sixtieths(text: Str) -> Int? {
  number = try text.parse_digits(10)
  if text.size == 2 and number < 60 { number } else { none }
}

// Reads H:MM or H:MM:SS, from 0:00 to 24:00.
pub fn parse_time_of_day(text: Str) -> TimeOfDay? {
  (hour_digits, some(rest)) = text.cut(':') else return none
  if hour_digits.size > 2 { return none }
  (minute_digits, second_digits) = rest.cut(':')
  hours = try hour_digits.parse_digits(10)
  minutes = try parse_sixtieths(minute_digits)
  seconds = try parse_sixtieths(second_digits else "00")
  TimeOfDay.of(hours * 3600 + minutes * 60 + seconds)
}

// Reads an amount such as -05:00. The sign is required, so that a lost minus is noticed.
pub fn parse_amount(text: Str) -> Amount? {
  if text.strip_prefix("-") is some(digits) { return Amount.of(-(try parse_time_of_day(digits))) }
  Amount.of(try parse_time_of_day(try text.strip_prefix("+")))
}

// Reads a time such as 2027-03-14 02:30 or 2027-03-14T02:30:00.
pub fn parse_wall_time(text: Str) -> WallTime? {
  (date_text, some(time_text)) = text.cut(if text.has('T') { 'T' } else { ' ' }) else return none
  date = try time.Date.parse(date_text)

  // Many programs write .000 after whole seconds. Any other fraction would be lost.
  (whole, fraction) = time_text.cut('.')
  if fraction is some(digits) and (whole.count(":") != 2 or digits.parse_digits(10) != 0) {
    return none
  }

  seconds = try parse_time_of_day(whole)
  if seconds == seconds_per_day { return none }
  WallTime { seconds: date.day_number() * seconds_per_day + seconds }
}

// Reads a wall time that's followed by Z or by an offset.
pub fn parse_instant(text: Str) -> Instant? {
  if text.strip_suffix("Z") is some(utc) { return (try parse_wall_time(utc)).seconds }
  sign_at = try text.bytes.find_last_where(byte => byte is '+' | '-')
  wall = try parse_wall_time(text[..sign_at])
  wall.seconds - (try parse_amount(text[sign_at..]))
}

fn hours_and_minutes(seconds: Int) -> Text {
  "{(seconds / 3600).zero_pad(2)}:{(seconds / 60 % 60).zero_pad(2)}"
}

// Writes an offset as -05:00, with seconds only if it has any.
pub fn offset_text(offset: Offset) -> Text {
  sign = if offset < 0 { "-" } else { "+" }
  size = offset.abs()
  seconds = if size % 60 == 0 { "" } else { ":{(size % 60).zero_pad(2)}" }
  "{sign}{hours_and_minutes(size)}{seconds}"
}

pub fn WallTime.text(self) -> Text {
  (year, month, day) = date_of(@seconds)
  sign = if year < 0 { "-" } else { "" }
  date = "{sign}{year.abs().zero_pad(4)}-{month.zero_pad(2)}-{day.zero_pad(2)}"
  seconds = @seconds.floor_mod(seconds_per_day)
  "{date}T{hours_and_minutes(seconds)}:{(seconds % 60).zero_pad(2)}"
}

pub fn instant_text(instant: Instant) -> Text { "{WallTime { seconds: instant }.text()}Z" }

// Writes what the clock shows at an instant, and then the offset.
pub fn local_text(instant: Instant, offset: Offset) -> Text {
  "{WallTime { seconds: instant + offset }.text()}{offset_text(offset)}"
}
