test day_number {
  1970, 1, 1   => 0
  2000, 2, 29  => 11_016
  2100, 2, 29  => none
  2027, 4, 31  => none
  10_000, 1, 1 => 2_932_897
}

test parse_amount {
  "-05:00"    => -18_000
  "+5:45"     => 20_700
  "-00:44:30" => -2670
  "+00:00"    => 0
  "05:00"     => none
  "+24:00"    => none
  "+01:60"    => none
  "+01:5"     => none
  "+-1:00"    => none
  "+1"        => none
  "+001:00"   => none
  ""          => none
}

test parse_instant {
  "1970-01-01T00:00:00Z"      => 0
  "1970-01-01 00:01Z"         => 60
  "1970-01-01T00:00:01.000Z"  => 1
  "1970-01-01T00:00-05:00"    => 18_000
  "1970-01-01T00:00:00+01:00" => -3600
  "1970-01-01T00:00:00"       => none
  "1970-01-01"                => none
}

test "a time that would have to be repaired or rounded is refused" {
  text = each(
    "2027-02-29 10:00",
    "2027-01-01 24:00",
    "2016-12-31 23:59:60",
    "2027-01-01 10:00:00.5",
    "2027-01-01 10:00.0",
  )
  expect parse_wall_time(text) is none
  expect parse_instant("{text}Z") is none
}

test "a wall time has no offset" {
  expect parse_wall_time(each("2027-01-01T10:00Z", "2027-01-01T10:00+01:00")) is none
}

test "times just outside the years 0 to 9999 are written as they are" {
  expect instant_text(start_of_year(10_000)) == "10000-01-01T00:00:00Z"
  expect local_text(start_of_year(0), -2670) == "-0001-12-31T23:15:30-00:44:30"
}

type FourDigitInstant = Int where -62_167_132_800 <= it <= 253_402_214_399

test "what's written reads back the same, and agrees with std" (
  instant: FourDigitInstant,
  offset: Amount,
) {
  expect parse_instant(instant_text(instant)) == instant
  expect parse_instant(local_text(instant, offset)) == instant
  expect time.parse(instant_text(instant)) == Moment.from_seconds(instant)
  expect year_of(instant) == time.date(Moment.from_seconds(instant)).year
}

// This many hours would overflow as seconds.
expect parse_time_of_day("9000000000000000000:00") is none
