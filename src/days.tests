fn date_in(year: Int, month: time.Month, choice: Choice) -> Text? {
  "{time.Date.from_day_number(try YearlyDay { month, choice }.in_year(year))}"
}

test date_in {
  2027, 4, :on_or_after(:sunday, 1)   => "2027-04-04"
  2029, 4, :on_or_after(:sunday, 1)   => "2029-04-01"
  2027, 10, :last(:sunday)            => "2027-10-31"
  2032, 2, :last(:sunday)             => "2032-02-29"
  2027, 12, :on_or_after(:monday, 31) => "2028-01-03"
  2027, 4, :on_or_before(:friday, 1)  => "2027-03-26"
  2028, 2, :fixed(29)                 => "2028-02-29"
  2027, 2, :fixed(29)                 => none
}

test "the first to fourth and the last weekday are found as by counting through the month" (
  year: time.Year,
  month: time.Month,
  weekday: Weekday,
) {
  var matching = List<Int>()
  for day in 1..=31 {
    if time.Date.of(year, month, day) is some(date) and date.weekday() == Int(weekday) + 1 {
      matching.push(date.day_number())
    }
  }

  for week in 0..4 {
    choice = Choice.on_or_after(weekday, 7 * week + 1)
    expect YearlyDay { month, choice }.in_year(year) == matching[week]
  }

  expect YearlyDay { month, choice: :last(weekday) }.in_year(year) == matching.last()
}
