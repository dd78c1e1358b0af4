import ./calendar

test read {
  ""                                      => []
  " \t"                                   => []
  "1970-01-02"                            => [1]
  " 1970-01-03 ,1969-12-31,\n1970-01-03 " => [2, -1, 2]
  "2000-02-29"                            => [11_016]
  "0000-01-01,9999-12-31"                 => [-719_528, 2_932_896]
}

test "an item that's empty or isn't a real day is named, wherever it stands" {
  bad = each(
    "",
    "2027-02-29",
    "2028-04-31",
    "2028-13-01",
    "2028-03-00",
    "2028-3-14",
    "20280314",
    "+028-03-14",
    "10000-01-01",
    "2028-03-14 09:00",
    "2028-03-14Z",
    "2028-03-14 2028-03-21",
    "2028-03-14;2028-03-21",
    "2028-03-é",
  )
  message = "expected a day such as 2028-03-14 in \"except\", but found \"{bad}\""
  cell = each("{bad},2028-03-07", "2028-03-07, {bad} ,x", "2028-03-07,{bad}")
  expect refusal(cell) == message
}

fn refusal(cell: Str) -> Text {
  _ = read(cell) catch bad { return bad.message }
  "accepted"
}

type FourDigitDay = Int where -719_528 <= it <= 2_932_896

test "days read back as they were written" (days: List<FourDigitDay>) {
  written = days.map(day => "{calendar.instant_text(day * 86_400)[..10]}")
  expect read(written.join(", ")) == days.map(day => Int(day))
}
