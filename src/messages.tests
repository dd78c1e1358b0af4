// Messages that several test files expect. They're spelled out here, apart from the code that
// writes them.
pub fn starts_too_late(edition: Str, zone: Str, year: Int) -> Text {
  "the {edition} edition starts \"{zone}\" too late: in {year}, a line ends a saving that no line "
    + "began, so start the rules earlier or, if there really was no saving to end, start that line "
    + "later"
}

pub const swallowed =
  "a quote may have swallowed a row, since a cell of several lines has a pin and a zone in it"
