// Reads the days in an `except` cell, such as "2028-03-14, 2028-03-21".
import time
import ./problems { Fault }

spec fn items(cell: [u8]) -> List<List<u8>> {
  is_blank = every char in utf8_chars(cell) { is_blank_char(char) }
  if is_blank { [] } else { cell.parts(',') }
}

// The day that an item names, if it's a real one that's written as YYYY-MM-DD.
spec fn stated_day(item: [u8]) -> Int? {
  if item.trim().size != 10 { return none }
  time.epoch_day(try time.Date.parse(item.trim()))
}

pub spec fn is_sound(cell: [u8]) -> Bool {
  every item in items(cell) { stated_day(item) is not none }
}

pub spec fn lists(cell: [u8], day: Int) -> Bool {
  any item in items(cell) { stated_day(item) == day }
}

// Returns each day as the number of days since 1970-01-01.
pub fn read(cell: Str) -> List<Int> {
  claim succeeds == is_sound(cell)
  claim if succeeds {
    every day: Int { result.has(day) == lists(cell, day) }
  }

  if cell.is_blank() { return [] }
  cell.split(',').map(item => {
    date = time.Date.parse(item.trim()) else fail Fault {
      message: "expected a day such as 2028-03-14 in \"except\", but found \"{item.trim()}\"",
    }

    date.day_number()
  })
}
