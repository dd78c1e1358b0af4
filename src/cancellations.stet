// Reads the days in an `except` cell, such as "2028-03-14, 2028-03-21".
import time

pub data BadDay { message: Text }

spec fn items(cell: Str) -> List<Str> {
  if cell.is_blank() { [] } else { cell.split(',').list() }
}

pub spec fn is_sound(cell: Str) -> Bool {
  every item in items(cell) { time.Date.parse(item.trim()) is not none }
}

pub spec fn lists(cell: Str, day: Int) -> Bool {
  any item in items(cell) {
    time.Date.parse(item.trim()) is some(date) and time.epoch_day(date) == day
  }
}

// Returns each day as the number of days since 1970-01-01.
pub fn read(cell: Str) -> List<Int> {
  claim succeeds == is_sound(cell)
  claim if succeeds {
    every day: Int { result.has(day) == lists(cell, day) }
  }

  if cell.is_blank() { return [] }
  cell.split(',').map(item => {
    date = time.Date.parse(item.trim()) else fail BadDay {
      message: "expected a day such as 2028-03-14 in \"except\", but found \"{item.trim()}\"",
    }

    date.day_number()
  })
}
