// The proof of `compile` adds an era at each step, and shows that this leaves the past alone.
part of compiler

// True if the change is made at `limit` or before it.
spec fn History.is_made(self, change: Change, limit: Int) -> Bool {
  any instant: Instant { instant <= limit and @makes(change, instant) }
}

spec fn History.then(self, start: Int, clocks: Clocks) -> History {
  opaque

  claim result.first == @first

  History { first: @first, eras: @eras + [Era { start, clocks }] }
}

proof fn new_era(history: History, start: Int, clocks: Clocks, instant: Int) {
  about history.then(start, clocks).at(instant)
  claim history.then(start, clocks).at(instant)
    == if instant < start { history.at(instant) } else { clocks }
}
