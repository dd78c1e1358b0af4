// The proof of `compile` adds an era at each step, and shows that this leaves the past alone.
part of compiler

// True if the change is made at `limit` or before it.
spec fn History.is_made(self, change: Change, limit: Int) -> Bool {
  any instant: Instant { instant <= limit and @makes(change, instant) }
}

spec fn History.then(self, start: Int, clocks: Clocks) -> History {
  opaque

  claim result.first == @first

  History { first: @first, eras: @eras + [Era { start, clocks }] }
}

proof fn new_era(history: History, start: Int, clocks: Clocks, instant: Int) {
  about history.then(start, clocks).at(instant)
  claim history.then(start, clocks).at(instant)
    == if instant < start { history.at(instant) } else { clocks }
}

proof fn past_stays(history: History, start: Int, clocks: Clocks, change: Change, now: Int) {
  require now < start, history.is_made(change, now)
  claim history.then(start, clocks).is_made(change, start)

  prove every instant: Instant {
    if instant < start and history.makes(change, instant) {
      history.then(start, clocks).makes(change, instant)
    }
  }
}
