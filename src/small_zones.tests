// Zones whose changes are seconds apart, so that a test can look at every second.
import ./timeline { Timeline }

pub type SmallOffset = Int where -4 <= it <= 4
pub type Pause = Int where 1 <= it <= 5
pub type SmallChanges = List<(Pause, SmallOffset)> where it.size <= 8

// Each change comes a pause after the one before it, counting from the instant 0.
pub data SmallZone { initial: SmallOffset, changes: SmallChanges = [] }

// Every change of a SmallZone is well inside this range.
pub const first_second = -10
pub const last_second = 50

pub fn SmallZone.timeline(self) -> Timeline {
  var timeline = Timeline(@initial), at = 0
  for (pause, offset) in @changes {
    at += pause
    timeline.change(at, offset)
  }

  timeline
}

// The model, which uses no Timeline.
pub fn SmallZone.offset(self, instant: Int) -> Int {
  var current: Int = @initial, at = 0
  for (pause, offset) in @changes {
    at += pause
    if at <= instant { current = offset }
  }

  current
}

pub fn SmallZone.instants_showing(self, wall: Int) -> List<Int> {
  var instants = List<Int>()
  for instant in (wall - 10)..(wall + 10) {
    if instant + @offset(instant) == wall { instants.push(instant) }
  }

  instants
}
