// Finds where two transition tables disagree.
import ./calendar { Instant, Offset }
import ./timeline { Timeline }

// The seconds from `start` up to but not including `end`, and each edition's offset in all of them.
pub data Stretch { start: Instant, end: Instant, old_offset: Offset, new_offset: Offset }

pub spec fn Stretch.covers(self, instant: Int) -> Bool { @start <= instant < @end }

// Lists the stretches from `first` up to `limit` in which the offsets differ. A stretch ends
// wherever either offset changes, so two of them may touch.
pub fn between(
  old_table: Timeline,
  new_table: Timeline,
  first: Instant,
  limit: Instant,
) -> List<Stretch> {
  // A second is covered exactly if the offsets differ in it.
  claim every instant in first..limit {
    (any stretch in result { stretch.covers(instant) })
      == (old_table.offset_at(instant) != new_table.offset_at(instant))
  }

  // Each stretch has the right offsets, from its first second to its last.
  claim every stretch in result {
    every instant in stretch.start..stretch.end {
      old_table.offset_at(instant) == stretch.old_offset
        and new_table.offset_at(instant) == stretch.new_offset
    }
  }

  // None is empty or out of range, and they're in order with no overlap.
  claim every stretch in result { first <= stretch.start < stretch.end <= limit }
  claim every i in 1..result.size { result[i - 1].end <= result[i].start }

  var found = List<Stretch>(), start = first
  while start < limit {
    invariant first <= start
    invariant every stretch in found { first <= stretch.start < stretch.end <= min(start, limit) }

    // Every second before `start` is settled.
    invariant every instant in first..start {
      (any stretch in found { stretch.covers(instant) })
        == (old_table.offset_at(instant) != new_table.offset_at(instant))
    }

    old_span = old_table.span(start, limit)
    new_span = new_table.span(start, limit)
    end = min(old_span.end, new_span.end)
    if old_span.offset != new_span.offset {
      found.push(Stretch { start, end, old_offset: old_span.offset, new_offset: new_span.offset })
    }

    start = end
  }

  found
}
