// Compares two editions zone by zone, and chooses which stretches to list and which to count.
import time
import ./calendar { Instant, start_of_year }
import ./editions { Edition }
import ./stretches { Stretch }
import ./timeline { Timeline }

// The editions are compared over all the years that can be written.
pub const first_compared = start_of_year(0)
pub const end_of_compared = start_of_year(10_000)

// The years to list, in UTC. They only choose what's printed, and never affect what's compared.
pub data Years { first: time.Year, last: time.Year } where first <= last

pub fn Years.start(self) -> Instant { start_of_year(@first) }
pub fn Years.end(self) -> Instant { start_of_year(@last + 1) }

spec fn new_year(year: Int) -> Int { calendar.days_since_1970(year, 1, 1) * 86_400 }

// The stretches that begin after the listed years.
pub data Later { count: Int, start: Instant }

// A stretch that's partly in the listed years is listed whole, and those outside them are counted.
pub data Listing { earlier_count: Size, listed: List<Stretch>, later: Later? }

pub spec fn Listing.is_empty(self) -> Bool {
  @earlier_count == 0 and @listed.is_empty() and @later is none
}

// True if each of `all` is counted as earlier, is listed or is counted as later, as its years say.
spec fn Listing.accounts_for(self, all: [Stretch], years: Years) -> Bool {
  first_later = @earlier_count + @listed.size
  all.size == first_later + (@later?.count else 0)
    and first_later <= all.size
    and @listed == all[@earlier_count..first_later]
    and (if @later is some(later) { later.count > 0 and later.start == all[first_later].start })
    and every i, stretch in all {
      (i < @earlier_count) == (stretch.end <= new_year(years.first))
        and (i >= first_later) == (stretch.start >= new_year(years.last + 1))
    }
}

pub fn listing(old_table: Timeline, new_table: Timeline, years: Years) -> Listing {
  claim result.accounts_for(
    stretches.between(old_table, new_table, first_compared, end_of_compared),
    years,
  )

  // In the years that I asked for, the list covers exactly the seconds where the offsets differ.
  claim every instant in new_year(years.first)..new_year(years.last + 1) {
    (any stretch in result.listed { stretch.covers(instant) })
      == (old_table.offset_at(instant) != new_table.offset_at(instant))
  }

  // Whichever years I asked for, I hear of a difference in any other.
  claim result.is_empty() == every instant in new_year(0)..new_year(10_000) {
    old_table.offset_at(instant) == new_table.offset_at(instant)
  }

  found = stretches.between(old_table, new_table, first_compared, end_of_compared)
  prove every j in 0..found.size {
    every i in 0..j { found[i].end <= found[j].start }
  }

  start = years.start()
  end = years.end()
  earlier_count = found.partition_point(stretch => stretch.end <= start)
  first_later = found.partition_point(stretch => stretch.start < end)
  prove if found.size > 0 { found[0].covers(found[0].start) }
  Listing {
    earlier_count,
    listed: copy found[earlier_count..first_later],
    later: found.get(first_later)
      .map(next => Later { count: found.size - first_later, start: next.start }),
  }
}

pub type ZoneStatus = only_old | only_new | compared(Listing)
pub data Zone { name: Text, status: ZoneStatus }

spec fn Zone.is_right(self, old_edition: Edition, new_edition: Edition, years: Years) -> Bool {
  match (old_edition.zones.get(@name), new_edition.zones.get(@name)) {
    (some(old_zone), some(new_zone)) =>
      @status is :compared(found) and found == listing(old_zone.timeline, new_zone.timeline, years)
    (some(_), none) => @status is :only_old
    (none, some(_)) => @status is :only_new
    (none, none) => false
  }
}

pub fn compare(old_edition: Edition, new_edition: Edition, years: Years) -> List<Zone> {
  // Each zone of either edition is there once, in the order of the files.
  claim result.map(zone => zone.name)
    == old_edition.zones.keys()
      + new_edition.zones.keys().filter(name => not old_edition.zones.has(name))
  claim every zone in result { zone.is_right(old_edition, new_edition, years) }

  var zones = List<Zone>()
  for name, old_zone in old_edition.zones {
    status: ZoneStatus = match new_edition.zones.get(name) {
      some(new_zone) => :compared(listing(old_zone.timeline, new_zone.timeline, years))
      none => :only_old
    }

    zones.push(Zone { name, status })
  }

  for name, _ in new_edition.zones {
    if not old_edition.zones.has(name) { zones.push(Zone { name, status: :only_new }) }
  }

  zones
}
