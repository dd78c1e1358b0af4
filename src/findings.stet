// Judges each date of an appointment, and keeps what the report needs. Most of a long series'
// dates are unchanged, and those aren't kept.
import ./calendar { placeholder_year }
import ./timeline { Timeline }
import ./verdicts { Outcome, Pin, Verdict }

// A date that gets a row. Places are counted from 1.
pub data ListedDate { place: Int, pin: Pin, outcome: Outcome }

// `last_year` is the latest year before 9999 that any date is in, listed or not. A cancelled date
// counts only in `date_count`, so nothing is listed if they're all cancelled.
pub data Findings { listed: List<ListedDate>, date_count: Size, last_year: Int? }

pub spec fn Findings.has(self, verdict: Verdict) -> Bool {
  any one in @listed { one.outcome.verdict == verdict }
}

pub fn Findings.worst(self) -> Verdict {
  claim result
    == if @has(:now_impossible) {
      Verdict.now_impossible
    } else if @has(:newly_ambiguous) {
      Verdict.newly_ambiguous
    } else if @has(:shifted) {
      Verdict.shifted
    } else {
      Verdict.unchanged
    }

  var worst = Verdict.unchanged
  for one in @listed {
    if Int(one.outcome.verdict) > Int(worst) { worst = one.outcome.verdict }
  }

  worst
}

fn last_year_of(dates: [Pin], cancelled: Set<Pin>) -> Int? {
  claim every date in dates {
    if not cancelled.has(date) and date.is_dated_by(9998) {
      result is some(year) and date.is_dated_by(year)
    }
  }

  claim if result is some(year) {
    year < 9999 and any date in dates {
      not cancelled.has(date) and date.is_dated_by(year) and not date.is_dated_by(year - 1)
    }
  }

  var last: Int? = none
  for date in dates {
    if cancelled.has(date) { continue }
    year = date.year()
    if year < placeholder_year { last = max(last else year, year) }
  }

  last
}

// `cancelled` may hold times that aren't among the dates.
pub fn judge(
  dates: [Pin],
  cancelled: Set<Pin>,
  old_zone: Timeline,
  new_zone: Timeline,
) -> Findings {
  claim result.date_count == dates.size and result.last_year == last_year_of(dates, cancelled)

  // Each row is one of the dates, with the outcome that it would have alone, and none comes twice.
  claim every one in result.listed {
    1 <= one.place <= dates.size
      and one.pin == dates[one.place - 1]
      and not cancelled.has(one.pin)
      and one.outcome == verdicts.assess(one.pin, old_zone, new_zone)
  }

  claim every j in 0..result.listed.size {
    every i in 0..j { result.listed[i].place < result.listed[j].place }
  }

  // No date that moves is left out, or hidden in an appointment that's called unchanged.
  claim every i, date in dates {
    if not cancelled.has(date)
        and verdicts.assess(date, old_zone, new_zone).verdict is not :unchanged {
      result.worst() is not :unchanged and any one in result.listed { one.place == i + 1 }
    }
  }

  // An unchanged date has a row only if it's the first that's left, and stands alone.
  claim result.listed.is_empty() == every date in dates { cancelled.has(date) }
  claim every one in result.listed {
    if one.outcome.verdict is :unchanged {
      result.listed.size == 1 and every i in 0..one.place - 1 { cancelled.has(dates[i]) }
    }
  }

  var listed = List<ListedDate>()
  for index, pin in dates {
    if cancelled.has(pin) { continue }
    outcome = verdicts.assess(pin, old_zone, new_zone)
    if not listed.is_empty() and outcome.verdict is :unchanged { continue }
    date = ListedDate { place: index + 1, pin, outcome }

    // The first date that's left stands for the rest until one of them turns out to be affected.
    if listed.is_empty() or listed[0].outcome.verdict is :unchanged {
      listed = [date]
    } else {
      listed.push(date)
    }
  }

  Findings { listed, date_count: dates.size, last_year: last_year_of(dates, cancelled) }
}

// Whatever else is cancelled, a date that's affected keeps its row: its time, place and verdict.
pub proof fn cancelling_changes_no_other_date(
  dates: [Pin],
  cancelled: Set<Pin>,
  old_zone: Timeline,
  new_zone: Timeline,
) {
  spec whole = judge(dates, Set(), old_zone, new_zone)
  spec thinned = judge(dates, cancelled, old_zone, new_zone)
  claim thinned.date_count == whole.date_count
  claim every one in whole.listed {
    if one.outcome.verdict is not :unchanged {
      thinned.listed.has(one) == not cancelled.has(one.pin)
    }
  }

  claim every one in thinned.listed {
    if one.outcome.verdict is not :unchanged { whole.listed.has(one) }
  }
}
