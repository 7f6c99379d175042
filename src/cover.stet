// Chooses the totals that a report adds up for one of its rows.
import ./periods { Period }
import ./slots { Slot }
import ./spans { Span }
import ./stats_file { StatsFile }
import ./totals { Total, is_needed }

pub data Cover {
  totals: List<Total>,
  uncovered: List<Int>,  // The minutes outside those, with one to stand for any that are alike.
}

// It lies wholly inside the span, and the timeline would show it, by itself or in a coarser total.
pub spec fn fits(file: StatsFile, span: Span, period: Period) -> Bool {
  span.start <= period.start() and period.end() <= span.end and is_needed(file, period)
}

// No coarser total takes its place.
pub spec fn is_added(file: StatsFile, span: Span, period: Period) -> Bool {
  fits(file, span, period) and every outer: Period {
    if fits(file, span, outer) and period.is_inside(outer) { outer == period }
  }
}

// A total that fits is inside one that's added, so this is the same as being outside all of those.
pub spec fn is_uncovered(file: StatsFile, span: Span, time: Int) -> Bool {
  span.start <= time < span.end
    and every period: Period { not (fits(file, span, period) and period.has(time)) }
}

// They're in the same slots, and on the same side of the last update.
pub spec fn are_alike(file: StatsFile, first: Int, second: Int) -> Bool {
  (first < file.end()) == (second < file.end()) and every period: Period {
    if file.slot(period) is not none { period.has(first) == period.has(second) }
  }
}

pub spec fn is_in_order(totals: [Total]) -> Bool {
  every later in 0..totals.size {
    every earlier in 0..later { totals[earlier].period.end() <= totals[later].period.start() }
  }
}

// They're the totals that the span adds, as they're stored, and no moment is in two of them.
pub spec fn are_totals_of(totals: [Total], file: StatsFile, span: Span) -> Bool {
  is_in_order(totals)
    and (every total in totals {
      is_added(file, span, total.period) and file.slot(total.period) == Slot.live(total.tally)
    })
    and every period: Period {
      if fits(file, span, period) {
        any total in totals { period.is_inside(total.period) }
      }
    }
}

pub spec fn stand_for_uncovered(samples: [Int], file: StatsFile, span: Span, until: Int) -> Bool {
  (every sample in samples { is_uncovered(file, span, sample) })
    and every time in span.start..until {
      if is_uncovered(file, span, time) {
        any sample in samples { are_alike(file, sample, time) }
      }
    }
}

// Chooses as the timeline does, but only from the totals that lie wholly inside the span.
pub fn Cover.of(file: StatsFile, span: Span) -> Cover {
  claim are_totals_of(result.totals, file, span)
  claim stand_for_uncovered(result.uncovered, file, span, span.end)
  claim terminates

  var totals = List<Total>(), uncovered = List<Int>(), time = span.start
  while time < span.end {
    invariant span.start <= time and is_in_order(totals)
    invariant every total in totals {
      total.period.end() <= time
        and is_added(file, span, total.period)
        and file.slot(total.period) == Slot.live(total.tally)
    }

    invariant every period: Period {
      if fits(file, span, period) and period.start() < time {
        period.end() <= time and any total in totals { period.is_inside(total.period) }
      }
    }

    invariant stand_for_uncovered(uncovered, file, span, time)

    if Total.starting_at(file, time, limit: span.end) is some(total) {
      totals.push(total)
      time = total.period.end()
    } else {
      uncovered.push(time)
      time = finest_period(file, time).end()
    }
  }

  Cover { totals, uncovered }
}

// A span can be a century long. Where the minute ring has no slot in an hour, nothing in the file
// tells that hour's minutes apart, so they're taken together.
fn finest_period(file: StatsFile, time: Int) -> Period {
  claim result.has(time)
  claim every other in time..result.end() { are_alike(file, time, other) }

  hour = Period.containing(:hour, time)
  has_minute_slots = file.oldest(:minute).start() < hour.end() and hour.start() < file.end()
  if has_minute_slots { Period.containing(:minute, time) } else { hour }
}
