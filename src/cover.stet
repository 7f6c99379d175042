// Chooses the totals that a report adds up for one of its rows.
import ./periods { Period, Resolution }
import ./slots { Tally }
import ./spans { Span }
import ./stats_file { StatsFile }
import ./timeline

pub data Total { period: Period, tally: Tally }

pub data Cover {
  totals: List<Total>,
  uncovered: List<Int>,  // The minutes outside those, with one to stand for any that are alike.
}

// Chooses as the timeline does, but only from the totals that lie wholly inside the span.
pub fn Cover.of(file: StatsFile, span: Span) -> Cover {
  var totals = List<Total>(), uncovered = List<Int>(), time = span.start
  while time < span.end {
    next = total_within(file, time, span.end, :day)
      else total_within(file, time, span.end, :hour)
      else total_within(file, time, span.end, :minute)

    if next is some(total) {
      totals.push(total)
      time = total.period.end()
    } else {
      uncovered.push(time)
      time = finest_period(file, time).end()
    }
  }

  Cover { totals, uncovered }
}

// Returns the total that starts at `start`, if it's needed and is over by `end`.
fn total_within(file: StatsFile, start: Int, end: Int, resolution: Resolution) -> Total? {
  period = Period.containing(resolution, start)
  if period.start() != start or period.end() > end { return none }
  Total { period, tally: try timeline.needed_total(file, period) }
}

// A span can be a century long. Where the minute ring has no slot in an hour, nothing in the file
// tells that hour's minutes apart, so they're taken together.
fn finest_period(file: StatsFile, time: Int) -> Period {
  hour = Period.containing(:hour, time)
  has_minute_slots = file.oldest(:minute).start() < hour.end() and hour.start() < file.end()
  if has_minute_slots { Period.containing(:minute, time) } else { hour }
}
