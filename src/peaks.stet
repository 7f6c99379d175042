// Finds the busiest minute of a report's row. Only the minute ring can say which that is, since an
// hour or a day is never divided.
import ./periods { Period }
import ./spans { Span }
import ./stats_file { StatsFile }

pub data Peak { time: Int, requests: Int }

// Returns none if the span has no live minute. The earliest wins a tie.
pub fn Peak.of(file: StatsFile, span: Span) -> Peak? {
  var busiest: Peak? = none

  // A span can be a century long, so this only looks where the minute ring has slots.
  for time in max(span.start, file.oldest(:minute).start())..min(span.end, file.end()) {
    some(:live(tally)) = file.slot(Period.containing(:minute, time)) else continue
    if busiest is some(earlier) and earlier.requests >= tally.requests { continue }
    busiest = Peak { time, requests: tally.requests }
  }

  busiest
}
