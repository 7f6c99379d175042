// Finds the busiest minute of a report's row. Only the minute ring can say which that is, since an
// hour or a day is never divided.
import ./claims/agreement { slot_at }
import ./periods { Period }
import ./spans { Span }
import ./stats_file { StatsFile }

pub data Peak { time: Int, requests: Int }

// A minute's requests, if its slot is live.
pub spec fn count_at(file: StatsFile, time: Int) -> Int? {
  if slot_at(file, :minute, time) is some(:live(tally)) { tally.requests } else { none }
}

// It's the busiest live minute from `start` up to `end`, and the earliest of any that tie. It's
// none only if there's no live minute.
pub spec fn is_busiest(found: Peak?, file: StatsFile, start: Int, end: Int) -> Bool {
  peak = found else return every time in start..end { count_at(file, time) is none }
  start <= peak.time < end
    and count_at(file, peak.time) == peak.requests
    and every time in start..end {
      if count_at(file, time) is some(count) {
        count < peak.requests or (count == peak.requests and peak.time <= time)
      }
    }
}

pub fn Peak.of(file: StatsFile, span: Span) -> Peak? {
  claim is_busiest(result, file, span.start, span.end)

  var busiest: Peak? = none

  // A span can be a century long, so this only looks where the minute ring has slots.
  for time in max(span.start, file.oldest(:minute).start())..min(span.end, file.end()) {
    some(:live(tally)) = file.slot(Period.containing(:minute, time)) else continue
    if busiest is some(earlier) and earlier.requests >= tally.requests { continue }
    busiest = Peak { time, requests: tally.requests }
  }

  busiest
}
