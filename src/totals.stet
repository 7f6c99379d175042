// Chooses which ring's total stands for a stretch of time, for both the timeline and a report.
import ./claims/agreement { disagrees, known_below }
import ./periods { Period, Resolution }
import ./reconcile
import ./slots { Slot, Tally }
import ./stats_file { StatsFile }

// What a live slot counted, and its period.
pub data Total { period: Period, tally: Tally }

spec fn is_trusted(file: StatsFile, period: Period) -> Bool {
  file.is_live(period) and not disagrees(file, period)
}

// It counted minutes that the finer rings have lost.
pub spec fn is_needed(file: StatsFile, period: Period) -> Bool {
  is_trusted(file, period)
    and file.slot(period) is some(:live(total))
    and total.minutes > known_below(file, period).minutes
}

pub proof fn a_live_minute_is_needed(file: StatsFile, period: Period) {
  require period.resolution == :minute and file.is_live(period)
  claim is_needed(file, period)
}

// No request is lost by showing the finer data in place of a total that isn't needed.
pub proof fn finer_data_adds_up_to_what_it_replaces(file: StatsFile, period: Period) {
  require is_trusted(file, period) and not is_needed(file, period)
  claim file.slot(period) is some(:live(total))
    and total.minutes == known_below(file, period).minutes
    and total.requests == known_below(file, period).requests
}

pub spec fn admits_any_outage(file: StatsFile, total: Total) -> Bool {
  total.tally.minutes < total.period.resolution.minutes
    or reconcile.has_no_outage(file, total.period)
}

// Returns the coarsest needed total that starts at `start` and is over by `limit`. A report's limit
// is the end of its row. The timeline has none, so its last total can run past the last update.
//
// This and its helpers are inline because the timeline asks for each minute of a gap, and a century
// of them takes twice as long if not.
pub inline fn Total.starting_at(file: StatsFile, start: Int, limit: Int?) -> Total? {
  total_in_ring(file, :day, start, limit)
    else total_in_ring(file, :hour, start, limit)
    else total_in_ring(file, :minute, start, limit)
}

inline fn total_in_ring(file: StatsFile, ring: Resolution, start: Int, limit: Int?) -> Total? {
  period = Period.containing(ring, start)
  if period.start() != start or (limit is some(end) and period.end() > end) { return none }
  Total { period, tally: try needed_tally(file, period) }
}

// Returns a period's tally if it should be shown in place of anything finer. That's when the finer
// rings don't contradict it, and have lost some of the minutes that it counted.
inline fn needed_tally(file: StatsFile, period: Period) -> Tally? {
  claim (result is not none) == is_needed(file, period)
  claim if result is some(tally) { file.slot(period) == Slot.live(tally) }
  claim if result is some(tally) { admits_any_outage(file, Total { period, tally }) }

  some(:live(tally)) = file.slot(period) else return none
  finer = reconcile.finer_evidence(file, period)
  if finer.agrees_with(tally) and tally.minutes > finer.minutes { tally } else { none }
}
