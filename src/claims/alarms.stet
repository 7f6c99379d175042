// Checks the rule in agreement.stet against what users need of it, in terms that don't come from
// it: a wrong total raises an alarm, and a right one doesn't.
import ../periods { Period, Resolution }
import ../stats_file { StatsFile }
import ./agreement { Known, disagrees, known_of_hour, known_of_minutes }
import ./truth { Counts, allows_the_truth, is_truthful, tells_the_truth }

part proofs/alarms

spec fn finer_rings_are_truthful(file: StatsFile, period: Period, counts: Counts) -> Bool {
  is_truthful(file, :minute, counts)
    and (period.resolution != :day or is_truthful(file, :hour, counts))
}

// Whatever the outages, and however much of the finer rings is overwritten or damaged.
pub proof fn a_right_total_never_disagrees(file: StatsFile, period: Period, counts: Counts) {
  require finer_rings_are_truthful(file, period, counts) and tells_the_truth(file, period, counts)
  claim not disagrees(file, period)

  finer_rings_allow_the_truth(file, period, counts)
}

// The period is yet to come, or its slot is neither overwritten nor damaged.
spec fn survives(file: StatsFile, resolution: Resolution, number: Int) -> Bool {
  number * resolution.minutes >= file.end()
    or agreement.slot_at(file, resolution, number) is some(:live(_))
      | some(:stale(_))
      | some(:unused)
}

spec fn minutes_survive(file: StatsFile, hour: Int) -> Bool {
  every number in hour * 60..(hour + 1) * 60 { survives(file, :minute, number) }
}

// Even if it's off by one request, as long as the finer rings still hold all of its period.
pub proof fn a_wrong_total_disagrees(file: StatsFile, period: Period, counts: Counts) {
  require finer_rings_are_truthful(file, period, counts)
    and not tells_the_truth(file, period, counts)
  require match period.resolution {
    :minute => false
    :hour => minutes_survive(file, period.number)
    :day => every hour in period.number * 24..(period.number + 1) * 24 {
      survives(file, :hour, hour) or minutes_survive(file, hour)
    }
  }

  claim disagrees(file, period)

  finer_rings_allow_the_truth(file, period, counts)
  if period.resolution == :hour { no_minute_is_unknown(file, period.number) }
  if period.resolution == :day {
    prove every hour in period.number * 24..(period.number + 1) * 24 {
      known_of_hour(file, hour).unknown_minutes == 0
    } by {
      hour_is_known(file, counts, hour)
    }
  }
}
