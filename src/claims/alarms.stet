// Checks the rule in agreement.stet against what users need of it, in terms that don't come from
// it: a wrong total raises an alarm, and a right one doesn't. This is only for claims.
import ./agreement {
  Known, disagrees, known_of_hour, known_of_hours, known_of_minute, known_of_minutes,
}
import ../periods { Period, Resolution }
import ../stats_file { StatsFile }

part proofs/alarms

// What really happened: the count of each minute that was recorded.
pub type Counts = Map<Int, u32>

pub spec fn minutes_between(counts: Counts, start: Int, end: Int) -> Int {
  decreases end - start

  if end <= start { return 0 }
  minutes_between(counts, start, end - 1) + if counts.has(end - 1) { 1 } else { 0 }
}

pub spec fn requests_between(counts: Counts, start: Int, end: Int) -> Int {
  decreases end - start

  if end <= start { return 0 }
  requests_between(counts, start, end - 1) + (counts.get(end - 1) else 0)
}

spec fn tells_the_truth(file: StatsFile, period: Period, counts: Counts) -> Bool {
  minutes = minutes_between(counts, period.start(), period.end())
  requests = requests_between(counts, period.start(), period.end())
  match file.slot(period) {
    some(:live(total)) => total.minutes == minutes and total.requests == requests
    some(:stale(_)) | some(:unused) => minutes == 0
    some(:damaged) | none => true
  }
}

// The header is right, and so is each slot of this ring that isn't damaged.
pub spec fn is_truthful(file: StatsFile, ring: Resolution, counts: Counts) -> Bool {
  (every time, _ in counts { time < file.end() }) and every period: Period {
    if period.resolution == ring { tells_the_truth(file, period, counts) }
  }
}

spec fn finer_rings_are_truthful(file: StatsFile, period: Period, counts: Counts) -> Bool {
  is_truthful(file, :minute, counts)
    and (period.resolution != :day or is_truthful(file, :hour, counts))
}

// Whatever the outages, and however much of the finer rings is overwritten or damaged.
pub proof fn a_right_total_never_disagrees(file: StatsFile, period: Period, counts: Counts) {
  require finer_rings_are_truthful(file, period, counts) and tells_the_truth(file, period, counts)
  claim not disagrees(file, period)

  finer_rings_allow_the_truth(file, period, counts)
}

// The period is yet to come, or its slot is neither overwritten nor damaged.
spec fn survives(file: StatsFile, resolution: Resolution, number: Int) -> Bool {
  number * resolution.minutes >= file.end()
    or agreement.slot_at(file, resolution, number) is some(:live(_))
      | some(:stale(_))
      | some(:unused)
}

spec fn minutes_survive(file: StatsFile, hour: Int) -> Bool {
  every number in hour * 60..(hour + 1) * 60 { survives(file, :minute, number) }
}

// Even if it's off by one request, as long as the finer rings still hold all of its period.
pub proof fn a_wrong_total_disagrees(file: StatsFile, period: Period, counts: Counts) {
  require finer_rings_are_truthful(file, period, counts)
    and not tells_the_truth(file, period, counts)
  require match period.resolution {
    :minute => false
    :hour => minutes_survive(file, period.number)
    :day => every hour in period.number * 24..(period.number + 1) * 24 {
      survives(file, :hour, hour) or minutes_survive(file, hour)
    }
  }

  claim disagrees(file, period)

  finer_rings_allow_the_truth(file, period, counts)
  if period.resolution == :hour { no_minute_is_unknown(file, period.number) }
  if period.resolution == :day {
    prove every hour in period.number * 24..(period.number + 1) * 24 {
      known_of_hour(file, hour).unknown_minutes == 0
    } by {
      hour_is_known(file, counts, hour)
    }
  }
}
