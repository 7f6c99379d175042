// What really happened, and what it means for a file to be true to that. alarms.stet,
// exactness.stet and peak_bounds.stet compare the program's answers with it.
import ../periods { Period, Resolution }
import ../stats_file { StatsFile }
import ./agreement { Known, known_of_hour, known_of_hours, known_of_minute, known_of_minutes }

part proofs/truth

// The count of each minute that was recorded.
pub type Counts = Map<Int, u32>

pub spec fn minutes_between(counts: Counts, start: Int, end: Int) -> Int {
  decreases end - start

  if end <= start { return 0 }
  minutes_between(counts, start, end - 1) + if counts.has(end - 1) { 1 } else { 0 }
}

pub spec fn requests_between(counts: Counts, start: Int, end: Int) -> Int {
  decreases end - start

  if end <= start { return 0 }
  requests_between(counts, start, end - 1) + (counts.get(end - 1) else 0)
}

pub spec fn tells_the_truth(file: StatsFile, period: Period, counts: Counts) -> Bool {
  minutes = minutes_between(counts, period.start(), period.end())
  requests = requests_between(counts, period.start(), period.end())
  match file.slot(period) {
    some(:live(total)) => total.minutes == minutes and total.requests == requests
    some(:stale(_)) | some(:unused) => minutes == 0
    some(:damaged) | none => true
  }
}

// The header is right, and so is each slot of this ring that isn't damaged.
pub spec fn is_truthful(file: StatsFile, ring: Resolution, counts: Counts) -> Bool {
  (every time, _ in counts { time < file.end() }) and every period: Period {
    if period.resolution == ring { tells_the_truth(file, period, counts) }
  }
}

// The header is right, and so is every slot that isn't damaged.
pub spec fn is_healthy(file: StatsFile, counts: Counts) -> Bool {
  is_truthful(file, :minute, counts)
    and is_truthful(file, :hour, counts)
    and is_truthful(file, :day, counts)
}
