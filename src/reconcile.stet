// Compares each total with what the finer rings say about its period. They may have overwritten
// part of that period, so the test is whether the rest could make up the difference.
import ./periods { Period, Resolution }
import ./slots { Tally }
import ./stats_file { StatsFile }

// What's known of a period. Any of its minutes that's neither recorded nor unknown had no update.
pub data Evidence {
  minutes: Int = 0,
  requests: Int = 0,
  unknown_minutes: Int = 0,  // Their slots are overwritten or damaged.
}

pub data Disagreement { period: Period, total: Tally, finer: Evidence }

fn Evidence.add(edit self, part: Evidence) {
  @minutes += part.minutes
  @requests += part.requests
  @unknown_minutes += part.unknown_minutes
}

pub fn Evidence.agrees_with(self, total: Tally) -> Bool {
  // Where the finer rings hold the whole period, only exactly the same total agrees.
  claim if @unknown_minutes == 0 {
    result == (total.minutes == @minutes and total.requests == @requests)
  }

  // A total is never less than a part of it.
  claim if result { total.minutes >= @minutes and total.requests >= @requests }

  other_minutes = total.minutes - @minutes
  0 <= other_minutes <= @unknown_minutes
    and slots.is_possible(other_minutes, total.requests - @requests)
}

// What a period's own slot says was recorded. Returns none if the slot can't say.
fn stated_total(file: StatsFile, period: Period) -> Tally? {
  match try file.slot(period) {
    :live(tally) => tally
    :stale(_) | :unused => Tally { minutes: 0, requests: 0 }
    :damaged => none
  }
}

// What the rings that are finer than a period's own say about it.
pub fn finer_evidence(file: StatsFile, period: Period) -> Evidence {
  match period.resolution {
    :minute => Evidence { unknown_minutes: 1 }
    :hour => add_up_minutes(file, period.number)
    :day => add_up_hours(file, period.number)
  }
}

fn add_up_minutes(file: StatsFile, hour: Int) -> Evidence {
  // Most hours are older than the whole minute ring.
  if (hour + 1) * 60 <= file.oldest(:minute).number { return Evidence { unknown_minutes: 60 } }

  var sum = Evidence {}
  for number in hour * 60..(hour + 1) * 60 {
    sum.add(settle(file, Period { resolution: :minute, number }, Evidence { unknown_minutes: 1 }))
  }

  sum
}

fn add_up_hours(file: StatsFile, day: Int) -> Evidence {
  var sum = Evidence {}
  for number in day * 24..(day + 1) * 24 {
    sum.add(settle(file, Period { resolution: :hour, number }, add_up_minutes(file, number)))
  }

  sum
}

// A period's own total counts unless the finer rings contradict it. So one wrong hour doesn't also
// put its day in the wrong.
fn settle(file: StatsFile, period: Period, finer: Evidence) -> Evidence {
  if period.start() >= file.end() { return Evidence {} }

  if stated_total(file, period) is some(total) and finer.agrees_with(total) {
    return Evidence { minutes: total.minutes, requests: total.requests }
  }

  finer
}

fn disagreement(file: StatsFile, period: Period) -> Disagreement? {
  total = try stated_total(file, period)
  finer = finer_evidence(file, period)
  if finer.agrees_with(total) { none } else { Disagreement { period, total, finer } }
}

// Lists the hours and then the days whose totals the finer rings contradict.
pub fn disagreements(file: StatsFile) -> List<Disagreement> {
  [Resolution.hour, Resolution.day].flat_map(resolution => {
    file.ring(resolution).filter_map(((period, _)) => disagreement(file, period))
  })
}
