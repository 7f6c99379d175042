// Compares each total with what the finer rings say about its period. They may have overwritten
// part of that period, so the test is whether the rest could make up the difference.
import ./claims/agreement { Known, disagrees, known_below }
import ./periods { Number, Period, Resolution }
import ./slots { Tally }
import ./stats_file { StatsFile }

// What's known of a period. Any of its minutes that's neither recorded nor unknown had no update.
pub data Evidence {
  minutes: Int = 0,
  requests: Int = 0,
  unknown_minutes: Int = 0,  // Their slots are overwritten or damaged.
}

pub data Disagreement { period: Period, total: Tally, finer: Evidence }

// The most minutes that can have been recorded.
pub spec fn Evidence.max_minutes(self) -> Int { @minutes + @unknown_minutes }

pub spec fn Evidence.known(self) -> Known {
  Known { minutes: @minutes, requests: @requests, unknown_minutes: @unknown_minutes }
}

fn Evidence.add(edit self, part: Evidence) {
  @minutes += part.minutes
  @requests += part.requests
  @unknown_minutes += part.unknown_minutes
}

pub fn Evidence.agrees_with(self, total: Tally) -> Bool {
  claim result == @known().allows(total.minutes, total.requests)

  // Where the finer rings hold the whole period, only exactly the same total agrees.
  claim if @unknown_minutes == 0 {
    result == (total.minutes == @minutes and total.requests == @requests)
  }

  // A total is never less than a part of it.
  claim if result { total.minutes >= @minutes and total.requests >= @requests }

  other_minutes = total.minutes - @minutes
  0 <= other_minutes <= @unknown_minutes
    and slots.is_possible(other_minutes, total.requests - @requests)
}

// What a period's own slot says was recorded. Returns none if the slot can't say.
fn stated_total(file: StatsFile, period: Period) -> Tally? {
  match try file.slot(period) {
    :live(tally) => tally
    :stale(_) | :unused => Tally { minutes: 0, requests: 0 }
    :damaged => none
  }
}

spec fn has_no_missed_minute(file: StatsFile, start: Int, end: Int) -> Bool {
  every number: Number {
    if start <= number < end { not file.is_missed(Period { resolution: :minute, number }) }
  }
}

spec fn has_no_live_minute(file: StatsFile, start: Int, end: Int) -> Bool {
  every number: Number {
    if start <= number < end { not file.is_live(Period { resolution: :minute, number }) }
  }
}

// An hour that has a live minute wasn't missed, whatever its own slot says.
spec fn has_no_missed_hour(file: StatsFile, first: Int, end: Int) -> Bool {
  every number: Number {
    if first <= number < end and file.is_missed(Period { resolution: :hour, number }) {
      not has_no_live_minute(file, number * 60, (number + 1) * 60)
    }
  }
}

// No finer ring shows an outage inside the period.
pub spec fn has_no_outage(file: StatsFile, period: Period) -> Bool {
  number = period.number
  match period.resolution {
    :minute => true
    :hour => has_no_missed_minute(file, number * 60, (number + 1) * 60)
    :day => has_no_missed_minute(file, number * 1440, (number + 1) * 1440)
      and has_no_missed_hour(file, number * 24, (number + 1) * 24)
  }
}

// What the rings that are finer than a period's own say about it.
pub fn finer_evidence(file: StatsFile, period: Period) -> Evidence {
  claim result.known() == known_below(file, period)
  claim result.max_minutes() < period.resolution.minutes or has_no_outage(file, period)

  match period.resolution {
    :minute => Evidence { unknown_minutes: 1 }
    :hour => add_up_minutes(file, period.number)
    :day => add_up_hours(file, period.number)
  }
}

fn add_up_minutes(file: StatsFile, hour: Int) -> Evidence {
  claim result.known() == agreement.known_of_minutes(file, hour * 60, (hour + 1) * 60)
  claim result.max_minutes() <= 60 and result.unknown_minutes >= 0
  claim result.max_minutes() < 60 or has_no_missed_minute(file, hour * 60, (hour + 1) * 60)
  claim if has_no_live_minute(file, hour * 60, (hour + 1) * 60) {
    result.minutes == 0 and result.requests == 0
  }

  // Most hours are older than the whole minute ring.
  if (hour + 1) * 60 <= file.oldest(:minute).number { return Evidence { unknown_minutes: 60 } }

  var sum = Evidence {}
  for number in hour * 60..(hour + 1) * 60 {
    invariant sum.known() == agreement.known_of_minutes(file, hour * 60, number)
    invariant sum.max_minutes() <= number - hour * 60 and sum.unknown_minutes >= 0
    invariant sum.max_minutes() < number - hour * 60
      or has_no_missed_minute(file, hour * 60, number)

    sum.add(settle(file, Period { resolution: :minute, number }, Evidence { unknown_minutes: 1 }))
  }

  sum
}

fn add_up_hours(file: StatsFile, day: Number) -> Evidence {
  claim result.known() == agreement.known_of_hours(file, day * 24, (day + 1) * 24)
  claim result.max_minutes() < 1440 or has_no_outage(file, Period { resolution: :day, number: day })

  var sum = Evidence {}
  for number in day * 24..(day + 1) * 24 {
    invariant sum.known() == agreement.known_of_hours(file, day * 24, number)
    invariant sum.max_minutes() <= (number - day * 24) * 60
    invariant if sum.max_minutes() == (number - day * 24) * 60 {
      has_no_missed_minute(file, day * 1440, number * 60)
        and has_no_missed_hour(file, day * 24, number)
    }

    sum.add(settle(file, Period { resolution: :hour, number }, add_up_minutes(file, number)))
  }

  sum
}

// A period's own total counts unless the finer rings contradict it. So one wrong hour doesn't also
// put its day in the wrong.
fn settle(file: StatsFile, period: Period, finer: Evidence) -> Evidence {
  if period.start() >= file.end() { return Evidence {} }

  if stated_total(file, period) is some(total) and finer.agrees_with(total) {
    return Evidence { minutes: total.minutes, requests: total.requests }
  }

  finer
}

// The report gives the slot's own numbers, and what the finer rings count.
spec fn Disagreement.is_true_of(self, file: StatsFile) -> Bool {
  @finer.known() == known_below(file, @period) and match file.slot(@period) {
    some(:live(stored)) => @total == stored
    else => @total.minutes == 0 and @total.requests == 0
  }
}

fn disagreement(file: StatsFile, period: Period) -> Disagreement? {
  claim (result is not none) == disagrees(file, period)
  claim if result is some(found) { found.period == period and found.is_true_of(file) }

  total = try stated_total(file, period)
  finer = finer_evidence(file, period)
  if finer.agrees_with(total) { none } else { Disagreement { period, total, finer } }
}

// Lists the hours and then the days whose totals the finer rings contradict.
pub fn disagreements(file: StatsFile) -> List<Disagreement> {
  // Every total that disagrees is found, and no other.
  claim every period: Period {
    if disagrees(file, period) {
      any found in result { found.period == period }
    }
  }

  claim every found in result { disagrees(file, found.period) and found.is_true_of(file) }

  disagreements_in(file, :hour) + disagreements_in(file, :day)
}

fn disagreements_in(file: StatsFile, resolution: Resolution) -> List<Disagreement> {
  claim every period: Period {
    if period.resolution == resolution and disagrees(file, period) {
      any found in result { found.period == period }
    }
  }

  claim every found in result { disagrees(file, found.period) and found.is_true_of(file) }

  ring = file.ring(resolution)
  prove every period: Period {
    if period.resolution == resolution and disagrees(file, period) {
      ring[period.number - file.oldest(resolution).number].0 == period
    }
  }

  ring.filter_map(((period, _)) => disagreement(file, period))
}
