// When a total disagrees with the finer rings, as NOTES.md says under Problems.
// reconcile.stet is proved to follow it, so the two mustn't share any code.
import ../periods { Number, Period, Resolution }
import ../slots { Slot }
import ../stats_file { StatsFile }

// The minutes that are known to have been recorded, their requests, and the minutes that may or may
// not have been.
pub spec data Known { minutes: Int = 0, requests: Int = 0, unknown_minutes: Int = 0 }

// Whether the unknown minutes could make up the difference to a total.
pub spec fn Known.allows(self, minutes: Int, requests: Int) -> Bool {
  @minutes <= minutes <= @minutes + @unknown_minutes
    and @requests <= requests <= @requests + (minutes - @minutes) * 0xffff_ffff
}

pub spec fn slot_at(file: StatsFile, resolution: Resolution, number: Int) -> Slot? {
  file.slot(Period { resolution, number: try Number.of(number) })
}

pub spec fn known_of_minute(file: StatsFile, number: Int) -> Known {
  if number >= file.end() { return Known {} }

  match slot_at(file, :minute, number) {
    some(:live(total)) => Known { minutes: 1, requests: total.requests }
    some(:stale(_)) | some(:unused) => Known {}
    some(:damaged) | none => Known { unknown_minutes: 1 }
  }
}

pub spec fn known_of_minutes(file: StatsFile, first: Int, end: Int) -> Known {
  numbers = range_list(first, end)
  Known {
    minutes: numbers.sum(number => known_of_minute(file, number).minutes),
    requests: numbers.sum(number => known_of_minute(file, number).requests),
    unknown_minutes: numbers.sum(number => known_of_minute(file, number).unknown_minutes),
  }
}

// An hour's own slot is believed unless its minutes contradict it.
pub spec fn known_of_hour(file: StatsFile, number: Int) -> Known {
  if number * 60 >= file.end() { return Known {} }

  finer = known_of_minutes(file, number * 60, (number + 1) * 60)
  match slot_at(file, :hour, number) {
    some(:live(total)) if finer.allows(total.minutes, total.requests) => Known {
      minutes: total.minutes,
      requests: total.requests,
    }
    some(:stale(_)) | some(:unused) if finer.allows(0, 0) => Known {}
    else => finer
  }
}

pub spec fn known_of_hours(file: StatsFile, first: Int, end: Int) -> Known {
  numbers = range_list(first, end)
  Known {
    minutes: numbers.sum(number => known_of_hour(file, number).minutes),
    requests: numbers.sum(number => known_of_hour(file, number).requests),
    unknown_minutes: numbers.sum(number => known_of_hour(file, number).unknown_minutes),
  }
}

// What the rings that are finer than a period's own know of it.
pub spec fn known_below(file: StatsFile, period: Period) -> Known {
  number = period.number
  match period.resolution {
    :minute => Known { unknown_minutes: 1 }
    :hour => known_of_minutes(file, number * 60, (number + 1) * 60)
    :day => known_of_hours(file, number * 24, (number + 1) * 24)
  }
}

pub spec fn disagrees(file: StatsFile, period: Period) -> Bool {
  match file.slot(period) {
    some(:live(total)) => not known_below(file, period).allows(total.minutes, total.requests)
    some(:stale(_)) | some(:unused) => not known_below(file, period).allows(0, 0)
    some(:damaged) | none => false
  }
}
