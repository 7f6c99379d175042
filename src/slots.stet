// Decides whether what's stored in a slot belongs to the period that the slot now stands for.
import ./periods { Period }

// The updater takes a minute's count as a u32, and the longest period is a day.
const max_requests_per_minute = 0xffff_ffff
const max_minutes = 1440

// The requests in those minutes of a period that were recorded.
pub data Tally { minutes: Minutes, requests: Requests }
pub type Minutes = Int where 0 <= it <= max_minutes
pub type Requests = Int where 0 <= it <= max_minutes * max_requests_per_minute

// A slot as it's stored.
pub data Record { start_seconds: u32, minutes: u32, requests: u64 }

pub type Slot =
  | live(Tally)
  | stale(Period)  // An outage left this earlier period's total in it.
  | unused         // It has never been written.
  | damaged        // The updater can't have left it like this.

// Whether the updater could have counted so many requests in so many minutes.
pub fn is_possible(minutes: Int, requests: Int) -> Bool {
  0 <= requests <= minutes * max_requests_per_minute
}

// The updater could have left this in a slot after its last update for that period.
pub spec fn Record.is_total_of(self, period: Period) -> Bool {
  @start_seconds == period.start() * 60
    and 1 <= @minutes <= period.resolution.minutes
    and @requests <= @minutes * 0xffff_ffff
}

pub fn classify(record: Record, period: Period, ring_size: Int) -> Slot {
  require ring_size > 0

  // A slot is live exactly when it has this very period's total, and its numbers are the stored
  // ones.
  claim (result is :live(_)) == record.is_total_of(period)
  claim if result is :live(tally) {
    tally.minutes == record.minutes and tally.requests == record.requests
  }

  // It's stale exactly when it has the total of a period that's a whole number of laps earlier.
  claim every earlier: Period {
    (result == Slot.stale(earlier))
      == (earlier.resolution == period.resolution
        and earlier.number < period.number
        and (period.number - earlier.number) % ring_size == 0
        and record.is_total_of(earlier))
  }

  // It's unused exactly when it's all zeros. That leaves everything else as damage.
  claim (result is :unused)
    == (record.start_seconds == 0 and record.minutes == 0 and record.requests == 0)

  if record == Record { start_seconds: 0, minutes: 0, requests: 0 } { return :unused }

  minutes = Int(record.minutes)
  requests = Requests.of(record.requests) else return :damaged
  if not (1 <= minutes <= period.resolution.minutes and is_possible(minutes, requests)) {
    return :damaged
  }

  written_for = Period.containing(period.resolution, Int(record.start_seconds) / 60)
  if written_for.start() * 60 != record.start_seconds { return :damaged }

  age = period.number - written_for.number
  if age == 0 { return :live(Tally { minutes, requests }) }
  if age > 0 and age % ring_size == 0 { :stale(written_for) } else { :damaged }
}
