// The files that the tests of several topics read.
import /src/fixtures { Sample, at }

// Has an outage of more than a day, one of more than an hour, and one of a minute.
pub fn eventful() -> Sample {
  var sample = Sample(5, 6, 5)
  sample.record(at(2, 0, 0), at(3, 12, 0), 2)
  sample.record(at(5, 0, 0), at(5, 0, 45), 0)
  sample.record(at(5, 2, 0), at(5, 3, 1), 5)
  sample.record(at(5, 3, 2), at(5, 3, 3), 0)
  sample
}

// An outage of four days leaves a stale slot in the hour ring and in the day ring.
pub fn lapped_sample() -> Sample {
  var sample = Sample(3, 2, 3)
  sample.record_minute(at(-8, 0, 0), 40)
  sample.record(at(-4, 1, 0), at(-4, 1, 2), 13)
  sample.record_minute(at(-4, 3, 0), 3)
  sample.record_minute(at(-4, 3, 1), 0)
  sample
}

// One of its hours is damaged, and another disagrees.
pub fn wrong_hours_sample() -> Sample {
  var sample = Sample(70, 4, 1)
  for (minute, requests) in [(0, 5), (1, 6), (180, 7), (181, 9)] {
    sample.record_minute(at(2, 0, minute), u32(requests))
  }

  sample.overwrite(:hour, at(2, 1, 0), 61, 4)
  sample.overwrite(:hour, at(2, 3, 0), 2, 20)
  sample
}

pub const wrong_hours_problems: List<Text> = [
  "hour 2027-01-02T01:00Z is damaged",
  "hour 2027-01-02T03:00Z counts 20 in 2 minutes, but finer rings count 16 in 2 minutes",
]

// Records each count in its minute, counted from the start of the 2nd.
pub fn sample_of_minutes(minute_slots: u16, counts: [(Int, u32)]) -> Sample {
  var sample = Sample(minute_slots, 6, 2)
  for (minute, requests) in counts { sample.record_minute(at(2, 0, minute), requests) }
  sample
}

// Its minute ring still has every minute.
pub fn scattered_sample() -> Sample {
  sample_of_minutes(260, [(0, 5), (1, 20), (5, 6), (120, 0), (121, 0), (180, 14), (181, 9)])
}

// The minute ring starts at 01:30, so it has lost the spike at 01:10.
pub fn lost_spike_sample() -> Sample {
  var sample = Sample(90, 6, 2)
  for minute in 0..180 {
    sample.record_minute(at(2, 0, minute), match minute {
      70 => 900
      100 => 7
      else => 2
    })
  }

  sample
}

// The minute ring has lost the first two minutes, so only their hour counts them.
pub fn lost_start_sample() -> Sample {
  sample_of_minutes(60, [(0, 90), (1, 4), (5, 6), (6, 7), (60, 3), (61, 9)])
}

// Only the day still counts the first two minutes.
pub fn lost_hour_sample() -> Sample {
  var sample = Sample(3, 2, 4)
  sample.record(at(2, 0, 0), at(2, 0, 2), 50)
  sample.record_minute(at(2, 3, 0), 5)
  sample.record_minute(at(2, 3, 1), 6)
  sample
}
