import ./fixtures { Sample, at, steady }

fn peak_of(sample: Sample, start: Int, end: Int) -> Peak? {
  Peak.of(sample.file(), Span { start, end })
}

// It has one update a minute, from the start of the 2nd, and keeps the last four.
fn sample_of_counts(counts: [u32]) -> Sample {
  var sample = Sample(4, 2, 1)
  for minute, requests in counts { sample.record_minute(at(2, 0, minute), requests) }
  sample
}

test "the peak is the busiest minute inside the span" {
  sample = sample_of_counts([50, 4, 9, 45])
  expect peak_of(sample, at(2, 0, 1), at(2, 0, 3)) == Peak { time: at(2, 0, 2), requests: 9 }
  expect peak_of(sample, at(2, 0, 1), at(9, 0, 0)) == Peak { time: at(2, 0, 3), requests: 45 }
  expect peak_of(sample, 0, at(2, 0, 3)) == Peak { time: at(2, 0, 0), requests: 50 }
}

test "the earliest minute wins a tie, even if it had no requests" {
  count = each(u32(0), u32(30), u32(0xffff_ffff))
  expect peak_of(sample_of_counts([count, 0, count]), at(1, 0, 0), at(3, 0, 0))
    == Peak { time: at(2, 0, 0), requests: count }
}

test "an overwritten, stale or damaged minute is never the peak" {
  var sample = sample_of_counts([90, 80, 3, 70])
  sample.record_minute(at(2, 0, 4), 2)
  sample.record_minute(at(2, 0, 6), 5)  // The slot for 00:05 still has the 80.
  sample.damage(:minute, at(2, 0, 3))
  expect peak_of(sample, at(2, 0, 0), at(2, 1, 0)) == Peak { time: at(2, 0, 6), requests: 5 }
  expect peak_of(sample, at(2, 0, 5), at(2, 0, 6)) is none
}

test "an hour or a day gives no peak, but its surviving minutes do" {
  expect peak_of(steady(), at(3, 0, 0), at(5, 8, 0)) is none
  expect peak_of(steady(), at(5, 8, 0), at(5, 9, 0)) == Peak { time: at(5, 8, 30), requests: 2 }
}

test "a new file has no peak" { expect peak_of(Sample(5, 1, 1), 0, 10) is none }
