// Classifies the slot for hour 100, in a ring of 24.
fn slot(start_seconds: u32, minutes: u32, requests: u64) -> Slot {
  classify(Record { start_seconds, minutes, requests }, hour(100), 24)
}

fn hour(number: Int) -> Period { Period { resolution: :hour, number } }

test "a quiet hour is live, and one that was never written isn't" {
  expect slot(100 * 3600, 60, 0) == :live(Tally { minutes: 60, requests: 0 })
  expect slot(0, 0, 0) == :unused
}

test "a slot from an earlier lap is stale" {
  expect slot(76 * 3600, 60, 5) == :stale(hour(76))
  expect slot(4 * 3600, 1, 5) == :stale(hour(4))
}

test "a time that doesn't belong in the slot is damage" {
  expect slot(each(99 * 3600, 124 * 3600, 100 * 3600 + 1, 100 * 3600 + 60), 60, 5) == :damaged
}

test "a total that the updater can't reach is damage" {
  expect slot(100 * 3600, each(0, 61, 0xffff_ffff), 0) == :damaged
  expect slot(100 * 3600, 1, 0xffff_ffff) is :live(_)
  expect slot(100 * 3600, 1, each(0x1_0000_0000, u64.max_value())) == :damaged
}
