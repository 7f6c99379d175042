// The table that `ring` prints.
part of output

pub fn ring_table(ring: [(Period, Slot)]) -> Text {
  claim result
    == ring_line("FROM", "REQUESTS", "STATUS").bytes
      + ring.flat_map(((period, slot)) => format_slot(period, slot).bytes)

  var text = ring_line("FROM", "REQUESTS", "STATUS")
  for (period, slot) in ring { text.add(format_slot(period, slot)) }
  text
}

fn format_slot(period: Period, slot: Slot) -> Text {
  // Only a live slot has a number.
  claim match slot {
    :live(tally) =>
      ends_with_columns(result, total_columns(period, tally).0, total_columns(period, tally).1)
    :stale(earlier) =>
      ends_with_columns(result, "-", "stale, left from ".bytes + format_time(earlier.start()).bytes)
    :unused => ends_with_columns(result, "-", "unused")
    :damaged => ends_with_columns(result, "-", "damaged")
  }

  from = format_time(period.start())
  match slot {
    :live(tally) => {
      (requests, status) = format_tally(period, tally)
      ring_line(from, requests, status)
    }
    :stale(earlier) => ring_line(from, no_value, "stale, left from {format_time(earlier.start())}")
    :unused => ring_line(from, no_value, "unused")
    :damaged => ring_line(from, no_value, "damaged")
  }
}

fn ring_line(from: Str, requests: Str, status: Str) -> Text {
  "{from.pad_end(17)}  {requests.pad_start(10)}  {status}\n"
}
