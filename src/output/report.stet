// The table that `report` prints.
part of output

pub fn sums_table(rows: [Sum], with_peak: Bool) -> Text {
  claim result
    == sums_heading(with_peak).bytes + rows.flat_map(sum => format_sum(sum, with_peak).bytes)

  var text = sums_heading(with_peak)
  for sum in rows { text.add(format_sum(sum, with_peak)) }
  text
}

fn sums_heading(with_peak: Bool) -> Text {
  peak = if with_peak { peak_columns("PEAK", "AT") } else { "" }
  sum_line("FROM", "UNTIL", "REQUESTS", peak + "STATUS")
}

fn format_sum(sum: Sum, with_peak: Bool) -> Text {
  // A row with no counted minute has no number, and one that misses any is only a lower bound.
  // The peak's columns go between the two, and change neither.
  claim ends_with_columns(
    result,
    sum_columns(sum).0,
    (if with_peak { format_peak(sum).bytes } else { [] })
      + sum_columns(sum).1
      + format_marks(sum).bytes,
  )

  length = sum.span.minutes()
  (requests, status) = if sum.minutes == 0 {
    ("{no_value}", "no data")
  } else if sum.minutes < length {
    (">={sum.requests}", "partial, {sum.minutes} of {length} minutes")
  } else {
    ("{sum.requests}", "complete")
  }

  (from, until) = (format_time(sum.span.start), format_time(sum.span.end))
  peak = if with_peak { format_peak(sum) } else { "" }
  sum_line(from, until, requests, peak + status + format_marks(sum))
}

// A minute that was missed may have been busier, and so may one that only an hour or a day counts.
fn format_peak(sum: Sum) -> Text {
  claim match sum.peak {
    none => result == peak_columns("-", "-")
    some(peak) if has_exact_peak(sum) =>
      result == peak_columns("{peak.requests}", format_time(peak.time))
    some(peak) => result == peak_columns(">={peak.requests}", format_time(peak.time))
  }

  peak = sum.peak else return peak_columns(no_value, no_value)
  is_lower_bound = sum.minutes < sum.span.minutes() or sum.has_lost_minutes
  requests = if is_lower_bound { ">={peak.requests}" } else { "{peak.requests}" }
  peak_columns(requests, format_time(peak.time))
}

fn format_marks(sum: Sum) -> Text { sum.marks.map(mark => ", {mark.words}").join("") }

// `rest` is the status, after any columns that --peak adds.
fn sum_line(from: Str, until: Str, requests: Str, rest: Str) -> Text {
  "{from.pad_end(17)}  {until.pad_end(17)}  {requests.pad_start(10)}  {rest}\n"
}

fn peak_columns(peak: Str, at: Str) -> Text {
  claim result.starts_with(peak.pad_start(10).bytes + "  ".bytes + at.bytes)

  "{peak.pad_start(10)}  {at.pad_end(17)}  "
}

// --peak puts its columns before the status, and changes nothing else.
pub proof fn a_peak_only_adds_columns(sum: Sum) {
  claim if format_sum(sum, false) returns plain
      and format_sum(sum, true) returns longer
      and format_peak(sum) returns columns
      and format_marks(sum) returns marks {
    status_start = plain.size - (sum_columns(sum).1.size + marks.size + 1)
    longer.bytes == plain.bytes[..status_start] + columns.bytes + plain.bytes[status_start..]
  }
}
