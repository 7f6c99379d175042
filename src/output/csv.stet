// The rows that `report --csv` prints.
part of output

pub fn sums_csv(rows: [Sum], with_peak: Bool) -> Text {
  claim result
    == csv_header(with_peak).bytes + rows.flat_map(sum => format_csv_row(sum, with_peak).bytes)

  var text = csv_header(with_peak)
  for sum in rows { text.add(format_csv_row(sum, with_peak)) }
  text
}

fn csv_header(with_peak: Bool) -> Text {
  peak = if with_peak { ",peak,peak_at" } else { "" }
  "from,until,requests,counted_minutes,minutes,status,marks{peak}\n"
}

// No field can have a comma or a quote in it, so none is quoted.
fn format_csv_row(sum: Sum, with_peak: Bool) -> Text {
  // --peak puts its fields at the end, and changes nothing else.
  claim result
    == "{format_time(sum.span.start)},{format_time(sum.span.end)},".bytes
      + sum_fields(sum)
      + ",".bytes
      + format_csv_marks(sum).bytes
      + (if with_peak { format_csv_peak(sum).bytes } else { [] })
      + "\n".bytes

  length = sum.span.minutes()
  (requests, status) = if sum.minutes == 0 {
    ("", "no data")
  } else {
    ("{sum.requests}", if sum.minutes < length { "partial" } else { "complete" })
  }

  (from, until) = (format_time(sum.span.start), format_time(sum.span.end))
  marks = format_csv_marks(sum)
  peak = if with_peak { format_csv_peak(sum) } else { "" }
  "{from},{until},{requests},{sum.minutes},{length},{status},{marks}{peak}\n"
}

fn format_csv_marks(sum: Sum) -> Text { sum.marks.map(mark => mark.words).join(";") }

// There's no ">=" here, and the status only tells of minutes that weren't counted. So the peak is
// left out if a counted minute may have been busier.
pub fn format_csv_peak(sum: Sum) -> Text {
  claim if sum.peak is some(peak) and not sum.has_lost_minutes {
    result == ",{peak.requests},{format_time(peak.time)}"
  } else {
    result == ",,"
  }

  peak = sum.peak else return ",,"
  if sum.has_lost_minutes { return ",," }
  ",{peak.requests},{format_time(peak.time)}"
}
