// The rows that `report --csv` prints.
part of output

pub fn report_csv(rows: [ReportRow], with_peak: Bool) -> Text {
  claim result
    == csv_heading(with_peak).bytes + rows.flat_map(row => format_csv_row(row, with_peak).bytes)

  var text = csv_heading(with_peak)
  for row in rows { text.add(format_csv_row(row, with_peak)) }
  text
}

fn csv_heading(with_peak: Bool) -> Text {
  peak = if with_peak { ",peak,peak_at" } else { "" }
  "from,until,requests,counted_minutes,minutes,status,marks{peak}\n"
}

// No field can have a comma or a quote in it, so none is quoted.
fn format_csv_row(row: ReportRow, with_peak: Bool) -> Text {
  // --peak puts its fields at the end, and changes nothing else.
  claim result
    == "{format_time(row.span.start)},{format_time(row.span.end)},".bytes
      + csv_fields(row)
      + ",".bytes
      + format_csv_marks(row).bytes
      + (if with_peak { format_csv_peak(row).bytes } else { [] })
      + "\n".bytes

  length = row.span.minutes()
  coverage = Coverage.of(row.minutes, length)
  requests = if coverage == :no_data { "" } else { "{row.requests}" }
  (from, until) = (format_time(row.span.start), format_time(row.span.end))
  marks = format_csv_marks(row)
  peak = if with_peak { format_csv_peak(row) } else { "" }
  "{from},{until},{requests},{row.minutes},{length},{coverage.words},{marks}{peak}\n"
}

fn format_csv_marks(row: ReportRow) -> Text { mark_words(row.marks).join(";") }

// There's no ">=" here, and the status only tells of minutes that weren't counted. So the peak is
// left out if a counted minute may have been busier.
pub fn format_csv_peak(row: ReportRow) -> Text {
  claim if row.peak is some(peak) and not row.adds_hour_or_day {
    result == ",{peak.requests},{format_time(peak.time)}"
  } else {
    result == ",,"
  }

  peak = row.peak else return ",,"
  if row.adds_hour_or_day { return ",," }
  ",{peak.requests},{format_time(peak.time)}"
}
