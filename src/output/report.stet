// The table that `report` prints.
part of output

pub fn report_table(rows: [ReportRow], with_peak: Bool) -> Text {
  claim result
    == report_heading(with_peak).bytes
      + rows.flat_map(row => format_report_row(row, with_peak).bytes)

  var text = report_heading(with_peak)
  for row in rows { text.add(format_report_row(row, with_peak)) }
  text
}

fn report_heading(with_peak: Bool) -> Text {
  peak = if with_peak { peak_columns("PEAK", "AT") } else { "" }
  report_line("FROM", "UNTIL", "REQUESTS", peak + "STATUS")
}

fn format_report_row(row: ReportRow, with_peak: Bool) -> Text {
  // A row with no counted minute has no number, and one that misses any is only a lower bound.
  // The peak's columns go between the two, and change neither.
  claim ends_with_columns(
    result,
    report_columns(row).0,
    (if with_peak { format_peak(row).bytes } else { [] })
      + report_columns(row).1
      + marks_column(row.marks),
  )

  (requests, status) = format_count(row.requests, row.minutes, row.span.minutes())
  (from, until) = (format_time(row.span.start), format_time(row.span.end))
  peak = if with_peak { format_peak(row) } else { "" }
  report_line(from, until, requests, peak + status + format_marks(row.marks))
}

// A minute that was missed may have been busier, and so may one that only an hour or a day counts.
fn format_peak(row: ReportRow) -> Text {
  claim match row.peak {
    none => result == peak_columns("-", "-")
    some(peak) if has_exact_peak(row) =>
      result == peak_columns("{peak.requests}", format_time(peak.time))
    some(peak) => result == peak_columns(">={peak.requests}", format_time(peak.time))
  }

  peak = row.peak else return peak_columns(no_value, no_value)
  is_exact = Coverage.of(row.minutes, row.span.minutes()) == :complete and not row.adds_hour_or_day
  requests = if is_exact { "{peak.requests}" } else { ">={peak.requests}" }
  peak_columns(requests, format_time(peak.time))
}

// `rest` is the status, after any columns that --peak adds.
fn report_line(from: Str, until: Str, requests: Str, rest: Str) -> Text {
  "{from.pad_end(17)}  {until.pad_end(17)}  {requests.pad_start(10)}  {rest}\n"
}

fn peak_columns(peak: Str, at: Str) -> Text {
  claim result.starts_with(peak.pad_start(10).bytes + "  ".bytes + at.bytes)

  "{peak.pad_start(10)}  {at.pad_end(17)}  "
}

// --peak puts its columns before the status, and changes nothing else.
pub proof fn a_peak_only_adds_columns(row: ReportRow) {
  claim if format_report_row(row, false) returns plain
      and format_report_row(row, true) returns longer
      and format_peak(row) returns columns {
    status_start = plain.size - (report_columns(row).1.size + marks_column(row.marks).size + 1)
    longer.bytes == plain.bytes[..status_start] + columns.bytes + plain.bytes[status_start..]
  }
}
