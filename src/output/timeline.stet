// The table that `timeline` prints.
part of output

pub fn timeline_table(rows: [TimelineRow]) -> Text {
  claim result
    == timeline_line("FROM", "UNTIL", "RING", "REQUESTS", "STATUS").bytes
      + rows.flat_map(row => format_timeline_row(row).bytes)

  var text = timeline_line("FROM", "UNTIL", "RING", "REQUESTS", "STATUS")
  for row in rows { text.add(format_timeline_row(row)) }
  text
}

fn format_timeline_row(row: TimelineRow) -> Text {
  // A gap has no number, and a total that misses even one minute is only a lower bound.
  claim match row {
    :gap(_, _, marks) => ends_with_columns(result, "-", "no data".bytes + marks_column(marks))
    :total(total, marks) => {
      (requests, status) = total_columns(total.period, total.tally)
      ends_with_columns(result, requests, status + marks_column(marks))
    }
  }

  (from, until) = (format_time(row.start()), format_time(row.end()))
  match row {
    :gap(_, _, marks) =>
      timeline_line(from, until, no_value, no_value, Coverage.no_data.words + format_marks(marks))
    :total(total, marks) => {
      (requests, status) = format_tally(total.period, total.tally)
      ring = total.period.resolution.name
      timeline_line(from, until, ring, requests, status + format_marks(marks))
    }
  }
}

fn timeline_line(from: Str, until: Str, ring: Str, requests: Str, status: Str) -> Text {
  "{from.pad_end(17)}  {until.pad_end(17)}  {ring.pad_end(6)}  {requests.pad_start(10)}  {status}\n"
}
