// The table that `timeline` prints.
part of output

pub fn timeline_table(rows: [TimelineRow], disagreements: [Disagreement]) -> Text {
  // Each row has one line. A total's is marked exactly when it's inside a total that disagrees.
  claim result
    == timeline_line("FROM", "UNTIL", "RING", "REQUESTS", "STATUS").bytes + rows.flat_map(
      row => format_timeline_row(
        row,
        row is :total(Total { period, .. }) and is_disputed(period, disagreements),
      ).bytes
    )

  disputed = Set.of(disagreements.map(found => found.period))
  prove every period: Period {
    is_inside_any(period, disputed) == is_disputed(period, disagreements)
  }

  var text = timeline_line("FROM", "UNTIL", "RING", "REQUESTS", "STATUS")
  for row in rows {
    text.add(
      format_timeline_row(
        row,
        row is :total(Total { period, .. }) and is_inside_any(period, disputed),
      )
    )
  }

  text
}

fn format_timeline_row(row: TimelineRow, is_in_dispute: Bool) -> Text {
  // A gap has no number, and a total that misses even one minute is only a lower bound.
  claim match row {
    :gap(_, _, marks) => ends_with_columns(result, "-", "no data".bytes + marks_column(marks))
    :total(Total { period, tally }) => ends_with_columns(
      result,
      total_columns(period, tally).0,
      total_columns(period, tally).1 + if is_in_dispute { ", disputed".bytes } else { [] },
    )
  }

  (from, until) = (format_time(row.start()), format_time(row.end()))
  match row {
    :gap(_, _, marks) => {
      timeline_line(from, until, no_value, no_value, Coverage.no_data.words + format_marks(marks))
    }
    :total(Total { period, tally }) => {
      (requests, status) = format_tally(period, tally)
      mark = format_marks(Marks { is_disputed: is_in_dispute })
      timeline_line(from, until, period.resolution.name, requests, status + mark)
    }
  }
}

fn timeline_line(from: Str, until: Str, ring: Str, requests: Str, status: Str) -> Text {
  "{from.pad_end(17)}  {until.pad_end(17)}  {ring.pad_end(6)}  {requests.pad_start(10)}  {status}\n"
}
