// What the columns of a row have to say. output.stet is proved to follow this, so the two mustn't
// share any code.
import ../marks { Marks }
import ../periods { Period }
import ../report { ReportRow }
import ../slots { Tally }

// The requests and the status, before any marks, if `counted` of `length` minutes were counted.
pub spec fn count_columns(requests: Int, counted: Int, length: Int) -> ([u8], [u8]) {
  if counted == 0 { return ("-", "no data") }
  if counted >= length { return ("{requests}", "complete") }
  (">={requests}", "partial, {counted} of {length} minutes")
}

pub spec fn total_columns(period: Period, tally: Tally) -> ([u8], [u8]) {
  count_columns(tally.requests, tally.minutes, period.end() - period.start())
}

pub spec fn report_columns(row: ReportRow) -> ([u8], [u8]) {
  count_columns(row.requests, row.minutes, row.span.end - row.span.start)
}

// What follows the status in a table.
pub spec fn marks_column(marks: Marks) -> [u8] {
  (if marks.is_too_coarse { ", too coarse".bytes } else { [] })
    + (if marks.is_outside_history { ", outside history".bytes } else { [] })
    + (if marks.is_damaged { ", damaged".bytes } else { [] })
    + (if marks.is_disputed { ", disputed".bytes } else { [] })
}

// A report row's CSV fields from `requests` to `status`.
pub spec fn csv_fields(row: ReportRow) -> [u8] {
  length = row.span.end - row.span.start
  if row.minutes == 0 { return ",0,{length},no data" }
  if row.minutes >= length { return "{row.requests},{row.minutes},{length},complete" }
  "{row.requests},{row.minutes},{length},partial"
}

// A complete row's peak is only its worst minute if no hour or day stands in for some of them.
pub spec fn has_exact_peak(row: ReportRow) -> Bool {
  row.minutes >= row.span.end - row.span.start and not row.adds_hour_or_day
}

// Whether a line ends with these two columns.
pub spec fn ends_with_columns(line: [u8], requests: [u8], status: [u8]) -> Bool {
  line.ends_with(" ".bytes + requests + "  ".bytes + status + "\n".bytes)
}
