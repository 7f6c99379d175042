// What the columns of a row have to say. output.stet is proved to follow this, so the two mustn't
// share any code.
import ../marks { Marks }
import ../periods { Period }
import ../reconcile { Disagreement }
import ../slots { Tally }
import ../report { ReportRow }

spec fn is_whole(period: Period, total: Tally) -> Bool {
  total.minutes >= period.end() - period.start()
}

pub spec fn requests_column(period: Period, total: Tally) -> [u8] {
  if is_whole(period, total) { "{total.requests}" } else { ">={total.requests}" }
}

pub spec fn status_column(period: Period, total: Tally) -> [u8] {
  if is_whole(period, total) {
    "complete"
  } else {
    "partial, {total.minutes} of {period.end() - period.start()} minutes"
  }
}

pub spec fn gap_status_column(marks: Marks) -> [u8] {
  match (marks.is_damaged, marks.is_disputed) {
    (false, false) => "no data"
    (true, false) => "no data, damaged"
    (false, true) => "no data, disputed"
    (true, true) => "no data, damaged, disputed"
  }
}

pub spec fn is_disputed(period: Period, disagreements: [Disagreement]) -> Bool {
  any found in disagreements {
    outer = found.period
    outer != period and outer.start() <= period.start() and period.end() <= outer.end()
  }
}

// A report row's requests and status, before its marks.
pub spec fn report_columns(row: ReportRow) -> ([u8], [u8]) {
  length = row.span.end - row.span.start
  if row.minutes == 0 { return ("-", "no data") }
  if row.minutes >= length { return ("{row.requests}", "complete") }
  (">={row.requests}", "partial, {row.minutes} of {length} minutes")
}

// Its CSV fields from `requests` to `status`.
pub spec fn csv_fields(row: ReportRow) -> [u8] {
  length = row.span.end - row.span.start
  if row.minutes == 0 { return ",0,{length},no data" }
  if row.minutes >= length { return "{row.requests},{row.minutes},{length},complete" }
  "{row.requests},{row.minutes},{length},partial"
}

// A complete row's peak is only its worst minute if no hour or day stands in for some of them.
pub spec fn has_exact_peak(row: ReportRow) -> Bool {
  row.minutes >= row.span.end - row.span.start and not row.adds_hour_or_day
}

// Whether a line ends with these two columns.
pub spec fn ends_with_columns(line: [u8], requests: [u8], status: [u8]) -> Bool {
  line.ends_with(" ".bytes + requests + "  ".bytes + status + "\n".bytes)
}
