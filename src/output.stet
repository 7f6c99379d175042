// The text that the commands print. Each has a part in output/, and what they share is here.
import ./audit { Audit, Mismatch }
import ./claims/columns {
  ends_with_columns, gap_status_column, has_exact_peak, is_disputed, requests_column, status_column,
  report_columns, csv_fields,
}
import ./marks { is_inside_any }
import ./periods { Period, Resolution }
import ./reconcile { Disagreement }
import ./slots { Slot, Tally }
import ./stats_file { StatsFile }
import ./report { ReportRow }
import ./timeline { TimelineRow }
import ./totals { Total }

part output/timeline, output/ring, output/check, output/report, output/csv, output/problems

const no_value = "-"

fn format_time(time: Int) -> Text {
  with_seconds = "{Moment.from_seconds(time * 60)}"
  "{with_seconds.cut_last(':').0}Z"
}

fn is_partial(period: Period, total: Tally) -> Bool { total.minutes < period.resolution.minutes }

// Nobody counted the requests of the missing minutes, so a partial total is only a lower bound.
fn format_requests(period: Period, total: Tally) -> Text {
  claim result == requests_column(period, total)

  if is_partial(period, total) { ">={total.requests}" } else { "{total.requests}" }
}

fn format_coverage(period: Period, total: Tally) -> Text {
  claim result == status_column(period, total)

  if not is_partial(period, total) { return "complete" }
  "partial, {total.minutes} of {period.resolution.minutes} minutes"
}
