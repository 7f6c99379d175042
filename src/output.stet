// The text that the commands print. Each has a part in output/, and what they share is here.
import ./audit { Audit, Mismatch }
import ./claims/columns {
  count_columns, csv_fields, ends_with_columns, has_exact_peak, marks_column, report_columns,
  total_columns,
}
import ./marks { Marks }
import ./periods { Period, Resolution }
import ./reconcile { Disagreement }
import ./report { ReportRow }
import ./slots { Slot, Tally }
import ./stats_file { StatsFile }
import ./timeline { TimelineRow }

part output/timeline, output/ring, output/check, output/report, output/csv, output/problems

const no_value = "-"

fn format_time(time: Int) -> Text {
  with_seconds = "{Moment.from_seconds(time * 60)}"
  "{with_seconds.cut_last(':').0}Z"
}

// Whether none, some or all of a row's minutes were counted.
table Coverage | words: Str {
  no_data      | "no data"
  partial      | "partial"
  complete     | "complete"
}

fn Coverage.of(counted: Int, length: Int) -> Coverage {
  if counted == 0 { :no_data } else if counted < length { :partial } else { :complete }
}

// Returns the requests and the status of a row in any table. Nobody counted the requests of the
// missing minutes, so a partial number is only a lower bound.
fn format_count(requests: Int, counted: Int, length: Int) -> (Text, Text) {
  claim result.0 == count_columns(requests, counted, length).0
  claim result.1 == count_columns(requests, counted, length).1

  coverage = Coverage.of(counted, length)
  match coverage {
    :no_data => (no_value, coverage.words)
    :partial => (">={requests}", "{coverage.words}, {counted} of {length} minutes")
    :complete => ("{requests}", coverage.words)
  }
}

fn format_tally(period: Period, tally: Tally) -> (Text, Text) {
  format_count(tally.requests, tally.minutes, period.resolution.minutes)
}

fn mark_words(marks: Marks) -> List<Str> {
  var words = List<Str>()
  if marks.is_too_coarse { words.push("too coarse") }
  if marks.is_outside_history { words.push("outside history") }
  if marks.is_damaged { words.push("damaged") }
  if marks.is_disputed { words.push("disputed") }
  words
}

fn format_marks(marks: Marks) -> Text {
  claim result == marks_column(marks)

  listed = mark_words(marks)
  var text = ""
  for index, words in listed {
    invariant text == listed[..index].flat_map(earlier => ", ".bytes + earlier.bytes)

    text.add(", {words}")
  }

  text
}
