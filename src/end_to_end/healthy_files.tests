// Compares the reports of healthy files with what was really recorded.
import server/scenarios
import /src/fixtures { History, Sample }
import /src/main { rows_of, run_on }
import /src/spans { Span, Step }
import ./edges { Edge, report_command, span_between }

// Returns a file with no faults, what was really recorded in it, and a span to report. Returns none
// if nothing was recorded, or the span is empty.
fn healthy_case(history: History, edges: [Edge; 2]) -> (Sample, Map<Int, Int>, Span)? {
  (sample, counts) = history.play()
  span = try span_between(edges, try counts.keys().last())
  (sample, counts, span)
}

test "on a healthy file, no row has too many requests, and an unmarked row is exact" (
  history: History,
  edges: [Edge; 2],
  step: Step?,
) with scenarios {
  (sample, counts, span) = healthy_case(history, edges) else return
  var start = span.start
  for line in rows_of(run_on(sample, "{report_command(span, step)} --csv")) {
    [_, _, requests, counted, minutes, _, marks] = line.split(',').list() else panic("7 columns")
    length = minutes.to_int() else panic("every row has a length")
    recorded = List.filled_by(length, offset => start + offset).filter_map(time => counts.get(time))
    expect requests.is_empty() == (counted == "0")
    if requests.to_int() is some(sum) { expect sum <= recorded.sum() }
    if marks.is_empty() {
      expect counted == "{recorded.size}"
      expect recorded.is_empty() or requests == "{recorded.sum()}"
    }

    start += length
  }

  expect start == span.end
}

test "on a healthy file, a peak was really recorded, and a bare one is the row's worst minute" (
  history: History,
  edges: [Edge; 2],
  step: Step?,
) with scenarios {
  (sample, counts, span) = healthy_case(history, edges) else return
  plain = rows_of(run_on(sample, report_command(span, step)))
  lines = rows_of(run_on(sample, "{report_command(span, step)} --peak"))
  expect lines.size == plain.size

  for index, line in lines {
    [from, until, requests, peak, peak_at, ..] = line.words().list() else panic("6 columns")
    expect line.replace("  {peak.pad_start(10)}  {peak_at.pad_end(17)}  ", "  ") == plain[index]
    if peak == "-" { continue }

    row = Span.parse(from, until)
    busiest = Span.parse(peak_at, until).start
    count = counts.get(busiest) else panic("the busiest minute wasn't recorded")
    expect row.start <= busiest and peak.trim_prefix(">=") == "{count}"
    expect requests.trim_prefix(">=").to_int() is some(sum) and count <= sum
    if peak.starts_with(">=") { continue }

    for minute in row.start..row.end {
      expect counts.get(minute) is some(other)
        and (other < count or (other == count and minute >= busiest))
    }
  }
}
