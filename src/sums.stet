// Works out the rows of a report: each one's number, and the marks that say why to doubt it.
import ./audit { Audit }
import ./cover { Cover }
import ./marks { Marker }
import ./periods { Period, Resolution }
import ./spans { Span }
import ./stats_file { StatsFile }
import ./timeline { Row }

// The cases are in the order that they're printed.
pub table Mark    | words: Str {
  too_coarse      | "too coarse"
  outside_history | "outside history"
  damaged         | "damaged"
  disputed        | "disputed"
}

// A row of a report. `minutes` is how many of the span's minutes its totals counted.
pub data Sum { span: Span, minutes: Int, requests: Int, marks: List<Mark> }

// What the marks need to know of the timeline, so that no row has to search it.
data Outline {
  totals: Set<Period>,
  start: Int?,  // It has none if it's empty.
  last_total_end: Int?,
}

fn Outline.of(history: [Row]) -> Outline {
  totals = history.filter_map(row => if row is :total(period, _) { period } else { none })
  Outline {
    totals: Set.of(totals),
    start: history.first()?.start(),
    last_total_end: totals.last()?.end(),
  }
}

pub fn add_up(file: StatsFile, findings: Audit, rows: [Span]) -> List<Sum> {
  outline = Outline.of(timeline.assemble(file, findings))
  marker = Marker.of(findings)
  rows.map(span => sum_of(file, outline, marker, span))
}

fn sum_of(file: StatsFile, outline: Outline, marker: Marker, span: Span) -> Sum {
  Cover { totals, uncovered } = Cover.of(file, span)
  Sum {
    span,
    minutes: totals.sum(total => total.tally.minutes),
    requests: totals.sum(total => total.tally.requests),
    marks: Mark.all.filter(mark => match mark {
      :too_coarse => uncovered.any(time => is_too_coarse(file, outline, time))
      :outside_history => leaves_history(file, outline, span)
      :damaged => uncovered.any(time => marker.marks_at(time, is_last: false).is_damaged)
      :disputed => uncovered.any(time => marker.marks_at(time, is_last: false).is_disputed)
        or totals.any(total => marker.disputes(total.period))
        or (marker.findings.missing_update is not none and meets_last_gap(file, outline, span))
    }),
  }
}

// Whether an uncovered minute may have been counted by a total that crosses the row's edge.
fn is_too_coarse(file: StatsFile, outline: Outline, time: Int) -> Bool {
  time < file.end() and marks.covers(outline.totals, time) and not Resolution.all.any(ring => {
    file.slot(Period.containing(ring, time)) is some(:stale(_)) | some(:unused)
  })
}

fn leaves_history(file: StatsFile, outline: Outline, span: Span) -> Bool {
  start = outline.start else return true
  span.start < start or span.end > file.end()
}

// Whether the span has the last update's minute, or any of the gap after the timeline's last total.
fn meets_last_gap(file: StatsFile, outline: Outline, span: Span) -> Bool {
  span.start < file.end()
    and (span.end >= file.end() or (outline.last_total_end is some(end) and end < span.end))
}
