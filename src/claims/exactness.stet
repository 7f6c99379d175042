// Checks a report's rules against what users need of it, in terms that don't come from them: a
// row can be compared with what really happened.
import ../audit { Audit }
import ../cover
import ../marks { Marks }
import ../periods { Period }
import ../report { ReportRow }
import ../spans { Span }
import ../stats_file { StatsFile }
import ../timeline { TimelineRow }
import ../totals { Total, is_needed }
import ./agreement { known_of_hours, known_of_minutes, slot_at }
import ./alarms
import ./truth { Counts, is_healthy, minutes_between, requests_between }

part proofs/exactness

// It has no more requests than were recorded, and if it has no marks, exactly what was.
spec fn is_true_to(row: ReportRow, counts: Counts) -> Bool {
  requests = requests_between(counts, row.span.start, row.span.end)
  minutes = minutes_between(counts, row.span.start, row.span.end)
  row.requests <= requests
    and (row.marks != (Marks {}) or (row.requests == requests and row.minutes == minutes))
}

// Whatever the outages, the rings' sizes and the rows' edges.
pub proof fn a_healthy_report_is_true(
  file: StatsFile,
  findings: Audit,
  spans: [Span],
  counts: Counts,
) {
  require is_healthy(file, counts) and findings.is_of(file)
  claim if timeline.assemble(file, findings) returns _
      and report.add_up(file, findings, spans) returns rows {
    every row in rows { is_true_to(row, counts) }
  }

  if timeline.assemble(file, findings) returns history
      and report.add_up(file, findings, spans) returns rows {
    prove every row in rows { is_true_to(row, counts) } by {
      prove every totals: [Total] {
        if cover.are_totals_of(totals, file, row.span) and row.adds_up(totals) {
          is_true_to(row, counts)
        }
      } by {
        a_row_is_true(file, counts, history, totals, row)
      }
    }
  }
}
