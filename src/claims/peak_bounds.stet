// Checks a report's peaks against what users need of them: a peak fits in its row's total, and one
// that's shown as exact hides no busier minute.
import ../audit { Audit }
import ../cover
import ../output { format_csv_peak }
import ../peaks { count_at }
import ../periods { Period }
import ../report { ReportRow }
import ../spans { Span }
import ../stats_file { StatsFile }
import ../totals { Total, is_needed }
import ./agreement { known_of_hours, known_of_minutes }
import ./columns { has_exact_peak }
import ./truth { Counts, is_truthful }

part proofs/peak_bounds

spec fn has_peak_within_row(row: ReportRow) -> Bool {
  if row.peak is some(peak) {
    row.minutes > 0 and peak.requests <= row.requests and row.span.start <= peak.time < row.span.end
  } else {
    row.minutes == 0 or row.adds_hour_or_day
  }
}

spec fn has_only_live_minutes(file: StatsFile, start: Int, end: Int) -> Bool {
  every time in start..end { count_at(file, time) is not none }
}

spec fn has_sound_peak(row: ReportRow, file: StatsFile) -> Bool {
  has_peak_within_row(row)
    and (not has_exact_peak(row) or has_only_live_minutes(file, row.span.start, row.span.end))
}

// For any file, even a damaged one.
pub proof fn every_peak_is_sound(file: StatsFile, findings: Audit, spans: [Span]) {
  require findings.is_of(file)
  claim if report.add_up(file, findings, spans) returns rows {
    every row in rows { has_sound_peak(row, file) }
  }

  if report.add_up(file, findings, spans) returns rows {
    prove every row in rows { has_sound_peak(row, file) } by {
      prove every totals: [Total] {
        if cover.are_totals_of(totals, file, row.span) and row.adds_up(totals) {
          has_sound_peak(row, file)
        }
      } by {
        a_peak_is_sound(file, totals, row)
      }
    }
  }
}

// Each minute that's inside one of the row's totals has its own count, and none is above the peak.
spec fn has_peak_of_all_counted(row: ReportRow, file: StatsFile) -> Bool {
  row.peak is some(peak) and every time in row.span.start..row.span.end {
    cover.is_uncovered(file, row.span, time)
      or (count_at(file, time) is some(count) and count <= peak.requests)
  }
}

// For any file. CSV can't say that a peak comes from just some of the minutes that its row counts.
pub proof fn a_csv_peak_hides_no_counted_minute(file: StatsFile, findings: Audit, spans: [Span]) {
  require findings.is_of(file)
  claim if report.add_up(file, findings, spans) returns rows {
    every row in rows {
      if format_csv_peak(row) returns fields and fields != ",," {
        has_peak_of_all_counted(row, file)
      }
    }
  }
}

// It was really recorded, and if it's shown as exact, no minute of its row was busier.
spec fn has_true_peak(row: ReportRow, counts: Counts) -> Bool {
  peak = row.peak else return true
  counts.get(peak.time) is some(recorded)
    and recorded == peak.requests
    and (not has_exact_peak(row) or every time in row.span.start..row.span.end {
      counts.get(time) is some(count) and count <= peak.requests
    })
}

// As long as the header and the readable minute slots are right.
pub proof fn a_healthy_peak_is_true(
  file: StatsFile,
  findings: Audit,
  spans: [Span],
  counts: Counts,
) {
  require is_truthful(file, :minute, counts) and findings.is_of(file)
  claim if report.add_up(file, findings, spans) returns rows {
    every row in rows { has_true_peak(row, counts) }
  }

  every_peak_is_sound(file, findings, spans)
  prove every time: Int {
    if count_at(file, time) is some(count) {
      counts.get(time) is some(recorded) and recorded == count
    }
  }
}
