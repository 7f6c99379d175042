// Checks a report's peaks against what users need of them: a peak fits in its row's total, and one
// that's shown as exact hides no busier minute.
import ./agreement { known_of_hours, known_of_minutes }
import ./columns { has_exact_peak }
import ./truth { Counts, is_truthful }
import ../audit { Audit }
import ../cover
import ../peaks { count_at }
import ../periods { Period }
import ../output { format_csv_peak }
import ../spans { Span }
import ../stats_file { StatsFile }
import ../sums { Sum }
import ../totals { Total, is_needed }

part proofs/peak_bounds

spec fn has_peak_within_row(sum: Sum) -> Bool {
  if sum.peak is some(peak) {
    sum.minutes > 0 and peak.requests <= sum.requests and sum.span.start <= peak.time < sum.span.end
  } else {
    sum.minutes == 0 or sum.has_lost_minutes
  }
}

spec fn has_only_live_minutes(file: StatsFile, start: Int, end: Int) -> Bool {
  every time in start..end { count_at(file, time) is not none }
}

spec fn has_sound_peak(sum: Sum, file: StatsFile) -> Bool {
  has_peak_within_row(sum)
    and (not has_exact_peak(sum) or has_only_live_minutes(file, sum.span.start, sum.span.end))
}

// For any file, even a damaged one.
pub proof fn every_peak_is_sound(file: StatsFile, findings: Audit, rows: [Span]) {
  require findings.is_of(file)
  claim if sums.add_up(file, findings, rows) returns added {
    every sum in added { has_sound_peak(sum, file) }
  }

  if sums.add_up(file, findings, rows) returns added {
    prove every sum in added { has_sound_peak(sum, file) } by {
      prove every totals: [Total] {
        if cover.are_totals_of(totals, file, sum.span) and sum.adds_up(totals) {
          has_sound_peak(sum, file)
        }
      } by {
        a_peak_is_sound(file, totals, sum)
      }
    }
  }
}

// Each minute that's inside one of the row's totals has its own count, and none is above the peak.
spec fn has_peak_of_all_counted(sum: Sum, file: StatsFile) -> Bool {
  sum.peak is some(peak) and every time in sum.span.start..sum.span.end {
    cover.is_uncovered(file, sum.span, time)
      or (count_at(file, time) is some(count) and count <= peak.requests)
  }
}

// For any file. CSV can't say that a peak comes from just some of the minutes that its row counts.
pub proof fn a_csv_peak_hides_no_counted_minute(file: StatsFile, findings: Audit, rows: [Span]) {
  require findings.is_of(file)
  claim if sums.add_up(file, findings, rows) returns added {
    every sum in added {
      if format_csv_peak(sum) returns fields and fields != ",," {
        has_peak_of_all_counted(sum, file)
      }
    }
  }
}

// It was really recorded, and if it's shown as exact, no minute of its row was busier.
spec fn has_true_peak(sum: Sum, counts: Counts) -> Bool {
  peak = sum.peak else return true
  counts.get(peak.time) is some(recorded)
    and recorded == peak.requests
    and (not has_exact_peak(sum) or every time in sum.span.start..sum.span.end {
      counts.get(time) is some(count) and count <= peak.requests
    })
}

// As long as the header and the readable minute slots are right.
pub proof fn a_healthy_peak_is_true(
  file: StatsFile,
  findings: Audit,
  rows: [Span],
  counts: Counts,
) {
  require is_truthful(file, :minute, counts) and findings.is_of(file)
  claim if sums.add_up(file, findings, rows) returns added {
    every sum in added { has_true_peak(sum, counts) }
  }

  every_peak_is_sound(file, findings, rows)
  prove every time: Int {
    if count_at(file, time) is some(count) {
      counts.get(time) is some(recorded) and recorded == count
    }
  }
}
