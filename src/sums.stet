// Works out the rows of a report.
import ./cover { Cover }
import ./spans { Span }
import ./stats_file { StatsFile }

// A row of a report. `minutes` is how many of the span's minutes its totals counted.
pub data Sum { span: Span, minutes: Int, requests: Int }

pub fn add_up(file: StatsFile, rows: [Span]) -> List<Sum> { rows.map(span => sum_of(file, span)) }

fn sum_of(file: StatsFile, span: Span) -> Sum {
  totals = Cover.of(file, span).totals
  Sum {
    span,
    minutes: totals.sum(total => total.tally.minutes),
    requests: totals.sum(total => total.tally.requests),
  }
}
