// Works out the rows of a report: each one's number, its marks and its peak.
import ./audit { Audit }
import ./claims/agreement { disagrees }
import ./cover { Cover, is_uncovered }
import ./marks { Marker, Marks }
import ./peaks { Peak }
import ./periods { Period, Resolution }
import ./slots { Slot }
import ./spans { Span }
import ./stats_file { StatsFile }
import ./timeline { TimelineRow }
import ./totals { Total }

part proofs/report

// `minutes` is how many of the span's minutes its totals counted.
pub data ReportRow {
  span: Span,
  minutes: Int,
  requests: Int,
  marks: Marks,
  peak: Peak?,             // The busiest of its live minutes.
  adds_hour_or_day: Bool,  // Such a total may hide a minute that was busier.
}

spec fn is_in_a_total(history: [TimelineRow], time: Int) -> Bool {
  any row in history { row is :total(total, _) and total.period.has(time) }
}

spec fn is_in_last_gap(history: [TimelineRow], time: Int) -> Bool {
  history.size > 0 and every row in history {
    if row is :total(total, _) { total.period.end() <= time }
  }
}

pub spec fn is_in_outage(file: StatsFile, time: Int) -> Bool {
  any period: Period { period.has(time) and file.is_missed(period) }
}

pub spec fn is_in_damage(file: StatsFile, time: Int) -> Bool {
  any period: Period { period.has(time) and file.slot(period) == Slot.damaged }
}

spec fn is_in_dispute(file: StatsFile, time: Int) -> Bool {
  any period: Period { period.has(time) and disagrees(file, period) }
}

// The next three say whether one of a row's minutes calls for a mark. `history` is the timeline.
pub spec fn calls_for_too_coarse(
  file: StatsFile,
  history: [TimelineRow],
  span: Span,
  time: Int,
) -> Bool {
  is_uncovered(file, span, time)
    and time < file.end()
    and is_in_a_total(history, time)
    and not is_in_outage(file, time)
}

pub spec fn calls_for_outside_history(file: StatsFile, history: [TimelineRow], time: Int) -> Bool {
  history.size == 0 or time < history[0].start() or time >= file.end()
}

pub spec fn calls_for_damaged(file: StatsFile, span: Span, time: Int) -> Bool {
  is_uncovered(file, span, time) and is_in_damage(file, time)
}

// A missing last update casts doubt on its own minute, and on the gap after the last total.
spec fn is_in_doubt(file: StatsFile, history: [TimelineRow], time: Int) -> Bool {
  time == file.end() - 1 or (time < file.end() and is_in_last_gap(history, time))
}

spec fn has_minute_in_doubt(file: StatsFile, history: [TimelineRow], span: Span) -> Bool {
  any time in span.start..span.end { is_in_doubt(file, history, time) }
}

spec fn due_marks(file: StatsFile, history: [TimelineRow], span: Span) -> Marks {
  (start, end) = (span.start, span.end)
  Marks {
    is_too_coarse: any time in start..end { calls_for_too_coarse(file, history, span, time) },
    is_outside_history: any time in start..end { calls_for_outside_history(file, history, time) },
    is_damaged: any time in start..end { calls_for_damaged(file, span, time) },
    is_disputed: (any time in start..end { is_in_dispute(file, time) })
      or (file.is_update_missing() and has_minute_in_doubt(file, history, span)),
  }
}

pub spec fn ReportRow.adds_up(self, totals: [Total]) -> Bool {
  @minutes == totals.sum(total => total.tally.minutes)
    and @requests == totals.sum(total => total.tally.requests)
}

pub spec fn ReportRow.has_due_number(self, file: StatsFile) -> Bool {
  any totals: [Total] {
    cover.are_totals_of(totals, file, @span) and @adds_up(totals)
  }
}

pub spec fn ReportRow.has_due_marks(self, file: StatsFile, history: [TimelineRow]) -> Bool {
  @marks == due_marks(file, history, @span)
}

pub spec fn ReportRow.has_due_peak(self, file: StatsFile) -> Bool {
  peaks.is_busiest(@peak, file, @span.start, @span.end)
    and @adds_hour_or_day == any period: Period {
      period.resolution != :minute and cover.is_added(file, @span, period)
    }
}

// The timeline, arranged so that no row has to search it.
type Outline { history: List<TimelineRow>, totals: Set<Period>, last_total_end: Int? }
  claim every period: Period {
    @totals.has(period)
      == any row in @history { row is :total(total, _) and total.period == period }
  }
  claim every time: Int {
    is_in_last_gap(@history, time) == (@last_total_end is some(end) and end <= time)
  }

fn Outline.of(take history: List<TimelineRow>) -> Outline {
  proved require timeline.has_no_overlap(history)
  proved require if history.size > 0 { history[0] is :total(_, _) }
  claim result.history == old history

  totals = history.filter_map(row => if row is :total(total, _) { total.period } else { none })
  Outline { totals: Set.of(totals), last_total_end: totals.last()?.end(), history }
}

pub fn add_up(file: StatsFile, findings: Audit, spans: [Span]) -> List<ReportRow> {
  proved require findings.is_of(file)
  claim result.size == spans.size
  claim every index, row in result {
    row.span == spans[index]
      and row.has_due_number(file)
      and row.has_due_peak(file)
      and row.has_due_marks(file, timeline.assemble(file, findings))
  }

  outline = Outline.of(timeline.assemble(file, findings))
  marker = Marker.of(findings)
  spans.map(span => row_of(file, outline, marker, span))
}

// Whatever a row shows, and wherever that comes from: unless it's disputed, it shares no minute
// with a total that's reported as disagreeing.
pub proof fn an_undisputed_row_hides_no_disagreement(
  file: StatsFile,
  findings: Audit,
  spans: [Span],
) {
  require findings.is_of(file)
  claim if add_up(file, findings, spans) returns rows {
    every row in rows {
      row.marks.is_disputed or every found in findings.disagreements {
        found.period.end() <= row.span.start or row.span.end <= found.period.start()
      }
    }
  }

  if add_up(file, findings, spans) returns rows {
    prove every row in rows {
      every found in findings.disagreements {
        first_shared = max(row.span.start, found.period.start())
        if first_shared < min(row.span.end, found.period.end()) {
          is_in_dispute(file, first_shared) and row.marks.is_disputed
        }
      }
    }
  }
}

fn row_of(file: StatsFile, outline: Outline, marker: Marker, span: Span) -> ReportRow {
  proved require marker.findings.is_of(file) and has_only_live_totals(file, outline.history)
  claim result.span == span and result.has_due_number(file)
  claim result.has_due_marks(file, outline.history)
  claim result.has_due_peak(file)

  chosen = Cover.of(file, span)
  ReportRow {
    span,
    minutes: chosen.totals.sum(total => total.tally.minutes),
    requests: chosen.totals.sum(total => total.tally.requests),
    marks: marks_of(file, outline, marker, span, chosen.uncovered),
    peak: Peak.of(file, span),
    adds_hour_or_day: chosen.totals.any(total => total.period.resolution != :minute),
  }
}

fn marks_of(
  file: StatsFile,
  outline: Outline,
  marker: Marker,
  span: Span,
  uncovered: [Int],
) -> Marks {
  proved require marker.findings.is_of(file) and has_only_live_totals(file, outline.history)
  proved require cover.stand_for_uncovered(uncovered, file, span, span.end)
  claim result == due_marks(file, outline.history, span)

  proof samples_have_all_marks(file, outline.history, span, uncovered)
  proof findings_mark_as_the_file_does(file, marker.findings)

  Marks {
    is_too_coarse: uncovered.any(time => is_too_coarse(file, outline, time)),
    is_outside_history: leaves_history(file, outline, span),
    is_damaged: uncovered.any(time => marker.is_damaged(time)),
    is_disputed: marker.disputes_report_row(span, meets_last_gap(file, outline, span)),
  }
}

// Whether an uncovered minute may have been counted by a total that crosses the row's edge.
fn is_too_coarse(file: StatsFile, outline: Outline, time: Int) -> Bool {
  claim result
    == (time < file.end() and is_in_a_total(outline.history, time) and not is_in_outage(file, time))

  time < file.end() and periods.covers(outline.totals, time) and not Resolution.all.any(ring => {
    file.slot(Period.containing(ring, time)) is some(:stale(_)) | some(:unused)
  })
}

fn leaves_history(file: StatsFile, outline: Outline, span: Span) -> Bool {
  claim result == due_marks(file, outline.history, span).is_outside_history

  first = outline.history.first() else return true
  span.start < first.start() or span.end > file.end()
}

// Whether the span has the last update's minute, or any of the gap after the timeline's last total.
fn meets_last_gap(file: StatsFile, outline: Outline, span: Span) -> Bool {
  claim result == has_minute_in_doubt(file, outline.history, span)

  spec latest = min(span.end, file.end()) - 1
  prove has_minute_in_doubt(file, outline.history, span)
    == (span.start <= latest and is_in_doubt(file, outline.history, latest))

  span.start < file.end()
    and (span.end >= file.end() or (outline.last_total_end is some(end) and end < span.end))
}
