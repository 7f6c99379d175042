// Shows that a recorded minute is in an added total unless its row has a mark, and that totals
// which hold every recorded minute add up to the truth.
part of exactness

proof fn minutes_miss_a_lost_one(file: StatsFile, counts: Counts, lost: Int, first: Int, end: Int) {
  require is_healthy(file, counts) and counts.has(lost) and first <= lost < end
  require slot_at(file, :minute, lost) is none
  decreases end - first
  claim known_of_minutes(file, first, end).minutes < minutes_between(counts, first, end)

  truth.minutes_allow_the_truth(file, counts, first, end - 1)
  truth.minute_allows_the_truth(file, counts, end - 1)
  if lost < end - 1 { minutes_miss_a_lost_one(file, counts, lost, first, end - 1) }
}

proof fn hours_miss_a_lost_minute(
  file: StatsFile,
  counts: Counts,
  lost: Int,
  first: Int,
  end: Int,
) {
  require is_healthy(file, counts) and counts.has(lost) and first * 60 <= lost < end * 60
  require slot_at(file, :minute, lost) is none and slot_at(file, :hour, lost.floor_div(60)) is none
  decreases end - first
  claim known_of_hours(file, first, end).minutes < minutes_between(counts, first * 60, end * 60)

  truth.hours_allow_the_truth(file, counts, first, end - 1)
  truth.hour_allows_the_truth(file, counts, end - 1)
  truth.counts_add_up(counts, first * 60, (end - 1) * 60, end * 60)
  if lost < (end - 1) * 60 {
    hours_miss_a_lost_minute(file, counts, lost, first, end - 1)
  } else {
    minutes_miss_a_lost_one(file, counts, lost, (end - 1) * 60, end * 60)
  }
}

proof fn a_recorded_minute_is_no_outage(file: StatsFile, counts: Counts, time: Int) {
  require is_healthy(file, counts) and counts.has(time)
  claim not report.is_in_outage(file, time)

  prove every period: Period { not (period.has(time) and file.is_missed(period)) } by {
    truth.a_recorded_minute_counts(counts, period.start(), period.end())
  }
}

// The finest ring that reaches back to the minute has a total that the timeline needs.
proof fn a_recorded_minute_is_kept(file: StatsFile, counts: Counts, time: Int, earlier: Period) {
  require is_healthy(file, counts) and counts.has(time) and not report.is_in_damage(file, time)
  require file.is_live(earlier) and earlier.start() <= time
  claim any period: Period { period.has(time) and is_needed(file, period) }

  a_recorded_minute_is_no_outage(file, counts, time)
  minute = Period.containing(:minute, time)
  hour = Period.containing(:hour, time)
  day = Period.containing(:day, time)
  if file.slot(minute) is not none {
    prove is_needed(file, minute)
  } else if file.slot(hour) is not none {
    alarms.a_right_total_never_disagrees(file, hour, counts)
    minutes_miss_a_lost_one(file, counts, time, hour.start(), hour.end())
  } else {
    alarms.a_right_total_never_disagrees(file, day, counts)
    hours_miss_a_lost_minute(file, counts, time, day.number * 24, (day.number + 1) * 24)
  }
}

spec fn hold_every_recorded_minute(totals: [Total], counts: Counts, start: Int, end: Int) -> Bool {
  every time in start..end {
    if counts.has(time) {
      any total in totals { total.period.has(time) }
    }
  }
}

proof fn totals_add_up(counts: Counts, totals: [Total], start: Int, end: Int) {
  require start <= end and cover.is_in_order(totals)
  require every total in totals {
    (from, until) = (total.period.start(), total.period.end())
    start <= from
      and until <= end
      and total.tally.minutes == minutes_between(counts, from, until)
      and total.tally.requests == requests_between(counts, from, until)
  }

  decreases totals.size
  claim totals.sum(total => total.tally.requests) <= requests_between(counts, start, end)
  claim if hold_every_recorded_minute(totals, counts, start, end) {
    totals.sum(total => total.tally.requests) == requests_between(counts, start, end)
      and totals.sum(total => total.tally.minutes) == minutes_between(counts, start, end)
  }

  if totals.last() is some(last) {
    (from, until) = (last.period.start(), last.period.end())
    totals_add_up(counts, totals[..totals.size - 1], start, from)
    truth.counts_add_up(counts, start, from, until)
    truth.counts_add_up(counts, start, until, end)
    truth.a_recorded_minute_counts(counts, until, end)
  }
}

// What this proof needs to know of the timeline.
spec fn is_timeline_of(history: [TimelineRow], file: StatsFile) -> Bool {
  (history.size == 0 or (history[0] is :total(first, _) and file.is_live(first.period)))
    and every period: Period {
      if is_needed(file, period) { timeline.is_inside_a_total(period, history) }
    }
}

proof fn a_left_out_minute_is_marked(
  file: StatsFile,
  counts: Counts,
  history: [TimelineRow],
  span: Span,
  time: Int,
) {
  require is_healthy(file, counts) and is_timeline_of(history, file)
  require counts.has(time) and cover.is_uncovered(file, span, time)
  claim report.calls_for_outside_history(file, history, time)
    or report.calls_for_damaged(file, span, time)
    or report.calls_for_too_coarse(file, history, span, time)

  a_recorded_minute_is_no_outage(file, counts, time)
  if history.first() is some(:total(first, _))
      and first.period.start() <= time
      and not report.is_in_damage(file, time) {
    a_recorded_minute_is_kept(file, counts, time, first.period)
  }
}

proof fn a_row_is_true(
  file: StatsFile,
  counts: Counts,
  history: [TimelineRow],
  totals: [Total],
  row: ReportRow,
) {
  require is_healthy(file, counts) and is_timeline_of(history, file)
  require cover.are_totals_of(totals, file, row.span)
  require row.adds_up(totals) and row.has_due_marks(file, history)
  claim is_true_to(row, counts)

  totals_add_up(counts, totals, row.span.start, row.span.end)
  prove every time in row.span.start..row.span.end {
    if counts.has(time) and cover.is_uncovered(file, row.span, time) { row.marks != (Marks {}) }
  } by {
    a_left_out_minute_is_marked(file, counts, history, row.span, time)
  }
}
