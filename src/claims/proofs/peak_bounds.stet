// Shows that a total has at least the requests of each live minute inside it, and that a row which
// is filled by minutes alone has a live slot for every one.
part of peak_bounds

proof fn minutes_hold_each_count(file: StatsFile, time: Int, first: Int, end: Int) {
  require first <= end
  decreases end - first
  claim known_of_minutes(file, first, end).requests >= 0
  claim if first <= time < end and count_at(file, time) is some(count) {
    count <= known_of_minutes(file, first, end).requests
  }

  if first < end { minutes_hold_each_count(file, time, first, end - 1) }
}

proof fn hours_hold_each_count(file: StatsFile, time: Int, first: Int, end: Int) {
  require first <= end
  decreases end - first
  claim known_of_hours(file, first, end).requests >= 0
  claim if first * 60 <= time < end * 60 and count_at(file, time) is some(count) {
    count <= known_of_hours(file, first, end).requests
  }

  if first < end {
    hours_hold_each_count(file, time, first, end - 1)
    minutes_hold_each_count(file, time, (end - 1) * 60, end * 60)
  }
}

proof fn a_total_holds_each_count(file: StatsFile, period: Period, time: Int) {
  require is_needed(file, period)
  claim if period.has(time) and count_at(file, time) is some(count) {
    file.slot(period) is some(:live(total)) and count <= total.requests
  }

  minutes_hold_each_count(file, time, period.number * 60, (period.number + 1) * 60)
  hours_hold_each_count(file, time, period.number * 24, (period.number + 1) * 24)
}

proof fn minutes_fill_their_row(file: StatsFile, totals: [Total], start: Int, end: Int) {
  require start <= end and cover.is_in_order(totals)
  require every total in totals {
    total.period.resolution == :minute
      and start <= total.period.number < end
      and total.tally.minutes == 1
      and file.is_live(total.period)
  }

  decreases totals.size
  claim totals.sum(total => total.tally.minutes) < end - start
    or (totals.sum(total => total.tally.minutes) == end - start
      and has_only_live_minutes(file, start, end))

  if totals.last() is some(last) {
    minutes_fill_their_row(file, totals[..totals.size - 1], start, last.period.number)
  }
}

proof fn a_peak_is_sound(file: StatsFile, totals: [Total], row: ReportRow) {
  require cover.are_totals_of(totals, file, row.span)
  require row.adds_up(totals) and row.has_due_peak(file)
  claim has_sound_peak(row, file)

  if row.peak is some(peak) {
    prove cover.fits(file, row.span, Period.containing(:minute, peak.time))
    prove every total in totals {
      if total.period.has(peak.time) { peak.requests <= total.tally.requests }
    } by {
      a_total_holds_each_count(file, total.period, peak.time)
    }
  }

  if not row.adds_hour_or_day {
    minutes_fill_their_row(file, totals, row.span.start, row.span.end)
    if totals.first() is some(first) { prove count_at(file, first.period.number) is not none }
  }
}
