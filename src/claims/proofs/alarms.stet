// Shows that the finer rings leave room for a right total, and for no other where they hold all of
// its period.
part of alarms

proof fn finer_rings_allow_the_truth(file: StatsFile, period: Period, counts: Counts) {
  require finer_rings_are_truthful(file, period, counts)
  claim allows_the_truth(agreement.known_below(file, period), counts, period.start(), period.end())
  claim allows_the_truth(
    Known { unknown_minutes: period.end() - period.start() },
    counts,
    period.start(),
    period.end(),
  )

  truth.counts_are_possible(counts, period.start(), period.end())
  match period.resolution {
    :minute => {}
    :hour => truth.minutes_allow_the_truth(file, counts, period.start(), period.end())
    :day => truth.hours_allow_the_truth(file, counts, period.number * 24, (period.number + 1) * 24)
  }
}

proof fn no_minute_is_unknown(file: StatsFile, hour: Int) {
  require minutes_survive(file, hour)
  claim known_of_minutes(file, hour * 60, (hour + 1) * 60).unknown_minutes == 0
}

proof fn hour_is_known(file: StatsFile, counts: Counts, hour: Int) {
  require is_truthful(file, :minute, counts), is_truthful(file, :hour, counts)
  require survives(file, :hour, hour) or minutes_survive(file, hour)
  claim known_of_hour(file, hour).unknown_minutes == 0

  truth.counts_are_possible(counts, hour * 60, (hour + 1) * 60)
  truth.minutes_allow_the_truth(file, counts, hour * 60, (hour + 1) * 60)
  if minutes_survive(file, hour) { no_minute_is_unknown(file, hour) }
}
