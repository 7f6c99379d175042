// Shows that what the finer rings know always leaves room for what really happened: first for a
// minute, then for a run of minutes, an hour and a run of hours.
part of truth

pub spec fn allows_the_truth(known: Known, counts: Counts, start: Int, end: Int) -> Bool {
  known.allows(minutes_between(counts, start, end), requests_between(counts, start, end))
}

pub proof fn counts_are_possible(counts: Counts, start: Int, end: Int) {
  require start <= end
  decreases end - start
  claim allows_the_truth(Known { unknown_minutes: end - start }, counts, start, end)
  claim if every time, _ in counts { time < start } { minutes_between(counts, start, end) == 0 }

  if start < end { counts_are_possible(counts, start, end - 1) }
}

pub proof fn counts_add_up(counts: Counts, start: Int, middle: Int, end: Int) {
  require start <= middle <= end
  decreases end - middle
  claim minutes_between(counts, start, end)
    == minutes_between(counts, start, middle) + minutes_between(counts, middle, end)
  claim requests_between(counts, start, end)
    == requests_between(counts, start, middle) + requests_between(counts, middle, end)

  if middle < end { counts_add_up(counts, start, middle, end - 1) }
}

pub proof fn a_recorded_minute_counts(counts: Counts, start: Int, end: Int) {
  decreases end - start
  claim minutes_between(counts, start, end) >= 0 and requests_between(counts, start, end) >= 0
  claim if every time in start..end { not counts.has(time) } {
    minutes_between(counts, start, end) == 0 and requests_between(counts, start, end) == 0
  } else {
    minutes_between(counts, start, end) > 0
  }

  if start < end { a_recorded_minute_counts(counts, start, end - 1) }
}

pub proof fn minute_allows_the_truth(file: StatsFile, counts: Counts, number: Int) {
  require is_truthful(file, :minute, counts)
  claim allows_the_truth(known_of_minute(file, number), counts, number, number + 1)
}

pub proof fn minutes_allow_the_truth(file: StatsFile, counts: Counts, first: Int, end: Int) {
  require is_truthful(file, :minute, counts) and first <= end
  decreases end - first
  claim allows_the_truth(known_of_minutes(file, first, end), counts, first, end)

  if first < end {
    minutes_allow_the_truth(file, counts, first, end - 1)
    minute_allows_the_truth(file, counts, end - 1)
  }
}

pub proof fn hour_allows_the_truth(file: StatsFile, counts: Counts, number: Int) {
  require is_truthful(file, :minute, counts), is_truthful(file, :hour, counts)
  claim allows_the_truth(known_of_hour(file, number), counts, number * 60, (number + 1) * 60)

  counts_are_possible(counts, number * 60, (number + 1) * 60)
  minutes_allow_the_truth(file, counts, number * 60, (number + 1) * 60)
}

pub proof fn hours_allow_the_truth(file: StatsFile, counts: Counts, first: Int, end: Int) {
  require is_truthful(file, :minute, counts), is_truthful(file, :hour, counts) and first <= end
  decreases end - first
  claim allows_the_truth(known_of_hours(file, first, end), counts, first * 60, end * 60)

  if first < end {
    hours_allow_the_truth(file, counts, first, end - 1)
    hour_allows_the_truth(file, counts, end - 1)
    counts_add_up(counts, first * 60, (end - 1) * 60, end * 60)
  }
}
