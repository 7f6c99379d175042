import ./fixtures { History, Sample, at, steady }
import ./reconcile
import ./slots { Tally }

const unmarked = Marks {}
const disputed = Marks { is_disputed: true }

fn total(
  resolution: Resolution,
  start: Int,
  minutes: Int,
  requests: Int,
  marks: Marks = Marks {},
) -> TimelineRow {
  period = Period { resolution, number: start / resolution.minutes }
  :total(Total { period, tally: Tally { minutes, requests } }, marks)
}

fn rows_of(sample: Sample) -> List<TimelineRow> {
  file = sample.file()
  assemble(file, Audit.of(file, sample.image))
}

fn rows_between(sample: Sample, start: Int, end: Int) -> List<TimelineRow> {
  rows_of(sample).filter(row => row.start() < end and start < row.end())
}

test "a period that a finer ring holds only part of is shown whole" {
  var expected = [3, 4].map(day => total(:day, at(day, 0, 0), 1440, 2880))
  for hour in 0..9 { expected.push(total(:hour, at(5, hour, 0), 60, 120)) }
  for time in at(5, 9, 0)..at(5, 10, 30) { expected.push(total(:minute, time, 1, 2)) }
  expect rows_of(steady()) == expected
}

test "an outage is a gap, and a quiet minute is a zero" {
  var sample = steady()
  sample.record(at(5, 10, 40), at(5, 10, 41), 0)
  expect rows_between(sample, at(5, 10, 30), at(6, 0, 0)) == [
    TimelineRow.gap(at(5, 10, 30), at(5, 10, 40), unmarked),
    total(:minute, at(5, 10, 40), 1, 0),
  ]
}

test "a file with no updates has no rows" { expect rows_of(Sample(3, 3, 3)).is_empty() }

test "an hour stands in for a damaged minute" {
  var sample = steady()
  sample.damage(:minute, at(5, 9, 15))
  expect rows_between(sample, at(5, 9, 0), at(5, 10, 0)) == [total(:hour, at(5, 9, 0), 60, 120)]
}

test "a total that's contradicted doesn't cover up an outage" {
  var sample = steady()
  sample.erase(:minute, at(5, 8, 31))
  expect rows_between(sample, at(5, 8, 0), at(5, 8, 32)) == [
    TimelineRow.gap(at(5, 8, 0), at(5, 8, 30), disputed),
    total(:minute, at(5, 8, 30), 1, 2, disputed),
    TimelineRow.gap(at(5, 8, 31), at(5, 8, 32), disputed),
  ]
}

test "a day that stands in for a wrong hour isn't disputed, even if that's its first" {
  var sample = Sample(1440, 24, 1)
  sample.record(at(2, 0, 0), at(3, 0, 0), 1)
  wrong_hour = Period.containing(:hour, at(2, each(0, 1), 0))
  sample.overwrite(:hour, wrong_hour.start(), 60, 0)
  sample.damage(:minute, wrong_hour.start())  // So only the day still counts this minute.

  expect reconcile.disagreements(sample.file()).map(found => found.period) == [wrong_hour]
  expect rows_of(sample) == [total(:day, at(2, 0, 0), 1440, 1440, unmarked)]
}

test "an update that only reached the header ends the timeline with a gap" {
  var sample = Sample(5, 1, 1)
  sample.record(at(0, 0, 0), at(0, 0, 1), 9)
  before = sample.image
  sample.record(at(0, 0, 1), at(0, 0, 2), 9)
  torn = Sample { image: concat([sample.image[..16], before[16..]]) }
  expect rows_of(torn)
    == [total(:minute, at(0, 0, 0), 1, 9), TimelineRow.gap(at(0, 0, 1), at(0, 0, 2), disputed)]
}

test "the first and last minutes that a file can hold are read" {
  time = each(1, 0xffff_ffff / 60)
  var sample = Sample(90, 30, 2)
  sample.record(time, time + 1, 0xffff_ffff)
  expect rows_of(sample) == [total(:minute, time, 1, 0xffff_ffff)]
}

// Works from what really happened, and never sees the file. A day or an hour is shown whole if its
// ring still has it, and it has a recorded minute that no finer ring reaches.
fn model(history: History, counts: Map<Int, Int>) -> List<TimelineRow> {
  times = counts.keys()
  last = times.last() else return []
  minutes_from = last + 1 - history.minute_slots.minutes
  hours_from = (last / 60 + 1 - history.hour_slots) * 60
  days_from = (last / 1440 + 1 - history.day_slots) * 1440

  var rows = List<TimelineRow>(), covered_until = 0
  for time in times {
    if time < covered_until or time < min(minutes_from, min(hours_from, days_from)) { continue }
    (resolution, length) = if time >= minutes_from {
      (Resolution.minute, 1)
    } else if time >= hours_from {
      (Resolution.hour, 60)
    } else {
      (Resolution.day, 1440)
    }

    start = time - time % length
    recorded = List.filled_by(length, offset => start + offset).filter(minute => counts.has(minute))
    if 0 < covered_until < start { rows.push(:gap(covered_until, start, unmarked)) }
    rows.push(total(resolution, start, recorded.size, recorded.sum(minute => counts[minute])))
    covered_until = start + length
  }

  rows
}

test "the timeline matches what really happened" (history: History) {
  (sample, counts) = history.play()
  expect rows_of(sample) == model(history, counts)
}
