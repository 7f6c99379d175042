import ./fixtures { History, Sample, at, steady }

fn disputed(sample: Sample) -> List<Period> {
  disagreements(sample.file()).map(found => found.period)
}

fn hour(date: Int, number: Int) -> Period { Period.containing(:hour, at(date, number, 0)) }
fn day(date: Int) -> Period { Period.containing(:day, at(date, 0, 0)) }

test "whatever the outages, the updater's own files agree" (history: History) {
  expect disputed(history.play().0).is_empty()
}

test "an hour that's off by one is reported, and its day isn't" {
  var sample = steady()
  requests = each(119, 121)
  sample.overwrite(:hour, at(5, 9, 0), 60, u64(requests))
  expect disagreements(sample.file()) == [
    Disagreement {
      period: hour(5, 9),
      total: Tally { minutes: 60, requests },
      finer: Evidence { minutes: 60, requests: 120 },
    },
  ]
}

test "a wrong minute disagrees with its hour and its day" {
  var sample = steady()
  sample.overwrite(:minute, at(5, 10, 29), 1, 3)
  expect disputed(sample) == [hour(5, 10), day(5)]
}

test "an hour whose minutes are overwritten is still compared with its day" {
  var sample = steady()
  sample.overwrite(:hour, at(5, 2, 0), 60, 121)
  expect disputed(sample) == [day(5)]
}

test "a total that's less than the part that survives is reported" {
  var sample = steady()
  sample.overwrite(:day, at(4, 0, 0), 1440, 19 * 120)
  expect disputed(sample).is_empty()
  sample.overwrite(:day, at(4, 0, 0), 1440, 19 * 120 - 1)
  expect disputed(sample) == [day(4)]
}

test "an outage that only one ring shows is reported" {
  var no_hour = steady(), no_minute = steady()
  no_hour.erase(:hour, at(5, 9, 0))
  expect disputed(no_hour) == [hour(5, 9)]
  no_minute.erase(:minute, at(5, 8, 45))
  expect disputed(no_minute) == [hour(5, 8), day(5)]
}

test "a total can't count minutes that are yet to come" {
  var sample = steady()
  sample.overwrite(:hour, at(5, 10, 0), 31, 62)
  expect disputed(sample) == [hour(5, 10)]
}

test "a day is compared with the minutes where an hour is damaged" {
  var sample = steady()
  sample.damage(:hour, at(5, 9, 0))
  expect disputed(sample).is_empty()
  sample.overwrite(:minute, at(5, 9, 0), 1, 3)
  expect disputed(sample) == [day(5)]
}
