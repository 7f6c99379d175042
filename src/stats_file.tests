import ./fixtures { Sample, at }
import ./slots { Tally }

fn minute(number: Int) -> Period { Period { resolution: :minute, number } }

test "an outage leaves stale slots behind" {
  var sample = Sample(3, 2, 1)
  sample.record(at(5, 9, 0), at(5, 9, 3), 7)
  sample.record(at(5, 9, 4), at(5, 9, 5), 0)
  file = sample.file()

  expect file.ring(:minute) == [
    (minute(at(5, 9, 2)), Slot.live(Tally { minutes: 1, requests: 7 })),
    (minute(at(5, 9, 3)), Slot.stale(minute(at(5, 9, 0)))),
    (minute(at(5, 9, 4)), Slot.live(Tally { minutes: 1, requests: 0 })),
  ]
  expect file.ring(:hour).map(((_, slot)) => slot)
    == [Slot.unused, Slot.live(Tally { minutes: 4, requests: 21 })]
  expect file.slot(minute(each(at(5, 9, 1), at(5, 9, 5)))) is none
}

test "a file of another kind or size is refused" {
  image = Sample(1, 1, 1).image
  expect StatsFile.parse(each("", "RSTAT2")) fails :not_statistics
  expect StatsFile.parse(image[..each(6, 15, 16, 63)]) fails :wrong_size
  expect StatsFile.parse(concat([image, [0]])) fails :wrong_size
  expect Sample(1, 0, 1).file() fails :empty_ring
}
