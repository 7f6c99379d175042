// These tests call the real C code.

test "the old reader gives a ring oldest first, with its stale slots" {
  var image = Legacy.create(3, 1, 1)
  Legacy.update(edit image, 90_000, [1, 2, 4])
  Legacy.update(edit image, 90_240, [8])

  expect Legacy.read_ring(image, :minute).map(row => (row.start_seconds, row.requests))
    == [(90_120, 4), (90_180, 1), (90_240, 8)]
  expect Legacy.read_ring(image, :hour)
    == [OldRow { start_seconds: 90_000, minutes: 4, requests: 15 }]
  expect Legacy.read_ring(image, :day)
    == [OldRow { start_seconds: 86_400, minutes: 4, requests: 15 }]
}

test "the updater never counts a minute twice" {
  var image = Legacy.create(3, 1, 1)
  Legacy.update(edit image, 90_000, [1])
  before = image
  expect Legacy.update(edit image, each(89_940, 90_000, 90_059), [1]) fails glue.LibraryError { .. }
  expect image == before
}

test "the updater refuses a minute that's in the minute ring, even if the header has lost it" {
  var image = Legacy.create(3, 1, 1)
  header = copy image[..16]
  Legacy.update(edit image, 90_000, [1])
  image = header + image[16..]
  before = image
  expect Legacy.update(edit image, each(90_000, 90_059), [1]) fails glue.LibraryError {
    message: "already recorded",
    ..,
  }

  expect image == before
}

test "the updater goes at most 366 days ahead" {
  var image = Legacy.create(3, 1, 1)
  Legacy.update(edit image, 1_799_020_800, [1])
  before = image
  expect Legacy.update(edit image, 1_830_643_260, [1]) fails glue.LibraryError {
    message: "too far ahead",
    ..,
  }

  expect image == before

  Legacy.update(edit image, 1_830_643_259, [2])
  expect Legacy.read_ring(image, :minute).last()
    == OldRow { start_seconds: 1_830_643_200, minutes: 1, requests: 2 }
}

test "the C code is never given a file that's cut short" {
  var image = Legacy.create(1, 1, 1)
  image.truncate(each(0, 15, 63))
  expect Legacy.read_ring(image, :day) fails glue.LibraryError { .. }
  expect Legacy.update(edit image, 60, [1]) fails glue.LibraryError { .. }
}
