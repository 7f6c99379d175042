// What `timeline` prints for a healthy file.
import codec
import server/scenarios
import /src/fixtures { Sample, at }
import /src/main { printed, rows_of, run_on, timeline_heading }
import ./samples { eventful }

test "the timeline tells outages from quiet periods" with scenarios {
  rows = """
    2027-01-02T00:00Z  2027-01-03T00:00Z  day           2880  complete
    2027-01-03T00:00Z  2027-01-04T00:00Z  day         >=1440  partial, 720 of 1440 minutes
    2027-01-04T00:00Z  2027-01-05T00:00Z  -                -  no data
    2027-01-05T00:00Z  2027-01-05T01:00Z  hour           >=0  partial, 45 of 60 minutes
    2027-01-05T01:00Z  2027-01-05T02:00Z  -                -  no data
    2027-01-05T02:00Z  2027-01-05T03:00Z  hour           300  complete
    2027-01-05T03:00Z  2027-01-05T03:01Z  minute           5  complete
    2027-01-05T03:01Z  2027-01-05T03:02Z  -                -  no data
    2027-01-05T03:02Z  2027-01-05T03:03Z  minute           0  complete
    """
  expect run_on(eventful(), "timeline stats") == printed(timeline_heading, rows)
}

test "an outage of one minute makes its hour and its day partial" with scenarios {
  var sample = Sample(1, 2, 3)
  sample.record(at(3, 0, 0), at(4, 23, 59), 1)
  sample.record(at(5, 0, 1), at(5, 1, 1), 1)
  rows = """
    2027-01-03T00:00Z  2027-01-04T00:00Z  day           1440  complete
    2027-01-04T00:00Z  2027-01-05T00:00Z  day         >=1439  partial, 1439 of 1440 minutes
    2027-01-05T00:00Z  2027-01-05T01:00Z  hour          >=59  partial, 59 of 60 minutes
    2027-01-05T01:00Z  2027-01-05T01:01Z  minute           1  complete
    """
  expect run_on(sample, "timeline stats") == printed(timeline_heading, rows)
  expect rows_of(run_on(sample, "ring stats day"))[1]
    == "2027-01-04T00:00Z      >=1439  partial, 1439 of 1440 minutes"
  expect rows_of(run_on(sample, "ring stats hour"))[0]
    == "2027-01-05T00:00Z        >=59  partial, 59 of 60 minutes"
}

test "a gap in a healthy file has no mark" with scenarios {
  var sample = Sample(8, 2, 1)
  for (minute, requests) in [(0, 5), (1, 0), (5, 7), (6, 9)] {
    sample.record_minute(at(2, 0, minute), u32(requests))
  }

  rows = """
    2027-01-02T00:00Z  2027-01-02T00:01Z  minute           5  complete
    2027-01-02T00:01Z  2027-01-02T00:02Z  minute           0  complete
    2027-01-02T00:02Z  2027-01-02T00:05Z  -                -  no data
    2027-01-02T00:05Z  2027-01-02T00:06Z  minute           7  complete
    2027-01-02T00:06Z  2027-01-02T00:07Z  minute           9  complete
    """
  expect run_on(sample, "timeline stats") == printed(timeline_heading, rows)
}

// The other tests make their files with today's updater, which could change along with the reader.
test "a file that rstat wrote earlier is still read" with scenarios {
  hex = [
    "5253544154310300020002000d413c6b",  // The header
    "90403c6b010000000c00000000000000",  // Three minutes
    "00000000000000000000000000000000",
    "08413c6b010000000000000000000000",
    "80323c6b010000001900000000000000",  // Two hours
    "90403c6b020000000c00000000000000",
    "00e13a6b010000002800000000000000",  // Two days
    "80323c6b030000002500000000000000",
  ]
  rows = """
    2027-01-04T00:00Z  2027-01-05T00:00Z  day           >=40  partial, 1 of 1440 minutes
    2027-01-05T00:00Z  2027-01-05T01:00Z  hour          >=25  partial, 1 of 60 minutes
    2027-01-05T01:00Z  2027-01-05T01:01Z  minute          12  complete
    2027-01-05T01:01Z  2027-01-05T01:02Z  -                -  no data
    2027-01-05T01:02Z  2027-01-05T01:03Z  minute           0  complete
    """
  sample = Sample { image: codec.from_hex(hex.join("")) else panic("it's hex") }
  expect run_on(sample, "timeline stats") == printed(timeline_heading, rows)
}

test "a file with a longer jump than the updater now takes is still read" with scenarios {
  hex = [
    "525354415431010001000200f0563371",  // The header
    "c8563371010000000500000000000000",  // A minute
    "004c3371010000000500000000000000",  // An hour
    "00e13a6b010000002800000000000000",  // A day in 2027, and one in 2030
    "80db3271010000000500000000000000",
  ]
  sample = Sample { image: codec.from_hex(hex.join("")) else panic("it's hex") }
  row = "2030-03-08T08:46Z  2030-03-08T08:47Z  minute           5  complete"
  expect run_on(sample, "timeline stats") == printed(timeline_heading, row)
}
