// What `ring` prints.
import server/scenarios
import /src/fixtures { Sample, at }
import /src/main { printed, ring_heading, rows_of, run_on }
import ./samples { eventful, lapped_sample, wrong_hours_sample, wrong_hours_problems }

test "a ring's stale slots are named, and their counts are withheld" with scenarios {
  rows = """
    2027-01-04T22:00Z           -  stale, left from 2027-01-03T10:00Z
    2027-01-04T23:00Z           -  stale, left from 2027-01-03T11:00Z
    2027-01-05T00:00Z         >=0  partial, 45 of 60 minutes
    2027-01-05T01:00Z           -  stale, left from 2027-01-03T07:00Z
    2027-01-05T02:00Z         300  complete
    2027-01-05T03:00Z         >=5  partial, 2 of 60 minutes
    """
  expect run_on(eventful(), "ring stats hour") == printed(ring_heading, rows)
  expect rows_of(run_on(eventful(), "ring stats day"))[0] == "2027-01-01T00:00Z           -  unused"
  expect run_on(eventful(), "ring stats week").exit_code == 2
}

test "the minute ring tells unused and stale slots from a quiet minute" with scenarios {
  var sample = Sample(4, 2, 1)
  for (minute, requests) in [(0, 30), (1, 8), (5, 0), (6, 12)] {
    sample.record_minute(at(2, 0, minute), u32(requests))
  }

  rows = """
    2027-01-02T00:03Z           -  unused
    2027-01-02T00:04Z           -  stale, left from 2027-01-02T00:00Z
    2027-01-02T00:05Z           0  complete
    2027-01-02T00:06Z          12  complete
    """
  expect run_on(sample, "ring stats minute") == printed(ring_heading, rows)
}

test "the day ring names a day that's left from its last lap" with scenarios {
  rows = """
    2026-12-25T00:00Z           -  unused
    2026-12-26T00:00Z           -  stale, left from 2026-12-23T00:00Z
    2026-12-27T00:00Z        >=29  partial, 4 of 1440 minutes
    """
  expect run_on(lapped_sample(), "ring stats day") == printed(ring_heading, rows)
}

test "ring prints a total that disagrees as it's stored, and reports it" with scenarios {
  var sample = eventful()
  sample.overwrite(:hour, at(5, 3, 0), 2, 6)
  outcome = run_on(sample, "ring stats hour")
  expect outcome.stdout.ends_with("2027-01-05T03:00Z         >=6  partial, 2 of 60 minutes\n")
  expect outcome.exit_code == 1 and outcome.stderr.lines().size == 1
}

test "ring withholds a damaged total, but not one that disagrees" with scenarios {
  rows = """
    2027-01-02T00:00Z        >=11  partial, 2 of 60 minutes
    2027-01-02T01:00Z           -  damaged
    2027-01-02T02:00Z           -  unused
    2027-01-02T03:00Z        >=20  partial, 2 of 60 minutes
    """
  expect run_on(wrong_hours_sample(), "ring stats hour")
    == printed(ring_heading, rows, wrong_hours_problems)
}
