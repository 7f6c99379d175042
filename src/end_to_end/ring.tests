// What `ring` prints.
import server/scenarios
import /src/fixtures { at }
import /src/main { printed, ring_heading, rows_of, run_on }
import ./samples { eventful }

test "a ring's stale slots are named, and their counts are withheld" with scenarios {
  rows = """
    2027-01-04T22:00Z           -  stale, left from 2027-01-03T10:00Z
    2027-01-04T23:00Z           -  stale, left from 2027-01-03T11:00Z
    2027-01-05T00:00Z         >=0  partial, 45 of 60 minutes
    2027-01-05T01:00Z           -  stale, left from 2027-01-03T07:00Z
    2027-01-05T02:00Z         300  complete
    2027-01-05T03:00Z         >=5  partial, 2 of 60 minutes
    """
  expect run_on(eventful(), "ring stats hour") == printed(ring_heading, rows)
  expect rows_of(run_on(eventful(), "ring stats day"))[0] == "2027-01-01T00:00Z           -  unused"
  expect run_on(eventful(), "ring stats week").exit_code == 2
}

test "ring prints a total that disagrees as it's stored, and reports it" with scenarios {
  var sample = eventful()
  sample.overwrite(:hour, at(5, 3, 0), 2, 6)
  outcome = run_on(sample, "ring stats hour")
  expect outcome.stdout.ends_with("2027-01-05T03:00Z         >=6  partial, 2 of 60 minutes\n")
  expect outcome.exit_code == 1 and outcome.stderr.lines().size == 1
}
