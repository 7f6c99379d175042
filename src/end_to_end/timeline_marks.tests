// Which rows of the timeline are marked as damaged or disputed.
import server/scenarios
import /src/fixtures { Sample, at }
import /src/main { missing_update, printed, run_on, timeline_heading }
import ./samples { eventful }

test "a damaged day splits the outage around it" with scenarios {
  var sample = Sample(2, 2, 5)
  sample.record_minute(at(-8, 0, 0), 40)
  sample.record_minute(at(-4, 0, 0), 12)
  sample.damage(:day, at(-6, 0, 0))
  rows = """
    2026-12-23T00:00Z  2026-12-24T00:00Z  day           >=40  partial, 1 of 1440 minutes
    2026-12-24T00:00Z  2026-12-25T00:00Z  -                -  no data
    2026-12-25T00:00Z  2026-12-26T00:00Z  -                -  no data, damaged
    2026-12-26T00:00Z  2026-12-27T00:00Z  -                -  no data
    2026-12-27T00:00Z  2026-12-27T00:01Z  minute          12  complete
    """
  expect run_on(sample, "timeline stats")
    == printed(timeline_heading, rows, ["day 2026-12-25T00:00Z is damaged"])
}

test "damaged hours in a row are one gap, even if their day adds up without them" with scenarios {
  var sample = Sample(1, 6, 1)
  sample.record_minute(at(-8, 0, 0), 5)
  sample.record_minute(at(-8, 5, 0), 9)
  for hour in [2, 3] { sample.damage(:hour, at(-8, hour, 0)) }
  rows = """
    2026-12-23T00:00Z  2026-12-23T01:00Z  hour           >=5  partial, 1 of 60 minutes
    2026-12-23T01:00Z  2026-12-23T02:00Z  -                -  no data
    2026-12-23T02:00Z  2026-12-23T04:00Z  -                -  no data, damaged
    2026-12-23T04:00Z  2026-12-23T05:00Z  -                -  no data
    2026-12-23T05:00Z  2026-12-23T05:01Z  minute           9  complete
    """
  expect run_on(sample, "timeline stats") == printed(timeline_heading, rows, [
    "hour 2026-12-23T02:00Z is damaged",
    "hour 2026-12-23T03:00Z is damaged",
  ])
}

test "a disagreement is reported, and only its rows are disputed" with scenarios {
  var sample = eventful()
  sample.overwrite(:hour, at(5, 3, 0), 2, 6)
  outcome = run_on(sample, "timeline stats")
  expect outcome.exit_code == 1
  expect outcome.stderr
    == "rollstat: hour 2027-01-05T03:00Z counts 6 in 2 minutes, but finer rings count 5 in 2 minutes\n"
  expect outcome.stdout.lines().filter(line => line.contains("disputed")) == [
    "2027-01-05T03:00Z  2027-01-05T03:01Z  minute           5  complete, disputed",
    "2027-01-05T03:01Z  2027-01-05T03:02Z  -                -  no data, disputed",
    "2027-01-05T03:02Z  2027-01-05T03:03Z  minute           0  complete, disputed",
  ]
}

test "every hour and minute of a day that disagrees is disputed" with scenarios {
  var sample = eventful()
  sample.overwrite(:day, at(5, 0, 0), 107, 306)
  rows = """
    2027-01-02T00:00Z  2027-01-03T00:00Z  day           2880  complete
    2027-01-03T00:00Z  2027-01-04T00:00Z  day         >=1440  partial, 720 of 1440 minutes
    2027-01-04T00:00Z  2027-01-05T00:00Z  -                -  no data
    2027-01-05T00:00Z  2027-01-05T01:00Z  hour           >=0  partial, 45 of 60 minutes, disputed
    2027-01-05T01:00Z  2027-01-05T02:00Z  -                -  no data, disputed
    2027-01-05T02:00Z  2027-01-05T03:00Z  hour           300  complete, disputed
    2027-01-05T03:00Z  2027-01-05T03:01Z  minute           5  complete, disputed
    2027-01-05T03:01Z  2027-01-05T03:02Z  -                -  no data, disputed
    2027-01-05T03:02Z  2027-01-05T03:03Z  minute           0  complete, disputed
    """
  problem =
    "day 2027-01-05T00:00Z counts 306 in 107 minutes, " + "but finer rings count 305 in 107 minutes"
  expect run_on(sample, "timeline stats") == printed(timeline_heading, rows, [problem])
  expect run_on(sample, "check stats").stdout.contains("totals that disagree between rings: 1\n")
}

test "a day that's lost to one wiped hour doesn't read as an outage" with scenarios {
  var sample = Sample(60, 24, 365)
  sample.record(at(3, 0, 0), at(5, 23, 0), 5)
  sample.erase(:hour, at(4, 23, 0))
  outcome = run_on(sample, "timeline stats")
  expect outcome.exit_code == 1
  expect outcome.stdout.lines().filter(line => line.contains("no data"))
    == ["2027-01-04T00:00Z  2027-01-05T00:00Z  -                -  no data, disputed"]
}

test "a gap is disputed from where the day that disagrees begins" with scenarios {
  var sample = Sample(1, 4, 3)
  sample.record_minute(at(-10, 0, 0), 40)
  sample.record_minute(at(-8, 1, 0), 30)
  sample.record_minute(at(-8, 2, 0), 12)
  sample.overwrite(:day, at(-8, 0, 0), 3, 67)
  rows = """
    2026-12-21T00:00Z  2026-12-22T00:00Z  day           >=40  partial, 1 of 1440 minutes
    2026-12-22T00:00Z  2026-12-23T00:00Z  -                -  no data
    2026-12-23T00:00Z  2026-12-23T01:00Z  -                -  no data, disputed
    2026-12-23T01:00Z  2026-12-23T02:00Z  hour          >=30  partial, 1 of 60 minutes, disputed
    2026-12-23T02:00Z  2026-12-23T02:01Z  minute          12  complete, disputed
    """
  expect run_on(sample, "timeline stats") == printed(timeline_heading, rows, [
    "day 2026-12-23T00:00Z counts 67 in 3 minutes, but finer rings count 42 in 2 minutes",
  ])
}

test "a missing last update disputes the whole last gap, and no other" with scenarios {
  var sample = Sample(8, 2, 1)
  sample.record_minute(at(2, 0, 0), 5)
  sample.record_minute(at(2, 0, 2), 7)
  sample.set_last_update(at(2, 0, 5))
  rows = """
    2027-01-02T00:00Z  2027-01-02T00:01Z  minute           5  complete
    2027-01-02T00:01Z  2027-01-02T00:02Z  -                -  no data
    2027-01-02T00:02Z  2027-01-02T00:03Z  minute           7  complete
    2027-01-02T00:03Z  2027-01-02T00:06Z  -                -  no data, disputed
    """
  expect run_on(sample, "timeline stats")
    == printed(timeline_heading, rows, [missing_update("2027-01-02T00:05Z")])
}

test "a gap can be both damaged and disputed" with scenarios {
  var sample = Sample(8, 2, 1)
  sample.record_minute(at(2, 0, 0), 5)
  sample.record_minute(at(2, 0, 5), 8)
  for minute in [1, 2] { sample.damage(:minute, at(2, 0, minute)) }
  sample.overwrite(:hour, at(2, 0, 0), 4, 1)
  sample.overwrite(:day, at(2, 0, 0), 4, 1)
  rows = """
    2027-01-02T00:00Z  2027-01-02T00:01Z  minute           5  complete, disputed
    2027-01-02T00:01Z  2027-01-02T00:03Z  -                -  no data, damaged, disputed
    2027-01-02T00:03Z  2027-01-02T00:05Z  -                -  no data, disputed
    2027-01-02T00:05Z  2027-01-02T00:06Z  minute           8  complete, disputed
    """
  counts = "counts 1 in 4 minutes, but finer rings count 13 in 2 minutes, with 2 more unknown"
  expect run_on(sample, "timeline stats") == printed(timeline_heading, rows, [
    "minute 2027-01-02T00:01Z is damaged",
    "minute 2027-01-02T00:02Z is damaged",
    "hour 2027-01-02T00:00Z {counts}",
    "day 2027-01-02T00:00Z {counts}",
  ])
}
