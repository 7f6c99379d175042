// Which of a report's rows have each mark.
import server/scenarios
import /src/fixtures { Sample, at, steady }
import /src/main {
  csv_heading, missing_update, peak_heading, printed, report_heading, run_on, timeline_heading,
}
import ./samples { eventful, lost_hour_sample }

test "a minute that only its hour holds is too coarse, unless it's a known outage" with scenarios {
  var sample = Sample(3, 2, 1)
  for (minute, requests) in [(0, 5), (1, 6), (2, 8), (5, 7), (6, 9)] {
    sample.record_minute(at(2, 0, minute), u32(requests))
  }

  rows = """
    2027-01-02T00:02Z  2027-01-02T00:03Z           -  no data, too coarse
    2027-01-02T00:03Z  2027-01-02T00:04Z           -  no data, too coarse
    2027-01-02T00:04Z  2027-01-02T00:05Z           -  no data
    2027-01-02T00:05Z  2027-01-02T00:06Z           7  complete
    2027-01-02T00:06Z  2027-01-02T00:07Z           9  complete
    """
  expect run_on(sample, "report stats 2027-01-02T00:02Z 2027-01-02T00:07Z --by minute")
    == printed(report_heading, rows)
}

test "a day that crosses a row's edge is too coarse, and its surviving slots count" with scenarios {
  var sample = Sample(1, 2, 1)
  sample.record(at(2, 0, 0), at(2, 0, 2), 30)
  sample.record(at(2, 2, 0), at(2, 3, 0), 1)
  sample.record_minute(at(2, 3, 0), 3)
  row = "2027-01-02T01:00Z  2027-01-02T03:01Z        >=63  partial, 61 of 121 minutes, too coarse"
  expect run_on(sample, "report stats 2027-01-02T01:00Z 2027-01-02T03:01Z")
    == printed(report_heading, row)
}

test "a report marks the rows that reach outside the history" with scenarios {
  var sample = Sample(1, 8, 1)
  sample.record(at(2, 0, 0), at(2, 1, 0), 0)
  sample.record(at(2, 2, 0), at(2, 2, 35), 2)
  sample.record_minute(at(2, 3, 0), 9)
  rows = """
    2027-01-01T23:30Z  2027-01-02T00:00Z           -  no data, outside history
    2027-01-02T00:00Z  2027-01-02T01:00Z           0  complete
    2027-01-02T01:00Z  2027-01-02T02:00Z           -  no data
    2027-01-02T02:00Z  2027-01-02T03:00Z        >=70  partial, 35 of 60 minutes
    2027-01-02T03:00Z  2027-01-02T04:00Z         >=9  partial, 1 of 60 minutes, outside history
    2027-01-02T04:00Z  2027-01-02T05:00Z           -  no data, outside history
    """
  expect run_on(sample, "report stats 2027-01-01T23:30Z 2027-01-02T05:00Z --by hour")
    == printed(report_heading, rows)
}

test "a new file has no history to report" with scenarios {
  row = "1970-01-01T00:00Z  1970-01-01T00:01Z           -  no data, outside history"
  expect run_on(Sample(1, 1, 1), "report stats 1970-01-01 1970-01-01T00:01Z")
    == printed(report_heading, row)
}

test "a fault inside an added total doesn't mark its row" with scenarios {
  var sample = steady()
  sample.damage(:hour, at(4, 6, 0))
  (from, row) = each(
    ("2027-01-04", "2027-01-04T00:00Z  2027-01-05T00:00Z        2880  complete"),
    (
      "2027-01-04T05:00Z",
      "2027-01-04T05:00Z  2027-01-05T00:00Z      >=2160  partial, 1080 of 1140 minutes, too coarse, damaged",
    ),
  )
  expect run_on(sample, "report stats {from} 2027-01-05")
    == printed(report_heading, row, ["hour 2027-01-04T06:00Z is damaged"])
}

test "a day's row is disputed if one of its hours disagrees" with scenarios {
  var sample = Sample(1440, 24, 365)
  sample.record(at(3, 0, 0), at(5, 22, 30), 5)
  sample.overwrite(:minute, at(4, 23, 10), 1, 1029)
  problem =
    "hour 2027-01-04T23:00Z counts 300 in 60 minutes, " + "but finer rings count 1324 in 60 minutes"
  row = """
    2027-01-04T00:00Z  2027-01-05T00:00Z        7200      >=1029  2027-01-04T23:10Z  complete, disputed
    """
  expect run_on(sample, "report stats 2027-01-04 2027-01-05 --peak")
    == printed(peak_heading, row, [problem])
  rows = """
    2027-01-03T00:00Z  2027-01-04T00:00Z        7200  complete
    2027-01-04T00:00Z  2027-01-05T00:00Z        7200  complete, disputed
    2027-01-05T00:00Z  2027-01-05T22:30Z        6750  complete
    """
  expect run_on(sample, "report stats 2027-01-03 2027-01-05T22:30Z --by day")
    == printed(report_heading, rows, [problem])
}

test "a wrong hour disputes a report's row, but not the timeline's day" with scenarios {
  var sample = lost_hour_sample()
  sample.overwrite(:minute, at(2, 3, 1), 1, 70)
  problem = "hour 2027-01-02T03:00Z counts 11 in 2 minutes, but finer rings count 75 in 2 minutes"

  report_row = """
    2027-01-02T00:00Z  2027-01-03T00:00Z       >=111        >=70  2027-01-02T03:01Z  partial, 4 of 1440 minutes, outside history, disputed
    """
  expect run_on(sample, "report stats 2027-01-02 2027-01-03 --peak")
    == printed(peak_heading, report_row, [problem])

  csv_rows = """
    2027-01-01T00:00Z,2027-01-02T00:00Z,,0,1440,no data,outside history
    2027-01-02T00:00Z,2027-01-03T00:00Z,111,4,1440,partial,outside history;disputed
    2027-01-03T00:00Z,2027-01-04T00:00Z,,0,1440,no data,outside history
    """
  expect run_on(sample, "report stats 2027-01-01 2027-01-04 --by day --csv")
    == printed(csv_heading, csv_rows, [problem])

  day = "2027-01-02T00:00Z  2027-01-03T00:00Z  day          >=111  partial, 4 of 1440 minutes"
  expect run_on(sample, "timeline stats") == printed(timeline_heading, day, [problem])
}

test "a missing last update disputes the rows of the last gap, and no others" with scenarios {
  var sample = Sample(8, 2, 1)
  for minute in [0, 2] { sample.record_minute(at(2, 0, minute), 5) }
  sample.set_last_update(at(2, 0, 4))
  rows = """
    2027-01-02T00:01Z  2027-01-02T00:02Z           -  no data
    2027-01-02T00:02Z  2027-01-02T00:03Z           5  complete
    2027-01-02T00:03Z  2027-01-02T00:04Z           -  no data, disputed
    2027-01-02T00:04Z  2027-01-02T00:05Z           -  no data, disputed
    2027-01-02T00:05Z  2027-01-02T00:06Z           -  no data, outside history
    """
  expect run_on(sample, "report stats 2027-01-02T00:01Z 2027-01-02T00:06Z --by minute")
    == printed(report_heading, rows, [missing_update("2027-01-02T00:04Z")])
}

test "with no last gap, a missing last update disputes just its own minute" with scenarios {
  // The hour is shown whole, and so runs past the last update.
  var sample = Sample(1, 2, 1)
  sample.record_minute(at(2, 0, 0), 5)
  sample.set_last_update(at(2, 0, 4))
  problems = [missing_update("2027-01-02T00:04Z")]
  minutes = """
    2027-01-02T00:03Z  2027-01-02T00:04Z           -  no data, too coarse
    2027-01-02T00:04Z  2027-01-02T00:05Z           -  no data, disputed
    2027-01-02T00:05Z  2027-01-02T00:06Z           -  no data, outside history
    """
  expect run_on(sample, "report stats 2027-01-02T00:03Z 2027-01-02T00:06Z --by minute")
    == printed(report_heading, minutes, problems)
  hour = """
    2027-01-02T00:00Z  2027-01-02T01:00Z         >=5  partial, 1 of 60 minutes, outside history, disputed
    """
  expect run_on(sample, "report stats 2027-01-02 2027-01-02T01:00Z")
    == printed(report_heading, hour, problems)

  // Now the timeline is empty.
  sample.set_last_update(at(9, 0, 4))
  rows = """
    2027-01-09T00:03Z  2027-01-09T00:04Z           -  no data, outside history
    2027-01-09T00:04Z  2027-01-09T00:05Z           -  no data, outside history, disputed
    """
  expect run_on(sample, "report stats 2027-01-09T00:03Z 2027-01-09T00:05Z --by minute")
    == printed(report_heading, rows, [missing_update("2027-01-09T00:04Z")])
}

test "a report's marks come in order, and each once" with scenarios {
  var sample = eventful()
  for minute in [0, 2] { sample.damage(:minute, at(5, 3, minute)) }
  sample.overwrite(:day, at(5, 0, 0), 107, 306)
  row = """
    2027-01-05T00:30Z  2027-01-05T03:30Z       >=300  partial, 60 of 180 minutes, too coarse, outside history, damaged, disputed
    """
  problems: List<Text> = [
    "minute 2027-01-05T03:00Z is damaged",
    "minute 2027-01-05T03:02Z is damaged",
    "day 2027-01-05T00:00Z counts 306 in 107 minutes, but finer rings count 305 in 107 minutes",
  ]
  expect run_on(sample, "report stats 2027-01-05T00:30Z 2027-01-05T03:30Z")
    == printed(report_heading, row, problems)
}
