// What `report --csv` prints, without --peak and with it.
import server/scenarios
import /src/fixtures { Sample, at }
import /src/main { csv_heading, csv_peak_heading, printed, rows_of, run_on }
import ./samples { lost_hour_sample, lost_spike_sample, lost_start_sample, scattered_sample }

test "in CSV, a zero is a count, and a row with no counted minute has none" with scenarios {
  var sample = Sample(1, 1, 8)
  sample.record(at(-36, 0, 0), at(-36, 0, 2), 20)
  sample.record_minute(at(-32, 0, 0), 25)
  sample.record_minute(at(-30, 0, 0), 0)
  rows = """
    2026-11-25T00:00Z,2026-12-01T00:00Z,65,3,8640,partial,
    2026-12-01T00:00Z,2027-01-01T00:00Z,0,1,44640,partial,outside history
    2027-01-01T00:00Z,2027-01-08T00:00Z,,0,10080,no data,outside history
    """
  expect run_on(sample, "report stats 2026-11-25 2027-01-08 --by month --csv")
    == printed(csv_heading, rows)
  expect rows_of(run_on(sample, "report stats 2026-12-01 2026-12-01T00:01Z --csv"))[0]
    == "2026-12-01T00:00Z,2026-12-01T00:01Z,0,1,1,complete,"
}

test "in CSV, marks are joined by semicolons, and problems are still reported" with scenarios {
  var sample = Sample(1, 6, 1)
  for (hour, requests) in [(0, 5), (1, 4), (5, 9)] {
    sample.record_minute(at(-8, hour, 0), u32(requests))
  }

  sample.damage(:hour, at(-8, 2, 0))
  sample.overwrite(:day, at(-8, 0, 0), 2, 18)
  rows = """
    2026-12-23T00:00Z,2026-12-23T01:00Z,5,1,60,partial,disputed
    2026-12-23T01:00Z,2026-12-23T02:00Z,4,1,60,partial,disputed
    2026-12-23T02:00Z,2026-12-23T03:00Z,,0,60,no data,damaged;disputed
    2026-12-23T03:00Z,2026-12-23T04:00Z,,0,60,no data,disputed
    2026-12-23T04:00Z,2026-12-23T05:00Z,,0,60,no data,disputed
    2026-12-23T05:00Z,2026-12-23T06:00Z,9,1,60,partial,outside history;disputed
    """
  problems: List<Text> = [
    "hour 2026-12-23T02:00Z is damaged",
    "day 2026-12-23T00:00Z counts 18 in 2 minutes, "
      + "but finer rings count 18 in 3 minutes, with 60 more unknown",
  ]
  expect run_on(sample, "report stats 2026-12-23T00:00Z 2026-12-23T06:00Z --by hour --csv")
    == printed(csv_heading, rows, problems)
}

test "in CSV, the peak's two fields come last" with scenarios {
  rows = """
    2027-01-02T00:00Z,2027-01-02T01:00Z,31,3,60,partial,,20,2027-01-02T00:01Z
    2027-01-02T01:00Z,2027-01-02T02:00Z,,0,60,no data,,,
    2027-01-02T02:00Z,2027-01-02T03:00Z,0,2,60,partial,,0,2027-01-02T02:00Z
    2027-01-02T03:00Z,2027-01-02T04:00Z,23,2,60,partial,outside history,14,2027-01-02T03:00Z
    2027-01-02T04:00Z,2027-01-02T05:00Z,,0,60,no data,outside history,,
    """
  expect run_on(
    scattered_sample(),
    "report stats 2027-01-02 2027-01-02T05:00Z --by hour --peak --csv",
  ) == printed(csv_peak_heading, rows)
}

test "in CSV, a peak is only given in a row that adds minutes alone" with scenarios {
  (span, fields) = each(
    ("2027-01-02T00:00Z 2027-01-02T01:00Z", "120,60,60,complete,,,"),
    ("2027-01-02T01:00Z 2027-01-02T02:00Z", "1023,60,60,complete,,,"),
    ("2027-01-02T01:30Z 2027-01-02T02:00Z", "65,30,30,complete,,7,2027-01-02T01:40Z"),
    ("2027-01-02T00:00Z 2027-01-02T01:01Z", "120,60,61,partial,too coarse,,"),
    ("2027-01-02T00:59Z 2027-01-02T02:00Z", "1023,60,61,partial,too coarse,,"),
    ("2027-01-02T01:29Z 2027-01-02T02:00Z", "65,30,31,partial,too coarse,7,2027-01-02T01:40Z"),
  )
  expect rows_of(run_on(lost_spike_sample(), "report stats {span} --csv --peak"))[0]
    == "{span.replace(" ", ",")},{fields}"
}

test "CSV gives no peak for a day whose spike the minute ring has lost" with scenarios {
  var sample = Sample(60, 24, 365)
  sample.record(at(3, 0, 0), at(5, 10, 0), 5)
  sample.record_minute(at(5, 10, 0), 9000)
  sample.record(at(5, 10, 1), at(5, 22, 30), 5)
  expect rows_of(run_on(sample, "report stats 2027-01-05 2027-01-06 --peak --csv"))[0]
    == "2027-01-05T00:00Z,2027-01-06T00:00Z,15745,1350,1440,partial,outside history,,"
}

test "a partial row that adds an hour has no peak in CSV" with scenarios {
  (arguments, rows) = each(
    (
      "2027-01-02T00:00Z 2027-01-02T02:00Z --by hour",
      "2027-01-02T00:00Z,2027-01-02T01:00Z,107,4,60,partial,,,\n"
        + "2027-01-02T01:00Z,2027-01-02T02:00Z,12,2,60,partial,outside history,9,2027-01-02T01:01Z",
    ),
    (
      "2027-01-02T00:00Z 2027-01-02T01:02Z",
      "2027-01-02T00:00Z,2027-01-02T01:02Z,119,6,62,partial,,,",
    ),
    (  // This row cuts the hour, and so only adds minutes.
      "2027-01-02T00:01Z 2027-01-02T01:02Z",
      "2027-01-02T00:01Z,2027-01-02T01:02Z,25,4,61,partial,too coarse,9,2027-01-02T01:01Z",
    ),
  )
  expect run_on(lost_start_sample(), "report stats {arguments} --peak --csv")
    == printed(csv_peak_heading, rows)
}

test "a partial row that adds a day has no peak in CSV" with scenarios {
  expect rows_of(run_on(lost_hour_sample(), "report stats 2027-01-02 2027-01-03 --peak --csv"))[0]
    == "2027-01-02T00:00Z,2027-01-03T00:00Z,111,4,1440,partial,outside history,,"
}
