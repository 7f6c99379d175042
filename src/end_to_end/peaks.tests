// What --peak adds to a report's table.
import server/scenarios
import /src/fixtures { Sample, at }
import /src/main { missing_update, peak_heading, printed, run_on }
import ./samples { lost_spike_sample, lost_start_sample, sample_of_minutes, scattered_sample }

test "a complete row's peak is bare, and the earliest minute wins a tie" with scenarios {
  (counts, columns) = each(
    ([u32(12), 40, 7], "        59          40  2027-01-02T00:01Z"),
    ([u32(30), 8, 30], "        68          30  2027-01-02T00:00Z"),
  )
  sample = sample_of_minutes(10, [(0, counts[0]), (1, counts[1]), (2, counts[2])])
  row = "2027-01-02T00:00Z  2027-01-02T00:03Z  {columns}  complete"
  expect run_on(sample, "report stats 2027-01-02 2027-01-02T00:03Z --peak")
    == printed(peak_heading, row)
}

test "a peak of ten digits fills its column" with scenarios {
  row = "2027-01-02T00:00Z  2027-01-02T00:02Z  1999967248  1999967232  2027-01-02T00:00Z  complete"
  expect run_on(
    sample_of_minutes(10, [(0, 1_999_967_232), (1, 16)]),
    "report stats 2027-01-02 2027-01-02T00:02Z --peak",
  ) == printed(peak_heading, row)
}

test "a partial row's peak is a lower bound, from inside the row" with scenarios {
  sample = sample_of_minutes(10, [(0, 50), (1, 9), (2, 4), (5, 3), (6, 45)])
  row = """
    2027-01-02T00:01Z  2027-01-02T00:06Z        >=16         >=9  2027-01-02T00:01Z  partial, 3 of 5 minutes
    """
  expect run_on(sample, "report stats 2027-01-02T00:01Z 2027-01-02T00:06Z --peak")
    == printed(peak_heading, row)
}

test "a quiet minute has a peak of 0, and an outage has none" with scenarios {
  rows = """
    2027-01-02T00:00Z  2027-01-02T00:01Z           0           0  2027-01-02T00:00Z  complete
    2027-01-02T00:01Z  2027-01-02T00:02Z           3           3  2027-01-02T00:01Z  complete
    2027-01-02T00:02Z  2027-01-02T00:03Z           0           0  2027-01-02T00:02Z  complete
    2027-01-02T00:03Z  2027-01-02T00:04Z           -           -  -                  no data
    2027-01-02T00:04Z  2027-01-02T00:05Z           -           -  -                  no data
    2027-01-02T00:05Z  2027-01-02T00:06Z           8           8  2027-01-02T00:05Z  complete
    """
  sample = sample_of_minutes(10, [(0, 0), (1, 3), (2, 0), (5, 8)])
  expect run_on(sample, "report stats 2027-01-02 2027-01-02T00:06Z --by minute --peak")
    == printed(peak_heading, rows)
}

test "each row has its own peak" with scenarios {
  rows = """
    2027-01-02T00:00Z  2027-01-02T01:00Z        >=31        >=20  2027-01-02T00:01Z  partial, 3 of 60 minutes
    2027-01-02T01:00Z  2027-01-02T02:00Z           -           -  -                  no data
    2027-01-02T02:00Z  2027-01-02T03:00Z         >=0         >=0  2027-01-02T02:00Z  partial, 2 of 60 minutes
    2027-01-02T03:00Z  2027-01-02T04:00Z        >=23        >=14  2027-01-02T03:00Z  partial, 2 of 60 minutes, outside history
    2027-01-02T04:00Z  2027-01-02T05:00Z           -           -  -                  no data, outside history
    """
  expect run_on(scattered_sample(), "report stats 2027-01-02 2027-01-02T05:00Z --by hour --peak")
    == printed(peak_heading, rows)
}

test "a disputed row has a peak, and its problem is still reported" with scenarios {
  var sample = sample_of_minutes(70, [(0, 6), (1, 11), (60, 4)])
  sample.overwrite(:hour, at(2, 0, 0), 2, 99)
  rows = """
    2027-01-02T00:00Z  2027-01-02T01:00Z        >=17        >=11  2027-01-02T00:01Z  partial, 2 of 60 minutes, disputed
    2027-01-02T01:00Z  2027-01-02T01:01Z           4           4  2027-01-02T01:00Z  complete
    """
  problem = "hour 2027-01-02T00:00Z counts 99 in 2 minutes, but finer rings count 17 in 2 minutes"
  expect run_on(sample, "report stats 2027-01-02 2027-01-02T01:01Z --by hour --peak")
    == printed(peak_heading, rows, [problem])
}

test "the rows of a missing last update have no peak" with scenarios {
  var sample = Sample(8, 2, 1)
  sample.record_minute(at(2, 0, 0), 5)
  sample.record_minute(at(2, 0, 2), 7)
  sample.set_last_update(at(2, 0, 5))
  rows = """
    2027-01-02T00:00Z  2027-01-02T00:01Z           5           5  2027-01-02T00:00Z  complete
    2027-01-02T00:01Z  2027-01-02T00:02Z           -           -  -                  no data
    2027-01-02T00:02Z  2027-01-02T00:03Z           7           7  2027-01-02T00:02Z  complete
    2027-01-02T00:03Z  2027-01-02T00:04Z           -           -  -                  no data, disputed
    2027-01-02T00:04Z  2027-01-02T00:05Z           -           -  -                  no data, disputed
    2027-01-02T00:05Z  2027-01-02T00:06Z           -           -  -                  no data, disputed
    2027-01-02T00:06Z  2027-01-02T00:07Z           -           -  -                  no data, outside history
    """
  expect run_on(sample, "report stats 2027-01-02T00:00Z 2027-01-02T00:07Z --by minute --peak")
    == printed(peak_heading, rows, [missing_update("2027-01-02T00:05Z")])
}

test "an hour's lost minutes make the peak a lower bound, or leave none" with scenarios {
  rows = """
    2027-01-02T00:00Z  2027-01-02T01:00Z         120           -  -                  complete
    2027-01-02T01:00Z  2027-01-02T02:00Z        1023         >=7  2027-01-02T01:40Z  complete
    2027-01-02T02:00Z  2027-01-02T03:00Z         120           2  2027-01-02T02:00Z  complete
    """
  expect run_on(lost_spike_sample(), "report stats 2027-01-02 2027-01-02T03:00Z --by hour --peak")
    == printed(peak_heading, rows)
}

test "a day's lost minutes make the peak a lower bound, or leave none" with scenarios {
  var sample = Sample(5, 2, 3)
  sample.record(at(2, 0, 0), at(4, 0, 0), 1)
  rows = """
    2027-01-02T00:00Z  2027-01-03T00:00Z        1440           -  -                  complete
    2027-01-03T00:00Z  2027-01-04T00:00Z        1440         >=1  2027-01-03T23:55Z  complete
    """
  expect run_on(sample, "report stats 2027-01-02 2027-01-04 --by day --peak")
    == printed(peak_heading, rows)
}

test "a partial row that adds an hour has a lower bound in the table" with scenarios {
  rows = """
    2027-01-02T00:00Z  2027-01-02T01:00Z       >=107         >=7  2027-01-02T00:06Z  partial, 4 of 60 minutes
    2027-01-02T01:00Z  2027-01-02T02:00Z        >=12         >=9  2027-01-02T01:01Z  partial, 2 of 60 minutes, outside history
    """
  expect run_on(
    lost_start_sample(),
    "report stats 2027-01-02T00:00Z 2027-01-02T02:00Z --by hour --peak",
  ) == printed(peak_heading, rows)
}
