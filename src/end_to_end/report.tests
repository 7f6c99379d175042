// The rows that `report` prints, and the arguments that it takes.
import server/scenarios { CommandResult }
import /src/fixtures { Sample, at }
import /src/main { printed, report_heading, run_on }
import ./samples { eventful }

test "a report adds up totals from different rings" with scenarios {
  var sample = Sample(2, 4, 1)
  sample.record(at(2, 0, 0), at(2, 2, 0), 2)
  sample.record_minute(at(2, 2, 0), 10)
  sample.record_minute(at(2, 2, 1), 20)
  row = "2027-01-02T00:00Z  2027-01-02T02:02Z         270  complete"
  expect run_on(sample, "report stats 2027-01-02 2027-01-02T02:02Z") == printed(report_heading, row)
}

test "a report tells outages from quiet periods" with scenarios {
  rows = """
    2027-01-05T00:00Z  2027-01-05T01:00Z         >=0  partial, 45 of 60 minutes
    2027-01-05T01:00Z  2027-01-05T02:00Z           -  no data
    2027-01-05T02:00Z  2027-01-05T03:00Z         300  complete
    2027-01-05T03:00Z  2027-01-05T03:03Z         >=5  partial, 2 of 3 minutes
    """
  expect run_on(eventful(), "report stats 2027-01-05 2027-01-05T03:03Z --by hour")
    == printed(report_heading, rows)
}

test "the report's help names --peak" with scenarios {
  expect run_on(eventful(), "report --help").stdout
    .contains("--peak     add each row's busiest minute")
}

test "a wrong span is refused, whatever the file" with scenarios {
  form = "has to be a real time in 1970 to 2106, as in 2027-01-04 or 2027-01-04T09:30Z"
  (arguments, reason) = each(
    ("yesterday 2027-02-01", "FROM {form}"),
    ("2027-02-01 2027-02-29", "UNTIL {form}"),
    ("2027-02-01 2027-02-01T00:00Z", "UNTIL has to be after FROM"),
    ("2027-02-01 2027-01-31", "UNTIL has to be after FROM"),
    (
      "2027-01-01 2027-03-11T10:41Z --by minute",
      "too many rows: a report can have at most 100,000",
    ),
  )
  expect run_on(eventful(), "report {each("stats", "missing")} {arguments}{each("", " --peak")}")
    == CommandResult { exit_code: 2, stderr: "rollstat: {reason}\n" }
}

test "an unknown step is refused" with scenarios {
  outcome = run_on(eventful(), "report stats 2027-01-01 2027-02-01 --by week")
  expect outcome.exit_code == 2 and outcome.stdout == ""
  expect outcome.stderr.contains("--by has to be one of minute")
}
