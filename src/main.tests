// Runs the real main, and the real C reader, on a simulated machine. The tests in end_to_end/ use
// these helpers, with a file for each topic.
import server/scenarios { CommandResult, run_command, start_command }
import ./fixtures { History, Run, Sample, at }
import ./model { Age, Fault, Faults, Kind, Model }
import ./end_to_end/samples {
  eventful, lost_hour_sample, lost_spike_sample, lost_start_sample, sample_of_minutes,
  scattered_sample,
}

// Runs a command on a machine whose file `stats` is the sample.
pub fn run_on(sample: Sample, command: Str) -> CommandResult {
  var outcome = CommandResult {}
  scenarios.run(main, autostart: false, files: [("stats", sample.image)], () => {
    outcome = run_command(command)
  })

  outcome
}

pub const timeline_heading = "FROM               UNTIL              RING      REQUESTS  STATUS"
pub const ring_heading = "FROM                 REQUESTS  STATUS"
pub const report_heading = "FROM               UNTIL                REQUESTS  STATUS"

pub const peak_heading =
  "FROM               UNTIL                REQUESTS        PEAK  AT                 STATUS"

pub const csv_heading = "from,until,requests,counted_minutes,minutes,status,marks"
pub const csv_peak_heading = "from,until,requests,counted_minutes,minutes,status,marks,peak,peak_at"

// The outcome of a command that prints these rows and reports these problems.
pub fn printed(heading: Str, rows: Str, problems: [Text] = []) -> CommandResult {
  CommandResult {
    exit_code: if problems.is_empty() { 0 } else { 1 },
    stdout: "{heading}\n{rows}\n",
    stderr: problems.map(problem => "rollstat: {problem}\n").join(""),
  }
}

// The lines that follow the heading.
pub fn rows_of(outcome: CommandResult) -> List<Text> {
  outcome.stdout.lines()[1..].map(line => copy line)
}

// The problem that's reported if the last update is missing.
pub fn missing_update(time: Str) -> Text {
  "the header's last update, {time}, is missing from the minute ring"
}

test "in CSV, a zero is a count, and a row with no counted minute has none" with scenarios {
  var sample = Sample(1, 1, 8)
  sample.record(at(-36, 0, 0), at(-36, 0, 2), 20)
  sample.record_minute(at(-32, 0, 0), 25)
  sample.record_minute(at(-30, 0, 0), 0)
  rows = """
    2026-11-25T00:00Z,2026-12-01T00:00Z,65,3,8640,partial,
    2026-12-01T00:00Z,2027-01-01T00:00Z,0,1,44640,partial,outside history
    2027-01-01T00:00Z,2027-01-08T00:00Z,,0,10080,no data,outside history
    """
  expect run_on(sample, "report stats 2026-11-25 2027-01-08 --by month --csv")
    == printed(csv_heading, rows)
  expect rows_of(run_on(sample, "report stats 2026-12-01 2026-12-01T00:01Z --csv"))[0]
    == "2026-12-01T00:00Z,2026-12-01T00:01Z,0,1,1,complete,"
}

test "in CSV, marks are joined by semicolons, and problems are still reported" with scenarios {
  var sample = Sample(1, 6, 1)
  for (hour, requests) in [(0, 5), (1, 4), (5, 9)] {
    sample.record_minute(at(-8, hour, 0), u32(requests))
  }

  sample.damage(:hour, at(-8, 2, 0))
  sample.overwrite(:day, at(-8, 0, 0), 2, 18)
  rows = """
    2026-12-23T00:00Z,2026-12-23T01:00Z,5,1,60,partial,disputed
    2026-12-23T01:00Z,2026-12-23T02:00Z,4,1,60,partial,disputed
    2026-12-23T02:00Z,2026-12-23T03:00Z,,0,60,no data,damaged;disputed
    2026-12-23T03:00Z,2026-12-23T04:00Z,,0,60,no data,disputed
    2026-12-23T04:00Z,2026-12-23T05:00Z,,0,60,no data,disputed
    2026-12-23T05:00Z,2026-12-23T06:00Z,9,1,60,partial,outside history;disputed
    """
  problems: List<Text> = [
    "hour 2026-12-23T02:00Z is damaged",
    "day 2026-12-23T00:00Z counts 18 in 2 minutes, "
      + "but finer rings count 18 in 3 minutes, with 60 more unknown",
  ]
  expect run_on(sample, "report stats 2026-12-23T00:00Z 2026-12-23T06:00Z --by hour --csv")
    == printed(csv_heading, rows, problems)
}

test "a complete row's peak is bare, and the earliest minute wins a tie" with scenarios {
  (counts, columns) = each(
    ([u32(12), 40, 7], "        59          40  2027-01-02T00:01Z"),
    ([u32(30), 8, 30], "        68          30  2027-01-02T00:00Z"),
  )
  sample = sample_of_minutes(10, [(0, counts[0]), (1, counts[1]), (2, counts[2])])
  row = "2027-01-02T00:00Z  2027-01-02T00:03Z  {columns}  complete"
  expect run_on(sample, "report stats 2027-01-02 2027-01-02T00:03Z --peak")
    == printed(peak_heading, row)
}

test "a peak of ten digits fills its column" with scenarios {
  row = "2027-01-02T00:00Z  2027-01-02T00:02Z  1999967248  1999967232  2027-01-02T00:00Z  complete"
  expect run_on(
    sample_of_minutes(10, [(0, 1_999_967_232), (1, 16)]),
    "report stats 2027-01-02 2027-01-02T00:02Z --peak",
  ) == printed(peak_heading, row)
}

test "a partial row's peak is a lower bound, from inside the row" with scenarios {
  sample = sample_of_minutes(10, [(0, 50), (1, 9), (2, 4), (5, 3), (6, 45)])
  row = """
    2027-01-02T00:01Z  2027-01-02T00:06Z        >=16         >=9  2027-01-02T00:01Z  partial, 3 of 5 minutes
    """
  expect run_on(sample, "report stats 2027-01-02T00:01Z 2027-01-02T00:06Z --peak")
    == printed(peak_heading, row)
}

test "a quiet minute has a peak of 0, and an outage has none" with scenarios {
  rows = """
    2027-01-02T00:00Z  2027-01-02T00:01Z           0           0  2027-01-02T00:00Z  complete
    2027-01-02T00:01Z  2027-01-02T00:02Z           3           3  2027-01-02T00:01Z  complete
    2027-01-02T00:02Z  2027-01-02T00:03Z           0           0  2027-01-02T00:02Z  complete
    2027-01-02T00:03Z  2027-01-02T00:04Z           -           -  -                  no data
    2027-01-02T00:04Z  2027-01-02T00:05Z           -           -  -                  no data
    2027-01-02T00:05Z  2027-01-02T00:06Z           8           8  2027-01-02T00:05Z  complete
    """
  sample = sample_of_minutes(10, [(0, 0), (1, 3), (2, 0), (5, 8)])
  expect run_on(sample, "report stats 2027-01-02 2027-01-02T00:06Z --by minute --peak")
    == printed(peak_heading, rows)
}

test "each row has its own peak" with scenarios {
  rows = """
    2027-01-02T00:00Z  2027-01-02T01:00Z        >=31        >=20  2027-01-02T00:01Z  partial, 3 of 60 minutes
    2027-01-02T01:00Z  2027-01-02T02:00Z           -           -  -                  no data
    2027-01-02T02:00Z  2027-01-02T03:00Z         >=0         >=0  2027-01-02T02:00Z  partial, 2 of 60 minutes
    2027-01-02T03:00Z  2027-01-02T04:00Z        >=23        >=14  2027-01-02T03:00Z  partial, 2 of 60 minutes, outside history
    2027-01-02T04:00Z  2027-01-02T05:00Z           -           -  -                  no data, outside history
    """
  expect run_on(scattered_sample(), "report stats 2027-01-02 2027-01-02T05:00Z --by hour --peak")
    == printed(peak_heading, rows)
}

test "a disputed row has a peak, and its problem is still reported" with scenarios {
  var sample = sample_of_minutes(70, [(0, 6), (1, 11), (60, 4)])
  sample.overwrite(:hour, at(2, 0, 0), 2, 99)
  rows = """
    2027-01-02T00:00Z  2027-01-02T01:00Z        >=17        >=11  2027-01-02T00:01Z  partial, 2 of 60 minutes, disputed
    2027-01-02T01:00Z  2027-01-02T01:01Z           4           4  2027-01-02T01:00Z  complete
    """
  problem = "hour 2027-01-02T00:00Z counts 99 in 2 minutes, but finer rings count 17 in 2 minutes"
  expect run_on(sample, "report stats 2027-01-02 2027-01-02T01:01Z --by hour --peak")
    == printed(peak_heading, rows, [problem])
}

test "an hour's lost minutes make the peak a lower bound, or leave none" with scenarios {
  rows = """
    2027-01-02T00:00Z  2027-01-02T01:00Z         120           -  -                  complete
    2027-01-02T01:00Z  2027-01-02T02:00Z        1023         >=7  2027-01-02T01:40Z  complete
    2027-01-02T02:00Z  2027-01-02T03:00Z         120           2  2027-01-02T02:00Z  complete
    """
  expect run_on(lost_spike_sample(), "report stats 2027-01-02 2027-01-02T03:00Z --by hour --peak")
    == printed(peak_heading, rows)
}

test "a day's lost minutes make the peak a lower bound, or leave none" with scenarios {
  var sample = Sample(5, 2, 3)
  sample.record(at(2, 0, 0), at(4, 0, 0), 1)
  rows = """
    2027-01-02T00:00Z  2027-01-03T00:00Z        1440           -  -                  complete
    2027-01-03T00:00Z  2027-01-04T00:00Z        1440         >=1  2027-01-03T23:55Z  complete
    """
  expect run_on(sample, "report stats 2027-01-02 2027-01-04 --by day --peak")
    == printed(peak_heading, rows)
}

test "in CSV, the peak's two fields come last" with scenarios {
  rows = """
    2027-01-02T00:00Z,2027-01-02T01:00Z,31,3,60,partial,,20,2027-01-02T00:01Z
    2027-01-02T01:00Z,2027-01-02T02:00Z,,0,60,no data,,,
    2027-01-02T02:00Z,2027-01-02T03:00Z,0,2,60,partial,,0,2027-01-02T02:00Z
    2027-01-02T03:00Z,2027-01-02T04:00Z,23,2,60,partial,outside history,14,2027-01-02T03:00Z
    2027-01-02T04:00Z,2027-01-02T05:00Z,,0,60,no data,outside history,,
    """
  expect run_on(
    scattered_sample(),
    "report stats 2027-01-02 2027-01-02T05:00Z --by hour --peak --csv",
  ) == printed(csv_peak_heading, rows)
}

test "in CSV, a peak is only given in a row that adds minutes alone" with scenarios {
  (span, fields) = each(
    ("2027-01-02T00:00Z 2027-01-02T01:00Z", "120,60,60,complete,,,"),
    ("2027-01-02T01:00Z 2027-01-02T02:00Z", "1023,60,60,complete,,,"),
    ("2027-01-02T01:30Z 2027-01-02T02:00Z", "65,30,30,complete,,7,2027-01-02T01:40Z"),
    ("2027-01-02T00:00Z 2027-01-02T01:01Z", "120,60,61,partial,too coarse,,"),
    ("2027-01-02T00:59Z 2027-01-02T02:00Z", "1023,60,61,partial,too coarse,,"),
    ("2027-01-02T01:29Z 2027-01-02T02:00Z", "65,30,31,partial,too coarse,7,2027-01-02T01:40Z"),
  )
  expect rows_of(run_on(lost_spike_sample(), "report stats {span} --csv --peak"))[0]
    == "{span.replace(" ", ",")},{fields}"
}

test "CSV gives no peak for a day whose spike the minute ring has lost" with scenarios {
  var sample = Sample(60, 24, 365)
  sample.record(at(3, 0, 0), at(5, 10, 0), 5)
  sample.record_minute(at(5, 10, 0), 9000)
  sample.record(at(5, 10, 1), at(5, 22, 30), 5)
  expect rows_of(run_on(sample, "report stats 2027-01-05 2027-01-06 --peak --csv"))[0]
    == "2027-01-05T00:00Z,2027-01-06T00:00Z,15745,1350,1440,partial,outside history,,"
}

test "a partial row that adds an hour has no peak in CSV" with scenarios {
  (arguments, rows) = each(
    (
      "2027-01-02T00:00Z 2027-01-02T02:00Z --by hour",
      "2027-01-02T00:00Z,2027-01-02T01:00Z,107,4,60,partial,,,\n"
        + "2027-01-02T01:00Z,2027-01-02T02:00Z,12,2,60,partial,outside history,9,2027-01-02T01:01Z",
    ),
    (
      "2027-01-02T00:00Z 2027-01-02T01:02Z",
      "2027-01-02T00:00Z,2027-01-02T01:02Z,119,6,62,partial,,,",
    ),
    (  // This row cuts the hour, and so only adds minutes.
      "2027-01-02T00:01Z 2027-01-02T01:02Z",
      "2027-01-02T00:01Z,2027-01-02T01:02Z,25,4,61,partial,too coarse,9,2027-01-02T01:01Z",
    ),
  )
  expect run_on(lost_start_sample(), "report stats {arguments} --peak --csv")
    == printed(csv_peak_heading, rows)
}

test "a partial row that adds an hour has a lower bound in the table" with scenarios {
  rows = """
    2027-01-02T00:00Z  2027-01-02T01:00Z       >=107         >=7  2027-01-02T00:06Z  partial, 4 of 60 minutes
    2027-01-02T01:00Z  2027-01-02T02:00Z        >=12         >=9  2027-01-02T01:01Z  partial, 2 of 60 minutes, outside history
    """
  expect run_on(
    lost_start_sample(),
    "report stats 2027-01-02T00:00Z 2027-01-02T02:00Z --by hour --peak",
  ) == printed(peak_heading, rows)
}

test "a partial row that adds a day has no peak in CSV" with scenarios {
  expect rows_of(run_on(lost_hour_sample(), "report stats 2027-01-02 2027-01-03 --peak --csv"))[0]
    == "2027-01-02T00:00Z,2027-01-03T00:00Z,111,4,1440,partial,outside history,,"
}

test "a reader that goes away ends the tool with 141" with scenarios {
  scenarios.run(main, autostart: false, files: [("stats", eventful().image)], () => {
    process = start_command("timeline stats")
    process.close_output()
    expect process.wait_for_exit(1m) == 141
  })
}

fn expect_timeline_of(expected: Model) {
  (rows, problems) = expected.output()
  outcome = run_on(expected.sample, "timeline stats")
  expect rows_of(outcome).map(line => line.words().list().join(" ")) == rows
  expect outcome.stderr == problems.map(line => "{line}\n").join("")
  expect outcome.exit_code == if problems.is_empty() { 0 } else { 1 }
}

test "whatever the faults, the timeline and the problems match the model" (
  history: History,
  faults: Faults,
) with scenarios {
  expect_timeline_of(Model.of(history, faults) else return)
}

// Generated faults seldom fall in one period, so this tries each pair of them in the same day.
fn each_meeting_of_faults() -> Model {
  // It runs from 00:00 to 05:06. The minute ring starts at 02:37, and the hour ring may have lost
  // the first two hours.
  history = History {
    minute_slots: :hours,
    hour_slots: each(4, 6),
    day_slots: 2,
    runs: [
      Run { outage_before: none, length: :hours, requests: 2 },
      Run { outage_before: :few_minutes, length: :hours, requests: 3 },
    ],
  }

  (first, second) = (each(Kind.all), each(Kind.all))
  faults = each(
    [Fault { ring: :minute, age: 10, kind: first }, Fault { ring: :hour, age: 1, kind: second }],
    [Fault { ring: :minute, age: 10, kind: first }, Fault { ring: :day, age: 0, kind: second }],
    [Fault { ring: :hour, age: 3, kind: first }, Fault { ring: :day, age: 0, kind: second }],
  )
  Model.of(history, faults) else panic("the history has updates")
}

test "two faults that meet match the model" with scenarios {
  expect_timeline_of(each_meeting_of_faults())
}

// The last gap is the only one that all three kinds of problem can mark.
test "faults in an outage that comes just before the last update match the model" with scenarios {
  // Only 00:00 and 02:31 were recorded.
  history = History {
    minute_slots: each(:few_minutes, :day),
    hour_slots: 4,
    day_slots: 1,
    runs: [
      Run { outage_before: none, length: :one_minute, requests: 2 },
      Run { outage_before: :hours, length: :one_minute, requests: 3 },
    ],
  }

  faults = [
    Fault { ring: :minute, age: 0, kind: each(:erased, :damaged) },
    Fault { ring: :minute, age: each(3, 40), kind: :damaged },
    Fault { ring: :hour, age: each(0, 1), kind: each(:erased, :damaged, :extra_minute) },
    Fault { ring: :day, age: 0, kind: each(:erased, :damaged, :lost_minute) },
  ]
  expected = Model.of(history, faults) else panic("the history has updates")
  expect_timeline_of(expected)
  expect_report_of(
    expected,
    Span { start: at(0, 0, 0), end: at(0, 2, 34) },
    each(Step.minute, Step.hour),
  )
}

// The start of a minute, hour or day. It's near the last update, where the faults are, or just
// after.
data Edge { ring: Resolution, age: Age }

fn Edge.time(self, last: Int) -> Int {
  age = if @ring == :day { Int(@age) % 8 } else { Int(@age) }
  (last / @ring.minutes + 2 - age) * @ring.minutes
}

// Returns none if the two edges are at the same time.
fn span_between(edges: [Edge; 2], last: Int) -> Span? {
  times = edges.map(edge => edge.time(last)).sorted()
  if times[0] < times[1] { Span { start: times[0], end: times[1] } } else { none }
}

fn report_command(span: Span, step: Step?) -> Text {
  option = if step is some(unit) { " --by {unit.name}" } else { "" }
  "report stats {model.date(span.start)} {model.date(span.end)}{option}"
}

fn expect_report_of(expected: Model, span: Span, step: Step?) {
  (rows, problems) = expected.report(span.start, span.end, step)
  plain = run_on(expected.sample, "{report_command(span, step)} --csv")
  expect rows_of(plain) == rows.map(row => row.fields)
  expect plain.stderr == problems.map(line => "{line}\n").join("")
  expect plain.exit_code == if problems.is_empty() { 0 } else { 1 }

  with_peak = run_on(expected.sample, "{report_command(span, step)} --csv --peak")
  expect rows_of(with_peak) == rows.map(row => row.fields + row.peak_fields)
  expect with_peak.stderr == plain.stderr and with_peak.exit_code == plain.exit_code
}

test "whatever the faults, a report matches the model" (
  history: History,
  faults: Faults,
  edges: [Edge; 2],
  step: Step?,
) with scenarios {
  expected = Model.of(history, faults) else return
  if span_between(edges, expected.last) is some(span) { expect_report_of(expected, span, step) }
}

test "a report of two faults that meet matches the model" with scenarios {
  expected = each_meeting_of_faults()
  expect_report_of(expected, Span { start: at(0, 0, 0), end: at(1, 0, 0) }, none)
  expect_report_of(expected, Span { start: at(0, 1, 30), end: at(0, 5, 7) }, :hour)
  expect_report_of(expected, Span { start: at(0, 2, 30), end: at(0, 5, 9) }, :minute)
}

// Returns a file with no faults, what was really recorded in it, and a span to report. Returns none
// if nothing was recorded, or the span is empty.
fn healthy_case(history: History, edges: [Edge; 2]) -> (Sample, Map<Int, Int>, Span)? {
  (sample, counts) = history.play()
  span = try span_between(edges, try counts.keys().last())
  (sample, counts, span)
}

test "on a healthy file, no row has too many requests, and an unmarked row is exact" (
  history: History,
  edges: [Edge; 2],
  step: Step?,
) with scenarios {
  (sample, counts, span) = healthy_case(history, edges) else return
  var start = span.start
  for line in rows_of(run_on(sample, "{report_command(span, step)} --csv")) {
    [_, _, requests, counted, minutes, _, marks] = line.split(',').list() else panic("7 columns")
    length = minutes.to_int() else panic("every row has a length")
    recorded = List.filled_by(length, offset => start + offset).filter_map(time => counts.get(time))
    expect requests.is_empty() == (counted == "0")
    if requests.to_int() is some(sum) { expect sum <= recorded.sum() }
    if marks.is_empty() {
      expect counted == "{recorded.size}"
      expect recorded.is_empty() or requests == "{recorded.sum()}"
    }

    start += length
  }

  expect start == span.end
}

test "on a healthy file, a peak was really recorded, and a bare one is the row's worst minute" (
  history: History,
  edges: [Edge; 2],
  step: Step?,
) with scenarios {
  (sample, counts, span) = healthy_case(history, edges) else return
  plain = rows_of(run_on(sample, report_command(span, step)))
  lines = rows_of(run_on(sample, "{report_command(span, step)} --peak"))
  expect lines.size == plain.size

  for index, line in lines {
    [from, until, requests, peak, peak_at, ..] = line.words().list() else panic("6 columns")
    expect line.replace("  {peak.pad_start(10)}  {peak_at.pad_end(17)}  ", "  ") == plain[index]
    if peak == "-" { continue }

    row = Span.parse(from, until)
    busiest = Span.parse(peak_at, until).start
    count = counts.get(busiest) else panic("the busiest minute wasn't recorded")
    expect row.start <= busiest and peak.trim_prefix(">=") == "{count}"
    expect requests.trim_prefix(">=").to_int() is some(sum) and count <= sum
    if peak.starts_with(">=") { continue }

    for minute in row.start..row.end {
      expect counts.get(minute) is some(other)
        and (other < count or (other == count and minute >= busiest))
    }
  }
}

// The first 12 bytes say what kind and size of file it is, and stats_file.tests covers those.
test "with any bytes changed, both readers still agree and a timeline is made" (
  changes: List<(u16, u8)>,
) {
  var image = eventful().image
  for (position, byte) in changes { image[12 + Int(position) % (image.size - 12)] = byte }

  file = StatsFile.parse(image)
  findings = Audit.of(file, image)
  expect findings.mismatches.is_empty()
  rows = timeline.assemble(file, findings)
  expect report.timeline_table(rows, findings.disagreements).lines().size == rows.size + 1
}
