// Runs the real main, and the real C reader, on a simulated machine. The tests in end_to_end/ use
// these helpers, with a file for each topic.
import server/scenarios { CommandResult, run_command, start_command }
import ./fixtures { History, Run, Sample, at }
import ./model { Age, Fault, Faults, Kind, Model }
import ./end_to_end/samples { eventful }

// Runs a command on a machine whose file `stats` is the sample.
pub fn run_on(sample: Sample, command: Str) -> CommandResult {
  var outcome = CommandResult {}
  scenarios.run(main, autostart: false, files: [("stats", sample.image)], () => {
    outcome = run_command(command)
  })

  outcome
}

pub const timeline_heading = "FROM               UNTIL              RING      REQUESTS  STATUS"
pub const ring_heading = "FROM                 REQUESTS  STATUS"
pub const report_heading = "FROM               UNTIL                REQUESTS  STATUS"

pub const peak_heading =
  "FROM               UNTIL                REQUESTS        PEAK  AT                 STATUS"

pub const csv_heading = "from,until,requests,counted_minutes,minutes,status,marks"
pub const csv_peak_heading = "from,until,requests,counted_minutes,minutes,status,marks,peak,peak_at"

// The outcome of a command that prints these rows and reports these problems.
pub fn printed(heading: Str, rows: Str, problems: [Text] = []) -> CommandResult {
  CommandResult {
    exit_code: if problems.is_empty() { 0 } else { 1 },
    stdout: "{heading}\n{rows}\n",
    stderr: problems.map(problem => "rollstat: {problem}\n").join(""),
  }
}

// The lines that follow the heading.
pub fn rows_of(outcome: CommandResult) -> List<Text> {
  outcome.stdout.lines()[1..].map(line => copy line)
}

// The problem that's reported if the last update is missing.
pub fn missing_update(time: Str) -> Text {
  "the header's last update, {time}, is missing from the minute ring"
}

test "a reader that goes away ends the tool with 141" with scenarios {
  scenarios.run(main, autostart: false, files: [("stats", eventful().image)], () => {
    process = start_command("timeline stats")
    process.close_output()
    expect process.wait_for_exit(1m) == 141
  })
}

fn expect_timeline_of(expected: Model) {
  (rows, problems) = expected.output()
  outcome = run_on(expected.sample, "timeline stats")
  expect rows_of(outcome).map(line => line.words().list().join(" ")) == rows
  expect outcome.stderr == problems.map(line => "{line}\n").join("")
  expect outcome.exit_code == if problems.is_empty() { 0 } else { 1 }
}

test "whatever the faults, the timeline and the problems match the model" (
  history: History,
  faults: Faults,
) with scenarios {
  expect_timeline_of(Model.of(history, faults) else return)
}

// Generated faults seldom fall in one period, so this tries each pair of them in the same day.
fn each_meeting_of_faults() -> Model {
  // It runs from 00:00 to 05:06. The minute ring starts at 02:37, and the hour ring may have lost
  // the first two hours.
  history = History {
    minute_slots: :hours,
    hour_slots: each(4, 6),
    day_slots: 2,
    runs: [
      Run { outage_before: none, length: :hours, requests: 2 },
      Run { outage_before: :few_minutes, length: :hours, requests: 3 },
    ],
  }

  (first, second) = (each(Kind.all), each(Kind.all))
  faults = each(
    [Fault { ring: :minute, age: 10, kind: first }, Fault { ring: :hour, age: 1, kind: second }],
    [Fault { ring: :minute, age: 10, kind: first }, Fault { ring: :day, age: 0, kind: second }],
    [Fault { ring: :hour, age: 3, kind: first }, Fault { ring: :day, age: 0, kind: second }],
  )
  Model.of(history, faults) else panic("the history has updates")
}

test "two faults that meet match the model" with scenarios {
  expect_timeline_of(each_meeting_of_faults())
}

// The last gap is the only one that all three kinds of problem can mark.
test "faults in an outage that comes just before the last update match the model" with scenarios {
  // Only 00:00 and 02:31 were recorded.
  history = History {
    minute_slots: each(:few_minutes, :day),
    hour_slots: 4,
    day_slots: 1,
    runs: [
      Run { outage_before: none, length: :one_minute, requests: 2 },
      Run { outage_before: :hours, length: :one_minute, requests: 3 },
    ],
  }

  faults = [
    Fault { ring: :minute, age: 0, kind: each(:erased, :damaged) },
    Fault { ring: :minute, age: each(3, 40), kind: :damaged },
    Fault { ring: :hour, age: each(0, 1), kind: each(:erased, :damaged, :extra_minute) },
    Fault { ring: :day, age: 0, kind: each(:erased, :damaged, :lost_minute) },
  ]
  expected = Model.of(history, faults) else panic("the history has updates")
  expect_timeline_of(expected)
  expect_report_of(
    expected,
    Span { start: at(0, 0, 0), end: at(0, 2, 34) },
    each(Step.minute, Step.hour),
  )
}

// The start of a minute, hour or day. It's near the last update, where the faults are, or just
// after.
data Edge { ring: Resolution, age: Age }

fn Edge.time(self, last: Int) -> Int {
  age = if @ring == :day { Int(@age) % 8 } else { Int(@age) }
  (last / @ring.minutes + 2 - age) * @ring.minutes
}

// Returns none if the two edges are at the same time.
fn span_between(edges: [Edge; 2], last: Int) -> Span? {
  times = edges.map(edge => edge.time(last)).sorted()
  if times[0] < times[1] { Span { start: times[0], end: times[1] } } else { none }
}

fn report_command(span: Span, step: Step?) -> Text {
  option = if step is some(unit) { " --by {unit.name}" } else { "" }
  "report stats {model.date(span.start)} {model.date(span.end)}{option}"
}

fn expect_report_of(expected: Model, span: Span, step: Step?) {
  (rows, problems) = expected.report(span.start, span.end, step)
  plain = run_on(expected.sample, "{report_command(span, step)} --csv")
  expect rows_of(plain) == rows.map(row => row.fields)
  expect plain.stderr == problems.map(line => "{line}\n").join("")
  expect plain.exit_code == if problems.is_empty() { 0 } else { 1 }

  with_peak = run_on(expected.sample, "{report_command(span, step)} --csv --peak")
  expect rows_of(with_peak) == rows.map(row => row.fields + row.peak_fields)
  expect with_peak.stderr == plain.stderr and with_peak.exit_code == plain.exit_code
}

test "whatever the faults, a report matches the model" (
  history: History,
  faults: Faults,
  edges: [Edge; 2],
  step: Step?,
) with scenarios {
  expected = Model.of(history, faults) else return
  if span_between(edges, expected.last) is some(span) { expect_report_of(expected, span, step) }
}

test "a report of two faults that meet matches the model" with scenarios {
  expected = each_meeting_of_faults()
  expect_report_of(expected, Span { start: at(0, 0, 0), end: at(1, 0, 0) }, none)
  expect_report_of(expected, Span { start: at(0, 1, 30), end: at(0, 5, 7) }, :hour)
  expect_report_of(expected, Span { start: at(0, 2, 30), end: at(0, 5, 9) }, :minute)
}

// Returns a file with no faults, what was really recorded in it, and a span to report. Returns none
// if nothing was recorded, or the span is empty.
fn healthy_case(history: History, edges: [Edge; 2]) -> (Sample, Map<Int, Int>, Span)? {
  (sample, counts) = history.play()
  span = try span_between(edges, try counts.keys().last())
  (sample, counts, span)
}

test "on a healthy file, no row has too many requests, and an unmarked row is exact" (
  history: History,
  edges: [Edge; 2],
  step: Step?,
) with scenarios {
  (sample, counts, span) = healthy_case(history, edges) else return
  var start = span.start
  for line in rows_of(run_on(sample, "{report_command(span, step)} --csv")) {
    [_, _, requests, counted, minutes, _, marks] = line.split(',').list() else panic("7 columns")
    length = minutes.to_int() else panic("every row has a length")
    recorded = List.filled_by(length, offset => start + offset).filter_map(time => counts.get(time))
    expect requests.is_empty() == (counted == "0")
    if requests.to_int() is some(sum) { expect sum <= recorded.sum() }
    if marks.is_empty() {
      expect counted == "{recorded.size}"
      expect recorded.is_empty() or requests == "{recorded.sum()}"
    }

    start += length
  }

  expect start == span.end
}

test "on a healthy file, a peak was really recorded, and a bare one is the row's worst minute" (
  history: History,
  edges: [Edge; 2],
  step: Step?,
) with scenarios {
  (sample, counts, span) = healthy_case(history, edges) else return
  plain = rows_of(run_on(sample, report_command(span, step)))
  lines = rows_of(run_on(sample, "{report_command(span, step)} --peak"))
  expect lines.size == plain.size

  for index, line in lines {
    [from, until, requests, peak, peak_at, ..] = line.words().list() else panic("6 columns")
    expect line.replace("  {peak.pad_start(10)}  {peak_at.pad_end(17)}  ", "  ") == plain[index]
    if peak == "-" { continue }

    row = Span.parse(from, until)
    busiest = Span.parse(peak_at, until).start
    count = counts.get(busiest) else panic("the busiest minute wasn't recorded")
    expect row.start <= busiest and peak.trim_prefix(">=") == "{count}"
    expect requests.trim_prefix(">=").to_int() is some(sum) and count <= sum
    if peak.starts_with(">=") { continue }

    for minute in row.start..row.end {
      expect counts.get(minute) is some(other)
        and (other < count or (other == count and minute >= busiest))
    }
  }
}

// The first 12 bytes say what kind and size of file it is, and stats_file.tests covers those.
test "with any bytes changed, both readers still agree and a timeline is made" (
  changes: List<(u16, u8)>,
) {
  var image = eventful().image
  for (position, byte) in changes { image[12 + Int(position) % (image.size - 12)] = byte }

  file = StatsFile.parse(image)
  findings = Audit.of(file, image)
  expect findings.mismatches.is_empty()
  rows = timeline.assemble(file, findings)
  expect report.timeline_table(rows, findings.disagreements).lines().size == rows.size + 1
}
