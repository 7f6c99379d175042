// Compares the timeline, reports and problems of files that have faults with those of the model.
import server/scenarios
import /src/fixtures { History, Run, at }
import /src/main { rows_of, run_on }
import /src/model { Fault, Faults, Kind, Model }
import /src/spans { Span, Step }
import ./edges { Edge, report_command, span_between }

fn expect_timeline_of(expected: Model) {
  (rows, problems) = expected.output()
  outcome = run_on(expected.sample, "timeline stats")
  expect rows_of(outcome).map(line => line.words().list().join(" ")) == rows
  expect outcome.stderr == problems.map(line => "{line}\n").join("")
  expect outcome.exit_code == if problems.is_empty() { 0 } else { 1 }
}

fn expect_report_of(expected: Model, span: Span, step: Step?) {
  (rows, problems) = expected.report(span.start, span.end, step)
  plain = run_on(expected.sample, "{report_command(span, step)} --csv")
  expect rows_of(plain) == rows.map(row => row.fields)
  expect plain.stderr == problems.map(line => "{line}\n").join("")
  expect plain.exit_code == if problems.is_empty() { 0 } else { 1 }

  with_peak = run_on(expected.sample, "{report_command(span, step)} --csv --peak")
  expect rows_of(with_peak) == rows.map(row => row.fields + row.peak_fields)
  expect with_peak.stderr == plain.stderr and with_peak.exit_code == plain.exit_code
}

// Generated faults seldom fall in one period, so this tries each pair of them in the same day.
fn each_meeting_of_faults() -> Model {
  // It runs from 00:00 to 05:06. The minute ring starts at 02:37, and the hour ring may have lost
  // the first two hours.
  history = History {
    minute_slots: :hours,
    hour_slots: each(4, 6),
    day_slots: 2,
    runs: [
      Run { outage_before: none, length: :hours, requests: 2 },
      Run { outage_before: :few_minutes, length: :hours, requests: 3 },
    ],
  }

  (first, second) = (each(Kind.all), each(Kind.all))
  faults = each(
    [Fault { ring: :minute, age: 10, kind: first }, Fault { ring: :hour, age: 1, kind: second }],
    [Fault { ring: :minute, age: 10, kind: first }, Fault { ring: :day, age: 0, kind: second }],
    [Fault { ring: :hour, age: 3, kind: first }, Fault { ring: :day, age: 0, kind: second }],
  )
  Model.of(history, faults) else panic("the history has updates")
}

test "whatever the faults, the timeline and the problems match the model" (
  history: History,
  faults: Faults,
) with scenarios {
  expect_timeline_of(Model.of(history, faults) else return)
}

test "whatever the faults, a report matches the model" (
  history: History,
  faults: Faults,
  edges: [Edge; 2],
  step: Step?,
) with scenarios {
  expected = Model.of(history, faults) else return
  if span_between(edges, expected.last) is some(span) { expect_report_of(expected, span, step) }
}

test "two faults that meet match the model" with scenarios {
  expect_timeline_of(each_meeting_of_faults())
}

test "a report of two faults that meet matches the model" with scenarios {
  expected = each_meeting_of_faults()
  expect_report_of(expected, Span { start: at(0, 0, 0), end: at(1, 0, 0) }, none)
  expect_report_of(expected, Span { start: at(0, 1, 30), end: at(0, 5, 7) }, :hour)
  expect_report_of(expected, Span { start: at(0, 2, 30), end: at(0, 5, 9) }, :minute)
}

// The last gap is the only one that all three kinds of problem can mark.
test "faults in an outage that comes just before the last update match the model" with scenarios {
  // Only 00:00 and 02:31 were recorded.
  history = History {
    minute_slots: each(:few_minutes, :day),
    hour_slots: 4,
    day_slots: 1,
    runs: [
      Run { outage_before: none, length: :one_minute, requests: 2 },
      Run { outage_before: :hours, length: :one_minute, requests: 3 },
    ],
  }

  faults = [
    Fault { ring: :minute, age: 0, kind: each(:erased, :damaged) },
    Fault { ring: :minute, age: each(3, 40), kind: :damaged },
    Fault { ring: :hour, age: each(0, 1), kind: each(:erased, :damaged, :extra_minute) },
    Fault { ring: :day, age: 0, kind: each(:erased, :damaged, :lost_minute) },
  ]
  expected = Model.of(history, faults) else panic("the history has updates")
  expect_timeline_of(expected)
  expect_report_of(
    expected,
    Span { start: at(0, 0, 0), end: at(0, 2, 34) },
    each(Step.minute, Step.hour),
  )
}
