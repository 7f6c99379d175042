// Runs the real main, and the real C reader, on a simulated machine. The tests in end_to_end/ use
// these helpers, with a file for each topic.
import server/scenarios { CommandResult, run_command, start_command }
import ./end_to_end/samples { eventful }
import ./fixtures { Sample }

// Runs a command on a machine whose file `stats` is the sample.
pub fn run_on(sample: Sample, command: Str) -> CommandResult {
  var outcome = CommandResult {}
  scenarios.run(main, autostart: false, files: [("stats", sample.image)], () => {
    outcome = run_command(command)
  })

  outcome
}

pub const timeline_heading = "FROM               UNTIL              RING      REQUESTS  STATUS"
pub const ring_heading = "FROM                 REQUESTS  STATUS"
pub const report_heading = "FROM               UNTIL                REQUESTS  STATUS"

pub const peak_heading =
  "FROM               UNTIL                REQUESTS        PEAK  AT                 STATUS"

pub const csv_heading = "from,until,requests,counted_minutes,minutes,status,marks"
pub const csv_peak_heading = "from,until,requests,counted_minutes,minutes,status,marks,peak,peak_at"

// The outcome of a command that prints these rows and reports these problems.
pub fn printed(heading: Str, rows: Str, problems: [Text] = []) -> CommandResult {
  CommandResult {
    exit_code: if problems.is_empty() { 0 } else { 1 },
    stdout: "{heading}\n{rows}\n",
    stderr: problems.map(problem => "rollstat: {problem}\n").join(""),
  }
}

// The lines that follow the heading.
pub fn rows_of(outcome: CommandResult) -> List<Text> {
  outcome.stdout.lines()[1..].map(line => copy line)
}

// The problem that's reported if the last update is missing.
pub fn missing_update(time: Str) -> Text {
  "the header's last update, {time}, is missing from the minute ring"
}

test "a reader that goes away ends the tool with 141" with scenarios {
  scenarios.run(main, autostart: false, files: [("stats", eventful().image)], () => {
    process = start_command("timeline stats")
    process.close_output()
    expect process.wait_for_exit(1m) == 141
  })
}

// The first 12 bytes say what kind and size of file it is, and stats_file.tests covers those.
test "with any bytes changed, both readers still agree and a timeline is made" (
  changes: List<(u16, u8)>,
) {
  var image = eventful().image
  for (position, byte) in changes { image[12 + Int(position) % (image.size - 12)] = byte }

  file = StatsFile.parse(image)
  findings = Audit.of(file, image)
  expect findings.mismatches.is_empty()
  rows = timeline.assemble(file, findings)
  expect output.timeline_table(rows).lines().size == rows.size + 1
}
