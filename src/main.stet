// rollstat: reads a rolling statistics file. It exits with 1 if it found a problem in the data, and
// with 2 if its arguments are wrong or it couldn't read the file at all.
import cli
import glue
import io
import system
import ./audit { Audit }
import ./output
import ./periods { Resolution }
import ./report
import ./spans { Span, SpanError, Step }
import ./stats_file { FormatError, StatsFile }
import ./timeline

// Reads a file of minute, hour and day request totals.
type Command =
  | timeline(file: cli.File)                // print one history from all three rings
  | ring(file: cli.File, ring: Resolution)  // print one ring, and say which slots are stale
  | check(file: cli.File)                   // count the stale slots and the problems
  | report(Request)                         // add up the requests in a span of time

data Request {
  file: cli.File,
  from: Text,   // in UTC, as 2027-01-04T09:30Z, or 2027-01-04 for that day's start
  until: Text,  // in the same form, and not included
  step: Step?,  // cut the span into rows at the start of each
  csv: Bool,    // print the rows for a spreadsheet
  peak: Bool,   // add each row's busiest minute, of those that the minute ring still has
}

Command is cli.Cli

Request is cli.Cli {
  file as "FILE", from as "FROM", until as "UNTIL", step as "--by"
}

fn Command.path(self) -> Path {
  match self {
    :timeline(file) | :ring(file, _) | :check(file) => file.path()
    :report(request) => request.file.path()
  }
}

// The span of each row that a report asks for. The other commands have none.
fn Command.spans(self) -> List<Span> {
  :report(request) = self else return []
  Span.parse(request.from, request.until).rows(request.step)
}

// The updater writes in place while it holds the file's lock. Without waiting for that, half of an
// update would look like rings that disagree.
fn read_image(path: Path) -> List<u8> {
  claim before io.File.read_all(_, _) { io.File.lock returned _ }

  file = io.open(path)
  file.lock(shared: true)
  file.read_all(max_bytes: stats_file.max_size)
}

// Prints the command's output, and returns the file's problems.
fn run(command: Command) -> List<Text> {
  // Both readers get the bytes that were read from the file that the command names.
  claim before Audit.of(file, image) {
    (any read_image(path) returned bytes { path == command.path() and bytes == image })
      and StatsFile.parse(image) == file
  }

  // Nothing is changed or dropped on its way out.
  claim if succeeds {
    any Audit.of(file, _) returned findings {
      result == output.problems(findings) and match command {
        :timeline(_) =>
          io.printed() == output.timeline_table(timeline.assemble(file, findings)).bytes
        :ring(_, resolution) => io.printed() == output.ring_table(file.ring(resolution)).bytes
        :check(_) => io.printed() == output.summary(file, findings).bytes
        :report(request) => {
          rows = report.add_up(file, findings, command.spans())
          io.printed()
            == (if request.csv {
              output.report_csv(rows, request.peak)
            } else {
              output.report_table(rows, request.peak)
            }).bytes
        }
      }
    }
  }

  // Every slot is judged by the header's time, so a file never passes if that's too early or late.
  claim if succeeds and result.is_empty() {
    every Audit.of(file, _) returned _ { file.has_true_last_update() }
  }

  spans = command.spans()  // A wrong span is refused without waiting for the file.
  image = read_image(command.path())
  file = StatsFile.parse(image)
  findings = Audit.of(file, image)
  proof stats_file.a_wrong_last_update_shows(file)

  text = match command {
    :timeline(_) => output.timeline_table(timeline.assemble(file, findings))
    :ring(_, resolution) => output.ring_table(file.ring(resolution))
    :check(_) => output.summary(file, findings)
    :report(request) => {
      rows = report.add_up(file, findings, spans)
      if request.csv {
        output.report_csv(rows, request.peak)
      } else {
        output.report_table(rows, request.peak)
      }
    }
  }

  io.with_stdout(add => add(text))
  output.problems(findings)
}

// Returns the exit code.
fn report_problems(problems: [Text]) -> u8 {
  claim Log.line.calls.size == problems.size
  claim result == if problems.size == 0 { 0 } else { 1 }

  for problem in problems { Log.line("rollstat: {system.unquoted_line(problem)}") }
  if problems.is_empty() { 0 } else { 1 }
}

fn main() -> u8 {
  // The command that was asked for is run, and all of its problems are reported.
  claim after cli.read<Command>(_, _, _, _, _) returned asked { run(asked) called }
  claim after run returned problems {
    any report_problems(reported) returned code { reported == problems and result == code }
  }

  claim if run failed _ { result == 2 }

  command = cli.read<Command>("rollstat") catch e { return cli.report(e) }
  problems = run(command) catch e {
    return match e {
      io.Error(error) => io.report(2, "rollstat: {error}")
      SpanError(error) => io.report(2, "rollstat: {error.message}")
      FormatError(error) => io.report(2, "rollstat: {error.message}")
      glue.LibraryError(error) => io.report(2, "rollstat: the old reader failed: {error}")
    }
  }

  report_problems(problems)
}
