// The problems that every command reports, and the failures that stop it.
import glue
import server/scenarios { CommandResult }
import /src/fixtures { Sample, at }
import /src/legacy { Legacy }
import /src/main { run_on }
import /src/periods { Resolution }
import ./samples { eventful }

// The report's span is nowhere near the faults that the tests make.
const every_command: List<Text> = [
  "timeline stats",
  "ring stats day",
  "check stats",
  "report stats 2020-01-01 2020-01-02",
]

test "every command reports damage, and still prints what it can" with scenarios {
  var sample = eventful()
  sample.damage(:day, at(3, 0, 0))
  (command, line) = each(
    (
      "timeline stats",
      "2027-01-03T00:00Z  2027-01-04T00:00Z  -                -  no data, damaged",
    ),
    ("ring stats day", "2027-01-03T00:00Z           -  damaged"),
    ("check stats", "day slots: 2 live, 0 stale, 2 unused, 1 damaged"),
  )
  outcome = run_on(sample, command)
  expect outcome.exit_code == 1 and outcome.stdout.lines().has(line)
  expect outcome.stderr == "rollstat: day 2027-01-03T00:00Z is damaged\n"
}

test "every command reports a last update that only the header has" with scenarios {
  // The first is an update that stopped partway, and the second makes every slot look stale.
  (time, shown) = each((at(5, 3, 3), "2027-01-05T03:03Z"), (at(31, 0, 0), "2027-01-31T00:00Z"))
  var sample = eventful()
  sample.set_last_update(time)
  command = each(every_command)
  outcome = run_on(sample, command)
  expect outcome.exit_code == 1
  expect outcome.stderr
    == "rollstat: the header's last update, {shown}, is missing from the minute ring\n"
}

test "every command reports a difference from the old reader, in any ring" with scenarios {
  sample = eventful()
  command = each(every_command)
  (wrong_ring, slot) = each(
    (Resolution.minute, "minute 2027-01-05T03:02Z counts 0 in 1 minute"),
    (Resolution.hour, "hour 2027-01-05T03:00Z counts 5 in 2 minutes"),
    (Resolution.day, "day 2027-01-05T00:00Z counts 305 in 107 minutes"),
  )

  var answers = Resolution.all.map(ring => Legacy.read_ring(sample.image, ring))
  _ = answers[Int(wrong_ring)].pop()
  for rows in answers { Legacy.read_ring.answer_next(rows) }

  outcome = run_on(sample, command)
  expect outcome.exit_code == 1
  expect outcome.stderr == "rollstat: {slot}, but the old reader has no such row\n"
  expect outcome.stdout.ends_with("differ from the old reader: 1\n") == (command == "check stats")
}

test "nothing is printed if the old reader can't be asked" with scenarios {
  sample = eventful()
  Legacy.read_ring.answer_next(glue.LibraryError { message: "out of order" })
  expect run_on(sample, "timeline stats")
    == CommandResult { exit_code: 2, stderr: "rollstat: the old reader failed: \"out of order\"\n" }
}

test "a file that can't be read gives no output" with scenarios {
  wrong_size = "the file's size doesn't match its header"
  (sample, name, message) = each(
    (eventful(), "missing", "\"missing\": no such file or folder"),
    (Sample { image: copy "hello".bytes }, "stats", "not a statistics file"),
    (Sample { image: copy eventful().image[..100] }, "stats", wrong_size),
    (Sample { image: copy Sample(3, 2, 1).image[..111] }, "stats", wrong_size),  // One byte short
  )
  expect run_on(sample, "timeline {name}")
    == CommandResult { exit_code: 2, stderr: "rollstat: {message}\n" }
}
