// What `check` prints.
import server/scenarios { CommandResult }
import /src/fixtures { History, Sample, at }
import /src/main { run_on }
import ./samples { eventful }

test "check counts each ring's slots, and outages don't fail it" with scenarios {
  stdout = """
    last update: 2027-01-05T03:02Z
    minute slots: 4 live, 1 stale, 0 unused, 0 damaged
    hour slots: 3 live, 3 stale, 0 unused, 0 damaged
    day slots: 3 live, 0 stale, 2 unused, 0 damaged
    totals that disagree between rings: 0
    live slots that differ from the old reader: 0

    """
  expect run_on(eventful(), "check stats") == CommandResult { stdout }
}

test "a new file has no last update" with scenarios {
  expect run_on(Sample(1, 1, 1), "check stats").stdout.starts_with("last update: never\n")
}

test "a file whose rings were wiped doesn't pass the check" with scenarios {
  var sample = Sample(5, 6, 5)
  sample.set_last_update(at(5, 3, 2))
  stdout = """
    last update: 2027-01-05T03:02Z, missing from the minute ring
    minute slots: 0 live, 0 stale, 5 unused, 0 damaged
    hour slots: 0 live, 0 stale, 6 unused, 0 damaged
    day slots: 0 live, 0 stale, 5 unused, 0 damaged
    totals that disagree between rings: 0
    live slots that differ from the old reader: 0

    """
  stderr =
    "rollstat: the header's last update, 2027-01-05T03:02Z, is missing from the minute ring\n"
  expect run_on(sample, "check stats") == CommandResult { exit_code: 1, stdout, stderr }
}

test "a header with any other time than the last update's is a problem" (
  history: History,
  seconds: u32,
  nearby: i8?,
) with scenarios {
  (sample, counts) = history.play()
  last = counts.keys().last() else return
  time = if nearby is some(offset) { last + offset } else { Int(seconds) / 60 }
  var changed = sample
  changed.set_last_update(time)
  expect run_on(changed, "check stats").exit_code == if time == last { 0 } else { 1 }
}
