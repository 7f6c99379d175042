// What `check` prints.
import server/scenarios { CommandResult }
import /src/fixtures { History, Sample, at }
import /src/main { printed, run_on }
import ./samples { eventful, lapped_sample, wrong_hours_sample, wrong_hours_problems }

test "check counts each ring's slots, and outages don't fail it" with scenarios {
  stdout = """
    last update: 2027-01-05T03:02Z
    minute slots: 4 live, 1 stale, 0 unused, 0 damaged
    hour slots: 3 live, 3 stale, 0 unused, 0 damaged
    day slots: 3 live, 0 stale, 2 unused, 0 damaged
    totals that disagree between rings: 0
    live slots that differ from the old reader: 0

    """
  expect run_on(eventful(), "check stats") == CommandResult { stdout }
}

test "check counts the stale slots of the coarser rings" with scenarios {
  stdout = """
    last update: 2026-12-27T03:01Z
    minute slots: 2 live, 0 stale, 1 unused, 0 damaged
    hour slots: 1 live, 1 stale, 0 unused, 0 damaged
    day slots: 1 live, 1 stale, 1 unused, 0 damaged
    totals that disagree between rings: 0
    live slots that differ from the old reader: 0

    """
  expect run_on(lapped_sample(), "check stats") == CommandResult { stdout }
}

test "a new file has no last update" with scenarios {
  (minutes, hours) = each((u16(1), u16(1)), (u16(3), u16(2)))
  stdout = """
    last update: never
    minute slots: 0 live, 0 stale, {minutes} unused, 0 damaged
    hour slots: 0 live, 0 stale, {hours} unused, 0 damaged
    day slots: 0 live, 0 stale, 1 unused, 0 damaged
    totals that disagree between rings: 0
    live slots that differ from the old reader: 0

    """
  expect run_on(Sample(minutes, hours, 1), "check stats") == CommandResult { stdout }
}

test "check counts damage and disagreements" with scenarios {
  counts = """
    minute slots: 2 live, 2 stale, 66 unused, 0 damaged
    hour slots: 2 live, 0 stale, 1 unused, 1 damaged
    day slots: 1 live, 0 stale, 0 unused, 0 damaged
    totals that disagree between rings: 1
    live slots that differ from the old reader: 0
    """
  expect run_on(wrong_hours_sample(), "check stats")
    == printed("last update: 2027-01-02T03:01Z", counts, wrong_hours_problems)
}

test "a file whose rings were wiped doesn't pass the check" with scenarios {
  var sample = Sample(5, 6, 5)
  sample.set_last_update(at(5, 3, 2))
  stdout = """
    last update: 2027-01-05T03:02Z, missing from the minute ring
    minute slots: 0 live, 0 stale, 5 unused, 0 damaged
    hour slots: 0 live, 0 stale, 6 unused, 0 damaged
    day slots: 0 live, 0 stale, 5 unused, 0 damaged
    totals that disagree between rings: 0
    live slots that differ from the old reader: 0

    """
  stderr =
    "rollstat: the header's last update, 2027-01-05T03:02Z, is missing from the minute ring\n"
  expect run_on(sample, "check stats") == CommandResult { exit_code: 1, stdout, stderr }
}

test "a header with any other time than the last update's is a problem" (
  history: History,
  seconds: u32,
  nearby: i8?,
) with scenarios {
  (sample, counts) = history.play()
  last = counts.keys().last() else return
  time = if nearby is some(offset) { last + offset } else { Int(seconds) / 60 }
  var changed = sample
  changed.set_last_update(time)
  expect run_on(changed, "check stats").exit_code == if time == last { 0 } else { 1 }
}
