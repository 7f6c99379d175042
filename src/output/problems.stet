// The lines that every command writes to standard error.
part of output

// Returns a line for each problem.
pub fn problems(audit: Audit) -> List<Text> {
  claim result.size
    == audit.damaged.size
      + audit.disagreements.size
      + audit.mismatches.size
      + if audit.missing_update is none { 0 } else { 1 }

  var lines = List<Text>()
  if audit.missing_update is some(minute) { lines.push(describe_missing_update(minute)) }
  lines
    + audit.damaged.map(period => "{format_period(period)} is damaged")
    + audit.disagreements.map(describe_disagreement)
    + audit.mismatches.map(describe_mismatch)
}

fn describe_missing_update(minute: Period) -> Text {
  "the header's last update, {format_time(minute.start())}, is missing from the minute ring"
}

fn describe_disagreement(found: Disagreement) -> Text {
  stated = format_amount(found.total.requests, found.total.minutes)
  var finer = format_amount(found.finer.requests, found.finer.minutes)
  if found.finer.unknown_minutes > 0 {
    finer.add(", with {found.finer.unknown_minutes} more unknown")
  }

  "{format_period(found.period)} counts {stated}, but finer rings count {finer}"
}

fn describe_mismatch(found: Mismatch) -> Text {
  stated = format_amount(found.total.requests, found.total.minutes)
  old_reading = match found.old_row {
    some(row) => "{format_amount(row.requests, row.minutes)} at time {row.start_seconds}"
    none => "no such row"
  }

  "{format_period(found.period)} counts {stated}, but the old reader has {old_reading}"
}

fn format_period(period: Period) -> Text {
  "{period.resolution.name} {format_time(period.start())}"
}

fn format_amount(requests: i128, minutes: Int) -> Text {
  "{requests} in {minutes.with_noun("minute", "minutes")}"
}
