// The text that the command prints.
import ./audit { Audit, Mismatch }
import ./claims/columns {
  ends_with_columns, gap_status_column, has_exact_peak, is_disputed, requests_column, status_column,
  sum_columns, sum_fields,
}
import ./marks { is_inside_any }
import ./periods { Period, Resolution }
import ./reconcile { Disagreement }
import ./slots { Slot, Tally }
import ./stats_file { StatsFile }
import ./sums { Sum }
import ./timeline { Row }
import ./totals { Total }

const no_value = "-"

fn format_time(time: Int) -> Text {
  with_seconds = "{Moment.from_seconds(time * 60)}"
  "{with_seconds.cut_last(':').0}Z"
}

fn format_period(period: Period) -> Text {
  "{period.resolution.name} {format_time(period.start())}"
}

fn format_amount(requests: i128, minutes: Int) -> Text {
  "{requests} in {minutes.with_noun("minute", "minutes")}"
}

fn is_partial(period: Period, total: Tally) -> Bool { total.minutes < period.resolution.minutes }

// Nobody counted the requests of the missing minutes, so a partial total is only a lower bound.
fn format_requests(period: Period, total: Tally) -> Text {
  claim result == requests_column(period, total)

  if is_partial(period, total) { ">={total.requests}" } else { "{total.requests}" }
}

fn format_coverage(period: Period, total: Tally) -> Text {
  claim result == status_column(period, total)

  if not is_partial(period, total) { return "complete" }
  "partial, {total.minutes} of {period.resolution.minutes} minutes"
}

fn timeline_line(from: Str, until: Str, ring: Str, requests: Str, status: Str) -> Text {
  "{from.pad_end(17)}  {until.pad_end(17)}  {ring.pad_end(6)}  {requests.pad_start(10)}  {status}\n"
}

fn format_row(row: Row, is_in_dispute: Bool) -> Text {
  // A gap has no number, and a total that misses even one minute is only a lower bound.
  claim match row {
    :gap(_, _, marks) => ends_with_columns(result, "-", gap_status_column(marks))
    :total(Total { period, tally: total }) => ends_with_columns(
      result,
      requests_column(period, total),
      status_column(period, total) + if is_in_dispute { ", disputed".bytes } else { [] },
    )
  }

  (from, until) = (format_time(row.start()), format_time(row.end()))
  match row {
    :gap(_, _, marks) => {
      var status = "no data"
      if marks.is_damaged { status.add(", damaged") }
      if marks.is_disputed { status.add(", disputed") }
      timeline_line(from, until, no_value, no_value, status)
    }
    :total(Total { period, tally: total }) => {
      var status = format_coverage(period, total)
      if is_in_dispute { status.add(", disputed") }
      timeline_line(from, until, period.resolution.name, format_requests(period, total), status)
    }
  }
}

pub fn timeline_table(rows: [Row], disagreements: [Disagreement]) -> Text {
  // Each row has one line. A total's is marked exactly when it's inside a total that disagrees.
  claim result
    == timeline_line("FROM", "UNTIL", "RING", "REQUESTS", "STATUS").bytes + rows.flat_map(
      row => format_row(
        row,
        row is :total(Total { period, .. }) and is_disputed(period, disagreements),
      ).bytes
    )

  disputed = Set.of(disagreements.map(found => found.period))
  prove every period: Period {
    is_inside_any(period, disputed) == is_disputed(period, disagreements)
  }

  var text = timeline_line("FROM", "UNTIL", "RING", "REQUESTS", "STATUS")
  for row in rows {
    text.add(
      format_row(row, row is :total(Total { period, .. }) and is_inside_any(period, disputed))
    )
  }

  text
}

// `rest` is the status, after any columns that --peak adds.
fn sum_line(from: Str, until: Str, requests: Str, rest: Str) -> Text {
  "{from.pad_end(17)}  {until.pad_end(17)}  {requests.pad_start(10)}  {rest}\n"
}

fn peak_columns(peak: Str, at: Str) -> Text {
  claim result.starts_with(peak.pad_start(10).bytes + "  ".bytes + at.bytes)

  "{peak.pad_start(10)}  {at.pad_end(17)}  "
}

// A minute that was missed may have been busier, and so may one that only an hour or a day counts.
fn format_peak(sum: Sum) -> Text {
  claim match sum.peak {
    none => result == peak_columns("-", "-")
    some(peak) if has_exact_peak(sum) =>
      result == peak_columns("{peak.requests}", format_time(peak.time))
    some(peak) => result == peak_columns(">={peak.requests}", format_time(peak.time))
  }

  peak = sum.peak else return peak_columns(no_value, no_value)
  is_lower_bound = sum.minutes < sum.span.minutes() or sum.has_lost_minutes
  requests = if is_lower_bound { ">={peak.requests}" } else { "{peak.requests}" }
  peak_columns(requests, format_time(peak.time))
}

fn format_marks(sum: Sum) -> Text { sum.marks.map(mark => ", {mark.words}").join("") }

fn format_sum(sum: Sum, with_peak: Bool) -> Text {
  // A row with no counted minute has no number, and one that misses any is only a lower bound.
  // The peak's columns go between the two, and change neither.
  claim ends_with_columns(
    result,
    sum_columns(sum).0,
    (if with_peak { format_peak(sum).bytes } else { [] })
      + sum_columns(sum).1
      + format_marks(sum).bytes,
  )

  length = sum.span.minutes()
  (requests, status) = if sum.minutes == 0 {
    ("{no_value}", "no data")
  } else if sum.minutes < length {
    (">={sum.requests}", "partial, {sum.minutes} of {length} minutes")
  } else {
    ("{sum.requests}", "complete")
  }

  (from, until) = (format_time(sum.span.start), format_time(sum.span.end))
  peak = if with_peak { format_peak(sum) } else { "" }
  sum_line(from, until, requests, peak + status + format_marks(sum))
}

// --peak puts its columns before the status, and changes nothing else.
pub proof fn a_peak_only_adds_columns(sum: Sum) {
  claim if format_sum(sum, false) returns plain
      and format_sum(sum, true) returns longer
      and format_peak(sum) returns columns
      and format_marks(sum) returns marks {
    status_start = plain.size - (sum_columns(sum).1.size + marks.size + 1)
    longer.bytes == plain.bytes[..status_start] + columns.bytes + plain.bytes[status_start..]
  }
}

fn sums_heading(with_peak: Bool) -> Text {
  peak = if with_peak { peak_columns("PEAK", "AT") } else { "" }
  sum_line("FROM", "UNTIL", "REQUESTS", peak + "STATUS")
}

pub fn sums_table(rows: [Sum], with_peak: Bool) -> Text {
  claim result
    == sums_heading(with_peak).bytes + rows.flat_map(sum => format_sum(sum, with_peak).bytes)

  var text = sums_heading(with_peak)
  for sum in rows { text.add(format_sum(sum, with_peak)) }
  text
}

fn format_csv_marks(sum: Sum) -> Text { sum.marks.map(mark => mark.words).join(";") }

// There's no ">=" here, and the status only tells of minutes that weren't counted. So the peak is
// left out if a counted minute may have been busier.
pub fn format_csv_peak(sum: Sum) -> Text {
  claim if sum.peak is some(peak) and not sum.has_lost_minutes {
    result == ",{peak.requests},{format_time(peak.time)}"
  } else {
    result == ",,"
  }

  peak = sum.peak else return ",,"
  if sum.has_lost_minutes { return ",," }
  ",{peak.requests},{format_time(peak.time)}"
}

// No field can have a comma or a quote in it, so none is quoted.
fn format_csv_row(sum: Sum, with_peak: Bool) -> Text {
  // --peak puts its fields at the end, and changes nothing else.
  claim result
    == "{format_time(sum.span.start)},{format_time(sum.span.end)},".bytes
      + sum_fields(sum)
      + ",".bytes
      + format_csv_marks(sum).bytes
      + (if with_peak { format_csv_peak(sum).bytes } else { [] })
      + "\n".bytes

  length = sum.span.minutes()
  (requests, status) = if sum.minutes == 0 {
    ("", "no data")
  } else {
    ("{sum.requests}", if sum.minutes < length { "partial" } else { "complete" })
  }

  (from, until) = (format_time(sum.span.start), format_time(sum.span.end))
  marks = format_csv_marks(sum)
  peak = if with_peak { format_csv_peak(sum) } else { "" }
  "{from},{until},{requests},{sum.minutes},{length},{status},{marks}{peak}\n"
}

fn csv_header(with_peak: Bool) -> Text {
  peak = if with_peak { ",peak,peak_at" } else { "" }
  "from,until,requests,counted_minutes,minutes,status,marks{peak}\n"
}

pub fn sums_csv(rows: [Sum], with_peak: Bool) -> Text {
  claim result
    == csv_header(with_peak).bytes + rows.flat_map(sum => format_csv_row(sum, with_peak).bytes)

  var text = csv_header(with_peak)
  for sum in rows { text.add(format_csv_row(sum, with_peak)) }
  text
}

fn ring_line(from: Str, requests: Str, status: Str) -> Text {
  "{from.pad_end(17)}  {requests.pad_start(10)}  {status}\n"
}

fn format_slot(period: Period, slot: Slot) -> Text {
  // Only a live slot has a number.
  claim match slot {
    :live(total) =>
      ends_with_columns(result, requests_column(period, total), status_column(period, total))
    :stale(earlier) =>
      ends_with_columns(result, "-", "stale, left from ".bytes + format_time(earlier.start()).bytes)
    :unused => ends_with_columns(result, "-", "unused")
    :damaged => ends_with_columns(result, "-", "damaged")
  }

  from = format_time(period.start())
  match slot {
    :live(total) => ring_line(from, format_requests(period, total), format_coverage(period, total))
    :stale(earlier) => ring_line(from, no_value, "stale, left from {format_time(earlier.start())}")
    :unused => ring_line(from, no_value, "unused")
    :damaged => ring_line(from, no_value, "damaged")
  }
}

pub fn ring_table(ring: [(Period, Slot)]) -> Text {
  claim result
    == ring_line("FROM", "REQUESTS", "STATUS").bytes
      + ring.flat_map(((period, slot)) => format_slot(period, slot).bytes)

  var text = ring_line("FROM", "REQUESTS", "STATUS")
  for (period, slot) in ring { text.add(format_slot(period, slot)) }
  text
}

pub fn summary(file: StatsFile, audit: Audit) -> Text {
  claim result.ends_with(
    "totals that disagree between rings: {audit.disagreements.size}\n".bytes
      + "live slots that differ from the old reader: {audit.mismatches.size}\n".bytes
  )

  var updated = if file.was_updated() { format_time(file.newest(:minute).start()) } else { "never" }
  if audit.missing_update is not none { updated.add(", missing from the minute ring") }

  var text = "last update: {updated}\n"
  for resolution in Resolution.all {
    text.add("{resolution.name} slots: {count_slots(file.ring(resolution))}\n")
  }

  text.add("totals that disagree between rings: {audit.disagreements.size}\n")
  text.add("live slots that differ from the old reader: {audit.mismatches.size}\n")
  text
}

fn count_slots(ring: [(Period, Slot)]) -> Text {
  claim result
    == "{ring.count(((_, slot)) => slot is :live(_))} live, ".bytes
      + "{ring.count(((_, slot)) => slot is :stale(_))} stale, ".bytes
      + "{ring.count(((_, slot)) => slot is :unused)} unused, ".bytes
      + "{ring.count(((_, slot)) => slot is :damaged)} damaged".bytes

  var live = 0, stale = 0, unused = 0, damaged = 0
  for (_, slot) in ring {
    match slot {
      :live(_) => live += 1
      :stale(_) => stale += 1
      :unused => unused += 1
      :damaged => damaged += 1
    }
  }

  "{live} live, {stale} stale, {unused} unused, {damaged} damaged"
}

// Returns a line for each problem.
pub fn problems(audit: Audit) -> List<Text> {
  claim result.size
    == audit.damaged.size
      + audit.disagreements.size
      + audit.mismatches.size
      + if audit.missing_update is none { 0 } else { 1 }

  var lines = List<Text>()
  if audit.missing_update is some(minute) { lines.push(describe_missing_update(minute)) }
  lines
    + audit.damaged.map(period => "{format_period(period)} is damaged")
    + audit.disagreements.map(describe_disagreement)
    + audit.mismatches.map(describe_mismatch)
}

fn describe_missing_update(minute: Period) -> Text {
  "the header's last update, {format_time(minute.start())}, is missing from the minute ring"
}

fn describe_disagreement(found: Disagreement) -> Text {
  stated = format_amount(found.total.requests, found.total.minutes)
  var finer = format_amount(found.finer.requests, found.finer.minutes)
  if found.finer.unknown_minutes > 0 {
    finer.add(", with {found.finer.unknown_minutes} more unknown")
  }

  "{format_period(found.period)} counts {stated}, but finer rings count {finer}"
}

fn describe_mismatch(found: Mismatch) -> Text {
  stated = format_amount(found.total.requests, found.total.minutes)
  old_reading = match found.old_row {
    some(row) => "{format_amount(row.requests, row.minutes)} at time {row.start_seconds}"
    none => "no such row"
  }

  "{format_period(found.period)} counts {stated}, but the old reader has {old_reading}"
}
