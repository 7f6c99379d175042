// Stitches the three rings into one history.
import ./agreement { disagrees, known_below }
import ./audit { Audit }
import ./marks { Marker, Marks }
import ./periods { Number, Period, Resolution }
import ./reconcile
import ./slots { Slot, Tally }
import ./stats_file { StatsFile }

// A total can only be given for a whole period, and a gap has no number at all.
pub type Row = total(Period, Tally) | gap(start: Int, end: Int, marks: Marks)

pub fn Row.start(self) -> Int {
  match self {
    :total(period, _) => period.start()
    :gap(start, _, _) => start
  }
}

pub fn Row.end(self) -> Int {
  match self {
    :total(period, _) => period.end()
    :gap(_, end, _) => end
  }
}

// The claims about overlaps are worded in these terms, so a slip in one would change them too.
pub proof fn a_row_spans_all_that_it_stands_for(row: Row) {
  claim match row {
    :total(period, _) => row.start() == period.start() and row.end() == period.end()
    :gap(start, end, _) => row.start() == start and row.end() == end
  }
}

spec fn is_trusted(file: StatsFile, period: Period) -> Bool {
  file.is_live(period) and not disagrees(file, period)
}

// It counted minutes that the finer rings have lost.
spec fn is_needed(file: StatsFile, period: Period) -> Bool {
  is_trusted(file, period)
    and file.slot(period) is some(:live(total))
    and total.minutes > known_below(file, period).minutes
}

pub proof fn a_live_minute_is_needed(file: StatsFile, period: Period) {
  require period.resolution == :minute and file.is_live(period)
  claim is_needed(file, period)
}

// No request is lost by showing the finer data in place of a total that isn't needed.
pub proof fn finer_data_adds_up_to_what_it_replaces(file: StatsFile, period: Period) {
  require is_trusted(file, period) and not is_needed(file, period)
  claim file.slot(period) is some(:live(total))
    and total.minutes == known_below(file, period).minutes
    and total.requests == known_below(file, period).requests
}

// Returns a period's total if it should be shown in place of anything finer. That's when the finer
// rings don't contradict it, and have lost some of the minutes that it counted.
fn needed_total(file: StatsFile, period: Period) -> Tally? {
  claim (result is not none) == is_needed(file, period)
  claim if result is some(total) { file.slot(period) == Slot.live(total) }

  some(:live(total)) = file.slot(period) else return none
  finer = reconcile.finer_evidence(file, period)
  if finer.agrees_with(total) and total.minutes > finer.minutes { total } else { none }
}

fn total_starting_at(file: StatsFile, time: Int, resolution: Resolution) -> Row? {
  period = Period.containing(resolution, time)
  if period.start() != time { return none }
  Row.total(period, try needed_total(file, period))
}

spec fn has_no_overlap(rows: [Row]) -> Bool {
  every later in 0..rows.size {
    rows[later].start() < rows[later].end()
      and every earlier in 0..later { rows[earlier].end() <= rows[later].start() }
  }
}

spec fn is_unbroken(rows: [Row]) -> Bool {
  every index in 1..rows.size { rows[index - 1].end() == rows[index].start() }
}

spec fn keeps_live_minutes(file: StatsFile, rows: [Row], until: Int) -> Bool {
  every number: Number {
    if number < until and file.is_live(Period { resolution: :minute, number }) {
      rows.size > 0
        and rows[0].start() <= number < rows[rows.size - 1].end()
        and every row in rows {
          if row is :gap(start, end, _) { not (start <= number < end) }
        }
    }
  }
}

spec fn is_inside_a_total(period: Period, rows: [Row]) -> Bool {
  any row in rows {
    row is :total(outer, _) and outer.start() <= period.start() and period.end() <= outer.end()
  }
}

spec fn keeps_needed_totals(file: StatsFile, rows: [Row], until: Int) -> Bool {
  every period: Period {
    if period.start() < until and is_needed(file, period) { is_inside_a_total(period, rows) }
  }
}

// Returns the rows from the oldest total that can be trusted to the last update.
pub fn assemble(file: StatsFile, findings: Audit) -> List<Row> {
  // No moment is covered twice, and none is skipped.
  claim has_no_overlap(result) and is_unbroken(result)

  // Nothing is invented: each total is the one in its own period's live slot.
  claim every row in result {
    if row is :total(period, total) { file.slot(period) == Slot.live(total) }
  }

  // An outage is never passed off as traffic: a total that spans one admits to missing minutes.
  claim every row in result {
    if row is :total(period, total) {
      total.minutes < period.resolution.minutes or reconcile.has_no_outage(file, period)
    }
  }

  // Every live minute is inside the timeline, and not in a gap.
  claim keeps_live_minutes(file, result, file.end())

  // A total that disagrees is left out, and so is one that would hide finer data for no gain.
  claim every row in result {
    if row is :total(period, _) { is_needed(file, period) }
  }

  // Every total that's needed is shown, by itself or as part of a coarser one that's needed too.
  claim every period: Period {
    if is_needed(file, period) { is_inside_a_total(period, result) }
  }

  // It starts with a total, and reaches the last update.
  claim if result.size > 0 {
    result[0] is :total(_, _) and result[result.size - 1].end() >= file.end()
  }

  // No outage is shown after that, and a gap is only split where its marks change.
  claim every row in result {
    if row is :gap(_, end, _) { end <= file.end() }
  }

  claim every index in 1..result.size {
    if result[index - 1] is :gap(_, _, earlier) and result[index] is :gap(_, _, later) {
      earlier != later
    }
  }

  claim terminates

  marker = Marker.of(findings)
  var rows = List<Row>(), time = file.start()
  while time < file.end() {
    invariant has_no_overlap(rows) and is_unbroken(rows)
    invariant every row in rows { row.end() <= time }
    invariant keeps_live_minutes(file, rows, time)
    invariant keeps_needed_totals(file, rows, time)

    // The prover can do without this one, but then takes several times as long.
    invariant every row in rows {
      if row is :total(period, total) {
        file.slot(period) == Slot.live(total) and is_needed(file, period)
      }
    }

    invariant if rows.size > 0 {
      rows[0] is :total(_, _) and rows[rows.size - 1] is :total(_, _)
    }

    next = total_starting_at(file, time, :day)
      else total_starting_at(file, time, :hour)
      else total_starting_at(file, time, :minute)

    if next is some(row) {
      add_gap_until(edit rows, time, marker, is_last: false)
      rows.push(row)
      time = row.end()
    } else {
      time += 1
    }
  }

  add_gap_until(edit rows, time, marker, is_last: true)
  rows
}

// Adds a row for each stretch of the gap that has the same marks.
fn add_gap_until(edit rows: List<Row>, end: Int, marker: Marker, is_last: Bool) {
  var start = rows.last()?.end() else return
  while start < end {
    (marks, until) = marker.first_stretch(start, end, is_last)
    rows.push(:gap(start, until, marks))
    start = until
  }
}
