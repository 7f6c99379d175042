// Stitches the three rings into one history.
import ./audit { Audit }
import ./marks { Marker, Marks, is_inside_a_disagreement }
import ./periods { Number, Period, Resolution }
import ./slots { Slot }
import ./stats_file { StatsFile }
import ./totals { Total, admits_any_outage, is_needed }

// A total can only be given for a whole period, and a gap has no number at all.
pub type TimelineRow = total(Total, Marks) | gap(start: Int, end: Int, marks: Marks)

pub fn TimelineRow.start(self) -> Int {
  match self {
    :total(total, _) => total.period.start()
    :gap(start, _, _) => start
  }
}

pub fn TimelineRow.end(self) -> Int {
  match self {
    :total(total, _) => total.period.end()
    :gap(_, end, _) => end
  }
}

// The claims about overlaps are worded in these terms, so a slip in one would change them too.
pub proof fn a_row_spans_all_that_it_stands_for(row: TimelineRow) {
  claim match row {
    :total(total, _) => row.start() == total.period.start() and row.end() == total.period.end()
    :gap(start, end, _) => row.start() == start and row.end() == end
  }
}

pub spec fn has_no_overlap(rows: [TimelineRow]) -> Bool {
  every later in 0..rows.size {
    rows[later].start() < rows[later].end()
      and every earlier in 0..later { rows[earlier].end() <= rows[later].start() }
  }
}

spec fn is_unbroken(rows: [TimelineRow]) -> Bool {
  every index in 1..rows.size { rows[index - 1].end() == rows[index].start() }
}

spec fn keeps_live_minutes(file: StatsFile, rows: [TimelineRow], until: Int) -> Bool {
  every number: Number {
    if number < until and file.is_live(Period { resolution: :minute, number }) {
      rows.size > 0
        and rows[0].start() <= number < rows[rows.size - 1].end()
        and every row in rows {
          if row is :gap(start, end, _) { not (start <= number < end) }
        }
    }
  }
}

pub spec fn is_inside_a_total(period: Period, rows: [TimelineRow]) -> Bool {
  any row in rows { row is :total(total, _) and period.is_inside(total.period) }
}

spec fn keeps_needed_totals(file: StatsFile, rows: [TimelineRow], until: Int) -> Bool {
  every period: Period {
    if period.start() < until and is_needed(file, period) { is_inside_a_total(period, rows) }
  }
}

// A gap has the marks of every one of its minutes. A total can only be disputed.
spec fn TimelineRow.has_due_marks(self, findings: Audit, is_last: Bool) -> Bool {
  match self {
    :gap(start, end, marks) => every time in start..end { marks.are_due(findings, time, is_last) }
    :total(total, marks) => marks
      == Marks { is_disputed: is_inside_a_disagreement(findings, total.period) }
  }
}

spec fn has_no_total_from(rows: [TimelineRow], first: Int) -> Bool {
  every index, row in rows { index < first or row is :gap(_, _, _) }
}

spec fn has_no_needless_split(rows: [TimelineRow]) -> Bool {
  every index in 1..rows.size {
    if rows[index - 1] is :gap(_, _, earlier) and rows[index] is :gap(_, _, later) {
      earlier != later
    }
  }
}

// Returns the rows from the oldest total that can be trusted to the last update.
pub fn assemble(file: StatsFile, findings: Audit) -> List<TimelineRow> {
  // No moment is covered twice, and none is skipped.
  claim has_no_overlap(result) and is_unbroken(result)

  // Nothing is invented: each total is the one in its own period's live slot.
  claim every row in result {
    if row is :total(total, _) { file.slot(total.period) == Slot.live(total.tally) }
  }

  // An outage is never passed off as traffic: a total that spans one admits to missing minutes.
  claim every row in result {
    if row is :total(total, _) { admits_any_outage(file, total) }
  }

  // Every live minute is inside the timeline, and not in a gap.
  claim keeps_live_minutes(file, result, file.end())

  // A total that disagrees is left out, and so is one that would hide finer data for no gain.
  claim every row in result {
    if row is :total(total, _) { is_needed(file, total.period) }
  }

  // Every total that's needed is shown, by itself or as part of a coarser one that's needed too.
  claim every period: Period {
    if is_needed(file, period) { is_inside_a_total(period, result) }
  }

  // It starts with a total, and reaches the last update.
  claim if result.size > 0 {
    result[0] is :total(_, _) and result[result.size - 1].end() >= file.end()
  }

  // No outage is shown after that.
  claim every row in result {
    if row is :gap(_, end, _) { end <= file.end() }
  }

  // Each total, and each minute of a gap, has the marks that the problems call for. A gap is only
  // split where they change.
  claim every index, row in result {
    row.has_due_marks(findings, has_no_total_from(result, index))
  }

  claim has_no_needless_split(result)

  claim terminates

  marker = Marker.of(findings)
  var rows = List<TimelineRow>(), time = file.start()
  while time < file.end() {
    invariant has_no_overlap(rows) and is_unbroken(rows)
    invariant every row in rows { row.end() <= time }
    invariant keeps_live_minutes(file, rows, time)
    invariant keeps_needed_totals(file, rows, time)
    invariant every row in rows { row.has_due_marks(findings, is_last: false) }
    invariant time <= file.end() or (rows.size > 0 and rows[rows.size - 1].end() == time)
    invariant every row in rows {
      if row is :gap(_, end, _) { end <= file.end() }
    }

    // The prover can do without this one, but then takes several times as long.
    invariant every row in rows {
      if row is :total(total, _) {
        file.slot(total.period) == Slot.live(total.tally)
          and is_needed(file, total.period)
          and admits_any_outage(file, total)
      }
    }

    invariant if rows.size > 0 {
      rows[0] is :total(_, _) and rows[rows.size - 1] is :total(_, _)
    }

    if Total.starting_at(file, time, limit: none) is some(total) {
      add_gap_until(edit rows, time, marker, is_last: false)
      rows.push(:total(total, Marks { is_disputed: marker.disputes_total(total.period) }))
      time = total.period.end()
    } else {
      time += 1
    }
  }

  add_gap_until(edit rows, time, marker, is_last: true)
  rows
}

// Nobody can take lost data for downtime: an unmarked gap shares no minute with a reported period.
pub proof fn a_plain_gap_hides_no_problem(file: StatsFile, findings: Audit, period: Period) {
  require findings.damaged.has(period)
    or any found in findings.disagreements { found.period == period }
  claim every row in assemble(file, findings) {
    if row is :gap(start, end, marks) and marks == (Marks {}) {
      end <= period.start() or period.end() <= start
    }
  }

  prove every row in assemble(file, findings) {
    first_shared = max(row.start(), period.start())
    if row is :gap(_, end, marks) and first_shared < end {
      marks.are_due(findings, first_shared, true) or marks.are_due(findings, first_shared, false)
    }
  }
}

// Nor is doubt cast on an outage in a healthy file.
pub proof fn only_a_problem_marks_a_gap(file: StatsFile, findings: Audit) {
  require findings.damaged.is_empty()
    and findings.disagreements.is_empty()
    and findings.missing_update is none
  claim every row in assemble(file, findings) {
    if row is :gap(_, _, marks) { marks == Marks {} }
  }

  prove every row in assemble(file, findings) {
    if row is :gap(start, _, marks) {
      marks.are_due(findings, start, true) or marks.are_due(findings, start, false)
    }
  }
}

// The rows are those `before`, and then gaps that have their marks and end by `end`.
spec fn only_adds_gaps(
  rows: [TimelineRow],
  before: [TimelineRow],
  end: Int,
  findings: Audit,
  is_last: Bool,
) -> Bool {
  rows.size >= before.size
    and (every index, row in before { rows[index] == row })
    and every index in before.size..rows.size {
      rows[index] is :gap(from, until, _)
        and before.size > 0
        and before[before.size - 1].end() <= from < until <= end
        and rows[index].has_due_marks(findings, is_last)
    }
}

// Adds a row for each stretch of the gap that has the same marks.
fn add_gap_until(edit rows: List<TimelineRow>, end: Int, marker: Marker, is_last: Bool) {
  proved require has_no_overlap(rows) and is_unbroken(rows) and has_no_needless_split(rows)
  proved require if rows.size > 0 {
    rows[rows.size - 1] is :total(_, _) and rows[rows.size - 1].end() <= end
  }

  claim has_no_overlap(rows) and is_unbroken(rows) and has_no_needless_split(rows)
  claim only_adds_gaps(rows, old rows, end, marker.findings, is_last)
  claim if rows.size > 0 { rows[rows.size - 1].end() == end }
  claim terminates

  var start = rows.last()?.end() else return
  while start < end {
    invariant rows.size > 0 and rows[rows.size - 1].end() == start <= end
    invariant if start < end and rows[rows.size - 1] is :gap(_, _, earlier) {
      not earlier.are_due(marker.findings, start, is_last)
    }

    (marks, until) = marker.first_stretch(start, end, is_last)
    rows.push(:gap(start, until, marks))
    start = until
  }
}
