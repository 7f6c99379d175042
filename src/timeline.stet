// Stitches the three rings into one history.
import ./periods { Number, Period, Resolution }
import ./reconcile
import ./slots { Slot, Tally }
import ./stats_file { StatsFile }

// A total can only be given for a whole period, and a gap has no number at all.
pub type Row = total(Period, Tally) | gap(start: Int, end: Int)

pub fn Row.start(self) -> Int {
  match self {
    :total(period, _) => period.start()
    :gap(start, _) => start
  }
}

pub fn Row.end(self) -> Int {
  match self {
    :total(period, _) => period.end()
    :gap(_, end) => end
  }
}

// Returns a period's total if it should be shown in place of anything finer. That's when the finer
// rings don't contradict it, and have lost some of the minutes that it counted.
fn needed_total(file: StatsFile, period: Period) -> Tally? {
  some(:live(total)) = file.slot(period) else return none
  finer = reconcile.finer_evidence(file, period)
  if finer.agrees_with(total) and total.minutes > finer.minutes { total } else { none }
}

fn total_starting_at(file: StatsFile, time: Int, resolution: Resolution) -> Row? {
  period = Period.containing(resolution, time)
  if period.start() != time { return none }
  Row.total(period, try needed_total(file, period))
}

spec fn has_no_overlap(rows: [Row]) -> Bool {
  every later in 0..rows.size {
    rows[later].start() < rows[later].end()
      and every earlier in 0..later { rows[earlier].end() <= rows[later].start() }
  }
}

spec fn is_unbroken(rows: [Row]) -> Bool {
  every index in 1..rows.size { rows[index - 1].end() == rows[index].start() }
}

spec fn keeps_live_minutes(file: StatsFile, rows: [Row], until: Int) -> Bool {
  every number: Number {
    if number < until and file.is_live(Period { resolution: :minute, number }) {
      rows.size > 0
        and rows[0].start() <= number < rows[rows.size - 1].end()
        and every row in rows {
          if row is :gap(start, end) { not (start <= number < end) }
        }
    }
  }
}

// Returns the rows from the oldest total that can be trusted to the last update.
pub fn assemble(file: StatsFile) -> List<Row> {
  // No moment is covered twice, and none is skipped.
  claim has_no_overlap(result) and is_unbroken(result)

  // Nothing is invented: each total is the one in its own period's live slot.
  claim every row in result {
    if row is :total(period, total) { file.slot(period) == Slot.live(total) }
  }

  // An outage is never passed off as traffic: a total that spans one admits to missing minutes.
  claim every row in result {
    if row is :total(period, total) {
      total.minutes < period.resolution.minutes or reconcile.has_no_outage(file, period)
    }
  }

  // Every live minute is inside the timeline, and not in a gap.
  claim keeps_live_minutes(file, result, file.end())

  var rows = List<Row>(), time = file.start()
  while time < file.end() {
    invariant has_no_overlap(rows) and is_unbroken(rows)
    invariant every row in rows { row.end() <= time }
    invariant keeps_live_minutes(file, rows, time)

    next = total_starting_at(file, time, :day)
      else total_starting_at(file, time, :hour)
      else total_starting_at(file, time, :minute)

    if next is some(row) {
      add_gap_until(edit rows, time)
      rows.push(row)
      time = row.end()
    } else {
      time += 1
    }
  }

  add_gap_until(edit rows, time)
  rows
}

fn add_gap_until(edit rows: List<Row>, time: Int) {
  if rows.last() is some(last) and last.end() < time { rows.push(:gap(last.end(), time)) }
}
