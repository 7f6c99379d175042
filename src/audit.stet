// Collects all that's wrong with a file, including any live slot that the old reader reads
// differently.
import ./claims/agreement
import ./legacy { Legacy, OldRow }
import ./periods { Period, Resolution }
import ./reconcile { Disagreement }
import ./slots { Slot, Tally }
import ./stats_file { StatsFile }

pub data Mismatch { period: Period, total: Tally, old_row: OldRow? }

pub data Audit {
  missing_update: Period?,
  damaged: List<Period>,
  disagreements: List<Disagreement>,
  mismatches: List<Mismatch>,
}

spec fn matches(ring: [(Period, Slot)], old_rows: [OldRow]) -> Bool {
  every index in 0..ring.size {
    if ring[index] is (period, :live(total)) {
      index < old_rows.size
        and old_rows[index].start_seconds == period.start() * 60
        and old_rows[index].minutes == total.minutes
        and old_rows[index].requests == total.requests
    }
  }
}

// It has exactly the file's damage, its disagreements and its missing update.
pub spec fn Audit.is_of(self, file: StatsFile) -> Bool {
  (@missing_update is not none) == file.is_update_missing() and every period: Period {
    @damaged.has(period) == (file.slot(period) == Slot.damaged)
      and agreement.disagrees(file, period)
        == any found in @disagreements { found.period == period }
  }
}

// `image` is the bytes that `file` was parsed from, so both readers see the same update.
pub fn Audit.of(file: StatsFile, image: [u8]) -> Audit {
  claim if succeeds { result.is_of(file) }

  // Each disagreement keeps the numbers that it was found with.
  claim if succeeds { result.disagreements == reconcile.disagreements(file) }

  // The old reader reads each ring of the same bytes, and no difference is dropped or made up.
  claim before Legacy.read_ring(bytes, _) { bytes == image }
  claim if succeeds {
    every ring in Resolution.all {
      any Legacy.read_ring(_, asked) returned _ { asked == ring }
    }
  }

  claim if succeeds {
    result.mismatches.is_empty()
      == every Legacy.read_ring(_, ring) returned rows { matches(file.ring(ring), rows) }
  }

  var damaged = List<Period>(), mismatches = List<Mismatch>()
  for position, resolution in Resolution.all {
    invariant every period: Period {
      damaged.has(period)
        == (Int(period.resolution) < position and file.slot(period) == Slot.damaged)
    }

    ring = file.ring(resolution)
    prove every period: Period {
      if period.resolution == resolution and file.slot(period) == Slot.damaged {
        ring[period.number - file.oldest(resolution).number] == (period, Slot.damaged)
      }
    }

    damaged.append(damaged_periods(ring))
    mismatches.append(compare(ring, Legacy.read_ring(image, resolution)))
  }

  Audit {
    missing_update: file.missing_update(),
    damaged,
    disagreements: reconcile.disagreements(file),
    mismatches,
  }
}

fn damaged_periods(ring: [(Period, Slot)]) -> List<Period> {
  claim every period: Period { result.has(period) == ring.has((period, Slot.damaged)) }

  ring.filter_map(((period, slot)) => if slot is :damaged { period } else { none })
}

fn compare(ring: [(Period, Slot)], old_rows: [OldRow]) -> List<Mismatch> {
  // Nothing is reported exactly when every live slot has the old reader's time and numbers.
  claim result.is_empty() == matches(ring, old_rows)

  var mismatches = List<Mismatch>()
  for index, (period, slot) in ring {
    :live(total) = slot else continue
    old_row = old_rows.get(index)
    expected = OldRow {
      start_seconds: period.start() * 60,
      minutes: u32(total.minutes),
      requests: u64(total.requests),
    }

    if old_row != expected { mismatches.push(Mismatch { period, total, old_row }) }
  }

  mismatches
}
