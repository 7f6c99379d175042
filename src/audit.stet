// Collects all that's wrong with a file, including any live slot that the old reader reads
// differently.
import ./legacy { Legacy, OldRow }
import ./periods { Period, Resolution }
import ./reconcile { Disagreement }
import ./slots { Slot, Tally }
import ./stats_file { StatsFile }

pub data Mismatch { period: Period, total: Tally, old_row: OldRow? }

pub data Audit {
  damaged: List<Period>,
  disagreements: List<Disagreement>,
  mismatches: List<Mismatch>,
}

// `image` is the bytes that `file` was parsed from, so both readers see the same update.
pub fn Audit.of(file: StatsFile, image: [u8]) -> Audit {
  var damaged = List<Period>(), mismatches = List<Mismatch>()
  for resolution in Resolution.all {
    ring = file.ring(resolution)
    for (period, slot) in ring {
      if slot is :damaged { damaged.push(period) }
    }

    mismatches.append(compare(ring, Legacy.read_ring(image, resolution)))
  }

  Audit { damaged, disagreements: reconcile.disagreements(file), mismatches }
}

fn compare(ring: [(Period, Slot)], old_rows: [OldRow]) -> List<Mismatch> {
  // Nothing is reported exactly when every live slot has the old reader's time and numbers.
  claim result.is_empty() == every index in 0..ring.size {
    if ring[index] is (period, :live(total)) {
      index < old_rows.size
        and old_rows[index].start_seconds == period.start() * 60
        and old_rows[index].minutes == total.minutes
        and old_rows[index].requests == total.requests
    }
  }

  var mismatches = List<Mismatch>()
  for index, (period, slot) in ring {
    :live(total) = slot else continue
    old_row = old_rows.get(index)
    expected = OldRow {
      start_seconds: period.start() * 60,
      minutes: u32(total.minutes),
      requests: u64(total.requests),
    }

    if old_row != expected { mismatches.push(Mismatch { period, total, old_row }) }
  }

  mismatches
}
