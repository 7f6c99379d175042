import ./fixtures { History, Sample, at, steady }

const clean = Audit { missing_update: none, damaged: [], disagreements: [], mismatches: [] }

fn audit_of(sample: Sample) -> Audit { Audit.of(sample.file(), sample.image) }

test "every live slot matches the real old reader" (history: History) {
  expect audit_of(history.play().0) == clean
}

test "a damaged slot is reported once, in any ring" {
  resolution = each(Resolution.all)
  var sample = steady()
  sample.damage(resolution, at(5, 9, 15))
  expect audit_of(sample)
    == Audit { ..clean, damaged: [Period.containing(resolution, at(5, 9, 15))] }
}

type Slip = time | minutes | requests | missing_row

test "any difference from the old reader is reported" {
  sample = steady()
  var rows = Legacy.read_ring(sample.image, :minute)
  match each(Slip.all) {
    :time => rows[119].start_seconds += 1
    :minutes => rows[119].minutes += 1
    :requests => rows[119].requests += 1
    :missing_row => rows.truncate(119)
  }

  expect compare(sample.file().ring(:minute), rows).map(found => found.period.start())
    == [at(5, 10, 29)]
}

test "the audit asks the old reader for every ring, and keeps what differs" {
  for _ in Resolution.all { Legacy.read_ring.answer_next([]) }
  mismatches = audit_of(steady()).mismatches
  expect Resolution.all.map(ring => mismatches.count(found => found.period.resolution == ring))
    == [120, 30, 3]
}
