import ./legacy { OldRow }
import ./reconcile { Evidence }

test "each kind of problem has a line" {
  period = Period { resolution: :hour, number: 25 }
  total = Tally { minutes: 60, requests: 7 }
  findings = Audit {
    missing_update: Period { resolution: :minute, number: 1559 },
    damaged: [period],
    disagreements: [
      Disagreement {
        period,
        total,
        finer: Evidence { minutes: 1, requests: 8, unknown_minutes: 59 },
      },
    ],
    mismatches: [
      Mismatch {
        period,
        total,
        old_row: OldRow { start_seconds: 90_000, minutes: 60, requests: 9 },
      },
      Mismatch { period, total, old_row: none },
    ],
  }

  expect problems(findings).map(line => line.trim_prefix("hour 1970-01-02T01:00Z ")) == [
    "the header's last update, 1970-01-02T01:59Z, is missing from the minute ring",
    "is damaged",
    "counts 7 in 60 minutes, but finer rings count 8 in 1 minute, with 59 more unknown",
    "counts 7 in 60 minutes, but the old reader has 9 in 60 minutes at time 90000",
    "counts 7 in 60 minutes, but the old reader has no such row",
  ]
}
