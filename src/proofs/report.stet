// Shows that a cover's few uncovered minutes and the audit are enough to find a row's marks.
part of report

spec fn has_only_live_totals(file: StatsFile, history: [TimelineRow]) -> Bool {
  every row in history {
    if row is :total(total, _) { file.is_live(total.period) }
  }
}

proof fn samples_have_all_marks(
  file: StatsFile,
  history: [TimelineRow],
  span: Span,
  samples: [Int],
) {
  require has_only_live_totals(file, history)
  require cover.stand_for_uncovered(samples, file, span, span.end)
  claim due_marks(file, history, span).is_too_coarse
    == any sample in samples { calls_for_too_coarse(file, history, span, sample) }
  claim due_marks(file, history, span).is_damaged
    == any sample in samples { calls_for_damaged(file, span, sample) }
}

proof fn findings_mark_as_the_file_does(file: StatsFile, findings: Audit) {
  require findings.is_of(file)
  claim every time: Int {
    marks.is_damaged_at(findings, time) == is_in_damage(file, time)
  }

  claim every time: Int {
    marks.disagrees_at(findings, time) == is_in_dispute(file, time)
  }
}
