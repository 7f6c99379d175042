// Shows that a cover's few uncovered minutes and the audit are enough to find a row's marks.
part of report

spec fn has_only_live_totals(file: StatsFile, history: [TimelineRow]) -> Bool {
  every row in history {
    if row is :total(total) { file.is_live(total.period) }
  }
}

proof fn samples_have_all_marks(
  file: StatsFile,
  history: [TimelineRow],
  span: Span,
  samples: [Int],
) {
  require has_only_live_totals(file, history)
  require cover.stand_for_uncovered(samples, file, span, span.end)
  claim every mark: Mark {
    if mark is :too_coarse | :damaged {
      (any time in span.start..span.end { mark.is_due_at(file, history, span, time) })
        == any sample in samples { mark.is_due_at(file, history, span, sample) }
    }
  }
}

proof fn findings_mark_as_the_file_does(file: StatsFile, findings: Audit) {
  require findings.is_of(file)
  claim every time: Int {
    marks.is_damaged_at(findings, time) == is_in_damage(file, time)
  }

  claim every time: Int {
    marks.disagrees_at(findings, time) == is_in_dispute(file, time)
  }
}
