// The marks that say why to doubt a row of the timeline or of a report, and the lookups that find
// which of them a file's problems call for.
import ./audit { Audit }
import ./periods { Period, covers }
import ./spans { Span }

// A gap with no mark is an outage.
pub data Marks {
  is_too_coarse: Bool = false,       // Only a report's row can have this one,
  is_outside_history: Bool = false,  // or this one.
  is_damaged: Bool = false,
  is_disputed: Bool = false,
}

pub spec fn is_damaged_at(findings: Audit, time: Int) -> Bool {
  any period in findings.damaged { period.start() <= time < period.end() }
}

pub spec fn disagrees_at(findings: Audit, time: Int) -> Bool {
  any found in findings.disagreements { found.period.start() <= time < found.period.end() }
}

pub spec fn is_inside_a_disagreement(findings: Audit, period: Period) -> Bool {
  any found in findings.disagreements { found.period != period and period.is_inside(found.period) }
}

// Whether these are the marks for a minute of a gap. Throughout this module, `is_last` says that
// it's the gap after the timeline's last total.
pub spec fn Marks.are_due(self, findings: Audit, time: Int, is_last: Bool) -> Bool {
  self == Marks {
    is_damaged: is_damaged_at(findings, time),
    is_disputed: disagrees_at(findings, time) or (is_last and findings.missing_update is not none),
  }
}

spec fn has_edges_of(edges: [Int], period: Period) -> Bool {
  edges.has(period.start()) and edges.has(period.end())
}

// An audit's problems, arranged to be looked up by time.
pub type Marker {
  pub readonly findings: read Audit,
  damaged: Set<Period>,
  disagreeing: Set<Period>,
  edges: List<Int>,  // Where those periods start and end.
}
  claim every period: Period { @damaged.has(period) == @findings.damaged.has(period) }
  claim every period: Period {
    @disagreeing.has(period) == any found in @findings.disagreements { found.period == period }
  }
  claim @edges.is_sorted()
  claim every period in @findings.damaged { has_edges_of(@edges, period) }
  claim every found in @findings.disagreements { has_edges_of(@edges, found.period) }

pub fn Marker.of(findings: Audit) -> Marker {
  claim result.findings == findings

  disagreeing = findings.disagreements.map(found => found.period)
  Marker {
    findings,
    damaged: Set.of(findings.damaged),
    disagreeing: Set.of(disagreeing),
    edges: edges_of(findings.damaged + disagreeing),
  }
}

fn edges_of(reported: [Period]) -> List<Int> {
  claim result.is_sorted()
  claim every period in reported { has_edges_of(result, period) }

  (reported.map(period => period.start()) + reported.map(period => period.end())).sorted()
}

pub fn Marker.is_damaged(self, time: Int) -> Bool {
  claim result == is_damaged_at(@findings, time)

  covers(@damaged, time)
}

// A gap, a timeline total and a report's row each have their own rule for "disputed", and these are
// the three.

// A gap's minute is disputed if it's inside a total that disagrees. If the last update is missing,
// so is the whole of the last gap.
fn Marker.disputes_gap(self, time: Int, is_last: Bool) -> Bool {
  covers(@disagreeing, time) or (is_last and @findings.missing_update is not none)
}

// A timeline total is disputed if it's inside a coarser one that disagrees. A finer one doesn't
// dispute it, and nor does a missing last update.
pub fn Marker.disputes_total(self, period: Period) -> Bool {
  claim result == is_inside_a_disagreement(@findings, period)

  covers(@disagreeing, period.start(), longer_than: period.resolution.minutes)
}

// A report's row is disputed if any of its minutes is inside a total that disagrees, even one
// that's finer than those it adds. If the last update is missing, so is a row that has that minute
// or any of the last gap, which `meets_last_gap` says.
pub fn Marker.disputes_report_row(self, span: Span, meets_last_gap: Bool) -> Bool {
  @overlaps_disagreement(span.start, span.end)
    or (meets_last_gap and @findings.missing_update is not none)
}

fn Marker.gap_marks_at(self, time: Int, is_last: Bool) -> Marks {
  claim result.are_due(@findings, time, is_last)

  Marks { is_damaged: @is_damaged(time), is_disputed: @disputes_gap(time, is_last) }
}

// Returns the first edge after `time`, or `end` if that comes first.
fn Marker.next_edge(self, time: Int, end: Int) -> Int {
  require time < end
  claim time < result <= end
  claim every edge in @edges { edge <= time or result <= edge }

  edge = @edges.get(@edges.partition_point(earlier => earlier <= time)) else return end
  min(edge, end)
}

// Whether any minute from `start` up to `end` is inside a total that disagrees.
fn Marker.overlaps_disagreement(self, start: Int, end: Int) -> Bool {
  claim result == any time in start..end { disagrees_at(@findings, time) }
  claim terminates

  var time = start
  while time < end {
    // A total can only begin at an edge, so none is missed in the minutes that are skipped.
    invariant every earlier in start..time { not disagrees_at(@findings, earlier) }

    if covers(@disagreeing, time) {
      prove disagrees_at(@findings, time)
      return true
    }

    time = @next_edge(time, end)
  }

  false
}

// Returns the marks of a gap's first minute, and the time until which they stay the same. A gap can
// be a century long, so this only looks at the edges, where marks can change.
pub fn Marker.first_stretch(self, start: Int, end: Int, is_last: Bool) -> (Marks, Int) {
  require start < end
  claim start < result.1 <= end
  claim every time in start..result.1 { result.0.are_due(@findings, time, is_last) }
  claim result.1 == end or not result.0.are_due(@findings, result.1, is_last)
  claim terminates

  first = @gap_marks_at(start, is_last)
  var until = @next_edge(start, end)
  while until < end and @gap_marks_at(until, is_last) == first { until = @next_edge(until, end) }

  (first, until)
}
