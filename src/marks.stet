// Tells lost data from an outage, by the problems that are reported for the minutes of a gap.
import ./audit { Audit }
import ./periods { Period, Resolution }

// A gap with neither mark is an outage.
pub data Marks { is_damaged: Bool = false, is_disputed: Bool = false }

// An audit's problems, arranged to be looked up by time.
pub type Marker {
  damaged: Set<Period>,
  disagreeing: Set<Period>,
  is_update_missing: Bool,
  edges: List<Int>,  // Where those periods start and end, in order.
}

pub fn Marker.of(findings: Audit) -> Marker {
  disagreeing = findings.disagreements.map(found => found.period)
  Marker {
    damaged: Set.of(findings.damaged),
    disagreeing: Set.of(disagreeing),
    is_update_missing: findings.missing_update is not none,
    edges: edges_of(findings.damaged + disagreeing),
  }
}

fn edges_of(reported: [Period]) -> List<Int> {
  (reported.map(period => period.start()) + reported.map(period => period.end())).sorted()
}

fn covers(reported: Set<Period>, time: Int) -> Bool {
  Resolution.all.any(ring => reported.has(Period.containing(ring, time)))
}

// `is_last` says that the minute is in the gap after the timeline's last total.
fn Marker.marks_at(self, time: Int, is_last: Bool) -> Marks {
  Marks {
    is_damaged: covers(@damaged, time),
    is_disputed: covers(@disagreeing, time) or (is_last and @is_update_missing),
  }
}

// Returns the first edge after `time`, or `end` if that comes first.
fn Marker.next_edge(self, time: Int, end: Int) -> Int {
  edge = @edges.get(@edges.partition_point(earlier => earlier <= time)) else return end
  min(edge, end)
}

// Returns the marks of a gap's first minute, and the time until which they stay the same. A gap can
// be a century long, so this only looks at the edges, where marks can change.
pub fn Marker.first_stretch(self, start: Int, end: Int, is_last: Bool) -> (Marks, Int) {
  first = @marks_at(start, is_last)
  var until = @next_edge(start, end)
  while until < end and @marks_at(until, is_last) == first { until = @next_edge(until, end) }
  (first, until)
}
