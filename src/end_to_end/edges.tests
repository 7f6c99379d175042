// Generated spans for a report.
import /src/model { Age }
import /src/periods { Resolution }
import /src/spans { Span, Step }

// The start of a minute, hour or day. It's near the last update, where the faults are, or just
// after.
pub data Edge { ring: Resolution, age: Age }

fn Edge.time(self, last: Int) -> Int {
  age = if @ring == :day { Int(@age) % 8 } else { Int(@age) }
  (last / @ring.minutes + 2 - age) * @ring.minutes
}

// Returns none if the two edges are at the same time.
pub fn span_between(edges: [Edge; 2], last: Int) -> Span? {
  times = edges.map(edge => edge.time(last)).sorted()
  if times[0] < times[1] { Span { start: times[0], end: times[1] } } else { none }
}

pub fn report_command(span: Span, step: Step?) -> Text {
  option = if step is some(unit) { " --by {unit.name}" } else { "" }
  "report stats {model.date(span.start)} {model.date(span.end)}{option}"
}
