import ./audit { Audit }
import ./fixtures { History, Sample, at, steady }
import ./periods { Resolution }
import ./timeline

fn periods_of(sample: Sample, start: Int, end: Int) -> List<Period> {
  Cover.of(sample.file(), Span { start, end }).totals.map(total => total.period)
}

fn run_of(resolution: Resolution, start: Int, end: Int) -> List<Period> {
  List.filled_by((end - start) / resolution.minutes, index => Period {
    resolution,
    number: start / resolution.minutes + index,
  })
}

test "a total that fits exactly is added in place of the slots inside it" {
  expect periods_of(steady(), at(4, 0, 0), at(5, 0, 0)) == run_of(:day, at(4, 0, 0), at(5, 0, 0))
  expect periods_of(steady(), at(5, 8, 0), at(5, 9, 0)) == run_of(:hour, at(5, 8, 0), at(5, 9, 0))
}

test "a total that crosses an edge gives way to its surviving finer slots" {
  expect periods_of(steady(), at(4, 0, 1), at(5, 0, 0)) == run_of(:hour, at(4, 5, 0), at(5, 0, 0))
  expect periods_of(steady(), at(4, 0, 0), at(4, 23, 59))
    == run_of(:hour, at(4, 5, 0), at(4, 23, 0))
  expect periods_of(steady(), at(5, 8, 1), at(5, 9, 0))
    == run_of(:minute, at(5, 8, 30), at(5, 9, 0))
  expect periods_of(steady(), at(3, 0, 0), at(3, 23, 59)).is_empty()
}

test "a total that disagrees isn't added" {
  var sample = steady()
  sample.overwrite(:hour, at(5, 8, 0), 60, 1)
  expect periods_of(sample, at(5, 8, 0), at(5, 9, 0)) == run_of(:minute, at(5, 8, 30), at(5, 9, 0))
}

test "a span around the whole history has the timeline's totals" (history: History) {
  sample = history.play().0
  file = sample.file()
  shown = timeline.assemble(file, Audit.of(file, sample.image)).filter_map(row => {
    if row is :total(total, _) { total } else { none }
  })

  expect Cover.of(file, Span { start: at(-1, 7, 7), end: at(40, 7, 7) }).totals == shown
}
