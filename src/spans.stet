// The span of time that a report is asked for, and the rows that it's cut into.
import time { Date, TimeOfDay, YearMonth }
import ./periods { Resolution }

const first_month = YearMonth { year: 1970, month: 1 }
const last_year = 2106
const max_rows = 100_000

pub table SpanError | message: LogLine {
  bad_from          | "FROM has to be a real time in 1970 to 2106, as in 2027-01-04 or 2027-01-04T09:30Z"
  bad_until         | "UNTIL has to be a real time in 1970 to 2106, as in 2027-01-04 or 2027-01-04T09:30Z"
  empty             | "UNTIL has to be after FROM"
  too_many_rows     | "too many rows: a report can have at most 100,000"
}

// The minutes from `start` up to `end`, which isn't one of them.
pub data Span { start: Int, end: Int } where start < end

pub fn Span.minutes(self) -> Int { @end - @start }

pub fn Span.parse(from: Str, until: Str) -> Span {
  start = parse_time(from) else fail SpanError.bad_from
  end = parse_time(until) else fail SpanError.bad_until
  if end <= start { fail SpanError.empty }
  Span { start, end }
}

// Reads 2027-01-04T09:30Z, or 2027-01-04 for that day's start.
fn parse_time(text: Str) -> Int? {
  (day, rest) = text.cut('T')
  date = try Date.parse(day)
  if not (first_month.year <= date.year <= last_year) { return none }

  clock = try (rest else "00:00Z").strip_suffix("Z")
  if clock.size != "HH:MM".size { return none }
  date.at(try TimeOfDay.parse(clock)).seconds() / 60
}

pub type Step = minute | hour | day | month

// The number of the step that a time is in. Number 0 is the first of 1970.
fn Step.number_at(self, at: Int) -> Int {
  match self {
    :minute => at
    :hour => at.floor_div(Resolution.hour.minutes)
    :day => at.floor_div(Resolution.day.minutes)
    :month => first_month.months_until(time.date(Moment.from_seconds(at * 60)).year_month())
  }
}

fn Step.start_of(self, number: Int) -> Int {
  match self {
    :minute => number
    :hour => number * Resolution.hour.minutes
    :day => number * Resolution.day.minutes
    :month => {
      month = first_month.plus_months(number) else panic("a span ends long before the year 9999")
      month.first_day().start_of_day().seconds() / 60
    }
  }
}

// Cuts it at the start of each step, so the first and last rows may be short.
pub fn Span.rows(self, step: Step?) -> List<Span> {
  unit = step else return [self]
  first = unit.number_at(@start)
  count = unit.number_at(@end - 1) - first + 1
  if count > max_rows { fail SpanError.too_many_rows }

  List.filled_by(count, index => Span {
    start: max(@start, unit.start_of(first + index)),
    end: min(@end, unit.start_of(first + index + 1)),
  })
}
