// The span of time that a report is asked for, and the rows that it's cut into.
import time { Date, TimeOfDay, YearMonth }
import ./periods { Period, Resolution }

const first_month = YearMonth { year: 1970, month: 1 }
const last_year = 2106

// The minutes from `start` up to `end`, which isn't one of them.
pub data Span { start: Int, end: Int } where start < end

pub fn Span.minutes(self) -> Int { @end - @start }

// Reads 2027-01-04T09:30Z, or 2027-01-04 for that day's start.
pub fn parse_time(text: Str) -> Int? {
  (day, rest) = text.cut('T')
  date = try Date.parse(day)
  if not (first_month.year <= date.year <= last_year) { return none }

  clock = try (rest else "00:00Z").strip_suffix("Z")
  if clock.size != "HH:MM".size { return none }
  date.at(try TimeOfDay.parse(clock)).seconds() / 60
}

pub type Step = minute | hour | day | month

// The number of the step that a time is in. Number 0 is the first of 1970.
fn Step.number_at(self, at: Int) -> Int {
  match self {
    :minute => at
    :hour => at.floor_div(Resolution.hour.minutes)
    :day => at.floor_div(Resolution.day.minutes)
    :month => first_month.months_until(time.date(Moment.from_seconds(at * 60)).year_month())
  }
}

fn Step.start_of(self, number: Int) -> Int {
  match self {
    :minute => number
    :hour => number * Resolution.hour.minutes
    :day => number * Resolution.day.minutes
    :month => {
      month = first_month.plus_months(number) else panic("a span ends long before the year 9999")
      month.first_day().start_of_day().seconds() / 60
    }
  }
}

pub fn Span.row_count(self, step: Step?) -> Int {
  unit = step else return 1
  unit.number_at(@end - 1) - unit.number_at(@start) + 1
}

// Cuts it at the start of each step, so the first and last rows may be short.
pub fn Span.rows(self, step: Step?) -> List<Span> {
  unit = step else return [self]
  first = unit.number_at(@start)
  List.filled_by(@row_count(unit), index => Span {
    start: max(@start, unit.start_of(first + index)),
    end: min(@end, unit.start_of(first + index + 1)),
  })
}
