import ./fixtures { at }

test "a time is a minute or the start of a day, in 1970 to 2106" {
  expect parse_time("2027-01-04T09:30Z") == at(4, 9, 30)
  expect parse_time("2027-01-04") == at(4, 0, 0)
  expect parse_time("2028-02-29") == at(365 + 31 + 29, 0, 0)
  expect parse_time("1970-01-01") == 0
  expect parse_time("2106-12-31T23:59Z") == 72_054_719
}

test "an impossible time is refused, and so is one in another year" {
  text = each(
    "2027-02-29",
    "2100-02-29",
    "2027-04-31T00:00Z",
    "2027-13-01",
    "2027-00-10",
    "2027-01-00",
    "2027-01-04T24:00Z",
    "2027-01-04T09:60Z",
    "1969-12-31T23:59Z",
    "2107-01-01",
  )
  expect parse_time(text) is none
}

test "any other form of time is refused" {
  text = each(
    "",
    "1799020800",
    "2027-01",
    "2027-1-4",
    "2027-+1-04",
    "2027/01/04",
    " 2027-01-04",
    "2027-01-04Z",
    "2027-01-04T",
    "2027-01-04TZ",
    "2027-01-04T09Z",
    "2027-01-04T9:30Z",
    "2027-01-04T+9:30Z",
    "2027-01-04T09.30Z",
    "2027-01-04T09:30",
    "2027-01-04T09:30z",
    "2027-01-04t09:30Z",
    "2027-01-04 09:30Z",
    "2027-01-04T09:30ZZ",
    "2027-01-04T09:30:00Z",
    "2027-01-04T09:30+00:00",
    "2027-01-04T09:３Z",
  )
  expect parse_time(text) is none
}

fn time_of(text: Str) -> Int { parse_time(text) else panic("it's a time") }

// Checks that the span from the first edge to the last is cut at the others.
fn expect_edges(step: Step?, edges: [Str]) {
  times = edges.map(time_of)
  span = Span { start: times[0], end: times[times.size - 1] }
  expect span.rows(step)
    == List.filled_by(times.size - 1, index => Span { start: times[index], end: times[index + 1] })
}

test "a span is cut at the start of each step" {
  expect_edges(none, ["2026-12-31T23:59Z", "2027-03-01"])
  expect_edges(:minute, ["2026-12-31T23:59Z", "2027-01-01", "2027-01-01T00:01Z"])
  expect_edges(:hour, ["2027-01-04T09:30Z", "2027-01-04T10:00Z", "2027-01-04T11:00Z"])
  expect_edges(:hour, ["2027-01-04T09:30Z", "2027-01-04T09:31Z"])
  expect_edges(:day, ["2027-01-04", "2027-01-05", "2027-01-05T00:01Z"])
  expect_edges(:month, ["2027-12-31T23:59Z", "2028-01-01", "2028-02-01", "2028-03-01"])
  expect_edges(:month, ["2106-11-30", "2106-12-01", "2106-12-31T23:59Z"])
}

test "every month from 1970 to 2106 is a row" {
  var edges = List<Text>()
  for year in 1970..=2106 {
    for month in 1..=12 { edges.push("{year}-{month.zero_pad(2)}-01") }
  }

  expect_edges(:month, edges.map(edge => edge[..]))
}

test "a report can have 100,000 rows, and short ones count" {
  (step, length) = each((Step.minute, 1), (Step.hour, 60))
  start = at(1, 0, 59)
  end = (start / length + 100_000) * length
  expect (Span { start, end }).rows(step).size == 100_000
  expect (Span { start, end: end + 1 }).rows(step) fails SpanError.too_many_rows
}
