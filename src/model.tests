// What the timeline and report commands should print for a file with faults in it. It works from
// what really happened and what was done to the file, and never sees the file's bytes.
import time
import ./fixtures { History, Sample }
import ./periods { Period, Resolution }
import ./spans { Step }

// `age` counts back from the ring's newest slot. It's small, so that faults meet each other.
pub data Fault { ring: Resolution, age: Age, kind: Kind }
pub type Age = u8 where it <= 70
pub type Faults = List<Fault> where it.size <= 6
pub type Kind = erased | stale | damaged | extra_request | lost_request | extra_minute | lost_minute

// An outage is an amount with no minutes.
data Amount { minutes: Int = 0, requests: Int = 0 }

pub type Model {
  pub readonly sample: Sample,
  counts: Map<Int, Int>,
  sizes: [Int; 3],
  pub readonly last: Int,
  altered: Map<Period, Amount?>,  // A damaged slot has none.
}

// Returns none if nothing was ever recorded.
pub fn Model.of(history: History, faults: [Fault]) -> Model? {
  (sample, counts) = history.play()
  sizes: [Int; 3] = [history.minute_slots.minutes, history.hour_slots, history.day_slots]
  last = try counts.keys().last()
  var model = Model { sample, counts, sizes, last, altered: Map() }
  for fault in faults { model.apply(fault) }
  model
}

fn Model.apply(edit self, fault: Fault) {
  (ring, size) = (fault.ring, @sizes[Int(fault.ring)])
  period = Period { resolution: ring, number: @last / ring.minutes - Int(fault.age) % size }
  start = period.number * ring.minutes
  var amount = @recorded(period)
  match fault.kind {
    :erased | :stale => {
      @sample.erase(ring, start)
      if fault.kind == :stale { @sample.overwrite(ring, start - size * ring.minutes, 1, 77) }
      @altered[period] = Amount {}
      return
    }
    :damaged => {
      @sample.damage(ring, start)
      @altered[period] = none
      return
    }
    :extra_request => amount.requests += 1
    :lost_request => amount.requests -= 1
    :extra_minute => amount.minutes += 1
    :lost_minute => amount.minutes -= 1
  }

  @sample.overwrite(ring, start, u32.wrap(amount.minutes), u64.wrap(amount.requests))
  is_possible = 1 <= amount.minutes <= ring.minutes and can_count(amount.minutes, amount.requests)
  @altered[period] = if is_possible { amount } else { none }
}

fn can_count(minutes: Int, requests: Int) -> Bool { 0 <= requests <= minutes * 0xffff_ffff }

fn Model.recorded(self, period: Period) -> Amount {
  length = period.resolution.minutes
  var amount = Amount {}
  for minute in period.number * length..(period.number + 1) * length {
    count = @counts.get(minute) else continue
    amount = Amount { minutes: amount.minutes + 1, requests: amount.requests + count }
  }

  amount
}

// Returns none if the period's slot is overwritten or damaged.
fn Model.stored(self, period: Period) -> Amount? {
  age = @last / period.resolution.minutes - period.number
  if age >= @sizes[Int(period.resolution)] { return none }
  if @altered.get(period) is some(amount) { amount } else { @recorded(period) }
}

data Line { period: Period, amount: Amount, is_disputed: Bool = false }

// The best account of a period: its lines, and how many of its minutes they can't vouch for.
data Account { lines: List<Line> = [], unknown: Int = 0 }

// A total is compared with the very lines that would be shown in its place, so this also checks
// that those add up to it.
fn Model.account(self, period: Period, edit disagreements: List<(Period, Text)>) -> Account {
  if period.number * period.resolution.minutes > @last { return Account {} }

  var finer = Account { unknown: if period.resolution == :minute { 1 } else { 0 } }
  for part in parts(period) {
    account = @account(part, edit disagreements)
    finer.lines.extend(account.lines)
    finer.unknown += account.unknown
  }

  own = @stored(period) else return finer
  shown = Amount {
    minutes: finer.lines.sum(line => line.amount.minutes),
    requests: finer.lines.sum(line => line.amount.requests),
  }

  if own == shown { return Account { lines: finer.lines } }

  lost = own.minutes - shown.minutes
  if 0 < lost <= finer.unknown and can_count(lost, own.requests - shown.requests) {
    return Account { lines: [Line { period, amount: own }] }
  }

  unknown = if finer.unknown > 0 { ", with {finer.unknown} more unknown" } else { "" }
  disagreements.push(
    (period, "counts {own.words()}, but finer rings count {shown.words()}{unknown}")
  )
  for edit line in finer.lines { line.is_disputed = true }
  finer
}

fn parts(period: Period) -> List<Period> {
  (resolution, count) = match period.resolution {
    :minute => return []
    :hour => (Resolution.minute, 60)
    :day => (Resolution.hour, 24)
  }

  List.filled_by(count, index => Period { resolution, number: period.number * count + index })
}

fn Amount.words(self) -> Text { "{@requests} in {@minutes.with_noun("minute", "minutes")}" }

pub fn date(minute: Int) -> Text { "{time.format(Moment.from_seconds(minute * 60))[..16]}Z" }

// Returns the lines after the heading, with single spaces, and the lines on standard error.
pub fn Model.output(self) -> (List<Text>, List<Text>) {
  (lines, reported, problems) = @survey()
  (@rows(lines, reported), problems)
}

// Returns the timeline's totals, what's wrong with the file, and the lines that say so.
fn Model.survey(self) -> (List<Line>, Reported, List<Text>) {
  reach = Resolution.all.map(ring => @sizes[Int(ring)] * ring.minutes).max() else 0
  var lines = List<Line>(), disagreements = List<(Period, Text)>()
  for number in (@last - reach) / 1440..=@last / 1440 {
    lines.extend(@account(Period { resolution: :day, number }, edit disagreements).lines)
  }

  var damage = List<(Period, Text)>()
  for period, amount in @altered {
    if amount is none { damage.push((period, "is damaged")) }
  }

  var header = List<Text>()
  if @stored(Period { resolution: :minute, number: @last }) == Amount {} {
    header.push(
      "rollstat: the header's last update, {date(@last)}, is missing from the minute ring"
    )
  }

  reported = Reported {
    damaged: damage.map(((period, _)) => period),
    disagreeing: disagreements.map(((period, _)) => period),
    is_update_missing: not header.is_empty(),
  }

  (lines, reported, header + describe(damage) + describe(disagreements))
}

data Reported { damaged: List<Period>, disagreeing: List<Period>, is_update_missing: Bool }

fn is_in_any(periods: [Period], minute: Int) -> Bool {
  periods.any(period => minute / period.resolution.minutes == period.number)
}

// Gives each minute its status, and makes a row of each run of minutes that have the same one.
fn Reported.gap_rows(self, start: Int, end: Int, is_last: Bool) -> List<Text> {
  var runs = List<(Int, Int, Text)>()
  for minute in start..end {
    var status = "no data"
    if is_in_any(@damaged, minute) { status.add(", damaged") }
    if is_in_any(@disagreeing, minute) or (is_last and @is_update_missing) {
      status.add(", disputed")
    }

    if runs.size > 0 and runs[runs.size - 1].2 == status {
      runs[runs.size - 1].1 += 1
    } else {
      runs.push((minute, minute + 1, status))
    }
  }

  runs.map(((from, until, status)) => "{date(from)} {date(until)} - - {status}")
}

fn Model.rows(self, lines: [Line], reported: Reported) -> List<Text> {
  var rows = List<Text>(), until = 0
  for line in lines {
    (ring, amount) = (line.period.resolution, line.amount)
    start = line.period.number * ring.minutes
    if 0 < until < start { rows.append(reported.gap_rows(until, start, is_last: false)) }

    until = start + ring.minutes
    total = if amount.minutes == ring.minutes {
      "{amount.requests} complete"
    } else {
      ">={amount.requests} partial, {amount.minutes} of {ring.minutes} minutes"
    }

    mark = if line.is_disputed { ", disputed" } else { "" }
    rows.push("{date(start)} {date(until)} {ring.name} {total}{mark}")
  }

  if 0 < until <= @last {
    rows.append(reported.gap_rows(until, @last + 1, is_last: true))
  }

  rows
}

fn describe(problems: [(Period, Text)]) -> List<Text> {
  in_order = problems.sorted_by(((period, _)) => (Int(period.resolution), period.number))
  in_order.map(((period, problem)) => {
    ring = period.resolution
    "rollstat: {ring.name} {date(period.number * ring.minutes)} {problem}"
  })
}

// The totals that a row adds. A period that crosses its edge is passed over for its parts.
fn Model.added(self, period: Period, start: Int, end: Int) -> List<Line> {
  minutes = minutes_of(period)
  if minutes.1 <= start or end <= minutes.0 { return [] }

  var unused = List<(Period, Text)>()
  if start <= minutes.0 and minutes.1 <= end { return @account(period, edit unused).lines }
  parts(period).flat_map(part => @added(part, start, end))
}

fn minutes_of(period: Period) -> (Int, Int) {
  (period.number * period.resolution.minutes, (period.number + 1) * period.resolution.minutes)
}

fn minutes_inside(lines: [Line]) -> Set<Int> {
  var inside = Set<Int>()
  for line in lines {
    (start, end) = minutes_of(line.period)
    for minute in start..end { inside.add(minute) }
  }

  inside
}

// The minutes that are inside the timeline's totals.
data Timeline { minutes: Set<Int>, first: Int?, latest: Int? }

// A line of CSV, and what --peak adds to it.
pub data CsvRow { fields: Text, peak_fields: Text }

fn Model.report_row(self, shown: Timeline, reported: Reported, start: Int, end: Int) -> CsvRow {
  var added = List<Line>()
  for number in start / 1440..=end / 1440 {
    added.extend(@added(Period { resolution: :day, number }, start, end))
  }

  covered = minutes_inside(added)
  minutes = List.filled_by(end - start, offset => start + offset)
  uncovered = minutes.filter(minute => not covered.has(minute))

  var marks = List<Text>()
  if uncovered.any(
    minute => minute <= @last and shown.minutes.has(minute) and not @is_outage(minute)
  ) {
    marks.push("too coarse")
  }

  if minutes.any(minute => minute > @last or not (shown.first is some(first) and first <= minute)) {
    marks.push("outside history")
  }

  if uncovered.any(minute => is_in_any(reported.damaged, minute)) { marks.push("damaged") }

  has_missing_update = reported.is_update_missing and minutes.any(minute => {
    minute == @last or (shown.latest is some(latest) and latest < minute <= @last)
  })

  if minutes.any(minute => is_in_any(reported.disagreeing, minute)) or has_missing_update {
    marks.push("disputed")
  }

  counted = added.sum(line => line.amount.minutes)
  requests = if counted == 0 { "" } else { "{added.sum(line => line.amount.requests)}" }
  status = if counted == minutes.size {
    "complete"
  } else if counted > 0 {
    "partial"
  } else {
    "no data"
  }

  CsvRow {
    fields: "{date(start)},{date(end)},{requests},{counted},{minutes.size},{status},{marks.join(";")}",
    peak_fields: @peak_fields(covered, counted),
  }
}

// A peak has to be the busiest of all the minutes that its row counts, so it needs the count of
// each.
fn Model.peak_fields(self, covered: Set<Int>, counted: Int) -> Text {
  known = covered.keys().filter(minute => minute <= @last).filter_map(minute => {
    amount = try @stored(Period { resolution: :minute, number: minute })
    if amount.minutes == 1 { (amount.requests, minute) } else { none }
  })

  if known.size < counted { return ",," }
  (requests, minute) = known.min_by(((count, at)) => (-count, at)) else return ",,"
  ",{requests},{date(minute)}"
}

// Whether any ring has a stale or unused slot for a minute that's past.
fn Model.is_outage(self, minute: Int) -> Bool {
  Resolution.all.any(ring => {
    @stored(Period { resolution: ring, number: minute / ring.minutes }) == Amount {}
  })
}

table step_start(step: Step) -> Str {
  :minute => "Z"
  :hour   => ":00Z"
  :day    => "T00:00Z"
  :month  => "-01T00:00Z"
}

// Returns the CSV's lines after the heading, and the lines on standard error.
pub fn Model.report(self, start: Int, end: Int, step: Step?) -> (List<CsvRow>, List<Text>) {
  (lines, reported, problems) = @survey()
  minutes = minutes_inside(lines)
  shown = Timeline { minutes, first: minutes.keys().min(), latest: minutes.keys().max() }

  var rows = List<CsvRow>(), from = start
  for until in start + 1..=end {
    if until == end or (step is some(unit) and date(until).ends_with(step_start(unit))) {
      rows.push(@report_row(shown, reported, from, until))
      from = until
    }
  }

  (rows, problems)
}
