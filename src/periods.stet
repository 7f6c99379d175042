// Minutes, hours and days. Throughout the program, a time is a number of minutes since 1970, in
// UTC.

// The cases are in the order of the file's rings.
pub table Resolution | minutes: Int {
  minute             | 1
  hour               | 60
  day                | 1440
}

// One minute, hour or day. Number 0 is the first of 1970.
pub data Period { resolution: Resolution, number: Number }

// A file's times are 32-bit seconds, so they're well within this. A long ring reaches before 1970.
pub type Number = Int where -(1 << 32) <= it <= 1 << 32

pub fn Period.containing(resolution: Resolution, time: Int) -> Period {
  claim result.resolution == resolution and result.start() <= time < result.end()

  Period { resolution, number: time.floor_div(resolution.minutes) }
}

pub fn Period.start(self) -> Int { @number * @resolution.minutes }

// The first minute after the period.
pub fn Period.end(self) -> Int { @start() + @resolution.minutes }

pub spec fn Period.has(self, time: Int) -> Bool { @start() <= time < @end() }

pub spec fn Period.is_inside(self, outer: Period) -> Bool {
  outer.start() <= @start() and @end() <= outer.end()
}

// Whether `time` is in one of the periods, of those that last over `longer_than` minutes.
pub inline fn covers(periods: Set<Period>, time: Int, longer_than: Int = 0) -> Bool {
  claim result == any period: Period {
    periods.has(period) and period.has(time) and period.resolution.minutes > longer_than
  }

  if periods.is_empty() { return false }  // A healthy file asks this for each of its totals.

  Resolution.all.any(ring => {
    ring.minutes > longer_than and periods.has(Period.containing(ring, time))
  })
}

// Most claims are worded in these terms, so a slip in one would change those claims too.
pub proof fn periods_have_their_usual_lengths(period: Period) {
  claim match period.resolution {
    :minute => period.start() == period.number and period.end() == period.number + 1
    :hour => period.start() == period.number * 60 and period.end() == (period.number + 1) * 60
    :day => period.start() == period.number * 1440 and period.end() == (period.number + 1) * 1440
  }
}

expect Period.containing(:hour, 119) == Period { resolution: :hour, number: 1 }
expect Period.containing(:hour, 120).start() == 120
expect Period.containing(:day, -1).end() == 0
