// Makes statistics files for tests with the real C updater, and damages them.
import ./legacy { Legacy }
import ./periods { Period, Resolution }
import ./stats_file { StatsFile }

// A time in January 2027. Day 0 is the last of December.
pub fn at(day: Int, hour: Int, minute: Int) -> Int { ((20_818 + day) * 24 + hour) * 60 + minute }

pub data Sample { image: List<u8> }

// An empty file, with rings of these sizes.
pub fn Sample.new(minutes: u16, hours: u16, days: u16) -> Sample {
  Sample { image: Legacy.create(minutes, hours, days) }
}

// Records the same count in each minute from `start` up to `end`.
pub fn Sample.record(edit self, start: Int, end: Int, requests: u32) {
  Legacy.update(edit @image, u32(start * 60), List.filled(end - start, requests))
}

pub fn Sample.record_minute(edit self, time: Int, requests: u32) {
  @record(time, time + 1, requests)
}

// Two requests a minute. The minute ring starts at 08:30 on the 5th, and the hour ring at 05:00 on
// the 4th.
pub fn steady() -> Sample {
  var sample = Sample(120, 30, 4)
  sample.record(at(3, 0, 0), at(5, 10, 30), 2)
  sample
}

pub fn Sample.file(self) -> StatsFile { StatsFile.parse(@image) }

// Replaces the total of the period that contains `time`.
pub fn Sample.overwrite(edit self, resolution: Resolution, time: Int, minutes: u32, requests: u64) {
  var record = List<u8>()
  record.put_le32(u32(Period.containing(resolution, time).start() * 60))
  record.put_le32(minutes)
  record.put_le64(requests)
  @write_slot(resolution, time, record)
}

// Leaves the slot for `time` as if it had never been written.
pub fn Sample.erase(edit self, resolution: Resolution, time: Int) {
  @write_slot(resolution, time, [0; 16])
}

pub fn Sample.damage(edit self, resolution: Resolution, time: Int) {
  @write_slot(resolution, time, [0xff; 16])
}

// Changes the header alone.
pub fn Sample.set_last_update(edit self, time: Int) {
  for index, byte in u32(time * 60).le_bytes() { @image[12 + index] = byte }
}

fn Sample.write_slot(edit self, resolution: Resolution, time: Int, record: [u8]) {
  sizes = [6, 8, 10].map(offset => Int(@image.le16(offset) else panic("a sample has a header")))
  ring = Int(resolution)
  slot = sizes[..ring].sum() + (time / resolution.minutes) % sizes[ring]
  for index, byte in record { @image[16 + slot * 16 + index] = byte }
}

// A generated life of the service. The lengths are near the edges of hours, days and the rings.
pub data History { minute_slots: Length, hour_slots: HourSlots, day_slots: DaySlots, runs: Runs }
pub data Run { outage_before: Length?, length: Length, requests: u32 }
pub type Runs = List<Run> where it.size <= 8
pub type HourSlots = u16 where 1 <= it <= 60
pub type DaySlots = u16 where 1 <= it <= 5

pub table Length | minutes: u16 {
  one_minute     | 1
  few_minutes    | 7
  under_an_hour  | 59
  hour           | 60
  hours          | 150
  under_a_day    | 1439
  day            | 1440
  days           | 3000
}

// Returns the file, and the count of every minute that was ever recorded in it.
pub fn History.play(self) -> (Sample, Map<Int, Int>) {
  var sample = Sample(@minute_slots.minutes, @hour_slots, @day_slots)
  var counts = Map<Int, Int>(), time = at(0, 0, 0)
  for run in @runs {
    if run.outage_before is some(outage) { time += outage.minutes }
    end = time + run.length.minutes
    sample.record(time, end, run.requests)
    for minute in time..end { counts[minute] = run.requests }
    time = end
  }

  (sample, counts)
}
