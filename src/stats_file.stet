// Reads a statistics file, whose layout is in legacy/rstat.h.
import cursor
import ./periods { Period, Resolution }
import ./slots { Record, Slot }

const magic = "RSTAT1"
const max_slots = 0xffff  // The header gives a ring's size as a u16.

// The header and each slot take 16 bytes.
pub const max_size = 16 + 3 * max_slots * 16

type Ring = List<Record> where 1 <= it.size <= max_slots

pub type StatsFile { updated_seconds: u32, rings: [Ring; 3] }

pub table FormatError | message: LogLine {
  not_statistics      | "not a statistics file"
  empty_ring          | "the file's header gives a ring no slots"
  wrong_size          | "the file's size doesn't match its header"
}

// The next four functions give the layout by its offsets, as legacy/rstat.h does.
spec fn size_in_header(image: [u8], ring: Int) -> Int { image.le16(6 + 2 * ring) else 0 }

spec fn is_well_formed(image: [u8]) -> Bool {
  (minutes, hours, days) =
    (size_in_header(image, 0), size_in_header(image, 1), size_in_header(image, 2))
  image.starts_with("RSTAT1")
    and minutes > 0
    and hours > 0
    and days > 0
    and image.size == 16 + 16 * (minutes + hours + days)
}

spec fn is_stored_at(ring: [Record], bytes: [u8], offset: Int) -> Bool {
  0 <= offset and offset + 16 * ring.size <= bytes.size and every index, record in ring {
    at = offset + 16 * index
    bytes.le32(at) == record.start_seconds
      and bytes.le32(at + 4) == record.minutes
      and bytes.le64(at + 8) == record.requests
  }
}

spec fn StatsFile.is_stored_in(self, image: [u8]) -> Bool {
  (minutes, hours, days) = (@rings[0], @rings[1], @rings[2])
  (every ring in 0..3 { @rings[ring].size == size_in_header(image, ring) })
    and image.le32(12) == @updated_seconds
    and is_stored_at(minutes, image, 16)
    and is_stored_at(hours, image, 16 + 16 * minutes.size)
    and is_stored_at(days, image, 16 + 16 * (minutes.size + hours.size))
}

pub fn StatsFile.parse(image: [u8]) -> StatsFile {
  // Every file of the right kind and size is read, and each number comes from its own bytes.
  claim succeeds == is_well_formed(image)
  claim if succeeds { result.is_stored_in(image) }

  if not image.starts_with(magic) { fail FormatError.not_statistics }

  var input = cursor.new(image[magic.size..])
  file = read_file(edit input) catch cursor.Error(_) { fail FormatError.wrong_size }
  if not input.is_at_end() { fail FormatError.wrong_size }
  file
}

fn read_file(edit input: cursor.Cursor) -> StatsFile {
  (minutes, hours, days) = (input.le16(), input.le16(), input.le16())
  updated_seconds = input.le32()
  rings = [
    read_ring(edit input, minutes),
    read_ring(edit input, hours),
    read_ring(edit input, days),
  ]
  StatsFile { updated_seconds, rings }
}

fn read_ring(edit input: cursor.Cursor, size: u16) -> Ring {
  claim succeeds == (size > 0 and 16 * size <= (old input).rest.size)
  claim if succeeds {
    result.size == size
      and is_stored_at(result, (old input).rest, 0)
      and input.rest == (old input).rest[16 * size..]
  }

  if size == 0 { fail FormatError.empty_ring }

  var ring = List<Record>()
  for index in 0..size {
    invariant ring.size == index and is_stored_at(ring, (old input).rest, 0)

    ring.push(Record { start_seconds: input.le32(), minutes: input.le32(), requests: input.le64() })
  }

  ring
}

pub fn StatsFile.was_updated(self) -> Bool { @updated_seconds != 0 }

// The header's last update is in the latest minute that the minute ring has stored.
pub spec fn StatsFile.has_true_last_update(self) -> Bool {
  minute_start = @updated_seconds - @updated_seconds % 60
  (every record in @rings[0] { record.start_seconds <= minute_start })
    and (@updated_seconds == 0
      or any record in @rings[0] { record.start_seconds == minute_start and record.minutes > 0 })
}

pub spec fn StatsFile.ring_size(self, resolution: Resolution) -> Int {
  @rings[Int(resolution)].size
}

// The period of the last update, which may not be over yet.
pub fn StatsFile.newest(self, resolution: Resolution) -> Period {
  claim result.resolution == resolution
  claim result.start() * 60 <= @updated_seconds < result.end() * 60

  Period.containing(resolution, Int(@updated_seconds) / 60)
}

// The earliest period that the ring hasn't overwritten.
pub fn StatsFile.oldest(self, resolution: Resolution) -> Period {
  Period { resolution, number: @newest(resolution).number - @rings[Int(resolution)].size + 1 }
}

// The earliest minute that any ring has a slot for.
pub fn StatsFile.start(self) -> Int {
  min(@oldest(:minute).start(), min(@oldest(:hour).start(), @oldest(:day).start()))
}

// The first minute after the file's history.
pub fn StatsFile.end(self) -> Int {
  claim (result - 1) * 60 <= @updated_seconds < result * 60

  @newest(:minute).end()
}

// Returns none if the period is outside its ring.
pub fn StatsFile.slot(self, period: Period) -> Slot? {
  claim never panics

  // A ring has a slot for the period of the last update, and for as many before it as fit.
  claim (result is not none)
    == (0 <= @newest(period.resolution).number - period.number < @ring_size(period.resolution))

  // That's the slot that the updater writes for the period.
  claim if result is some(slot) {
    size = @ring_size(period.resolution)
    slot
      == slots.classify(@rings[Int(period.resolution)][period.number.floor_mod(size)], period, size)
  }

  // A live total is stored in that period's ring, with that period's time.
  claim if result is some(:live(total)) {
    any record in @rings[Int(period.resolution)] {
      record.start_seconds == period.start() * 60
        and record.minutes == total.minutes
        and record.requests == total.requests
    }
  }

  resolution = period.resolution
  if not (@oldest(resolution).number <= period.number <= @newest(resolution).number) { return none }

  ring = @rings[Int(resolution)]
  slots.classify(ring[period.number.floor_mod(ring.size)], period, ring.size)
}

pub spec fn StatsFile.is_live(self, period: Period) -> Bool { @slot(period) is some(:live(_)) }

// The period's own ring shows an outage there.
pub spec fn StatsFile.is_missed(self, period: Period) -> Bool {
  @slot(period) is some(:stale(_)) | some(:unused)
}

// The minute ring shows an outage in place of the header's last update.
pub spec fn StatsFile.is_update_missing(self) -> Bool {
  @was_updated() and @is_missed(@newest(:minute))
}

// The updater records a minute whenever it sets the header's time, so that minute can't be an
// outage. Returns it if it looks like one.
pub fn StatsFile.missing_update(self) -> Period? {
  minute = @newest(:minute)
  if @was_updated() and @slot(minute) is some(:stale(_)) | some(:unused) { minute } else { none }
}

// If the header's time is too late, its update is missing. If it's too early, the later minutes are
// damage.
pub proof fn a_wrong_last_update_shows(file: StatsFile) {
  claim file.has_true_last_update()
    or file.missing_update() is not none
    or any period: Period { file.slot(period) == Slot.damaged }

  (ring, newest) = (file.rings[0], file.newest(:minute).number)
  prove every index, record in ring {
    period = Period { resolution: :minute, number: newest - (newest - index).floor_mod(ring.size) }
    period.number.floor_mod(ring.size) == index
      and (record.start_seconds <= newest * 60 or file.slot(period) == Slot.damaged)
  }
}

// Lists a ring's slots, oldest first.
pub fn StatsFile.ring(self, resolution: Resolution) -> List<(Period, Slot)> {
  // It has every slot once, up to the last update's.
  claim result.size == @ring_size(resolution)
  claim every index, (period, slot) in result {
    period.resolution == resolution
      and period.number == @newest(resolution).number - result.size + 1 + index
      and @slot(period) == slot
  }

  List.filled_by(@rings[Int(resolution)].size, index => {
    period = Period { resolution, number: @oldest(resolution).number + index }
    (period, @slot(period) else panic("a ring has a slot for each period from its oldest on"))
  })
}
