// The old C code in legacy/, called on a file's bytes. legacy.c answers the port.
import glue
import ./periods { Resolution }

// A line of the old reader's output.
pub data OldRow { start_seconds: Int, minutes: u32, requests: u64 }

pub port Legacy {
  // Returns a row for every slot of a ring, oldest first, whether it's live or not.
  read_ring(image: [u8], resolution: Resolution) readonly -> List<OldRow> fails glue.LibraryError

  // The command never writes. These two let tests make their files with the real updater.
  create(minutes: u16, hours: u16, days: u16) readonly -> List<u8>

  // Records one count for each minute in a row, from `start_seconds` on.
  update(edit image: [u8], start_seconds: u32, counts: [u32]) fails glue.LibraryError
}
