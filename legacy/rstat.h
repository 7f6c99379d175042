/* The rolling statistics file, with its updater and its single-ring reader.
 *
 * A file's size is fixed when it's created. Numbers are unsigned and little-endian, and times are
 * seconds since 1970, in UTC.
 *
 *   The header, 16 bytes                    A slot, 16 bytes
 *    0  "RSTAT1"                             0  u32  when its period starts
 *    6  u16  slots in the minute ring        4  u32  minutes recorded in that period
 *    8  u16  slots in the hour ring          8  u64  requests in those minutes
 *   10  u16  slots in the day ring
 *   12  u32  time of the last update, or 0
 *
 * The minute, hour and day rings follow the header, in that order, and each has at least one slot.
 * Time t belongs in slot (t / seconds in a period) % slots. A slot is all zeros until it's used.
 *
 * These functions work on a file's image in memory.
 */
#ifndef RSTAT_H
#define RSTAT_H

#include <stddef.h>
#include <stdint.h>

enum { RSTAT_MINUTE, RSTAT_HOUR, RSTAT_DAY, RSTAT_RINGS };

#define RSTAT_HEADER_SIZE 16
#define RSTAT_SLOT_SIZE 16
#define RSTAT_MAX_SIZE (RSTAT_HEADER_SIZE + RSTAT_RINGS * UINT16_MAX * RSTAT_SLOT_SIZE)

struct rstat_row {
  int64_t start;
  uint32_t minutes;
  uint64_t requests;
};

/* Returns the size in bytes of a file whose rings have these numbers of slots. */
size_t rstat_size(const uint16_t slots[RSTAT_RINGS]);

/* Writes an empty file to an image of rstat_size(slots) bytes. */
void rstat_create(unsigned char *image, const uint16_t slots[RSTAT_RINGS]);

/* Returns 1 if the header and the size are right. The functions below need such an image. */
int rstat_is_valid(const unsigned char *image, size_t size);

/* Returns the reason to refuse the minute that contains `time` if its slot in the minute ring is already
 * dated that minute, and otherwise NULL. A power cut can leave a slot that's later than the header. */
const char *rstat_check_repeat(const unsigned char *image, uint32_t time);

/* Records the requests of the minute that contains `time` in all three rings, and returns NULL.
 * That minute has to be later than the last update's, and by no more than 366 days unless this is the
 * file's first update. It also has to pass rstat_check_repeat().
 * Otherwise, this changes nothing and returns the reason.
 * The slots of any periods that were skipped keep what they held. */
const char *rstat_update(unsigned char *image, uint32_t time, uint32_t requests);

/* Returns the number of slots in a ring. */
unsigned rstat_slots(const unsigned char *image, int ring);

/* Reads one of a ring's rstat_slots() rows, of which row 0 is the oldest.
 * A row is dated by its position alone, so an outage reads as old traffic, or as zero. */
struct rstat_row rstat_read(const unsigned char *image, int ring, unsigned row);

#endif
