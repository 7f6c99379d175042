#include "rstat.h"

#include <string.h>

#define MAGIC "RSTAT1"

/* A time that's further ahead is taken to be mistyped. Recording it would block every right one. */
#define MAX_JUMP_MINUTES (366 * 24 * 60)

enum { MAGIC_SIZE = 6, HEADER_SLOTS = 6, HEADER_UPDATED = 12 };
enum { SLOT_START = 0, SLOT_MINUTES = 4, SLOT_REQUESTS = 8 };

static const uint32_t period_seconds[RSTAT_RINGS] = {60, 3600, 86400};

static uint64_t get(const unsigned char *at, int size) {
  uint64_t value = 0;
  while (size-- > 0) value = value << 8 | at[size];
  return value;
}

static void put(unsigned char *at, int size, uint64_t value) {
  for (int i = 0; i < size; i++) at[i] = (unsigned char)(value >> 8 * i);
}

static uint32_t last_update(const unsigned char *image) {
  return (uint32_t)get(image + HEADER_UPDATED, 4);
}

static size_t slot_offset(const unsigned char *image, int ring, uint32_t period) {
  size_t slot = period % rstat_slots(image, ring);
  for (int earlier = 0; earlier < ring; earlier++) slot += rstat_slots(image, earlier);
  return RSTAT_HEADER_SIZE + slot * RSTAT_SLOT_SIZE;
}

unsigned rstat_slots(const unsigned char *image, int ring) {
  return (unsigned)get(image + HEADER_SLOTS + 2 * ring, 2);
}

size_t rstat_size(const uint16_t slots[RSTAT_RINGS]) {
  size_t size = RSTAT_HEADER_SIZE;
  for (int ring = 0; ring < RSTAT_RINGS; ring++) size += (size_t)slots[ring] * RSTAT_SLOT_SIZE;
  return size;
}

void rstat_create(unsigned char *image, const uint16_t slots[RSTAT_RINGS]) {
  memset(image, 0, rstat_size(slots));
  memcpy(image, MAGIC, MAGIC_SIZE);
  for (int ring = 0; ring < RSTAT_RINGS; ring++) put(image + HEADER_SLOTS + 2 * ring, 2, slots[ring]);
}

int rstat_is_valid(const unsigned char *image, size_t size) {
  if (size < RSTAT_HEADER_SIZE || memcmp(image, MAGIC, MAGIC_SIZE) != 0) return 0;

  uint16_t slots[RSTAT_RINGS];
  for (int ring = 0; ring < RSTAT_RINGS; ring++) {
    slots[ring] = (uint16_t)rstat_slots(image, ring);
    if (slots[ring] == 0) return 0;
  }
  return size == rstat_size(slots);
}

const char *rstat_check_repeat(const unsigned char *image, uint32_t time) {
  const unsigned char *slot = image + slot_offset(image, RSTAT_MINUTE, time / 60);
  return get(slot + SLOT_START, 4) == time / 60 * 60 ? "already recorded" : NULL;
}

const char *rstat_update(unsigned char *image, uint32_t time, uint32_t requests) {
  uint32_t last = last_update(image);
  if (time / 60 <= last / 60) return "not after the last minute recorded";
  if (last != 0 && time / 60 - last / 60 > MAX_JUMP_MINUTES) return "too far ahead";
  const char *repeat = rstat_check_repeat(image, time);
  if (repeat) return repeat;

  put(image + HEADER_UPDATED, 4, time);
  for (int ring = 0; ring < RSTAT_RINGS; ring++) {
    uint32_t period = time / period_seconds[ring], start = period * period_seconds[ring];
    unsigned char *slot = image + slot_offset(image, ring, period);
    if (get(slot + SLOT_START, 4) != start) {
      memset(slot, 0, RSTAT_SLOT_SIZE);
      put(slot + SLOT_START, 4, start);
    }
    put(slot + SLOT_MINUTES, 4, get(slot + SLOT_MINUTES, 4) + 1);
    put(slot + SLOT_REQUESTS, 8, get(slot + SLOT_REQUESTS, 8) + requests);
  }
  return NULL;
}

struct rstat_row rstat_read(const unsigned char *image, int ring, unsigned row) {
  /* The oldest row is in the slot that the next period will overwrite. */
  uint32_t next_lap = last_update(image) / period_seconds[ring] + 1 + row;
  const unsigned char *slot = image + slot_offset(image, ring, next_lap);
  return (struct rstat_row){
      .start = ((int64_t)next_lap - rstat_slots(image, ring)) * period_seconds[ring],
      .minutes = (uint32_t)get(slot + SLOT_MINUTES, 4),
      .requests = get(slot + SLOT_REQUESTS, 8),
  };
}
