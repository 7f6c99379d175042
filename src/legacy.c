// The C side of legacy.stet.
// files: legacy
// cc: -Ilegacy legacy/rstat.c
#include <stdlib.h>
#include "rstat.h"
#include "stet.h"

static const int rings[] = {
    [Resolution_minute] = RSTAT_MINUTE,
    [Resolution_hour] = RSTAT_HOUR,
    [Resolution_day] = RSTAT_DAY,
};

static StetOutcome legacy_read_ring(Bytes image, Resolution resolution, StetOutcome ok(OldRowList result)) {
  if (!rstat_is_valid(image.data, image.size)) return stet_fail("not a statistics file");

  OldRowList rows = {0};
  for (unsigned i = 0; i < rstat_slots(image.data, rings[resolution]); i++) {
    struct rstat_row row = rstat_read(image.data, rings[resolution], i);
    OldRow old_row = {.start_seconds = row.start, .minutes = row.minutes, .requests = row.requests};
    stet_push(&rows, old_row);
  }
  return ok(rows);
}

static Bytes legacy_create(uint16_t minutes, uint16_t hours, uint16_t days) {
  const uint16_t slots[RSTAT_RINGS] = {minutes, hours, days};
  unsigned char *image = malloc(rstat_size(slots));
  if (!image) abort();

  rstat_create(image, slots);
  Bytes result = stet_bytes(image, rstat_size(slots));
  free(image);
  return result;
}

static StetOutcome legacy_update(MutableBytes image, uint32_t start_seconds, U32Slice counts, StetOutcome ok(void)) {
  if (!rstat_is_valid(image.data, image.size)) return stet_fail("not a statistics file");

  for (size_t i = 0; i < counts.size; i++) {
    uint64_t time = start_seconds + (uint64_t)i * 60;
    if (time > UINT32_MAX) return stet_fail("the time is out of range");
    const char *refusal = rstat_update(image.data, (uint32_t)time, counts.data[i]);
    if (refusal) return stet_fail(refusal);
  }
  return ok();
}
