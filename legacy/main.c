/* rstat: the old command, which creates a statistics file, updates it and prints one ring. */
#include <errno.h>
#include <fcntl.h>
#include <inttypes.h>
#include <signal.h>
#include <stdio.h>
#include <stdlib.h>
#include <string.h>
#include <sys/file.h>
#include <unistd.h>

#include "rstat.h"

/* The extra byte lets a file that's too long be told from the largest valid one. */
static unsigned char image[RSTAT_MAX_SIZE + 1];
static size_t image_size;

/* The file as an update found it. */
static unsigned char original[RSTAT_MAX_SIZE];

static _Noreturn void usage(void) {
  fputs("usage: rstat create FILE MINUTES HOURS DAYS\n"
        "       rstat update FILE TIME REQUESTS [TIME REQUESTS]...\n"
        "       rstat read FILE minute|hour|day\n",
        stderr);
  exit(2);
}

static _Noreturn void die(const char *subject, const char *problem) {
  fprintf(stderr, "rstat: %s: %s\n", subject, problem);
  exit(1);
}

/* A file that's opened takes the lowest free descriptor, so it would get the messages that are meant
 * for a closed stream. The stand-ins are read-only, so writing to such a stream still fails. */
static void reserve_standard_streams(void) {
  for (int fd = 0; fd <= 2; fd++) {
    if (fcntl(fd, F_GETFD) == -1 && open("/dev/null", O_RDONLY) != fd) die("/dev/null", strerror(errno));
  }
}

static uint32_t parse_number(const char *text, uint32_t low, uint32_t high) {
  char *end;
  unsigned long long number = strtoull(text, &end, 10);
  if (*text < '0' || *text > '9' || *end != '\0') die(text, "not a whole number");
  if (number < low || number > high) die(text, "out of range");
  return (uint32_t)number;
}

/* Reads the image. The file stays locked until it's closed. */
static FILE *load(const char *path, const char *mode, int lock) {
  FILE *file = fopen(path, mode);
  if (!file || flock(fileno(file), lock) != 0) die(path, strerror(errno));
  image_size = fread(image, 1, sizeof image, file);
  if (ferror(file)) die(path, strerror(errno));
  if (!rstat_is_valid(image, image_size)) die(path, "not a statistics file");
  return file;
}

/* Writes the file's first `size` bytes, and counts those that it took in `written`. Returns 0, or the
 * errno of the first failure.
 * It writes in place, from the front, so a crash can leave the coarser rings behind the finer ones. */
static int store(FILE *file, const unsigned char *bytes, size_t size, size_t *written) {
  *written = 0;

  /* A network disk may only report a failure at a close. Closing a duplicate keeps the lock. */
  int fd = dup(fileno(file));
  if (fd == -1) return errno;

  int error = 0;
  while (*written < size && !error) {
    ssize_t count = pwrite(fd, bytes + *written, size - *written, (off_t)*written);
    if (count > 0) *written += (size_t)count;
    else error = count == 0 ? EIO : errno;
  }
  if (close(fd) != 0 && !error) error = errno;
  return error;
}

static void create(const char *path, char **sizes) {
  uint16_t slots[RSTAT_RINGS];
  for (int ring = 0; ring < RSTAT_RINGS; ring++) slots[ring] = (uint16_t)parse_number(sizes[ring], 1, UINT16_MAX);
  rstat_create(image, slots);
  image_size = rstat_size(slots);

  /* With "x", this only succeeds if the name was free, so the file is ours to remove. */
  FILE *file = fopen(path, "wbx");
  if (!file) die(path, strerror(errno));

  size_t written;
  int error = store(file, image, image_size, &written);
  if (fclose(file) != 0 && !error) error = errno;
  if (error) {
    unlink(path);
    die(path, strerror(error));
  }
}

/* Nothing unblocks them again, so the program gets to finish, and to say how it went by its exit code. */
static void block_signals(void) {
  sigset_t signals;
  sigfillset(&signals);
  sigprocmask(SIG_BLOCK, &signals, NULL);
}

static void update(const char *path, char **pairs) {
  FILE *file = load(path, "r+b", LOCK_EX);
  memcpy(original, image, image_size);
  for (; *pairs; pairs += 2) {
    uint32_t time = parse_number(pairs[0], 0, UINT32_MAX), requests = parse_number(pairs[1], 0, UINT32_MAX);
    const char *refusal = rstat_update(image, time, requests);
    /* An earlier pair may have overwritten the slot that shows this one to be a repeat. */
    if (!refusal) refusal = rstat_check_repeat(original, time);
    if (refusal) die(pairs[0], refusal);
  }

  block_signals();
  size_t written, restored;
  int error = store(file, image, image_size, &written);

  /* Only what was written is put back, since the rest would meet the same failure. */
  int torn = error && written > 0 && store(file, original, written, &restored) != 0;
  fclose(file);
  if (torn) {
    fprintf(stderr, "rstat: %s: %s, and the file may be torn\n", path, strerror(error));
    exit(1);
  }
  if (error) die(path, strerror(error));
}

static void print_ring(const char *path, const char *name) {
  static const char *const names[RSTAT_RINGS] = {"minute", "hour", "day"};
  int ring = 0;
  while (ring < RSTAT_RINGS && strcmp(name, names[ring]) != 0) ring++;
  if (ring == RSTAT_RINGS) usage();

  fclose(load(path, "rb", LOCK_SH));
  for (unsigned i = 0; i < rstat_slots(image, ring); i++) {
    struct rstat_row row = rstat_read(image, ring, i);
    printf("%" PRId64 " %" PRIu32 " %" PRIu64 "\n", row.start, row.minutes, row.requests);
  }
  if (fflush(stdout) != 0 || ferror(stdout)) die("standard output", strerror(errno));
}

int main(int argc, char **argv) {
  reserve_standard_streams();
  if (argc == 6 && strcmp(argv[1], "create") == 0) create(argv[2], argv + 3);
  else if (argc >= 5 && argc % 2 == 1 && strcmp(argv[1], "update") == 0) update(argv[2], argv + 3);
  else if (argc == 4 && strcmp(argv[1], "read") == 0) print_ring(argv[2], argv[3]);
  else usage();
  return 0;
}
