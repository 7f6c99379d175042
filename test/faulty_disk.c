/* A library for LD_PRELOAD, which causes a fault at an exact point of a program's writing.
 * It takes just a few bytes at a time, and each of those writes, and each close, is a step.
 * Steps number $FAULT_STEP and $FAULT_AGAIN are faults. Each prints "fault", sends the program signal
 * number $FAULT_SIGNAL, and fails with error number $FAULT_ERROR. Any of those may be left unset.
 * The standard streams are left alone. */
#define _GNU_SOURCE
#include <dlfcn.h>
#include <errno.h>
#include <signal.h>
#include <stdio.h>
#include <stdlib.h>
#include <unistd.h>

#define REAL(name) ((__typeof__(name) *)dlsym(RTLD_NEXT, #name))

/* This is less than a slot, so a step can end inside one. */
enum { STEP_BYTES = 10 };

static int setting(const char *name) {
  const char *text = getenv(name);
  return text ? atoi(text) : 0;
}

/* Counts a step. If it's to fail, this sets errno and returns 1. */
static int step_fails(void) {
  static int step;
  step++;
  if (step != setting("FAULT_STEP") && step != setting("FAULT_AGAIN")) return 0;
  fputs("fault\n", stderr);
  kill(getpid(), setting("FAULT_SIGNAL"));
  errno = setting("FAULT_ERROR");
  return errno != 0;
}

static size_t limited(size_t size) { return size < STEP_BYTES ? size : STEP_BYTES; }

ssize_t write(int fd, const void *bytes, size_t size) {
  if (fd <= 2) return REAL(write)(fd, bytes, size);
  return step_fails() ? -1 : REAL(write)(fd, bytes, limited(size));
}

ssize_t pwrite(int fd, const void *bytes, size_t size, off_t offset) {
  return step_fails() ? -1 : REAL(pwrite)(fd, bytes, limited(size), offset);
}

int close(int fd) {
  int result = REAL(close)(fd);
  return fd > 2 && step_fails() ? -1 : result;
}

/* The C library's streams don't call the functions above by themselves. */
size_t fwrite(const void *items, size_t size, size_t count, FILE *file) {
  if (fileno(file) <= 2) return REAL(fwrite)(items, size, count, file);
  size_t done = 0;
  while (done < size * count) {
    ssize_t written = write(fileno(file), (const char *)items + done, size * count - done);
    if (written < 0) return done / size;
    done += (size_t)written;
  }
  return count;
}
