/* A library for LD_PRELOAD, which causes a fault at an exact point of a program's writing.
 * It takes just a few bytes at a time, and each of those writes, and each close, is a step.
 * Before step number $FAULT_STEP it prints "fault", and sends the program signal number $FAULT_SIGNAL.
 * The standard streams are left alone. */
#define _GNU_SOURCE
#include <dlfcn.h>
#include <signal.h>
#include <stdio.h>
#include <stdlib.h>
#include <unistd.h>

#define REAL(name) ((__typeof__(name) *)dlsym(RTLD_NEXT, #name))

/* This is less than a slot, so a step can end inside one. */
enum { STEP_BYTES = 10 };

static int setting(const char *name) {
  const char *text = getenv(name);
  return text ? atoi(text) : 0;
}

static void step(void) {
  static int steps;
  if (++steps != setting("FAULT_STEP")) return;
  fputs("fault\n", stderr);
  kill(getpid(), setting("FAULT_SIGNAL"));
}

static size_t limited(size_t size) { return size < STEP_BYTES ? size : STEP_BYTES; }

ssize_t write(int fd, const void *bytes, size_t size) {
  if (fd <= 2) return REAL(write)(fd, bytes, size);
  step();
  return REAL(write)(fd, bytes, limited(size));
}

ssize_t pwrite(int fd, const void *bytes, size_t size, off_t offset) {
  step();
  return REAL(pwrite)(fd, bytes, limited(size), offset);
}

int close(int fd) {
  int result = REAL(close)(fd);
  if (fd > 2) step();
  return result;
}

/* The C library's streams don't call the functions above by themselves. */
size_t fwrite(const void *items, size_t size, size_t count, FILE *file) {
  if (fileno(file) <= 2) return REAL(fwrite)(items, size, count, file);
  size_t done = 0;
  while (done < size * count) {
    ssize_t written = write(fileno(file), (const char *)items + done, size * count - done);
    if (written < 0) return done / size;
    done += (size_t)written;
  }
  return count;
}
