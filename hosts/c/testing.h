// What the tests in C share.
#ifndef TESTING_H
#define TESTING_H

#include <stdbool.h>
#include <stdint.h>
#include <stdio.h>
#include <stdlib.h>
#include <string.h>
#include <sys/mman.h>
#include <unistd.h>

#define COUNT(array) ((int)(sizeof(array) / sizeof *(array)))

enum { JUNK = 0xa5 };

static int failures;

static void expect(bool is_true, const char *what) {
  if (is_true) return;
  printf("FAILED: %s\n", what);
  failures++;
}

// Returns junk that ends at a page which can't be touched, so that going past its end is a crash.
static inline void *allocate(size_t size) {
  size_t page = (size_t)sysconf(_SC_PAGESIZE), room = (size + page - 1) / page * page;
  uint8_t *memory = mmap(NULL, room + page, PROT_READ | PROT_WRITE, MAP_PRIVATE | MAP_ANONYMOUS, -1, 0);
  if (memory == MAP_FAILED || mprotect(memory + room, page, PROT_NONE)) {
    perror("check");
    exit(1);
  }
  return memset(memory + room - size, JUNK, size);
}

#endif
