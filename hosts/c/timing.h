// The clock for the callers that time the library. It's apart from common.h because it needs POSIX.
#ifndef BOARDHEAT_TIMING_H
#define BOARDHEAT_TIMING_H

#include <time.h>

// Returns the processor time that this thread has used, in seconds.
static inline double thread_seconds(void) {
  struct timespec time;
  clock_gettime(CLOCK_THREAD_CPUTIME_ID, &time);
  return time.tv_sec + 1e-9 * time.tv_nsec;
}

#endif
