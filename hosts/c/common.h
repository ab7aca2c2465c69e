// What the callers in this folder share. None of them can go on after a failure, so these exit.
#ifndef BOARDHEAT_COMMON_H
#define BOARDHEAT_COMMON_H

#include <stdio.h>
#include <stdlib.h>
#include "boardheat.h"

#define COUNT(array) (sizeof(array) / sizeof *(array))
#define LIST(array) {.data = (array), .size = COUNT(array)}
#define SOME(...) {.is_some = true, .value = {__VA_ARGS__}}

static inline boardheat_Simulation start_or_exit(const boardheat_Design *design) {
  // The plain form of this call would abort if a number were outside its range.
  boardheat_SimulationOrBadDesign made;
  if (boardheat_try_Simulation_new(NULL, design, &made) != boardheat_RETURNED) {
    fprintf(stderr, "A number is out of range: %s\n", boardheat_stopped());
    exit(1);
  }
  if (made.kind == boardheat_SimulationOrBadDesign_failed) {
    fprintf(stderr, "The design was refused, with case %d of boardheat_BadDesign.\n", made.failed.kind);
    exit(1);
  }
  return made.ok;
}

// The caller drops the events.
static inline boardheat_EventList tick_or_exit(boardheat_Simulation *simulation, const double *loads, size_t count) {
  boardheat_EventListOrTickProblem ran = boardheat_Simulation_tick(simulation, (boardheat_F64Slice){loads, count});
  if (ran.kind == boardheat_EventListOrTickProblem_failed) {
    fprintf(stderr, "A tick failed, with case %d of boardheat_TickProblem.\n", ran.failed.kind);
    exit(1);
  }
  return ran.ok;
}

#endif
