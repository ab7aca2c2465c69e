// Times each hour of a long idle spell. A heavy sink in the exhaust holds its heat for far longer than
// the board does, so the board has all but none left while the sink is still cooling.
#include <math.h>
#include <pthread.h>
#include <stdio.h>
#include <stdlib.h>
#include "common.h"
#include "timing.h"

enum { COLUMNS = 60, ROWS = 75 };

// Part 0 is idle for `hours`. On a busy board it's traced, and part 1 keeps its load.
typedef struct {
  const char *name;
  bool is_busy;
  int tick_seconds, hours;
  double last_celsius[2];
  bool has_passed;
} Trial;

static boardheat_Simulation start(const Trial *trial) {
  double coverage[COLUMNS * ROWS];
  for (size_t at = 0; at < COUNT(coverage); at++) coverage[at] = 0.5;
  boardheat_Part parts[] = {
    {.footprint = {.column = 20, .row = 20, .columns = 8, .rows = 8}, .heat_capacity = 5, .board_resistance = 2,
     .is_traced = trial->is_busy},
    {.footprint = {.column = 40, .row = 40, .columns = 8, .rows = 8}, .heat_capacity = 5, .board_resistance = 2},
  };
  boardheat_Sink sink = {.heat_capacity = 350, .still_conductance = 0.4,
                         .fins = {.is_some = true, .value = {.zone = 1, .conductance = 0.5, .rated_cfm = 50}}};
  boardheat_Fan fan = {.top_rpm = 2000, .top_cfm = 50, .spin_up_seconds = 4, .spin_down_seconds = 4, .min_speed = 1};
  boardheat_Zone zones[2] = {
    {.sweep = {.is_some = true, .value = {.area = {.columns = COLUMNS, .rows = ROWS}, .film = 40, .rated_cfm = 50}}}};
  int64_t route[] = {0, 1};
  boardheat_AirPath path = {.share = 1, .zones = {.data = route, .size = 2}};
  boardheat_Design design = {
    .room_celsius = 25, .tick_seconds = trial->tick_seconds, .still_film = 8,
    .board = {.columns = COLUMNS, .rows = ROWS, .cell_mm = 4, .laminate_mm = 1.5, .copper_mm = 0.14,
              .coverage = {.data = coverage, .size = COUNT(coverage)}},
    .parts = {.data = parts, .size = 1 + trial->is_busy}, .sinks = {.data = &sink, .size = 1},
    .fans = {.data = &fan, .size = 1}, .zones = {.data = zones, .size = 2}, .paths = {.data = &path, .size = 1},
  };
  return start_or_exit(&design);
}

// Gives part 0 `watts` for at least `seconds`, and returns how long that took.
static double run(boardheat_Simulation *simulation, const Trial *trial, double watts, int seconds) {
  double loads[] = {watts, 10}, started = thread_seconds();
  for (int done = 0; done < seconds; done += trial->tick_seconds) {
    boardheat_EventList events = tick_or_exit(simulation, loads, 1 + trial->is_busy);
    boardheat_drop_EventList(&events);
  }
  return thread_seconds() - started;
}

static void *run_trial(void *argument) {
  Trial *trial = argument;
  boardheat_Simulation simulation = start(trial);
  run(&simulation, trial, 10, 600);

  // A busy machine can double an hour's time. Subnormal floats would make it over 20 times as long.
  double first = run(&simulation, trial, 0, 3600), last = first;
  int hour = 1;
  for (; hour < trial->hours && last < 4 * first; hour++) last = run(&simulation, trial, 0, 3600);
  printf("%s: the first idle hour takes %.2f s, and hour %d takes %.2f s.\n", trial->name, first, hour, last);
  trial->has_passed = last < 4 * first;

  boardheat_PartReadingList parts = boardheat_Simulation_part_readings(&simulation);
  for (size_t at = 0; at < parts.size; at++) {
    trial->has_passed &= fabs(parts.data[at].celsius - trial->last_celsius[at]) < 0.005;
  }
  boardheat_F64List sinks = boardheat_Simulation_sink_celsius(&simulation);
  trial->has_passed &= trial->is_busy || sinks.data[0] == 25;
  boardheat_drop_F64List(&sinks);
  boardheat_drop_PartReadingList(&parts);
  boardheat_drop_Simulation(&simulation);
  return NULL;
}

int main(void) {
  Trial trials[] = {
    {.name = "An idle board", .tick_seconds = 10, .hours = 24, .last_celsius = {25}},
    {.name = "A busy board", .is_busy = true, .tick_seconds = 10, .hours = 16, .last_celsius = {25.41, 88.84}},
    {.name = "The longest ticks", .tick_seconds = 3600, .hours = 16, .last_celsius = {25}},
  };
  pthread_t threads[COUNT(trials)];
  for (size_t at = 0; at < COUNT(trials); at++) {
    if (pthread_create(&threads[at], NULL, run_trial, &trials[at]) != 0) return 1;
  }

  bool have_passed = true;
  for (size_t at = 0; at < COUNT(trials); at++) {
    have_passed &= pthread_join(threads[at], NULL) == 0 && trials[at].has_passed;
  }
  return !have_passed;
}
