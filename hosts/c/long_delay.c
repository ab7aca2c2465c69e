// Times a long, slow cooling with the longest delay and with none. The demand falls in every tick, so
// the delay has a million speeds to keep, and then a burst outdoes them all at once. The board is as
// small as can be, so that it hides none of the cost.
#include <math.h>
#include <stdio.h>
#include <stdlib.h>
#include "common.h"
#include "timing.h"

enum { LONGEST = 1000000, LATE_TICKS = 200000 };
typedef struct { double late_tick, burst_tick; } Seconds;

static boardheat_FanReading tick(boardheat_Simulation *simulation, double watts) {
  boardheat_EventList events = tick_or_exit(simulation, &watts, 1);
  boardheat_drop_EventList(&events);
  boardheat_FanReadingList fans = boardheat_Simulation_fan_readings(simulation);
  boardheat_FanReading fan = fans.data[0];
  boardheat_drop_FanReadingList(&fans);
  return fan;
}

// A load of W watts leaves the part at 25 + W C, which demands a speed of W / 100.
static double cooling_watts(int at) { return 80 - 5e-5 * at; }

static Seconds run(int delay) {
  double coverage = 0.5;
  boardheat_Part part = {.footprint = {.columns = 1, .rows = 1}, .heat_capacity = 1e-9, .board_resistance = 1e9,
                         .mount = {.is_some = true, .value = {.resistance = 1}}};
  boardheat_Sink sink = {.heat_capacity = 1e9};
  boardheat_CurvePoint points[] = {{.celsius = 25, .speed = 0}, {.celsius = 125, .speed = 1}};
  boardheat_Curve curve = {.points = {.data = points, .size = 2}};
  boardheat_Fan fan = {.top_rpm = 2000, .top_cfm = 4, .spin_up_seconds = 1, .spin_down_seconds = 1,
                       .curves = {.data = &curve, .size = 1}, .step_down_ticks = delay};
  boardheat_Design design = {
    .room_celsius = 25, .tick_seconds = 0.01,
    .board = {.columns = 1, .rows = 1, .cell_mm = 20, .laminate_mm = 1.5, .copper_mm = 0.14,
              .coverage = {.data = &coverage, .size = 1}},
    .parts = {.data = &part, .size = 1}, .sinks = {.data = &sink, .size = 1}, .fans = {.data = &fan, .size = 1},
  };
  boardheat_Simulation simulation = start_or_exit(&design);

  for (int at = 0; at < LONGEST; at++) tick(&simulation, cooling_watts(at));
  double started = thread_seconds();
  for (int at = LONGEST; at < LONGEST + LATE_TICKS; at++) {
    boardheat_FanReading reading = tick(&simulation, cooling_watts(at));
    if (!(fabs(reading.target - cooling_watts(at - delay) / 100) < 1e-5)) exit(1);
    if (reading.cause.kind != (delay ? boardheat_Cause_delay : boardheat_Cause_curve)) exit(1);
  }

  double cooled = thread_seconds();
  if (tick(&simulation, 200).target != 1) exit(1);
  Seconds taken = {.late_tick = (cooled - started) / LATE_TICKS, .burst_tick = thread_seconds() - cooled};
  boardheat_drop_Simulation(&simulation);
  return taken;
}

static Seconds least(Seconds a, Seconds b) {
  return (Seconds){fmin(a.late_tick, b.late_tick), fmin(a.burst_tick, b.burst_tick)};
}

int main(void) {
  // The best of three leaves out what else the machine was doing.
  Seconds none = run(0), longest = run(LONGEST);
  for (int again = 0; again < 2; again++) {
    none = least(none, run(0));
    longest = least(longest, run(LONGEST));
  }
  printf("A late tick takes %.2f us with no delay, and %.2f us with the longest. A burst takes %.2f and %.2f us.\n",
         1e6 * none.late_tick, 1e6 * longest.late_tick, 1e6 * none.burst_tick, 1e6 * longest.burst_tick);

  // One tick is too short to time closely. Dropping the speeds one by one would take a thousand times as long.
  return !(longest.late_tick < 2 * none.late_tick && longest.burst_tick < 100 * none.burst_tick);
}
