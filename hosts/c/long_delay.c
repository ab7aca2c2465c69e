// Times a long, slow cooling with the longest delay and with none. The demand falls in every tick, so
// the delay has a million speeds to keep, and then a burst outdoes them all at once. The board is as
// small as can be, so that it hides none of the cost.
#include <math.h>
#include <stdio.h>
#include <stdlib.h>
#include <time.h>
#include "boardheat.h"

enum { LONGEST = 1000000, LATE_TICKS = 200000 };
typedef struct { double late_tick, burst_tick; } Seconds;

static double now(void) {
  struct timespec time;
  clock_gettime(CLOCK_THREAD_CPUTIME_ID, &time);
  return time.tv_sec + 1e-9 * time.tv_nsec;
}

static boardheat_FanReading tick(boardheat_Simulation *simulation, double watts) {
  boardheat_EventListOrTickProblem ran = boardheat_Simulation_tick(simulation, (boardheat_F64Slice){&watts, 1});
  if (ran.kind != boardheat_EventListOrTickProblem_ok) exit(1);
  boardheat_drop_EventList(&ran.ok);
  boardheat_FanReadingList fans = boardheat_Simulation_fan_readings(simulation);
  boardheat_FanReading fan = fans.data[0];
  boardheat_drop_FanReadingList(&fans);
  return fan;
}

// A load of W watts leaves the part at 25 + W C, which demands a speed of W / 100.
static double cooling_watts(int at) { return 80 - 5e-5 * at; }

static Seconds run(int delay, double min_speed) {
  double coverage = 0.5;
  boardheat_Part part = {.footprint = {.columns = 1, .rows = 1}, .heat_capacity = 1e-9, .board_resistance = 1e9,
                         .mount = {.is_some = true, .value = {.resistance = 1}}};
  boardheat_Sink sink = {.heat_capacity = 1e9};
  boardheat_CurvePoint points[] = {{.celsius = 25, .speed = 0}, {.celsius = 125, .speed = 1}};
  boardheat_Curve curve = {.points = {.data = points, .size = 2}};
  boardheat_Fan fan = {.top_rpm = 2000, .top_cfm = 4, .spin_up_seconds = 1, .spin_down_seconds = 1,
                       .min_speed = min_speed, .curves = {.data = &curve, .size = 1}, .step_down_ticks = delay};
  boardheat_Design design = {
    .room_celsius = 25, .tick_seconds = 0.01,
    .board = {.columns = 1, .rows = 1, .cell_mm = 20, .laminate_mm = 1.5, .copper_mm = 0.14,
              .coverage = {.data = &coverage, .size = 1}},
    .parts = {.data = &part, .size = 1}, .sinks = {.data = &sink, .size = 1}, .fans = {.data = &fan, .size = 1},
  };
  boardheat_SimulationOrBadDesign made = boardheat_Simulation_new(&design);
  if (made.kind != boardheat_SimulationOrBadDesign_ok) exit(1);

  for (int at = 0; at < LONGEST; at++) tick(&made.ok, cooling_watts(at));
  double started = now();
  for (int at = LONGEST; at < LONGEST + LATE_TICKS; at++) {
    boardheat_FanReading reading = tick(&made.ok, cooling_watts(at));
    if (!(fabs(reading.target - cooling_watts(at - delay) / 100) < 1e-5)) exit(1);
    if (reading.cause.kind != (delay ? boardheat_Cause_delay : boardheat_Cause_curve)) exit(1);
  }

  double cooled = now();
  if (tick(&made.ok, 200).target != 1) exit(1);
  Seconds taken = {.late_tick = (cooled - started) / LATE_TICKS, .burst_tick = now() - cooled};
  boardheat_drop_Simulation(&made.ok);
  return taken;
}

static Seconds least(Seconds a, Seconds b) {
  return (Seconds){fmin(a.late_tick, b.late_tick), fmin(a.burst_tick, b.burst_tick)};
}

static bool takes_about_as_long(double min_speed) {
  // The best of three leaves out what else the machine was doing.
  Seconds none = run(0, min_speed), longest = run(LONGEST, min_speed);
  for (int again = 0; again < 2; again++) {
    none = least(none, run(0, min_speed));
    longest = least(longest, run(LONGEST, min_speed));
  }
  printf("A late tick takes %.2f us with no delay, and %.2f us with the longest. A burst takes %.2f and %.2f us.\n",
         1e6 * none.late_tick, 1e6 * longest.late_tick, 1e6 * none.burst_tick, 1e6 * longest.burst_tick);

  // One tick is too short to time closely. Dropping the speeds one by one would take a thousand times as long.
  return longest.late_tick < 2 * none.late_tick && longest.burst_tick < 100 * none.burst_tick;
}

int main(void) {
  return !(takes_about_as_long(0) && takes_about_as_long(0.1));
}
