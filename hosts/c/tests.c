// Tests what only a C caller can see: the layouts, the failures and who frees what.
#include <math.h>
#include <stdio.h>
#include <stdlib.h>
#include <string.h>
#include "boardheat.h"

#define EXPECT(condition) \
  do { \
    if (!(condition)) { \
      fprintf(stderr, "%s:%d: failed: %s\n", __FILE__, __LINE__, #condition); \
      exit(1); \
    } \
  } while (0)

// A chip on a heat sink, and a bare one beside it.
typedef struct {
  double coverage[2];
  boardheat_Part parts[2];
  boardheat_Sink sink;
  boardheat_Design design;
} Sample;

static void fill(Sample *sample) {
  *sample = (Sample){
    .coverage = {1, 1},
    .parts = {
      {.footprint = {.column = 0, .columns = 1, .rows = 1}, .heat_capacity = 1, .board_resistance = 2,
       .mount = {.is_some = true, .value = {.sink = 0, .resistance = 0.5}}},
      {.footprint = {.column = 1, .columns = 1, .rows = 1}, .heat_capacity = 1, .board_resistance = 2},
    },
    .sink = {.heat_capacity = 2, .still_conductance = 0.5},
    .design = {
      .room_celsius = 25,
      .tick_seconds = 1,
      .board = {.columns = 2, .rows = 1, .cell_mm = 10, .laminate_mm = 2, .copper_mm = 0.1,
                .coverage = {.data = sample->coverage, .size = 2}},
      .parts = {.data = sample->parts, .size = 2},
      .sinks = {.data = &sample->sink, .size = 1},
    },
  };
}

static boardheat_Simulation start(const Sample *sample) {
  boardheat_SimulationOrBadDesign made = boardheat_Simulation_new(&sample->design);
  EXPECT(made.kind == boardheat_SimulationOrBadDesign_ok);
  return made.ok;
}

// Loads the chip that's on the sink.
static void run(boardheat_Simulation *simulation, double watts, int ticks) {
  double loads[] = {watts, 0};
  for (int tick = 0; tick < ticks; tick++) {
    boardheat_EventListOrTickProblem ran = boardheat_Simulation_tick(simulation, (boardheat_F64Slice){loads, 2});
    EXPECT(ran.kind == boardheat_EventListOrTickProblem_ok && ran.ok.size == 0);
    boardheat_drop_EventList(&ran.ok);
  }
}

static void test_settles_after_its_design_is_gone(void) {
  Sample sample;
  fill(&sample);
  boardheat_Simulation simulation = start(&sample);
  memset(&sample, 0xff, sizeof sample);
  run(&simulation, 10, 2000);

  // All 10 W leave through 0.5 K/W and then 2 K/W, so the insulated board is as hot as the chip.
  boardheat_PartReadingList parts = boardheat_Simulation_part_readings(&simulation);
  boardheat_F64List sinks = boardheat_Simulation_sink_celsius(&simulation);
  boardheat_F64List cells = boardheat_Simulation_board_celsius(&simulation);
  EXPECT(parts.size == 2 && fabs(parts.data[0].celsius - 50) < 1e-6 && parts.data[0].watts == 10);
  EXPECT(sinks.size == 1 && fabs(sinks.data[0] - 45) < 1e-6);
  EXPECT(cells.size == 2 && fabs(cells.data[1] - 50) < 1e-6);

  boardheat_Balance heat = boardheat_Simulation_balance(&simulation);
  EXPECT(heat.supplied == 20000);
  EXPECT(fabs(heat.stored + heat.carried_away - 20000) <= boardheat_balance_tolerance * 20000);

  boardheat_drop_PartReadingList(&parts);
  boardheat_drop_F64List(&sinks);
  boardheat_drop_F64List(&cells);
  boardheat_drop_Simulation(&simulation);
}

static void test_reports_throttling(void) {
  Sample sample;
  fill(&sample);
  sample.parts[1].throttle = (boardheat_ThrottleOrNone){
    .is_some = true, .value = {.trip_celsius = 40, .release_celsius = 35, .release_ticks = 2, .limit_watts = 0}};
  boardheat_Simulation simulation = start(&sample);

  double loads[] = {0, 30};
  boardheat_Change next = boardheat_Change_throttled;
  int count = 0;
  for (int tick = 1; tick <= 200; tick++) {
    boardheat_EventListOrTickProblem ran = boardheat_Simulation_tick(&simulation, (boardheat_F64Slice){loads, 2});
    EXPECT(ran.kind == boardheat_EventListOrTickProblem_ok && ran.ok.size <= 1);
    if (ran.ok.size == 1) {
      boardheat_Event event = ran.ok.data[0];
      EXPECT(event.part == 1 && event.seconds == tick && event.change == next);
      next = next == boardheat_Change_throttled ? boardheat_Change_resumed : boardheat_Change_throttled;
      count++;
    }
    boardheat_drop_EventList(&ran.ok);
  }

  EXPECT(count >= 4);
  boardheat_drop_Simulation(&simulation);
}

static void test_refuses_a_bad_load_and_goes_on(void) {
  Sample sample;
  fill(&sample);
  boardheat_Simulation simulation = start(&sample);
  double loads[] = {1, NAN};
  boardheat_EventListOrTickProblem ran = boardheat_Simulation_tick(&simulation, (boardheat_F64Slice){loads, 2});
  EXPECT(ran.kind == boardheat_EventListOrTickProblem_failed);
  EXPECT(ran.failed.kind == boardheat_TickProblem_bad_load && ran.failed.bad_load == 1);

  run(&simulation, 1, 1);
  EXPECT(boardheat_Simulation_seconds(&simulation) == 1);
  boardheat_drop_Simulation(&simulation);
}

static void test_refuses_bad_designs(void) {
  Sample sample;
  fill(&sample);
  sample.parts[1].footprint.column = 2;
  boardheat_SimulationOrBadDesign made = boardheat_Simulation_new(&sample.design);
  EXPECT(made.kind == boardheat_SimulationOrBadDesign_failed);
  EXPECT(made.failed.kind == boardheat_BadDesign_part_off_board && made.failed.part_off_board == 1);

  // A number that's outside its range stops the call before it begins.
  fill(&sample);
  sample.coverage[1] = NAN;
  EXPECT(boardheat_try_Simulation_new(NULL, &sample.design, &made) != boardheat_RETURNED);
  EXPECT(strstr(boardheat_stopped(), "Fraction"));
  fill(&sample);
  sample.parts[1].heat_capacity = 0;
  EXPECT(boardheat_try_Simulation_new(NULL, &sample.design, &made) != boardheat_RETURNED);
  EXPECT(strstr(boardheat_stopped(), "JoulesPerKelvin"));
}

int main(void) {
  test_settles_after_its_design_is_gone();
  test_reports_throttling();
  test_refuses_a_bad_load_and_goes_on();
  test_refuses_bad_designs();
  puts("The C tests passed.");
}
