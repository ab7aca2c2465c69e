// Tests what only a C caller can see: the layouts, the failures and who frees what.
#include <math.h>
#include <pthread.h>
#include <stdio.h>
#include <stdlib.h>
#include <string.h>
#include "common.h"

#define EXPECT(condition) \
  do { \
    if (!(condition)) { \
      fprintf(stderr, "%s:%d: failed: %s\n", __FILE__, __LINE__, #condition); \
      exit(1); \
    } \
  } while (0)

// A chip on a heat sink, and a bare one beside it.
typedef struct {
  double coverage[2];
  boardheat_Part parts[2];
  boardheat_Sink sink;
  boardheat_Design design;
} Sample;

static void fill(Sample *sample) {
  *sample = (Sample){
    .coverage = {1, 1},
    .parts = {
      {.footprint = {.column = 0, .columns = 1, .rows = 1}, .heat_capacity = 1, .board_resistance = 2,
       .mount = {.is_some = true, .value = {.sink = 0, .resistance = 0.5}}},
      {.footprint = {.column = 1, .columns = 1, .rows = 1}, .heat_capacity = 1, .board_resistance = 2},
    },
    .sink = {.heat_capacity = 2, .still_conductance = 0.5},
    .design = {
      .room_celsius = 25,
      .tick_seconds = 1,
      .board = {.columns = 2, .rows = 1, .cell_mm = 10, .laminate_mm = 2, .copper_mm = 0.1,
                .coverage = {.data = sample->coverage, .size = 2}},
      .parts = {.data = sample->parts, .size = 2},
      .sinks = {.data = &sample->sink, .size = 1},
    },
  };
}

// Loads the chip that's on the sink.
static void run(boardheat_Simulation *simulation, double watts, int ticks) {
  double loads[] = {watts, 0};
  for (int tick = 0; tick < ticks; tick++) {
    boardheat_EventList events = tick_or_exit(simulation, loads, 2);
    EXPECT(events.size == 0);
    boardheat_drop_EventList(&events);
  }
}

static void test_settles_after_its_design_is_gone(void) {
  Sample sample;
  fill(&sample);

  // The other tests start by the `try_` form, so this one makes the plain call.
  boardheat_SimulationOrBadDesign made = boardheat_Simulation_new(&sample.design);
  EXPECT(made.kind == boardheat_SimulationOrBadDesign_ok);
  boardheat_Simulation simulation = made.ok;
  memset(&sample, 0xff, sizeof sample);
  run(&simulation, 10, 2000);

  // All 10 W leave through 0.5 K/W and then 2 K/W, so the insulated board is as hot as the chip.
  boardheat_PartReadingList parts = boardheat_Simulation_part_readings(&simulation);
  boardheat_F64List sinks = boardheat_Simulation_sink_celsius(&simulation);
  boardheat_F64List cells = boardheat_Simulation_board_celsius(&simulation);
  EXPECT(parts.size == 2 && fabs(parts.data[0].celsius - 50) < 1e-6 && parts.data[0].watts == 10);
  EXPECT(sinks.size == 1 && fabs(sinks.data[0] - 45) < 1e-6);
  EXPECT(cells.size == 2 && fabs(cells.data[1] - 50) < 1e-6);

  boardheat_Balance heat = boardheat_Simulation_balance(&simulation);
  EXPECT(heat.supplied == 20000);
  EXPECT(fabs(heat.stored + heat.carried_away - 20000) <= boardheat_balance_tolerance * 20000);

  boardheat_drop_PartReadingList(&parts);
  boardheat_drop_F64List(&sinks);
  boardheat_drop_F64List(&cells);
  boardheat_drop_Simulation(&simulation);
}

static void test_reports_throttling(void) {
  Sample sample;
  fill(&sample);
  sample.parts[1].throttle = (boardheat_ThrottleOrNone){
    .is_some = true, .value = {.trip_celsius = 40, .release_celsius = 35, .release_ticks = 2, .limit_watts = 0}};
  boardheat_Simulation simulation = start_or_exit(&sample.design);

  double loads[] = {0, 30};
  boardheat_Change next = boardheat_Change_throttled;
  int count = 0;
  for (int tick = 1; tick <= 200; tick++) {
    boardheat_EventList events = tick_or_exit(&simulation, loads, 2);
    EXPECT(events.size <= 1);
    if (events.size == 1) {
      boardheat_Event event = events.data[0];
      EXPECT(event.part == 1 && event.seconds == tick && event.change == next);
      next = next == boardheat_Change_throttled ? boardheat_Change_resumed : boardheat_Change_throttled;
      count++;
    }
    boardheat_drop_EventList(&events);
  }

  EXPECT(count >= 4);
  boardheat_drop_Simulation(&simulation);
}

static void test_refuses_a_bad_load_and_goes_on(void) {
  Sample sample;
  fill(&sample);
  boardheat_Simulation simulation = start_or_exit(&sample.design);
  double loads[] = {1, NAN};
  boardheat_EventListOrTickProblem ran = boardheat_Simulation_tick(&simulation, (boardheat_F64Slice){loads, 2});
  EXPECT(ran.kind == boardheat_EventListOrTickProblem_failed);
  EXPECT(ran.failed.kind == boardheat_TickProblem_bad_load && ran.failed.bad_load == 1);

  run(&simulation, 1, 1);
  EXPECT(boardheat_Simulation_seconds(&simulation) == 1);
  boardheat_drop_Simulation(&simulation);
}

static void test_refuses_bad_designs(void) {
  Sample sample;
  fill(&sample);
  sample.parts[1].footprint.column = 2;
  boardheat_SimulationOrBadDesign made = boardheat_Simulation_new(&sample.design);
  EXPECT(made.kind == boardheat_SimulationOrBadDesign_failed);
  EXPECT(made.failed.kind == boardheat_BadDesign_part_off_board && made.failed.part_off_board == 1);

  // A number that's outside its range stops the call before it begins.
  fill(&sample);
  sample.coverage[1] = NAN;
  EXPECT(boardheat_try_Simulation_new(NULL, &sample.design, &made) != boardheat_RETURNED);
  EXPECT(strstr(boardheat_stopped(), "Fraction"));
  fill(&sample);
  sample.parts[1].heat_capacity = 0;
  EXPECT(boardheat_try_Simulation_new(NULL, &sample.design, &made) != boardheat_RETURNED);
  EXPECT(strstr(boardheat_stopped(), "JoulesPerKelvin"));
}

static void test_names_the_path_that_repeats_a_zone(void) {
  Sample sample;
  fill(&sample);
  boardheat_Fan fan = {.top_rpm = 2000, .top_cfm = 4, .spin_up_seconds = 4, .spin_down_seconds = 8};
  boardheat_Zone zones[2] = {0};
  int64_t route[] = {0, 1, 1};
  boardheat_AirPath paths[] = {{.share = 1, .zones = {.data = route, .size = 1}},
                               {.share = 0, .zones = {.data = route, .size = 3}}};
  sample.design.fans = (boardheat_FanList){.data = &fan, .size = 1};
  sample.design.zones = (boardheat_ZoneList){.data = zones, .size = 2};
  sample.design.paths = (boardheat_AirPathList){.data = paths, .size = 2};

  boardheat_SimulationOrBadDesign made = boardheat_Simulation_new(&sample.design);
  EXPECT(made.kind == boardheat_SimulationOrBadDesign_failed);
  EXPECT(made.failed.kind == boardheat_BadDesign_path_repeats_zone && made.failed.path_repeats_zone == 1);
}

static void test_reasons_keep_their_numbers(void) {
  int reasons[] = {
    boardheat_BadDesign_wrong_coverage_size, boardheat_BadDesign_part_off_board,
    boardheat_BadDesign_part_has_unknown_sink, boardheat_BadDesign_part_releases_above_trip,
    boardheat_BadDesign_fan_has_unknown_part, boardheat_BadDesign_fan_has_bad_curve,
    boardheat_BadDesign_fan_oversubscribed, boardheat_BadDesign_sink_has_unknown_zone,
    boardheat_BadDesign_zone_off_board, boardheat_BadDesign_path_has_unknown_fan,
    boardheat_BadDesign_path_has_unknown_zone, boardheat_BadDesign_too_stiff,
    boardheat_BadDesign_path_repeats_zone,
  };
  for (int at = 0; at < (int)COUNT(reasons); at++) EXPECT(reasons[at] == at);
}

static void test_reads_why_each_fan_has_its_target(void) {
  Sample sample;
  fill(&sample);
  boardheat_CurvePoint point = {.celsius = 50, .speed = 0.25};
  boardheat_Curve curve = {.part = 1, .points = {.data = &point, .size = 1}};
  boardheat_Fan fans[2] = {{.top_rpm = 2000, .top_cfm = 4, .spin_up_seconds = 1, .spin_down_seconds = 1,
                            .curves = {.data = &curve, .size = 1}}};

  // The first leaves the settings out, and the second has each at the top of its range.
  boardheat_Curve widest = curve;
  widest.hysteresis = 200;
  fans[1] = fans[0];
  fans[1].curves.data = &widest;
  fans[1].step_down_ticks = 1000000;
  fans[1].running_floor = fans[1].start_speed = 1;
  sample.design.fans = (boardheat_FanList){.data = fans, .size = 2};
  boardheat_Simulation simulation = start_or_exit(&sample.design);
  run(&simulation, 1, 2);

  boardheat_FanReadingList readings = boardheat_Simulation_fan_readings(&simulation);
  boardheat_FanReading plain = readings.data[0], set = readings.data[1];
  EXPECT(plain.demand == 0.25 && plain.target == 0.25 && plain.starts == 1);
  EXPECT(plain.cause.kind == boardheat_Cause_curve && plain.cause.curve == 1);
  EXPECT(set.demand == 0.25 && set.target == 1 && set.starts == 1 && set.cause.kind == boardheat_Cause_floor);
  boardheat_drop_FanReadingList(&readings);
  boardheat_drop_Simulation(&simulation);
}

static void test_causes_keep_their_numbers(void) {
  int causes[] = {
    boardheat_Cause_minimum, boardheat_Cause_curve, boardheat_Cause_hysteresis, boardheat_Cause_delay,
    boardheat_Cause_floor, boardheat_Cause_kick, boardheat_Cause_manual,
  };
  for (int at = 0; at < (int)COUNT(causes); at++) EXPECT(causes[at] == at);
}

static bool is_refused(boardheat_NothingOrFanProblem result, boardheat_FanProblem problem) {
  return result.kind == boardheat_NothingOrFanProblem_failed && result.failed == problem;
}

static bool aims_for(boardheat_Simulation *simulation, double target, int cause) {
  boardheat_FanReadingList readings = boardheat_Simulation_fan_readings(simulation);
  bool does = readings.data[0].target == target && readings.data[0].cause.kind == cause;
  boardheat_drop_FanReadingList(&readings);
  return does;
}

// These are the plain calls, so a number that stopped one would abort the test.
static void test_sets_a_fan_by_hand_and_refuses_bad_calls(void) {
  Sample sample;
  fill(&sample);
  boardheat_Fan fan = {.top_rpm = 2000, .top_cfm = 4, .spin_up_seconds = 1, .spin_down_seconds = 1};
  sample.design.fans = (boardheat_FanList){.data = &fan, .size = 1};
  boardheat_Simulation simulation = start_or_exit(&sample.design);
  EXPECT(boardheat_Simulation_set_fan_manual(&simulation, 0, 0.8).kind == boardheat_NothingOrFanProblem_ok);

  double speeds[] = {-0.1, 1.01, 80, INFINITY, -INFINITY, NAN};
  for (size_t at = 0; at < COUNT(speeds); at++) {
    EXPECT(is_refused(boardheat_Simulation_set_fan_manual(&simulation, 0, speeds[at]), boardheat_FanProblem_bad_speed));
  }

  int64_t positions[] = {1, -1, INT64_MAX, INT64_MIN};
  for (size_t at = 0; at < COUNT(positions); at++) {
    boardheat_FanProblem unknown = boardheat_FanProblem_unknown_fan;
    EXPECT(is_refused(boardheat_Simulation_set_fan_manual(&simulation, positions[at], 0.5), unknown));
    EXPECT(is_refused(boardheat_Simulation_set_fan_manual(&simulation, positions[at], 80), unknown));
    EXPECT(is_refused(boardheat_Simulation_set_fan_automatic(&simulation, positions[at]), unknown));
  }

  run(&simulation, 1, 1);
  EXPECT(aims_for(&simulation, 0.8, boardheat_Cause_manual));
  EXPECT(boardheat_Simulation_set_fan_automatic(&simulation, 0).kind == boardheat_NothingOrFanProblem_ok);
  EXPECT(aims_for(&simulation, 0, boardheat_Cause_minimum));
  boardheat_drop_Simulation(&simulation);
}

typedef struct {
  const Sample *sample;
  double watts;
  boardheat_Balance heat;
} Trial;

static void *run_trial(void *argument) {
  Trial *trial = argument;
  boardheat_Simulation simulation = start_or_exit(&trial->sample->design);
  run(&simulation, trial->watts, 5000);
  trial->heat = boardheat_Simulation_balance(&simulation);
  boardheat_drop_Simulation(&simulation);
  return NULL;
}

static void test_threads_get_the_answers_that_each_would_alone(void) {
  Sample sample;
  fill(&sample);
  Trial together[4];
  pthread_t threads[COUNT(together)];
  for (size_t at = 0; at < COUNT(together); at++) {
    together[at] = (Trial){.sample = &sample, .watts = 1 + at};
    EXPECT(pthread_create(&threads[at], NULL, run_trial, &together[at]) == 0);
  }

  for (size_t at = 0; at < COUNT(together); at++) {
    EXPECT(pthread_join(threads[at], NULL) == 0);
    Trial alone = {.sample = &sample, .watts = 1 + at};
    run_trial(&alone);
    EXPECT(memcmp(&alone.heat, &together[at].heat, sizeof alone.heat) == 0);
  }
}

static bool is_out_of_range(const boardheat_Design *design) {
  boardheat_SimulationOrBadDesign made;
  if (boardheat_try_Simulation_new(NULL, design, &made) != boardheat_RETURNED) return true;
  if (made.kind == boardheat_SimulationOrBadDesign_ok) boardheat_drop_Simulation(&made.ok);
  return false;
}

// C can put anything in a field, so each one has to be tested on the way in, however deep it lies.
static void test_refuses_a_bad_number_in_any_field(void) {
  Sample sample;
  fill(&sample);
  boardheat_CurvePoint point = {.celsius = 50, .speed = 1};
  boardheat_Curve curve = {.part = 0, .points = {.data = &point, .size = 1}};
  boardheat_Fan fan = {.top_rpm = 2000, .top_cfm = 4, .top_dba = 40, .spin_up_seconds = 4,
                       .spin_down_seconds = 8, .curves = {.data = &curve, .size = 1}};
  boardheat_Zone zone = {
    .sweep = {.is_some = true, .value = {.area = {.columns = 1, .rows = 1}, .film = 20, .rated_cfm = 4}}};
  int64_t first_zone = 0;
  boardheat_AirPath path = {.fan = 0, .share = 1, .zones = {.data = &first_zone, .size = 1}};
  boardheat_Design *design = &sample.design;
  design->fans = (boardheat_FanList){.data = &fan, .size = 1};
  design->zones = (boardheat_ZoneList){.data = &zone, .size = 1};
  design->paths = (boardheat_AirPathList){.data = &path, .size = 1};
  sample.sink.fins = (boardheat_FinsOrNone){.is_some = true, .value = {.conductance = 1, .rated_cfm = 4}};
  boardheat_Part *part = &sample.parts[0];
  part->throttle = (boardheat_ThrottleOrNone){
    .is_some = true, .value = {.trip_celsius = 90, .release_celsius = 80, .release_ticks = 1}};

  // Each field is given with a number that would make no sense there.
  struct { double *field, senseless; } floats[] = {
    {&design->room_celsius, -274}, {&design->tick_seconds, 0}, {&design->still_film, -1},
    {&design->board.cell_mm, 0}, {&design->board.laminate_mm, 0}, {&design->board.copper_mm, 0},
    {&sample.coverage[1], 1.01},
    {&part->heat_capacity, 0}, {&part->board_resistance, 0}, {&part->mount.value.resistance, 0},
    {&part->throttle.value.trip_celsius, -274}, {&part->throttle.value.release_celsius, -274},
    {&part->throttle.value.limit_watts, -1},
    {&sample.sink.heat_capacity, 0}, {&sample.sink.still_conductance, -1},
    {&sample.sink.fins.value.conductance, -1}, {&sample.sink.fins.value.rated_cfm, 0},
    {&fan.top_rpm, 0}, {&fan.top_cfm, 0}, {&fan.top_dba, 201}, {&fan.spin_up_seconds, 0},
    {&fan.spin_down_seconds, 0}, {&fan.min_speed, 1.01}, {&point.celsius, -274}, {&point.speed, 1.01},
    {&curve.hysteresis, -0.01}, {&curve.hysteresis, 200.01},
    {&fan.running_floor, -0.01}, {&fan.running_floor, 1.01}, {&fan.start_speed, -0.01}, {&fan.start_speed, 1.01},
    {&zone.sweep.value.film, -1}, {&zone.sweep.value.rated_cfm, 0}, {&path.share, -0.01},
  };
  for (size_t at = 0; at < COUNT(floats); at++) {
    double good = *floats[at].field, bad[] = {floats[at].senseless, NAN, INFINITY, -INFINITY};
    for (size_t choice = 0; choice < COUNT(bad); choice++) {
      *floats[at].field = bad[choice];
      EXPECT(is_out_of_range(design));
    }
    *floats[at].field = good;
    EXPECT(!is_out_of_range(design));
  }

  struct { int64_t *field, senseless; } integers[] = {
    {&design->board.columns, 0}, {&design->board.rows, 0},
    {&part->footprint.column, -1}, {&part->footprint.row, -1},
    {&part->footprint.columns, 0}, {&part->footprint.rows, 0}, {&zone.sweep.value.area.rows, 0},
    {&part->mount.value.sink, -1}, {&part->throttle.value.release_ticks, 0},
    {&sample.sink.fins.value.zone, -1}, {&curve.part, -1}, {&path.fan, -1}, {&first_zone, -1},
    {&fan.step_down_ticks, -1}, {&fan.step_down_ticks, 1000001},
  };
  for (size_t at = 0; at < COUNT(integers); at++) {
    int64_t good = *integers[at].field;
    *integers[at].field = integers[at].senseless;
    EXPECT(is_out_of_range(design));
    *integers[at].field = good;
    EXPECT(!is_out_of_range(design));
  }
}

int main(void) {
  test_settles_after_its_design_is_gone();
  test_reports_throttling();
  test_refuses_a_bad_load_and_goes_on();
  test_threads_get_the_answers_that_each_would_alone();
  test_refuses_bad_designs();
  test_names_the_path_that_repeats_a_zone();
  test_reasons_keep_their_numbers();
  test_reads_why_each_fan_has_its_target();
  test_causes_keep_their_numbers();
  test_sets_a_fan_by_hand_and_refuses_bad_calls();
  test_refuses_a_bad_number_in_any_field();
  puts("The C tests passed.");
}
