// Runs ten minutes of the whole sample board in 1 mm cells, times it, and checks that 2 mm cells
// give nearly the same answers. Its zones have to stay well inside README.md's limit on the accuracy.
#include "sample_board.h"
#include "timing.h"

// Runs a tick, and returns how far the zones' temperatures changed in all.
static double tick_for_change(boardheat_Simulation *simulation) {
  boardheat_ZoneReadingList before = boardheat_Simulation_zone_readings(simulation);
  boardheat_EventList events = tick_sample_board(simulation);
  boardheat_ZoneReadingList after = boardheat_Simulation_zone_readings(simulation);
  double change = 0;
  for (size_t at = 0; at < after.size; at++) change += fabs(after.data[at].celsius - before.data[at].celsius);
  boardheat_drop_ZoneReadingList(&before);
  boardheat_drop_EventList(&events);
  boardheat_drop_ZoneReadingList(&after);
  return change;
}

static boardheat_PartReadingList run(double cell_mm) {
  double started = thread_seconds();
  boardheat_Simulation simulation = start_sample_board(cell_mm, 70, false);
  for (int tick = 0; tick < 6000; tick++) {
    if (!(tick_for_change(&simulation) < 0.04)) exit(1);
  }

  boardheat_Balance heat = boardheat_Simulation_balance(&simulation);
  double error = fabs(heat.supplied - heat.stored - heat.carried_away) / heat.supplied;
  printf("%g mm cells: %d steps a tick, %.1f s, balanced to %.0e\n", cell_mm,
         (int)boardheat_Simulation_steps_per_tick(&simulation), thread_seconds() - started, error);
  if (!(error < 1e-11)) exit(1);

  boardheat_PartReadingList parts = boardheat_Simulation_part_readings(&simulation);
  boardheat_drop_Simulation(&simulation);
  return parts;
}

int main(void) {
  boardheat_PartReadingList coarse = run(2), fine = run(1);
  for (int part = 0; part < PART_COUNT; part++) {
    printf("part %d: %.3f C and %.3f C\n", part, coarse.data[part].celsius, fine.data[part].celsius);
    if (!(fabs(coarse.data[part].celsius - fine.data[part].celsius) < 0.1)) return 1;
  }

  boardheat_drop_PartReadingList(&coarse);
  boardheat_drop_PartReadingList(&fine);
}
