// Tries a fan setting on an invented motherboard for ten minutes, and prints what happened.
// Its one argument is the processor temperature at which the fans reach top speed.
#include "sample_board.h"

static const char *const part_names[PART_COUNT] = {"CPU", "VRM", "memory", "GPU", "SSD", "chipset"};
enum { CELL_MM = 4, COLUMNS = WIDTH_MM / CELL_MM, ROWS = HEIGHT_MM / CELL_MM, TICKS_PER_MINUTE = 600 };

static void print_part_names(const char *corner) {
  printf("%-8s", corner);
  for (int part = 0; part < PART_COUNT; part++) printf("%8s", part_names[part]);
}

static void print_readings(const boardheat_Simulation *simulation) {
  printf("%6.1f s", boardheat_Simulation_seconds(simulation));
  boardheat_PartReadingList parts = boardheat_Simulation_part_readings(simulation);
  for (size_t at = 0; at < parts.size; at++) printf("%8.1f", parts.data[at].celsius);
  boardheat_drop_PartReadingList(&parts);

  boardheat_FanReadingList fans = boardheat_Simulation_fan_readings(simulation);
  for (size_t at = 0; at < fans.size; at++) printf("%7.0f rpm", fans.data[at].rpm);
  boardheat_drop_FanReadingList(&fans);

  boardheat_F64OrNone noise = boardheat_Simulation_noise_dba(simulation);
  if (noise.is_some) printf("%6.1f dBA\n", noise.value);
  else printf("    silent\n");
}

static void print_warming(const boardheat_Simulation *simulation) {
  puts("\nDegrees by which the part on the left has warmed each part:");
  print_part_names("");
  for (int source = 0; source < PART_COUNT; source++) {
    boardheat_WarmingOrNone warming = boardheat_Simulation_warming_by(simulation, source);
    if (!warming.is_some) continue;
    printf("\n%-8s", part_names[source]);
    for (int part = 0; part < PART_COUNT; part++) printf("%8.1f", warming.value.parts.data[part]);
    boardheat_drop_WarmingOrNone(&warming);
  }
  putchar('\n');
}

// A character is about twice as tall as it's wide, so this leaves out every other row.
static void print_board(const boardheat_Simulation *simulation) {
  static const char shades[] = " .:-=+*#%@";
  puts("\nThe board, from ' ' below 32 C to '@' at 64 C and above:");
  boardheat_F64List cells = boardheat_Simulation_board_celsius(simulation);
  for (int row = 0; row < ROWS; row += 2) {
    putchar('|');
    for (int column = 0; column < COLUMNS; column++) {
      putchar(shades[(int)fmin(fmax((cells.data[row * COLUMNS + column] - 28) / 4, 0), 9)]);
    }
    puts("|");
  }
  boardheat_drop_F64List(&cells);
}

int main(int argc, char **argv) {
  char *end = "";
  double full_speed_celsius = argc == 2 ? strtod(argv[1], &end) : 140;
  if (argc > 2 || *end || !(full_speed_celsius >= 45)) {
    fputs("Give the processor temperature for top fan speed, from 45 C up, or nothing for a quiet 140.\n", stderr);
    return 2;
  }

  boardheat_Simulation simulation = start_sample_board(CELL_MM, full_speed_celsius, true);
  print_part_names("time");
  puts("    CPU fan  front fan     noise");
  for (int tick = 1; tick <= 10 * TICKS_PER_MINUTE; tick++) {
    boardheat_EventList events = tick_sample_board(&simulation);
    for (size_t at = 0; at < events.size; at++) {
      boardheat_Event event = events.data[at];
      bool is_throttled = event.change == boardheat_Change_throttled;
      printf("%6.1f s    %s %s\n", event.seconds, part_names[event.part], is_throttled ? "slows down" : "resumes");
    }
    boardheat_drop_EventList(&events);
    if (tick % TICKS_PER_MINUTE == 0) print_readings(&simulation);
  }

  print_warming(&simulation);
  print_board(&simulation);
  boardheat_Balance heat = boardheat_Simulation_balance(&simulation);
  printf("\n%.0f J supplied = %.0f J stored + %.0f J carried away, to within %.0e J\n",
         heat.supplied, heat.stored, heat.carried_away, fabs(heat.supplied - heat.stored - heat.carried_away));
  boardheat_drop_Simulation(&simulation);
}
