// An invented ATX motherboard, at any size of cell.
//
// The front fan blows over the memory and on toward the processor, and over the graphics card and on
// to the SSD. The processor's fan blows through its cooler and then over the voltage regulator.
#ifndef SAMPLE_BOARD_H
#define SAMPLE_BOARD_H

#include <math.h>
#include <stdlib.h>
#include "common.h"

enum { CPU, VRM, MEMORY, GPU, SSD, CHIPSET, PART_COUNT };
enum { CPU_SINK, VRM_SINK, GPU_SINK, SSD_SINK };
enum { CPU_FAN, FRONT_FAN };
enum { MEMORY_AIR, COOLER_AIR, VRM_AIR, GPU_AIR, SSD_AIR };
enum { WIDTH_MM = 244, HEIGHT_MM = 304 };

static boardheat_Area area_mm(double cell_mm, double x, double y, double width, double height) {
  int64_t column = lround(x / cell_mm), row = lround(y / cell_mm);
  return (boardheat_Area){
    .column = column, .columns = lround((x + width) / cell_mm) - column,
    .row = row, .rows = lround((y + height) / cell_mm) - row,
  };
}

// The planes are nearly solid around the processor, and cut by traces elsewhere.
static double coverage_at(double x_mm, double y_mm) { return x_mm < 150 && y_mm < 130 ? 0.9 : 0.5; }

// The fans reach top speed when the processor is at `full_speed_celsius`. Exits if the design is refused.
static boardheat_Simulation start_sample_board(double cell_mm, double full_speed_celsius, bool is_traced) {
  boardheat_Area whole = area_mm(cell_mm, 0, 0, WIDTH_MM, HEIGHT_MM);
  size_t cell_count = whole.columns * whole.rows;
  double *coverage = malloc(cell_count * sizeof *coverage);
  if (!coverage) abort();
  for (size_t at = 0; at < cell_count; at++) {
    coverage[at] = coverage_at((at % whole.columns + 0.5) * cell_mm, (at / whole.columns + 0.5) * cell_mm);
  }

  boardheat_Part parts[] = {
    [CPU] = {
      .footprint = area_mm(cell_mm, 80, 56, 40, 40), .heat_capacity = 20, .board_resistance = 4,
      .mount = SOME(.sink = CPU_SINK, .resistance = 0.12),
      .throttle = SOME(.trip_celsius = 95, .release_celsius = 80, .release_ticks = 100, .limit_watts = 95),
    },
    [VRM] = {
      .footprint = area_mm(cell_mm, 40, 32, 16, 88), .heat_capacity = 12, .board_resistance = 1.5,
      .mount = SOME(.sink = VRM_SINK, .resistance = 0.6),
    },
    [MEMORY] = {.footprint = area_mm(cell_mm, 168, 16, 32, 128), .heat_capacity = 40, .board_resistance = 2},
    [GPU] = {
      .footprint = area_mm(cell_mm, 48, 176, 88, 8), .heat_capacity = 30, .board_resistance = 12,
      .mount = SOME(.sink = GPU_SINK, .resistance = 0.1),
    },
    [SSD] = {
      .footprint = area_mm(cell_mm, 48, 216, 80, 24), .heat_capacity = 8, .board_resistance = 15,
      .mount = SOME(.sink = SSD_SINK, .resistance = 1.5),
      .throttle = SOME(.trip_celsius = 70, .release_celsius = 65, .release_ticks = 50, .limit_watts = 2),
    },
    [CHIPSET] = {.footprint = area_mm(cell_mm, 176, 224, 24, 24), .heat_capacity = 5, .board_resistance = 3},
  };
  for (int part = 0; part < PART_COUNT; part++) parts[part].is_traced = is_traced;

  boardheat_Sink sinks[] = {
    [CPU_SINK] = {.heat_capacity = 350, .still_conductance = 0.4,
                  .fins = SOME(.zone = COOLER_AIR, .conductance = 7, .rated_cfm = 60)},
    [VRM_SINK] = {.heat_capacity = 70, .still_conductance = 0.1,
                  .fins = SOME(.zone = VRM_AIR, .conductance = 0.6, .rated_cfm = 25)},
    [GPU_SINK] = {.heat_capacity = 400, .still_conductance = 0.5,
                  .fins = SOME(.zone = GPU_AIR, .conductance = 7, .rated_cfm = 35)},
    [SSD_SINK] = {.heat_capacity = 15, .still_conductance = 0.04,
                  .fins = SOME(.zone = SSD_AIR, .conductance = 0.3, .rated_cfm = 35)},
  };

  boardheat_CurvePoint cpu_points[] = {{.celsius = 45, .speed = 0.25}, {.celsius = full_speed_celsius, .speed = 1}};
  boardheat_CurvePoint vrm_points[] = {{.celsius = 70, .speed = 0}, {.celsius = 110, .speed = 1}};
  boardheat_CurvePoint gpu_points[] = {{.celsius = 45, .speed = 0.25}, {.celsius = 100, .speed = 1}};
  boardheat_Curve cpu_fan_curves[] = {{.part = CPU, .points = LIST(cpu_points)}, {.part = VRM, .points = LIST(vrm_points)}};
  boardheat_Curve front_fan_curves[] = {{.part = CPU, .points = LIST(cpu_points)}, {.part = GPU, .points = LIST(gpu_points)}};
  boardheat_Fan fans[] = {
    [CPU_FAN] = {.top_rpm = 2000, .top_cfm = 50, .top_dba = 38, .spin_up_seconds = 4, .spin_down_seconds = 10,
                 .min_speed = 0.2, .curves = LIST(cpu_fan_curves)},
    [FRONT_FAN] = {.top_rpm = 1500, .top_cfm = 60, .top_dba = 34, .spin_up_seconds = 6, .spin_down_seconds = 12,
                   .min_speed = 0.2, .curves = LIST(front_fan_curves)},
  };

  boardheat_Zone zones[] = {
    [MEMORY_AIR] = {.sweep = SOME(.area = area_mm(cell_mm, 152, 0, 92, 152), .film = 40, .rated_cfm = 25)},
    [COOLER_AIR] = {.sweep = {.is_some = false}},
    [VRM_AIR] = {.sweep = SOME(.area = area_mm(cell_mm, 0, 0, 152, 152), .film = 25, .rated_cfm = 25)},
    [GPU_AIR] = {.sweep = SOME(.area = area_mm(cell_mm, 136, 152, 108, 152), .film = 30, .rated_cfm = 35)},
    [SSD_AIR] = {.sweep = SOME(.area = area_mm(cell_mm, 0, 152, 136, 152), .film = 20, .rated_cfm = 35)},
  };

  int64_t upper[] = {MEMORY_AIR, COOLER_AIR}, lower[] = {GPU_AIR, SSD_AIR};
  int64_t over_vrm[] = {COOLER_AIR, VRM_AIR}, straight_out[] = {COOLER_AIR};
  boardheat_AirPath paths[] = {
    {.fan = FRONT_FAN, .share = 0.4, .zones = LIST(upper)},
    {.fan = FRONT_FAN, .share = 0.6, .zones = LIST(lower)},
    {.fan = CPU_FAN, .share = 0.5, .zones = LIST(over_vrm)},
    {.fan = CPU_FAN, .share = 0.5, .zones = LIST(straight_out)},
  };

  boardheat_Design design = {
    .room_celsius = 28,
    .tick_seconds = 0.1,
    .still_film = 6,
    .board = {.columns = whole.columns, .rows = whole.rows, .cell_mm = cell_mm, .laminate_mm = 1.5,
              .copper_mm = 0.21, .coverage = {.data = coverage, .size = cell_count}},
    .parts = LIST(parts), .sinks = LIST(sinks), .fans = LIST(fans), .zones = LIST(zones), .paths = LIST(paths),
  };

  boardheat_Simulation simulation = start_or_exit(&design);
  free(coverage);
  return simulation;
}

// Runs one tick of a minute's idling, then a render, then a game that loads from the SSD. The caller
// drops the events.
static boardheat_EventList tick_sample_board(boardheat_Simulation *simulation) {
  static const double idle[] = {[CPU] = 15, [VRM] = 2, [MEMORY] = 2, [GPU] = 12, [SSD] = 0.5, [CHIPSET] = 3};
  static const double render[] = {[CPU] = 235, [VRM] = 25, [MEMORY] = 8, [GPU] = 12, [SSD] = 1, [CHIPSET] = 4};
  static const double game[] = {[CPU] = 80, [VRM] = 8, [MEMORY] = 6, [GPU] = 160, [SSD] = 9, [CHIPSET] = 5};
  double seconds = boardheat_Simulation_seconds(simulation);
  return tick_or_exit(simulation, seconds < 60 ? idle : seconds < 360 ? render : game, PART_COUNT);
}

#endif
