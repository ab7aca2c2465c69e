// Makes up designs whose numbers lie anywhere in the ranges that are accepted, and often at an end.

import random { Rng }
import /model/air { AirPath }
import /model/board { Board }
import /model/design { Design, Fins, Mount, Part, Sink, Sweep, Zone }
import /model/fans { Fan }
import ./random_designs { area_on, route }

pub data Extremes { rng: Rng }

// Most of these are too stiff, and are refused.
pub fn Extremes.design(edit self) -> Design {
  (columns, rows) = (1 + @rng.below(3), 1 + @rng.below(3))
  board = Board {
    columns,
    rows,
    cell_mm: @between(0.001, 1000.0),
    laminate_mm: @between(0.001, 1000.0),
    copper_mm: @between(0.001, 1000.0),
    coverage: List.filled_by(columns * rows, _ => @up_to(1.0)),
  }

  Design {
    // At 0 C, no rise is too small to show in a reading.
    room_celsius: [0.0, 0.0, -273.15, 2000.0][@rng.below(4)],
    tick_seconds: @between(1e-6, 3600.0),
    still_film: @up_to(1e6),
    parts: List.filled_by(3, _ => @part(board)),
    sinks: List.filled_by(2, _ => @sink()),
    fans: List.filled_by(2, _ => @fan()),
    zones: List.filled_by(3, _ => @zone(board)),
    paths: List.filled_by(4, at => @path(fan: at % 2)),
    board,
  }
}

pub fn Extremes.loads(edit self) -> List<F64> {
  List.filled_by(3, _ => if @rng.chance(0.5) { 0.0 } else { @up_to(1e6) })
}

fn Extremes.between(edit self, low: F64, high: F64) -> F64 {
  match @rng.below(4) {
    0 => low
    1 => high
    else => (low * (high / low).pow(@rng.float())).clamp(low, high)
  }
}

// A range that begins at zero also holds the floats that are too small to have many digits.
fn Extremes.up_to(edit self, high: F64) -> F64 {
  match @rng.below(12) {
    0 => 0.0
    1 => 5e-324 * F64(1 + @rng.below(5))
    2 => @between(1e-300, high)
    else => @between(1e-6, high)
  }
}

fn Extremes.part(edit self, board: Board) -> Part {
  mount = Mount { sink: @rng.below(2), resistance: @between(1e-6, 1e12) }
  Part {
    footprint: area_on(board, edit @rng),
    heat_capacity: @between(1e-9, 1e9),
    board_resistance: @between(1e-6, 1e12),
    mount: if @rng.chance(0.7) { mount } else { none },
    is_traced: true,
  }
}

fn Extremes.sink(edit self) -> Sink {
  fins = Fins { zone: @rng.below(3), conductance: @up_to(1e6), rated_cfm: @between(0.001, 1e6) }
  Sink {
    heat_capacity: @between(1e-9, 1e9),
    still_conductance: @up_to(1e6),
    fins: if @rng.chance(0.8) { fins } else { none },
  }
}

fn Extremes.fan(edit self) -> Fan {
  Fan {
    top_rpm: 2000.0,
    top_cfm: @between(0.001, 1e6),
    top_dba: 35.0,
    spin_up_seconds: @between(0.001, 3600.0),
    spin_down_seconds: 1.0,
    min_speed: @up_to(1.0),
  }
}

fn Extremes.zone(edit self, board: Board) -> Zone {
  area = area_on(board, edit @rng)
  sweep = Sweep { area, film: @up_to(1e6), rated_cfm: @between(0.001, 1e6) }
  Zone { sweep: if @rng.chance(0.5) { sweep } else { none } }
}

fn Extremes.path(edit self, fan: Size) -> AirPath {
  AirPath { fan, share: @up_to(0.5), zones: route(@rng.below(6), edit @rng) }
}
