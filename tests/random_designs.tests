// Makes up designs in which everything may overlap, share and cross.

import random { Rng }
import /model/air { AirPath }
import /model/board { Area, Board }
import /model/design { Design, Fins, Mount, Part, Sink, Sweep, Zone }
import /model/fans { Curve, CurvePoint, Fan }
import /model/throttle { Throttle }

// Draws each physical quantity from within a factor of `spread` of a typical value.
pub data Dice { rng: Rng, spread: F64 }

pub fn Dice.around(edit self, typical: F64) -> F64 {
  typical * @spread.pow(2.0 * @rng.float() - 1.0)
}

pub fn Dice.design(edit self) -> Design {
  (columns, rows) = (1 + @rng.below(4), 1 + @rng.below(4))
  board = Board {
    columns,
    rows,
    cell_mm: @around(1.0),
    laminate_mm: @around(1.0),
    copper_mm: @around(1.0),
    coverage: List.filled_by(columns * rows, _ => if @rng.chance(0.2) {
      0.0
    } else {
      0.05 * @rng.float()
    }),
  }

  Design {
    room_celsius: 20.0 + 10.0 * @rng.float(),
    tick_seconds: 0.01 + 0.1 * @rng.float(),
    still_film: if @rng.chance(0.2) { 0.0 } else { @around(1000.0) },
    parts: List.filled_by(3, _ => @part(board)),
    sinks: List.filled_by(2, _ => @sink()),
    fans: List.filled_by(2, _ => @fan()),
    zones: List.filled_by(3, _ => @zone(board)),
    paths: List.filled_by(4, at => @path(fan: at % 2)),
    board,
  }
}

// Half of the loads are zero, so that parts also cool.
pub fn Dice.loads(edit self) -> List<F64> {
  List.filled_by(3, _ => if @rng.chance(0.5) { 0.0 } else { @around(3.0) })
}

pub fn area_on(board: Board, edit rng: Rng) -> Area {
  (column, row) = (rng.below(board.columns), rng.below(board.rows))
  Area {
    column,
    row,
    columns: 1 + rng.below(board.columns - column),
    rows: 1 + rng.below(board.rows - row),
  }
}

// Goes among three zones, and may come back to one by way of another.
pub fn route(length: Size, edit rng: Rng) -> List<Size> {
  var zones = List<Size>(), zone: Size = rng.below(3)
  for _ in 0..length {
    zones.push(zone)
    zone = (zone + 1 + rng.below(2)) % 3
  }

  zones
}

fn Dice.part(edit self, board: Board) -> Part {
  mount = Mount { sink: @rng.below(2), resistance: @around(2.0) }
  release_celsius = 32.0 + 20.0 * @rng.float()
  throttle = Throttle {
    trip_celsius: release_celsius + 5.0 * F64(@rng.below(3)),
    release_celsius,
    release_ticks: 1 + @rng.below(4),
    limit_watts: @around(0.1),
  }

  Part {
    footprint: area_on(board, edit @rng),
    heat_capacity: @around(0.01),
    board_resistance: @around(20.0),
    mount: if @rng.chance(0.7) { mount } else { none },
    throttle: if @rng.chance(0.8) { throttle } else { none },
    is_traced: true,
  }
}

fn Dice.sink(edit self) -> Sink {
  fins = Fins { zone: @rng.below(3), conductance: @around(0.5), rated_cfm: @around(1.0) }
  Sink {
    heat_capacity: @around(0.1),
    still_conductance: @around(0.1),
    fins: if @rng.chance(0.8) { fins } else { none },
  }
}

fn Dice.fan(edit self) -> Fan {
  Fan {
    top_rpm: 2000.0,
    top_cfm: @around(1.0),
    top_dba: 35.0,
    spin_up_seconds: @around(1.0),
    spin_down_seconds: @around(1.0),
    min_speed: if @rng.chance(0.5) { 0.0 } else { 0.3 * @rng.float() },
    curves: List.filled_by(@rng.below(4), _ => @curve()),
  }
}

fn Dice.curve(edit self) -> Curve {
  points = List.filled_by(1 + @rng.below(4), _ => CurvePoint {
    celsius: 10.0 * F64(2 + @rng.below(6)),
    speed: F64(@rng.below(5)) / 4.0,
  })

  Curve { part: @rng.below(3), points: points.sorted_by(point => point.celsius) }
}

fn Dice.zone(edit self, board: Board) -> Zone {
  sweep = Sweep { area: area_on(board, edit @rng), film: @around(1000.0), rated_cfm: @around(1.0) }
  Zone { sweep: if @rng.chance(0.7) { sweep } else { none } }
}

fn Dice.path(edit self, fan: Size) -> AirPath {
  AirPath { fan, share: 0.5 * @rng.float(), zones: route(@rng.below(4), edit @rng) }
}
