// Small designs that the tests share.

import ./air { AirPath }
import ./board { Area, Board, CellCount, CellPosition }
import ./design { Design, Fins, Mount, Part, Sink, Zone }
import ./fans { Curve, CurvePoint, Fan }
import ./units { Celsius, Fraction }

pub fn cell(column: CellPosition, row: CellPosition = 0) -> Area {
  Area { column, row, columns: 1, rows: 1 }
}

pub fn path(zones: [Size], fan: Size = 0, share: Fraction = 1.0) -> AirPath {
  AirPath { fan, share, zones }
}

// A row of solid 1 cm cells, each of 0.0396 W/K and 0.4345 J/K, that loses nothing to the room.
pub fn strip(columns: CellCount) -> Design {
  board = Board {
    columns,
    rows: 1,
    cell_mm: 10.0,
    laminate_mm: 2.0,
    copper_mm: 0.1,
    coverage: List.filled(columns, 1.0),
  }

  Design { room_celsius: 25.0, tick_seconds: 1.0, still_film: 0.0, board }
}

pub fn bare_part(column: CellPosition) -> Part {
  Part { footprint: cell(column), heat_capacity: 1.0, board_resistance: 2.0 }
}

// A part that's insulated from the board, and has 0.5 K/W to its sink.
pub fn mounted_part(sink: Size) -> Part {
  Part { ..bare_part(0), board_resistance: 1e12, mount: Mount { sink, resistance: 0.5 } }
}

pub const passive_sink = Sink { heat_capacity: 2.0, still_conductance: 0.5 }

pub fn fixed_fan(speed: Fraction) -> Fan {
  Fan {
    top_rpm: 2000.0,
    top_cfm: 4.0,
    top_dba: 40.0,
    spin_up_seconds: 4.0,
    spin_down_seconds: 8.0,
    min_speed: speed,
  }
}

// A curve that goes from rest to top speed.
pub fn ramp(part: Size, from: Celsius, to: Celsius) -> Curve {
  Curve {
    part,
    points: [CurvePoint { celsius: from, speed: 0.0 }, CurvePoint { celsius: to, speed: 1.0 }],
  }
}

// Two insulated parts, each on a sink of 1 W/K at 4 CFM. One fan blows through both, part 0's
// first.
pub fn tunnel(fan: Fan) -> Design {
  sinks = [0, 1].map(zone => Sink {
    heat_capacity: 2.0,
    still_conductance: 0.0,
    fins: Fins { zone, conductance: 1.0, rated_cfm: 4.0 },
  })

  Design {
    ..strip(1),
    parts: [mounted_part(0), mounted_part(1)],
    sinks,
    fans: [fan],
    zones: [Zone {}, Zone {}],
    paths: [path([0, 1])],
  }
}
