// A board whose parts can be put at any temperature, for the worked cases on fans.

import /model/board { Board }
import /model/design { Design, Mount, Part, Sink }
import /model/fans { Curve, CurvePoint, Fan }
import /model/samples { cell, fixed_fan, ramp }
import /model/units { Celsius, Fraction }

// A load of W watts leaves any of its parts at 25 + W C by the end of the tick.
pub fn bench(fans: [Fan], part_count: Size = 1) -> Design {
  board = Board {
    columns: 1,
    rows: 1,
    cell_mm: 20.0,
    laminate_mm: 1.5,
    copper_mm: 0.14,
    coverage: [0.5],
  }

  part = Part {
    footprint: cell(0),
    heat_capacity: 1e-9,
    board_resistance: 1e9,
    mount: Mount { sink: 0, resistance: 1.0 },
  }

  Design {
    room_celsius: 25.0,
    tick_seconds: 1.0,
    still_film: 0.0,
    board,
    parts: List.filled(part_count, part),
    sinks: [Sink { heat_capacity: 1e9, still_conductance: 0.0 }],
    fans,
  }
}

pub fn line(part: Size = 0) -> Curve { ramp(part, 40.0, 90.0) }

pub fn step_to_half(celsius: Celsius) -> Curve {
  Curve {
    part: 0,
    points: [CurvePoint { celsius, speed: 0.0 }, CurvePoint { celsius, speed: 0.5 }],
  }
}

pub fn quick_fan(curves: [Curve]) -> Fan {
  Fan { ..fixed_fan(0.0), spin_up_seconds: 1.0, spin_down_seconds: 1.0, curves }
}

pub fn rounded(speed: Fraction) -> F64 { speed.round_to(6) }
