// The designs that the worked cases share.

import /model/board { Board }
import /model/design { Design, Fins, Mount, Part, Sink, Zone }
import /model/fans { Fan }
import /model/samples { cell, fixed_fan, path }
import /model/units { Fraction }

// A load of W watts leaves any of its parts at 25 + W C by the end of the tick.
pub fn bench(fans: [Fan], part_count: Size = 1) -> Design {
  board = Board {
    columns: 1,
    rows: 1,
    cell_mm: 20.0,
    laminate_mm: 1.5,
    copper_mm: 0.14,
    coverage: [0.5],
  }

  part = Part {
    footprint: cell(0),
    heat_capacity: 1e-9,
    board_resistance: 1e9,
    mount: Mount { sink: 0, resistance: 1.0 },
  }

  Design {
    room_celsius: 25.0,
    tick_seconds: 1.0,
    still_film: 0.0,
    board,
    parts: List.filled(part_count, part),
    sinks: [Sink { heat_capacity: 1e9, still_conductance: 0.0 }],
    fans,
  }
}

// README.md's "start at 55 C, stop below 45 C", with no curve on the fan, and with the part traced.
pub fn cooled_processor(min_speed: Fraction) -> Design {
  fan = Fan { ..fixed_fan(min_speed), top_cfm: 50.0, top_dba: 38.0, spin_down_seconds: 10.0 }
  fins = Fins { zone: 0, conductance: 7.0, rated_cfm: 60.0 }
  processor = Part {
    footprint: cell(0),
    heat_capacity: 20.0,
    board_resistance: 4.0,
    mount: Mount { sink: 0, resistance: 0.1 },
    is_traced: true,
  }

  Design {
    ..bench([fan]),
    tick_seconds: 0.1,
    still_film: 8.0,
    parts: [processor],
    sinks: [Sink { heat_capacity: 350.0, still_conductance: 0.4, fins }],
    zones: [Zone {}],
    paths: [path([0])],
  }
}
