// States the range of each number in a design. The fields' types enforce these, and the bounds are
// written out again here so that neither a wider unit nor a field of the wrong unit goes unnoticed.
//
// None of the ranges holds a NaN or an infinity, and none that's divided by holds a zero.

import ./air { AirPath }
import ./board { Area, Board }
import ./design { Design, Fins, Mount, Part, Sink, Sweep }
import ./fans { Curve, CurvePoint, Fan }
import ./throttle { Throttle }

pub proof fn design_is_in_range(design: Design) {
  claim -273.15 <= design.room_celsius <= 2000.0
    and 1e-6 <= design.tick_seconds <= 3600.0
    and 0.0 <= design.still_film <= 1e6
}

pub proof fn board_is_in_range(board: Board, area: Area) {
  claim board.columns >= 1 and board.rows >= 1
  claim 0.001 <= board.cell_mm <= 1000.0
    and 0.001 <= board.laminate_mm <= 1000.0
    and 0.001 <= board.copper_mm <= 1000.0
  claim every coverage in board.coverage { 0.0 <= coverage <= 1.0 }
  claim area.column >= 0 and area.row >= 0 and area.columns >= 1 and area.rows >= 1
}

pub proof fn part_is_in_range(part: Part, mount: Mount, throttle: Throttle) {
  claim 1e-9 <= part.heat_capacity <= 1e9 and 1e-6 <= part.board_resistance <= 1e12
  claim 1e-6 <= mount.resistance <= 1e12
  claim -273.15 <= throttle.trip_celsius <= 2000.0
    and -273.15 <= throttle.release_celsius <= 2000.0
    and throttle.release_ticks >= 1
    and 0.0 <= throttle.limit_watts <= 1e6
}

pub proof fn sink_is_in_range(sink: Sink, fins: Fins) {
  claim 1e-9 <= sink.heat_capacity <= 1e9 and 0.0 <= sink.still_conductance <= 1e6
  claim 0.0 <= fins.conductance <= 1e6 and 0.001 <= fins.rated_cfm <= 1e6
}

pub proof fn fan_is_in_range(fan: Fan, curve: Curve, point: CurvePoint) {
  claim 1.0 <= fan.top_rpm <= 1e6
    and 0.001 <= fan.top_cfm <= 1e6
    and -100.0 <= fan.top_dba <= 200.0
    and 0.001 <= fan.spin_up_seconds <= 3600.0
    and 0.001 <= fan.spin_down_seconds <= 3600.0
    and 0.0 <= fan.min_speed <= 1.0
    and 0 <= fan.step_down_ticks <= 1_000_000
    and 0.0 <= fan.running_floor <= 1.0
    and 0.0 <= fan.start_speed <= 1.0
  claim 0.0 <= curve.hysteresis <= 200.0
  claim -273.15 <= point.celsius <= 2000.0 and 0.0 <= point.speed <= 1.0
}

pub proof fn air_is_in_range(path: AirPath, sweep: Sweep) {
  claim 0.0 <= path.share <= 1.0
  claim 0.0 <= sweep.film <= 1e6 and 0.001 <= sweep.rated_cfm <= 1e6
}
