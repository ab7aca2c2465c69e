// Makes up designs in which everything may overlap, share and cross, and loads and fan calls to
// try on them.

import random { Rng }
import /boardheat { Simulation }
import /model/air { AirPath }
import /model/board { Area, Board }
import /model/design { Design, Fins, Mount, Part, Sink, Sweep, Zone }
import /model/fans { Curve, CurvePoint, Fan }
import /model/throttle { Throttle }

// Draws each physical quantity from within a factor of `spread` of a typical value.
pub data Dice { rng: Rng, spread: F64 }

pub fn Dice.around(edit self, typical: F64) -> F64 {
  typical * @spread.pow(2.0 * @rng.float() - 1.0)
}

pub fn Dice.design(edit self) -> Design {
  (columns, rows) = (1 + @rng.below(4), 1 + @rng.below(4))
  board = Board {
    columns,
    rows,
    cell_mm: @around(1.0),
    laminate_mm: @around(1.0),
    copper_mm: @around(1.0),
    coverage: List.filled_by(columns * rows, _ => if @rng.chance(0.2) {
      0.0
    } else {
      0.05 * @rng.float()
    }),
  }

  Design {
    room_celsius: 20.0 + 10.0 * @rng.float(),
    tick_seconds: 0.01 + 0.1 * @rng.float(),
    still_film: if @rng.chance(0.2) { 0.0 } else { @around(1000.0) },
    parts: List.filled_by(3, _ => @part(board)),
    sinks: List.filled_by(2, _ => @sink()),
    fans: List.filled_by(2, _ => @fan()),
    zones: List.filled_by(3, _ => @zone(board)),
    paths: List.filled_by(4, at => @path(fan: at % 2)),
    board,
  }
}

// Half of the loads are zero, so that parts also cool.
pub fn Dice.loads(edit self) -> List<F64> {
  List.filled_by(3, _ => if @rng.chance(0.5) { 0.0 } else { @around(3.0) })
}

pub fn area_on(board: Board, edit rng: Rng) -> Area {
  (column, row) = (rng.below(board.columns), rng.below(board.rows))
  Area {
    column,
    row,
    columns: 1 + rng.below(board.columns - column),
    rows: 1 + rng.below(board.rows - row),
  }
}

// Goes among three zones, and may come back to one by way of another.
pub fn route(length: Size, edit rng: Rng) -> List<Size> {
  var zones = List<Size>(), zone: Size = rng.below(3)
  for _ in 0..length {
    zones.push(zone)
    zone = (zone + 1 + rng.below(2)) % 3
  }

  zones
}

fn Dice.part(edit self, board: Board) -> Part {
  mount = Mount { sink: @rng.below(2), resistance: @around(2.0) }
  release_celsius = 32.0 + 20.0 * @rng.float()
  throttle = Throttle {
    trip_celsius: release_celsius + 5.0 * F64(@rng.below(3)),
    release_celsius,
    release_ticks: 1 + @rng.below(4),
    limit_watts: @around(0.1),
  }

  Part {
    footprint: area_on(board, edit @rng),
    heat_capacity: @around(0.01),
    board_resistance: @around(20.0),
    mount: if @rng.chance(0.7) { mount } else { none },
    throttle: if @rng.chance(0.8) { throttle } else { none },
    is_traced: true,
  }
}

fn Dice.sink(edit self) -> Sink {
  fins = Fins { zone: @rng.below(3), conductance: @around(0.5), rated_cfm: @around(1.0) }
  Sink {
    heat_capacity: @around(0.1),
    still_conductance: @around(0.1),
    fins: if @rng.chance(0.8) { fins } else { none },
  }
}

fn Dice.fan(edit self) -> Fan {
  Fan {
    top_rpm: 2000.0,
    top_cfm: @around(1.0),
    top_dba: 35.0,
    spin_up_seconds: @around(1.0),
    spin_down_seconds: @around(1.0),
    min_speed: if @rng.chance(0.5) { 0.0 } else { 0.3 * @rng.float() },
    curves: List.filled_by(@rng.below(4), _ => @curve()),
  }
}

fn Dice.curve(edit self) -> Curve {
  points = List.filled_by(1 + @rng.below(4), _ => CurvePoint {
    celsius: 10.0 * F64(2 + @rng.below(6)),
    speed: F64(@rng.below(5)) / 4.0,
  })

  Curve { part: @rng.below(3), points: points.sorted_by(point => point.celsius) }
}

fn Dice.zone(edit self, board: Board) -> Zone {
  sweep = Sweep { area: area_on(board, edit @rng), film: @around(1000.0), rated_cfm: @around(1.0) }
  Zone { sweep: if @rng.chance(0.7) { sweep } else { none } }
}

fn Dice.path(edit self, fan: Size) -> AirPath {
  AirPath { fan, share: 0.5 * @rng.float(), zones: route(@rng.below(4), edit @rng) }
}

// Is often at an end of its range, or in quarters like the curves' speeds, which makes ties.
pub fn any_speed(edit rng: Rng) -> F64 {
  [0.0, 5e-324, F64(rng.below(5)) / 4.0, rng.float(), rng.float()][rng.below(5)]
}

pub fn Dice.design_with_settings(edit self) -> Design {
  var design = @design()
  for edit fan in design.fans {
    fan.step_down_ticks = [0, 1, @rng.below(12), @rng.below(12), 1_000_000][@rng.below(5)]
    (fan.running_floor, fan.start_speed) = (any_speed(edit @rng), any_speed(edit @rng))
    fan.spin_down_seconds = @around(0.2)
    for edit curve in fan.curves {
      curve.hysteresis = [0.0, @around(2.0), @around(10.0), 200.0][@rng.below(4)]
      for edit point in curve.points {
        if point.celsius < 45.0 and @rng.chance(0.8) { point.speed = 0.0 }
      }
    }
  }

  design
}

// Spells with no load let the fans come to rest, and start again.
pub fn Dice.spell_loads(edit self, tick: Int) -> List<F64> {
  if tick % 30 < 10 { @loads() } else { List.filled(3, 0.0) }
}

// With no speed, a call returns the fan to automatic.
pub data Call { fan: Size, speed: F64? }

// Most ticks have no calls before them, and some have several.
pub fn Dice.calls(edit self) -> List<Call> {
  List.filled_by(if @rng.chance(0.25) { 1 + @rng.below(3) } else { 0 }, _ => Call {
    fan: @rng.below(2),
    speed: if @rng.chance(0.6) { any_speed(edit @rng) } else { none },
  })
}

pub fn Call.make(self, edit simulation: Simulation) {
  if @speed is some(speed) {
    simulation.set_fan_manual(@fan, speed)
  } else {
    simulation.set_fan_automatic(@fan)
  }
}
