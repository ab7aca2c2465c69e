// Describes what's simulated. One item refers to another by its position in the Design's list.

import ./board { Area, Board }
import ./fans { Fan }
import ./units {
  Celsius, FilmCoefficient, JoulesPerKelvin, KelvinsPerWatt, TickSeconds, WattsPerKelvin,
}

// A heat sink, which several parts may share.
pub data Sink {
  heat_capacity: JoulesPerKelvin,
  // What it loses to the room with no fan, by radiation and natural convection.
  still_conductance: WattsPerKelvin,
}

pub data Mount { sink: Size, resistance: KelvinsPerWatt }

pub data Part {
  footprint: Area,
  heat_capacity: JoulesPerKelvin,
  // The resistance to the whole footprint.
  board_resistance: KelvinsPerWatt,
  // A part with no heat sink loses all of its heat through the board.
  mount: Mount? = none,
}

pub data Design {
  // Everything starts at this temperature.
  room_celsius: Celsius,
  tick_seconds: TickSeconds,
  // What each of the board's two faces loses to the room with no fan. About 8 is typical.
  still_film: FilmCoefficient,
  board: Board,
  parts: List<Part> = [],
  sinks: List<Sink> = [],
  fans: List<Fan> = [],
}

// A case that holds a number gives the position of the item that its name begins with.
pub type BadDesign =
  // `coverage` doesn't have one number for each cell.
  | wrong_coverage_size
  | part_off_board(Size)
  | part_has_unknown_sink(Size)
  | fan_has_unknown_part(Size)
  // One of its curves has no points, or has a point that's cooler than the one before.
  | fan_has_bad_curve(Size)
  // A cell or a sink is so light for what it touches that it needs steps of under a microsecond.
  // That's usually a number in the wrong unit.
  | too_stiff

// Fails unless the design's items fit each other.
pub fn Design.check(self) fails BadDesign {
  if @board.coverage.size != @board.area().cell_count() { fail :wrong_coverage_size }

  for at, part in @parts {
    if not @board.has(part.footprint) { fail :part_off_board(at) }
    if part.mount is some(mount) and mount.sink >= @sinks.size { fail :part_has_unknown_sink(at) }
  }

  for at, fan in @fans {
    if fan.curves.any(curve => curve.part >= @parts.size) { fail :fan_has_unknown_part(at) }
    if not fan.curves.all(curve => curve.is_valid()) { fail :fan_has_bad_curve(at) }
  }
}
