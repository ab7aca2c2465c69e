// Describes what's simulated. One item refers to another by its position in the Design's list.

import ./air { AirPath }
import ./board { Area, Board, lies_on }
import ./fans { Fan, is_in_order }
import ./throttle { Throttle }
import ./units {
  Celsius, Cfm, FilmCoefficient, JoulesPerKelvin, KelvinsPerWatt, TickSeconds, WattsPerKelvin,
}

// How a zone's air cools one face of an area of the board.
pub data Sweep {
  area: Area,
  // This holds when `rated_cfm` passes through the zone, and follows the flow to the power of 0.8.
  film: FilmCoefficient,
  rated_cfm: Cfm,
}

// A pocket of well-mixed air, such as the inside of a cooler or the space around the memory.
pub data Zone { sweep: Sweep? = none }

// How a zone's air cools a heat sink.
pub data Fins {
  zone: Size,
  // This holds when `rated_cfm` passes through the zone, and follows the flow to the power of 0.8.
  conductance: WattsPerKelvin,
  rated_cfm: Cfm,
}

// A heat sink, which several parts may share.
pub data Sink {
  heat_capacity: JoulesPerKelvin,
  // What it loses to the room with no fan, by radiation and natural convection.
  still_conductance: WattsPerKelvin,
  fins: Fins? = none,
}

pub data Mount { sink: Size, resistance: KelvinsPerWatt }

pub data Part {
  footprint: Area,
  heat_capacity: JoulesPerKelvin,
  // The resistance to the whole footprint.
  board_resistance: KelvinsPerWatt,
  // A part with no heat sink loses all of its heat through the board.
  mount: Mount? = none,
  throttle: Throttle? = none,
  // Whether to follow this part's heat by itself, to show what it warms. Each part that's traced
  // costs as much time again as the simulation does with none.
  is_traced: Bool = false,
}

pub data Design {
  // Everything starts at this temperature.
  room_celsius: Celsius,
  tick_seconds: TickSeconds,
  // What each of the board's two faces loses to the room with no fan. About 8 is typical.
  still_film: FilmCoefficient,
  board: Board,
  parts: List<Part> = [],
  sinks: List<Sink> = [],
  fans: List<Fan> = [],
  zones: List<Zone> = [],
  paths: List<AirPath> = [],
}

// A case that holds a number gives the position of the item that its name begins with. C numbers
// the cases in this order, so a new one goes last.
pub type BadDesign =
  // `coverage` doesn't have one number for each cell.
  | wrong_coverage_size
  | part_off_board(Size)
  | part_has_unknown_sink(Size)
  | part_releases_above_trip(Size)
  | fan_has_unknown_part(Size)
  // One of its curves has no points, or has a point that's cooler than the one before.
  | fan_has_bad_curve(Size)
  // The shares of its paths add up to more than 1.
  | fan_oversubscribed(Size)
  | sink_has_unknown_zone(Size)
  | zone_off_board(Size)
  | path_has_unknown_fan(Size)
  | path_has_unknown_zone(Size)
  // A cell or a sink is so light for what it touches that it needs steps of under a microsecond.
  // That's usually a number in the wrong unit.
  | too_stiff
  // It names the same zone twice in a row, which would count its air there twice.
  | path_repeats_zone(Size)

// Shares such as 0.34, 0.56 and 0.1 add up to just over 1.
const share_rounding = 1e-9

// Says that the design's items fit each other.
pub spec fn Design.fits(self) -> Bool {
  @board.coverage.size == @board.columns * @board.rows
    and (every part in @parts {
      lies_on(part.footprint, @board)
        and (if part.mount is some(mount) { mount.sink < @sinks.size })
        and (if part.throttle is some(its) { its.release_celsius <= its.trip_celsius })
    })
    and (every at, fan in @fans {
      (every curve in fan.curves { curve.part < @parts.size and is_in_order(curve.points) })
        and not @is_oversubscribed(at)
    })
    and (every sink in @sinks {
      if sink.fins is some(fins) { fins.zone < @zones.size }
    })
    and (every zone in @zones {
      if zone.sweep is some(sweep) { lies_on(sweep.area, @board) }
    })
    and (every path in @paths {
      path.fan < @fans.size and every zone in path.zones { zone < @zones.size }
    })
    and (every path in @paths { always_moves_on(path) })
}

// Says that the air enters each zone of its path from somewhere else.
spec fn always_moves_on(path: AirPath) -> Bool {
  every at in 1..path.zones.size { path.zones[at - 1] != path.zones[at] }
}

// The allowance for rounding is written out, so that `share_rounding` can't grow unnoticed.
spec fn Design.is_oversubscribed(self, fan: Int) -> Bool {
  @paths.sum(path => if path.fan == fan { path.share } else { 0.0 }) > 1.000000001
}

// Says that the item that `fault` names is there, and has that fault.
pub spec fn Design.has_fault(self, fault: BadDesign) -> Bool {
  match fault {
    :wrong_coverage_size => @board.coverage.size != @board.columns * @board.rows
    :part_off_board(at) => at < @parts.size and not lies_on(@parts[at].footprint, @board)
    :part_has_unknown_sink(at) =>
      at < @parts.size and @parts[at].mount is some(mount) and mount.sink >= @sinks.size
    :part_releases_above_trip(at) => at < @parts.size
      and @parts[at].throttle is some(throttle)
      and throttle.release_celsius > throttle.trip_celsius
    :fan_has_unknown_part(at) => at < @fans.size
      and any curve in @fans[at].curves { curve.part >= @parts.size }
    :fan_has_bad_curve(at) => at < @fans.size
      and any curve in @fans[at].curves { not is_in_order(curve.points) }
    :fan_oversubscribed(at) => at < @fans.size and @is_oversubscribed(at)
    :sink_has_unknown_zone(at) =>
      at < @sinks.size and @sinks[at].fins is some(fins) and fins.zone >= @zones.size
    :zone_off_board(at) =>
      at < @zones.size and @zones[at].sweep is some(sweep) and not lies_on(sweep.area, @board)
    :path_has_unknown_fan(at) => at < @paths.size and @paths[at].fan >= @fans.size
    :path_has_unknown_zone(at) => at < @paths.size
      and any zone in @paths[at].zones { zone >= @zones.size }
    // That takes a Network to tell.
    :too_stiff => false
    :path_repeats_zone(at) => at < @paths.size and not always_moves_on(@paths[at])
  }
}

// Fails unless the design's items fit each other.
pub fn Design.check(self) fails BadDesign {
  claim succeeds == @fits()
  claim if fails BadDesign(fault) { @has_fault(fault) }

  if @board.coverage.size != @board.area().cell_count() { fail :wrong_coverage_size }

  for at, part in @parts {
    if not @board.has(part.footprint) { fail :part_off_board(at) }
    if part.mount is some(mount) and mount.sink >= @sinks.size { fail :part_has_unknown_sink(at) }
    if part.throttle is some(throttle) and not throttle.is_valid() {
      fail :part_releases_above_trip(at)
    }
  }

  for at, fan in @fans {
    if fan.curves.any(curve => curve.part >= @parts.size) { fail :fan_has_unknown_part(at) }
    if not fan.curves.all(curve => curve.is_valid()) { fail :fan_has_bad_curve(at) }
    shares = @paths.sum(path => if path.fan == at { path.share } else { 0.0 })
    if shares > 1.0 + share_rounding { fail :fan_oversubscribed(at) }
  }

  for at, sink in @sinks {
    if sink.fins is some(fins) and fins.zone >= @zones.size { fail :sink_has_unknown_zone(at) }
  }

  for at, zone in @zones {
    if zone.sweep is some(sweep) and not @board.has(sweep.area) { fail :zone_off_board(at) }
  }

  for at, path in @paths {
    if path.fan >= @fans.size { fail :path_has_unknown_fan(at) }
    if path.zones.any(zone => zone >= @zones.size) { fail :path_has_unknown_zone(at) }
  }

  for at, path in @paths {
    if repeats_zone(path) { fail :path_repeats_zone(at) }
  }
}

fn repeats_zone(path: AirPath) -> Bool {
  claim result == not always_moves_on(path)

  for at in 1..path.zones.size {
    if path.zones[at] == path.zones[at - 1] { return true }
  }

  false
}
