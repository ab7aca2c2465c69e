// The fans and curves that the worked cases on fans share, and a way to run them on the bench.

import /boardheat { FanReading, Simulation }
import /model/control { Cause }
import /model/fans { Curve, CurvePoint, Fan }
import /model/samples { fixed_fan, ramp }
import /model/units { Celsius, Fraction }
import ./worked_designs { bench }

pub fn line(part: Size = 0) -> Curve { ramp(part, 40.0, 90.0) }

pub fn step_to_half(celsius: Celsius) -> Curve {
  Curve {
    part: 0,
    points: [CurvePoint { celsius, speed: 0.0 }, CurvePoint { celsius, speed: 0.5 }],
  }
}

pub fn quick_fan(curves: [Curve]) -> Fan {
  Fan { ..fixed_fan(0.0), spin_up_seconds: 1.0, spin_down_seconds: 1.0, curves }
}

pub fn slow_fan() -> Fan {
  Fan { ..quick_fan([line()]), spin_up_seconds: 4.0, spin_down_seconds: 4.0 }
}

pub fn rounded(speed: Fraction) -> F64 { speed.round_to(6) }

// Gives the bench's one part each temperature for a tick, and reads the first fan after each.
pub fn run(edit simulation: Simulation, temperatures: [F64]) -> List<FanReading> {
  var taken = List<FanReading>()
  for celsius in temperatures {
    _ = simulation.tick([celsius - 25.0])
    taken.push(simulation.fan_readings()[0])
  }

  taken
}

// Runs one fan on a new bench.
pub fn readings(fan: Fan, temperatures: [F64]) -> List<FanReading> {
  var simulation = Simulation.new(bench([fan]))
  run(edit simulation, temperatures)
}

pub fn aim(simulation: Simulation) -> (F64, Cause) { aims(simulation.fan_readings())[0] }

pub fn aims(readings: [FanReading]) -> List<(F64, Cause)> {
  readings.map(its => (rounded(its.target), its.cause))
}

pub fn speeds(readings: [FanReading]) -> List<F64> { readings.map(its => rounded(its.speed)) }
