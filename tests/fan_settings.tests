// Tries the fans' settings on worked cases, using only what a caller can read.

import /boardheat { FanReading, Simulation }
import /model/control { Cause }
import /model/design { Design }
import /model/fans { Curve, CurvePoint, Fan }
import ./fan_bench { line, quick_fan, readings, rounded, step_to_half }
import ./worked_designs { bench, cooled_processor }

test "with no settings, a fan's target is its demand, and each start is counted" {
  fan = readings(quick_fan([line()]), [65.0, 30.0, 30.0, 50.0, 90.0])
  expect fan.map(its => rounded(its.demand)) == [0.5, 0.0, 0.0, 0.2, 1.0]
  expect fan.all(its => its.target == its.demand)
  expect fan.map(its => its.cause) == [:curve(0), :minimum, :minimum, :curve(0), :curve(0)]
  expect fan.map(its => its.starts) == [0, 1, 1, 1, 2]
}

test "with hysteresis, a fan follows its part up at once, and down only from that far behind" {
  curve = Curve { ..line(), hysteresis: 5.0 }
  fan = readings(quick_fan([curve]), [65.0, 62.0, 55.0, 58.0, 70.0, 30.0])
  expect fan.map(its => rounded(its.demand)) == [0.5, 0.44, 0.3, 0.36, 0.6, 0.0]
  expect fan.map(its => rounded(its.target)) == [0.5, 0.5, 0.4, 0.4, 0.6, 0.0]
  expect fan.map(its => its.cause)
    == [:curve(0), :hysteresis(0), :hysteresis(0), :hysteresis(0), :curve(0), :minimum]
  expect fan.map(its => rounded(its.speed)) == [0.0, 0.5, 0.5, 0.4, 0.4, 0.6]
}

test "a step at 55 C with a hysteresis of 10 starts a fan at 55 C, and stops it below 45 C" {
  curve = Curve { ..step_to_half(55.0), hysteresis: 10.0 }
  fan = readings(quick_fan([curve]), [54.0, 56.0, 46.0, 44.0, 54.0, 56.0, 56.0])
  expect fan.map(its => its.target) == [0.0, 0.5, 0.5, 0.0, 0.0, 0.5, 0.5]
  expect fan.map(its => its.starts) == [0, 0, 1, 1, 1, 1, 2]
}

test "a delay holds the highest recent speed, and refused loads and readings don't count toward it" {
  var simulation = Simulation.new(bench([Fan { ..quick_fan([line()]), step_down_ticks: 2 }]))
  var fan = List<FanReading>()
  is_interrupted = each(false, true)
  for celsius in [90.0, 65.0, 75.0, 50.0, 50.0, 55.0] {
    _ = simulation.tick([celsius - 25.0])
    reading = simulation.fan_readings()[0]
    fan.push(reading)
    if is_interrupted {
      expect simulation.tick([-1.0]) fails :bad_load(0)
      expect simulation.fan_readings() == [reading]
    }
  }

  expect fan.map(its => rounded(its.target)) == [1.0, 1.0, 1.0, 0.7, 0.7, 0.3]
  expect fan.map(its => its.cause) == [:curve(0), :delay, :delay, :delay, :delay, :curve(0)]
}

test "a delay holds the target from before the first tick too" {
  falling = [CurvePoint { celsius: 40.0, speed: 1.0 }, CurvePoint { celsius: 50.0, speed: 0.0 }]
  fan = Fan { ..quick_fan([Curve { part: 0, points: falling }]), step_down_ticks: 2 }
  expect readings(fan, [60.0; 3]).map(its => its.target) == [1.0, 1.0, 0.0]
}

test "a floor raises any target but zero, and the fan passes under it on its way" {
  slow = Fan { ..quick_fan([line()]), running_floor: 0.3, spin_up_seconds: 5.0 }
  fan = readings(slow, [40.001, 45.0, 65.0, 30.0, 30.0])
  expect fan.map(its => rounded(its.target)) == [0.3, 0.3, 0.5, 0.0, 0.0]
  expect fan.map(its => its.cause) == [:floor, :floor, :curve(0), :minimum, :minimum]
  expect fan.map(its => rounded(its.speed)) == [0.0, 0.2, 0.3, 0.5, 0.0]
}

test "two parts share a fan that has all four settings" {
  fan = Fan {
    ..quick_fan([Curve { ..line(0), hysteresis: 10.0 }, line(1)]),
    step_down_ticks: 1,
    running_floor: 0.3,
    start_speed: 0.5,
  }

  // Each row has the two temperatures, the demand, the target and its cause.
  rows: List<(F64, F64, F64, F64, Cause)> = [
    (80.0, 50.0, 0.8, 0.8, :curve(0)),
    (50.0, 65.0, 0.5, 0.8, :delay),
    (50.0, 66.0, 0.52, 0.52, :curve(1)),
    (50.0, 50.0, 0.2, 0.52, :delay),
    (52.0, 50.0, 0.24, 0.4, :hysteresis(0)),
    (25.0, 45.0, 0.1, 0.4, :delay),
    (25.0, 25.0, 0.0, 0.3, :floor),
    (25.0, 25.0, 0.0, 0.0, :minimum),
  ]

  var simulation = Simulation.new(bench([fan], part_count: 2))
  for (first, second, demand, target, cause) in rows {
    _ = simulation.tick([first - 25.0, second - 25.0])
    its = simulation.fan_readings()[0]
    expect rounded(its.demand) == demand and rounded(its.target) == target and its.cause == cause
  }
}

test "a falling curve, a fan with no curve, and two curves that tie" {
  falling = [CurvePoint { celsius: 40.0, speed: 1.0 }, CurvePoint { celsius: 90.0, speed: 0.0 }]
  level = [CurvePoint { celsius: 40.0, speed: 0.5 }]
  fans = [
    quick_fan([Curve { part: 0, points: falling, hysteresis: 20.0 }]),
    Fan {
      ..quick_fan([]),
      min_speed: 0.1,
      running_floor: 0.3,
      start_speed: 0.5,
      step_down_ticks: 3,
    },
    quick_fan([Curve { part: 1, points: level }, Curve { part: 0, points: level }]),
  ]

  var simulation = Simulation.new(bench(fans, part_count: 2))
  at_start = simulation.fan_readings()
  expect at_start.map(its => its.target) == [1.0, 0.5, 0.5] and at_start[1].demand == 0.1
  expect at_start.map(its => its.cause) == [:curve(0), :kick, :curve(1)]
  for (celsius, target) in [(80.0, 0.2), (65.0, 0.5)] {
    _ = simulation.tick([celsius - 25.0, 0.0])
    now = simulation.fan_readings()
    expect now.map(its => rounded(its.target)) == [target, 0.3, 0.5] and now[1].demand == 0.1
    expect now.map(its => its.cause) == [:curve(0), :floor, :curve(1)]
  }
}

// Gives a processor that's insulated from the board 30 W for twenty minutes. Returns the fan's
// starts in the second ten, and the processor's temperature after each of those ticks.
fn under_steady_load(curve: Curve) -> (Int, List<F64>) {
  var design = Design { ..cooled_processor(0.0), still_film: 0.0 }
  design.fans[0].curves = [curve]
  design.parts[0].board_resistance = 1e9

  var simulation = Simulation.new(design), temperatures = List<F64>()
  for _ in 0..6000 { _ = simulation.tick([30.0]) }
  earlier_starts = simulation.fan_readings()[0].starts
  for _ in 0..6000 {
    _ = simulation.tick([30.0])
    temperatures.push(simulation.part_readings()[0].celsius)
  }

  (simulation.fan_readings()[0].starts - earlier_starts, temperatures)
}

test "under a steady load, a fan with a bare step starts 39 times in ten minutes" {
  expect under_steady_load(step_to_half(50.0)).0 == 39
}

test "under a steady load, a hysteresis of 5 gives 4 or 5 starts and keeps the part near that band" {
  (starts, temperatures) = under_steady_load(Curve { ..step_to_half(50.0), hysteresis: 5.0 })
  expect 4 <= starts <= 5 and temperatures.all(celsius => 44.5 <= celsius <= 50.5)
}
