// Tries manual fan speeds on worked cases, using only what a caller can read. What they do to a
// kick is in kicks.tests.

import /boardheat { Simulation }
import /model/control { Cause }
import /model/fans { Curve, CurvePoint, Fan }
import ./fan_bench { aim, aims, line, quick_fan, rounded, run, slow_fan, speeds, step_to_half }
import ./worked_designs { bench, cooled_processor }

test "a power-on burst takes a fan to full speed, and it then falls back to its minimum" {
  var simulation = Simulation.new(bench([Fan { ..slow_fan(), min_speed: 0.2 }]))
  simulation.set_fan_manual(0, 1.0)
  at_start = simulation.fan_readings()[0]
  expect aim(simulation) == (1.0, :manual) and simulation.seconds() == 0.0
  expect at_start.demand == 0.2 and at_start.speed == 0.0
  expect speeds(run(edit simulation, [25.0; 5])) == [0.25, 0.5, 0.75, 1.0, 1.0]

  simulation.set_fan_automatic(0)
  expect aim(simulation) == (0.2, :minimum) and simulation.fan_readings()[0].speed == 1.0
  expect speeds(run(edit simulation, [25.0; 4])) == [0.75, 0.5, 0.25, 0.2]
  expect simulation.fan_readings()[0].starts == 1
}

test "the latest manual speed counts, the demand is still read, and a second return does nothing" {
  var simulation = Simulation.new(bench([quick_fan([line()])]))
  expect aims(run(edit simulation, [65.0])) == [(0.5, :curve(0))]
  simulation.set_fan_manual(0, 0.9)
  simulation.set_fan_manual(0, 0.7)
  expect aim(simulation) == (0.7, :manual)
  its = run(edit simulation, [70.0])[0]
  expect its.speed == its.target == 0.7 and rounded(its.demand) == 0.6

  simulation.set_fan_automatic(0)
  expect aim(simulation) == (0.6, :curve(0))
  returned = simulation.fan_readings()
  simulation.set_fan_automatic(0)
  expect simulation.fan_readings() == returned
}

test "a minimum or manual speed that ties with a curve is the cause, and the demand is the same" {
  var design = cooled_processor(0.5)
  design.fans[0].curves = [
    Curve { part: 0, points: [CurvePoint { celsius: 55.0, speed: 0.5 }], hysteresis: 10.0 },
  ]

  var simulation = Simulation.new(design), fan = simulation.fan_readings()
  for speed in [0.2, 0.5] {
    simulation.set_fan_manual(0, speed)
    fan += simulation.fan_readings()
  }

  simulation.set_fan_automatic(0)
  fan += simulation.fan_readings()
  expect fan.map(its => its.cause) == [:minimum, :curve(0), :manual, :minimum]
  expect fan.all(its => its.target == its.demand == 0.5)
}

test "hysteresis goes on following the part while its fan is on manual" {
  var simulation = Simulation.new(bench([quick_fan([Curve { ..line(), hysteresis: 5.0 }])]))
  simulation.set_fan_manual(0, 1.0)
  fan = run(edit simulation, [80.0, 70.0])
  expect fan.map(its => rounded(its.demand)) == [0.8, 0.6]
  expect aims(fan) == [(1.0, :manual), (1.0, :manual)]
  simulation.set_fan_automatic(0)
  expect aim(simulation) == (0.7, :hysteresis(0))
}

test "a delay follows the part and not the manual speed, and no call counts toward it" {
  var simulation = Simulation.new(bench([Fan { ..quick_fan([line()]), step_down_ticks: 2 }]))
  simulation.set_fan_manual(0, 1.0)
  _ = run(edit simulation, [80.0, 50.0])
  simulation.set_fan_automatic(0)
  expect aim(simulation) == (0.8, :delay)
  for _ in 0..3 {
    simulation.set_fan_manual(0, 1.0)
    simulation.set_fan_automatic(0)
    expect aim(simulation) == (0.8, :delay)
  }

  expect aims(run(edit simulation, [50.0, 50.0])) == [(0.8, :delay), (0.2, :curve(0))]
}

test "a bad speed or an unknown fan is refused, the fan first, and changes nothing" {
  var simulation = Simulation.new(bench(List.filled(2, quick_fan([line()]))))
  simulation.set_fan_manual(1, 0.8)
  before = simulation.fan_readings()
  expect aims(before) == [(0.0, :minimum), (0.8, :manual)]

  for speed in [-0.1, 1.01, 80.0, F64.infinity(), 0.0 / 0.0] {
    expect simulation.set_fan_manual(1, speed) fails :bad_speed
    expect simulation.fan_readings() == before
  }

  for fan in [2, -1] {
    for speed in [0.5, 80.0] {
      expect simulation.set_fan_manual(fan, speed) fails :unknown_fan
      expect simulation.fan_readings() == before
    }

    expect simulation.set_fan_automatic(fan) fails :unknown_fan
    expect simulation.fan_readings() == before
  }

  _ = simulation.tick([0.0])
  expect speeds(simulation.fan_readings()) == [0.0, 0.8]
}

test "a manual speed cools exactly as the same minimum speed does" {
  var manual = Simulation.new(cooled_processor(0.0)), fixed = Simulation.new(cooled_processor(0.5))
  manual.set_fan_manual(0, 0.5)
  for _ in 0..600 {
    expect manual.tick([30.0]) == fixed.tick([30.0])
    expect manual.part_readings() == fixed.part_readings()
    expect manual.sink_celsius() == fixed.sink_celsius()
    expect manual.board_celsius() == fixed.board_celsius()
    expect manual.zone_readings() == fixed.zone_readings()
    expect manual.warming_by(0) is not none and manual.warming_by(0) == fixed.warming_by(0)
    expect manual.fan_readings()[0].speed == fixed.fan_readings()[0].speed
    expect manual.noise_dba() == fixed.noise_dba() and manual.balance() == fixed.balance()
  }
}

test "a fan that starts at 55 C and stops below 45 C does just the same when it's set to 0" {
  var design = cooled_processor(0.0)
  design.fans[0].curves = [Curve { ..step_to_half(55.0), hysteresis: 10.0 }]
  var manual = Simulation.new(design), automatic = Simulation.new(design)
  manual.set_fan_manual(0, 0.0)
  for _ in 0..9000 {
    expect manual.tick([30.0]) == automatic.tick([30.0])
    (its, expected) = (manual.fan_readings()[0], automatic.fan_readings()[0])
    expect its.target == expected.target and its.speed == expected.speed
    expect manual.part_readings() == automatic.part_readings()
    expect manual.sink_celsius() == automatic.sink_celsius()
    expect manual.board_celsius() == automatic.board_celsius()
    expect manual.zone_readings() == automatic.zone_readings()
  }

  expect manual.fan_readings()[0].starts == 2
}

test "hysteresis and the delay raise a manual speed, which takes the minimum speed's place" {
  curve = Curve { ..line(), hysteresis: 5.0 }
  fan = Fan { ..quick_fan([curve]), min_speed: 0.5, step_down_ticks: 2 }
  var simulation = Simulation.new(bench([fan]))
  simulation.set_fan_manual(0, 0.1)
  expect aims(run(edit simulation, [80.0, 70.0, 70.0, 70.0, 30.0, 30.0, 30.0])) == [
    (0.8, :curve(0)),
    (0.8, :delay),
    (0.8, :delay),
    (0.7, :hysteresis(0)),
    (0.7, :delay),
    (0.7, :delay),
    (0.1, :manual),
  ]

  simulation.set_fan_automatic(0)
  expect aim(simulation) == (0.5, :minimum)
}

test "a manual speed never leaves a part with less than it demands, now or within the delay" {
  var simulation = Simulation.new(bench([Fan { ..quick_fan([line()]), step_down_ticks: 2 }]))
  _ = run(edit simulation, [65.0])
  speed = each(0.0, 0.3)
  simulation.set_fan_manual(0, speed)
  expect aim(simulation) == (0.5, :curve(0))
  expect aims(run(edit simulation, [80.0, 25.0, 25.0, 25.0]))
    == [(0.8, :curve(0)), (0.8, :delay), (0.8, :delay), (speed, :manual)]
}

test "a manual speed under the running floor is raised to it, unless it's zero" {
  var simulation = Simulation.new(bench([Fan { ..quick_fan([line()]), running_floor: 0.3 }]))
  rows: List<(F64, F64, Cause)> = [(0.1, 0.3, :floor), (0.3, 0.3, :manual), (0.0, 0.0, :manual)]
  for (speed, target, cause) in rows {
    simulation.set_fan_manual(0, speed)
    expect aim(simulation) == (target, cause)
  }
}

test "a manual speed may be under the minimum speed, but not under what hysteresis holds" {
  fan = Fan {
    ..quick_fan([Curve { ..line(), hysteresis: 20.0 }]),
    min_speed: 0.5,
    step_down_ticks: each(0, 1),
  }

  var simulation = Simulation.new(bench([fan]))
  _ = run(edit simulation, [80.0, 50.0, 55.0])
  expect aim(simulation) == (0.6, :hysteresis(0))
  simulation.set_fan_manual(0, 0.4)
  expect aim(simulation) == (0.6, :hysteresis(0))
  _ = run(edit simulation, [25.0, 25.0])
  expect aim(simulation) == (0.4, :manual)
  simulation.set_fan_manual(0, 0.0)
  expect aim(simulation) == (0.1, :hysteresis(0))
}

test "a manual speed of 0 stops a fan with a minimum speed at once, whatever its delay" {
  fan = Fan { ..quick_fan([line()]), min_speed: 0.5, step_down_ticks: each(0, 1, 10) }
  var simulation = Simulation.new(bench([fan]))
  _ = run(edit simulation, [25.0, 25.0])
  simulation.set_fan_manual(0, 0.0)
  expect aim(simulation) == (0.0, :manual) and speeds(run(edit simulation, [25.0])) == [0.0]
}
