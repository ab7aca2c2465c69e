// Tries a fan's kick on worked cases, first on automatic and then with manual speeds.

import /boardheat { Simulation }
import /model/fans { Fan }
import /model/units { SpinSeconds }
import ./fan_bench { aim, aims, line, quick_fan, readings, rounded, run, slow_fan, speeds }
import ./worked_designs { bench }

fn kicked_fan(spin_down_seconds: SpinSeconds) -> Fan {
  Fan {
    ..quick_fan([line()]),
    running_floor: 0.2,
    start_speed: 0.6,
    spin_up_seconds: 4.0,
    spin_down_seconds,
  }
}

test "a fan is kicked up to its start speed, and then settles at its floor" {
  fan = readings(kicked_fan(4.0), List.filled(6, 45.0) + [30.0, 30.0])
  expect fan.map(its => its.target) == [0.6, 0.6, 0.6, 0.2, 0.2, 0.2, 0.0, 0.0]
  expect fan.map(its => its.cause)
    == [:kick, :kick, :kick, :floor, :floor, :floor, :minimum, :minimum]
  expect fan.map(its => rounded(its.speed)) == [0.0, 0.25, 0.5, 0.6, 0.35, 0.2, 0.2, 0.0]
  expect fan[7].starts == 1
}

test "a kick that's given up doesn't begin again while the fan is still turning" {
  fan = readings(kicked_fan(10.0), [45.0, 30.0, 45.0, 45.0])
  expect fan.map(its => its.target) == [0.6, 0.0, 0.2, 0.2]
  expect fan.map(its => rounded(its.speed)) == [0.0, 0.25, 0.15, 0.2]
  expect fan[3].starts == 1
}

test "a kick goes on beneath a higher target, and through a delay" {
  expect readings(kicked_fan(4.0), [90.0, 90.0, 45.0, 45.0]).map(its => its.cause)
    == [:curve(0), :curve(0), :kick, :floor]
  delayed = Fan { ..kicked_fan(4.0), step_down_ticks: 1 }
  expect readings(delayed, [45.0, 30.0, 30.0]).map(its => its.cause) == [:kick, :kick, :minimum]
}

test "a fan that's set going from rest gets its kick, unless it's returned before the tick" {
  var simulation = Simulation.new(bench([Fan { ..slow_fan(), start_speed: 0.6 }]))
  simulation.set_fan_manual(0, 0.4)
  expect aim(simulation) == (0.6, :kick)
  simulation.set_fan_automatic(0)
  expect aim(simulation) == (0.0, :minimum)
  its = run(edit simulation, [25.0])[0]
  expect its.speed == 0.0 and its.starts == 0

  simulation.set_fan_manual(0, 0.4)
  fan = run(edit simulation, [25.0; 4])
  expect speeds(fan) == [0.25, 0.5, 0.6, 0.4]
  expect aims(fan) == [(0.6, :kick), (0.6, :kick), (0.4, :manual), (0.4, :manual)]
  simulation.set_fan_automatic(0)
  expect speeds(run(edit simulation, [25.0; 2])) == [0.15, 0.0]
  expect simulation.fan_readings()[0].starts == 1
}

test "stopping a fan and setting it again before the next tick doesn't cancel its kick" {
  var simulation = Simulation.new(bench([Fan { ..slow_fan(), start_speed: 0.6 }]))
  simulation.set_fan_manual(0, 0.3)
  expect speeds(run(edit simulation, [25.0])) == [0.25]
  if each(false, true) {
    simulation.set_fan_automatic(0)
    expect aim(simulation) == (0.0, :minimum)
  } else {
    simulation.set_fan_manual(0, 0.0)
    expect aim(simulation) == (0.0, :manual)
  }

  simulation.set_fan_manual(0, 0.3)
  expect aim(simulation) == (0.6, :kick)
  expect speeds(run(edit simulation, [25.0; 4])) == [0.5, 0.6, 0.35, 0.3]
  expect simulation.fan_readings()[0].starts == 1
}

test "stopping an automatic fan and returning it at once doesn't cancel its kick" {
  var simulation = Simulation.new(bench([Fan { ..slow_fan(), min_speed: 0.2, start_speed: 0.6 }]))
  _ = run(edit simulation, [25.0])
  simulation.set_fan_manual(0, 0.0)
  simulation.set_fan_automatic(0)
  expect aim(simulation) == (0.6, :kick)
  expect speeds(run(edit simulation, [25.0; 4])) == [0.5, 0.6, 0.35, 0.2]
}

test "a kick goes on through any calls, if the last of them still wants the fan" {
  var simulation = Simulation.new(bench([Fan { ..slow_fan(), min_speed: 0.1, start_speed: 0.6 }]))
  expect speeds(run(edit simulation, [25.0])) == [0.25]
  simulation.set_fan_manual(0, 0.4)
  expect aim(simulation) == (0.6, :kick)
  simulation.set_fan_automatic(0)
  expect aim(simulation) == (0.6, :kick)
  simulation.set_fan_manual(0, 0.0)
  expect aim(simulation) == (0.0, :manual)
  simulation.set_fan_manual(0, 0.4)
  expect aim(simulation) == (0.6, :kick)
}

test "a tick that's run with a target of 0 ends a kick" {
  var simulation = Simulation.new(bench([Fan { ..slow_fan(), start_speed: 0.6 }]))
  simulation.set_fan_manual(0, 0.3)
  expect speeds(run(edit simulation, [25.0; 2])) == [0.25, 0.5]
  simulation.set_fan_manual(0, 0.0)
  expect speeds(run(edit simulation, [25.0])) == [0.25]
  simulation.set_fan_manual(0, 0.3)
  expect aim(simulation) == (0.3, :manual)
}

test "a tick after which a fan isn't wanted ends its kick, whatever it's then set to" {
  var simulation = Simulation.new(bench([Fan { ..slow_fan(), start_speed: 0.6 }]))
  expect aims(run(edit simulation, [45.0, 30.0])) == [(0.6, :kick), (0.0, :minimum)]
  simulation.set_fan_manual(0, 0.3)
  expect aim(simulation) == (0.3, :manual)
}
