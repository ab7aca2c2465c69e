import ./model/samples { bare_part, fixed_fan, mounted_part, passive_sink, ramp, strip, tunnel }
import ./model/fans { Fan }

// Part 0 is on the board, and part 1 is on a sink.
fn two_parts() -> Design {
  Design {
    ..strip(3),
    still_film: 50.0,
    parts: [bare_part(0), mounted_part(0)],
    sinks: [passive_sink],
  }
}

fn Simulation.run(edit self, loads: [F64], ticks: Int) {
  for _ in 0..ticks { @tick(loads) }
}

test "everything starts at the room's temperature, and stays there with no load" {
  var simulation = Simulation.new(two_parts())
  simulation.run([0.0, 0.0], each(0, 5))
  expect simulation.part_readings().map(part => part.celsius) == [25.0, 25.0]
  expect simulation.sink_celsius() == [25.0] and simulation.board_celsius() == [25.0, 25.0, 25.0]
}

test "the heat that's supplied is stored, and then all carried away" {
  var simulation = Simulation.new(two_parts())
  simulation.run([1.0, 9.0], 10)
  warm = simulation.balance()
  expect simulation.seconds() == 10.0 and warm.supplied == 100.0
  expect warm.stored > 10.0 and (warm.stored + warm.carried_away).is_near(100.0, 1e-9)

  simulation.run([0.0, 0.0], 2000)
  expect simulation.balance().carried_away.is_near(100.0, 1e-6)
}

test "a tick reports heat that has gone missing, or come from nowhere" {
  var simulation = Simulation.new(two_parts())
  simulation.run([1.0, 9.0], 10)
  simulation.joules_supplied += each(0.001, -0.001)
  expect simulation.tick([0.0, 0.0]) fails :out_of_balance
}

test "bad loads are refused, and change nothing" {
  var simulation = Simulation.new(two_parts())
  simulation.run([1.0, 9.0], 3)
  before = copy simulation
  expect simulation.tick([1.0]) fails :wrong_load_count
  expect simulation.tick([1.0, each(-0.1, 1.1e6, F64.nan(), F64.infinity())]) fails :bad_load(1)
  expect simulation == before
}

test "a design whose items don't fit is refused" {
  expect Simulation.new(Design { ..two_parts(), sinks: [] }) fails :part_has_unknown_sink(1)
}

test "a fan starts at rest, and takes its time to reach its speed" {
  var simulation = Simulation.new(Design { ..two_parts(), fans: [fixed_fan(0.625)] })
  for rpm in [0.0, 500.0, 1000.0, 1250.0, 1250.0] {
    expect simulation.fan_readings()[0].rpm == rpm
    simulation.run([0.0, 0.0], 1)
  }
}

test "a shared fan passes from one part to another as the load moves" {
  fan = Fan { ..fixed_fan(0.0), curves: [ramp(0, 25.0, 125.0), ramp(1, 25.0, 75.0)] }
  var simulation = Simulation.new(Design { ..two_parts(), fans: [fan] })
  simulation.run([0.1, 10.0], 300)
  expect simulation.fan_readings()[0].speed.is_near(0.5, 1e-6)

  simulation.run([1.0, 0.0], 1000)
  rise = simulation.part_readings()[0].celsius - 25.0
  expect rise > 30.0 and simulation.fan_readings()[0].speed.is_near(rise / 100.0, 1e-6)
}

test "a part overshoots while a slow fan catches up" {
  var quick = Simulation.new(tunnel(fixed_fan(1.0)))
  var slow = Simulation.new(tunnel(Fan { ..fixed_fan(1.0), spin_up_seconds: 100.0 }))
  quick.run([10.0, 0.0], 25)
  slow.run([10.0, 0.0], 25)
  expect slow.zone_readings().map(zone => zone.cfm.round_to(9)) == [1.0, 1.0]
  expect slow.part_readings()[0].celsius > quick.part_readings()[0].celsius + 20.0

  slow.run([10.0, 0.0], 200)
  expect slow.zone_readings().all(zone => zone.cfm == 4.0 and zone.celsius.is_near(29.414, 0.001))
}
