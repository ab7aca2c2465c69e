import ./model/throttle { Throttle }
import ./model/samples { bare_part, fixed_fan, mounted_part, passive_sink, ramp, strip, tunnel }
import ./model/design { Mount, Part, Sink }
import ./model/fans { Fan }

// Part 0 is on the board, and part 1 is on a sink.
fn two_parts() -> Design {
  Design {
    ..strip(3),
    still_film: 50.0,
    parts: [bare_part(0), mounted_part(0)],
    sinks: [passive_sink],
  }
}

fn Simulation.run(edit self, loads: [F64], ticks: Int) {
  for _ in 0..ticks { _ = @tick(loads) }
}

test "everything starts at the room's temperature, and stays there with no load" {
  var simulation = Simulation.new(two_parts())
  simulation.run([0.0, 0.0], each(0, 5))
  expect simulation.part_readings().map(part => part.celsius) == [25.0, 25.0]
  expect simulation.sink_celsius() == [25.0] and simulation.board_celsius() == [25.0, 25.0, 25.0]
}

test "the heat that's supplied is stored, and then all carried away" {
  var simulation = Simulation.new(two_parts())
  simulation.run([1.0, 9.0], 10)
  warm = simulation.balance()
  expect simulation.seconds() == 10.0 and warm.supplied == 100.0
  expect warm.stored > 10.0 and (warm.stored + warm.carried_away).is_near(100.0, 1e-9)

  simulation.run([0.0, 0.0], 2000)
  expect simulation.balance().carried_away.is_near(100.0, 1e-6)
}

const readme: Str = embed "README.md"

test "the tolerance is the one that README.md states" {
  expect readme.words()
    .list()
    .join(" ")
    .contains("a millionth of the heat supplied plus a microjoule")
  expect balance_tolerance == 1e-6 and balance_tolerance_joules == 1e-6
}

test "a tick allows an error of just under the tolerance, and not just over" {
  (watts, allowed_joules) = each((0.0, 1e-6), (0.1, 2e-6), (1e5, 1.000001))
  error = each(allowed_joules, -allowed_joules)
  var simulation = Simulation.new(two_parts())
  simulation.run([0.0, watts], 10)

  simulation.joules_supplied += 0.999 * error
  expect simulation.tick([0.0, 0.0]) succeeds
  simulation.joules_supplied += 0.002 * error
  expect simulation.tick([0.0, 0.0]) fails :out_of_balance(_)
}

test "a tick reports heat that has gone missing, or come from nowhere" {
  var simulation = Simulation.new(two_parts())
  simulation.run([1.0, 9.0], 10)
  simulation.joules_supplied += each(0.001, -0.001, F64.nan())
  expect simulation.tick([0.0, 0.0]) fails :out_of_balance(_)
}

test "bad loads are refused, and change nothing" {
  var simulation = Simulation.new(two_parts())
  simulation.run([1.0, 9.0], 3)
  before = copy simulation
  expect simulation.tick([1.0]) fails :wrong_load_count
  expect simulation.tick([1.0, each(-0.1, 1.1e6, F64.nan(), F64.infinity())]) fails :bad_load(1)
  expect simulation.heat == before.heat and simulation.part_readings() == before.part_readings()
  expect simulation.balance() == before.balance() and simulation.seconds() == before.seconds()
}

test "a design whose items don't fit is refused" {
  expect Simulation.new(Design { ..two_parts(), sinks: [] }) fails :part_has_unknown_sink(1)
}

test "a fan starts at rest, and takes its time to reach its speed" {
  var simulation = Simulation.new(Design { ..two_parts(), fans: [fixed_fan(0.625)] })
  for rpm in [0.0, 500.0, 1000.0, 1250.0, 1250.0] {
    expect simulation.fan_readings()[0].rpm == rpm
    simulation.run([0.0, 0.0], 1)
  }
}

test "a shared fan passes from one part to another as the load moves" {
  fan = Fan { ..fixed_fan(0.0), curves: [ramp(0, 25.0, 125.0), ramp(1, 25.0, 75.0)] }
  var simulation = Simulation.new(Design { ..two_parts(), fans: [fan] })
  simulation.run([0.1, 10.0], 300)
  expect simulation.fan_readings()[0].speed.is_near(0.5, 1e-6)

  simulation.run([1.0, 0.0], 1000)
  rise = simulation.part_readings()[0].celsius - 25.0
  expect rise > 30.0 and simulation.fan_readings()[0].speed.is_near(rise / 100.0, 1e-6)
}

test "a part overshoots while a slow fan catches up" {
  var quick = Simulation.new(tunnel(fixed_fan(1.0)))
  var slow = Simulation.new(tunnel(Fan { ..fixed_fan(1.0), spin_up_seconds: 100.0 }))
  quick.run([10.0, 0.0], 25)
  slow.run([10.0, 0.0], 25)
  expect slow.zone_readings().map(zone => zone.cfm.round_to(9)) == [1.0, 1.0]
  expect slow.part_readings()[0].celsius > quick.part_readings()[0].celsius + 20.0

  slow.run([10.0, 0.0], 200)
  expect slow.zone_readings().all(zone => zone.cfm == 4.0 and zone.celsius.is_near(29.414, 0.001))
}

test "a fan that's up to speed early in a long tick cools at that speed for the rest of it" {
  design = tunnel(Fan { ..fixed_fan(1.0), spin_up_seconds: 0.1 })
  var long = Simulation.new(Design { ..design, tick_seconds: 10.0 })
  var short = Simulation.new(Design { ..design, tick_seconds: 0.1 })
  long.run([40.0, 0.0], 1)
  short.run([40.0, 0.0], 100)
  expect long.part_readings()[0].celsius.is_near(short.part_readings()[0].celsius, 0.25)
}

// Part 1 is on a sink that stays cold, so it approaches 25 C + 0.5 K/W with a time constant of 5 s.
fn throttled_design() -> Design {
  var design = two_parts()
  design.sinks[0].heat_capacity = 1e9
  design.parts[1].heat_capacity = 10.0
  design.parts[1].throttle = Throttle {
    trip_celsius: 75.0,
    release_celsius: 55.0,
    release_ticks: 3,
    limit_watts: 20.0,
  }

  design
}

test "a part is throttled when it's too hot, and resumes after three whole ticks of being cool" {
  var simulation = Simulation.new(throttled_design()), events = List<Event>(), watts = List<F64>()
  for _ in 0..13 {
    events.extend(simulation.tick([0.0, 200.0]))
    watts.push(simulation.part_readings()[1].watts)
  }

  // It passes 75 C at 3.5 s, and falls through 55 C at 8.1 s.
  expect events == [
    Event { seconds: 4.0, part: 1, change: :throttled },
    Event { seconds: 12.0, part: 1, change: :resumed },
  ]
  expect watts == List.filled(4, 200.0) + List.filled(8, 20.0) + [200.0]
  expect simulation.balance().supplied == 1160.0
}

test "a tick that's out of balance still says which part it throttled" {
  var simulation = Simulation.new(throttled_design())
  simulation.run([0.0, 200.0], 3)
  simulation.joules_supplied += 1.0
  expect simulation.tick([0.0, 200.0]) fails :out_of_balance(events)
    and events == [Event { seconds: 4.0, part: 1, change: :throttled }]
}

test "a tick that's out of balance still counts toward a fan's delay and its starts" {
  fan = Fan { ..fixed_fan(0.0), curves: [ramp(1, 40.0, 41.0)], step_down_ticks: 1 }
  var design = Design { ..throttled_design(), fans: [fan] }
  design.parts[1].heat_capacity = 1e-9
  var simulation = Simulation.new(design)
  simulation.run([0.0, 50.0], 1)
  simulation.joules_supplied += 1.0
  for target in [1.0, 0.0] {
    expect simulation.tick([0.0, 0.0]) fails :out_of_balance(_)
    expect simulation.fan_readings().all(its => its.target == target and its.starts == 1)
  }
}

test "a part that's too hot only in the middle of a tick is still throttled" {
  // A hot, heavy neighbor warms part 1 through their sink, and then they all cool.
  var design = Design { ..throttled_design(), tick_seconds: 60.0 }
  design.sinks[0] = Sink { heat_capacity: 0.5, still_conductance: 1.0 }
  design.parts[0] = Part { ..mounted_part(0), heat_capacity: 30.0 }
  design.parts[1].heat_capacity = 30.0
  design.parts[0].mount = Mount { sink: 0, resistance: 2.0 }
  design.parts[1].throttle = Throttle {
    trip_celsius: 50.0,
    release_celsius: 30.0,
    release_ticks: 1,
    limit_watts: 0.0,
  }

  var simulation = Simulation.new(design)
  expect simulation.tick([80.0, 0.0]).is_empty()
  before = simulation.part_readings()[1].celsius
  events = simulation.tick([0.0, 0.0])
  after = simulation.part_readings()[1]
  expect before < 50.0 and after.celsius < 50.0 <= after.peak_celsius
  expect events == [Event { seconds: 120.0, part: 1, change: :throttled }]
}

test "in a room that's too hot, a part is throttled at once and never resumes" {
  var simulation = Simulation.new(Design { ..throttled_design(), room_celsius: 75.0 })
  expect simulation.tick([0.0, 0.0]) == [Event { seconds: 1.0, part: 1, change: :throttled }]
  for _ in 0..20 { expect simulation.tick([0.0, 0.0]).is_empty() }
}

test "a part that cools through the smallest floats is never colder than a room at 0 C" {
  part = Part {
    ..bare_part(0),
    heat_capacity: 0.001,
    board_resistance: 50.0,
    mount: Mount { sink: 0, resistance: 10.0 },
  }

  design = Design { ..strip(1), room_celsius: 0.0, parts: [part], sinks: [passive_sink] }
  var simulation = Simulation.new(design)
  simulation.run([1e-322], 1)
  for _ in 0..2 {
    simulation.run([0.0], 1)
    expect simulation.part_readings().all(its => 0.0 <= its.celsius <= its.peak_celsius)
  }
}

test "the noise is that of the fans that are turning" {
  fans = [fixed_fan(1.0), fixed_fan(0.0), fixed_fan(1.0)]
  var simulation = Simulation.new(Design { ..two_parts(), fans })
  expect simulation.noise_dba() is none
  simulation.run([0.0, 0.0], 2)
  expect simulation.noise_dba() is some(dba) and dba.is_near(27.959, 0.001)
}

test "a fan is silent once its spin-down time has passed" {
  fan = Fan { ..fixed_fan(0.0), spin_down_seconds: 1.0 }
  var simulation = Simulation.new(Design { ..two_parts(), tick_seconds: 0.1, fans: [fan] })
  simulation.fan_speeds = [1.0]
  simulation.run([0.0, 0.0], 10)
  expect simulation.noise_dba() == none
}

test "a trace shows that the upstream part warms the downstream one, and not the reverse" {
  var design = tunnel(fixed_fan(1.0))
  for edit part in design.parts { part.is_traced = true }
  var simulation = Simulation.new(design)
  simulation.run([10.0, 20.0], 200)

  expect simulation.warming_by(0) is some(upstream)
    and upstream.parts.map(rise => rise.round_to(3)) == [19.414, 4.414]
  expect simulation.warming_by(1) is some(downstream)
    and downstream.parts.map(rise => rise.round_to(3)) == [0.0, 38.829]
}

test "only a traced part has a warming, and tracing it changes nothing else" {
  var design = throttled_design()
  var plain = Simulation.new(design)
  design.parts[1].is_traced = true
  var traced = Simulation.new(design)
  plain.run([1.0, 200.0], 20)
  traced.run([1.0, 200.0], 20)

  expect traced.warming_by(1) is not none and traced.warming_by(each(-1, 0, 2)) is none
  expect traced.part_readings() == plain.part_readings() and traced.balance() == plain.balance()
}
