import ./model/samples { bare_part, mounted_part, passive_sink, strip }

// Part 0 is on the board, and part 1 is on a sink.
fn two_parts() -> Design {
  Design {
    ..strip(3),
    still_film: 50.0,
    parts: [bare_part(0), mounted_part(0)],
    sinks: [passive_sink],
  }
}

fn Simulation.run(edit self, loads: [F64], ticks: Int) {
  for _ in 0..ticks { @tick(loads) }
}

test "everything starts at the room's temperature, and stays there with no load" {
  var simulation = Simulation.new(two_parts())
  simulation.run([0.0, 0.0], each(0, 5))
  expect simulation.parts().map(part => part.celsius) == [25.0, 25.0]
  expect simulation.sink_celsius() == [25.0] and simulation.board_celsius() == [25.0, 25.0, 25.0]
}

test "the heat that's supplied is stored, and then all carried away" {
  var simulation = Simulation.new(two_parts())
  simulation.run([1.0, 9.0], 10)
  warm = simulation.balance()
  expect simulation.seconds() == 10.0 and warm.supplied == 100.0
  expect warm.stored > 10.0 and (warm.stored + warm.carried_away).is_near(100.0, 1e-9)

  simulation.run([0.0, 0.0], 2000)
  expect simulation.balance().carried_away.is_near(100.0, 1e-6)
}

test "a tick reports heat that has gone missing, or come from nowhere" {
  var simulation = Simulation.new(two_parts())
  simulation.run([1.0, 9.0], 10)
  simulation.joules_supplied += each(0.001, -0.001)
  expect simulation.tick([0.0, 0.0]) fails :out_of_balance
}

test "bad loads are refused, and change nothing" {
  var simulation = Simulation.new(two_parts())
  simulation.run([1.0, 9.0], 3)
  before = copy simulation
  expect simulation.tick([1.0]) fails :wrong_load_count
  expect simulation.tick([1.0, each(-0.1, 1.1e6, F64.nan(), F64.infinity())]) fails :bad_load(1)
  expect simulation == before
}

test "a design whose items don't fit is refused" {
  expect Simulation.new(Design { ..two_parts(), sinks: [] }) fails :part_has_unknown_sink(1)
}
