// Gives short bursts to light parts, whose exact temperatures are known.

import /boardheat { Event, Simulation }
import /model/board { Board }
import /model/design { Design, Mount, Part, Sink }
import /model/samples { cell }
import /model/throttle { Throttle }
import /model/units { JoulesPerKelvin, KelvinsPerWatt }
import ./worked_designs { bench }

// A die that's insulated from the board, on a heavy sink that loses nothing.
fn die_on_sink(heat_capacity: JoulesPerKelvin, resistance: KelvinsPerWatt) -> Design {
  var design = Design { ..bench([]), tick_seconds: 0.05 }
  mount = Mount { sink: 0, resistance }
  design.parts[0] = Part { ..design.parts[0], heat_capacity, mount, is_traced: true }
  design.sinks[0].heat_capacity = 350.0
  design
}

const trips_at_95 = Throttle {
  trip_celsius: 95.0,
  release_celsius: 35.0,
  release_ticks: 1,
  limit_watts: 0.0,
}

fn expect_reading(simulation: Simulation, celsius: F64, peak: F64) {
  die = simulation.part_readings()[0]
  expect die.celsius.is_near(celsius, 0.1) and die.peak_celsius.is_near(peak, 0.1)
}

// Runs a tick for each load.
fn expect_celsius(design: Design, loads: [F64], expected: [F64]) {
  var simulation = Simulation.new(design)
  for at, load in loads {
    _ = simulation.tick([load])
    expect simulation.part_readings()[0].celsius.is_near(expected[at], 0.1)
  }
}

test "a light die is throttled by a burst of one tick, and resumes as soon as it has cooled" {
  var design = die_on_sink(0.05, 0.4)
  design.parts[0].throttle = trips_at_95
  var simulation = Simulation.new(design)

  expect simulation.tick([200.0]) == [Event { seconds: 0.05, part: 0, change: :throttled }]
  expect_reading(simulation, 98.4, peak: 98.4)
  expect simulation.warming_by(0) is some(own) and own.parts[0].is_near(73.4, 0.1)
  expect simulation.balance().supplied == 10.0

  expect simulation.tick([0.0]).is_empty()
  expect_reading(simulation, 31.0, peak: 98.4)

  expect simulation.tick([0.0]) == [Event { seconds: 3.0 * 0.05, part: 0, change: :resumed }]
  expect_reading(simulation, 25.5, peak: 31.0)
}

test "a die whose time constant is about a tick doesn't lag its load" {
  design = Design { ..die_on_sink(0.5, 0.25), tick_seconds: 0.1 }
  expect_celsius(design, [200.0, 200.0, 200.0], [52.5, 64.9, 70.5])
}

test "a light part with no sink doesn't lag its load" {
  var design = Design {
    ..die_on_sink(0.01, 1.0),
    parts: [Part { footprint: cell(0), heat_capacity: 0.01, board_resistance: 4.0 }],
    sinks: [],
  }

  design.board = Board { ..design.board, cell_mm: 100.0, coverage: [1.0] }
  expect_celsius(design, [10.0, 10.0, 0.0], [53.5, 61.7, 35.5])
}

test "the lightest die follows its load at once, and needs no extra steps" {
  design = die_on_sink(1e-9, 0.4)
  expect Simulation.new(design).steps_per_tick() == 1
  expect_celsius(design, [200.0, 0.0], [105.0, 25.0])
}

test "a light die is throttled by a burst that also warms its small sink" {
  // The sink takes the 10 J, less the die's own, and the die is 80 C above it.
  var design = die_on_sink(each(1e-9, 1e-4), 0.4)
  design.sinks[0].heat_capacity = 0.5
  design.parts[0].throttle = Throttle { ..trips_at_95, trip_celsius: 110.0 }
  var simulation = Simulation.new(design)

  expect simulation.tick([200.0]) == [Event { seconds: 0.05, part: 0, change: :throttled }]
  expect_reading(simulation, 125.0, peak: 125.0)
}

test "a light part with no sink keeps up with a small cell that its burst warms" {
  // The cell has 0.0810375 J/K, and the part is 60 C above it.
  var design = Design {
    ..die_on_sink(1e-9, 1.0),
    parts: [Part { footprint: cell(0), heat_capacity: 1e-9, board_resistance: 3.0 }],
    sinks: [],
  }

  design.board.cell_mm = 5.0
  expect_celsius(design, [20.0, 0.0], [97.3, 37.3])
}

test "a die that takes over its neighbor's load is blamed for their sink as it warms it" {
  // The sink stays at 50 C over the room, while die 1's share of that grows by up to 2 C a tick.
  var design = die_on_sink(1e-4, 0.4)
  design.parts.push(design.parts[0])
  design.sinks[0] = Sink { heat_capacity: 5.0, still_conductance: 4.0 }
  var simulation = Simulation.new(design)
  for _ in 0..400 { _ = simulation.tick([200.0, 0.0]) }

  for tick in 1..=100 {
    _ = simulation.tick([0.0, 200.0])
    share = 50.0 * (1.0 - (-0.05 * F64(tick) / 1.25).exp())
    expect simulation.warming_by(1) is some(its)
      and its.parts[0].is_near(share, 0.5)
      and its.parts[1].is_near(share + 80.0, 0.5)
  }
}

test "a die on a sink that stays cold follows its exponential, at any weight and tick" {
  (heat_capacity, tick_seconds) = (each(1e-9, 1e-6, 0.05, 1e4), each(1e-6, 0.003, 0.07, 3600.0))
  var design = Design { ..die_on_sink(heat_capacity, 0.4), tick_seconds }
  design.sinks[0].heat_capacity = 1e9
  left = (-tick_seconds / (0.4 * heat_capacity)).exp()
  rise = 80.0 * (1.0 - left)
  expect_celsius(design, [200.0, 0.0], [25.0 + rise, 25.0 + rise * left])
}
