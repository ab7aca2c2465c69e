// Lets heat fade on made-up designs. It must never be left as subnormal floats, on which a step is
// 25 times slower, however much heat there still is elsewhere.

import random
import /boardheat { Simulation }
import /model/air { AirPath }
import /model/design { Design, Fins, Sink, Zone }
import /model/samples { fixed_fan, tunnel }
import /model/subnormals { expect_no_subnormal }
import ./random_designs { Dice }
import ./readings { temperatures, warmings }

// The room has to be at 0 C, where each temperature is just its rise.
fn expect_no_subnormal_reading(simulation: Simulation) {
  expect_no_subnormal(temperatures(simulation))
  for source in 0..simulation.part_readings().size {
    if simulation.warming_by(source) is not none {
      expect_no_subnormal(warmings(simulation, source))
    }
  }
}

// All of it cools within a few steps, except for one heavy sink in the exhaust.
fn Dice.design_that_cools_unevenly(edit self) -> Design {
  var design = Design { ..@design(), room_celsius: 0.0, tick_seconds: 0.2, still_film: 1e5 }
  for edit part in design.parts {
    (part.heat_capacity, part.is_traced) = (@around(1e-3), @rng.chance(0.5))
  }

  for edit sink in design.sinks { sink.still_conductance = @around(10.0) }
  for edit fan in design.fans { (fan.curves, fan.min_speed) = ([], 0.0) }

  fins = Fins { zone: design.zones.size, conductance: 0.5, rated_cfm: 1.0 }
  design.sinks.push(Sink { heat_capacity: 1000.0, still_conductance: 0.0, fins })
  design.zones.push(Zone {})
  for edit path in design.paths { path.zones.push(fins.zone) }

  design
}

test "no idle spell leaves subnormal floats, whichever parts are idle or traced" (seed: u32) {
  var dice = Dice { rng: random.new(seed), spread: 1.2 }
  var simulation = Simulation.new(dice.design_that_cools_unevenly())
  for fan in 0..2 { simulation.set_fan_manual(fan, 1.0) }
  _ = simulation.tick([3.0; 3])

  // A sink that no part is on has an idle spell of its own, if its fan stops.
  for fan in 0..2 { simulation.set_fan_manual(fan, F64(dice.rng.below(2))) }
  loads = dice.loads()
  for _ in 0..150 {
    _ = simulation.tick(loads)
    expect_no_subnormal_reading(simulation)
  }
}

test "air that gives up its last heat to a row of cold sinks leaves no subnormal floats" (
  seed: u32,
) {
  var rng = random.new(seed), design = Design { ..tunnel(fixed_fan(1.0)), room_celsius: 0.0 }
  var route: List<Size> = List.filled_by(600, zone => zone)
  if rng.chance(0.5) { rng.shuffle(edit route) }
  design.tick_seconds = 0.05
  design.fans[0].spin_up_seconds = 0.001
  design.zones = route.map(_ => Zone {})
  design.paths = [AirPath { fan: 0, share: 1.0, zones: route }]
  design.sinks = route.map(zone => Sink {
    heat_capacity: 1000.0,
    still_conductance: 0.0,
    fins: Fins { zone, conductance: 20.0 * rng.float(), rated_cfm: 4.0 },
  })

  var simulation = Simulation.new(design)
  for load in [10.0.pow(-90.0 * rng.float()), 0.0, 0.0] {
    _ = simulation.tick([load, 0.0])
    expect_no_subnormal_reading(simulation)
  }
}
