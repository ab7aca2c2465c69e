// Tries what a zone reads when no air moves through it, on worked cases.

import /boardheat { Simulation }
import /model/air { AirPath }
import /model/design { Design, Fins, Mount, Part, Sink, Sweep, Zone }
import /model/samples { cell }
import ./fan_bench { quick_fan }
import ./worked_designs { bench, cooled_processor }

test "the air around a hot sink reads as hot as the sink, when its fan is stopped" {
  var simulation = Simulation.new(cooled_processor(0.0))
  expect simulation.zone_readings()[0].celsius == 25.0
  for _ in 0..36_000 { _ = simulation.tick([30.0]) }

  zone = simulation.zone_readings()[0]
  expect simulation.sink_celsius()[0].is_near(97.36, 0.005)
  expect zone.cfm == 0.0 and zone.celsius.is_near(97.36, 0.005)
  expect simulation.warming_by(0) is some(its) and its.zones[0].is_near(72.36, 0.005)
}

// At 1 CFM, zone 0 would have 0.02 and 0.04 W/K to the two sinks, and 0.04 W/K to the cell. Zone 1
// touches nothing.
fn two_sinks_in_still_air() -> Design {
  fins = [
    Fins { zone: 0, conductance: 0.32, rated_cfm: 32.0 },
    Fins { zone: 0, conductance: 0.04, rated_cfm: 1.0 },
  ]

  var design = bench([quick_fan([])], part_count: 2)
  design.fans[0].top_cfm = 50.0
  design.sinks = fins.map(its => Sink { heat_capacity: 1.0, still_conductance: 0.0, fins: its })
  design.zones = [Zone { sweep: Sweep { area: cell(0), film: 100.0, rated_cfm: 1.0 } }, Zone {}]
  design.paths = [AirPath { fan: 0, share: 1.0, zones: [0, 1] }]
  for sink, edit part in design.parts {
    part = Part { ..part, mount: Mount { sink, resistance: 1.0 }, is_traced: true }
  }

  design
}

// Leaves the sinks at 65 and 35 C, and the cell at 25 C.
fn warmed(design: Design) -> Simulation {
  var simulation = Simulation.new(design)
  _ = simulation.tick([40.0, 10.0])
  _ = simulation.tick([0.0, 0.0])
  simulation
}

fn zone_celsius(simulation: Simulation) -> List<F64> {
  simulation.zone_readings().map(zone => zone.celsius.round_to(4))
}

fn zone_warmings(simulation: Simulation, source: Int) -> List<F64> {
  its = simulation.warming_by(source) else panic("it's traced")
  its.zones.map(rise => rise.round_to(4))
}

test "still air weighs each surface by its conductance at 1 CFM, and carries no heat" {
  simulation = warmed(two_sinks_in_still_air())
  expect simulation.sink_celsius().map(celsius => celsius.round_to(4)) == [65.0, 35.0]
  expect simulation.board_celsius()[0].is_near(25.0, 1e-4)
  expect zone_celsius(simulation) == [37.0, 25.0]
  expect zone_warmings(simulation, 0) == [8.0, 0.0] and zone_warmings(simulation, 1) == [4.0, 0.0]
  expect simulation.balance().carried_away == 0.0
}

test "still air reads the room's temperature if its weights are zero, but not if they're tiny" {
  (conductance, celsius) = each((0.0, 25.0), (5e-324, 35.5))
  var design = two_sinks_in_still_air()
  design.zones[0].sweep = Sweep { area: cell(0), film: 0.0, rated_cfm: 1.0 }
  design.sinks[0].fins = none
  design.sinks[1].fins = Fins { zone: 0, conductance, rated_cfm: 1.0 }
  var simulation = warmed(design)
  _ = simulation.tick([0.0, 0.5])
  expect zone_celsius(simulation) == [celsius, 25.0]
}

test "air isn't still until a whole tick has passed in which none moved" {
  var simulation = warmed(two_sinks_in_still_air())
  simulation.set_fan_manual(0, 0.1)
  expect zone_celsius(simulation) == [37.0, 25.0]
  _ = simulation.tick([0.0, 0.0])

  // The fan comes to rest in this tick, after it has blown zone 0's air on to zone 1.
  simulation.set_fan_automatic(0)
  _ = simulation.tick([0.0, 0.0])
  blown = zone_celsius(simulation)
  expect simulation.zone_readings().all(zone => zone.cfm == 0.0) and 25.0 < blown[1] == blown[0]

  _ = simulation.tick([0.0, 0.0])
  expect zone_celsius(simulation)[0] > blown[0] and zone_celsius(simulation)[1] == 25.0
}
