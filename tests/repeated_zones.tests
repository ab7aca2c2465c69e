// Checks that naming a zone again in a path never gives it air that didn't come into it.

import random
import /boardheat { Simulation }
import /model/air { AirPath }
import /model/design { Design, Fins, Mount, Part, Sink, Zone }
import /model/samples { fixed_fan, mounted_part, path, strip }

// A part on a sink in zone 0, and a fan of 4 CFM.
fn cooler(paths: [AirPath]) -> Design {
  fins = Fins { zone: 0, conductance: 1.0, rated_cfm: 4.0 }
  Design {
    ..strip(1),
    tick_seconds: 0.1,
    parts: [
      Part { ..mounted_part(0), heat_capacity: 20.0, mount: Mount { sink: 0, resistance: 0.1 } },
    ],
    sinks: [Sink { heat_capacity: 50.0, still_conductance: 0.0, fins }],
    fans: [fixed_fan(1.0)],
    zones: [Zone {}, Zone {}],
    paths,
  }
}

test "a zone gets the fan's air once, and again if the path comes back by way of another" {
  (route, cfm, celsius) = each((path([0]), [4.0, 0.0], 71.2), (path([0, 1, 0]), [8.0, 4.0], 58.5))
  var simulation = Simulation.new(cooler([route]))
  for _ in 0..20_000 { _ = simulation.tick([30.0]) }
  expect simulation.zone_readings().map(zone => zone.cfm) == cfm
  expect simulation.part_readings()[0].celsius.is_near(celsius, 0.1)
}

test "a path that names a zone twice in a row is refused, even if it takes no air" {
  expect Simulation.new(cooler([path([0, 0])])) fails :path_repeats_zone(0)
  expect Simulation.new(cooler([path([0]), path([0, 1, 1], share: 0.0)])) fails :path_repeats_zone(
    1
  )
}

test "a design that has another fault too is refused for that one" {
  expect Simulation.new(cooler([path([0, 0]), path([2], share: 0.0)])) fails :path_has_unknown_zone(
    1
  )
}

test "in any design that's accepted, a zone has just the air that enters it from outside" (
  seed: u32,
) {
  var rng = random.new(seed)
  paths = List.filled_by(2, _ => {
    path(List.filled_by(rng.below(5), _ => rng.below(3)), share: 0.25 * F64(rng.below(3)))
  })

  var entering = [0.0; 3], has_repeat = false
  for its in paths {
    for at, zone in its.zones {
      if at > 0 and its.zones[at - 1] == zone {
        has_repeat = true
      } else {
        entering[zone] += 4.0 * its.share
      }
    }
  }

  design = Design { ..cooler(paths), tick_seconds: 4.0, zones: List.filled(3, Zone {}) }
  var simulation = Simulation.new(design) catch :path_repeats_zone(_) {
    expect has_repeat
    return
  }

  _ = simulation.tick([0.0])
  for zone, reading in simulation.zone_readings() { expect reading.cfm == entering[zone] }
}
