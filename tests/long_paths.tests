// Tries README.md's accuracy at the end of a long air path, where each sink adds to the error.

import /boardheat { Simulation }
import /model/air { AirPath }
import /model/design { Design, Fins, Mount, Part, Sink, Zone }
import /model/fans { Fan }
import /model/samples { cell, fixed_fan }
import /model/units { TickSeconds }
import ./readings { total_change }
import ./worked_designs { bench }

// Part 0 heats the first of 300 light sinks, and part 1 is on the last.
fn long_path(tick_seconds: TickSeconds) -> Design {
  route: List<Size> = List.filled_by(300, zone => zone)
  heater = Part {
    footprint: cell(0),
    heat_capacity: 1e-3,
    board_resistance: 1e9,
    mount: Mount { sink: 0, resistance: 0.1 },
  }

  Design {
    ..bench([Fan { ..fixed_fan(1.0), top_cfm: 2.0, spin_up_seconds: 0.001 }]),
    tick_seconds,
    still_film: 8.0,
    parts: [
      heater,
      Part { ..heater, heat_capacity: 1e-6, mount: Mount { sink: 299, resistance: 100.0 } },
    ],
    sinks: route.map(zone => Sink {
      heat_capacity: if zone == 0 { 1.0 } else { 0.06 },
      still_conductance: 0.0,
      fins: Fins { zone, conductance: 1.0, rated_cfm: 2.0 },
    }),
    zones: route.map(_ => Zone {}),
    paths: [AirPath { fan: 0, share: 1.0, zones: route }],
  }
}

// Gives part 0 55 W for 15.25 s. Returns part 1's temperature, whose exact value is 31.62 C, and
// the most that was moved in a tick, as README.md counts that.
fn heat_path(ticks: Int) -> (F64, F64) {
  var simulation = Simulation.new(long_path(15.25 / F64(ticks))), fastest = 0.0
  for _ in 0..2 { _ = simulation.tick([0.0, 0.0]) }
  for _ in 0..ticks {
    (sink, zones) = (simulation.sink_celsius()[299], simulation.zone_readings())
    _ = simulation.tick([55.0, 0.0])
    fastest = max(fastest, (simulation.sink_celsius()[299] - sink).abs())
    fastest = max(fastest, total_change(zones, simulation.zone_readings()))
  }

  (simulation.part_readings()[1].celsius, fastest)
}

test "ticks of 50 ms put 300 light sinks outside the limit, with the figures that README.md gives" {
  (celsius, fastest) = heat_path(ticks: 305)
  expect celsius.is_near(30.34, 0.005) and fastest.round() == 46.0
}

test "ticks of 0.5 ms bring 300 light sinks inside the limit, and the last part close to exact" {
  set_time_limit(120s)
  (celsius, fastest) = heat_path(ticks: 30_500)
  expect fastest < 0.5 and celsius.is_near(31.61, 0.005)
}
