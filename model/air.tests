import random
import ./samples { path }

// The flow that 1 W warms by 1 K.
const unit_flow = 1.0 / watts_per_kelvin_per_cfm

// Each fan blows one unit of flow, and each zone has a heater that gives its `watts` to the air.
fn expect_rises(paths: [AirPath], watts: [F64], expected: [F64]) {
  rises = Airflow.new(paths, [unit_flow, unit_flow], List.filled(watts.size, 0.0)).rises(watts)
  for zone, rise in rises { expect rise.is_near(expected[zone], 1e-12) }
}

// The rule of thumb is that 1 W warms 1.76 CFM by 1 K.
expect unit_flow.is_near(1.76, 0.01)

test "heat goes downstream and never upstream, however the zones are numbered" {
  expect_rises([path([0, 1, 2])], [0.0, 5.0, 2.0], [0.0, 5.0, 7.0])
  expect_rises([path([2, 1, 0])], [0.0, 5.0, 2.0], [7.0, 7.0, 2.0])
}

test "a heater warms just the zones that its air goes on to, on any paths" (seed: u32) {
  var rng = random.new(seed)
  paths = List.filled_by(3, fan => path(List.filled_by(rng.below(4), _ => rng.below(6)), fan))
  fan_cfm = List.filled_by(3, _ => if rng.chance(0.2) { 0.0 } else { 0.1 + 50.0 * rng.float() })
  heated = rng.below(6)

  var is_downstream = List.filled_by(6, zone => zone == heated)
  for _ in 0..6 {
    for stream in paths.filter(its => fan_cfm[its.fan] > 0.0) {
      for at in 1..stream.zones.size {
        if is_downstream[stream.zones[at - 1]] { is_downstream[stream.zones[at]] = true }
      }
    }
  }

  airflow = Airflow.new(paths, fan_cfm, List.filled_by(6, _ => rng.float()))
  rises = airflow.rises(List.filled_by(6, zone => if zone == heated { 1.0 } else { 0.0 }))
  for zone, rise in rises {
    expect if is_downstream[zone] { rise > 0.0 } else { rise == 0.0 }
  }
}

test "streams mix in proportion to their flows" {
  paths = [path([0, 2], share: 0.25), path([1, 2], fan: 1)]
  expect_rises(paths, [5.0, 0.0, 0.0], [20.0, 0.0, 4.0])
  expect zone_flows(paths, [8.0, 3.0], 4) == [2.0, 3.0, 5.0, 0.0]
}

test "paths that cross bring a zone's own heat back to it" {
  expect_rises([path([0, 1]), path([1, 0], fan: 1)], [3.0, 0.0], [2.0, 1.0])
}

// That isn't what the zone reads, which still_air.stet works out from its surfaces.
test "the air carries no heat to a zone that it doesn't reach" {
  expect_rises([path([0]), path([], fan: 1)], [1.0, 0.0], [1.0, 0.0])
}

test "a flow that's too small to give a temperature counts as none" {
  paths = [path([0]), path([0, 1], fan: 1, share: each(5e-324, 1e-320))]
  expect_rises(paths, [1.4, 0.0], [1.4, 0.0])
  expect zone_flows(paths, [1.0, 1.0], 2) == [1.0, 0.0]
}

test "the air carries out what it took from the surfaces, on any paths" (seed: u32) {
  var rng = random.new(seed)
  paths = List.filled_by(4, fan => path(List.filled_by(rng.below(6), _ => rng.below(4)), fan))
  conductances = List.filled_by(4, _ => 5.0 * rng.float())
  surfaces = List.filled_by(4, _ => 50.0 * rng.float())
  airflow = Airflow.new(paths, [0.0, 1e-9, 3.0, 80.0], conductances)

  rises = airflow.rises(List.filled_by(4, zone => conductances[zone] * surfaces[zone]))
  taken = List.filled_by(4, zone => conductances[zone] * (surfaces[zone] - rises[zone])).sum()
  expect airflow.watts_carried_out(rises).is_near(taken, 1e-9)
  expect rises.all(rise => 0.0 <= rise <= 50.0)
}

test "as much heat leaves each zone as enters it, on any paths" (seed: u32) {
  var rng = random.new(seed)
  count = 1 + rng.below(30)
  paths = List.filled_by(6, fan => path(List.filled_by(rng.below(20), _ => rng.below(count)), fan))
  fan_cfm = List.filled_by(6, _ => if rng.chance(0.2) { 0.0 } else { 50.0 * rng.float() })
  conductances = List.filled_by(count, _ => if rng.chance(0.5) { 0.0 } else { rng.float() })
  offered = conductances.map(conductance => conductance * 50.0 * rng.float())
  rises = Airflow.new(paths, fan_cfm, conductances).rises(offered)

  var gains = List.filled_by(count, zone => offered[zone] - conductances[zone] * rises[zone])
  for stream in paths {
    var incoming = 0.0
    for zone in stream.zones {
      gains[zone] += fan_cfm[stream.fan] / unit_flow * (incoming - rises[zone])
      incoming = rises[zone]
    }
  }

  for gain in gains { expect gain.is_near(0.0, 1e-10) }
}

test "a path through 10,000 zones doesn't take seconds for each tick" {
  paths = [path(List.filled_by(10_000, zone => zone))]
  watts = List.filled_by(10_000, zone => if zone == 0 { 1.0 } else { 0.0 })
  for _ in 0..60 { expect_rises(paths, watts, List.filled(10_000, 1.0)) }
}

// Returns how many numbers it keeps for the solution, each of which is used in every step.
fn Airflow.term_count(self) -> Int {
  @solution.watt_shares.size + @solution.watts_per_kelvin.size + @solution.rise_shares.size
}

test "the work of a step grows just as the paths do, however the zones are numbered" (seed: u32) {
  var rng = random.new(seed)
  side = 2 + rng.below(15)
  var numbers: List<Size> = List.filled_by(side * side, zone => zone)
  rng.shuffle(edit numbers)

  rows = List.filled_by(side, row => copy numbers[row * side..(row + 1) * side])
  crossing = rows + List.filled_by(side, column => rows.map(row => row[column]))
  there_and_back = rows + rows.map(row => row.reversed())
  through_one_zone = rows.map(row => row[..1] + numbers[..1] + row[1..])
  for streams in [rows, crossing, there_and_back, through_one_zone] {
    paths = streams.map(zones => path(zones))
    airflow = Airflow.new(paths, [1.0], List.filled(numbers.size, 1.0))
    expect airflow.term_count() <= numbers.size + streams.sum(zones => zones.size)
  }
}
