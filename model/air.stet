// Carries warmed air downstream. Each temperature here is a rise over the room's, in kelvins.
//
// The air in a zone is well mixed and stores no heat, so its temperature is the one at which the
// heat that enters the zone equals the heat that leaves. Paths may cross in opposite directions, so
// all the zones are solved together.

import ./units { Fraction }

// A stream of air that comes from the room, passes through some zones and returns to the room.
// Streams that pass through the same zone mix there.
pub data AirPath {
  fan: Size,
  // How much of the fan's air takes this path.
  share: Fraction,
  // From upstream to downstream.
  zones: List<Size>,
}

// Air holds 1,200 J/(m^3 K), and a cubic foot is 0.3048^3 m^3.
const watts_per_kelvin_per_cfm = 1200.0 * 0.3048 * 0.3048 * 0.3048 / 60.0

// A flow that's near the smallest float has too few digits to give a temperature, so less than this
// counts as none.
const least_cfm = 1e-100

fn AirPath.cfm(self, fan_cfm: F64) -> F64 {
  cfm = @share * fan_cfm
  if cfm < least_cfm { 0.0 } else { cfm }
}

// Says that the paths name only fans and zones that exist.
spec fn are_connected(paths: [AirPath], fan_count: Int, zone_count: Int) -> Bool {
  every path in paths {
    path.fan < fan_count and every zone in path.zones { zone < zone_count }
  }
}

// Returns the CFM through each zone, given each fan's.
pub fn zone_flows(paths: [AirPath], fan_cfm: [F64], zone_count: Size) -> List<F64> {
  proved require are_connected(paths, fan_cfm.size, zone_count)

  claim result.size == zone_count

  var flows = List.filled(zone_count, 0.0)
  for path in paths {
    for zone in path.zones { flows[zone] += path.cfm(fan_cfm[path.fan]) }
  }

  flows
}

// Air that leaves for the room from a zone.
type Outlet { zone: Size, watts_per_kelvin: F64 }

// The zones' heat balances at one set of fan speeds, ready to solve.
pub type Airflow {
  // The LU factors of the balances, with a row for each zone.
  factors: List<List<F64>>,
  outlets: List<Outlet>,
}
  claim is_square(@factors) and every outlet in @outlets { outlet.zone < @factors.size }

spec fn is_square(rows: [List<F64>]) -> Bool {
  every row in rows { row.size == rows.size }
}

pub spec fn Airflow.zone_count(self) -> Int { @factors.size }

// `conductances` has the W/K between each zone's air and all the surfaces that it touches.
pub fn Airflow.new(paths: [AirPath], fan_cfm: [F64], conductances: [F64]) -> Airflow {
  proved require are_connected(paths, fan_cfm.size, conductances.size)

  claim result.zone_count() == conductances.size

  var rows = List.filled(conductances.size, List.filled(conductances.size, 0.0))
  var outlets = List<Outlet>()
  for path in paths {
    watts_per_kelvin = path.cfm(fan_cfm[path.fan]) * watts_per_kelvin_per_cfm
    for at, zone in path.zones {
      rows[zone][zone] += watts_per_kelvin
      if at > 0 { rows[zone][path.zones[at - 1]] -= watts_per_kelvin }
    }

    if path.zones.last() is some(zone) { outlets.push(Outlet { zone, watts_per_kelvin }) }
  }

  for zone, conductance in conductances {
    rows[zone][zone] += conductance

    // Still air that touches nothing has no balance to solve, and is at the room's temperature.
    if rows[zone][zone] == 0.0 { rows[zone][zone] = 1.0 }
  }

  factor(edit rows)
  Airflow { factors: rows, outlets }
}

// No rows need swapping, since as much air leaves each zone as enters it from the others.
fn factor(edit rows: [List<F64>]) {
  proved require is_square(rows)

  claim is_square(rows)

  for pivot in 0..rows.size {
    for row in pivot + 1..rows.size {
      if rows[row][pivot] == 0.0 { continue }
      multiple = rows[row][pivot] / rows[pivot][pivot]
      rows[row][pivot] = multiple
      for column in pivot + 1..rows.size { rows[row][column] -= multiple * rows[pivot][column] }
    }
  }
}

// Returns each zone's rise, given the watts that its surfaces would give to air at the room's
// temperature.
pub fn Airflow.rises(self, take watts: List<F64>) -> List<F64> {
  require watts.size == @factors.size

  claim result.size == @zone_count()

  var rises = watts
  for zone, row in @factors {
    for other in 0..zone { rises[zone] -= row[other] * rises[other] }
  }

  for zone, row in reverse @factors {
    for other in zone + 1..row.size { rises[zone] -= row[other] * rises[other] }
    rises[zone] /= row[zone]
  }

  rises
}

// Returns the watts that the air takes with it to the room.
pub fn Airflow.watts_carried_out(self, rises: [F64]) -> F64 {
  proved require rises.size == @zone_count()

  @outlets.sum(outlet => outlet.watts_per_kelvin * rises[outlet.zone])
}
