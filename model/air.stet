// Carries warmed air downstream. Each temperature here is a rise over the room's, in kelvins.
//
// The air in a zone is well mixed and stores no heat, so its temperature is the one at which the
// heat that enters the zone equals the heat that leaves. Paths may cross in opposite directions, so
// all the zones are solved together.

import ./mixing { Balances, Solution }
import ./units { Fraction }

// A stream of air that comes from the room, passes through some zones and returns to the room.
// Streams that pass through the same zone mix there.
pub data AirPath {
  fan: Size,
  // How much of the fan's air takes this path.
  share: Fraction,
  // From upstream to downstream. It may come back to a zone, but only by way of another.
  zones: List<Size>,
}

// Air holds 1,200 J/(m^3 K), and a cubic foot is 0.3048^3 m^3.
const watts_per_kelvin_per_cfm = 1200.0 * 0.3048 * 0.3048 * 0.3048 / 60.0

// A flow that's near the smallest float has too few digits to give a temperature, so less than this
// counts as none.
const least_cfm = 1e-100

fn AirPath.cfm(self, fan_cfm: F64) -> F64 {
  cfm = @share * fan_cfm
  if cfm < least_cfm { 0.0 } else { cfm }
}

// Says that the paths name only fans and zones that exist.
spec fn are_connected(paths: [AirPath], fan_count: Int, zone_count: Int) -> Bool {
  every path in paths {
    path.fan < fan_count and every zone in path.zones { zone < zone_count }
  }
}

// Returns the CFM through each zone, given each fan's.
pub fn zone_flows(paths: [AirPath], fan_cfm: [F64], zone_count: Size) -> List<F64> {
  proved require are_connected(paths, fan_cfm.size, zone_count)

  claim result.size == zone_count

  var flows = List.filled(zone_count, 0.0)
  for path in paths {
    for zone in path.zones { flows[zone] += path.cfm(fan_cfm[path.fan]) }
  }

  flows
}

// Air that leaves for the room from a zone.
type Outlet { zone: Size, watts_per_kelvin: F64 }

// The air at one set of fan speeds.
pub type Airflow { solution: Solution, outlets: List<Outlet> }
  claim every outlet in @outlets { outlet.zone < @solution.zone_count() }

pub spec fn Airflow.zone_count(self) -> Int { @solution.zone_count() }

// `conductances` has the W/K between each zone's air and all the surfaces that it touches.
pub fn Airflow.new(paths: [AirPath], fan_cfm: [F64], conductances: [F64]) -> Airflow {
  proved require are_connected(paths, fan_cfm.size, conductances.size)

  claim result.zone_count() == conductances.size

  var balances = Balances.new(conductances), outlets = List<Outlet>()
  for path in paths {
    watts_per_kelvin = path.cfm(fan_cfm[path.fan]) * watts_per_kelvin_per_cfm
    for at, zone in path.zones {
      if at == 0 {
        balances.add_fresh_air(zone, watts_per_kelvin)
      } else {
        balances.add_stream(path.zones[at - 1], zone, watts_per_kelvin)
      }
    }

    if path.zones.last() is some(zone) { outlets.push(Outlet { zone, watts_per_kelvin }) }
  }

  Airflow { solution: balances.solve(), outlets }
}

// Returns each zone's rise, given the watts that its surfaces would give to air at the room's
// temperature.
pub fn Airflow.rises(self, take watts: List<F64>) -> List<F64> {
  proved require watts.size == @zone_count()

  @solution.rises(watts)
}

// Returns the watts that the air takes with it to the room.
pub fn Airflow.watts_carried_out(self, rises: [F64]) -> F64 {
  proved require rises.size == @zone_count()

  @outlets.sum(outlet => outlet.watts_per_kelvin * rises[outlet.zone])
}
