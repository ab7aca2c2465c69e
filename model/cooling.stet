// Works out how well the moving air cools each surface, at one set of fan speeds.

import ./air { Airflow }
import ./board { Board, Contact, lies_on }
import ./design { Design, Fins, Sweep }
import ./units { Cfm, Fraction }

// A part of the board that's cooled by a zone's air.
pub data SweptArea { zone: Size, contact: Contact }

pub data Cooling {
  zone_cfm: List<F64>,
  swept_areas: List<SweptArea>,
  // The W/K from each sink to its zone's air, which is zero if it has no fins.
  fin_conductances: List<F64>,
  airflow: Airflow,
}

pub spec fn Cooling.fits(self, design: Design) -> Bool {
  @fin_conductances.size == design.sinks.size
    and @zone_cfm.size == @airflow.zone_count() == design.zones.size
    and every swept in @swept_areas {
      swept.zone < design.zones.size and lies_on(swept.contact.area, design.board)
    }
}

// Returns the CFM through each zone.
pub fn zone_flows(design: Design, fan_speeds: [Fraction]) -> List<F64> {
  proved require design.fits() and fan_speeds.size == design.fans.size

  air.zone_flows(design.paths, fan_flows(design, fan_speeds), design.zones.size)
}

fn fan_flows(design: Design, fan_speeds: [Fraction]) -> List<F64> {
  proved require fan_speeds.size == design.fans.size

  List.filled_by(design.fans.size, at => fan_speeds[at] * design.fans[at].top_cfm)
}

// Turbulent air takes heat from a surface in proportion to its flow to the power of 0.8.
fn share_of_rating(cfm: F64, rated_cfm: Cfm) -> F64 { (cfm / rated_cfm).pow(0.8) }

// Returns the W/K from each swept cell to air that flows at `cfm`.
pub fn sweep_conductance(sweep: Sweep, board: Board, cfm: F64) -> F64 {
  sweep.film * share_of_rating(cfm, sweep.rated_cfm) * board.cell_square_meters()
}

// Returns the W/K from a sink to air that flows at `cfm`.
pub fn fin_conductance(fins: Fins, cfm: F64) -> F64 {
  fins.conductance * share_of_rating(cfm, fins.rated_cfm)
}

pub fn Cooling.new(design: Design, fan_speeds: [Fraction]) -> Cooling {
  proved require design.fits() and fan_speeds.size == design.fans.size

  claim result.fits(design)

  flows = zone_flows(design, fan_speeds)
  var zone_conductances = List.filled(design.zones.size, 0.0)

  var swept_areas = List<SweptArea>()
  for at, zone in design.zones {
    sweep = zone.sweep else continue
    conductance = sweep_conductance(sweep, design.board, flows[at])
    swept_areas.push(SweptArea { zone: at, contact: Contact { area: sweep.area, conductance } })
    zone_conductances[at] += conductance * F64(sweep.area.cell_count())
  }

  var fin_conductances = List.filled(design.sinks.size, 0.0)
  for at, sink in design.sinks {
    fins = sink.fins else continue
    fin_conductances[at] = fin_conductance(fins, flows[fins.zone])
    zone_conductances[fins.zone] += fin_conductances[at]
  }

  airflow = Airflow.new(design.paths, fan_flows(design, fan_speeds), zone_conductances)
  Cooling { zone_cfm: flows, swept_areas, fin_conductances, airflow }
}
