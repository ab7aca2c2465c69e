// Works out what a zone reads when no air moves through it. That's only a reading, since still air
// carries no heat and no step uses it.

part of heat

// A sink or a swept area in still air. Its weight is the W/K that it would have at 1 CFM.
type Surface { zone: Size, weight: F64, rise: F64 }

// Returns what each zone's air reads, given the CFM through each in the last tick. Still air reads
// the weighted mean of its surfaces.
pub fn Network.zone_rises(self, heat: Heat, zone_cfm: [F64]) -> List<F64> {
  proved require @holds(heat) and zone_cfm.size == @design.zones.size

  claim result.size == @design.zones.size
  claim every at, cfm in zone_cfm {
    if cfm != 0.0 { identical(result[at], heat.zones[at]) }
  }

  var rises = heat.zones
  if not zone_cfm.has(0.0) { return rises }

  surfaces = @still_surfaces(heat, zone_cfm)
  var totals = List.filled(rises.size, 0.0)
  for its in surfaces { totals[its.zone] += its.weight }

  // The division comes first, since a tiny weight times a rise would lose its digits.
  for its in surfaces {
    if its.weight > 0.0 { rises[its.zone] += its.weight / totals[its.zone] * its.rise }
  }

  rises
}

fn Network.still_surfaces(self, heat: Heat, zone_cfm: [F64]) -> List<Surface> {
  proved require @holds(heat) and zone_cfm.size == @design.zones.size

  claim every its in result { its.zone < zone_cfm.size and zone_cfm[its.zone] == 0.0 }

  var surfaces = List<Surface>()
  for at, zone in @design.zones {
    sweep = zone.sweep else continue
    if zone_cfm[at] != 0.0 { continue }
    count = F64(sweep.area.cell_count())
    surfaces.push(Surface {
      zone: at,
      weight: sweep_conductance(sweep, @design.board, cfm: 1.0) * count,
      rise: @grid.total_rise(heat.cells, sweep.area) / count,
    })
  }

  for at, sink in @design.sinks {
    fins = sink.fins else continue
    if zone_cfm[fins.zone] != 0.0 { continue }
    weight = fin_conductance(fins, cfm: 1.0)
    surfaces.push(Surface { zone: fins.zone, weight, rise: heat.sinks[at] })
  }

  surfaces
}
