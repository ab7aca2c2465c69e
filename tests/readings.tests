// Gathers what a caller can read into the forms that several tests need.

import /boardheat { Simulation, ZoneReading }

pub fn part_celsius(simulation: Simulation) -> List<F64> {
  simulation.part_readings().map(part => part.celsius)
}

// Returns the temperature of each part, sink, zone and cell, in that order.
pub fn temperatures(simulation: Simulation) -> List<F64> {
  zones = simulation.zone_readings().map(zone => zone.celsius)
  part_celsius(simulation) + simulation.sink_celsius() + zones + simulation.board_celsius()
}

// Returns what a traced part has added to each of `temperatures`.
pub fn warmings(simulation: Simulation, source: Int) -> List<F64> {
  its = simulation.warming_by(source) else panic("the part is traced")
  its.parts + its.sinks + its.zones + its.cells
}

// Returns the sum that README.md's limit is on, given the readings before and after a tick.
pub fn total_change(before: [ZoneReading], after: [ZoneReading]) -> F64 {
  List.filled_by(before.size, at => (after[at].celsius - before[at].celsius).abs()).sum()
}
