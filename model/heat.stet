// Moves heat between the parts, the sinks, the board, the air and the room. Each temperature here
// is a rise over the room's, in kelvins.
//
// A tick is divided into steps. In each, a part follows its exact exponential against its sink and
// its cells as they were when the step began, so a tiny part needs no shorter step. The air settles
// against them too. The sinks and the cells then take exactly the heat that those gave them
// (forward Euler).
//
// Last, each part makes up for how far its sink and cells moved meanwhile, which a light part
// follows at once. They've paid for that heat by moving as if they held that share of the part.
//
// network.stet builds the Network that this file steps, and still_air.stet reads its zones.

part network, still_air

import ./board { Contact, Grid }
import ./cooling { Cooling, sweep_conductance, fin_conductance }
import ./design { BadDesign, Design, Part }
import ./fading { faint_watts, is_last_of_the_heat, unless_faded, without_faint_loads }
import ./response { Response, toward }
import ./units { Watts }

// Where the heat in a Network is.
pub type Heat {
  pub readonly cells: List<F64>,
  pub readonly parts: List<F64>,
  // The highest that each part was during the last tick, including its start.
  pub readonly peaks: List<F64>,
  pub readonly sinks: List<F64>,
  // This is zero where the air is still, so callers are given `zone_rises`.
  zones: List<F64>,
  pub readonly joules_carried_away: F64 = 0.0,
}

// Says that `heat` has a temperature for each thing in this network.
pub spec fn Network.holds(self, heat: Heat) -> Bool {
  heat.cells.size == @design.board.coverage.size
    and heat.parts.size == heat.peaks.size == @design.parts.size
    and heat.sinks.size == @design.sinks.size
    and heat.zones.size == @design.zones.size
}

// Says that each part's peak is at least its rise now, and at least its rise in `start`. Only a NaN
// is let off, and the heat that's stored is then a NaN too.
pub spec fn Heat.has_peaks_since(self, start: [F64]) -> Bool {
  @parts.size == @peaks.size == start.size and every at, rise in @parts {
    rise != rise or (@peaks[at] >= rise and @peaks[at] >= start[at])
  }
}

// Says that each peak has taken in the part's new rise and nothing else, and that no NaN has
// healed.
spec fn Heat.has_stepped_from(self, parts: [F64], peaks: [F64]) -> Bool {
  @parts.size == @peaks.size == parts.size == peaks.size and every at, rise in @parts {
    identical(@peaks[at], max(peaks[at], rise)) and (rise != rise or parts[at] == parts[at])
  }
}

// Returns the state in which everything is at the room's temperature.
pub fn Network.cold(self) -> Heat {
  claim @holds(result)

  Heat {
    cells: List.filled(@design.board.coverage.size, 0.0),
    parts: List.filled(@design.parts.size, 0.0),
    peaks: List.filled(@design.parts.size, 0.0),
    sinks: List.filled(@design.sinks.size, 0.0),
    zones: List.filled(@design.zones.size, 0.0),
  }
}

pub fn Network.stored_joules(self, heat: Heat) -> F64 {
  proved require @holds(heat)

  claim if result == result {
    every rise in heat.parts { rise == rise }
  }

  var joules = @grid.stored_joules(heat.cells)
  for at, part in @design.parts {
    invariant if joules == joules {
      every done in 0..at { heat.parts[done] == heat.parts[done] }
    }

    joules += part.heat_capacity * heat.parts[at]
  }

  for at, sink in @design.sinks { joules += sink.heat_capacity * heat.sinks[at] }

  joules
}

// Runs one tick in which each part gives off its `watts`.
pub fn Network.run_tick(self, edit heat: Heat, watts: [Watts], cooling: Cooling) {
  require watts.size == @design.parts.size
  proved require @holds(heat) and cooling.fits(@design)

  claim @holds(heat) and heat.has_peaks_since(old heat.parts)

  heat.peaks = heat.parts
  warming_watts = without_faint_loads(watts)
  heat.joules_carried_away += faint_watts(watts) * @design.tick_seconds

  var resting_rises = List.filled_by(watts.size, at => @resting_rise(heat, at, warming_watts[at]))

  // The steps are added up first, since each would lose digits against a long run's total.
  var carried_watts = 0.0
  for _ in 0..@steps_per_tick {
    invariant @holds(heat) and heat.has_peaks_since(old heat.parts)

    carried_watts += @step(edit heat, resting_rises, cooling)
    @catch_up_parts(edit heat, warming_watts, edit resting_rises)
  }

  heat.joules_carried_away += carried_watts * @step_seconds

  if warming_watts.all(power => power == 0.0) { @finish_cooling(edit heat) }
}

// Leaves an idle board at the room's temperature, once it has all but got there.
fn Network.finish_cooling(self, edit heat: Heat) {
  proved require @holds(heat)

  left = @stored_joules(heat)
  if not is_last_of_the_heat(left) { return }
  heat = Heat {
    ..@cold(),
    // A rise that was rounded to just under zero goes up here.
    peaks: heat.peaks.map(peak => max(peak, 0.0)),
    joules_carried_away: heat.joules_carried_away + left,
  }
}

// What the parts and the air are about to give the sinks and the cells in one step.
type Exchange { sink_watts: List<F64>, contacts: List<Contact> }

spec fn Network.can_take(self, exchange: Exchange) -> Bool {
  exchange.sink_watts.size == @design.sinks.size
    and every contact in exchange.contacts { @grid.has(contact.area) }
}

// Returns the watts that were carried away.
fn Network.step(self, edit heat: Heat, resting_rises: [F64], cooling: Cooling) -> F64 {
  proved require @holds(heat) and resting_rises.size == @design.parts.size and cooling.fits(@design)

  claim @holds(heat) and heat.has_stepped_from(old heat.parts, old heat.peaks)

  var exchange = Exchange { sink_watts: List.filled(@design.sinks.size, 0.0), contacts: [] }
  exchange.contacts.reserve(@design.parts.size + cooling.swept_areas.size)
  @settle_parts(edit heat, resting_rises, edit exchange)
  @settle_air(edit heat, cooling, edit exchange)
  carried_watts = @watts_to_room(heat) + cooling.airflow.watts_carried_out(heat.zones)

  // The cells and the sinks each take what they've been given, less what they lose to the room.
  @grid.conduct(edit heat.cells, exchange.contacts, @step_seconds, to_room: @cell_to_room)
  for at, capacity in @laden_sink_capacities {
    watts = exchange.sink_watts[at] - @sinks_to_room[at] * heat.sinks[at]
    heat.sinks[at] = unless_faded(heat.sinks[at] + watts * @step_seconds / capacity)
  }

  carried_watts
}

fn Network.settle_parts(self, edit heat: Heat, resting_rises: [F64], edit exchange: Exchange) {
  proved require @holds(heat) and resting_rises.size == @design.parts.size and @can_take(exchange)

  claim @holds(heat) and @can_take(exchange)
  claim heat.has_stepped_from(old heat.parts, old heat.peaks)

  for at, part in @design.parts {
    mean = toward(heat.parts[at], resting_rises[at], @responses[at].on_average)
    heat.parts[at] = toward(heat.parts[at], resting_rises[at], @responses[at].by_the_end)
    heat.peaks[at] = max(heat.peaks[at], heat.parts[at])
    exchange.contacts.push(footprint_contact(part, mean))
    if part.mount is some(mount) {
      exchange.sink_watts[mount.sink] += (mean - heat.sinks[mount.sink]) / mount.resistance
    }
  }
}

// Moves each part by what it has followed of its sink's and its cells' movement in the step, and
// brings its resting rise up to date.
fn Network.catch_up_parts(self, edit heat: Heat, watts: [Watts], edit resting_rises: [F64]) {
  proved require @holds(heat) and watts.size == resting_rises.size == @design.parts.size

  claim @holds(heat) and heat.has_stepped_from(old heat.parts, old heat.peaks)

  for at in 0..@design.parts.size {
    resting = @resting_rise(heat, at, watts[at])
    change = @responses[at].on_average * (resting - resting_rises[at])
    heat.parts[at] = unless_faded(heat.parts[at] + change)
    heat.peaks[at] = max(heat.peaks[at], heat.parts[at])
    resting_rises[at] = resting
  }
}

// Returns the rise at which the part at position `at` would pass on just its `watts`.
fn Network.resting_rise(self, heat: Heat, at: Size, watts: Watts) -> F64 {
  proved require @holds(heat) and at < @design.parts.size

  part = @design.parts[at]
  board_rise = @grid.total_rise(heat.cells, part.footprint) / F64(part.footprint.cell_count())
  var offered_watts = watts + board_rise / part.board_resistance
  if part.mount is some(mount) { offered_watts += heat.sinks[mount.sink] / mount.resistance }
  offered_watts / @part_conductances[at]
}

fn Network.settle_air(self, edit heat: Heat, cooling: Cooling, edit exchange: Exchange) {
  proved require @holds(heat) and cooling.fits(@design) and @can_take(exchange)

  claim @holds(heat) and @can_take(exchange)

  var offered_watts = List.filled(heat.zones.size, 0.0)
  for swept in cooling.swept_areas {
    offered_watts[swept.zone] += swept.contact.conductance
      * @grid.total_rise(heat.cells, swept.contact.area)
  }

  for at, sink in @design.sinks {
    fins = sink.fins else continue
    offered_watts[fins.zone] += cooling.fin_conductances[at] * heat.sinks[at]
  }

  heat.zones = cooling.airflow.rises(offered_watts)

  for swept in cooling.swept_areas {
    exchange.contacts.push(Contact { ..swept.contact, rise: heat.zones[swept.zone] })
  }

  for at, sink in @design.sinks {
    fins = sink.fins else continue
    exchange.sink_watts[at] += cooling.fin_conductances[at]
      * (heat.zones[fins.zone] - heat.sinks[at])
  }
}

// Returns the watts that the cells and the sinks are losing straight to the room.
fn Network.watts_to_room(self, heat: Heat) -> F64 {
  proved require @holds(heat)

  var total = @cell_to_room * @grid.total_rise(heat.cells, @design.board.area())
  for at, conductance in @sinks_to_room { total += conductance * heat.sinks[at] }
  total
}
