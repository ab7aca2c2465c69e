// Spreads heat through a circuit board and its heat sinks, while fans and throttling respond.
//
// This file is the C interface, with what's claimed of each call. The helpers are in simulation/,
// and the physics and the controls are in model/.

// A panic would abort the C program, so no design that's accepted and no load may cause one.
must only panic explicitly

part simulation/balance, simulation/fans, simulation/throttles, simulation/traces

import ./model/control { Cause, Controller, is_demand }
import ./model/cooling { Cooling }
import ./model/design { BadDesign, Design }
import ./model/fans { combined_dba }
import ./model/heat { Heat, Network, higher_is_hotter, is_too_stiff }
import ./model/throttle { Governor, Throttle }
import ./model/units { Fraction, Watts }

// The heat since the start, in joules. Each of the three is measured by itself.
pub data Balance {
  supplied: F64,
  // What the parts, the sinks and the board hold above the room's temperature.
  stored: F64,
  // What has left for the room.
  carried_away: F64,
}

// What's supplied equals what's stored plus what's carried away, to within this share of what's
// supplied plus `balance_tolerance_joules`.
export const balance_tolerance = 1e-6
export const balance_tolerance_joules = 1e-6

pub type TickProblem =
  // There isn't one load for each part. Nothing has changed.
  | wrong_load_count
  // This part's load isn't from 0 to a million watts. Nothing has changed.
  | bad_load(Size)
  // The tick ran, but the Balance is outside its tolerance, so the results can't be trusted. This
  // holds the tick's events, which C has to drop.
  | out_of_balance(List<Event>)

// Why a fan couldn't be set or returned to automatic. Nothing has changed.
pub type FanProblem =
  // No fan has that position.
  | unknown_fan
  // The speed isn't from 0 to 1.
  | bad_speed

pub data PartReading {
  celsius: F64,
  // The highest that it was during the last tick, which is what its throttle goes by.
  peak_celsius: F64,
  // What it gave off in the last tick.
  watts: F64,
  // Whether it will be held to its throttle's limit in the next tick.
  is_throttled: Bool,
}

pub type Change = throttled | resumed

// A moment at which a part had to slow down, or could resume. It's always the end of a tick.
pub data Event { seconds: F64, part: Size, change: Change }

pub data FanReading {
  // The speed that it's now aiming for, as a fraction of its top speed.
  target: Fraction,
  speed: Fraction,
  rpm: F64,
  // This is none while it's at rest.
  noise_dba: F64?,
  // The highest of its minimum speed and its curves, at the parts' present temperatures.
  demand: Fraction,
  // Why the target is what it is.
  cause: Cause,
  // How many ticks it began at rest and ended turning.
  starts: Size,
}

pub data ZoneReading {
  cfm: F64,
  // The air in the zone, and as it leaves. If none moved in the last tick, this is the mean of its
  // sinks and swept cells, weighted by their conductances at 1 CFM, or with none the room's.
  celsius: F64,
}

// How many kelvins of each present temperature came from one part's heat. If every part is traced,
// their Warmings add up to each temperature's rise over the room's.
pub data Warming { parts: List<F64>, sinks: List<F64>, zones: List<F64>, cells: List<F64> }

// A design as it warms up, a tick at a time.
pub type Simulation {
  network: Network,
  heat: Heat,
  traces: List<Trace>,
  watts: List<Watts>,
  governors: List<Governor>,
  controllers: List<Controller>,
  fan_speeds: List<Fraction>,
  // The CFM through each zone in the last tick, at the fans' mean speeds.
  last_zone_cfm: List<F64>,
  joules_supplied: F64 = 0.0,
  ticks: Size = 0,
  // The design that it was started with, which only the claims read.
  first_design: ProofOnly<Design>,
}
  // Each part is governed by the throttle that the design gave it.
  claim @governors.size == @network.design.parts.size
  claim every at, governor in @governors {
    identical(governor.throttle, @network.design.parts[at].throttle)
  }
  // Each fan is controlled by the settings that the design gave it.
  claim @controllers.size == @network.design.fans.size
  claim every at, controller in @controllers { identical(controller.fan, @network.design.fans[at]) }
  claim @network.holds(@heat) and @fan_speeds.size == @network.design.fans.size
  claim @last_zone_cfm.size == @network.design.zones.size
  // Each fan's demand is for the parts' present temperatures.
  claim every controller in @controllers { controller.has_seen(@network.all_celsius(@heat.parts)) }
  claim every at, controller in @controllers { controller.is_kick_up_to_date(@fan_speeds[at]) }
  claim every traced in @traces {
    traced.source < @network.design.parts.size and @network.holds(traced.heat)
  }
  // The parts that are traced are the ones that the design asks for.
  claim every at, part in @network.design.parts {
    part.is_traced == any traced in @traces { traced.source == at }
  }
  // No watts count toward the heat supplied but the parts' own.
  claim @watts.size == @network.design.parts.size
  // The design never changes.
  claim identical(@network.design, @first_design)

// Starts with everything at the room's temperature, and the fans at rest. It keeps no pointer into
// the design.
export fn Simulation.new(design: Design) -> Simulation fails BadDesign {
  // A design is refused just when its items don't fit or it's too stiff, and for a true reason.
  claim if design.fits() {
    if is_too_stiff(design) { fails :too_stiff } else { succeeds }
  } else {
    fails BadDesign(fault) and design.has_fault(fault)
  }

  claim if succeeds { identical(result.network.design, design) }
  claim if succeeds { result.ticks == 0 and result.joules_supplied == 0.0 }
  claim if succeeds {
    (every speed in result.fan_speeds { speed == 0.0 })
      and every watts in result.watts { watts == 0.0 }
  }

  claim if succeeds {
    every governor in result.governors { not governor.is_throttled and governor.peaks.size == 0 }
  }

  claim if succeeds {
    every controller in result.controllers {
      controller.is_new(result.network.all_celsius(result.heat.parts))
    }
  }

  design.check()
  network = Network.new(design)
  var traces = List<Trace>()
  for source, part in design.parts {
    invariant every traced in traces { traced.source < source and network.holds(traced.heat) }
    invariant every at in 0..source {
      design.parts[at].is_traced == any traced in traces { traced.source == at }
    }

    if part.is_traced { traces.push(Trace { source, heat: network.cold() }) }
  }

  heat = network.cold()
  celsius = network.all_celsius(heat.parts)
  Simulation {
    heat,
    traces,
    network,
    watts: List.filled(design.parts.size, 0.0),
    governors: design.parts.map(part => Governor.new(part.throttle)),
    controllers: design.fans.map(fan => Controller.new(fan, celsius)),
    fan_speeds: List.filled(design.fans.size, 0.0),
    last_zone_cfm: List.filled(design.zones.size, 0.0),
    first_design: proof_only(design),
  }
}

// Runs one tick, given the watts that each part is asked to draw. Returns an Event for each part
// that was throttled or resumed, in the parts' order.
export fn Simulation.tick(edit self, loads: [F64]) -> List<Event> fails TickProblem {
  spec runs = are_good_loads(loads, (old @governors).size)
  spec tick_seconds = (old @network).design.tick_seconds

  claim identical(@network, old @network)

  // Loads are refused just when they're bad, and then nothing changes.
  claim if not runs {
    (fails :wrong_load_count or fails :bad_load(_)) and identical(self, old self)
  }

  claim if fails :wrong_load_count { loads.size != @governors.size }
  claim if fails :bad_load(at) { at < loads.size and not 0.0 <= loads[at] <= 1e6 }

  // With good loads, it succeeds exactly when the heat balances.
  claim if runs {
    if is_balanced(@balance()) { succeeds } else { fails :out_of_balance(_) }
  }

  // One tick passes, and the heat supplied grows by what the parts drew in that time.
  claim if runs {
    @ticks == old @ticks + 1
      and identical(@joules_supplied, old @joules_supplied + @watts.sum() * tick_seconds)
  }

  // Each fan moves toward the target that the tick began with.
  claim if runs {
    every at, fan in @network.design.fans {
      target = (old @controllers)[at].target().speed
      @fan_speeds[at] == fan.next_speed((old @fan_speeds)[at], target, tick_seconds)
    }
  }

  // Its next target then goes by the temperatures and the speed that the tick ended with.
  claim if runs {
    every at, before in old @controllers {
      @controllers[at].follows(
        before,
        @network.all_celsius(@heat.parts),
        (old @fan_speeds)[at],
        @fan_speeds[at],
      )
    }
  }

  // Each part draws what its throttle allowed, and the throttle then goes by that part's peak.
  claim if runs {
    every part, before in old @governors {
      Watts.of(loads[part]) is some(load) and @watts[part] == before.allowed_watts(load)
    }
  }

  claim if runs {
    every part, before in old @governors {
      @governors[part].follows(before, @network.all_celsius(@heat.peaks)[part])
    }
  }

  // A part's peak is at least its temperature at the tick's start and at its end.
  claim if succeeds {
    every part, peak in @network.all_celsius(@heat.peaks) {
      peak >= @network.all_celsius((old @heat).parts)[part]
        and peak >= @network.all_celsius(@heat.parts)[part]
    }
  }

  // By what a caller reads, a part that's too hot never runs on, and a warm one never resumes.
  claim if succeeds {
    every at, part in @network.design.parts {
      if part.throttle is some(throttle) {
        is_protected((old self).part_readings()[at], @part_readings()[at], throttle)
      }
    }
  }

  // However a tick that runs ends, it reports each part that slowed down or resumed.
  claim if succeeds {
    are_the_changes(result, old @governors, @governors, @seconds())
  }

  claim if fails :out_of_balance(events) {
    are_the_changes(events, old @governors, @governors, @seconds())
  }

  @watts = allowed_watts(@governors, loads)
  earlier_speeds = replace(edit @fan_speeds, @next_fan_speeds())
  speeds = mean_speeds(@network.design, earlier_speeds, @fan_speeds)
  moving_air = Cooling.new(@network.design, speeds)
  @network.run_tick(edit @heat, @watts, moving_air)
  part_celsius = @network.all_celsius(@heat.parts)
  update_controllers(edit @controllers, part_celsius, earlier_speeds, @fan_speeds)
  run_traces(edit @traces, @network, @watts, moving_air)
  @last_zone_cfm = moving_air.zone_cfm
  @joules_supplied += @watts.sum() * @network.design.tick_seconds
  @ticks += 1
  events = update_throttles(edit @governors, @network.all_celsius(@heat.peaks), @seconds())
  if not @balance().is_within_tolerance() { fail :out_of_balance(events) }

  // A NaN can't balance, so no part has one, and each peak can be compared.
  prove @balance().stored == @balance().stored
  prove every rise in @heat.parts { rise == rise }
  prove every part, peak in @heat.peaks {
    @network.celsius(peak) >= @network.celsius((old @heat).parts[part])
      and @network.celsius(peak) >= @network.celsius(@heat.parts[part])
  } by {
    higher_is_hotter(@network, (old @heat).parts[part], peak)
    higher_is_hotter(@network, @heat.parts[part], peak)
  }

  events
}

// Puts the fan at position `fan` on a manual speed, as a fraction of its top speed. That takes the
// place of its minimum speed, so its curves, hysteresis, delay, floor and kick can still raise it.
export fn Simulation.set_fan_manual(edit self, fan: Int, speed: F64) fails FanProblem {
  claim if not 0 <= fan < @network.design.fans.size {
    fails :unknown_fan
  } else if 0.0 <= speed <= 1.0 {
    succeeds
  } else {
    fails :bad_speed
  }

  claim if fails { identical(self, old self) }
  claim if succeeds { @follows_call(old self, fan, Fraction.of(speed)) }

  if not 0 <= fan < @controllers.size { fail :unknown_fan }
  manual_speed = Fraction.of(speed) else fail :bad_speed
  @controllers[fan].set_manual_speed(manual_speed)
}

// Puts the fan at position `fan` back on automatic, which is how every fan begins.
export fn Simulation.set_fan_automatic(edit self, fan: Int) fails FanProblem {
  claim if 0 <= fan < @network.design.fans.size { succeeds } else { fails :unknown_fan }
  claim if fails or (old @controllers)[fan].manual_speed is none { identical(self, old self) }
  claim if succeeds { @follows_call(old self, fan, none) }

  if not 0 <= fan < @controllers.size { fail :unknown_fan }
  @controllers[fan].set_manual_speed(none)
}

// Returns the simulated time since the start.
export fn Simulation.seconds(self) -> F64 {
  claim identical(result, F64(@ticks) * @network.design.tick_seconds)

  F64(@ticks) * @network.design.tick_seconds
}

// Returns how many steps a tick is divided into. A tick's cost is in proportion to this.
export fn Simulation.steps_per_tick(self) -> Int { @network.steps_per_tick }

export fn Simulation.part_readings(self) -> List<PartReading> {
  claim result.size == @network.design.parts.size
  claim every part, reading in result {
    reading.is_throttled == @governors[part].is_throttled
      and reading.watts == @watts[part]
      and identical(reading.celsius, @network.all_celsius(@heat.parts)[part])
      and identical(reading.peak_celsius, @network.all_celsius(@heat.peaks)[part])
  }

  List.filled_by(@watts.size, at => PartReading {
    celsius: @network.celsius(@heat.parts[at]),
    peak_celsius: @network.celsius(@heat.peaks[at]),
    watts: @watts[at],
    is_throttled: @governors[at].is_throttled,
  })
}

export fn Simulation.fan_readings(self) -> List<FanReading> {
  claim result.size == @network.design.fans.size
  claim every at, fan in @network.design.fans {
    result[at].speed == @fan_speeds[at]
      and result[at].target == @controllers[at].target().speed
      and result[at].cause == @controllers[at].target().cause
      and is_demand(result[at].demand, fan, @network.all_celsius(@heat.parts))
      and result[at].starts == @controllers[at].starts
      and identical(result[at].rpm, @fan_speeds[at] * fan.top_rpm)
  }

  claim every at, controller in @controllers { controller.may_aim_for(result[at].target) }

  // By what a caller reads, no part on a shared fan gets less than it demands.
  claim every at, fan in @network.design.fans {
    every curve in fan.curves {
      result[at].target >= curve.speed_at(@part_readings()[curve.part].celsius)
    }
  }

  List.filled_by(@network.design.fans.size, at => {
    (fan, speed) = (@network.design.fans[at], @fan_speeds[at])
    target = @controllers[at].target()
    FanReading {
      target: target.speed,
      speed,
      rpm: speed * fan.top_rpm,
      noise_dba: fan.noise_dba(speed),
      demand: @controllers[at].demand(),
      cause: target.cause,
      starts: @controllers[at].starts,
    }
  })
}

// Returns the noise of all the fans together, or none if they're all at rest.
export fn Simulation.noise_dba(self) -> F64? {
  combined_dba(@fan_readings().filter_map(fan => fan.noise_dba))
}

export fn Simulation.zone_readings(self) -> List<ZoneReading> {
  flows = cooling.zone_flows(@network.design, @fan_speeds)
  rises = @network.zone_rises(@heat, @last_zone_cfm)
  List.filled_by(flows.size, at => ZoneReading {
    cfm: flows[at],
    celsius: @network.celsius(rises[at]),
  })
}

export fn Simulation.sink_celsius(self) -> List<F64> { @network.all_celsius(@heat.sinks) }

// Returns the temperature of each cell, row by row.
export fn Simulation.board_celsius(self) -> List<F64> { @network.all_celsius(@heat.cells) }

// Returns what the part at position `source` has warmed, or none unless that's a traced part.
export fn Simulation.warming_by(self, source: Int) -> Warming? {
  claim (result is not none)
    == (0 <= source < @network.design.parts.size and @network.design.parts[source].is_traced)

  its = (try @traces.first_where(traced => traced.source == source)).heat
  zones = @network.zone_rises(its, @last_zone_cfm)
  Warming { parts: its.parts, sinks: its.sinks, zones, cells: its.cells }
}

export fn Simulation.balance(self) -> Balance {
  // Each is measured by itself, so none can be made to fit the other two.
  claim identical(result.supplied, @joules_supplied)
    and identical(result.stored, @network.stored_joules(@heat))
    and identical(result.carried_away, @heat.joules_carried_away)

  Balance {
    supplied: @joules_supplied,
    stored: @network.stored_joules(@heat),
    carried_away: @heat.joules_carried_away,
  }
}
