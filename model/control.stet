// Works out each fan's target, by the six steps in README.md or from its manual speed.

import ./delay { Delay }
import ./fans { Fan, Target }
import ./units { Fraction }

// One fan's settings, and what it remembers from tick to tick.
pub type Controller {
  pub readonly fan: Fan,
  pub readonly demand: Target,
  // A temperature for each curve.
  pub readonly remembered: List<F64>,
  // The demand, as hysteresis has raised it.
  pub readonly held: Target,
  pub readonly delay: Delay,
  // This is none while the fan is automatic.
  pub readonly manual_speed: Fraction? = none,
  // What its curves alone demand, which it has to cover for its whole delay even on manual.
  pub readonly parts_demand: Target,
  // Keeps those demands, if a minimum speed or hysteresis could hide them in `delay`.
  parts_delay: Delay?,
  pub readonly is_kicking: Bool,
  // How many ticks the fan began at rest and ended turning.
  pub readonly starts: Size = 0,
  // The two demands at the start and after every tick so far, which only the claims read.
  pub readonly demands: ProofOnly<List<Fraction>>,
  pub readonly parts_demands: ProofOnly<List<Fraction>>,
}
  claim @remembered.size == @fan.curves.size and @delay.ticks == @fan.step_down_ticks
  // The delay has been given at least each demand, and last of all the speed that's held now.
  claim @demands.size == @delay.speeds.size > 0
  claim every time, demand in @demands { demand <= @delay.speeds[time] }
  claim @demands[@demands.size - 1] == @demand.speed
    and @delay.speeds[@demands.size - 1] == @held.speed
  // The parts' demands within the delay can always be found.
  claim @parts_demands.size == @demands.size
    and @parts_demands[@demands.size - 1] == @parts_demand.speed
  claim if @parts_delay is some(recent) {
    recent.ticks == @fan.step_down_ticks and identical(recent.speeds, @parts_demands)
  } else {
    @fan.step_down_ticks == 0 or @fan.min_speed == 0.0 and has_no_hysteresis(@fan)
  }
  claim every time, demand in @parts_demands { demand <= @delay.speeds[time] }
  claim if @fan.min_speed == 0.0 and has_no_hysteresis(@fan) {
    every time, demand in @parts_demands { demand == @delay.speeds[time] }
  }
  // A setting of zero does nothing.
  claim if has_no_hysteresis(@fan) { @held.speed == @demand.speed }
  claim if @is_kicking { @fan.start_speed > 0.0 }

spec fn has_no_hysteresis(fan: Fan) -> Bool {
  every curve in fan.curves { curve.hysteresis == 0.0 }
}

spec fn has_no_settings(fan: Fan) -> Bool {
  has_no_hysteresis(fan)
    and fan.step_down_ticks == 0
    and fan.running_floor == fan.start_speed == 0.0
}

// Says that this is the state of a fan at rest, with the parts at `part_celsius`.
pub spec fn Controller.is_new(self, part_celsius: [F64]) -> Bool {
  @fan.fits(part_celsius.size)
    and identical(@demand, @fan.demand(part_celsius))
    and identical(@demands, [@demand.speed])
    and identical(@parts_demand, @fan.parts_demand(part_celsius))
    and identical(@parts_demands, [@parts_demand.speed])
    and @manual_speed is none
    and (every at, curve in @fan.curves { identical(@remembered[at], part_celsius[curve.part]) })
    and identical(@held, @demand)
    and @is_kicking == (@demand.speed > 0.0 and @fan.start_speed > 0.0)
    and @starts == 0
}

// Says that this is the state that comes after `before`, and a tick that left the parts at
// `part_celsius` and took the fan from one speed to another.
pub spec fn Controller.follows(
  self,
  before: Controller,
  part_celsius: [F64],
  from: Fraction,
  to: Fraction,
) -> Bool {
  kick_ends = to >= @fan.start_speed or @wanted().speed == 0.0
  identical(@fan, before.fan)
    and identical(@manual_speed, before.manual_speed)
    and @fan.fits(part_celsius.size)
    and identical(@demand, @fan.demand(part_celsius))
    and identical(@demands, before.demands + [@demand.speed])
    and identical(@parts_demand, @fan.parts_demand(part_celsius))
    and identical(@parts_demands, before.parts_demands + [@parts_demand.speed])
    and (every at, curve in @fan.curves {
      identical(
        @remembered[at],
        curve.next_remembered(before.remembered[at], part_celsius[curve.part]),
      )
    })
    and identical(@held, @fan.with_hysteresis(@demand, @remembered))
    and identical(@delay.speeds, before.delay.speeds + [@held.speed])
    and @is_kicking == (not kick_ends and (before.is_kicking or to == 0.0))
    and @starts == before.starts + if from == 0.0 and to != 0.0 { 1 } else { 0 }
}

// Says that this is the state that comes after `before`, and a call that gave `manual_speed` to a
// fan that's turning at `speed`. Nothing else changes but its kick.
pub spec fn Controller.follows_call(
  self,
  before: Controller,
  manual_speed: Fraction?,
  speed: Fraction,
) -> Bool {
  kick_ends = speed >= @fan.start_speed or @wanted().speed == 0.0
  identical(self, Controller { ..before, manual_speed, is_kicking: @is_kicking })
    and @is_kicking == (not kick_ends and (before.is_kicking or speed == 0.0))
}

// Says that a fan that's turning at `speed` has no kick to begin or end.
pub spec fn Controller.is_up_to_date(self, speed: Fraction) -> Bool {
  @is_kicking == needs_kick(@fan, @is_kicking, @wanted().speed, speed)
}

// Says that aiming for `speed` does none of the harm that the settings or a manual speed might.
pub spec fn Controller.may_aim_for(self, speed: Fraction) -> Bool {
  // No part gets less than it demands, or than it demanded within the delay.
  covers_recent(speed, @parts_demands, @fan.step_down_ticks)
    // The fan gets at least its manual speed, or else each demand that was read within the delay.
    and (if @manual_speed is some(manual) {
      speed >= manual
    } else {
      covers_recent(speed, @demands, @fan.step_down_ticks)
    })
    // The fan isn't asked to turn so slowly that it would stall.
    and not 0.0 < speed < @fan.running_floor
    // A caller who sets nothing gets just the demand.
    and if has_no_settings(@fan) and @manual_speed is none { speed == @demand.speed }
}

// Says that `speed` is at least the latest demand, and the `ticks` before it.
spec fn covers_recent(speed: Fraction, demands: [Fraction], ticks: Int) -> Bool {
  every time, demand in demands {
    if time >= demands.size - 1 - ticks { speed >= demand }
  }
}

// The fan is at rest.
pub fn Controller.new(fan: Fan, part_celsius: [F64]) -> Controller {
  proved require fan.fits(part_celsius.size)

  claim identical(result.fan, fan) and result.is_new(part_celsius)

  parts_demand = fan.parts_demand(part_celsius)
  demand = fan.with_minimum(parts_demand)
  remembered = fan.curves.map(curve => part_celsius[curve.part])
  Controller {
    fan,
    demand,
    remembered,
    held: demand,
    delay: Delay.new(fan.step_down_ticks, demand.speed),
    parts_demand,
    parts_delay: if needs_parts_delay(fan) {
      Delay.new(fan.step_down_ticks, parts_demand.speed)
    } else {
      none
    },
    is_kicking: needs_kick(fan, was_kicking: false, wanted: demand.speed, speed: 0.0),
    demands: proof_only([demand.speed]),
    parts_demands: proof_only([parts_demand.speed]),
  }
}

// Takes in a tick that left the parts at `part_celsius`, and took the fan from one speed to
// another.
pub fn Controller.observe(edit self, part_celsius: [F64], from: Fraction, to: Fraction) {
  proved require @fan.fits(part_celsius.size)

  claim @follows(old self, part_celsius, from, to)

  @parts_demand = @fan.parts_demand(part_celsius)
  @parts_demands = proof_only(@parts_demands + [@parts_demand.speed])
  if edit @parts_delay is some(recent) { recent.add(@parts_demand.speed) }
  @demand = @fan.with_minimum(@parts_demand)
  @demands = proof_only(@demands + [@demand.speed])
  for at, curve in @fan.curves {
    @remembered[at] = curve.next_remembered(@remembered[at], part_celsius[curve.part])
  }

  @held = @fan.with_hysteresis(@demand, @remembered)
  @delay.add(@held.speed)
  @is_kicking = needs_kick(@fan, @is_kicking, wanted: @wanted().speed, speed: to)
  if from == 0.0 and to > 0.0 { @starts += 1 }
}

// Puts the fan on a manual speed, or with none returns it to automatic. It's turning at `speed`.
pub fn Controller.set_manual_speed(edit self, manual_speed: Fraction?, speed: Fraction) {
  claim @follows_call(old self, manual_speed, speed)

  @manual_speed = manual_speed
  @is_kicking = needs_kick(@fan, @is_kicking, wanted: @wanted().speed, speed: speed)
}

pub fn Controller.target(self) -> Target {
  spec wanted = @wanted().speed
  spec lowest = max(@fan.running_floor, if @is_kicking { @fan.start_speed } else { 0.0 })

  claim result.speed == if wanted == 0.0 { 0.0 } else { max(wanted, lowest) }
  claim @may_aim_for(result.speed)

  // Outside a kick, a manual speed that does no harm is just what the fan aims for.
  claim if @manual_speed is some(manual) and @may_aim_for(manual) and not @is_kicking {
    result.speed == manual and result.cause is :manual
  }

  asked = @wanted()
  if asked.speed == 0.0 { return asked }
  floored = asked.raised_to(@fan.running_floor, :floor)
  if @is_kicking { floored.raised_to(@fan.start_speed, :kick) } else { floored }
}

// Returns the target before the running floor and a kick have raised it.
fn Controller.wanted(self) -> Target {
  claim result.speed
    == if @manual_speed is some(manual) {
      max(manual, @recent_parts_demand())
    } else {
      @delay.highest()
    }

  speed = @manual_speed else return @held.raised_to(@delay.highest(), :delay)
  Target { speed, cause: :manual }
    .raised_to(@parts_demand.speed, @parts_demand.cause)
    .raised_to(@recent_parts_demand(), :delay)
}

// Returns the most that the fan's curves have demanded, now or within its delay.
fn Controller.recent_parts_demand(self) -> Fraction {
  spec since = max(@parts_demands.size - 1 - @fan.step_down_ticks, 0)

  claim every time in since..@parts_demands.size { result >= @parts_demands[time] }
  claim any time in since..@parts_demands.size { result == @parts_demands[time] }

  if @parts_delay is some(recent) { return recent.highest() }
  if @fan.step_down_ticks == 0 { @parts_demand.speed } else { @delay.highest() }
}

fn needs_parts_delay(fan: Fan) -> Bool {
  fan.step_down_ticks > 0
    and (fan.min_speed > 0.0 or fan.curves.any(curve => curve.hysteresis > 0.0))
}

// A kick begins only at rest, and lasts until the fan is at its start speed or is no longer wanted.
fn needs_kick(fan: Fan, was_kicking: Bool, wanted: Fraction, speed: Fraction) -> Bool {
  (was_kicking or speed == 0.0) and wanted > 0.0 and speed < fan.start_speed
}
