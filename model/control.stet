// Works out each fan's target. `Controller.target` takes README.md's six steps in order, and
// `Controller.observe` keeps what they need from tick to tick. The terms for the claims come last.

import ./delay { Delay }
import ./fans { Curve, Fan, is_in_order }
import ./units { Fraction }

// The last step that raised a fan's target. A case that holds a number gives the part whose curve
// it was. C numbers the cases in this order.
pub type Cause = minimum | curve(Size) | hysteresis(Size) | delay | floor | kick | manual

// A speed for a fan to aim for, and the reason for it.
pub data Target { speed: Fraction, cause: Cause }

// In a tie, the earlier cause stands.
fn Target.raised_to(self, speed: Fraction, cause: Cause) -> Target {
  Target { speed: max(@speed, speed), cause: if speed > @speed { cause } else { @cause } }
}

// One fan's settings, and what it remembers from tick to tick.
pub type Controller {
  pub readonly fan: Fan,
  // What step 2 asks for, which is the highest of its curves.
  pub readonly by_curves: Target,
  // The temperature that each curve remembers, for step 3.
  pub readonly remembered: List<F64>,
  // What steps 2 and 3 ask for together.
  pub readonly by_hysteresis: Target,
  // Keeps that for step 4. Step 1's speed is left out, so that a call can change it at once.
  pub readonly delay: Delay,
  // This is none while the fan is automatic.
  pub readonly manual_speed: Fraction? = none,
  // Whether any target above zero gets a kick, since the fan is at rest or partway through one.
  // Only a tick changes this.
  pub readonly is_due_a_kick: Bool,
  // How many ticks the fan began at rest and ended turning.
  pub readonly starts: Size = 0,
  // What step 2 asked for at the start and after every tick so far, which only the claims read.
  pub readonly curve_history: ProofOnly<List<Fraction>>,
}
  claim @remembered.size == @fan.curves.size and @delay.ticks == @fan.step_down_ticks
  claim every at, curve in @fan.curves {
    is_in_order(curve.points) and @by_hysteresis.speed >= curve.speed_at(@remembered[at])
  }
  // The delay has been given at least each of step 2's speeds, and last of all step 3's speed.
  claim @curve_history.size == @delay.speeds.size > 0
  claim every time, speed in @curve_history { speed <= @delay.speeds[time] }
  claim @curve_history[@curve_history.size - 1] == @by_curves.speed
    and @delay.speeds[@curve_history.size - 1] == @by_hysteresis.speed
  // A setting of zero does nothing.
  claim if has_no_hysteresis(@fan) { @by_hysteresis.speed == @by_curves.speed }
  claim if @is_due_a_kick { @fan.start_speed > 0.0 }

pub fn Controller.target(self) -> Target {
  spec first = @manual_speed else @fan.min_speed
  spec lowest = max(@fan.running_floor, if @is_kicking() { @fan.start_speed } else { 0.0 })

  claim result.speed == if @is_wanted() { max(max(first, @delay.highest()), lowest) } else { 0.0 }
  claim @may_aim_for(result.speed)

  // Outside a kick, a manual speed that does no harm is just what the fan aims for.
  claim if @manual_speed is some(manual) and @may_aim_for(manual) and not @is_kicking() {
    result.speed == manual and result.cause is :manual
  }

  // A tie goes to step 1, and then to the curves.
  claim if result.speed == first {
    result.cause == if @manual_speed is none { Cause.minimum } else { Cause.manual }
  } else if result.speed == @by_hysteresis.speed {
    result.cause == @by_hysteresis.cause
  }

  // 1. It begins at the manual speed, or else at the minimum speed.
  var target = @manual_or_minimum()

  // 2 and 3. It's raised to its curves, and to what their hysteresis holds.
  target = target.raised_to(@by_hysteresis.speed, @by_hysteresis.cause)

  // 4. It's raised to the highest that those two asked for within the delay.
  target = target.raised_to(@delay.highest(), :delay)

  // 5. If it's above zero, it's raised to the running floor.
  if target.speed == 0.0 { return target }
  target = target.raised_to(@fan.running_floor, :floor)

  // 6. A fan that's starting from rest is kicked up to its start speed.
  if @is_due_a_kick { target.raised_to(@fan.start_speed, :kick) } else { target }
}

// Step 1.
fn Controller.manual_or_minimum(self) -> Target {
  if @manual_speed is some(speed) { return Target { speed, cause: :manual } }
  Target { speed: @fan.min_speed, cause: :minimum }
}

// Step 2. Returns the highest of the fan's curves. If that's zero, its cause means nothing.
fn highest_curve(fan: Fan, part_celsius: [F64]) -> Target {
  proved require fan.fits(part_celsius.size)

  claim every curve in fan.curves { result.speed >= curve.speed_at(part_celsius[curve.part]) }
  claim result.speed == 0.0 or any at, curve in fan.curves {
    result.speed == curve.speed_at(part_celsius[curve.part])
      and result.cause == :curve(curve.part)
      and every earlier in 0..at {
        fan.curves[earlier].speed_at(part_celsius[fan.curves[earlier].part]) < result.speed
      }
  }

  // `max` puts -0 under 0, so starting there never changes the sign of a zero.
  var highest = Target { speed: -0.0, cause: :minimum }
  for curve in fan.curves {
    highest = highest.raised_to(curve.speed_at(part_celsius[curve.part]), :curve(curve.part))
  }

  highest
}

// Moves the temperature that the curve remembers as little as it takes to be no lower than its
// part's, and no more than the hysteresis above it.
fn next_remembered(curve: Curve, remembered: F64, celsius: F64) -> F64 {
  claim if celsius == celsius { celsius <= result <= celsius + curve.hysteresis }
  claim if celsius <= remembered <= celsius + curve.hysteresis { result == remembered }
  claim if remembered < celsius { result == celsius }
  claim if remembered > celsius + curve.hysteresis { result == celsius + curve.hysteresis }
  claim if curve.hysteresis == 0.0 { identical(result, celsius) }

  lowered = min(remembered, celsius + curve.hysteresis)
  if lowered > celsius { lowered } else { celsius }
}

// Step 3. Raises step 2's answer to each curve's speed at the temperature that the curve remembers.
fn with_hysteresis(fan: Fan, by_curves: Target, remembered: [F64]) -> Target {
  proved require remembered.size == fan.curves.size
  proved require every curve in fan.curves { is_in_order(curve.points) }
  proved require every at, curve in fan.curves {
    if curve.hysteresis == 0.0 { by_curves.speed >= curve.speed_at(remembered[at]) }
  }

  claim result.speed >= by_curves.speed
  claim every at, curve in fan.curves { result.speed >= curve.speed_at(remembered[at]) }
  claim if result.speed == by_curves.speed {
    result.cause == by_curves.cause
  } else {
    any at, curve in fan.curves {
      result.speed == curve.speed_at(remembered[at])
        and result.cause == :hysteresis(curve.part)
        and every earlier in 0..at {
          fan.curves[earlier].speed_at(remembered[earlier]) < result.speed
        }
    }
  }

  var highest = by_curves
  for at, curve in fan.curves {
    // Such a curve remembers just its part's temperature, so step 2 has counted it already.
    if curve.hysteresis == 0.0 { continue }
    highest = highest.raised_to(curve.speed_at(remembered[at]), :hysteresis(curve.part))
  }

  highest
}

// The fan is at rest.
pub fn Controller.new(fan: Fan, part_celsius: [F64]) -> Controller {
  proved require fan.fits(part_celsius.size)

  claim identical(result.fan, fan) and result.is_new(part_celsius)

  by_curves = highest_curve(fan, part_celsius)
  Controller {
    fan,
    by_curves,
    remembered: fan.curves.map(curve => part_celsius[curve.part]),
    by_hysteresis: by_curves,
    delay: Delay.new(fan.step_down_ticks, by_curves.speed),
    is_due_a_kick: fan.start_speed > 0.0,
    curve_history: proof_only([by_curves.speed]),
  }
}

// Takes in a tick that left the parts at `part_celsius`, and took the fan from one speed to
// another.
pub fn Controller.observe(edit self, part_celsius: [F64], from: Fraction, to: Fraction) {
  proved require @fan.fits(part_celsius.size)

  claim @follows(old self, part_celsius, from, to)

  was_kicking = @is_kicking()
  @by_curves = highest_curve(@fan, part_celsius)
  @curve_history = proof_only(@curve_history + [@by_curves.speed])
  for at, curve in @fan.curves {
    @remembered[at] = next_remembered(curve, @remembered[at], part_celsius[curve.part])
  }

  @by_hysteresis = with_hysteresis(@fan, @by_curves, @remembered)
  @delay.add(@by_hysteresis.speed)

  // A kick begins only at rest, and lasts until the fan is at its start speed or is no longer
  // wanted.
  is_still_wanted = was_kicking and @is_wanted()
  @is_due_a_kick = (to == 0.0 or is_still_wanted) and to < @fan.start_speed
  if from == 0.0 and to > 0.0 { @starts += 1 }
}

// Says that the first four steps ask for more than zero. The delay has steps 2 and 3 in it.
fn Controller.is_wanted(self) -> Bool {
  claim result == (max(@manual_speed else @fan.min_speed, @delay.highest()) > 0.0)

  @manual_or_minimum().speed > 0.0 or @delay.highest() > 0.0
}

fn Controller.is_kicking(self) -> Bool { @is_due_a_kick and @is_wanted() }

// Puts the fan on a manual speed, or with none returns it to automatic.
pub fn Controller.set_manual_speed(edit self, manual_speed: Fraction?) {
  claim @follows_call(old self, manual_speed)

  @manual_speed = manual_speed
}

// Returns the fan's demand, which is only a reading. Unlike step 1, it takes no manual speed.
pub fn Controller.demand(self) -> Fraction { max(@fan.min_speed, @by_curves.speed) }

// Says that `speed` is the highest of the fan's minimum speed and its curves.
pub spec fn is_demand(speed: Fraction, fan: Fan, part_celsius: [F64]) -> Bool {
  fan.fits(part_celsius.size)
    and speed >= fan.min_speed
    and (every curve in fan.curves { speed >= curve.speed_at(part_celsius[curve.part]) })
    and (speed == fan.min_speed
      or any curve in fan.curves { speed == curve.speed_at(part_celsius[curve.part]) })
}

// Says that step 2's answer is for the parts at `part_celsius`.
pub spec fn Controller.has_seen(self, part_celsius: [F64]) -> Bool {
  @fan.fits(part_celsius.size) and identical(@by_curves, highest_curve(@fan, part_celsius))
}

spec fn has_no_hysteresis(fan: Fan) -> Bool {
  every curve in fan.curves { curve.hysteresis == 0.0 }
}

spec fn has_no_settings(fan: Fan) -> Bool {
  has_no_hysteresis(fan)
    and fan.step_down_ticks == 0
    and fan.running_floor == fan.start_speed == 0.0
}

// Says that this is the state of a fan at rest, with the parts at `part_celsius`.
pub spec fn Controller.is_new(self, part_celsius: [F64]) -> Bool {
  @has_seen(part_celsius)
    and identical(@curve_history, [@by_curves.speed])
    and @manual_speed is none
    and (every at, curve in @fan.curves { identical(@remembered[at], part_celsius[curve.part]) })
    and identical(@by_hysteresis, @by_curves)
    and @is_due_a_kick == (@fan.start_speed > 0.0)
    and @starts == 0
}

// Says that this is the state that comes after `before`, and a tick that left the parts at
// `part_celsius` and took the fan from one speed to another.
pub spec fn Controller.follows(
  self,
  before: Controller,
  part_celsius: [F64],
  from: Fraction,
  to: Fraction,
) -> Bool {
  kick_ends = to >= @fan.start_speed or not @is_wanted()
  identical(@fan, before.fan)
    and identical(@manual_speed, before.manual_speed)
    and @has_seen(part_celsius)
    and identical(@curve_history, before.curve_history + [@by_curves.speed])
    and (every at, curve in @fan.curves {
      identical(
        @remembered[at],
        next_remembered(curve, before.remembered[at], part_celsius[curve.part]),
      )
    })
    and identical(@by_hysteresis, with_hysteresis(@fan, @by_curves, @remembered))
    and identical(@delay.speeds, before.delay.speeds + [@by_hysteresis.speed])
    and @is_kicking() == (not kick_ends and (before.is_kicking() or to == 0.0))
    // If no kick is under way, a call can only begin one for a fan that's at rest.
    and @is_due_a_kick == (@is_kicking() or to == 0.0 < @fan.start_speed)
    and @starts == before.starts + if from == 0.0 and to != 0.0 { 1 } else { 0 }
}

// Says that this is the state that comes after `before`, and a call that gave it `manual_speed`.
// Nothing else changes, so the next call leaves no trace of this one.
pub spec fn Controller.follows_call(self, before: Controller, manual_speed: Fraction?) -> Bool {
  identical(self, Controller { ..before, manual_speed })
}

// Says that a fan that's turning at `speed` has no kick to begin or end.
pub spec fn Controller.is_kick_up_to_date(self, speed: Fraction) -> Bool {
  @is_due_a_kick == ((@is_due_a_kick or speed == 0.0) and speed < @fan.start_speed)
}

// Says that aiming for `speed` does none of the harm that the settings or a manual speed might.
pub spec fn Controller.may_aim_for(self, speed: Fraction) -> Bool {
  // No part gets less than it demands, or than it demanded within the delay.
  covers_recent(speed, @curve_history, @fan.step_down_ticks)
    // Nor does it get less than its hysteresis holds, or held within the delay.
    and (every at, curve in @fan.curves { speed >= curve.speed_at(@remembered[at]) })
    and covers_recent(speed, @delay.speeds, @fan.step_down_ticks)
    // The fan gets at least its manual speed, or else its minimum speed.
    and speed >= (@manual_speed else @fan.min_speed)
    // The fan isn't asked to turn so slowly that it would stall.
    and not 0.0 < speed < @fan.running_floor
    // A caller who sets nothing gets just the demand.
    and if has_no_settings(@fan) and @manual_speed is none { speed == @demand() }
}

// Says that `speed` is at least the latest in `history`, and the `ticks` before it.
spec fn covers_recent(speed: Fraction, history: [Fraction], ticks: Int) -> Bool {
  every time, earlier in history {
    if time >= history.size - 1 - ticks { speed >= earlier }
  }
}
