// Works out each fan's target, at the start and after each tick.

import ./delay { Delay }
import ./fans { Fan, Target }
import ./units { Fraction }

// One fan's settings, and what it remembers from tick to tick.
pub type Controller {
  pub readonly fan: Fan,
  pub readonly demand: Target,
  // A temperature for each curve.
  pub readonly remembered: List<F64>,
  // The demand, as hysteresis has raised it.
  pub readonly held: Target,
  pub readonly delay: Delay,
  pub readonly is_kicking: Bool,
  // How many ticks the fan began at rest and ended turning.
  pub readonly starts: Size = 0,
}
  claim @remembered.size == @fan.curves.size

// The fan is at rest.
pub fn Controller.new(fan: Fan, part_celsius: [F64]) -> Controller {
  proved require fan.fits(part_celsius.size)

  demand = fan.demand(part_celsius)
  remembered = fan.curves.map(curve => part_celsius[curve.part])
  Controller {
    fan,
    demand,
    remembered,
    held: demand,
    delay: Delay.new(fan.step_down_ticks, demand.speed),
    is_kicking: needs_kick(fan, was_kicking: false, wanted: demand.speed, speed: 0.0),
  }
}

// Takes in a tick that left the parts at `part_celsius`, and took the fan from one speed to
// another.
pub fn Controller.observe(edit self, part_celsius: [F64], from: Fraction, to: Fraction) {
  proved require @fan.fits(part_celsius.size)

  @demand = @fan.demand(part_celsius)
  for at, curve in @fan.curves {
    @remembered[at] = curve.next_remembered(@remembered[at], part_celsius[curve.part])
  }

  @held = @fan.with_hysteresis(@demand, @remembered)
  @delay.add(@held.speed)
  @is_kicking = needs_kick(@fan, @is_kicking, wanted: @delay.highest(), speed: to)
  if from == 0.0 and to > 0.0 { @starts += 1 }
}

pub fn Controller.target(self) -> Target {
  claim result.speed == 0.0 or result.speed >= @fan.running_floor

  delayed = @held.raised_to(@delay.highest(), :delay)
  if delayed.speed == 0.0 { return delayed }
  floored = delayed.raised_to(@fan.running_floor, :floor)
  if @is_kicking { floored.raised_to(@fan.start_speed, :kick) } else { floored }
}

// A kick begins only at rest, and lasts until the fan is at its start speed or is no longer wanted.
fn needs_kick(fan: Fan, was_kicking: Bool, wanted: Fraction, speed: Fraction) -> Bool {
  (was_kicking or speed == 0.0) and wanted > 0.0 and speed < fan.start_speed
}
