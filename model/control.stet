// Works out each fan's target, at the start and after each tick.

import ./delay { Delay }
import ./fans { Fan, Target }
import ./units { Fraction }

// One fan's settings, and what it remembers from tick to tick.
pub type Controller {
  pub readonly fan: Fan,
  pub readonly demand: Target,
  // A temperature for each curve.
  pub readonly remembered: List<F64>,
  // The demand, as hysteresis has raised it.
  pub readonly held: Target,
  pub readonly delay: Delay,
  // How many ticks the fan began at rest and ended turning.
  pub readonly starts: Size = 0,
}
  claim @remembered.size == @fan.curves.size

// The fan is at rest.
pub fn Controller.new(fan: Fan, part_celsius: [F64]) -> Controller {
  proved require fan.fits(part_celsius.size)

  demand = fan.demand(part_celsius)
  remembered = fan.curves.map(curve => part_celsius[curve.part])
  Controller {
    fan,
    demand,
    remembered,
    held: demand,
    delay: Delay.new(fan.step_down_ticks, demand.speed),
  }
}

// Takes in a tick that left the parts at `part_celsius`, and took the fan from one speed to
// another.
pub fn Controller.observe(edit self, part_celsius: [F64], from: Fraction, to: Fraction) {
  proved require @fan.fits(part_celsius.size)

  @demand = @fan.demand(part_celsius)
  for at, curve in @fan.curves {
    @remembered[at] = curve.next_remembered(@remembered[at], part_celsius[curve.part])
  }

  @held = @fan.with_hysteresis(@demand, @remembered)
  @delay.add(@held.speed)
  if from == 0.0 and to > 0.0 { @starts += 1 }
}

pub fn Controller.target(self) -> Target {
  claim result.speed == 0.0 or result.speed >= @fan.running_floor

  delayed = @held.raised_to(@delay.highest(), :delay)
  if delayed.speed == 0.0 { delayed } else { delayed.raised_to(@fan.running_floor, :floor) }
}
