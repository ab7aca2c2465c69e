// Works out each fan's target, at the start and after each tick.

import ./fans { Fan, Target }
import ./units { Fraction }

// One fan's settings, and what it remembers from tick to tick.
pub type Controller {
  pub readonly fan: Fan,
  pub readonly demand: Target,
  // How many ticks the fan began at rest and ended turning.
  pub readonly starts: Size = 0,
}

// The fan is at rest.
pub fn Controller.new(fan: Fan, part_celsius: [F64]) -> Controller {
  proved require fan.fits(part_celsius.size)

  Controller { fan, demand: fan.demand(part_celsius) }
}

// Takes in a tick that left the parts at `part_celsius`, and took the fan from one speed to
// another.
pub fn Controller.observe(edit self, part_celsius: [F64], from: Fraction, to: Fraction) {
  proved require @fan.fits(part_celsius.size)

  @demand = @fan.demand(part_celsius)
  if from == 0.0 and to > 0.0 { @starts += 1 }
}

pub fn Controller.target(self) -> Target { @demand }
