// Decides how fast each fan turns, and how loud it is. A speed is a fraction of the fan's top
// speed.

import ./units { Celsius, Cfm, Decibels, Fraction, Rpm, SpinSeconds, TickSeconds }

pub data CurvePoint { celsius: Celsius, speed: Fraction }

// What one part demands of a fan. The curve is straight between its points, and level beyond them.
// Two points at one temperature make a step, and at that temperature the later one counts.
pub data Curve {
  part: Size,
  // At least one, from the coolest to the hottest.
  points: List<CurvePoint>,
}

pub data Fan {
  top_rpm: Rpm,
  // The air that it moves at top speed, as installed. The flow is in proportion to the speed.
  top_cfm: Cfm,
  // Its noise at top speed. Give every fan's for the same distance.
  top_dba: Decibels,
  // The time from rest to top speed, and from top speed to rest.
  spin_up_seconds: SpinSeconds,
  spin_down_seconds: SpinSeconds,
  // What the fan aims for when no part demands more. With no curves, this is its fixed speed.
  min_speed: Fraction,
  curves: List<Curve> = [],
}

// Says that there's a point, and that none is cooler than an earlier one.
pub spec fn is_in_order(points: [CurvePoint]) -> Bool {
  points.size > 0 and every later, point in points {
    every at in 0..later { points[at].celsius <= point.celsius }
  }
}

pub fn Curve.is_valid(self) -> Bool {
  claim result == is_in_order(@points)

  for at in 1..@points.size {
    if @points[at].celsius < @points[at - 1].celsius { return false }
  }

  not @points.is_empty()
}

pub fn Curve.demand(self, celsius: F64) -> Fraction {
  // A part that's hotter than its whole curve never gets less than the curve's last speed.
  claim if every point in @points { point.celsius <= celsius } {
    result == @points[@points.size - 1].speed
  }

  next =
    @points.find_where(point => point.celsius > celsius) else return @points[@points.size - 1].speed

  if next == 0 { return @points[0].speed }
  (cooler, hotter) = (@points[next - 1], @points[next])
  share = (celsius - cooler.celsius) / (hotter.celsius - cooler.celsius)

  // Rounding could otherwise put the result just past the end of the line.
  speed = cooler.speed + share * (hotter.speed - cooler.speed)
  speed.clamp(min(cooler.speed, hotter.speed), max(cooler.speed, hotter.speed))
}

// Returns the speed that the fan aims for, given each part's temperature.
pub fn Fan.target(self, part_celsius: [F64]) -> Fraction {
  // No part gets less than it demands, and the fan is no faster than something calls for.
  claim result >= @min_speed
  claim every curve in @curves { result >= curve.demand(part_celsius[curve.part]) }
  claim result == @min_speed
    or any curve in @curves { result == curve.demand(part_celsius[curve.part]) }

  var highest = @min_speed
  for curve in @curves {
    highest = max(highest, curve.demand(part_celsius[curve.part]))
  }

  highest
}

// Returns the fan's speed after it has moved toward its target for one tick.
pub fn Fan.next_speed(self, speed: Fraction, target: Fraction, seconds: TickSeconds) -> Fraction {
  spec fastest = speed + seconds / @spin_up_seconds
  spec slowest = speed - seconds / @spin_down_seconds

  // It never moves away from the target or passes it, and only its rates hold it back.
  claim min(speed, target) <= result <= max(speed, target)
  claim slowest <= result <= fastest
  claim result == target or result == if target > speed { fastest } else { slowest }

  if target > speed {
    min(target, speed + seconds / @spin_up_seconds)
  } else {
    max(target, speed - seconds / @spin_down_seconds)
  }
}

// Returns the fan's noise by the fan laws, in which sound power follows the speed to the fifth
// power. A fan at rest has no level.
pub fn Fan.noise_dba(self, speed: Fraction) -> F64? {
  if speed == 0.0 { none } else { @top_dba + 50.0 * speed.log10() }
}

// Returns the level of several unrelated sounds together, or none if there are none.
pub fn combined_dba(levels: [F64]) -> F64? {
  // The powers are relative to the loudest, so that they can't all underflow.
  loudest = try levels.max()
  loudest + 10.0 * levels.sum(level => 10.0.pow((level - loudest) / 10.0)).log10()
}
