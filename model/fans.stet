// Describes a fan and its curves, and works out how it ramps and how loud it is. A speed is a
// fraction of the fan's top speed. control.stet decides what speed it aims for.

import ./units {
  Celsius, Cfm, Decibels, DelayTicks, Fraction, Hysteresis, Rpm, SpinSeconds, TickSeconds,
}

pub data CurvePoint { celsius: Celsius, speed: Fraction }

// What one part demands of a fan. The curve is straight between its points, and level beyond them.
// Two points at one temperature make a step, and at that temperature the later one counts.
pub data Curve {
  part: Size,
  // At least one, from the coolest to the hottest.
  points: List<CurvePoint>,
  // How many degrees the part has to cool before the fan follows it down the curve.
  hysteresis: Hysteresis = 0.0,
}

pub data Fan {
  top_rpm: Rpm,
  // The air that it moves at top speed, as installed. The flow is in proportion to the speed.
  top_cfm: Cfm,
  // Its noise at top speed. Give every fan's for the same distance.
  top_dba: Decibels,
  // The time from rest to top speed, and from top speed to rest.
  spin_up_seconds: SpinSeconds,
  spin_down_seconds: SpinSeconds,
  // What the fan aims for when no part demands more. With no curves, this is its fixed speed.
  min_speed: Fraction,
  curves: List<Curve> = [],
  // For how many more ticks it keeps aiming for a speed that's no longer called for.
  step_down_ticks: DelayTicks = 0,
  // The lowest speed that it aims for, other than rest.
  running_floor: Fraction = 0.0,
  // When it starts from rest, it aims at least this high until it gets there.
  start_speed: Fraction = 0.0,
}

// Says that there's a point, and that none is cooler than an earlier one.
pub spec fn is_in_order(points: [CurvePoint]) -> Bool {
  points.size > 0 and every later, point in points {
    every at in 0..later { points[at].celsius <= point.celsius }
  }
}

pub fn Curve.is_valid(self) -> Bool {
  claim result == is_in_order(@points)

  for at in 1..@points.size {
    if @points[at].celsius < @points[at - 1].celsius { return false }
  }

  not @points.is_empty()
}

// Says that `speed` is on the straight line between two points, to within rounding, and never
// beyond either end of it.
spec fn is_on_line(cooler: CurvePoint, hotter: CurvePoint, celsius: F64, speed: F64) -> Bool {
  along = (celsius - cooler.celsius) / (hotter.celsius - cooler.celsius)
  (speed - ((1.0 - along) * cooler.speed + along * hotter.speed)).abs() <= 1e-14
    and (cooler.speed <= speed <= hotter.speed or hotter.speed <= speed <= cooler.speed)
    and (if celsius == cooler.celsius { speed == cooler.speed })
}

pub fn Curve.speed_at(self, celsius: F64) -> Fraction {
  proved require is_in_order(@points)

  claim if celsius < @points[0].celsius { result == @points[0].speed }
  claim every at in 1..@points.size {
    if @points[at - 1].celsius <= celsius < @points[at].celsius {
      is_on_line(@points[at - 1], @points[at], celsius, result)
    }
  }

  // A part that's hotter than its whole curve never gets less than the curve's last speed.
  claim if celsius >= @points[@points.size - 1].celsius {
    result == @points[@points.size - 1].speed
  }

  next =
    @points.find_where(point => point.celsius > celsius) else return @points[@points.size - 1].speed

  if next == 0 { return @points[0].speed }
  (cooler, hotter) = (@points[next - 1], @points[next])
  share = (celsius - cooler.celsius) / (hotter.celsius - cooler.celsius)
  prove 0.0 <= celsius - cooler.celsius <= hotter.celsius - cooler.celsius
  prove hotter.celsius - cooler.celsius > 0.0
  blend(cooler.speed, hotter.speed, share)
}

// Returns the speed that's `share` of the way from one to another.
fn blend(from: Fraction, to: Fraction, share: Fraction) -> Fraction {
  claim (result - ((1.0 - share) * from + share * to)).abs() <= 1e-14

  // Rounding could otherwise put the result just past the end of the line.
  speed = from + share * (to - from)
  prove (speed - ((1.0 - share) * from + share * to)).abs() <= 2e-15
  prove min(from, to) - 2e-15 <= speed <= max(from, to) + 2e-15
  speed.clamp(min(from, to), max(from, to))
}

proof fn blend_rises(from: Fraction, to: Fraction, less: Fraction, more: Fraction) {
  require from <= to, less <= more

  claim blend(from, to, less) <= blend(from, to, more)
  prove 0.0 <= to - from <= 1.0
  prove 0.0 <= less * (to - from) <= more * (to - from) <= 1.0
  prove from + less * (to - from) <= from + more * (to - from)
  prove min(from, to) == from and max(from, to) == to
  prove blend(from, to, less) == min(from + less * (to - from), to)
  prove blend(from, to, more) == min(from + more * (to - from), to)
}

proof fn share_rises(from: Celsius, to: Celsius, cool: F64, hot: F64) {
  require from <= cool <= hot < to

  claim (cool - from) / (to - from) <= (hot - from) / (to - from)
  claim 0.0 <= (cool - from) / (to - from) and (hot - from) / (to - from) <= 1.0
  prove 0.0 <= cool - from <= hot - from <= to - from
  prove 0.0 < to - from <= 3000.0
}

// If a curve never falls, then a part never gets less air for being hotter.
pub proof fn hotter_never_demands_less(curve: Curve, cool: F64, hot: F64) {
  require is_in_order(curve.points), cool <= hot
  require every later, point in curve.points {
    every at in 0..later { curve.points[at].speed <= point.speed }
  }

  claim curve.speed_at(cool) <= curve.speed_at(hot)

  points = curve.points
  first = points.find_where(point => point.celsius > cool) else points.size
  second = points.find_where(point => point.celsius > hot) else points.size
  prove first <= second
  if first < second {
    prove curve.speed_at(cool) <= points[first].speed
    prove points[second - 1].speed <= curve.speed_at(hot)
  } else if 0 < first < points.size {
    (from, to) = (points[first - 1], points[first])
    share_rises(from.celsius, to.celsius, cool, hot)
    blend_rises(
      from.speed,
      to.speed,
      (cool - from.celsius) / (to.celsius - from.celsius),
      (hot - from.celsius) / (to.celsius - from.celsius),
    )
  }
}

// Says that the fan's curves are in order, and that each is for one of `part_count` parts.
pub spec fn Fan.fits(self, part_count: Int) -> Bool {
  every curve in @curves { curve.part < part_count and is_in_order(curve.points) }
}

// Ten steps of 0.1 down from 1 end at 1.4e-16, so a fan that's this near its target has arrived.
const speed_rounding = 1e-9

// Returns the fan's speed after it has moved toward its target for one tick.
pub fn Fan.next_speed(self, speed: Fraction, target: Fraction, seconds: TickSeconds) -> Fraction {
  spec fastest = speed + seconds / @spin_up_seconds
  spec slowest = speed - seconds / @spin_down_seconds

  // It never moves away from the target or passes it, and only its rates hold it back.
  claim min(speed, target) <= result <= max(speed, target)
  claim slowest - 1e-9 <= result <= fastest + 1e-9
  claim result == target or result == if target > speed { fastest } else { slowest }

  // Rounding never leaves it just short of the target, such as all but stopped.
  claim result == target or result + 1e-9 < target or result - 1e-9 > target

  (faster, slower) = (speed + seconds / @spin_up_seconds, speed - seconds / @spin_down_seconds)
  if target > faster + speed_rounding { return faster }
  if target < slower - speed_rounding { return slower }
  target
}

// Returns the fan's mean speed over a tick in which it went from one speed to another.
pub fn Fan.mean_speed(self, from: Fraction, to: Fraction, seconds: TickSeconds) -> Fraction {
  claim min(from, to) <= result <= max(from, to)

  // If it went as far as its rate allows, it ramped for the whole tick, and the mean is halfway.
  claim if to >= from + seconds / @spin_up_seconds or to <= from - seconds / @spin_down_seconds {
    (result - (from + to) / 2.0).abs() <= 2e-14
  }

  // It's halfway between the two on average while it changes, and at `to` from then on.
  changing_seconds = if to > from {
    (to - from) * @spin_up_seconds
  } else {
    (from - to) * @spin_down_seconds
  }

  changing_share = min(changing_seconds / seconds, 1.0)

  // In a ramp that fills the tick, the share falls short of 1 only by rounding.
  spec most_up = seconds / @spin_up_seconds
  spec most_down = seconds / @spin_down_seconds
  prove 1e-10 <= most_up <= 1e7 and 1e-10 <= most_down <= 1e7
  prove if to >= from + most_up { to > from and (1.0 - changing_share) * (to - from) <= 2e-15 } by {
    prove most_up <= 1.001
    prove to - from >= most_up - 5e-16
    ramp_fills_tick(to - from, @spin_up_seconds, seconds)
  }

  prove if to <= from - most_down {
    to < from and (1.0 - changing_share) * (from - to) <= 2e-15
  } by {
    prove most_down <= 1.001
    prove from - to >= most_down - 5e-16
    ramp_fills_tick(from - to, @spin_down_seconds, seconds)
  }

  prove 0.0 <= changing_share
  proof blend_is_halfway(from, to, changing_share)
  blend(to, from, 0.5 * changing_share)
}

proof fn blend_is_halfway(from: Fraction, to: Fraction, share: Fraction) {
  claim if (to > from and (1.0 - share) * (to - from) <= 2e-15)
      or (to < from and (1.0 - share) * (from - to) <= 2e-15) {
    (blend(to, from, 0.5 * share) - (from + to) / 2.0).abs() <= 2e-14
  }
}

// Rounding can make a ramp seem to end just before its tick does, but by too little to matter.
proof fn ramp_fills_tick(change: F64, spin_seconds: SpinSeconds, seconds: TickSeconds) {
  require 0.0 <= change <= 1.0, change >= seconds / spin_seconds - 5e-16

  claim (1.0 - min(change * spin_seconds / seconds, 1.0)) * change <= 2e-15

  (share, most) = (change * spin_seconds / seconds, seconds / spin_seconds)
  if share < 1.0 {
    prove 0.0 <= share
    prove 1e-10 <= most <= 1.001
    prove (share * most - change).abs() <= 6e-16
    prove (1.0 - share) * most <= 1.5e-15
    prove change <= most + 6e-16
  }
}

// Returns the fan's noise by the fan laws, in which sound power follows the speed to the fifth
// power. A fan at rest has no level.
pub fn Fan.noise_dba(self, speed: Fraction) -> F64? {
  if speed == 0.0 { none } else { @top_dba + 50.0 * speed.log10() }
}

// Returns the level of several unrelated sounds together, or none if there are none.
pub fn combined_dba(levels: [F64]) -> F64? {
  // The powers are relative to the loudest, so that they can't all underflow.
  loudest = try levels.max()
  loudest + 10.0 * levels.sum(level => 10.0.pow((level - loudest) / 10.0)).log10()
}
