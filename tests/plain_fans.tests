// Compares the fans with a plain model of README.md's six steps, which keeps every result. It
// shares only `Curve.demand` with the library, since a cause can turn on the last digit of a tie.

import random { Rng }
import /boardheat { Simulation }
import /model/design { Design }
import /model/fans { Cause, Fan }
import ./random_designs { Dice }

type PlainFan { fan: Fan, remembered: List<F64>, results: List<F64> = [], is_kicking: Bool = false }

// Returns what each step asks for, in order.
fn PlainFan.requests(edit self, celsius: [F64], speed: F64) -> List<(F64, Cause)> {
  var asked: List<(F64, Cause)> = [(@fan.min_speed, :minimum)]
  for curve in @fan.curves {
    asked.push((curve.demand(celsius[curve.part]), :curve(curve.part)))
  }

  for at, curve in @fan.curves {
    now = celsius[curve.part]
    @remembered[at] = @remembered[at].clamp(now, now + curve.hysteresis)
    asked.push((curve.demand(@remembered[at]), :hysteresis(curve.part)))
  }

  third_step = highest(asked)
  for earlier in @results.last_items(@fan.step_down_ticks) { asked.push((earlier, :delay)) }
  @results.push(third_step)

  if highest(asked) > 0.0 { asked.push((@fan.running_floor, :floor)) }

  if speed == 0.0 and highest(asked) > 0.0 { @is_kicking = true }
  if speed >= @fan.start_speed or highest(asked) == 0.0 { @is_kicking = false }
  if @is_kicking { asked.push((@fan.start_speed, :kick)) }

  asked
}

fn highest(asked: [(F64, Cause)]) -> F64 {
  asked.map(request => request.0).max() else panic("there's always the minimum")
}

// Is often at an end of its range, or in quarters like the curves' speeds, which makes ties.
fn any_speed(edit rng: Rng) -> F64 {
  [0.0, 5e-324, F64(rng.below(5)) / 4.0, rng.float(), rng.float()][rng.below(5)]
}

fn Dice.design_with_settings(edit self) -> Design {
  var design = @design()
  for edit fan in design.fans {
    fan.step_down_ticks = [0, 1, @rng.below(12), @rng.below(12), 1_000_000][@rng.below(5)]
    (fan.running_floor, fan.start_speed) = (any_speed(edit @rng), any_speed(edit @rng))
    fan.spin_down_seconds = @around(0.2)
    for edit curve in fan.curves {
      curve.hysteresis = [0.0, @around(2.0), @around(10.0), 200.0][@rng.below(4)]
      for edit point in curve.points {
        if point.celsius < 45.0 and @rng.chance(0.8) { point.speed = 0.0 }
      }
    }
  }

  design
}

// Spells with no load let the fans come to rest, and start again.
fn Dice.spell_loads(edit self, tick: Int) -> List<F64> {
  if tick % 30 < 10 { @loads() } else { List.filled(3, 0.0) }
}

fn part_celsius(simulation: Simulation) -> List<F64> {
  simulation.part_readings().map(part => part.celsius)
}

test "each fan's target, cause, speed and starts are those of the plain model" (seed: u32) {
  var dice = Dice { rng: random.new(seed), spread: 2.0 }
  design = dice.design_with_settings()
  var simulation = Simulation.new(design), starts = [0, 0]
  var models = design.fans.map(fan => PlainFan {
    fan,
    remembered: fan.curves.map(_ => F64(design.room_celsius)),
  })

  for tick in 0..90 {
    (celsius, before) = (part_celsius(simulation), simulation.fan_readings())
    _ = simulation.tick(dice.spell_loads(tick))
    for at, fan in design.fans {
      (its, speed) = (before[at], simulation.fan_readings()[at].speed)
      asked = models[at].requests(celsius, its.speed)
      expect its.demand == highest(asked[..=fan.curves.size]) and its.starts == starts[at]

      // The last step that strictly raised it is the first that asked for that much.
      expect asked.first_where(request => request.0 == highest(asked)) is some((target, cause))
        and its.target == target
        and its.cause == cause

      slowest = its.speed - design.tick_seconds / fan.spin_down_seconds
      fastest = its.speed + design.tick_seconds / fan.spin_up_seconds
      expect speed.is_near(its.target.clamp(slowest, fastest), 1e-9)
      if its.speed == 0.0 and speed > 0.0 { starts[at] += 1 }
    }
  }
}

test "no fan aims under a recent demand, or between rest and its floor" (seed: u32) {
  var dice = Dice { rng: random.new(seed), spread: 2.0 }
  design = dice.design_with_settings()
  var simulation = Simulation.new(design), demands: List<List<F64>> = [[], []]

  for tick in 0..90 {
    for at, its in simulation.fan_readings() {
      fan = design.fans[at]
      demands[at].push(its.demand)
      expect demands[at].last_items(fan.step_down_ticks + 1).all(demand => its.target >= demand)
      expect not 0.0 < its.target < fan.running_floor
    }

    _ = simulation.tick(dice.spell_loads(tick))
  }
}
