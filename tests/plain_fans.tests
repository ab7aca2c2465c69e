// Compares the fans with a plain model of README.md's six steps and manual speeds, which keeps
// every result. It shares only `Curve.speed_at` with the library, since a cause can turn on the
// last digit of a tie.

import random
import /boardheat { FanReading, Simulation }
import /model/control { Cause }
import /model/fans { Fan }
import ./random_designs { Dice }
import ./readings { part_celsius }

type PlainFan {
  fan: Fan,
  remembered: List<F64>,
  // What steps 2 and 3 asked for, at the start and after every tick.
  curve_requests: List<List<(F64, Cause)>> = [],
  manual_speed: F64? = none,
  is_kicking: Bool = false,
}

// Takes in the parts' temperatures, at the start or after a tick.
fn PlainFan.observe(edit self, celsius: [F64]) {
  var asked = List<(F64, Cause)>()
  for curve in @fan.curves {
    asked.push((curve.speed_at(celsius[curve.part]), :curve(curve.part)))
  }

  for at, curve in @fan.curves {
    now = celsius[curve.part]
    @remembered[at] = @remembered[at].clamp(now, now + curve.hysteresis)
    asked.push((curve.speed_at(@remembered[at]), :hysteresis(curve.part)))
  }

  @curve_requests.push(asked)
}

fn PlainFan.demand(self) -> F64 {
  curves = @curve_requests[@curve_requests.size - 1][..@fan.curves.size]
  highest([(F64(@fan.min_speed), Cause.minimum)] + curves)
}

// Returns what each step asks for, in order.
fn PlainFan.requests(edit self, speed: F64) -> List<(F64, Cause)> {
  var asked: List<(F64, Cause)> = [(@fan.min_speed, :minimum)]
  if @manual_speed is some(manual) { asked = [(manual, :manual)] }

  now = @curve_requests.size - 1
  asked.extend(@curve_requests[now])
  for earlier in @curve_requests[..now].last_items(@fan.step_down_ticks) {
    for request in earlier { asked.push((request.0, :delay)) }
  }

  if highest(asked) > 0.0 { asked.push((@fan.running_floor, :floor)) }

  if speed == 0.0 and highest(asked) > 0.0 { @is_kicking = true }
  if speed >= @fan.start_speed or highest(asked) == 0.0 { @is_kicking = false }
  if @is_kicking { asked.push((@fan.start_speed, :kick)) }

  asked
}

fn highest(asked: [(F64, Cause)]) -> F64 {
  asked.map(request => request.0).max() else panic("there's always the minimum")
}

fn expect_same_target(its: FanReading, edit model: PlainFan) {
  asked = model.requests(its.speed)

  // The last step that strictly raised it is the first that asked for that much.
  expect asked.first_where(request => request.0 == highest(asked)) is some((target, cause))
    and its.target == target
    and its.cause == cause
}

test "each fan's target, cause, speed and starts are those of the plain model" (seed: u32) {
  var dice = Dice { rng: random.new(seed), spread: 2.0 }
  design = dice.design_with_settings()
  var simulation = Simulation.new(design), starts = [0, 0]
  var models = design.fans.map(fan => PlainFan {
    fan,
    remembered: fan.curves.map(_ => F64(design.room_celsius)),
  })

  has_calls = each(false, true)
  for tick in 0..90 {
    for at, its in simulation.fan_readings() {
      models[at].observe(part_celsius(simulation))
      expect_same_target(its, edit models[at])
    }

    if has_calls {
      // Each call goes by the state that the tick left, as if it were the only one for its fan.
      were_kicking = models.map(model => model.is_kicking)
      for call in dice.calls() {
        call.make(edit simulation)
        models[call.fan].is_kicking = were_kicking[call.fan]
        models[call.fan].manual_speed = call.speed
        expect_same_target(simulation.fan_readings()[call.fan], edit models[call.fan])
      }
    }

    before = simulation.fan_readings()
    _ = simulation.tick(dice.spell_loads(tick))
    for at, fan in design.fans {
      (its, speed) = (before[at], simulation.fan_readings()[at].speed)
      expect its.demand == models[at].demand() and its.starts == starts[at]

      slowest = its.speed - design.tick_seconds / fan.spin_down_seconds
      fastest = its.speed + design.tick_seconds / fan.spin_up_seconds
      expect speed.is_near(its.target.clamp(slowest, fastest), 1e-9)
      if its.speed == 0.0 and speed > 0.0 { starts[at] += 1 }
    }
  }
}
