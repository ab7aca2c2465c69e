// Compares the fans with a plain model of README.md's six steps and manual speeds, which keeps
// every result. It shares only `Curve.speed_at` with the library, since a cause can turn on the
// last digit of a tie.

import random { Rng }
import /boardheat { FanReading, Simulation }
import /model/control { Cause }
import /model/design { Design }
import /model/fans { Fan }
import ./random_designs { Dice }

type PlainFan {
  fan: Fan,
  remembered: List<F64>,
  // What steps 2 and 3 asked for, at the start and after every tick.
  curve_requests: List<List<(F64, Cause)>> = [],
  manual_speed: F64? = none,
  is_kicking: Bool = false,
}

// Takes in the parts' temperatures, at the start or after a tick.
fn PlainFan.observe(edit self, celsius: [F64]) {
  var asked = List<(F64, Cause)>()
  for curve in @fan.curves {
    asked.push((curve.speed_at(celsius[curve.part]), :curve(curve.part)))
  }

  for at, curve in @fan.curves {
    now = celsius[curve.part]
    @remembered[at] = @remembered[at].clamp(now, now + curve.hysteresis)
    asked.push((curve.speed_at(@remembered[at]), :hysteresis(curve.part)))
  }

  @curve_requests.push(asked)
}

fn PlainFan.demand(self) -> F64 {
  curves = @curve_requests[@curve_requests.size - 1][..@fan.curves.size]
  highest([(F64(@fan.min_speed), Cause.minimum)] + curves)
}

// Returns what each step asks for, in order.
fn PlainFan.requests(edit self, speed: F64) -> List<(F64, Cause)> {
  var asked: List<(F64, Cause)> = [(@fan.min_speed, :minimum)]
  if @manual_speed is some(manual) { asked = [(manual, :manual)] }

  now = @curve_requests.size - 1
  asked.extend(@curve_requests[now])
  for earlier in @curve_requests[..now].last_items(@fan.step_down_ticks) {
    for request in earlier { asked.push((request.0, :delay)) }
  }

  if highest(asked) > 0.0 { asked.push((@fan.running_floor, :floor)) }

  if speed == 0.0 and highest(asked) > 0.0 { @is_kicking = true }
  if speed >= @fan.start_speed or highest(asked) == 0.0 { @is_kicking = false }
  if @is_kicking { asked.push((@fan.start_speed, :kick)) }

  asked
}

fn highest(asked: [(F64, Cause)]) -> F64 {
  asked.map(request => request.0).max() else panic("there's always the minimum")
}

// Is often at an end of its range, or in quarters like the curves' speeds, which makes ties.
fn any_speed(edit rng: Rng) -> F64 {
  [0.0, 5e-324, F64(rng.below(5)) / 4.0, rng.float(), rng.float()][rng.below(5)]
}

fn Dice.design_with_settings(edit self) -> Design {
  var design = @design()
  for edit fan in design.fans {
    fan.step_down_ticks = [0, 1, @rng.below(12), @rng.below(12), 1_000_000][@rng.below(5)]
    (fan.running_floor, fan.start_speed) = (any_speed(edit @rng), any_speed(edit @rng))
    fan.spin_down_seconds = @around(0.2)
    for edit curve in fan.curves {
      curve.hysteresis = [0.0, @around(2.0), @around(10.0), 200.0][@rng.below(4)]
      for edit point in curve.points {
        if point.celsius < 45.0 and @rng.chance(0.8) { point.speed = 0.0 }
      }
    }
  }

  design
}

// Spells with no load let the fans come to rest, and start again.
fn Dice.spell_loads(edit self, tick: Int) -> List<F64> {
  if tick % 30 < 10 { @loads() } else { List.filled(3, 0.0) }
}

// With no speed, a call returns the fan to automatic.
data Call { fan: Size, speed: F64? }

// Most ticks have no calls before them, and some have several.
fn Dice.calls(edit self) -> List<Call> {
  List.filled_by(if @rng.chance(0.25) { 1 + @rng.below(3) } else { 0 }, _ => Call {
    fan: @rng.below(2),
    speed: if @rng.chance(0.6) { any_speed(edit @rng) } else { none },
  })
}

fn Call.make(self, edit simulation: Simulation) {
  if @speed is some(speed) {
    simulation.set_fan_manual(@fan, speed)
  } else {
    simulation.set_fan_automatic(@fan)
  }
}

fn expect_same_target(its: FanReading, edit model: PlainFan) {
  asked = model.requests(its.speed)

  // The last step that strictly raised it is the first that asked for that much.
  expect asked.first_where(request => request.0 == highest(asked)) is some((target, cause))
    and its.target == target
    and its.cause == cause
}

fn part_celsius(simulation: Simulation) -> List<F64> {
  simulation.part_readings().map(part => part.celsius)
}

test "each fan's target, cause, speed and starts are those of the plain model" (seed: u32) {
  var dice = Dice { rng: random.new(seed), spread: 2.0 }
  design = dice.design_with_settings()
  var simulation = Simulation.new(design), starts = [0, 0]
  var models = design.fans.map(fan => PlainFan {
    fan,
    remembered: fan.curves.map(_ => F64(design.room_celsius)),
  })

  has_calls = each(false, true)
  for tick in 0..90 {
    for at, its in simulation.fan_readings() {
      models[at].observe(part_celsius(simulation))
      expect_same_target(its, edit models[at])
    }

    if has_calls {
      // Each call goes by the state that the tick left, as if it were the only one for its fan.
      were_kicking = models.map(model => model.is_kicking)
      for call in dice.calls() {
        call.make(edit simulation)
        models[call.fan].is_kicking = were_kicking[call.fan]
        models[call.fan].manual_speed = call.speed
        expect_same_target(simulation.fan_readings()[call.fan], edit models[call.fan])
      }
    }

    before = simulation.fan_readings()
    _ = simulation.tick(dice.spell_loads(tick))
    for at, fan in design.fans {
      (its, speed) = (before[at], simulation.fan_readings()[at].speed)
      expect its.demand == models[at].demand() and its.starts == starts[at]

      slowest = its.speed - design.tick_seconds / fan.spin_down_seconds
      fastest = its.speed + design.tick_seconds / fan.spin_up_seconds
      expect speed.is_near(its.target.clamp(slowest, fastest), 1e-9)
      if its.speed == 0.0 and speed > 0.0 { starts[at] += 1 }
    }
  }
}

test "a fan on manual runs just as it would with that minimum speed" (seed: u32) {
  var dice = Dice { rng: random.new(seed), spread: 2.0 }
  var design = dice.design_with_settings()
  var manual = Simulation.new(design)
  for at, edit fan in design.fans {
    fan.min_speed = any_speed(edit dice.rng)
    manual.set_fan_manual(at, fan.min_speed)
  }

  var automatic = Simulation.new(design)
  for tick in 0..90 {
    for at, its in automatic.fan_readings() {
      reading = manual.fan_readings()[at]
      cause = if its.cause is :minimum { Cause.manual } else { its.cause }
      expect reading == FanReading { ..its, cause, demand: reading.demand }
    }

    loads = dice.spell_loads(tick)
    expect manual.tick(loads) == automatic.tick(loads)
  }
}

test "of the calls between two ticks, only the last good one for each fan counts" (seed: u32) {
  var dice = Dice { rng: random.new(seed), spread: 2.0 }
  design = dice.design_with_settings()
  var given_all = Simulation.new(design), given_last = Simulation.new(design)

  for tick in 0..90 {
    calls = dice.calls() + dice.calls() + dice.calls()
    for call in calls { call.make(edit given_all) }
    expect given_all.set_fan_manual(dice.rng.below(2), -1.0) fails :bad_speed
    for fan in 0..2 {
      if calls.last_where(call => call.fan == fan) is some(last) { last.make(edit given_last) }
    }

    expect given_all.fan_readings() == given_last.fan_readings()
    loads = dice.spell_loads(tick)
    expect given_all.tick(loads) == given_last.tick(loads)
    expect given_all.part_readings() == given_last.part_readings()
  }
}

test "no fan aims under a recent demand, or between rest and its floor" (seed: u32) {
  var dice = Dice { rng: random.new(seed), spread: 2.0 }
  design = dice.design_with_settings()
  var simulation = Simulation.new(design), demands: List<List<F64>> = [[], []]

  for tick in 0..90 {
    for at, its in simulation.fan_readings() {
      fan = design.fans[at]
      demands[at].push(its.demand)
      expect demands[at].last_items(fan.step_down_ticks + 1).all(demand => its.target >= demand)
      expect not 0.0 < its.target < fan.running_floor
    }

    _ = simulation.tick(dice.spell_loads(tick))
  }
}

test "no call puts a fan under a part's recent demand, or between rest and its floor" (seed: u32) {
  var dice = Dice { rng: random.new(seed), spread: 2.0 }
  design = dice.design_with_settings()
  var simulation = Simulation.new(design), history = List<List<F64>>()

  for tick in 0..90 {
    history.push(part_celsius(simulation))
    for call in dice.calls() { call.make(edit simulation) }
    for at, its in simulation.fan_readings() {
      fan = design.fans[at]
      for celsius in history.last_items(fan.step_down_ticks + 1) {
        expect fan.curves.all(curve => its.target >= curve.speed_at(celsius[curve.part]))
      }

      expect not 0.0 < its.target < fan.running_floor
    }

    _ = simulation.tick(dice.spell_loads(tick))
  }
}

test "a call changes no reading but its fan's target and cause" (seed: u32) {
  var dice = Dice { rng: random.new(seed), spread: 2.0 }
  var simulation = Simulation.new(dice.design_with_settings())

  for tick in 0..30 {
    for call in dice.calls() {
      before = copy simulation
      call.make(edit simulation)
      its = simulation.fan_readings()[call.fan]
      var expected = before.fan_readings()
      expected[call.fan] = FanReading { ..expected[call.fan], target: its.target, cause: its.cause }
      expect simulation.fan_readings() == expected and simulation.noise_dba() == before.noise_dba()
      expect simulation.seconds() == before.seconds() and simulation.balance() == before.balance()
      expect simulation.part_readings() == before.part_readings()
      expect simulation.zone_readings() == before.zone_readings()
      expect simulation.sink_celsius() == before.sink_celsius()
      expect simulation.board_celsius() == before.board_celsius()
      expect [0, 1, 2].all(part => simulation.warming_by(part) == before.warming_by(part))
    }

    _ = simulation.tick(dice.spell_loads(tick))
  }
}
