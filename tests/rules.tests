// Checks the rules in NOTES.md on made-up designs, using only what a caller can read.

import random
import /boardheat { Event, Simulation }
import /model/design { BadDesign, Design }
import /model/subnormals { expect_no_subnormal }
import /model/fans { Curve }
import ./extreme_designs { Extremes }
import ./random_designs { Dice }
import ./readings { temperatures, warmings }

// Runs 20 ticks, each of which has to succeed. Returns false if the design is too stiff to run.
fn keeps_heat_rules(
  take design: Design,
  next_loads: fn() -> List<F64>,
  is_extreme: Bool = false,
) -> Bool {
  // A stiff design takes many steps to a tick, so it gets a shorter tick.
  steps = (Simulation.new(design) catch :too_stiff { return false }).steps_per_tick()
  if steps > 10 { design.tick_seconds *= 10.0 / F64(steps) }
  var simulation = Simulation.new(design), supplied = 0.0
  var highest = temperatures(simulation).map(_ => 0.0)

  // Heat of under 1e-100 J is dropped, which in the lightest cell is about 1e-88 K.
  dropped = if is_extreme { 1e-80 } else { 0.0 }

  for _ in 0..20 {
    _ = simulation.tick(next_loads())
    supplied += simulation.part_readings().sum(part => part.watts) * design.tick_seconds
    balance = simulation.balance()
    expect (balance.stored + balance.carried_away).is_near(supplied, 1e-11 * supplied + dropped)

    shares = [0, 1, 2].map(source => warmings(simulation, source))
    for at, celsius in temperatures(simulation) {
      expect celsius >= design.room_celsius
      blamed = shares.sum(rises => rises[at])

      // What has cooled to a millionth of its rise still has the rounding from when it was hot.
      highest[at] = max(highest[at], blamed)
      allowed = 1e-10 * celsius.abs() + if is_extreme { 1e-13 * highest[at] + dropped } else { 0.0 }
      expect celsius.is_near(design.room_celsius + blamed, allowed)
    }
  }

  true
}

test "heat balances, nothing is colder than the room, and the warmings add up" (seed: u32) {
  // The wider spread gives designs that no one would build, where rounding is at its worst.
  var dice = Dice { rng: random.new(seed), spread: if seed % 2 == 0 { 2.0 } else { 999.0 } }
  expect keeps_heat_rules(dice.design(), () => dice.loads()) or seed % 2 == 1
}

test "at the ends of every range, heat balances, nothing is too cold and the warmings add up" (
  seed: u32,
) {
  var extremes = Extremes { rng: random.new(seed) }
  while not keeps_heat_rules(extremes.design(), () => extremes.loads(), is_extreme: true) {}
}

test "no load is so faint that it leaves subnormal floats, on which steps are slow" (seed: u32) {
  var dice = Dice { rng: random.new(seed), spread: 2.0 }
  var simulation = Simulation.new(dice.design())
  scale = 10.0.pow(-324.0 * dice.rng.float().pow(0.25))

  for _ in 0..5 {
    _ = simulation.tick(dice.loads().map(load => load * scale))
    for source in 0..3 { expect_no_subnormal(warmings(simulation, source)) }

    balance = simulation.balance()
    expect (balance.stored + balance.carried_away).is_near(
      balance.supplied,
      1e-11 * balance.supplied + 1e-320,
    )
  }
}

// Goes along the curve from left to right, keeping the last answer that applies.
fn plain_demand(curve: Curve, celsius: F64) -> F64 {
  var speed: F64 = curve.points[0].speed
  for at in 1..curve.points.size {
    (a, b) = (curve.points[at - 1], curve.points[at])
    if celsius >= b.celsius {
      speed = b.speed
    } else if celsius >= a.celsius {
      speed = (a.speed * (b.celsius - celsius) + b.speed * (celsius - a.celsius))
        / (b.celsius - a.celsius)
    }
  }

  speed
}

test "each fan heads for the highest demand, as fast as it can and no faster" (seed: u32) {
  var dice = Dice { rng: random.new(seed), spread: 2.0 }
  design = dice.design()
  var simulation = Simulation.new(design)

  for _ in 0..20 {
    (parts, before) = (simulation.part_readings(), simulation.fan_readings())
    _ = simulation.tick(dice.loads())
    for at, fan in design.fans {
      demands = fan.curves.map(curve => plain_demand(curve, parts[curve.part].celsius))
      highest = max(demands.max() else 0.0, fan.min_speed)
      expect before[at].target.is_near(highest, 1e-12)

      slowest = before[at].speed - design.tick_seconds / fan.spin_down_seconds
      fastest = before[at].speed + design.tick_seconds / fan.spin_up_seconds
      expect simulation.fan_readings()[at].speed.is_near(highest.clamp(slowest, fastest), 1e-12)
    }
  }
}

test "the noise and each zone's flow go by the fans' present speeds" (seed: u32) {
  var dice = Dice { rng: random.new(seed), spread: 2.0 }
  var design = dice.design()
  for edit fan in design.fans { fan.top_dba = dice.around(35.0) }
  var simulation = Simulation.new(design)

  for _ in 0..10 {
    _ = simulation.tick(dice.loads())
    fans = simulation.fan_readings()
    var sound_power = 0.0
    for at, fan in design.fans {
      power = 10.0.pow(fan.top_dba / 10.0) * fans[at].speed.powi(5)
      expect is_level_of(fans[at].noise_dba, power)
      sound_power += power
    }

    expect is_level_of(simulation.noise_dba(), sound_power)

    for zone, reading in simulation.zone_readings() {
      cfm = design.paths.sum(path => {
        passes = F64(path.zones.count(its => its == zone))
        passes * path.share * design.fans[path.fan].top_cfm * fans[path.fan].speed
      })

      expect reading.cfm.is_near(cfm, 1e-12)
    }
  }
}

fn is_level_of(dba: F64?, power: F64) -> Bool {
  if dba is some(level) { level.is_near(10.0 * power.log10(), 1e-9) } else { power == 0.0 }
}

test "each part is throttled, limited and resumed as its whole history says" (seed: u32) {
  var dice = Dice { rng: random.new(seed), spread: 2.0 }
  design = dice.design()
  var simulation = Simulation.new(design)

  // For each part, its peaks since it was throttled, or none while it's running.
  var histories: List<List<F64>?> = [none, none, none]
  for tick in 1..=40 {
    (loads, before) = (dice.loads(), simulation.part_readings())
    events = simulation.tick(loads)
    var expected = List<Event>()
    seconds = F64(tick) * design.tick_seconds

    for part, reading in simulation.part_readings() {
      expect reading.peak_celsius >= max(before[part].celsius, reading.celsius)
      throttle = design.parts[part].throttle else {
        expect reading.watts == loads[part] and not reading.is_throttled
        continue
      }

      if edit histories[part] is some(peaks) {
        expect reading.watts == min(loads[part], throttle.limit_watts)
        peaks.push(reading.peak_celsius)
        cool =
          peaks.last_items(throttle.release_ticks).count(peak => peak < throttle.release_celsius)
        if cool == throttle.release_ticks {
          expected.push(Event { seconds, part, change: :resumed })
        }
      } else {
        expect reading.watts == loads[part]
        if reading.peak_celsius >= throttle.trip_celsius {
          expected.push(Event { seconds, part, change: :throttled })
        }
      }
    }

    expect events == expected
    for event in expected {
      histories[event.part] = if event.change is :resumed { none } else { some([]) }
    }

    expect simulation.part_readings().map(part => part.is_throttled)
      == histories.map(peaks => peaks is not none)
  }
}
