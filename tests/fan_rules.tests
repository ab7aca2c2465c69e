// Checks the rules on fans' settings and manual speeds on made-up designs, with no model.

import random
import /boardheat { FanReading, Simulation }
import /model/control { Cause }
import ./random_designs { Dice, any_speed }
import ./readings { part_celsius }

test "a fan on manual runs just as it would with that minimum speed" (seed: u32) {
  var dice = Dice { rng: random.new(seed), spread: 2.0 }
  var design = dice.design_with_settings()
  var manual = Simulation.new(design)
  for at, edit fan in design.fans {
    fan.min_speed = any_speed(edit dice.rng)
    manual.set_fan_manual(at, fan.min_speed)
  }

  var automatic = Simulation.new(design)
  for tick in 0..90 {
    for at, its in automatic.fan_readings() {
      reading = manual.fan_readings()[at]
      cause = if its.cause is :minimum { Cause.manual } else { its.cause }
      expect reading == FanReading { ..its, cause, demand: reading.demand }
    }

    loads = dice.spell_loads(tick)
    expect manual.tick(loads) == automatic.tick(loads)
  }
}

test "of the calls between two ticks, only the last good one for each fan counts" (seed: u32) {
  var dice = Dice { rng: random.new(seed), spread: 2.0 }
  design = dice.design_with_settings()
  var given_all = Simulation.new(design), given_last = Simulation.new(design)

  for tick in 0..90 {
    calls = dice.calls() + dice.calls() + dice.calls()
    for call in calls { call.make(edit given_all) }
    expect given_all.set_fan_manual(dice.rng.below(2), -1.0) fails :bad_speed
    for fan in 0..2 {
      if calls.last_where(call => call.fan == fan) is some(last) { last.make(edit given_last) }
    }

    expect given_all.fan_readings() == given_last.fan_readings()
    loads = dice.spell_loads(tick)
    expect given_all.tick(loads) == given_last.tick(loads)
    expect given_all.part_readings() == given_last.part_readings()
  }
}

test "no fan aims under a recent demand, or between rest and its floor" (seed: u32) {
  var dice = Dice { rng: random.new(seed), spread: 2.0 }
  design = dice.design_with_settings()
  var simulation = Simulation.new(design), demands: List<List<F64>> = [[], []]

  for tick in 0..90 {
    for at, its in simulation.fan_readings() {
      fan = design.fans[at]
      demands[at].push(its.demand)
      expect demands[at].last_items(fan.step_down_ticks + 1).all(demand => its.target >= demand)
      expect not 0.0 < its.target < fan.running_floor
    }

    _ = simulation.tick(dice.spell_loads(tick))
  }
}

test "no call puts a fan under a part's recent demand, or between rest and its floor" (seed: u32) {
  var dice = Dice { rng: random.new(seed), spread: 2.0 }
  design = dice.design_with_settings()
  var simulation = Simulation.new(design), history = List<List<F64>>()

  for tick in 0..90 {
    history.push(part_celsius(simulation))
    for call in dice.calls() { call.make(edit simulation) }
    for at, its in simulation.fan_readings() {
      fan = design.fans[at]
      for celsius in history.last_items(fan.step_down_ticks + 1) {
        expect fan.curves.all(curve => its.target >= curve.speed_at(celsius[curve.part]))
      }

      expect not 0.0 < its.target < fan.running_floor
    }

    _ = simulation.tick(dice.spell_loads(tick))
  }
}

test "a call changes no reading but its fan's target and cause" (seed: u32) {
  var dice = Dice { rng: random.new(seed), spread: 2.0 }
  var simulation = Simulation.new(dice.design_with_settings())

  for tick in 0..30 {
    for call in dice.calls() {
      before = copy simulation
      call.make(edit simulation)
      its = simulation.fan_readings()[call.fan]
      var expected = before.fan_readings()
      expected[call.fan] = FanReading { ..expected[call.fan], target: its.target, cause: its.cause }
      expect simulation.fan_readings() == expected and simulation.noise_dba() == before.noise_dba()
      expect simulation.seconds() == before.seconds() and simulation.balance() == before.balance()
      expect simulation.part_readings() == before.part_readings()
      expect simulation.zone_readings() == before.zone_readings()
      expect simulation.sink_celsius() == before.sink_celsius()
      expect simulation.board_celsius() == before.board_celsius()
      expect [0, 1, 2].all(part => simulation.warming_by(part) == before.warming_by(part))
    }

    _ = simulation.tick(dice.spell_loads(tick))
  }
}
