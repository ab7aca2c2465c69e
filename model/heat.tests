import ./design { Fins, Sink, Sweep }
import ./samples { bare_part, cell, fixed_fan, mounted_part, passive_sink, strip, tunnel }
import ./subnormals { expect_no_subnormal }

fn heat_after(design: Design, watts: [Watts], ticks: Int) -> Heat {
  network = Network.new(design)
  var heat = network.cold()
  moving_air = Cooling.new(design, design.fans.map(fan => fan.min_speed))
  for _ in 0..ticks { network.run_tick(edit heat, watts, moving_air) }
  heat
}

test "a bare part settles at its power times the resistances to the room" {
  design = Design { ..strip(1), still_film: 500.0, parts: [bare_part(0)] }
  heat = heat_after(design, [3.0], 400)
  expect heat.cells[0].is_near(30.0, 1e-6) and heat.parts[0].is_near(36.0, 1e-6)
}

test "a part warms its neighbor through the sink that they share" {
  design = Design { ..strip(1), parts: [mounted_part(0), mounted_part(0)], sinks: [passive_sink] }
  heat = heat_after(design, [10.0, 0.0], 200)
  expect heat.parts[0].is_near(25.0, 1e-6) and heat.parts[1].is_near(20.0, 1e-6)
}

test "a part on a very heavy sink warms along an exponential, whatever the tick" {
  ticks = each(1, 7, 100)
  part = Part { ..mounted_part(0), heat_capacity: 10.0 }
  sink = Sink { ..passive_sink, heat_capacity: 1e9 }
  design = Design { ..strip(1), tick_seconds: 5.0 / F64(ticks), parts: [part], sinks: [sink] }
  expect heat_after(design, [100.0], ticks).parts[0].is_near(50.0 * (1.0 - (-1.0).exp()), 0.1)
}

test "an insulated board stores all that it's given" {
  design = Design { ..strip(4), parts: [bare_part(1)] }
  heat = heat_after(design, [2.0], 30)
  expect Network.new(design).stored_joules(heat).is_near(60.0, 1e-9)
  expect heat.joules_carried_away == 0.0
}

test "a nearly weightless part needs no extra steps, and doesn't overshoot" {
  design = Design {
    ..strip(1),
    still_film: 500.0,
    parts: [Part { ..bare_part(0), heat_capacity: 1e-9 }],
  }

  expect Network.new(design).steps_per_tick == 20
  expect 35.99 < heat_after(design, [3.0], 60).parts[0] <= 36.0
}

test "a light sink gets shorter steps, until they're absurd" {
  var design = Design { ..strip(1), parts: [mounted_part(0)], sinks: [passive_sink] }
  design.sinks[0].heat_capacity = 0.025
  expect Network.new(design).steps_per_tick == 112
  design.sinks[0].heat_capacity = 1e-6
  expect Network.new(design) fails :too_stiff
}

test "no step is longer than 50 ms" {
  (tick_seconds, steps) = each((1e-6, 1), (0.05, 1), (0.05001, 2), (3600.0, 72_000))
  expect Network.new(Design { ..strip(1), tick_seconds }).steps_per_tick == steps
}

test "the steps allow for all that a sink touches, with its fan at top speed" {
  // The fan is set to rest. At top speed the sink would have 1 + 2 + 2 + 2 W/K, which is 10 ms.
  var design = tunnel(fixed_fan(0.0))
  design.parts[1] = mounted_part(0)
  fins = Fins { zone: 0, conductance: 2.0, rated_cfm: 4.0 }
  design.sinks[0] = Sink { heat_capacity: 0.07, still_conductance: 1.0, fins }
  expect Network.new(design).steps_per_tick == 112
}

test "the steps allow for all that a cell touches, with its fan at top speed" {
  // The cell has 10 W/K to each of the room, the air and a part, which is 14.5 ms.
  var design = Design { ..tunnel(fixed_fan(0.0)), still_film: 50_000.0 }
  design.zones[0].sweep = Sweep { area: cell(0), film: 100_000.0, rated_cfm: 4.0 }
  design.parts[0].board_resistance = 0.1
  expect Network.new(design).steps_per_tick == 77
}

// How much 10 W warms 4 CFM of air.
const air_rise = 10.0 / (1200.0 * 4.0 * 0.00047194745)

test "a part warms the one downstream of it, and not the one upstream" {
  downwind = heat_after(tunnel(fixed_fan(1.0)), [10.0, 0.0], 200)
  expect downwind.parts[0].is_near(air_rise + 15.0, 1e-6)
    and downwind.parts[1].is_near(air_rise, 1e-6)

  upwind = heat_after(tunnel(fixed_fan(1.0)), [0.0, 10.0], 200)
  expect upwind.parts[0].is_near(0.0, 1e-6) and upwind.parts[1].is_near(air_rise + 15.0, 1e-6)
}

test "at half speed the air warms twice as much, and the fins work less well" {
  heat = heat_after(tunnel(fixed_fan(0.5)), [10.0, 0.0], 300)
  expect heat.sinks[0].is_near(2.0 * air_rise + 10.0 * 1.7411011, 1e-5)
}

test "a fan at rest carries nothing away" {
  expect heat_after(tunnel(fixed_fan(0.0)), [10.0, 0.0], 20).joules_carried_away == 0.0
}

test "air takes a bare part's heat from the board, and brings it to a sink downstream" {
  var design = tunnel(fixed_fan(1.0))
  design.parts[0] = bare_part(0)
  design.zones[0].sweep = Sweep { area: cell(0), film: 5000.0, rated_cfm: 4.0 }
  heat = heat_after(design, [10.0, 0.0], 300)
  expect heat.cells[0].is_near(air_rise + 20.0, 1e-6) and heat.parts[1].is_near(air_rise, 1e-6)
}

// Its heat fades by a factor of e in about half a second.
fn quick_to_cool() -> Design {
  Design { ..strip(1), still_film: 5000.0, parts: [Part { ..bare_part(0), heat_capacity: 0.1 }] }
}

test "with no load, the last of the heat goes, and doesn't linger as subnormal floats" {
  design = quick_to_cool()
  (network, still_air) = (Network.new(design), Cooling.new(design, []))
  var heat = network.cold()
  network.run_tick(edit heat, [3.0], still_air)
  for _ in 0..200 {
    before = heat.parts[0]
    network.run_tick(edit heat, [0.0], still_air)
    expect heat.peaks == [before]
  }

  expect heat.parts == [0.0]
    and heat.cells == [0.0]
    and heat.joules_carried_away.is_near(3.0, 1e-12)
}

test "a load that has died away to almost nothing leaves no subnormal floats" {
  // This is where a load ends up if it's multiplied by 0.9 in every tick.
  heat = heat_after(quick_to_cool(), [2.5e-323], 10)
  expect_no_subnormal(heat.cells + heat.parts + heat.sinks + heat.zones)
}

test "the least load warms the board, and what's left when it fades is counted as carried away" {
  design = quick_to_cool()
  (network, still_air) = (Network.new(design), Cooling.new(design, []))
  var heat = heat_after(design, [3e-100], 1)
  expect network.stored_joules(heat) > 1e-100

  network.run_tick(edit heat, [each(0.0, 1e-200)], still_air)
  expect network.stored_joules(heat) == 0.0 and heat.joules_carried_away.is_near(3e-100, 1e-112)
}
