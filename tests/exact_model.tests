// Compares the library with the exact answer for README.md's model. That's the plain model in steps
// of a billionth of a tick, so it has none of the error that comes from the library's steps.

import random
import /boardheat { Simulation }
import /model/air { AirPath }
import /model/design { Design, Fins, Mount, Sink, Zone }
import /model/throttle { Throttle }
import ./plain_model { Model }
import ./random_designs { Dice }
import ./readings { total_change }

// Each node's rise, and then each part's watts.
type State = List<F64>

// What some length of time does to a State. It's linear, so it's enough to know what becomes of a 1
// in each position.
type Wait { outcomes: List<State> }

fn Wait.after(self, state: [F64]) -> State {
  var later = List.filled(state.size, 0.0)
  for from, outcome in @outcomes {
    for to, amount in outcome { later[to] += state[from] * amount }
  }

  later
}

// `waits` go from the shortest to a sixteenth of a tick, and each is twice the one before.
type Exact { model: Model, waits: List<Wait> }

const doublings = 26

// The room has to be at 0 C, and the fans steady at their minimum speeds.
fn Exact.new(design: Design) -> Exact {
  var model = Model.new(design)
  inflows = model.inflows(design.fans.map(fan => F64(fan.min_speed)))
  (links, nodes) = (model.links(inflows), model.room())
  size = nodes + design.parts.size

  var wait = Wait { outcomes: [] }
  for from in 0..size {
    state = List.filled_by(size, at => if at == from { 1.0 } else { 0.0 })
    model.celsius = state[..nodes] + [0.0]
    _ = model.step(state[nodes..], links, inflows, design.tick_seconds / 16.0 / 2.0.powi(doublings))
    wait.outcomes.push(model.celsius[..nodes] + state[nodes..])
  }

  var waits = List<Wait>()
  for _ in 0..doublings {
    wait = Wait { outcomes: wait.outcomes.map(outcome => wait.after(outcome)) }
    waits.push(wait)
  }

  Exact { model: Model.new(design), waits }
}

// Returns the states that a tick passes through. They're closest together at its start, where a
// light part moves fastest.
fn Exact.tick(self, rises: [F64], watts: [F64]) -> List<State> {
  start = rises[..@model.room()] + watts
  var states = [start] + @waits.map(wait => wait.after(start))
  for _ in 1..16 {
    states.push(@waits[doublings - 1].after(states[states.size - 1]))
  }

  states
}

// Returns the furthest that a part's sink, or a cell under it, moved among `states`.
fn Exact.movement(self, states: [State], at: Int) -> F64 {
  part = @model.design.parts[at]
  var nodes = @model.cells_in(part.footprint)
  if part.mount is some(mount) { nodes.push(@model.sink(mount.sink)) }
  nodes.map(node => highest(states, node) - lowest(states, node)).max() else never
}

fn highest(states: [State], node: Int) -> F64 { states.map(state => state[node]).max() else never }
fn lowest(states: [State], node: Int) -> F64 { states.map(state => state[node]).min() else never }

fn Dice.between(edit self, low: F64, high: F64) -> F64 { low * (high / low).pow(@rng.float()) }

// Its parts go from the lightest to heavy, and its sinks and cells from quick to all but still.
fn Dice.steady_design(edit self) -> Design {
  var design = Design { ..@design(), room_celsius: 0.0, tick_seconds: @between(1e-3, 3.0) }
  design.board.cell_mm = @between(1.0, 100.0)
  for edit sink in design.sinks { sink.heat_capacity = @between(0.05, 500.0) }
  for edit part in design.parts {
    part.heat_capacity = @between(if @rng.chance(0.3) { 1e-9 } else { 1e-3 }, 1.0)
    part.throttle = none
  }

  for edit fan in design.fans { (fan.curves, fan.spin_up_seconds) = ([], 0.001) }

  design
}

// Returns it after an idle tick, in which its fans have got up to speed.
fn steady_simulation(design: Design) -> Simulation {
  var simulation = Simulation.new(design)
  _ = simulation.tick([0.0; 3])
  simulation
}

// The rule is 1 C for a movement of 0.5 C a tick. Both are in proportion to the loads, so this
// tests it at every size of load. The rest allows for the exact model's own rounding.
fn allowed_error(movement: F64) -> F64 { 2.0 * movement + 1e-4 }

test "a part's temperature and peak are within 1 C for each 0.5 C that its neighbors move" (
  seed: u32,
) {
  var dice = Dice { rng: random.new(seed), spread: 2.0 }
  design = dice.steady_design()
  exact = Exact.new(design)
  var simulation = steady_simulation(design), now = exact.model.celsius, fastest = [0.0; 3]

  for _ in 0..8 {
    loads = dice.loads()
    _ = simulation.tick(loads)
    states = exact.tick(now, loads)
    now = states[states.size - 1]
    for at, part in simulation.part_readings() {
      fastest[at] = max(fastest[at], exact.movement(states, at))
      expect part.celsius.is_near(now[at], allowed_error(fastest[at]))
      expect part.peak_celsius.is_near(highest(states, at), allowed_error(fastest[at]))
    }
  }
}

test "a part's warming is within 1 C for each 0.5 C that its heat moves the neighbors" (seed: u32) {
  var dice = Dice { rng: random.new(seed), spread: 2.0 }
  (design, source) = (dice.steady_design(), dice.rng.below(3))
  exact = Exact.new(design)
  var simulation = steady_simulation(design), now = exact.model.celsius, fastest = [0.0; 3]

  for _ in 0..8 {
    loads = dice.loads()
    _ = simulation.tick(loads)
    states = exact.tick(now, List.filled_by(3, at => if at == source { loads[at] } else { 0.0 }))
    now = states[states.size - 1]
    its = simulation.warming_by(source) else panic("every part is traced")
    for at, rise in its.parts {
      fastest[at] = max(fastest[at], exact.movement(states, at))
      expect rise.is_near(now[at], allowed_error(fastest[at]))
    }
  }
}

// Air from part 0's sink passes a row of light sinks, of which part 1 is on the last. It goes by
// one long path, or by short ones that each share a zone with the next.
fn Dice.long_path_design(edit self) -> Design {
  var design = Design { ..@steady_design(), tick_seconds: @between(0.01, 0.1) }
  design.board.cell_mm = 20.0
  route: List<Size> = List.filled_by(4 + @rng.below(29), zone => zone)
  design.zones = route.map(_ => Zone {})
  design.sinks = route.map(zone => Sink {
    heat_capacity: @around(0.1),
    still_conductance: 0.0,
    fins: Fins { zone, conductance: @around(2.0), rated_cfm: 1.0 },
  })

  for (part, sink) in [(0, 0), (1, route.size - 1), (2, route.size / 2)] {
    design.parts[part].mount = Mount { sink, resistance: @around(2.0) }
    (design.parts[part].heat_capacity, design.parts[part].board_resistance) = (1e-6, 1e9)
  }

  stride = if @rng.chance(0.5) { route.size } else { 3 }
  design.fans[0].min_speed = 1.0
  design.fans[0].top_cfm = @around(11.0)
  design.paths = []
  for first in 0..route.size - 1 by stride {
    zones = route[first..].first_items(stride + 1)
    design.paths.push(AirPath { fan: 0, share: 1.0 / 11.0, zones })
  }

  design
}

test "a part far down an air path is as accurate as README.md says" (seed: u32) {
  var dice = Dice { rng: random.new(seed), spread: 2.0 }
  (design, spell) = (dice.long_path_design(), 1 + dice.rng.below(30))
  exact = Exact.new(design)
  var simulation = steady_simulation(design), now = exact.model.celsius
  var fastest = 0.0, error = 0.0

  for tick in 0..60 {
    loads = [if tick / spell % 2 == 0 { 30.0 } else { 0.0 }, 0.0, 0.0]
    zones = simulation.zone_readings()
    _ = simulation.tick(loads)

    // The zones can show a change a tick late, so the error is still the last tick's.
    fastest = max(fastest, total_change(zones, simulation.zone_readings()))
    expect error <= allowed_error(fastest)

    states = exact.tick(now, loads)
    now = states[states.size - 1]
    fastest = max(fastest, exact.movement(states, 1))
    part = simulation.part_readings()[1]
    error = max((part.celsius - now[1]).abs(), (part.peak_celsius - highest(states, 1)).abs())
  }
}

test "a burst that takes a part 1% past its trip throttles it, whatever it's on" (seed: u32) {
  var dice = Dice { rng: random.new(seed), spread: 2.0 }
  var design = dice.steady_design()
  part = dice.rng.below(3)
  loads = List.filled_by(3, at => if at == part { dice.around(3.0) } else { 0.0 })
  exact = Exact.new(design)
  design.parts[part].throttle = Throttle {
    trip_celsius: highest(exact.tick(exact.model.celsius, loads), part) / 1.01,
    release_celsius: 0.0,
    release_ticks: 1,
    limit_watts: 0.0,
  }

  var simulation = steady_simulation(design)
  expect simulation.tick(loads).map(event => (event.part, event.change)) == [(part, :throttled)]
}
