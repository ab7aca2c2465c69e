// Compares the library with a plain network of nodes and links, built from the physics that
// README.md describes. It shares no code with the library, and takes just the fan speeds, the watts
// and the number of steps from it.

import random
import /boardheat { FanReading, Simulation }
import /model/board { Area }
import /model/design { Design }
import /model/fans { Fan }
import ./random_designs { Dice }

pub type Link { a: Int, b: Int, conductance: F64 }

// Air that enters the node `to` at the temperature of the node `from`.
pub type Inflow { from: Int, to: Int, watts_per_kelvin: F64 }

// The nodes are the parts, the zones, the sinks, the cells and the room, in that order.
pub data Model { design: Design, celsius: List<F64>, joules_carried_away: F64 = 0.0 }

pub fn Model.new(design: Design) -> Model {
  var model = Model { design, celsius: [] }
  model.celsius = List.filled(model.room() + 1, F64(design.room_celsius))
  model
}

fn Model.zone(self, at: Int) -> Int { @design.parts.size + at }
pub fn Model.sink(self, at: Int) -> Int { @zone(@design.zones.size) + at }
fn Model.cell(self, at: Int) -> Int { @sink(@design.sinks.size) + at }
pub fn Model.room(self) -> Int { @cell(@design.board.coverage.size) }

pub fn Model.cells_in(self, area: Area) -> List<Int> {
  List.filled_by(area.columns * area.rows, at => {
    @cell((area.row + at / area.columns) * @design.board.columns + area.column + at % area.columns)
  })
}

fn Model.face(self) -> F64 { (@design.board.cell_mm / 1000.0).powi(2) }

fn Model.capacities(self) -> List<F64> {
  board = @design.board
  cells = board.coverage.map(copper => {
    @face() * (3450.0 * copper * board.copper_mm + 2000.0 * board.laminate_mm)
  })

  parts = @design.parts.map(part => F64(part.heat_capacity))
  sinks = @design.sinks.map(sink => F64(sink.heat_capacity))
  parts + List.filled(@design.zones.size, 0.0) + sinks + cells
}

pub fn Model.inflows(self, speeds: [F64]) -> List<Inflow> {
  var inflows = List<Inflow>()
  for path in @design.paths {
    cfm = speeds[path.fan] * @design.fans[path.fan].top_cfm * path.share
    var from = @room()
    for zone in path.zones {
      inflows.push(Inflow { from, to: @zone(zone), watts_per_kelvin: cfm * 0.56633693184 })
      from = @zone(zone)
    }
  }

  inflows
}

fn Model.board_links(self) -> List<Link> {
  board = @design.board
  half_resistances = board.coverage.map(copper => {
    0.5 / (0.39 * copper * board.copper_mm + 0.0003 * board.laminate_mm)
  })

  var links = List<Link>()
  for a in 0..board.coverage.size {
    links.push(Link { a: @cell(a), b: @room(), conductance: 2.0 * @face() * @design.still_film })
    for b in 0..a {
      across = (a % board.columns - b % board.columns).abs()
      down = a / board.columns - b / board.columns
      conductance = 1.0 / (half_resistances[a] + half_resistances[b])
      if across + down == 1 { links.push(Link { a: @cell(a), b: @cell(b), conductance }) }
    }
  }

  links
}

pub fn Model.links(self, inflows: [Inflow]) -> List<Link> {
  cfm = List.filled_by(@design.zones.size, at => {
    inflows
      .filter(inflow => inflow.to == @zone(at))
      .sum(inflow => inflow.watts_per_kelvin / 0.56633693184)
  })

  var links = @board_links()
  for a, part in @design.parts {
    cells = @cells_in(part.footprint)
    for b in cells {
      links.push(Link { a, b, conductance: 1.0 / part.board_resistance / F64(cells.size) })
    }

    if part.mount is some(mount) {
      links.push(Link { a, b: @sink(mount.sink), conductance: 1.0 / mount.resistance })
    }
  }

  for at, sink in @design.sinks {
    links.push(Link { a: @sink(at), b: @room(), conductance: sink.still_conductance })
    fins = sink.fins else continue
    conductance = fins.conductance * (cfm[fins.zone] / fins.rated_cfm).pow(0.8)
    links.push(Link { a: @sink(at), b: @zone(fins.zone), conductance })
  }

  for at, zone in @design.zones {
    sweep = zone.sweep else continue
    conductance = @face() * sweep.film * (cfm[at] / sweep.rated_cfm).pow(0.8)
    for b in @cells_in(sweep.area) { links.push(Link { a: @zone(at), b, conductance }) }
  }

  links
}

// Returns each part's peak, which is the higher of where it gets to with and without its neighbors'
// movement.
pub fn Model.step(
  edit self,
  watts: [F64],
  links: [Link],
  inflows: [Inflow],
  seconds: F64,
) -> List<F64> {
  var capacities = @capacities()

  // A part or a zone heads for the weighted mean of its neighbors and the incoming air.
  var weights = List.filled(@celsius.size, 0.0)
  var sums = List.filled_by(weights.size, node => watts.get(node) else 0.0)
  for link in links {
    for (node, other) in [(link.a, link.b), (link.b, link.a)] {
      weights[node] += link.conductance
      sums[node] += link.conductance * @celsius[other]
    }
  }

  // The zones depend on each other, so this goes round until they stop changing.
  var change = 1.0
  while change > 1e-12 {
    change = 0.0
    for node in @zone(0)..@sink(0) {
      incoming = inflows.filter(inflow => inflow.to == node)
      weight = weights[node] + incoming.sum(inflow => inflow.watts_per_kelvin)
      sum = sums[node] + incoming.sum(inflow => inflow.watts_per_kelvin * @celsius[inflow.from])
      settled = if weight == 0.0 { @design.room_celsius } else { sum / weight }
      change = max(change, (settled - @celsius[node]).abs())
      @celsius[node] = settled
    }
  }

  // A part's distance from there fades exponentially, and its links feel the mean of that.
  var means = copy @celsius, followed = List<F64>()
  for node in 0..@zone(0) {
    (goal, time_constant) = (sums[node] / weights[node], capacities[node] / weights[node])
    change_in_step = (@celsius[node] - goal) * (-seconds / time_constant).expm1()
    means[node] = goal - change_in_step * time_constant / seconds
    @celsius[node] += change_in_step
    followed.push(1.0 + (-seconds / time_constant).expm1() * time_constant / seconds)
  }

  held = copy @celsius[..@zone(0)]

  var joules = List.filled(@celsius.size, 0.0)
  for link in links {
    moved = link.conductance * (means[link.a] - means[link.b]) * seconds
    joules[link.a] -= moved
    joules[link.b] += moved
  }

  // A neighbor that moves steadily pulls the part along, and supplies the heat that this takes.
  pulls = links.filter(link => link.a < @zone(0)).map(link => {
    (link.a, link.b, followed[link.a] * link.conductance / weights[link.a])
  })

  for (part, neighbor, share) in pulls { capacities[neighbor] += share * capacities[part] }
  for (part, neighbor, share) in pulls {
    @celsius[part] += share * joules[neighbor] / capacities[neighbor]
  }

  for node in @sink(0)..@room() { @celsius[node] += joules[node] / capacities[node] }

  // The air takes to the room all that the zones were given.
  @joules_carried_away += joules[@room()] + joules[@zone(0)..@sink(0)].sum()
  List.filled_by(held.size, part => max(held[part], @celsius[part]))
}

// A fan goes at a steady rate until it reaches its target, and then stays there.
fn Model.mean_speed(self, fan: Fan, from: F64, to: F64) -> F64 {
  changing = max((to - from) * fan.spin_up_seconds, (from - to) * fan.spin_down_seconds)
  steady = @design.tick_seconds - changing
  (changing * (from + to) / 2.0 + steady * to) / @design.tick_seconds
}

// Runs the tick that `simulation` has just run, and returns each part's peak.
fn Model.tick(edit self, watts: [F64], before: [FanReading], simulation: Simulation) -> List<F64> {
  after = simulation.fan_readings()
  speeds = [0, 1].map(at => @mean_speed(@design.fans[at], before[at].speed, after[at].speed))
  inflows = @inflows(speeds)
  (links, steps) = (@links(inflows), simulation.steps_per_tick())
  var peaks = copy @celsius[..watts.size]
  for _ in 0..steps {
    highs = @step(watts, links, inflows, @design.tick_seconds / F64(steps))
    for at in 0..watts.size { peaks[at] = max(peaks[at], highs[at]) }
  }

  for node in @zone(0)..@sink(0) {
    if inflows.all(inflow => inflow.to != node or inflow.watts_per_kelvin == 0.0) {
      @celsius[node] = @still_celsius(node)
    }
  }

  peaks
}

// Still air reads the mean of what it would be linked to at 1 CFM.
fn Model.still_celsius(self, node: Int) -> F64 {
  var weight = 0.0, sum = 0.0
  for link in @links([Inflow { from: @room(), to: node, watts_per_kelvin: 0.56633693184 }]) {
    if link.a != node and link.b != node { continue }
    weight += link.conductance
    sum += link.conductance * @celsius[if link.a == node { link.b } else { link.a }]
  }

  if weight == 0.0 { @design.room_celsius } else { sum / weight }
}

fn Model.stored_joules(self) -> F64 {
  var joules = 0.0
  for node, capacity in @capacities() {
    joules += capacity * (@celsius[node] - @design.room_celsius)
  }

  joules
}

test "every temperature, and where the heat went, agrees with a plain network's" (seed: u32) {
  var dice = Dice { rng: random.new(seed), spread: 2.0 }
  design = dice.design()
  var simulation = Simulation.new(design), model = Model.new(design)

  for _ in 0..8 {
    before = simulation.fan_readings()
    _ = simulation.tick(dice.loads())
    parts = simulation.part_readings()
    peaks = model.tick(parts.map(part => part.watts), before, simulation)
    for at, part in parts { expect part.peak_celsius.is_near(peaks[at], 1e-8) }

    zones = simulation.zone_readings().map(zone => zone.celsius)
    nodes = parts.map(part => part.celsius)
      + zones
      + simulation.sink_celsius()
      + simulation.board_celsius()
    for node, celsius in nodes { expect celsius.is_near(model.celsius[node], 1e-8) }

    heat = simulation.balance()
    expect heat.stored.is_near(model.stored_joules(), 1e-8)
    expect heat.carried_away.is_near(model.joules_carried_away, 1e-8)
  }
}

test "a part's warming is what a plain network gives with just that part's heat" (seed: u32) {
  var dice = Dice { rng: random.new(seed), spread: 2.0 }
  var design = dice.design()
  source = dice.rng.below(3)
  for at in 0..3 {
    design.parts[at].is_traced = at == source or dice.rng.chance(0.5)
  }

  var simulation = Simulation.new(design), model = Model.new(design)

  for _ in 0..8 {
    before = simulation.fan_readings()
    _ = simulation.tick(dice.loads())
    var watts = [0.0; 3]
    watts[source] = simulation.part_readings()[source].watts
    _ = model.tick(watts, before, simulation)

    its = simulation.warming_by(source) else panic("it's traced")
    for node, rise in its.parts + its.zones + its.sinks + its.cells {
      expect rise.is_near(model.celsius[node] - design.room_celsius, 1e-8)
    }
  }
}
