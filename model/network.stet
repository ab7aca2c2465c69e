// Turns a design into heat capacities and conductances, and chooses the length of a step. It also
// turns the rises that come out back into temperatures.

part of heat

// Longer steps would blur how the sinks and the cells follow the loads.
const longest_step_seconds = 0.05
const shortest_step_seconds = 1e-6

// With a step of a whole time constant, a checkerboard of hot and cold cells would never fade.
const step_per_time_constant = 0.9

// A design as heat capacities and conductances.
pub type Network {
  pub readonly design: Design,
  grid: Grid,
  // The W/K straight to the room, from any one cell and from each sink.
  cell_to_room: F64,
  sinks_to_room: List<F64>,
  pub readonly steps_per_tick: Int,
  step_seconds: F64,
  responses: List<Response>,
  // Each part's `total_conductance`.
  part_conductances: List<F64>,
  // Each sink's heat capacity, with the shares of its parts that follow it within a step.
  laden_sink_capacities: List<F64>,
}
  claim @responses.size == @part_conductances.size == @design.parts.size
  claim @sinks_to_room.size == @laden_sink_capacities.size == @design.sinks.size
  claim @design.fits() and @grid.is_for(@design.board)

// Says that a stable step would be under a microsecond.
pub spec fn is_too_stiff(design: Design) -> Bool {
  require design.fits()

  not (0.9 * shortest_time_constant(design, Grid.new(design.board)) >= 1e-6)
}

pub fn Network.new(design: Design) -> Network fails BadDesign {
  proved require design.fits()

  claim if is_too_stiff(design) { fails :too_stiff } else { succeeds }
  claim if succeeds { result.steps_per_tick >= 1 }

  var grid = Grid.new(design.board)
  stable_seconds = step_per_time_constant * shortest_time_constant(design, grid)
  if not (stable_seconds >= shortest_step_seconds) { fail :too_stiff }
  steps = (design.tick_seconds / min(stable_seconds, longest_step_seconds)).ceil()
  step_seconds = design.tick_seconds / steps
  responses = design.parts.map(part => {
    Response.new(step_seconds * total_conductance(part) / part.heat_capacity)
  })

  // A part follows its cells and its sink in proportion to its conductance to each.
  var laden_sink_capacities = design.sinks.map(sink => F64(sink.heat_capacity))
  for at, part in design.parts {
    per_conductance = responses[at].on_average * part.heat_capacity / total_conductance(part)
    grid.lade(part.footprint, per_conductance * footprint_contact(part).conductance)
    if part.mount is some(mount) {
      laden_sink_capacities[mount.sink] += per_conductance / mount.resistance
    }
  }

  Network {
    design,
    grid,
    cell_to_room: cell_to_room(design),
    sinks_to_room: design.sinks.map(sink => F64(sink.still_conductance)),
    steps_per_tick: steps.to_int() else never,
    step_seconds,
    responses,
    part_conductances: design.parts.map(total_conductance),
    laden_sink_capacities,
  }
}

// Returns the W/K from a part to its cells and its sink together.
fn total_conductance(part: Part) -> F64 {
  1.0 / part.board_resistance + if part.mount is some(mount) { 1.0 / mount.resistance } else { 0.0 }
}

fn cell_to_room(design: Design) -> F64 {
  both_faces = 2.0 * design.board.cell_square_meters()
  design.still_film * both_faces
}

// Heat moves fastest with every fan at top speed.
fn shortest_time_constant(design: Design, grid: Grid) -> F64 {
  proved require design.fits() and grid.is_for(design.board)

  fastest = Cooling.new(design, List.filled(design.fans.size, 1.0))
  room = Contact { area: design.board.area(), conductance: cell_to_room(design) }
  var contacts = fastest.swept_areas.map(swept => swept.contact) + [room]
  var sink_conductances = fastest.fin_conductances
  for at, sink in design.sinks { sink_conductances[at] += sink.still_conductance }
  for part in design.parts {
    contacts.push(footprint_contact(part))
    if part.mount is some(mount) { sink_conductances[mount.sink] += 1.0 / mount.resistance }
  }

  var shortest = grid.time_constant(contacts)
  for at, sink in design.sinks {
    shortest = min(shortest, sink.heat_capacity / sink_conductances[at])
  }

  shortest
}

fn footprint_contact(part: Part, rise: F64 = 0.0) -> Contact {
  conductance = 1.0 / (part.board_resistance * F64(part.footprint.cell_count()))
  Contact { area: part.footprint, conductance, rise }
}

// Returns the temperature that a rise stands for. Rounding among the smallest floats can leave a
// rise just under zero, which would show in a room at 0 C. One that's any lower would be a bug, and
// isn't hidden.
pub fn Network.celsius(self, rise: F64) -> F64 {
  spec room = @design.room_celsius

  claim if -1e-300 < rise < 0.0 { result == room } else { identical(result, room + rise) }

  if -1e-300 < rise < 0.0 { @design.room_celsius } else { @design.room_celsius + rise }
}

pub fn Network.all_celsius(self, rises: [F64]) -> List<F64> {
  claim result.size == rises.size
  claim every at, rise in rises { identical(result[at], @celsius(rise)) }

  rises.map(rise => @celsius(rise))
}

pub proof fn higher_is_hotter(network: Network, low: F64, high: F64) {
  claim if low <= high { network.celsius(low) <= network.celsius(high) }
}
