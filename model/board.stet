// Conducts heat along the board, which is one layer of square cells. Each temperature here is a
// rise over the room's, in kelvins.

import math
import ./fading { unless_faded }
import ./units { Fraction, Millimeters }

pub type CellCount = Int where 1 <= it <= 1_000_000
pub type CellPosition = Int where 0 <= it < 1_000_000

// A rectangle of cells, given by its first column and row.
pub data Area { column: CellPosition, row: CellPosition, columns: CellCount, rows: CellCount }

pub data Board {
  columns: CellCount,
  rows: CellCount,
  // The side of one square cell.
  cell_mm: Millimeters,
  // The thickness of the FR-4, without its copper.
  laminate_mm: Millimeters,
  // The thickness of all the copper layers together. One ounce is 0.035 mm.
  copper_mm: Millimeters,
  // How much of each cell is copper, averaged over the layers, row by row.
  coverage: List<Fraction>,
}

pub fn Area.cell_count(self) -> Int { @columns * @rows }

pub fn Board.area(self) -> Area { Area { column: 0, row: 0, columns: @columns, rows: @rows } }

// Says that the area's last column and row are the board's own.
pub spec fn lies_on(area: Area, board: Board) -> Bool {
  area.column + area.columns - 1 < board.columns and area.row + area.rows - 1 < board.rows
}

pub fn Board.has(self, area: Area) -> Bool {
  claim result == lies_on(area, self)

  area.column + area.columns <= @columns and area.row + area.rows <= @rows
}

pub fn Board.cell_square_meters(self) -> F64 { @cell_mm * @cell_mm * 1e-6 }

// Conductivities are in W/(m K), and heat capacities in J/(m^3 K).
const copper_conductivity = 390.0
const copper_heat_capacity = 3.45e6
const laminate_conductivity = 0.3
const laminate_heat_capacity = 2.0e6

// Returns the W/K from one side of a cell to the other, which is the same for any size of square.
fn Board.conductance_across(self, coverage: Fraction) -> F64 {
  (copper_conductivity * @copper_mm * coverage + laminate_conductivity * @laminate_mm) * 1e-3
}

fn Board.cell_capacity(self, coverage: Fraction) -> F64 {
  per_area = copper_heat_capacity * @copper_mm * coverage + laminate_heat_capacity * @laminate_mm
  per_area * 1e-3 * @cell_square_meters()
}

// Returns the W/K between the centers of two cells. Heat crosses half of each in turn, so a gap in
// the copper blocks it even beside a full plane.
fn Board.link(self, from: Int, to: Int) -> F64 {
  proved require 0 <= from < to < @coverage.size

  a = @conductance_across(@coverage[from])
  b = @conductance_across(@coverage[to])
  2.0 * a * b / (a + b)
}

// Something at one temperature that touches each cell of an area, such as a part or a stream of
// air.
pub data Contact {
  area: Area,
  // The W/K to each cell.
  conductance: F64,
  rise: F64 = 0.0,
}

// A board as heat capacities and conductances. Each list has an item for each cell, row by row.
pub type Grid {
  columns: CellCount,
  rows: CellCount,
  capacities: List<F64>,
  // How far a joule moves each cell, along with whatever it's laden with.
  kelvins_per_joule: List<F64>,
  // The W/K to the next cell in the row, and in the column. Both are zero at the board's edge.
  east: List<F64>,
  south: List<F64>,
}
  claim @capacities.size == @columns * @rows
  claim @kelvins_per_joule.size == @east.size == @south.size == @columns * @rows

pub spec fn Grid.cell_count(self) -> Int { @columns * @rows }

pub spec fn Grid.is_for(self, board: Board) -> Bool {
  @columns == board.columns and @rows == board.rows
}

pub spec fn Grid.has(self, area: Area) -> Bool {
  area.column + area.columns <= @columns and area.row + area.rows <= @rows
}

pub fn Grid.new(board: Board) -> Grid {
  require board.coverage.size == board.area().cell_count()

  claim result.is_for(board)

  (columns, count) = (board.columns, board.coverage.size)
  capacities = board.coverage.map(coverage => board.cell_capacity(coverage))
  Grid {
    columns,
    rows: board.rows,
    kelvins_per_joule: capacities.map(capacity => 1.0 / capacity),
    capacities,
    east: List.filled_by(count, at => if (at + 1) % columns == 0 {
      0.0
    } else {
      board.link(at, at + 1)
    }),
    south: List.filled_by(count, at => if at + columns >= count {
      0.0
    } else {
      board.link(at, at + columns)
    }),
  }
}

// Makes each cell of an area move as if it held `capacity` more. The heat which that takes up is
// the caller's to count, and isn't in `stored_joules`.
pub fn Grid.lade(edit self, area: Area, capacity: F64) {
  proved require @has(area)

  for row in area.row..area.row + area.rows {
    start = row * @columns + area.column
    for at in start..start + area.columns {
      @kelvins_per_joule[at] = 1.0 / (1.0 / @kelvins_per_joule[at] + capacity)
    }
  }
}

pub fn Grid.stored_joules(self, rises: [F64]) -> F64 {
  proved require rises.size == @cell_count()

  math.sum_of_pairs(rises, @capacities, (rise, capacity) => rise * capacity)
}

pub simd fn Grid.total_rise(self, rises: [F64], area: Area) -> F64 {
  proved require rises.size == @cell_count() and @has(area)

  var total = 0.0
  for row in area.row..area.row + area.rows {
    start = row * @columns + area.column
    total += math.sum(rises[start..start + area.columns])
  }

  total
}

// Returns the shortest time constant of any cell, in seconds. A longer step would take more heat
// from that cell than it has.
pub fn Grid.time_constant(self, contacts: [Contact]) -> F64 {
  proved require every contact in contacts { @has(contact.area) }

  var conductances = List.filled_by(@east.size, at => {
    west = if at >= 1 { @east[at - 1] } else { 0.0 }
    north = if at >= @columns { @south[at - @columns] } else { 0.0 }
    @east[at] + @south[at] + west + north
  })

  for contact in contacts {
    area = contact.area
    for row in area.row..area.row + area.rows {
      start = row * @columns + area.column
      for at in start..start + area.columns { conductances[at] += contact.conductance }
    }
  }

  var shortest = F64.infinity()
  for at, conductance in conductances {
    shortest = min(shortest, 1.0 / (conductance * @kelvins_per_joule[at]))
  }

  shortest
}

// Lets heat flow between the cells, and to and from the contacts, for one step of at most
// `time_constant`. It finishes a row at a time, so that the board goes through the cache only once.
//
// Each cell also has `to_room` W/K to the room. That could be one more contact, but each contact
// costs a pass over its cells, and the room touches them all. So it's folded into the last pass.
pub simd fn Grid.conduct(
  self,
  edit rises: [F64],
  contacts: [Contact],
  seconds: F64,
  to_room: F64 = 0.0,
) {
  proved require rises.size == @cell_count() and every contact in contacts { @has(contact.area) }

  var gains = List.filled(@columns, 0.0), from_north = List.filled(@columns, 0.0)
  for row in 0..@rows {
    (start, end) = (row * @columns, (row + 1) * @columns)
    below = if row + 1 < @rows { end } else { start }
    flow_south(
      rises[start..end],
      rises[below..below + @columns],
      @south[start..end],
      edit from_north,
      edit gains,
    )
    flow_along(rises[start..end], @east[start..end], edit gains)

    for contact in contacts {
      area = contact.area
      if not area.row <= row < area.row + area.rows { continue }
      (first, last) = (area.column, area.column + area.columns)
      flow_from(contact, rises[start + first..start + last], edit gains[first..last])
    }

    absorb(edit rises[start..end], gains, @kelvins_per_joule[start..end], seconds, to_room)
  }
}

// Starts a row's gains, in watts. The row above has already changed, so what it sent is remembered
// in `from_north`, which is then replaced with what this row sends on.
inline fn flow_south(
  row: [F64],
  below: [F64],
  south: [F64],
  edit from_north: [F64],
  edit gains: [F64],
) {
  require below.size == row.size, south.size == row.size
  require from_north.size == row.size, gains.size == row.size

  for at in 0..row.size {
    watts = south[at] * (row[at] - below[at])
    gains[at] = from_north[at] - watts
    from_north[at] = watts
  }
}

inline fn flow_along(row: [F64], east: [F64], edit gains: [F64]) {
  require east.size == row.size, gains.size == row.size

  if row.size < 2 { return }
  last = row.size - 1
  gains[0] += east[0] * (row[1] - row[0])
  for at in 1..last {
    gains[at] += east[at - 1] * (row[at - 1] - row[at]) + east[at] * (row[at + 1] - row[at])
  }

  gains[last] += east[last - 1] * (row[last - 1] - row[last])
}

inline fn flow_from(contact: Contact, row: [F64], edit gains: [F64]) {
  require gains.size == row.size

  for at in 0..row.size { gains[at] += contact.conductance * (contact.rise - row[at]) }
}

inline fn absorb(
  edit row: [F64],
  gains: [F64],
  kelvins_per_joule: [F64],
  seconds: F64,
  to_room: F64,
) {
  require gains.size == row.size, kelvins_per_joule.size == row.size

  for at in 0..row.size {
    watts = gains[at] - to_room * row[at]
    row[at] = unless_faded(row[at] + watts * seconds * kelvins_per_joule[at])
  }
}
