import math { pi }
import random
import ./samples { cell }

// With full coverage, a cell has 0.0396 W/K and 0.4345 J/K.
fn board_of(columns: CellCount, coverage: [Fraction]) -> Board {
  Board {
    columns,
    rows: coverage.size / columns,
    cell_mm: 10.0,
    laminate_mm: 2.0,
    copper_mm: 0.1,
    coverage,
  }
}

test "a cell holds and passes what its copper and laminate do" {
  grid = Grid.new(board_of(2, [1.0, 1.0]))
  var rises = [10.0, 0.0]
  expect grid.stored_joules(rises).is_near(4.345, 1e-12)
  expect grid.time_constant([]).is_near(0.4345 / 0.0396, 1e-9)

  grid.conduct(edit rises, [], 1.0)
  expect rises[1].is_near(0.396 / 0.4345, 1e-12)
}

test "a gap in the copper holds heat back" {
  var solid = [10.0, 0.0], split = [10.0, 0.0]
  Grid.new(board_of(2, [1.0, 1.0])).conduct(edit solid, [], 1.0)
  Grid.new(board_of(2, [1.0, 0.0])).conduct(edit split, [], 1.0)
  expect 0.0 < split[1] < solid[1] / 25.0
}

test "heat doesn't wrap around from one row's end to the next row's start" {
  var rises = [0.0, 0.0, 10.0, 0.0, 0.0, 0.0]
  Grid.new(board_of(3, List.filled(6, 1.0))).conduct(edit rises, [], 1.0)
  expect rises.map(rise => rise > 0.0) == [false, true, true, false, false, true]
}

test "a contact warms just the cells that it touches" {
  grid = Grid.new(board_of(3, List.filled(6, 1.0)))
  var rises = [0.0; 6]
  grid.conduct(edit rises, [Contact { area: cell(1, 1), conductance: 0.1, rise: 20.0 }], 1.0)
  expect grid.stored_joules(rises).is_near(2.0, 1e-12)
  expect grid.total_rise(rises, cell(1, 1)) == rises.sum()
}

test "a wave of heat fades at the rate that the heat equation gives" {
  grid = Grid.new(board_of(each(1, 40), List.filled(40, 1.0)))
  var rises = List.filled_by(40, at => (pi * (F64(at) + 0.5) / 40.0).cos())
  first = rises[0]
  for _ in 0..1000 { grid.conduct(edit rises, [], 1.0) }

  diffusivity = 0.0396 / 4345.0
  expect (rises[0] / first).is_near((-diffusivity * (pi / 0.4).powi(2) * 1000.0).exp(), 0.001)
}

test "the longest step loses no heat, and makes no new hottest or coldest cell" (seed: u32) {
  var rng = random.new(seed)
  (columns, rows) = (1 + rng.below(9), 2 + rng.below(8))
  grid = Grid.new(board_of(columns, List.filled_by(columns * rows, _ => rng.float())))
  var rises = List.filled_by(columns * rows, _ => if rng.chance(0.5) { 50.0 } else { 0.0 })
  before = grid.stored_joules(rises)

  grid.conduct(edit rises, [], grid.time_constant([]))
  expect grid.stored_joules(rises).is_near(before, 1e-10)
  expect rises.all(rise => -1e-12 <= rise <= 50.0 + 1e-12)
}
