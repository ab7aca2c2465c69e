// Pins the figures for the limits that README.md warns of. Each is accepted, and isn't a fault to
// be mended in passing.

import /boardheat { Event, Simulation }
import /model/board { Board }
import /model/design { Design, Mount, Part }
import /model/samples { cell }
import /model/throttle { Throttle }
import /model/units { Celsius, JoulesPerKelvin, KelvinsPerWatt, TickSeconds }
import ./worked_designs { bench, cooled_processor }

// README.md's first example in C.
fn bare_chip(tick_seconds: TickSeconds = 0.1, release_celsius: Celsius = 75.0) -> Design {
  throttle = Throttle { trip_celsius: 90.0, release_celsius, release_ticks: 20, limit_watts: 1.0 }
  Design {
    room_celsius: 25.0,
    tick_seconds,
    still_film: 8.0,
    board: Board { ..bench([]).board, columns: 2, rows: 2, coverage: [0.9, 0.9, 0.5, 0.5] },
    parts: [Part { footprint: cell(0), heat_capacity: 2.0, board_resistance: 4.0, throttle }],
  }
}

// Gives the one part a steady load, and returns the events.
fn run_steadily(edit simulation: Simulation, watts: F64, ticks: Int) -> List<Event> {
  var events = List<Event>()
  for _ in 0..ticks { events.extend(simulation.tick([watts])) }
  events
}

test "a tick of 50 s lets a chip run 25 C past its trip" {
  var simulation = Simulation.new(bare_chip(tick_seconds: 50.0))
  expect simulation.tick([5.0]).is_empty()
  expect simulation.tick([5.0]) == [Event { seconds: 100.0, part: 0, change: :throttled }]
  expect simulation.part_readings()[0].peak_celsius.is_near(115.47, 0.02)
}

test "a tick of 0.1 s throttles a chip just past its trip" {
  var simulation = Simulation.new(bare_chip())
  expect run_steadily(edit simulation, 5.0, ticks: 596).is_empty()
  expect simulation.tick([5.0]).map(event => event.change) == [:throttled]
  expect simulation.part_readings()[0].peak_celsius.is_near(90.01, 0.02)
}

test "a part whose release temperature is at or under the room's never resumes" {
  var simulation = Simulation.new(bare_chip(release_celsius: each(0.0, 25.0)))
  expect run_steadily(edit simulation, 5.0, ticks: 1500)
    == [Event { seconds: 597.0 * 0.1, part: 0, change: :throttled }]

  expect run_steadily(edit simulation, 0.0, ticks: 36_000).is_empty()
  chip = simulation.part_readings()[0]
  expect chip.celsius.is_near(25.0, 0.02) and chip.is_throttled

  _ = simulation.tick([5.0])
  expect simulation.part_readings()[0].watts == 1.0
}

test "a fan that spins down for the whole of a long tick leaves a part over 30 C too cool" {
  (ticks_per_minute, last_celsius) = each((1, 106.71), (6000, 138.44))
  var design = Design { ..cooled_processor(0.0), tick_seconds: 60.0 / F64(ticks_per_minute) }
  design.fans[0].spin_down_seconds = 60.0
  design.parts[0] = Part { ..design.parts[0], heat_capacity: 2.86, is_traced: false }
  design.sinks[0].heat_capacity = 50.0
  var simulation = Simulation.new(design)

  simulation.set_fan_manual(0, 1.0)
  _ = run_steadily(edit simulation, 200.0, ticks: 20 * ticks_per_minute)
  expect simulation.part_readings()[0].celsius.is_near(82.04, 0.02)

  simulation.set_fan_manual(0, 0.0)
  _ = run_steadily(edit simulation, 200.0, ticks: ticks_per_minute)
  expect simulation.part_readings()[0].celsius.is_near(last_celsius, 0.02)
}

test "a cell beside a burst reads no movement after one tick, and shorter ticks show it" {
  (ticks, part_celsius, cell_celsius) = each((1, 25.0, 25.0), (100, 27.88, 27.91))
  var simulation = Simulation.new(Design {
    room_celsius: 25.0,
    tick_seconds: 0.02 / F64(ticks),
    still_film: 8.0,
    board: Board { ..bench([]).board, columns: 2, cell_mm: 1.0, coverage: [0.5, 0.5] },
    parts: [
      Part { footprint: cell(0), heat_capacity: 1e-4, board_resistance: 10.0 },
      Part { footprint: cell(1), heat_capacity: 1e-6, board_resistance: 100.0 },
    ],
  })

  for _ in 0..ticks { _ = simulation.tick([7.0, 0.0]) }
  expect simulation.part_readings()[1].celsius.is_near(part_celsius, 0.02)
  expect simulation.board_celsius()[1].is_near(cell_celsius, 0.02)
}

fn mounted_on(sink_capacity: JoulesPerKelvin, resistance: KelvinsPerWatt) -> Design {
  var design = cooled_processor(0.0)
  design.sinks[0].heat_capacity = sink_capacity
  design.parts[0].mount = Mount { sink: 0, resistance }
  design
}

test "a near-perfect mount takes thousands of steps a tick" {
  expect Simulation.new(mounted_on(15.0, resistance: 0.1)).steps_per_tick() == 2
  expect Simulation.new(mounted_on(15.0, resistance: 1e-6)).steps_per_tick() == 7408
}

test "a near-perfect mount on a light sink is too stiff, but a repeated zone is reported first" {
  var design = mounted_on(1.0, resistance: 1e-6)
  expect Simulation.new(design) fails :too_stiff
  design.paths[0].zones = [0, 0]
  expect Simulation.new(design) fails :path_repeats_zone(0)
}
