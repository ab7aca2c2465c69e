import ./samples { bare_part, cell, fixed_fan, mounted_part, passive_sink, ramp, strip, tunnel }

test "there has to be a coverage for each cell" {
  var design = strip(3)
  design.check()
  design.board.rows = 2
  expect design.check() fails :wrong_coverage_size
}

test "a part may reach the board's edge, but not cross it" {
  var design = Design { ..strip(3), parts: [bare_part(0), bare_part(2)] }
  design.check()
  design.parts[1].footprint = each(cell(3), cell(0, 1), Area { ..cell(2), columns: 2 })
  expect design.check() fails :part_off_board(1)
}

test "a part's sink has to exist" {
  design = Design { ..strip(1), parts: [mounted_part(0), mounted_part(1)], sinks: [passive_sink] }
  expect design.check() fails :part_has_unknown_sink(1)
}

test "a fan's curves have to be in order, and for parts that exist" {
  var design = Design { ..strip(1), parts: [bare_part(0)], fans: [fixed_fan(0.5), fixed_fan(0.5)] }
  design.fans[1].curves = [ramp(0, 40.0, 80.0), ramp(1, 40.0, 80.0)]
  expect design.check() fails :fan_has_unknown_part(1)
  design.fans[1].curves = [ramp(0, 40.0, 80.0), ramp(0, 80.0, 40.0)]
  expect design.check() fails :fan_has_bad_curve(1)
}

test "the air has to pass through zones that exist, from a fan that does" {
  design = tunnel(fixed_fan(1.0))
  design.check()
  expect Design { ..design, zones: [Zone {}] }.check() fails :sink_has_unknown_zone(1)
  expect Design { ..design, fans: [] }.check() fails :path_has_unknown_fan(0)
  stray = AirPath { fan: 0, share: 1.0, zones: [0, 2] }
  expect Design { ..design, paths: [stray] }.check() fails :path_has_unknown_zone(0)
}

test "a zone can't sweep cells that are off the board" {
  zone = Zone { sweep: Sweep { area: cell(1), film: 20.0, rated_cfm: 10.0 } }
  expect Design { ..strip(1), zones: [Zone {}, zone] }.check() fails :zone_off_board(1)
}

test "a fan's paths can't take more than all of its air" {
  var design = tunnel(fixed_fan(1.0))
  design.paths = [0.34, 0.56, 0.1].map(share => AirPath { fan: 0, share, zones: [0] })
  design.check()
  design.paths[2].share = each(0.11, 0.100000002)
  expect design.check() fails :fan_oversubscribed(0)
}

test "each fan has all of its own air to share out" {
  var design = Design { ..tunnel(fixed_fan(1.0)), fans: [fixed_fan(1.0), fixed_fan(1.0)] }
  design.paths.push(AirPath { fan: 1, share: 1.0, zones: [0] })
  design.check()
  design.paths.push(AirPath { fan: 1, share: 0.5, zones: [] })
  expect design.check() fails :fan_oversubscribed(1)
}

test "a part may release at its trip temperature, but not above it" {
  throttle = Throttle {
    trip_celsius: 90.0,
    release_celsius: 90.0,
    release_ticks: 1,
    limit_watts: 0.0,
  }

  var design = Design { ..strip(1), parts: [Part { ..bare_part(0), throttle }] }
  design.check()
  design.parts[0].throttle = Throttle { ..throttle, release_celsius: 90.1 }
  expect design.check() fails :part_releases_above_trip(0)
}
