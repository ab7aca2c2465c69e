import ./samples { bare_part, cell, fixed_fan, mounted_part, passive_sink, ramp, strip }

test "there has to be a coverage for each cell" {
  var design = strip(3)
  design.check()
  design.board.rows = 2
  expect design.check() fails :wrong_coverage_size
}

test "a part may reach the board's edge, but not cross it" {
  var design = Design { ..strip(3), parts: [bare_part(0), bare_part(2)] }
  design.check()
  design.parts[1].footprint = each(cell(3), cell(0, 1), Area { ..cell(2), columns: 2 })
  expect design.check() fails :part_off_board(1)
}

test "a part's sink has to exist" {
  design = Design { ..strip(1), parts: [mounted_part(0), mounted_part(1)], sinks: [passive_sink] }
  expect design.check() fails :part_has_unknown_sink(1)
}

test "a fan's curves have to be in order, and for parts that exist" {
  var design = Design { ..strip(1), parts: [bare_part(0)], fans: [fixed_fan(0.5), fixed_fan(0.5)] }
  design.fans[1].curves = [ramp(0, 40.0, 80.0), ramp(1, 40.0, 80.0)]
  expect design.check() fails :fan_has_unknown_part(1)
  design.fans[1].curves = [ramp(0, 40.0, 80.0), ramp(0, 80.0, 40.0)]
  expect design.check() fails :fan_has_bad_curve(1)
}
