test "a step's mean is the mean of its exponential, however light or heavy the part" {
  length = each(1e-27, 1e-12, 0.99e-4, 1e-4, 0.01, 1.0, 40.0)
  slices = List.filled_by(1000, at => Response.new(length * (F64(at) + 0.5) / 1000.0).by_the_end)
  expect (Response.new(length).on_average / (slices.sum() / 1000.0)).is_near(1.0, 1e-5)
}

expect Response.new(1.0).by_the_end.is_near(0.63212056, 1e-8)
expect Response.new(1e14).by_the_end == 1.0
