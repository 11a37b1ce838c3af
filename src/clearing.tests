const any_size = Shape { min_radius: 1, max_radius: 40_000, tolerance: 0 }

test "a circle goes by a disc that's no larger, and has over half its area" {
  for radius in 1..=40_000 {
    expect radius * radius / 2 < 1 << disc_for(radius) <= radius * radius
  }
}

test "the quick clutter is the exact one, for every radius that a batch can have" {
  clearing = Clearing(any_size, squared => 7 + u32(squared).bit_width())
  tolerance = each(0, 150, 5000)
  for radius in 1..=16_382 {
    exact = clearing.clutter_on_rim(radius, tolerance)
    expect (F64(clearing.quick_clutter(i32(radius), tolerance)) - exact).abs() <= 1e-6 * exact
  }
}
