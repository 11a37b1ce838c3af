import ./helpers { plain_count }

test "each proposal's count is that of a plain scan of the whole site" (shape: Shape, seed: u64) {
  var rng = random.new(seed)
  width = 5 * shape.max_radius
  points = List.filled_by(100, _ => Point { x: rng.below(width), y: -rng.below(width) })
  patch = patch_for(Grid(points, shape.max_radius), points[0], shape)
  for _ in 0..20 {
    circle = propose(patch, shape, edit rng) else continue
    expect patch.count_on_rim(circle, shape.tolerance)
      == plain_count(points, circle, shape.tolerance)
  }
}
