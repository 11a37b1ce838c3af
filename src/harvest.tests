import random
import ./geometry { Point }
import ./helpers { any_small_shape }
import ./plain

// The search's other tests only see the best few rings. This follows every ring of a plot.
test "each ring is a lead, under its ceiling, unless that's no higher than the floor" (seed: u64) {
  set_time_limit(120s)
  var rng = random.new(seed)
  shape = any_small_shape(edit rng)
  width = rng.between(2, 4) * shape.max_radius
  points =
    List.filled_by(rng.between(20, 120), _ => Point { x: rng.below(width), y: rng.below(width) })
  grid = Grid(points, shape.max_radius)
  anchors = List.filled_by(4, index => {
    Anchor { index, position: points[index], proposals: 150, first_turn: 150 * u64(index) }
  })

  min_holes = rng.between(4, 7)
  full = of_plot(grid, anchors, shape, min_holes, seed, Int.max_value())
  for anchor in anchors {
    for circle in proposal.try_each(grid, anchor, shape, seed).0 {
      ring = plain.rate(points, circle, shape) else continue
      if ring.count < min_holes { continue }
      expect full.leads.any(lead => lead.circle == circle and ring.score <= F64(lead.ceiling))
    }
  }

  best = of_plot(grid, anchors, shape, min_holes, seed, rng.below(20))
  expect best.leads.sorted_by(lead => lead.turn)
    == full.leads.filter(lead => lead.ceiling > best.floor).sorted_by(lead => lead.turn)
}
