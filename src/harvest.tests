import random
import ./fit { Shape }
import ./geometry { Circle, Point }
import ./helpers { any_small_shape, ring_of, site_of }
import ./plain

// The search's other tests only see the best few rings. This follows every ring of a plot.
test "each ring is a lead, under its ceiling, unless that's no higher than the floor" (seed: u64) {
  set_time_limit(120s)
  var rng = random.new(seed)
  shape = any_small_shape(edit rng)
  width = rng.between(2, 4) * shape.max_radius
  points =
    List.filled_by(rng.between(20, 120), _ => Point { x: rng.below(width), y: rng.below(width) })
  site = site_of(points)
  anchors = List.filled_by(4, index => {
    Anchor { index, position: points[index], proposals: 150, first_turn: 150 * u64(index) }
  })

  min_holes = rng.between(4, 7)
  setup = Setup(site, shape, min_holes, seed)
  full = of_plot(setup, anchors, Int.max_value())
  for anchor in anchors {
    for circle in proposal.try_each(setup, anchor).0 {
      ring = plain.rate(points, site.dig, circle, shape) else continue
      if ring.count < min_holes { continue }
      expect full.leads.any(lead => lead.circle == circle and ring.score <= F64(lead.ceiling))
    }
  }

  best = of_plot(setup, anchors, rng.below(20))
  expect best.leads.sorted_by(lead => lead.turn)
    == full.leads.filter(lead => lead.ceiling > best.floor).sorted_by(lead => lead.turn)
}

// A palisade, a fence or a cluster of stakes, just outside the ring's surroundings.
fn any_crowd(rim: Circle, edit rng: random.Rng) -> List<Point> {
  (size, distance) = (rng.between(0, 250), rng.between(2 * rim.radius + 10, 9 * rim.radius / 4))
  (x, y) = (rim.center.x, rim.center.y)
  match rng.below(3) {
    0 => ring_of(size, Circle { ..rim, radius: distance })
    1 => List.filled_by(size, i => Point {
      x: x + (i - size / 2) * rim.radius / 125,
      y: y - distance,
    })
    else =>
      List.filled_by(size, _ => Point { x: x + distance + rng.below(900), y: y + rng.below(900) })
  }
}

// This starts from the answer, and knows nothing of how circles are picked out for refitting.
test "a ring that scores 5 is a lead, whatever stands outside its ground" (seed: u64) {
  set_time_limit(120s)
  var rng = random.new(seed)
  max_radius = rng.choice([7500, 7500, rng.between(3000, 25_000)]) else 7500
  radius = rng.between(2 * max_radius / 5, 2 * max_radius / 3)
  shape = Shape { min_radius: max_radius / 4, max_radius, tolerance: radius / rng.between(8, 25) }
  rim = Circle { center: Point { x: rng.below(1 << 30), y: -rng.below(1 << 30) }, radius }
  posts = ring_of(rng.between(7, 12), rim)
  points = posts + any_crowd(rim, edit rng)
  site = site_of(points)
  if (plain.rate(points, site.dig, rim, shape)?.score else 0.0) < 5.0 { return }

  // Even if no draw had to be made again, fifteen triples would be of the ring's posts, on average.
  proposals = 15 * points.size.pow(2) / (posts.size * (posts.size - 1) * (posts.size - 2)) + 1
  anchors = List.filled_by(posts.size, index => {
    Anchor { index, position: posts[index], proposals, first_turn: u64(index * proposals) }
  })

  found = of_plot(Setup(site, shape, 6, seed), anchors, Int.max_value())
  expect found.leads.any(lead => {
    lead.circle.center.squared_distance(rim.center) <= 4
      and (lead.circle.radius - radius).abs() <= 2
  })
}
