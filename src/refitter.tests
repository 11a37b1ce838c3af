import math { tau }
import random
import ./geometry { Point }
import ./grid { Area, Grid }
import ./helpers { any_small_shape, nearest_point }
import ./plain

// Holes near a circle through the anchor: all around it, on a short arc, or on a lattice.
fn any_holes(anchor: Point, shape: Shape, edit rng: random.Rng) -> List<Point> {
  radius = F64(rng.between(shape.min_radius, shape.max_radius))
  arc = rng.choice([tau, tau, 2.0, 0.3]) else tau
  scatter = F64(rng.choice([0, shape.tolerance, 3 * shape.tolerance, shape.max_radius]) else 0)
  step = if rng.chance(0.2) { max(shape.max_radius / 6, 1) } else { 1 }
  List.filled_by(rng.between(2, 80), _ => {
    (angle, distance) = (rng.float() * arc, radius + scatter * (2.0 * rng.float() - 1.0))
    offset = nearest_point(distance * angle.cos() - radius, distance * angle.sin())
    Point { x: anchor.x + offset.x / step * step, y: anchor.y + offset.y / step * step }
  })
}

test "circles settle where they do one at a time" (seed: u64) {
  var rng = random.new(seed)
  shape = any_small_shape(edit rng)
  far = rng.choice([0, 999_000_000_000]) else 0
  anchor = Point { x: rng.between(-far, far), y: rng.between(-far, far) }
  points = any_holes(anchor, shape, edit rng) + any_holes(anchor, shape, edit rng) + [anchor]
  nearby = plain.neighbors(points, anchor, shape)

  // The atlas covers only the proposals' centers, so some circles drift off it.
  half = proposal.reach(shape) / 2 + 1
  corner = Point { x: anchor.x - half, y: anchor.y - half }
  ground = Ground(Grid(points, shape.max_radius), corner, Area.at(anchor).widened(4 * half))
  atlas = Atlas(ground, Local(2 * half), Local(2 * half), shape, half / 3 + 1)
  var refitter = Refitter(ground, shape, rng.below(2000))
  var proposed = List<Circle>()
  var row = no_circles
  for _ in 0..rng.between(1, 40) {
    circle = plain.propose(anchor, nearby, shape, edit rng) else continue
    proposed.push(circle)
    (row.xs[0], row.ys[0]) = ground.local(circle.center)
    row.radii[0] = i32(circle.radius)
    refitter.add(row, 0, ground.local(anchor), rng.next())
  }

  // A circle may be dropped only for the same one with an earlier turn.
  expected = List.filled_by(
    proposed.size,
    i => (plain.refine(proposed[i], nearby, shape), refitter.turns[i]),
  )
  refitter.settle(ground, atlas)
  found = refitter.list(:still, corner) + refitter.list(:moving, corner)
  expect found.all(each => expected.has(each))
  expect expected.all(((circle, turn)) => found.any(each => each.0 == circle and each.1 <= turn))
}

fn Refitter.list(self, motion: Motion, corner: Point) -> List<(Circle, Turn)> {
  var rows = [no_circles; queue_rows]
  queue = @queue(motion)
  _ = queue.write_rows(edit rows)
  List.filled_by(
    queue.size,
    i => (rows[i / lanes].circle(i % lanes, corner), @turn(motion, i / lanes, i % lanes)),
  )
}
