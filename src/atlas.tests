import math { tau }
import random
import ./geometry { Point }
import ./grid { Area, Grid }
import ./helpers { any_small_shape, at, plain_count, point_toward, usual_shape, zero }
import ./triples { no_circles }

fn expect_plain_counts(
  points: [Point],
  circles: Circles,
  side: Local,
  shape: Shape,
  cell_size: AtlasCellSize,
) {
  area = Area { west: 0, east: side, south: 0, north: side }.widened(margin(shape))
  atlas = Atlas(Ground(Grid(points, shape.max_radius), zero, area), side, side, shape, cell_size)
  var rims = [Rims {}], counts = [[u32(0); lanes]], scratch = Selection()
  atlas.count([circles], edit counts, edit rims, edit scratch)
  for k in 0..lanes {
    expect counts[0][k] == plain_count(points, circles.circle(k, zero), shape.tolerance)
  }
}

test "the count is the plain one, with holes crowding both edges of each rim" (seed: u64) {
  var rng = random.new(seed)
  shape = any_small_shape(edit rng)
  cell_size = rng.choice([1, 11_000, rng.between(1, min(shape.max_radius, 11_000))]) else 1
  side = rng.below(6 * cell_size)

  // The centers that are farthest from a cell's middle are at its corners.
  var circles = Circles { ..no_circles, size: lanes }, points = List<Point>()
  for k in 0..lanes {
    step = if rng.chance(0.5) { 1 } else { cell_size }
    circles.xs[k] = i32(max(rng.between(0, side).round_down(step) - rng.below(2), 0))
    circles.ys[k] = i32(max(rng.between(0, side).round_down(step) - rng.below(2), 0))
    radius = rng.between(shape.min_radius, shape.max_radius)
    circles.radii[k] = i32(rng.choice([shape.min_radius, radius, shape.max_radius]) else radius)
    for _ in 0..rng.below(20) {
      distance = F64(circles.radii[k] + shape.tolerance * rng.between(-1, 1))
      angle = if rng.chance(0.5) { rng.float() * tau } else { F64(rng.below(8)) * tau / 8.0 }
      points.push(point_toward(at(circles.xs[k], circles.ys[k]), angle, distance))
    }
  }

  expect_plain_counts(points, circles, Local(side), shape, cell_size)
}

const five_meters = Circles { ..no_circles, size: lanes, radii: [5000; lanes] }

test "every lane of a window is counted, and no spare one" {
  points = List.filled(each(0..70), Point { x: 3000, y: -4000 })
  expect_plain_counts(points, five_meters, 2000, usual_shape, 1000)
}

test "a distant hole doesn't wrap around onto the rim" {
  points: List<Point> = [Point { x: 65_536, y: 5000 }, Point { x: -5000, y: 65_536 }]
  expect_plain_counts(points, five_meters, 70_000, usual_shape, 11_000)
}
