import math { tau }
import random
import ./geometry { Circle }
import ./grid { Area, Grid }
import ./ground { Ground }
import ./helpers { any_small_shape, exact_fit, is_plainly_on_rim, point_toward, zero }
import ./triples { no_circles }

// Holes all around a rim or on a part of it, and all across its width or along one edge.
fn any_support(circle: Circle, tolerance: Int, edit rng: random.Rng) -> List<Point> {
  (start, arc) = (rng.float() * tau, rng.choice([tau, tau, 3.0, 1.5, 0.5]) else tau)
  inmost = rng.choice([-tolerance, tolerance * 9 / 10]) else 0
  points = List.filled_by(rng.between(3, rng.choice([6, 30, 300]) else 3), _ => {
    angle = start + rng.float() * arc
    point_toward(zero, angle, F64(circle.radius + rng.between(inmost, tolerance)))
  })

  points.filter(point => is_plainly_on_rim(point, circle, tolerance))
}

// A bound that's too low would seldom change how a fit rounds, so this measures the error itself.
test "a quick fit is never further off than its bound says" (seed: u64) {
  var rng = random.new(seed)
  for _ in 0..10 {
    shape = any_small_shape(edit rng)
    radius = rng.between(shape.min_radius, shape.max_radius)
    points = any_support(Circle { center: zero, radius }, shape.tolerance, edit rng)
    ground =
      Ground(Grid(points, shape.max_radius), zero, Area.at(zero).widened(2 * shape.max_radius))
    windows = Atlas(ground, 0, 0, shape, shape.max_radius / 8 + 1)
    circles = Circles { ..no_circles, size: 1, radii: [i32(radius); lanes] }
    var rims = [Rims {}], moments = Moments()
    windows.prepare([circles], edit rims)
    moments.add_up(windows, circles, rims[0])
    expect moments.counts[0] == points.size

    shift = moments.shift(moments.sums(), rims[0], 0, F32(radius), F32(shape.tolerance))
    if not (shift.inverse > 0.0 and 0.0 < shift.error < 0.01) { continue }

    (x, y, fitted) = exact_fit(points)
    expect F64(shift.dx).is_near(x, F64(shift.error)) and F64(shift.dy).is_near(y, F64(shift.error))
    expect F64(shift.dr).is_near(fitted - F64(radius), 2.0 * F64(shift.error))
  }
}
