// Draws circles of a house's size through holes. These are only suggestions, so they can be worked
// out in floats. Each is rounded to the millimeter before any hole is tested against it.
import ./geometry { Circle, Coordinate, Point, Radius, Tolerance }

// What a house may look like.
pub data Shape { min_radius: Radius, max_radius: Radius, tolerance: Tolerance }
  where tolerance < min_radius <= max_radius

pub fn Shape.allows(self, circle: Circle) -> Bool { @min_radius <= circle.radius <= @max_radius }

// Returns the circle through three points, unless it's the wrong size or they're nearly straight.
pub fn Shape.circle_through(self, a: Point, b: Point, c: Point) -> Circle? {
  claim if result is some(circle) { @allows(circle) }

  (bx, by) = offset(a, b)
  (cx, cy) = offset(a, c)
  ab = bx * bx + by * by  // These three are the squares of the triangle's sides.
  ac = cx * cx + cy * cy
  bc = (cx - bx) * (cx - bx) + (cy - by) * (cy - by)

  // If one point is within the tolerance of the line through the others, the curve may be noise.
  twice_area = bx * cy - by * cx
  if twice_area * twice_area <= F64(@tolerance * @tolerance) * max(ab, max(ac, bc)) { return none }

  x = (cy * ab - by * ac) / (2.0 * twice_area)
  y = (bx * ac - cx * ab) / (2.0 * twice_area)
  @round_circle(a, x, y, (x * x + y * y).sqrt())
}

// Returns the circle that fits the points best, by Kåsa's least squares, unless it's the wrong size
// or there's no such circle.
pub fn Shape.best_fit(self, points: [Point]) -> Circle? {
  claim if result is some(circle) { @allows(circle) }

  if points.size < 3 { return none }
  count = F64(points.size)
  offsets = points.map(point => offset(points[0], point))
  mean_x = offsets.sum(((x, _)) => x) / count
  mean_y = offsets.sum(((_, y)) => y) / count

  // Measuring from the mean leaves just two linear equations for the center.
  var uu = 0.0, uv = 0.0, vv = 0.0, u_moment = 0.0, v_moment = 0.0
  for (x, y) in offsets {
    (u, v) = (x - mean_x, y - mean_y)
    uu += u * u
    uv += u * v
    vv += v * v
    u_moment += u * (u * u + v * v)
    v_moment += v * (u * u + v * v)
  }

  determinant = uu * vv - uv * uv
  if determinant <= 0.0 { return none }

  center_u = (vv * u_moment - uv * v_moment) / (2.0 * determinant)
  center_v = (uu * v_moment - uv * u_moment) / (2.0 * determinant)
  radius = (center_u * center_u + center_v * center_v + (uu + vv) / count).sqrt()
  @round_circle(points[0], mean_x + center_u, mean_y + center_v, radius)
}

// Rounds a circle whose center is (x, y) from `origin`. A radius that misses the range by no more
// than the tolerance is moved into it, since the same holes can still support that house.
fn Shape.round_circle(self, origin: Point, x: F64, y: F64, radius: F64) -> Circle? {
  claim if result is some(circle) { @allows(circle) }

  rounded = try radius.round().to_int(@min_radius - @tolerance, @max_radius + @tolerance)
  center = Point { x: try shifted(origin.x, x), y: try shifted(origin.y, y) }
  Circle { center, radius: rounded.clamp(@min_radius, @max_radius) }
}

// Returns none if the result is off the map.
fn shifted(start: Coordinate, distance: F64) -> Coordinate? {
  Coordinate.of(try (F64(start) + distance).round().to_int())
}

fn offset(from: Point, to: Point) -> (F64, F64) { (F64(to.x - from.x), F64(to.y - from.y)) }
