// Points and circles in whole millimeters, so that "within the tolerance" has one exact answer.

// A million kilometers each way, which holds any map grid.
pub const map_edge = 1_000_000_000_000

pub type Coordinate = Int where -map_edge <= it <= map_edge

// These two limits keep a rim's squared distances within 32 bits, for the vector code.
pub const max_radius = 40_000
pub const max_tolerance = 5000

pub type Radius = Int where 1 <= it <= max_radius
pub type Tolerance = Int where 0 <= it <= max_tolerance

pub data Point { x: Coordinate, y: Coordinate }
pub data Circle { center: Point, radius: Radius }

// A circle's surroundings are the ground that it's scored on, which is the disc of this many radii
// around its center. A score and its ceiling rely on that being four times the circle's own area.
pub const surroundings_in_radii = 2

pub inline fn Circle.surroundings_radius(self) -> Int { surroundings_in_radii * @radius }

// The rule itself: the distance from the center differs from the radius by at most the tolerance.
// Both sides are squared, so no root is taken and nothing is rounded.
pub spec fn lies_on_rim(point: Point, circle: Circle, tolerance: Int) -> Bool {
  is_on_rim(point.x - circle.center.x, point.y - circle.center.y, circle.radius, tolerance)
}

// The same rule, for a point that's (dx, dy) from the center.
pub spec fn is_on_rim(dx: Int, dy: Int, radius: Int, tolerance: Int) -> Bool {
  nearest = max(radius - tolerance, 0)
  farthest = radius + tolerance
  nearest * nearest <= dx * dx + dy * dy <= farthest * farthest
}

// The plain count, which tests the holes one by one.
pub spec fn holes_on_rim(holes: [Point], circle: Circle, tolerance: Int) -> Int {
  holes.count(hole => lies_on_rim(hole, circle, tolerance))
}

// The same count, for a circle whose center is (x, y).
pub spec fn holes_around(holes: [Point], x: Int, y: Int, radius: Int, tolerance: Int) -> Int {
  holes.count(hole => is_on_rim(hole.x - x, hole.y - y, radius, tolerance))
}

pub spec fn is_within(point: Point, center: Point, reach: Int) -> Bool {
  dx = point.x - center.x
  dy = point.y - center.y
  dx * dx + dy * dy <= reach * reach
}

pub proof fn is_in_square(dx: Int, dy: Int, reach: Int) {
  claim if reach >= 0 and dx * dx + dy * dy <= reach * reach {
    -reach <= dx <= reach and -reach <= dy <= reach
  }
}

// Two steps of at most `a` and `b` go no farther than `a + b`.
pub proof fn triangle_inequality(ax: Int, ay: Int, a: Int, bx: Int, by: Int, b: Int) {
  require a >= 0, ax * ax + ay * ay <= a * a
  require b >= 0, bx * bx + by * by <= b * b
  claim (ax + bx) * (ax + bx) + (ay + by) * (ay + by) <= (a + b) * (a + b)
  claim if ax * ax + ay * ay < a * a {
    (ax + bx) * (ax + bx) + (ay + by) * (ay + by) < (a + b) * (a + b)
  }

  (dot, cross) = (ax * bx + ay * by, ax * by - ay * bx)

  // This is Lagrange's identity, which limits the dot product to a * b.
  prove dot * dot + cross * cross == (ax * ax + ay * ay) * (bx * bx + by * by)
  product_grows(ax * ax + ay * ay, bx * bx + by * by, a * a, b * b)
  is_in_square(dot, cross, a * b)
}

pub fn Point.squared_distance(self, other: Point) -> i128 {
  dx = @x - other.x
  dy = @y - other.y
  i128(dx) * dx + i128(dy) * dy
}

pub fn Circle.has_on_rim(self, point: Point, tolerance: Tolerance) -> Bool {
  claim result == lies_on_rim(point, self, tolerance)

  inner = max(@radius - tolerance, 0)
  outer = @radius + tolerance
  inner * inner <= @center.squared_distance(point) <= outer * outer
}
