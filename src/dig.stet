// The ground that was dug, which is taken to be the convex outline of all the site's holes.
import math { tau }
import ./geometry { Circle, Point }

// The edges run counterclockwise. There are none if the holes are all on one line.
pub type Dig { edges: List<Edge> }

Dig is Equal

data Edge { start: Point, end: Point, per_length: F64 }

pub fn Dig.new(holes: [Point]) -> Dig {
  claim terminates

  var sorted = copy holes
  sorted.sort_by_int(hole => hole.y)
  sorted.sort_by_int(hole => hole.x)
  south = half_outline(sorted)
  sorted.reverse()
  north = half_outline(sorted)
  Dig { edges: if south.size + north.size < 3 { [] } else { south + north } }
}

// Returns the edges from the first hole to the last that have no hole on their right.
fn half_outline(sorted: [Point]) -> List<Edge> {
  var corners = List<Point>()
  for hole in sorted {
    while corners is [.., before, last] and not turns_left(before, last, hole) {
      decreases corners.size

      _ = corners.pop()
    }

    corners.push(hole)
  }

  List.filled_by(max(corners.size - 1, 0), i => {
    (start, end) = (corners[i], corners[i + 1])
    Edge { start, end, per_length: 1.0 / F64(start.squared_distance(end)).sqrt() }
  })
}

fn turns_left(a: Point, b: Point, c: Point) -> Bool {
  i128(b.x - a.x) * (c.y - a.y) > i128(b.y - a.y) * (c.x - a.x)
}

// How many holes each one that's off the rim counts as, in the circle's clutter. A score expects
// the ground within two radii to be four times that within one, and a small dig has less of it.
pub fn Dig.clutter_weight(self, circle: Circle) -> F64 {
  inner = @area_within(circle.center, circle.radius)
  outer = @area_within(circle.center, 2 * circle.radius)
  if outer > 0.0 { max(4.0 * inner / outer, 1.0) } else { 1.0 }
}

// Returns the dig's area within `reach` of `center`, in square millimeters.
//
// Each edge makes a triangle with the center, and the triangles add up to the dig, if those that
// run clockwise are taken away. The part of one that's in reach is a sector, less what the edge
// cuts off.
pub fn Dig.area_within(self, center: Point, reach: Int) -> F64 {
  radius = F64(reach)
  var cut_off = 0.0, least_gap = F64.infinity()
  for edge in @edges {
    gap = edge.gap(center)
    least_gap = min(least_gap, gap)
    if gap.abs() >= radius { continue }

    half_chord = (radius * radius - gap * gap).sqrt()
    (first, last) = edge.ends(center)
    (from, to) = (max(first, -half_chord), min(last, half_chord))
    if from < to {
      cut_off += radius * radius * angle_of(gap, from, to) - gap * (to - from)
    }
  }

  // The sectors make a whole turn around a center that's inside, and cancel out if it's outside.
  angle = if least_gap == 0.0 or @edges.is_empty() {
    @edges.sum(edge => {
      (first, last) = edge.ends(center)
      angle_of(edge.gap(center), first, last)
    })
  } else if least_gap > 0.0 {
    tau
  } else {
    0.0
  }

  (radius * radius * angle - cut_off) / 2.0
}

// How far a point is from the edge's line. It's negative on the side that's away from the dig.
inline fn Edge.gap(self, point: Point) -> F64 {
  (
    F64(@start.x - point.x) * F64(@end.y - point.y)
      - F64(@start.y - point.y) * F64(@end.x - point.x)
  ) * @per_length
}

// Where the edge starts and ends, measured along it from the spot that's nearest to a point.
inline fn Edge.ends(self, point: Point) -> (F64, F64) {
  (east, north) = (F64(@end.x - @start.x) * @per_length, F64(@end.y - @start.y) * @per_length)
  (
    F64(@start.x - point.x) * east + F64(@start.y - point.y) * north,
    F64(@end.x - point.x) * east + F64(@end.y - point.y) * north,
  )
}

// The angle that a stretch of a line takes up, seen from `gap` away.
fn angle_of(gap: F64, from: F64, to: F64) -> F64 {
  if gap == 0.0 { 0.0 } else { (gap * (to - from)).atan2(gap * gap + from * to) }
}
