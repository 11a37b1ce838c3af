// The ground that was dug, which is taken to be the convex outline of all the site's holes.
import math { tau }
import ./geometry { Circle, Point }

// The edges run counterclockwise. There are none if the holes are all on one line.
pub type Dig { edges: List<Edge> }

Dig is Equal

data Edge { start: Point, end: Point, per_length: F64 }

pub fn Dig.new(holes: [Point]) -> Dig {
  claim terminates

  var sorted = outer_holes(holes)
  sorted.sort_by_int(hole => hole.y)
  sorted.sort_by_int(hole => hole.x)
  south = half_outline(sorted)
  sorted.reverse()
  north = half_outline(sorted)
  Dig { edges: if south.size + north.size < 3 { [] } else { south + north } }
}

// Leaves out most of a large site, which is then quick to sort. A hole can't be a corner if there's
// another on each side of it: to the northeast, the northwest, the southeast and the southwest.
fn outer_holes(holes: [Point]) -> List<Point> {
  if holes.is_empty() { return [] }

  (northeast, northwest) = (farthest(holes, 1, 1), farthest(holes, -1, 1))
  (southeast, southwest) = (farthest(holes, 1, -1), farthest(holes, -1, -1))
  (west, east) = (max(northwest.x, southwest.x), min(northeast.x, southeast.x))
  (south, north) = (max(southeast.y, southwest.y), min(northeast.y, northwest.y))
  holes.filter(hole => not (west < hole.x < east and south < hole.y < north))
}

fn farthest(holes: [Point], east: Int, north: Int) -> Point {
  holes.max_by(hole => east * hole.x + north * hole.y) else panic("there are holes")
}

// Returns the edges from the first hole to the last that have no hole on their right.
fn half_outline(sorted: [Point]) -> List<Edge> {
  var corners = List<Point>()
  for hole in sorted {
    while corners is [.., before, last] and not turns_left(before, last, hole) {
      decreases corners.size

      _ = corners.pop()
    }

    corners.push(hole)
  }

  List.filled_by(max(corners.size - 1, 0), i => {
    (start, end) = (corners[i], corners[i + 1])
    Edge { start, end, per_length: 1.0 / F64(start.squared_distance(end)).sqrt() }
  })
}

fn turns_left(a: Point, b: Point, c: Point) -> Bool {
  i128(b.x - a.x) * (c.y - a.y) > i128(b.y - a.y) * (c.x - a.x)
}

// How many holes each one that's off the rim counts as, in the circle's clutter. A score expects
// the circle's surroundings to have four times its area, and a small dig has less of them.
pub fn Dig.clutter_weight(self, circle: Circle) -> F64 {
  inner = @area_within(circle.center, circle.radius)
  outer = @area_within(circle.center, circle.surroundings_radius())
  if outer > 0.0 { max(4.0 * inner / outer, 1.0) } else { 1.0 }
}

// Returns the dig's area within `reach` of `center`, in square millimeters.
//
// Each edge makes a triangle with the center, and the triangles add up to the dig, if those that
// run clockwise are taken away. The part of one that's in reach is a sector, less what the edge
// cuts off.
pub fn Dig.area_within(self, center: Point, reach: Int) -> F64 {
  if @edges.is_empty() { return 0.0 }

  radius = F64(reach)
  (cut_off, least_inset) = cut_by(@edges, center, radius)

  // The sectors make a whole turn around a center that's inside, and cancel out if it's outside.
  angle = if least_inset == 0.0 {
    @edges.sum(edge => {
      (first, last) = edge.ends(center)
      angle_of(edge.inset(center), first, last)
    })
  } else if least_inset > 0.0 {
    tau
  } else {
    0.0
  }

  radius * radius * angle / 2.0 - cut_off
}

// Returns the area that a run of edges cuts off their sectors, and the least of their insets. A
// round palisade has hundreds of edges, so this skips any that lie beyond a line that misses the
// disc.
fn cut_by(edges: [Edge], center: Point, radius: F64) -> (F64, F64) {
  require edges.size > 0
  decreases edges.size

  (start, end) = (edges[0].start, edges[edges.size - 1].end)
  squared_length = F64(end.x - start.x).powi(2) + F64(end.y - start.y).powi(2)
  across = cross(center, start, end)
  if across * across.abs() > radius * radius * squared_length { return (0.0, F64.infinity()) }
  if edges is [edge] { return (edge.cut(center, radius), edge.inset(center)) }

  first = cut_by(edges[..edges.size / 2], center, radius)
  second = cut_by(edges[edges.size / 2..], center, radius)
  (first.0 + second.0, min(first.1, second.1))
}

fn Edge.cut(self, center: Point, radius: F64) -> F64 {
  inset = @inset(center)
  if inset.abs() >= radius { return 0.0 }

  half_chord = (radius * radius - inset * inset).sqrt()
  (first, last) = @ends(center)
  (from, to) = (max(first, -half_chord), min(last, half_chord))
  if from >= to { return 0.0 }
  (radius * radius * angle_of(inset, from, to) - inset * (to - from)) / 2.0
}

// Twice the area of a triangle, which is negative if it runs clockwise.
inline fn cross(a: Point, b: Point, c: Point) -> F64 {
  F64(b.x - a.x) * F64(c.y - a.y) - F64(b.y - a.y) * F64(c.x - a.x)
}

// How far a point is inside the edge's line. It's negative on the side that's away from the dig.
inline fn Edge.inset(self, point: Point) -> F64 { cross(point, @start, @end) * @per_length }

// Where the edge starts and ends, measured along it from the spot that's nearest to a point.
inline fn Edge.ends(self, point: Point) -> (F64, F64) {
  (east, north) = (F64(@end.x - @start.x) * @per_length, F64(@end.y - @start.y) * @per_length)
  (
    F64(@start.x - point.x) * east + F64(@start.y - point.y) * north,
    F64(@end.x - point.x) * east + F64(@end.y - point.y) * north,
  )
}

// The angle that a stretch of a line takes up, seen from `inset` away.
fn angle_of(inset: F64, from: F64, to: F64) -> F64 {
  if inset == 0.0 { 0.0 } else { (inset * (to - from)).atan2(inset * inset + from * to) }
}
