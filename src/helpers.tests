// What several modules' tests share.
import math { tau }
import random
import ./dig { Dig }
import ./fit { Shape }
import ./geometry { Circle, Coordinate, Point, Radius, map_edge }
import ./meters
import ./site { Grouping, Hole, Site }
import ./site_file

// The shape that the default options give.
pub const usual_shape = Shape { min_radius: 2500, max_radius: 7500, tolerance: 150 }

pub const zero = Point { x: 0, y: 0 }

pub fn at(x: Coordinate, y: Coordinate) -> Point { Point { x, y } }

pub fn circle_at(x: Coordinate, radius: Radius) -> Circle { Circle { center: at(x, 0), radius } }

pub fn nearest_point(x: F64, y: F64) -> Point {
  Point {
    x: x.round().to_int() else panic("it's small"),
    y: y.round().to_int() else panic("it's small"),
  }
}

// Returns the point that's this far from `center`, at an angle in radians clockwise from north.
pub fn point_toward(center: Point, angle: F64, distance: F64) -> Point {
  offset = nearest_point(distance * angle.sin(), distance * angle.cos())
  at(center.x + offset.x, center.y + offset.y)
}

// The plain version of the rim test. It calls nothing of the program's.
pub fn is_plainly_on_rim(point: Point, circle: Circle, tolerance: Int) -> Bool {
  dx = i128(point.x) - circle.center.x
  dy = i128(point.y) - circle.center.y
  squared = dx * dx + dy * dy
  is_too_far = squared > (circle.radius + tolerance).pow(2)
  is_too_near = circle.radius > tolerance and squared < (circle.radius - tolerance).pow(2)
  not is_too_far and not is_too_near
}

// The plain version of the count, which tests every hole of the site in turn.
pub fn plain_count(points: [Point], circle: Circle, tolerance: Int) -> Int {
  points.count(point => is_plainly_on_rim(point, circle, tolerance))
}

// Returns the center and radius that fit best, unrounded and in 64-bit floats.
pub fn exact_fit(points: [Point]) -> (F64, F64, F64) {
  count = F64(points.size)
  (mean_x, mean_y) = (F64(points.sum(p => p.x)) / count, F64(points.sum(p => p.y)) / count)
  offsets = points.map(p => (F64(p.x) - mean_x, F64(p.y) - mean_y))
  uu = offsets.sum(((u, _)) => u * u)
  uv = offsets.sum(((u, v)) => u * v)
  vv = offsets.sum(((_, v)) => v * v)
  us = offsets.sum(((u, v)) => u * (u * u + v * v))
  vs = offsets.sum(((u, v)) => v * (u * u + v * v))
  x = (vv * us - uv * vs) / (2.0 * (uu * vv - uv * uv))
  y = (uu * vs - uv * us) / (2.0 * (uu * vv - uv * uv))
  (mean_x + x, mean_y + y, (x * x + y * y + (uu + vv) / count).sqrt())
}

// Spaces points evenly around a circle, clockwise from just east of north.
pub fn ring_of(count: Size, circle: Circle) -> List<Point> {
  List.filled_by(count, index => {
    point_toward(circle.center, 0.01 + tau * F64(index) / F64(count), F64(circle.radius))
  })
}

pub const map_corners: List<Point> =
  [(-1, -1), (1, -1), (1, 1), (-1, 1)].map(((x, y)) => at(x * map_edge, y * map_edge))

// A dig whose edge is far from every circle.
pub fn whole_map() -> Dig { Dig(map_corners) }

// Makes up a shape that's small enough for 16-bit lanes. Most are the size of real houses.
pub fn any_small_shape(edit rng: random.Rng) -> Shape {
  outer = rng.choice([rng.between(2, 30), rng.between(2000, 9000), rng.between(2, 16_382), 16_382])
    else panic("there are choices")
  tolerance = rng.between(0, if rng.chance(0.2) { min((outer - 1) / 2, 5000) } else { outer / 25 })
  max_radius = outer - tolerance
  Shape { min_radius: rng.between(tolerance + 1, max_radius), max_radius, tolerance }
}

// Each hole's id is its index.
pub fn site_of(points: [Point], is_rounded: Bool = false) -> Site {
  holes = List.filled_by(points.size, index => Hole { id: "{index}", position: points[index] })
  Site.of(holes, is_rounded)
}

// A hole with its cells in the columns "phase" and "depth", as they'd be written.
pub data Dug { position: Point, phase: Text = "", depth: Text = "" }

pub fn dug(points: [Point], phase: Str = "", depth: Str = "") -> List<Dug> {
  points.map(position => Dug { position, phase, depth })
}

pub const by_both = Grouping { same: "phase", alike: "depth", spread: 100 }

// Each hole's id is its index.
pub fn csv_of(holes: [Dug]) -> Text {
  var file = "id,x,y,phase,depth\n"
  for index, hole in holes {
    (x, y) = (meters.text(hole.position.x), meters.text(hole.position.y))
    file.add("{index},{x},{y},{hole.phase},{hole.depth}\n")
  }

  file
}

pub fn grouped_site(holes: [Dug], grouping: Grouping = by_both) -> Site {
  site_file.parse(csv_of(holes), grouping) catch _ { panic("the file is valid") }
}
