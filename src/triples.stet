// Does what `Shape.circle_through` does, for many triples at once. A triple is an anchor and two
// holes' offsets from it, each shorter than `max_apart`.
import masks { Lane16 }
import ./fit { Shape }
import ./geometry { Circle, Point, holes_around, holes_on_rim }
import ./proposal { max_draws }
import ./rows {
  Local, Pair, RowSize, Selection, Short, first_lanes, floats_of, nearest, to_local, to_radius, dot,
  greater, lanes, lesser, max_apart, row_at, x_of, y_of,
}

// Twice the area of the triangle. The bit operations turn (x, y) into (y, -x).
inline fn cross(b: Pair, c: Pair) -> i32 { dot(b, (c.rotate_left(16) ^ 0xffff_0000) +% 0x1_0000) }

pub fn point_at(anchor: Point, offset: Pair) -> Point {
  Point { x: anchor.x + x_of(offset), y: anchor.y + y_of(offset) }
}

// Tells which triples have a circle, without drawing it. A triangle's sides and area give its
// circle's radius r, by ab * ac * bc = 4 r² * cross², where each side is squared.
pub type Sieve { shape: Shape, smallest: F32, largest: F32, straightest: F32 }

pub fn Sieve.new(shape: Shape) -> Sieve {
  largest = 4.0 * (F64(shape.max_radius + shape.tolerance) + 0.5).powi(2)
  Sieve {
    shape,
    smallest: F32(4.0 * (F64(shape.min_radius - shape.tolerance) - 0.5).powi(2)),
    largest: F32(largest),
    straightest: F32(largest * F64(shape.tolerance * shape.tolerance)),
  }
}

// A margin has at most 12 roundings in it, each of 2^-24 of the limit or less.
const rounding: F32 = 1e-6

// Returns a bit for each of a proposal's `max_draws` triples, which is set if it has a circle.
pub inline fn Sieve.sift(self, anchor: Point, seconds: [Pair], thirds: [Pair]) -> u64 {
  require seconds.size == max_draws, thirds.size == max_draws

  var passed: u64 = 0, clearest = [F32(0); lanes]
  for row in 0..max_draws / lanes {
    (bs, cs) = (row_at(seconds, lanes * row), row_at(thirds, lanes * row))
    var margins = [F32(0); lanes]
    for k in 0..lanes {
      (ab, ac) = (dot(bs[k], bs[k]), dot(cs[k], cs[k]))
      between = dot(bs[k], cs[k])

      // The third side can need all 32 bits, so this works modulo 2^32.
      bc = F32(u32.wrap((ab -% between) +% (ac -% between)))
      area = F32(cross(bs[k], cs[k])).powi(2)
      sides = F32(ab) * F32(ac) * bc
      limit = @largest * area
      of_size = lesser((-@smallest).mul_add(area, sides), limit - sides)
      margins[k] = lesser(of_size, (-@straightest).mul_add(greater(F32(max(ab, ac)), bc), limit))
      clearest[k] = lesser(clearest[k], (-rounding).mul_add(limit, margins[k].abs()))
    }

    passed |= u64(masks.bitmask_x16(k => margins[k] > 0.0)) << (lanes * row)
  }

  if masks.bitmask_x16(k => clearest[k] < 0.0) == 0 { return passed }
  @sift_plainly(anchor, seconds, thirds)
}

fn Sieve.sift_plainly(self, anchor: Point, seconds: [Pair], thirds: [Pair]) -> u64 {
  var passed: u64 = 0
  for k in 0..max_draws {
    circle =
      @shape.circle_through(anchor, point_at(anchor, seconds[k]), point_at(anchor, thirds[k]))
    passed |= u64(circle is not none) << k
  }

  passed
}

// A row of circles, whose centers are measured from some corner.
pub data Circles { xs: [Local; lanes], ys: [Local; lanes], radii: [Short; lanes], size: RowSize }

pub fn Circles.circle(self, lane: Int, corner: Point) -> Circle {
  Circle {
    center: Point { x: corner.x + @xs[lane], y: corner.y + @ys[lane] },
    radius: @radii[lane],
  }
}

// How many of the site's holes are on one lane's rim, if they're tested one by one.
pub spec fn Circles.plain_count(
  self,
  lane: Lane16,
  corner: Point,
  site: [Point],
  tolerance: Int,
) -> Int {
  holes_around(site, corner.x + @xs[lane], corner.y + @ys[lane], @radii[lane], tolerance)
}

pub spec fn are_plain_counts(
  counts: [[u32; lanes]],
  circles: [Circles],
  corner: Point,
  site: [Point],
  tolerance: Int,
) -> Bool {
  counts.size == circles.size and every row, drawn in circles {
    every k in 0..drawn.size {
      counts[row][k] == drawn.plain_count(k, corner, site, tolerance)
    }
  }
}

// That's the very count that's claimed of a patch.
pub proof fn plain_counts_agree(
  circles: Circles,
  lane: Lane16,
  corner: Point,
  circle: Circle,
  site: [Point],
  tolerance: Int,
) {
  require circle.center.x == corner.x + circles.xs[lane]
  require circle.center.y == corner.y + circles.ys[lane]
  require circle.radius == circles.radii[lane]
  claim circles.plain_count(lane, corner, site, tolerance) == holes_on_rim(site, circle, tolerance)
}

pub inline fn Circles.set(edit self, lane: Int, circle: Circle, corner: Point) {
  (@xs[lane], @ys[lane]) = (Local(circle.center.x - corner.x), Local(circle.center.y - corner.y))
  @radii[lane] = Short(circle.radius)
}

// This covers the spare lanes too, since whole rows are copied about.
pub spec fn Circles.are_of(self, shape: Shape) -> Bool {
  every radius in @radii { shape.min_radius <= radius <= shape.max_radius }
}

pub const no_circles = Circles { size: 0, xs: [0; lanes], ys: [0; lanes], radii: [0; lanes] }

// A center is rounded at most 6 times in 32 bits, and a radius 8 times, each by 2^-24 or less.
const center_error: F32 = 3.6e-7
const radius_error: F32 = 4.8e-7

// Draws the circles of the first `size` triples, which have to have passed the sieve. The few that
// come too near to half a millimeter for 32-bit floats are left to `circle_through`.
pub simd fn draw_circles(
  shape: Shape,
  corner: Point,
  anchor: Point,
  size: Size,
  seconds: [Pair],
  thirds: [Pair],
  edit circles: [Circles],
  edit unsure: Selection,
) {
  require circles.size == size.ceil_div(lanes), shape.max_radius <= max_apart / 2
  claim every drawn in circles { drawn.are_of(shape) }

  (smallest, largest) = (Short(shape.min_radius), Short(shape.max_radius))
  (anchor_x, anchor_y) = (F32(anchor.x - corner.x), F32(anchor.y - corner.y))
  limit = surely_below_half(corner)
  unsure.clear()
  for row, edit drawn in circles {
    invariant every done in 0..row { circles[done].are_of(shape) }

    (bs, cs) = (row_at(seconds, lanes * row), row_at(thirds, lanes * row))
    var xs = [Local(0); lanes], ys = [Local(0); lanes], radii = [Short(0); lanes]
    var doubts = [F32(0); lanes]
    for k in 0..lanes {
      invariant every lane in 0..k { smallest <= radii[lane] <= largest }

      ((bx, by), (cx, cy)) = (floats_of(bs[k]), floats_of(cs[k]))
      (ab, ac) = (dot(bs[k], bs[k]), dot(cs[k], cs[k]))
      inverse = 0.5 / F32(cross(bs[k], cs[k]))
      x = difference_of_products(cy, ab, by, ac) * inverse
      y = difference_of_products(bx, ac, cx, ab) * inverse
      radius = x.mul_add(x, y * y).sqrt()

      (whole_x, whole_y, whole_radius) = (nearest(x), nearest(y), nearest(radius))
      doubts[k] = greater(
        radius.mul_add(center_error, greater((x - whole_x).abs(), (y - whole_y).abs())),
        radius.mul_add(radius_error, (radius - whole_radius).abs()),
      )

      (xs[k], ys[k]) = (to_local(anchor_x + whole_x), to_local(anchor_y + whole_y))
      radii[k] = to_radius(whole_radius, smallest, largest)
    }

    drawn = Circles { xs, ys, radii, size: min(size - lanes * row, lanes) }
    unsure.add_row(first_lanes(drawn.size) & masks.bitmask_x16(k => doubts[k] >= limit))
  }

  unsure.each((row, lane) => {
    (second, third) = (seconds[lanes * row + lane], thirds[lanes * row + lane])
    circle = shape.circle_through(anchor, point_at(anchor, second), point_at(anchor, third))
      else panic("the triple passed the sieve")
    circles[row].set(lane, circle, corner)
  })
}

// Returns a * big_a - b * big_b to within three roundings, however much the products cancel. With
// their last six bits apart, the big numbers are exact floats, and so is all that's added up in
// `rest`.
inline fn difference_of_products(a: F32, big_a: i32, b: F32, big_b: i32) -> F32 {
  (high_a, low_a) = (F32(big_a & ~63), F32(big_a & 63))
  (high_b, low_b) = (F32(big_b & ~63), F32(big_b & 63))
  rounded = b * high_b
  rest = a.mul_add(low_a, (-b).mul_add(low_b, (-b).mul_add(high_b, rounded)))
  a.mul_add(high_a, -rounded) + rest
}

// The plain code adds a center to a coordinate before it rounds it, which costs a 64-bit float some
// bits far out on the map. A number that's nearer than this to a whole one still rounds to that.
pub inline fn surely_below_half(corner: Point) -> F32 {
  0.499_999 - 2.3e-16 * F32(max(corner.x.abs(), corner.y.abs()))
}
