// Does what `Shape.circle_through` does, for many triples at once. A triple is an anchor and two
// holes' offsets from it, each shorter than `max_apart`.
import masks
import ./fit { Shape }
import ./geometry { Circle, Point }
import ./rows { Local, Pair, RowSize, Short, dot, greater, lanes, lesser, row_at, x_of, y_of }

// Twice the area of the triangle.
inline fn cross(b: Pair, c: Pair) -> i32 { dot(b, (c.rotate_left(16) ^ 0xffff_0000) +% 0x1_0000) }

pub fn point_at(anchor: Point, offset: Pair) -> Point {
  Point { x: anchor.x + x_of(offset), y: anchor.y + y_of(offset) }
}

// Tells which triples have a circle, without drawing it. A triangle's sides and area give its
// circle's radius r, by ab * ac * bc = 4 r² * cross², where each side is squared.
pub type Sieve { shape: Shape, smallest: F32, largest: F32, straightest: F32 }

pub fn Sieve.new(shape: Shape) -> Sieve {
  largest = 4.0 * (F64(shape.max_radius + shape.tolerance) + 0.5).powi(2)
  Sieve {
    shape,
    smallest: F32(4.0 * (F64(shape.min_radius - shape.tolerance) - 0.5).powi(2)),
    largest: F32(largest),
    straightest: F32(largest * F64(shape.tolerance * shape.tolerance)),
  }
}

// A margin has at most 12 roundings in it, each of 2^-24 of the limit or less.
const rounding: F32 = 1e-6

// Returns a bit for each of 64 triples, which is set if it has a circle.
pub inline fn Sieve.sift(self, anchor: Point, seconds: [Pair], thirds: [Pair]) -> u64 {
  require seconds.size == 64, thirds.size == 64

  var passed: u64 = 0, clearest = [F32(0); lanes]
  for row in 0..4 {
    (bs, cs) = (row_at(seconds, lanes * row), row_at(thirds, lanes * row))
    var margins = [F32(0); lanes]
    for k in 0..lanes {
      (ab, ac) = (dot(bs[k], bs[k]), dot(cs[k], cs[k]))
      between = dot(bs[k], cs[k])
      bc = F32(u32.wrap((ab -% between) +% (ac -% between)))
      area = F32(cross(bs[k], cs[k])).powi(2)
      sides = F32(ab) * F32(ac) * bc
      limit = @largest * area
      of_size = lesser((-@smallest).mul_add(area, sides), limit - sides)
      margins[k] = lesser(of_size, (-@straightest).mul_add(greater(F32(max(ab, ac)), bc), limit))
      clearest[k] = lesser(clearest[k], (-rounding).mul_add(limit, margins[k].abs()))
    }

    passed |= u64(masks.bitmask_x16(k => margins[k] > 0.0)) << (lanes * row)
  }

  if masks.bitmask_x16(k => clearest[k] < 0.0) == 0 { return passed }
  @sift_plainly(anchor, seconds, thirds)
}

fn Sieve.sift_plainly(self, anchor: Point, seconds: [Pair], thirds: [Pair]) -> u64 {
  var passed: u64 = 0
  for k in 0..64 {
    circle =
      @shape.circle_through(anchor, point_at(anchor, seconds[k]), point_at(anchor, thirds[k]))
    passed |= u64(circle is not none) << k
  }

  passed
}

// A row of circles, whose centers are measured from some corner.
pub data Circles { xs: [Local; lanes], ys: [Local; lanes], radii: [Short; lanes], size: RowSize }

pub fn Circles.circle(self, lane: Int, corner: Point) -> Circle {
  Circle {
    center: Point { x: corner.x + @xs[lane], y: corner.y + @ys[lane] },
    radius: @radii[lane],
  }
}

pub const no_circles = Circles { size: 0, xs: [0; lanes], ys: [0; lanes], radii: [0; lanes] }

// Draws the circles of triples that passed the sieve. The floats are those of `circle_through`,
// operation for operation, so they round the same way.
pub simd fn draw_circles(
  shape: Shape,
  corner: Point,
  anchor: Point,
  size: Size,
  seconds: [Pair],
  thirds: [Pair],
  edit circles: [Circles],
) {
  (smallest, largest) = (Short(shape.min_radius), Short(shape.max_radius))
  (anchor_x, anchor_y) = (F64(anchor.x), F64(anchor.y))
  (corner_x, corner_y) = (F64(corner.x), F64(corner.y))
  for row, edit drawn in circles {
    (bs, cs) = (row_at(seconds, lanes * row), row_at(thirds, lanes * row))
    var xs = [Local(0); lanes], ys = [Local(0); lanes], radii = [Short(0); lanes]
    for k in 0..lanes {
      (b, c) = (bs[k], cs[k])
      (ab, ac) = (F64(dot(b, b)), F64(dot(c, c)))
      twice_area = F64(cross(b, c))
      x = (F64(y_of(c)) * ab - F64(y_of(b)) * ac) / (2.0 * twice_area)
      y = (F64(x_of(b)) * ac - F64(x_of(c)) * ab) / (2.0 * twice_area)
      xs[k] = i32(((anchor_x + x).round() - corner_x).to_int_clamped(-1_000_000, 1_000_000))
      ys[k] = i32(((anchor_y + y).round() - corner_y).to_int_clamped(-1_000_000, 1_000_000))
      radii[k] = i32((x * x + y * y).sqrt().round().to_int_clamped(smallest, largest))
    }

    drawn = Circles { size: min(size - lanes * row, lanes), xs, ys, radii }
  }
}
