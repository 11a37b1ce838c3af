import math { tau }
import random
import ./helpers { any_small_shape, nearest_point, usual_shape }
import ./rows { pair }

fn expect_plain_circles(shape: Shape, anchor: Point, seconds: [Pair], thirds: [Pair]) {
  passed = Sieve(shape).sift(anchor, seconds, thirds)
  var plain_circles = List<Circle>(), bs = List<Pair>(), cs = List<Pair>()
  for k in 0..64 {
    plain = shape.circle_through(anchor, point_at(anchor, seconds[k]), point_at(anchor, thirds[k]))
    expect ((passed >> k) & 1 == 1) == (plain is not none)
    plain_circles.push(plain else continue)
    bs.push(seconds[k])
    cs.push(thirds[k])
  }

  size = plain_circles.size
  var drawn = List.filled(size.ceil_div(lanes), no_circles), unsure = Selection()
  bs.grow_by(lanes, 0)
  cs.grow_by(lanes, 0)
  draw_circles(shape, anchor, anchor, size, bs, cs, edit drawn, edit unsure)
  for k, circle in plain_circles { expect drawn[k / lanes].circle(k % lanes, anchor) == circle }
}

fn any_anchor(edit rng: random.Rng) -> Point {
  far = rng.choice([0, 10_000, 999_000_000_000]) else 0
  Point { x: rng.between(-far, far), y: rng.between(-far, far) }
}

test "random triples give the circles that they do one at a time" (seed: u64) {
  var rng = random.new(seed)
  shape = any_small_shape(edit rng)

  // On a lattice, centers fall on half millimeters, and holes line up or repeat.
  step = if rng.chance(0.5) { 1 } else { max(shape.max_radius / 5, 1) }
  most = 7 * (shape.max_radius + shape.tolerance) / 5 / step
  picks = List.filled_by(128, _ => {
    pair(i32(step * rng.between(-most, most)), i32(step * rng.between(-most, most)))
  })

  expect_plain_circles(shape, any_anchor(edit rng), picks[..64], picks[64..])
}

test "so do triples whose circles are only just too large or too small" (seed: u64) {
  var rng = random.new(seed)
  shape = any_small_shape(edit rng)
  radius = each(
    F64(shape.max_radius + shape.tolerance) + 0.5,
    F64(shape.min_radius - shape.tolerance) - 0.5,
  )

  picks = List.filled_by(128, _ => {
    angle = rng.float() * tau
    Point { x, y } = nearest_point(radius * (0.6 + angle.cos()), radius * (0.8 + angle.sin()))
    pair(i32(x), i32(y))
  })

  expect_plain_circles(shape, any_anchor(edit rng), picks[..64], picks[64..])
}

test "so does a triple that's exactly at a limit" {
  (b, c) = each(
    (pair(2000, 0), pair(1000, 150)),  // nearly straight
    (pair(2000, 0), pair(1000, 151)),
    (pair(15_301, 0), pair(0, 200)),
    (pair(7201, 0), pair(0, 13_500)),
    (pair(4699, 0), pair(0, 160)),
  )

  expect_plain_circles(usual_shape, Point { x: -4000, y: 9 }, [b; 64], [c; 64])
}

// Out there, the plain code's own rounding can carry such a center past the half.
test "so does a center that's just under half a millimeter, far out on the map" {
  (b, c) = each(
    (pair(101, -114), pair(123, 53)),
    (pair(-47, -106), pair(113, -103)),
    (pair(119, 103), pair(103, -67)),
    (pair(-109, -41), pair(-122, 116)),
  )

  shape = Shape { min_radius: 2, max_radius: 200, tolerance: 1 }
  expect_plain_circles(shape, Point { x: 999_000_000_000, y: 0 }, [b; 64], [c; 64])
}
