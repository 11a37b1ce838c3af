import random
import ./helpers { point_toward, zero }

fn toward(degrees: F64) -> Point { point_toward(zero, degrees.to_radians(), 40_000.0) }

test "posts leave a gap only if they're over 72 degrees apart, whichever way it faces" {
  (start, width) = (F64(each(0..12)) * 30.0, each(71.99, 72.01))
  gaps = Gaps(zero, [width, 130.0, 0.0, 190.0, 250.0, 310.0].map(angle => toward(start + angle)))
  for angle in [0.01, 36.0, 71.98] { expect gaps.has(toward(start + angle)) == (width > 72.0) }

  expect [-0.01, 72.02, 200.0].all(angle => not gaps.has(toward(start + angle)))
}

test "a gap can take up most of the rim, but never has the center" {
  gaps = Gaps(zero, [toward(350.0), toward(20.0)])
  expect gaps.has(toward(each(21.0, 180.0, 349.0))) and not gaps.has(toward(0.0))
  expect not Gaps(zero, [toward(90.0)]).has(zero)
}

test "a hole that's in line with a post is not in the gap beside it" (seed: u64) {
  var rng = random.new(seed)
  (x, y) = (rng.between(-900, 900), rng.between(-900, 900))
  (near, far) = (rng.between(1, 40), rng.between(1, 40))
  gaps = Gaps(zero, [Point { x: near * x, y: near * y }])
  expect not gaps.has(Point { x: far * x, y: far * y })
  expect x == 0 or gaps.has(Point { x: far * x, y: far * y + 1 })
}
