import math { tau }
import random
import ./fit { Shape }
import ./geometry { Point }
import ./grid { Area }
import ./ground { Ground }
import ./helpers { any_small_shape, ring_of }
import ./rows { pair, x_of, y_of }
import ./triples { no_circles }

const zero = Point { x: 0, y: 0 }

fn ceiling_of(grid: Grid, radius: Int, shape: Shape, min_holes: Int) -> F64 {
  ground = Ground(grid, zero, Area.at(zero).widened(2 * shape.max_radius))
  windows = Atlas(ground, 0, 0, shape, shape.max_radius / 8 + 1)
  circles = Circles { ..no_circles, size: 1, radii: [i32(radius); lanes] }
  crowds = Crowding(grid, Area.at(zero), 2 * shape.max_radius)
  var ceilings = Ceilings(crowds, Short(shape.tolerance), min_holes), rims = [Rims {}]
  windows.prepare([circles], edit rims)
  ceilings.of_row(windows, circles, rims[0])[0]
}

test "no ring scores above its ceiling" (seed: u64) {
  var rng = random.new(seed)
  shape = any_small_shape(edit rng)
  radius = rng.between(shape.min_radius, shape.max_radius)

  // Many holes are on the edge of a band or a sector.
  points = List.filled_by(rng.between(1, 120), _ => {
    in_band = radius + shape.tolerance * rng.between(-4, 4) / 4
    distance = F64(if rng.chance(0.5) { in_band } else { rng.below(3 * radius) })
    angle = tau * if rng.chance(0.5) { rng.float() } else { F64(rng.below(sectors)) / F64(sectors) }
    Point {
      x: (distance * angle.cos()).round().to_int() else panic("it's small"),
      y: (distance * angle.sin()).round().to_int() else panic("it's small"),
    }
  })

  grid = Grid(points, shape.max_radius)
  ring = rating.rate(grid, Circle { center: zero, radius }, shape.tolerance) else return
  expect ring.score <= ceiling_of(grid, radius, shape, ring.count)
  expect ceiling_of(grid, radius, shape, ring.count + 1) < 0.0
}

test "a ceiling is close to the score" {
  rim = Circle { center: zero, radius: 5000 }
  grid = Grid(ring_of(14, rim) + ring_of(100, Circle { ..rim, radius: 7000 }), 7500)
  score = rating.rate(grid, rim, 150)?.score else panic("it's a ring")
  usual = Shape { min_radius: 2500, max_radius: 7500, tolerance: 150 }
  expect score <= ceiling_of(grid, 5000, usual, 6) < score + 0.2
}

test "a hole's bits include its sector, on both sides of every edge" {
  angle = F64(each(0..sectors)) * tau / F64(sectors)
  for distance in 1..16_382 by 97 {
    x = (F64(distance) * angle.sin()).round().to_int() else panic("it's small")
    y = (F64(distance) * angle.cos()).round().to_int() else panic("it's small")
    var holes = [Pair(0); lanes]
    for k in 0..lanes { holes[k] = pair(i32(x + k % 4 - 2), i32(y + k / 4 - 2)) }
    for k, bits in sector_bits(holes, 0) {
      if holes[k] == 0 { continue }
      expect (bits >> rating.sector_of(zero, Point { x: x_of(holes[k]), y: y_of(holes[k]) })) & 1
        == 1
    }
  }
}
